import system { FakeDisk }

with Fs, Disk, FileInfo, FileControl = FakeDisk.new()

fn open_inbox() -> io.Folder {
  Fs.write_file("in/data/rows.csv", "")
  io.Folder.open_to_read("in")
}

test "only an access ACL counts" {
  (name, counts) = each(
    ("system.posix_acl_access", true),
    ("system.nfs4_acl", true),
    ("system.posix_acl_default", false),
    ("user.system.posix_acl_access", false),
  )
  inbox = open_inbox()
  FileInfo.read_attributes.answer_next(:ok([copy "user.note".bytes, copy name.bytes]))
  expect of_folder(inbox, each("", "data")).may_have_acl == counts
}

test "a failure to look for an ACL only rules one out on a disk with no attributes" {
  rows = open_inbox().open("data/rows.csv")
  FileInfo.read_attributes.answer_next(:failed(:unsupported))
  expect not of(rows).may_have_acl
  FileInfo.read_attributes.answer_next(:failed(:denied))
  expect of(rows).may_have_acl
  FileInfo.read_attributes.answer_next(:failed(:other))
  expect of(rows) fails io.Error { reason: :other, .. }
}
