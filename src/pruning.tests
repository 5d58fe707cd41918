import system { FakeDisk, FsError }
import ./fixtures { stored_set }

with Fs, Disk, FileInfo, FileControl = FakeDisk.new()

test "a good set isn't damaged, whichever error a call gives" {
  for (path, text) in stored_set("set-000001", 1) { Fs.write_file(path, text) }
  site = io.Folder.open_to_read("site")
  Disk.open.answer_next(:failed(each(FsError.all)))
  expect find_flaw(site, 1) is not some(:damaged(_))
}
