import system { FakeDisk }
import ./fixtures { export_files }
import ./manifest
import ./verification

with Fs, Disk, FileInfo, FileControl = FakeDisk.new()

pub fn receive_two() -> ExportSet {
  for (path, text) in export_files("branch", 1) + export_files("staffing", 1) {
    Fs.write_file(path, text)
  }

  Map.of(
    io.list_names("in"),
    name => (name, manifest.parse("1", io.read("in/{name}/1/manifest.json"))),
  )
}

pub fn copy_out(set: ExportSet) -> io.Folder {
  target = io.Folder.open_or_create("out")
  copy_into(target, io.Folder.open_to_read("in"), set)
  target
}

test "a copy has the permissions of its original" {
  set = receive_two()
  mode = each(0o400, 0o640, 0o644)
  file_details.chmod("in/branch/1/data/rows.csv", mode)
  duplicate = copy_out(set).open("exports/branch/1/data/rows.csv")
  expect file_details.metadata_of(duplicate).mode == mode
}

const original_rows = "in/branch/1/data/rows.csv"
const copied_rows = "exports/branch/1/data/rows.csv"

test "a copy in another group only gives the rights that everyone had" {
  set = receive_two()
  (mode, expected) = each((0o640, 0o600), (0o604, 0o600), (0o644, 0o644))
  file_details.set_metadata(io.Folder.open_to_edit("."), original_rows, mode, group: 1234)
  expect file_details.metadata_in(copy_out(set), copied_rows)?.mode == expected
}

test "the copy of a private folder is private" {
  set = receive_two()
  file_details.chmod("in/staffing", 0o700)
  expect file_details.metadata_in(copy_out(set), "exports/staffing")?.mode == 0o700
}

test "a folder that can be searched but not read is copied for its owner alone" {
  set = receive_two()
  file_details.chmod("in/branch/1/data", 0o111)
  expect file_details.metadata_in(copy_out(set), "exports/branch/1/data")?.mode == 0o700
}

test "a copy that gets an unexpected group is only filled if that lets nobody in" {
  set = receive_two()
  target = io.Folder.open_or_create("out")
  Fs.group = 99

  if each(false, true) {
    file_details.chmod(each("in/branch/1/data", "in/branch/1/data/rows.csv"), 0o750)
    expect copy_into(target, io.Folder.open_to_read("in"), set) fails UnexpectedGroup { .. }
    expect Fs.files.get("out/{copied_rows}")?.size is none | some(0)
  } else {
    verification.verify(copy_out(set), set)
  }
}

type Access = Int where 0 <= it <= 0o77  // What the group and others may do.

test "others have the same access to a copy as to its original, less the umask" (
  access: [Access; 5],
) {
  set = receive_two()
  paths: List<Text> = ["", "/branch", "/branch/1", "/branch/1/data", "/branch/1/data/rows.csv"]
  here = io.Folder.open_to_edit(".")

  // The originals are read-only, which mustn't keep their copies from being filled.
  for at, path in paths {
    file_details.set_metadata(here, "in{path}", 0o500 | access[at])
  }

  folder = copy_out(set)
  for at, path in paths {
    copied = file_details.metadata_in(folder, "exports{path}") else panic("it was copied")
    expect (copied.mode & 0o77) == (access[at] & ~Fs.default_umask)
  }
}

type Group = Int where 0 <= it <= 2

// What someone other than the owner may do, if they're in these groups.
fn rights(folder: io.Folder, path: Str, groups: [Int]) -> Int {
  found = file_details.metadata_in(folder, path) else panic("there's no {path}")
  (if groups.has(found.group) { found.mode >> 3 } else { found.mode }) & 7
}

test "whatever groups someone is in, no copy gives them a right that its original didn't" (
  originals: [(Access, Group); 5],
  staging_group: Group,
  umask: Access,
) {
  set = receive_two()
  paths: List<Text> = ["", "/branch", "/branch/1", "/branch/1/data", "/branch/1/data/rows.csv"]
  here = io.Folder.open_to_edit(".")
  for at, (access, group) in originals {
    file_details.set_metadata(here, "in{paths[at]}", 0o500 | access, group: group)
  }

  Fs.group = staging_group
  Fs.default_umask = umask
  folder = copy_out(set)
  memberships: List<List<Int>> = [[], [0], [1], [2], [0, 1], [0, 2], [1, 2]]
  for groups in memberships {
    for path in paths {
      expect (rights(folder, "exports{path}", groups) & ~rights(here, "in{path}", groups)) == 0
    }
  }
}
