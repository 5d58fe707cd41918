import system { FakeDisk }
import ./copying { copy_out, receive_two }
import ./fixtures { export_files }

with Fs, Disk, FileInfo, FileControl = FakeDisk.new()

test "a set with a damaged manifest or list doesn't load" {
  folder = copy_out(receive_two())
  folder.save("exports/branch/1/manifest.json", io.read("in/staffing/1/manifest.json"))
  expect load(folder) fails Damage.wrong_checksum(Mismatch {
    path: "out/exports/branch/1/manifest.json",
    ..,
  })

  folder.save("set.json", each("", `{"systems":{}}`))
  expect load(folder) fails Damage.malformed("out/set.json")
}

test "a set that has lost a system which another relies on doesn't load" {
  var set = receive_two()
  for (path, text) in export_files("staffing", 1, [("branch", 1)]) { Fs.write_file(path, text) }
  set["staffing"] = manifest.parse("1", io.read("in/staffing/1/manifest.json"))
  folder = copy_out(set)
  expect load(folder) == set

  folder.remove_tree("exports/branch")
  folder.save("set.json", json.encode(contents_of(set.filter((name, _) => name != "branch"))))
  expect load(folder) fails Damage.malformed("out/set.json")
}
