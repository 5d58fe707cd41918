import codec
import sha256
import system { FakeDisk }
import ./copying { copy_out, receive_two }
import ./fixtures { Addition, add }
import ./manifest

with Fs, Disk, FileInfo, FileControl = FakeDisk.new()

test "a copied set verifies, and loads as it was" {
  set = receive_two()
  folder = copy_out(set)
  verify(folder, set)
  expect recovery_set.load(folder) == set
  expect io.read_text("out/exports/staffing/1/data/rows.csv") == "staffing up to 1"
}

test "any file that's changed or missing is found" {
  set = receive_two()
  folder = copy_out(set)
  path = "exports/{each("branch", "staffing")}/1/{each("data/rows.csv", "manifest.json")}"
  folder.save(path, folder.read_text(path) + " ")
  expect verify(folder, set) fails Damage.wrong_checksum(_)
  folder.remove(path)
  expect verify(folder, set) fails Damage.missing_or_replaced(io.Error { reason: :missing, .. })
}

test "a set that has more exports than were asked for doesn't verify" {
  set = receive_two()
  just_branch = set.filter((name, _) => name == "branch")
  expect verify(copy_out(set), just_branch) fails OtherExports { .. }
}

test "loose files and hidden folders in a set aren't taken for systems" {
  set = receive_two()
  folder = copy_out(set)
  Fs.write_file("out/exports/{each("Thumbs.db", ".snapshot/a")}", "")
  verify(folder, set)
  expect recovery_set.load(folder) == set
}

test "a hidden name in a set is harmless even if it can't be looked at" {
  set = receive_two()
  folder = copy_out(set)
  path = "exports/{each("", "branch/1/")}.snapshot"
  add(folder, path, :full_folder)
  Fs.denied = ["out/{path}"]
  verify(folder, set)
  expect recovery_set.load(folder) == set
}

// The export lists names that would be harmless if they had been added.
fn receive_odd_names() -> ExportSet {
  var set = receive_two(), source = io.read_text("in/branch/1/manifest.json")
  for file in [".db/logs/1", ".listed", "old/Thumbs.db/1", "old/desktop.ini"] {
    Fs.write_file("in/branch/1/{file}", "")
    listing = "\"{file}\":\"{codec.hex(sha256.sha256(""))}\","
    source = source.replace(`"files":{`, `"files":{` + listing)
  }

  Fs.write_file("in/branch/1/manifest.json", source)
  set["branch"] = manifest.parse("1", source)
  set
}

test "whatever is added to a set, wherever, is named unless it's harmless" {
  set = receive_odd_names()
  folder = copy_out(set)
  parent = each(
    "",
    "/branch",
    "/branch/1",
    "/branch/1/.db/logs",
    "/branch/1/old/Thumbs.db",
    "/staffing/1/data",
  )
  name = each(".a", "Thumbs.db", "desktop.ini", "thumbs.db", "lost+found", "dat", "rows.csv.1")
  (path, addition) = ("exports{parent}/{name}", each(Addition.all))
  add(folder, path, addition)

  if name == ".a" or (addition is :file and name is "Thumbs.db" | "desktop.ini") {
    expect verify(folder, set) succeeds
  } else if parent == "" and addition is not :file | :link | :pipe {
    expect verify(folder, set) fails Damage.unlisted_system(_, _)
    expect recovery_set.load(folder) fails Damage.unlisted_system(_, _)
    return
  } else {
    expect problem_with(folder, set) == "\"out/{path}\" was added to the set"
  }

  // So it can be compared with, and replaced without --allow-older.
  expect recovery_set.load(folder) == set
}

fn problem_with(folder: io.Folder, set: ExportSet) -> Text? {
  verify(folder, set) catch e { return "{e}" }
  none
}

test "a name that's listed in one place doesn't belong in another" {
  set = receive_odd_names()
  folder = copy_out(set)
  path = "exports/" + each("manifest.json", "branch/1/rows.csv", "staffing/1/old")
  add(folder, path, :file)
  expect problem_with(folder, set) == "\"out/{path}\" was added to the set"
}

test "a harmless name is still checked if it's listed" {
  set = receive_odd_names()
  folder = copy_out(set)
  path = "exports/branch/1/" + each(".db/logs/1", ".listed", "old/desktop.ini")
  folder.save(path, "changed")
  expect problem_with(folder, set) == "\"out/{path}\" doesn't match its checksum"
}
