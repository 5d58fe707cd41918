import file_details
import system { FakeDisk }
import ./fixtures { Addition, Files, add, export_files, named_export_files, time_of }

with Fs, Disk, FileInfo, FileControl = FakeDisk.new()

fn receive(files: Files) {
  for (path, text) in files { Fs.write_file(path, text) }
}

fn scan_inbox(now: Moment = time_of(0)) -> Inbox { scan(io.Folder.open_to_read("in"), now) }

test "exports are found and ordered by number, not by name" {
  receive(export_files("人事", 9) + export_files("人事", 10) + export_files("branch", 1))
  histories = scan_inbox().histories
  expect histories.keys() == ["branch", "人事"]
  expect histories["人事"].exports.map(export => export.sequence) == [9, 10]
}

test "loose files and hidden folders are ignored, and an export without a manifest is arriving" {
  receive([("in/README", ""), ("in/.trash/1/a", ""), ("in/branch/log", ""), ("in/branch/2/a", "")])
  inbox = scan_inbox()
  expect inbox.histories.keys() == ["branch"]
  expect inbox.histories["branch"].exports.is_empty()
  expect inbox.arriving == ["branch/2"]
}

test "an ignored name changes nothing, whatever it is and wherever it is" {
  receive(export_files("branch", 1))
  before = scan_inbox()
  path = "{each("", "branch/")}{each("lost+found", ".trash")}"
  add(io.Folder.open_to_edit("in"), path, each(Addition.all))
  expect scan_inbox() == before

  Fs.denied = ["in/{path}"]  // Now it can't even be looked at.
  expect scan_inbox() == before
}

test "a name that's only like lost+found is a system or an export" {
  name = each("Lost+Found", "lost+found2", "old-lost+found", "lost")
  receive([("in/{name}/{name}/a", "")])
  inbox = scan_inbox()
  expect inbox.histories.keys() == [name] and inbox.arriving == ["{name}/{name}"]
}

test "a folder with no systems is refused" {
  receive([(each("in/README", "in/lost+found/1"), "")])
  expect scan_inbox() fails Problem.no_systems("in")
}

test "a bad manifest is refused" {
  receive(export_files("branch", 2) + [("in/branch/1/manifest.json", "")])
  expect scan_inbox() fails Problem.bad_manifest("in/branch/1/manifest.json", _)
}

test "an export may be dated exactly 24 hours ahead, but no more" {
  written = each("2027-01-07T00:01:00Z", "2027-01-07T09:01:00+09:00", "2027-01-06T16:01:00-08:00")
  for (path, text) in export_files("branch", 1) {
    Fs.write_file(path, text.replace("{time_of(1)}", written))
  }

  expect io.read_text("in/branch/1/manifest.json").contains(written)
  expect scan_inbox(time_of(1) - 24h) succeeds
  expect scan_inbox(time_of(1) - 24h - 1us) fails Problem.future_manifest(_, _, _)
}

test "a future export is named even if a later one has arrived" {
  receive(named_export_files("branch", "1", 1, minute: 9999) + export_files("branch", 2))
  expect scan_inbox() fails Problem.future_manifest("in/branch/1/manifest.json", _, _)
}

test "numbering that started again is refused" {
  restarted = named_export_files("branch", "1", 1, minute: 901)
  receive(export_files("branch", 900) + restarted)
  expect scan_inbox() fails Problem.reversal("branch/1", "branch/900")
}

test "a linked system isn't left out silently" {
  receive(export_files("branch", 1))
  file_details.make_symlink("branch", "in/staffing")
  expect scan_inbox() fails io.Error { path: "in/staffing", reason: :link, .. }
}
