// Runs the real main on a simulated machine, and reads and changes that machine's files. The tests
// in this folder have a file for each subject, and share this one, sites.tests and messages.tests.
import file_details
import io
import sim
import server/scenarios { CommandResult, main_host, run_command, write_file }
import ../fixtures { Addition, Files }
import ../main

pub const stage_command = "stage in --to site"
pub const prune_command = "prune site --keep 1"
pub const prune_damaged = "prune site --keep 9 --damaged"

pub fn with_tool(files: Files, scene: fn()) {
  scenarios.run(main.main, autostart: false, () => {
    receive(files)
    scene()
  })
}

// Runs the test once for each of the command's file operations, and calls `meanwhile` just before
// that one. Its result is none if the command ended first, as it has to by `last_operation`.
pub fn run_paused<T>(
  command: Str,
  last_operation: Int,
  meanwhile: concurrent fn() -> T,
) -> (CommandResult, T?) {
  operation = each(1..=last_operation)
  (ended, done) =
    sim.pause_at_file_operation(operation, 1h, () => run_command(command), _ => meanwhile())
  if operation == last_operation { expect done is none }  // So none was left out.

  (ended, done)
}

pub fn receive(files: Files) {
  for (path, text) in files { write_file(path, text) }
}

// For a second exports folder, such as other/in.
pub fn receive_under(top: Str, files: Files) {
  for (path, text) in files { write_file("{top}/{path}", text) }
}

pub fn files_in(folder: Str) -> Map<Text, List<u8>> {
  main_host().edit_disk(disk => disk.files.filter((path, _) => path.starts_with("{folder}/")))
}

pub fn names_in_site() -> List<Text> { main_host().run_function(() => io.list_names("site")) }

pub fn add(path: Str, addition: Addition) {
  main_host().run_function(() => fixtures.add(io.Folder.open_to_edit("."), path, addition))
}

pub fn add_link(path: Str, target: Str) {
  main_host().edit_disk(disk => {
    with Fs, Disk, FileInfo, FileControl = edit disk {
      file_details.make_symlink_below(io.Folder.open_to_edit("."), path, target)
    }
  })
}

pub fn set_mode(path: Str, mode: Int) {
  main_host().edit_disk(disk => {
    with Fs, Disk, FileInfo, FileControl = edit disk {
      file_details.set_metadata(io.Folder.open_to_edit("."), path, mode)
    }
  })
}
