// Checks that a set holds its exports, whole and unchanged, and nothing else.
import io
import ./picker { ExportSet }
import ./reading
import ./recovery_set {
  Damage, checksum_of, contents_file, contents_of, copies_of, folders_of, has_each_stored_system,
  is_copy, leads_to, path_in, path_of_copy, read_contents, wrong_checksum,
}

// The set may be a good one, but its set.json doesn't list the exports that were asked for.
pub data OtherExports { path: Text }

pub OtherExports is Shown {
  fn text(self) -> LogLine { "{@path} doesn't match the exports" }
}

// Fails unless the folder holds every file of these exports, each with the checksum that its
// system gave it, and no other data. So this finds damage from before the copy as well as after.
pub fn verify(folder: io.Folder, set: ExportSet) {
  claim if succeeds {
    every system, export in set {
      every file, checksum in export.files {
        any checksum_of(where_from, path) returned found {
          where_from.name == folder.name
            and path == path_of_copy(system, export.name, file)
            and found == checksum
        }
      }
    }
  }

  claim if succeeds { has_each_stored_system(set, folder) }
  claim if succeeds { holds_nothing_else(folder, set) }
  claim never uses files except [files.read]

  if read_contents(folder) != contents_of(set) {
    fail OtherExports { path: folder.name_of(contents_file) }
  }

  for system, export in set {
    for file, checksum in export.files {
      path = path_of_copy(system, export.name, file)
      computed = reading.checksum_of_copy(folder, path)
      if computed != checksum { fail wrong_checksum(folder, path, checksum) }
    }
  }

  refuse_additions(folder, set)
}

// This only looks in the folders that staging made, so an added one doesn't have to be readable.
fn refuse_additions(folder: io.Folder, set: ExportSet) {
  claim if succeeds { holds_nothing_else(folder, set) }

  copies = copies_of(set)
  folders = folders_of(copies)
  prove every parent: Text {
    if leads_to_copy(parent, set) { folders.has(parent) }
  }

  for parent in folders {
    invariant every done in folders { _rest.has(done) or has_no_addition(folder, done, set) }

    names = folder.list_names(parent)
    for at, name in names {
      invariant every done in names[..at] { belongs(folder, parent, done, set) }

      path = path_in(parent, name)
      if not (copies.has(path) or folders.has(path) or is_harmless(folder, parent, name)) {
        fail Damage.added(folder.name_of(path))
      }
    }
  }
}

// Snapshots and file browsers leave these behind.
fn is_harmless(folder: io.Folder, parent: Str, name: Str) -> Bool {
  if name is not "Thumbs.db" | "desktop.ini" { return name.starts_with(".") }

  // One that has just gone isn't an addition.
  path = path_in(parent, name)
  found = folder.stat(path) else fail folder.error(path, :missing)
  found.kind == :file
}

// Anything that's added, at any depth, begins with a new name in a folder that leads to a copy.
spec fn holds_nothing_else(folder: io.Folder, set: ExportSet) -> Bool {
  every parent: Text {
    if leads_to_copy(parent, set) { has_no_addition(folder, parent, set) }
  }
}

spec fn has_no_addition(folder: io.Folder, parent: Text, set: ExportSet) -> Bool {
  any io.Folder.list_names(listed, path) returned names {
    listed.name == folder.name
      and path == parent
      and every name in names { belongs(folder, parent, name, set) }
  }
}

spec fn belongs(folder: io.Folder, parent: Text, name: Text, set: ExportSet) -> Bool {
  path = path_in(parent, name)
  is_copy(path, set)
    or leads_to_copy(path, set)
    or name.starts_with(".")
    or ((name == "Thumbs.db" or name == "desktop.ini") and was_file(folder, path))
}

spec fn leads_to_copy(parent: Text, set: ExportSet) -> Bool {
  any path: Text { is_copy(path, set) and leads_to(parent, path) }
}

spec fn was_file(folder: io.Folder, path: Text) -> Bool {
  any io.Folder.stat(looked_in, looked_at) returned stat {
    looked_in.name == folder.name and looked_at == path and stat?.kind == :file
  }
}
