// ACTIVE, the file in the standby folder that names the active set.
import io
import ./naming { SetName }
import ./standby { was_path_synced }

pub data NoActiveSet {}

pub NoActiveSet is Shown {
  fn text(self) -> LogLine { "the standby folder has no active set" }
}

pub type Malformed { path: Text }

pub Malformed is Shown {
  fn text(self) -> LogLine { "{@path} is damaged" }
}

// Returns none if ACTIVE is missing.
pub fn read(site: io.Folder) -> SetName? {
  claim if succeeds and result is some(name) {
    any io.Folder.read_text(folder, path, _) returned contents {
      folder.name == site.name and path == naming.active_file and contents.trim() == name
    }
  }

  text = site.read_text(naming.active_file) catch io.Error { reason: :missing, .. } { return none }

  SetName.of(text.trim()) else fail Malformed { path: site.name_of(naming.active_file) }
}

pub fn write(site: io.Folder, name: Str) {
  // All that it writes is this name, to ACTIVE, in one durable step, once the set's name is on
  // disk.
  claim before io.Folder.save(folder, path, contents, _, durable) {
    folder.name == site.name
      and path == naming.active_file
      and contents == "{name}\n".bytes
      and durable
      and any io.Folder.sync(synced, below) returned _ { synced.name == site.name and below == "" }
  }

  claim if succeeds { io.Folder.save returned _ }
  claim never uses files except [io.Folder.sync, io.Folder.save]

  site.sync()  // The run that named this set may have been killed before the name was on disk.
  site.save(naming.active_file, "{name}\n")
}

// Whoever last wrote ACTIVE may have stopped before it was on disk.
pub fn sync(site: io.Folder) {
  claim if succeeds {
    was_path_synced(site, naming.active_file) and was_path_synced(site, "")
  }

  claim never uses files except [io.Folder.sync]

  site.sync(naming.active_file)
  site.sync()
}
