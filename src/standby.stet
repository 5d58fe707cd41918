// Loads and verifies the standby folder's sets by name. A set never changes once it has its number,
// until it's pruned.
import io
import ./picker { ExportSet }
import ./reading
import ./recovery_set
import ./verification

pub data Stored { name: Text, set: ExportSet }

pub data NoSuchSet { name: Text }

pub NoSuchSet is Shown {
  fn text(self) -> LogLine { "there is no {@name}: it's gone, or never existed" }
}

// A name that can't be looked up may still be there, and reading its set then says what's wrong.
pub fn is_gone(site: io.Folder, name: Str) -> Bool {
  not (site.exists(name) catch _ { true })
}

pub fn load(site: io.Folder, name: Str) -> Stored {
  Stored { name, set: recovery_set.load(reading.open_set(site, name)) }
}

pub fn verify(site: io.Folder, name: Str, set: ExportSet) {
  claim if succeeds { was_verified(site, name, set) }
  claim before verification.verify(checked, _) { is_subfolder(checked, site, name) }

  verification.verify(site.subfolder(name), set)
}

// Fails unless the set is intact.
pub fn load_verified(site: io.Folder, name: Str) -> ExportSet {
  claim if succeeds { was_found_intact(site, name) }

  stored = load(site, name)
  verify(site, name, stored.set)
  stored.set
}

pub spec fn is_subfolder(folder: io.Folder, parent: io.Folder, name: Str) -> Bool {
  any io.Folder.subfolder(above, path) returned opened {
    above.name == parent.name and path == name and opened.name == folder.name
  }
}

pub spec fn was_verified(site: io.Folder, name: Str, set: ExportSet) -> Bool {
  any verification.verify(folder, expected) returned _ {
    identical(expected, set) and is_subfolder(folder, site, name)
  }
}

pub spec fn was_loaded(site: io.Folder, stored: Stored) -> Bool {
  any recovery_set.load(folder) returned set {
    identical(set, stored.set) and is_subfolder(folder, site, stored.name)
  }
}

// The set of this name was verified against its own manifests.
pub spec fn was_found_intact(site: io.Folder, name: Str) -> Bool {
  any recovery_set.load(folder) returned set {
    is_subfolder(folder, site, name) and was_verified(site, name, set)
  }
}

pub spec fn was_path_synced(site: io.Folder, path: Str) -> Bool {
  any io.Folder.sync(folder, synced) returned _ { folder.name == site.name and synced == path }
}
