// The layout of one recovery set, and loading it. It has a copy of each export in
// exports/SYSTEM/EXPORT, and a list of them in set.json, so that one that goes missing is noticed.
import codec
import io
import json { Json }
import sha256 { Sha256 }
import ./exports { Export }
import ./manifest
import ./picker { ExportSet, is_consistent }
import ./reading

pub const contents_file = "set.json"
pub const copies_folder = "exports"

pub data Contents { systems: Map<Text, Member> }
pub data Member { export: Text, manifest_sha256: Text }

Contents is Json { is_saved = true }

// What's wrong with a set's own files.
pub type Damage =
  | wrong_checksum(Mismatch)
  | malformed(path: Text)
  | unlisted_system(path: Text, system: Text)
  | added(path: Text)
  | missing_or_replaced(cause: io.Error)

pub data Mismatch {
  path: Text,      // The copy, as a message names it.
  original: Text,  // Its original's path in the exports folder.
  expected: Text,  // The checksum that both should have.
}

pub Damage is Shown {
  fn text(self) -> LogLine {
    match self {
      :wrong_checksum(mismatch) => "{mismatch.path} doesn't match its checksum"
      :malformed(path) => "{path} is damaged"
      :unlisted_system(path, system) => "{path} leaves out {system}"
      :added(path) => "{path} was added to the set"
      :missing_or_replaced(cause) => "{cause}"
    }
  }
}

pub fn wrong_checksum(folder: io.Folder, path: Str, expected: Str) -> Damage {
  :wrong_checksum(Mismatch { path: folder.name_of(path), original: original_of(path), expected })
}

pub fn contents_of(set: ExportSet) -> Contents {
  claim every system, _ in result.systems { set.has(system) }

  var systems = Map<Text, Member>()
  for system, export in set {
    systems[system] = Member {
      export: export.name,
      manifest_sha256: export.files[manifest.file_name],
    }
  }

  Contents { systems }
}

pub fn path_of_copy(system: Str, export_name: Str, file: Str) -> Text {
  "{copies_folder}/{system}/{export_name}/{file}"
}

// Turns a path in a set into one in the exports folder, where "" is that folder itself.
pub fn original_of(path: Str) -> Str { path.cut('/').1 else "" }

pub fn path_in(parent: Str, name: Str) -> Text { "{parent}/{name}" }

// Returns the path of each of these exports' files in a set.
pub fn copies_of(set: ExportSet) -> Set<Text> {
  claim every path in result { is_copy(path, set) }
  claim every system, export in set {
    every file, _ in export.files { result.has(path_of_copy(system, export.name, file)) }
  }

  var paths = Set<Text>()
  for system, export in set {
    for file, _ in export.files { paths.add(path_of_copy(system, export.name, file)) }
  }

  paths
}

// Returns the folders that lead to these files, each before those that are inside it.
pub fn folders_of(paths: Set<Text>) -> Set<Text> {
  claim every parent in result {
    any path in paths { leads_to(parent, path) }
  }

  claim every path in paths {
    every parent: Text {
      if leads_to(parent, path) { result.has(parent) }
    }
  }

  var folders = Set<Text>()
  for path in paths {
    for at, byte in path.bytes {
      if byte == '/' { folders.add(path[..at]) }
    }
  }

  folders
}

pub spec fn is_copy(path: Text, set: ExportSet) -> Bool {
  any system, export in set {
    any file, _ in export.files { path == path_of_copy(system, export.name, file) }
  }
}

pub spec fn leads_to(parent: Text, path: Text) -> Bool {
  path.bytes.get(parent.size) == '/' and path.bytes[..parent.size] == parent.bytes
}

pub fn checksum_of(folder: io.Folder, path: Str) -> Text {
  var hash = Sha256()
  folder.open(path).read_with(chunk => hash.add(chunk))
  codec.hex(hash.digest())
}

// set.json has no checksum of its own, so it's checked against the systems' folders.
pub fn read_contents(folder: io.Folder) -> Contents {
  source = reading.contents_source(folder)
  contents = json.decode<Contents>(source) catch json.Error(_) {
    fail Damage.malformed(folder.name_of(contents_file))
  }

  if contents.systems.is_empty() { fail Damage.malformed(folder.name_of(contents_file)) }

  names = reading.list_copies(folder)
  for at, name in names {
    invariant every done in names[..at] {
      done.starts_with(".")
        or contents.systems.has(done)
        or was_not_folder(folder, path_in(copies_folder, done))
    }

    if name.starts_with(".") or contents.systems.has(name) { continue }
    if folder.stat(path_in(copies_folder, name))?.kind == :folder {
      fail Damage.unlisted_system(folder.name_of(contents_file), name)
    }
  }

  contents
}

// Returns the exports that a set was made from. This reads their manifests, but not their data.
pub fn load(folder: io.Folder) -> ExportSet {
  // An empty set would pass verification, and any other set would keep up with it.
  claim if succeeds { not result.is_empty() }

  // Whatever set.json says, no system's copy is overlooked, and none that's relied on is missing.
  claim if succeeds { has_each_stored_system(result, folder) }
  claim if succeeds { is_consistent(result) }

  // A file that was read in any other way wouldn't count as damage if it were missing.
  claim never uses io.Folder.read except [reading.contents_source, reading.manifest_source]

  contents = read_contents(folder)
  var set = Map<Text, Export>()
  for system, member in contents.systems {
    path = path_of_copy(system, member.export, manifest.file_name)
    source = reading.manifest_source(folder, system, member.export)
    if codec.hex(sha256.sha256(source)) != member.manifest_sha256 {
      fail wrong_checksum(folder, path, member.manifest_sha256)
    }

    set[system] = manifest.parse(member.export, source) catch manifest.Invalid(_) {
      fail Damage.malformed(folder.name_of(path))
    }
  }

  prove every system, _ in contents.systems { set.has(system) }

  // The set was consistent when it was staged, so it has lost a system if it isn't now.
  for _, export in set {
    if export.read.any((partner, needed) => needed > (set.get(partner)?.sequence else 0)) {
      fail Damage.malformed(folder.name_of(contents_file))
    }
  }

  set
}

pub spec fn has_each_stored_system(set: ExportSet, folder: io.Folder) -> Bool {
  any io.Folder.list_names(listed, path) returned names {
    listed.name == folder.name and path == copies_folder and every name in names {
      name.starts_with(".") or set.has(name) or was_not_folder(folder, path_in(copies_folder, name))
    }
  }
}

spec fn was_not_folder(folder: io.Folder, path: Text) -> Bool {
  any io.Folder.stat(looked_in, looked_at) returned stat {
    looked_in.name == folder.name and looked_at == path and stat?.kind != :folder
  }
}
