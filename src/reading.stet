// Reads what a set has to hold. A read fails with Damage if that's really missing or of the wrong
// kind, and otherwise with its own io.Error, since the set may be good. No failed read of a set
// becomes Damage anywhere else.
import io
import system { FileKind }
import ./manifest
import ./recovery_set { Damage, checksum_of, contents_file, copies_folder, path_in, path_of_copy }

type Part =
  | set(name: Str)
  | contents
  | copies
  | manifest(system: Str, export: Str)
  | listed_file(path: Str)

fn Part.path(self) -> Text {
  match self {
    :set(path) | :listed_file(path) => path
    :contents => contents_file
    :copies => copies_folder
    :manifest(system, export) => path_of_copy(system, export, manifest.file_name)
  }
}

fn Part.kind(self) -> FileKind {
  match self {
    :set(_) | :copies => :folder
    :contents | :manifest(_, _) | :listed_file(_) => :file
  }
}

pub fn open_set(site: io.Folder, name: Str) -> io.Folder {
  read_part(site, :set(name), path => site.subfolder(path))
}

pub fn contents_source(folder: io.Folder) -> List<u8> {
  read_part(folder, :contents, path => folder.read(path))
}

pub fn list_copies(folder: io.Folder) -> List<Text> {
  read_part(folder, :copies, path => folder.list_names(path))
}

pub fn manifest_source(folder: io.Folder, system: Str, export: Str) -> List<u8> {
  read_part(folder, :manifest(system, export), path => folder.read(path))
}

pub fn checksum_of_copy(folder: io.Folder, file: Str) -> Text {
  read_part(folder, :listed_file(file), path => checksum_of(folder, path))
}

fn read_part<T: Owned>(folder: io.Folder, part: Part, read: fn(Str) -> T fails io.Error) -> T {
  claim if fails Damage(_) { is_damage(_, part, _) returned true }

  read(part.path()) catch e {
    if is_damage(folder, part, e) { fail Damage.missing_or_replaced(e) }
    fail e
  }
}

// The error alone can mislead, so this also looks at what's there.
fn is_damage(folder: io.Folder, part: Part, cause: io.Error) -> Bool {
  claim if succeeds and result {
    if cause.reason is :invalid {
      part is :manifest(system, export) and has_export(_, system, export) returned false
    } else {
      cause.reason is :missing | :link | :is_folder | :not_folder | :not_file
        and io.Folder.stat(_, part.path()) called
        and every io.Folder.stat(_, _) returned found { found?.kind != part.kind() }
    }
  }

  match cause.reason {
    // A disk that has gone away gives the same error as a socket.
    :missing | :link | :is_folder | :not_folder | :not_file => (folder.stat(part.path())?.kind
        != part.kind()) catch e {
      e.reason is :link
    }

    // A name in set.json such as ".." is refused as invalid, but so is a good one by some faults.
    :invalid => part is :manifest(system, export) and not has_export(folder, system, export)
    else => false
  }
}

fn has_export(folder: io.Folder, system: Str, export_name: Str) -> Bool {
  folder.list_names(copies_folder).has(system)
    and folder.list_names(path_in(copies_folder, system)).has(export_name)
}
