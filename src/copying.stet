// Copies the chosen exports into a new set.
import file_details
import io
import json
import ./permissions { Permissions }
import ./picker { ExportSet }
import ./recovery_set {
  Mismatch, checksum_of, contents_file, contents_of, copies_of, folders_of, original_of,
}

pub type UnexpectedGroup { path: Text }

pub UnexpectedGroup is Shown {
  fn text(self) -> LogLine {
    "{@path} didn't get its set's group, so it wouldn't be private"
  }
}

// Why a new copy has the wrong checksum. Either way, it's the original that's named.
pub type Blame = original(path: Text) | standby_site(path: Text)

pub Blame is Shown {
  fn text(self) -> LogLine {
    match self {
      :original(path) => "{path} doesn't match its checksum"
      :standby_site(path) => "{path} is good, but its copy at the standby site is bad"
    }
  }
}

// Fills the new folder `target`. Everything in it is on the disk when this returns.
pub fn copy_into(target: io.Folder, inbox: io.Folder, set: ExportSet) {
  claim if succeeds {
    any io.Folder.sync_tree(folder, path) returned _ { folder.name == target.name and path == "" }
  }

  // Nothing is written outside `target`, or once syncing has begun.
  claim before copy_file(_, folder, _, _) {
    folder.name == target.name and io.Folder.sync_tree never called
  }

  claim before io.Folder.save(folder, _, _, _, _) {
    folder.name == target.name and io.Folder.sync_tree never called
  }

  claim before io.Folder.make_folders(folder, _, _, _) {
    folder.name == target.name and io.Folder.sync_tree never called
  }

  claim never uses files except [
    files.read,
    copy_file,
    io.Folder.make_folders,
    io.Folder.save,
    io.Folder.sync_tree,
  ]

  // A mode has to be right from the start, so this takes the copies to get the new folder's group.
  group = file_details.metadata_of(target).group
  copies = copies_of(set)
  for path in folders_of(copies) {
    make_folder_like(permissions.of_folder(inbox, original_of(path)), target, path, group)
  }

  for path in copies {
    copy_file(inbox.open(original_of(path)), target, path, group)
  }

  target.save(contents_file, "{json.pretty(json.encode(contents_of(set)))}\n", durable: false)
  target.sync_tree()
}

// A private folder stays private too, but its owner has to be able to fill it.
fn make_folder_like(original: Permissions, target: io.Folder, path: Str, group: Int) {
  mode = original.mode_of_copy(group)
  target.make_folders(path, mode: mode | 0o700, durable: false)
  made = file_details.metadata_in(target, path) else fail target.error(path, :missing)
  if not original.allows(mode, made.group) { fail UnexpectedGroup { path: target.name_of(path) } }
}

fn copy_file(original: io.File, target: io.Folder, path: Str, group: Int) {
  // It only writes to a file that it has just created in `target`.
  claim before io.File.add(written, _) {
    any io.Folder.create_new(folder, _, _, _, _) returned created {
      folder.name == target.name and created.name == written.name
    }
  }

  claim before io.Folder.create_new(folder, _, _, _, _) { folder.name == target.name }
  claim never uses files except [files.read, io.Folder.create_new, io.File.add, io.File.close]

  access = permissions.of(original)
  mode = access.mode_of_copy(group)
  duplicate = target.create_new(path, replacing: none, mode: mode)
  if not access.allows(mode, file_details.metadata_of(duplicate).group) {
    fail UnexpectedGroup { path: target.name_of(path) }
  }

  original.read_with(chunk => duplicate.add(chunk))
  duplicate.close()
}

// Reads the original, to tell an export that has to be sent again from a fault at the standby site.
pub fn blame(inbox: io.Folder, mismatch: Mismatch) -> Blame {
  path = inbox.name_of(mismatch.original)
  is_original_good = checksum_of(inbox, mismatch.original) == mismatch.expected
  if is_original_good { :standby_site(path) } else { :original(path) }
}
