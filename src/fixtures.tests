// Exports for tests, as the files that would be received, and things to put among them.
import codec
import file_details
import io
import json
import sha256

pub type Files = List<(Text, Text)>

// An export that's named after its sequence number, and was made at that minute.
pub fn export_files(system: Str, sequence: Int, read: List<(Text, Int)> = []) -> Files {
  named_export_files(system, "{sequence}", sequence, minute: sequence, read: read)
}

// Minutes count from 2027-01-07 00:00 UTC.
pub fn time_of(minute: Int) -> Moment { Moment.from_seconds(1_799_280_000 + 60 * minute) }

// The one file, data/rows.csv, says how far it goes.
pub fn named_export_files(
  system: Str,
  name: Str,
  sequence: Int,
  minute: Int,
  read: List<(Text, Int)> = [],
) -> Files {
  rows = "{system} up to {sequence}"
  manifest = json.object()
    .put("exported_at", time_of(minute))
    .put("sequence", sequence)
    .put("read", Map.of_pairs(read))
    .put("files", Map<Text, Text>.of_pairs([("data/rows.csv", codec.hex(sha256.sha256(rows)))]))
    .finish()

  [("in/{system}/{name}/data/rows.csv", rows), ("in/{system}/{name}/manifest.json", manifest)]
}

pub type Addition = file | link | pipe | empty_folder | full_folder | unreadable_folder

pub fn add(folder: io.Folder, path: Str, addition: Addition) {
  match addition {
    :file => folder.save(path, "")
    :link => file_details.make_symlink_below(folder, path, "manifest.json")
    :pipe => {
      file_details.make_pipe("pipe", 0o600)
      io.Folder.open_to_edit(".").rename("pipe", path, into: folder)
    }
    :empty_folder => folder.make_folders(path)
    :full_folder => {
      folder.make_folders("{path}/1")
      folder.save("{path}/1/manifest.json", "")
    }
    :unreadable_folder => {
      folder.make_folders(path)
      file_details.set_metadata(folder, path, 0)
    }
  }
}
