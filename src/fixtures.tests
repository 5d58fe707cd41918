// Exports for tests, as the files that would be received, and things to put among them.
import codec
import file_details
import io
import json
import sha256

pub type Files = List<(Text, Text)>

// An export that's named after its sequence number, and was made at that minute.
pub fn export_files(system: Str, sequence: Int, read: List<(Text, Int)> = []) -> Files {
  named_export_files(system, "{sequence}", sequence, minute: sequence, read: read)
}

// Minutes count from 2027-01-07 00:00 UTC.
pub fn time_of(minute: Int) -> Moment { Moment.from_seconds(1_799_280_000 + 60 * minute) }

// The one file, data/rows.csv, says how far it goes.
pub fn named_export_files(
  system: Str,
  name: Str,
  sequence: Int,
  minute: Int,
  read: List<(Text, Int)> = [],
) -> Files {
  rows = "{system} up to {sequence}"
  manifest = json.object()
    .put("exported_at", time_of(minute))
    .put("sequence", sequence)
    .put("read", Map.of_pairs(read))
    .put("files", Map<Text, Text>.of_pairs([("data/rows.csv", codec.hex(sha256.sha256(rows)))]))
    .finish()

  [("in/{system}/{name}/data/rows.csv", rows), ("in/{system}/{name}/manifest.json", manifest)]
}

// A set as it's stored in site/, with a branch and a staffing export from a day in January 2025.
pub fn stored_set(name: Str, day: Int, staffing_hour: Int = 3) -> Files {
  var files: Files = [], members = List<Text>()
  for (system, hour, sequence, read) in [
    ("branch", 2, day, ""),
    ("staffing", staffing_hour, 10 * day, "\"branch\": {day - 1}"),
  ] {
    export = "01{day.zero_pad(2)}-{hour.zero_pad(2)}00"
    rows = "{system} up to {sequence}\n"
    manifest = "\{\"exported_at\": \"2025-01-{day.zero_pad(2)}T{hour.zero_pad(2)}:00:00Z\", "
      + "\"sequence\": {sequence}, \"read\": \{{read}}, "
      + "\"files\": \{\"rows.csv\": \"{codec.hex(sha256.sha256(rows))}\"}}\n"
    checksum = codec.hex(sha256.sha256(manifest))
    members.push("\"{system}\": \{\"export\": \"{export}\", \"manifest_sha256\": \"{checksum}\"}")

    folder = "site/{name}/exports/{system}/{export}"
    files += [("{folder}/manifest.json", manifest), ("{folder}/rows.csv", rows)]
  }

  files + [("site/{name}/set.json", "\{\"systems\": \{{members.join(", ")}}}\n")]
}

pub type Addition = file | link | pipe | empty_folder | full_folder | unreadable_folder

pub fn add(folder: io.Folder, path: Str, addition: Addition) {
  match addition {
    :file => folder.save(path, "")
    :link => file_details.make_symlink_below(folder, path, "manifest.json")
    :pipe => {
      file_details.make_pipe("pipe", 0o600)
      io.Folder.open_to_edit(".").rename("pipe", path, into: folder)
    }
    :empty_folder => folder.make_folders(path)
    :full_folder => {
      folder.make_folders("{path}/1")
      folder.save("{path}/1/manifest.json", "")
    }
    :unreadable_folder => {
      folder.make_folders(path)
      file_details.set_metadata(folder, path, 0)
    }
  }
}
