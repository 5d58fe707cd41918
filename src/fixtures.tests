// Exports and stored sets for tests, as lists of files, and things to put among them.
import codec
import file_details
import io
import json
import sha256

pub type Files = List<(Text, Text)>

// An export with one file, which says how far it goes.
pub data Sample {
  system: Text,
  name: Text,
  sequence: Int,
  exported_at: Moment,
  read: List<(Text, Int)> = [],
  file: Text = "rows.csv",
}

fn checksum(text: Str) -> Text { codec.hex(sha256.sha256(text)) }

fn Sample.rows(self) -> Text { "{@system} up to {@sequence}" }

fn Sample.manifest(self) -> Text {
  json.object()
    .put("exported_at", @exported_at)
    .put("sequence", @sequence)
    .put("read", Map.of_pairs(@read))
    .put("files", Map<Text, Text>.of_pairs([(@file, checksum(@rows()))]))
    .finish()
}

// `top` is an exports folder, or a set's exports/.
pub fn Sample.files(self, top: Str = "in") -> Files {
  folder = "{top}/{@system}/{@name}"
  [("{folder}/{@file}", @rows()), ("{folder}/manifest.json", @manifest())]
}

// Minutes count from 2027-01-07 00:00 UTC.
pub fn time_of(minute: Int) -> Moment { Moment.from_seconds(1_799_280_000 + 60 * minute) }

// An export in in/ that's named after its sequence number, and was made at that minute.
pub fn export_files(system: Str, sequence: Int, read: List<(Text, Int)> = []) -> Files {
  named_export_files(system, "{sequence}", sequence, minute: sequence, read: read)
}

pub fn named_export_files(
  system: Str,
  name: Str,
  sequence: Int,
  minute: Int,
  read: List<(Text, Int)> = [],
) -> Files {
  exported_at = time_of(minute)
  Sample { system, name, sequence, exported_at, read, file: "data/rows.csv" }.files()
}

// An export from January 2025 that's named after its day and its hour in UTC, as in 0105-0200.
pub fn dated(
  system: Str,
  day: Int,
  hour: Int,
  sequence: Int,
  read: List<(Text, Int)> = [],
) -> Sample {
  name = "01{day.zero_pad(2)}-{hour.zero_pad(2)}00"
  new_year = Moment.from_seconds(1_735_689_600)
  Sample { system, name, sequence, exported_at: new_year + 24h * (day - 1) + 1h * hour, read }
}

// The simulated disk only makes a folder for a file that's written in it.
pub fn empty_site() -> Files { [("site/.keep", "")] }

// A set as it's stored in site/. Its set.json is spelled out, so a change of format is noticed.
pub fn set_files(name: Str, samples: [Sample]) -> Files {
  members = samples.map(sample => {
    "\"{sample.system}\": \{\"export\": \"{sample.name}\", "
      + "\"manifest_sha256\": \"{checksum(sample.manifest())}\"}"
  })

  samples.flat_map(sample => sample.files("site/{name}/exports"))
    + [("site/{name}/set.json", "\{\"systems\": \{{members.join(", ")}}}\n")]
}

// A stored set with that day's branch and staffing exports.
pub fn stored_set(name: Str, day: Int, staffing_hour: Int = 3) -> Files {
  set_files(name, [
    dated("branch", day, hour: 2, sequence: day),
    dated("staffing", day, staffing_hour, sequence: 10 * day, read: [("branch", day - 1)]),
  ])
}

pub type Addition = file | link | pipe | empty_folder | full_folder | unreadable_folder

pub fn add(folder: io.Folder, path: Str, addition: Addition) {
  match addition {
    :file => folder.save(path, "")
    :link => file_details.make_symlink_below(folder, path, "manifest.json")
    :pipe => {
      file_details.make_pipe("pipe", 0o600)
      io.Folder.open_to_edit(".").rename("pipe", path, into: folder)
    }
    :empty_folder => folder.make_folders(path)
    :full_folder => {
      folder.make_folders("{path}/1")
      folder.save("{path}/1/manifest.json", "")
    }
    :unreadable_folder => {
      folder.make_folders(path)
      file_details.set_metadata(folder, path, 0)
    }
  }
}
