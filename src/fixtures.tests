// Exports for tests, as the files that would be received.
import codec
import json
import sha256

pub type Files = List<(Text, Text)>

// An export that's named after its sequence number, and was made that many minutes after
// 2027-01-07 00:00 UTC. Its one file, data/rows.csv, says which export it is.
pub fn export_files(system: Str, sequence: Int, read: List<(Text, Int)> = []) -> Files {
  rows = "{system} up to {sequence}"
  manifest = json.object()
    .put("exported_at", Moment.from_seconds(1_799_280_000 + 60 * sequence))
    .put("sequence", sequence)
    .put("read", Map.of_pairs(read))
    .put("files", Map<Text, Text>.of_pairs([("data/rows.csv", codec.hex(sha256.sha256(rows)))]))
    .finish()

  [
    ("in/{system}/{sequence}/data/rows.csv", rows),
    ("in/{system}/{sequence}/manifest.json", manifest),
  ]
}
