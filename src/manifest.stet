// The note that comes with each export.
import codec
import json { Json }
import sha256
import ./exports { Export, Sequence }

pub const file_name = "manifest.json"

type Checksum = Text where is_checksum(it), "must be a SHA-256 of 64 hex digits"

// `read` has no default, since a misspelled one would then claim to rely on nothing.
data Manifest is Json {
  exported_at: Moment,
  sequence: Sequence,
  read: Map<Text, Sequence>,
  files: Map<Text, Checksum>,
}

pub type Invalid = malformed(json.Error) | no_files | bad_path(Text) | lists_itself

pub Invalid is Shown {
  fn text(self) -> LogLine {
    match self {
      :malformed(cause) => "{cause}"
      :no_files => "it lists no files"
      :bad_path(path) => "{path} isn't a plain path inside the export"
      :lists_itself => "it can't list its own checksum"
    }
  }
}

fn is_checksum(text: Str) -> Bool {
  text.size == 64 and text.bytes.all(byte => byte.to_digit(16) is not none)
}

fn is_plain_path(path: Str) -> Bool { path.split('/').all(name => name is not "" | "." | "..") }

// The export's files include the manifest, so that it's copied and verified like the others.
pub fn parse(export_name: Str, source: [u8]) -> Export {
  manifest = json.decode_strict<Manifest>(source, ignores_unknown_names: true) catch e {
    fail Invalid.malformed(e)
  }

  if manifest.files.is_empty() { fail Invalid.no_files }
  if manifest.files.has(file_name) { fail Invalid.lists_itself }

  var files = Map<Text, Text>()
  for path, checksum in manifest.files {
    if not is_plain_path(path) { fail Invalid.bad_path(path) }
    files[path] = checksum.lower_ascii()
  }

  files[file_name] = codec.hex(sha256.sha256(source))
  Export {
    name: export_name,
    exported_at: manifest.exported_at,
    sequence: manifest.sequence,
    read: manifest.read,
    files,
  }
}
