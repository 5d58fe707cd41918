// Finds the exports that have been received. Each is a folder SYSTEM/EXPORT with a manifest.
import io
import ./exports { Export, History }
import ./manifest
import ./picker { ExportSet, Histories }

// How far ahead of this machine's clock an export may be dated.
const max_hours_ahead = 24

pub data Inbox {
  histories: Histories,
  arriving: List<Text>,  // The export folders that have no manifest yet.
}

// Something in an export's folder that isn't copied.
pub data Omission { path: Text, kind: OmissionKind }

pub table OmissionKind | reason: LogLine {
  unlisted_file        | "its manifest doesn't list it"
  empty_folder         | "it's an empty folder"
}

pub type Problem =
  | no_systems(folder: Text)
  | bad_manifest(path: Text, manifest.Invalid)
  | future_manifest(path: Text, exported_at: Moment, now: Moment)
  | reversal(later: Text, earlier: Text)

pub Problem is Shown {
  fn text(self) -> LogLine {
    match self {
      :no_systems(folder) => "{folder} has no system folders"
      :bad_manifest(path, cause) => "{path}: {cause}"
      :future_manifest(path, exported_at, now) => {
        fault: LogLine = "is more than {max_hours_ahead} hours in the future"
        "{path}: its time, {exported_at}, {fault}; this machine's clock says {now}"
      }
      :reversal(later, earlier) =>
        "{later} was exported after {earlier}, but has a lower sequence number"
    }
  }
}

pub fn scan(folder: io.Folder, now: Moment) -> Inbox {
  claim if succeeds {
    every _, history in result.histories { none_is_future(history.exports, now) }
  }

  var inbox = Inbox { histories: Map(), arriving: [] }
  for system in subfolders(folder) {
    var received = List<Export>()
    for name in subfolders(folder.subfolder(system)) {
      invariant none_is_future(received, now)

      match read_export(folder, system, name, now) {
        some(export) => received.push(export)
        none => inbox.arriving.push("{system}/{name}")
      }
    }

    history = History(received)
    if history.find_reversal() is some(at) {
      fail Problem.reversal(
        later: "{system}/{history.exports[at - 1].name}",
        earlier: "{system}/{history.exports[at].name}",
      )
    }

    inbox.histories[system] = history
  }

  if inbox.histories.is_empty() { fail Problem.no_systems(folder.name) }
  inbox
}

spec fn none_is_future(exports: [Export], now: Moment) -> Bool {
  every export in exports { export.exported_at <= now + 24h }
}

pub fn find_omissions(folder: io.Folder, set: ExportSet) -> List<Omission> {
  // This is only for a warning, so it never keeps a good set from being staged.
  claim succeeds

  var omissions = List<Omission>()
  for system, export in set {
    top = "{system}/{export.name}"
    var unsearched = Set<Text>()
    entries = folder.walk(
      top,
      _ => true,
      (below, e) => {
        warn_unsearched("{top}/{below}", e)
        unsearched.add(below)
      },
    ) catch e {
      warn_unsearched(top, e)
      continue
    }

    parents = Set<Text>.of(entries.map(entry => parent_of(entry.name)))
    for entry in entries {
      path = "{top}/{entry.name}"
      if entry.stat.kind is not :folder {
        if not export.files.has(entry.name) {
          omissions.push(Omission { path, kind: :unlisted_file })
        }
      } else if not parents.has(entry.name) and not unsearched.has(entry.name) {
        omissions.push(Omission { path, kind: :empty_folder })
      }
    }
  }

  omissions
}

fn parent_of(path: Str) -> Text { path[..path.find_last('/') else 0] }

fn warn_unsearched(path: Str, cause: io.Error) {
  Log.line("standby: couldn't look for unlisted files in {path}: {cause.reason}")
}

// A link is an error, because to skip one could leave out a whole system without a word.
fn subfolders(parent: io.Folder) -> List<Text> {
  var names = List<Text>()
  for name in parent.list_names() {
    if is_ignored(name) { continue }  // This comes first, since even looking it up may fail.

    kind = parent.stat(name)?.kind
    if kind == :link { fail parent.error(name, :link) }
    if kind == :folder { names.push(name) }
  }

  names
}

// A volume has a lost+found at its top, and may hold all of the exports or just one system's.
fn is_ignored(name: Str) -> Bool { name.starts_with(".") or name == "lost+found" }

fn read_export(folder: io.Folder, system: Str, name: Str, now: Moment) -> Export? {
  path = "{system}/{name}/{manifest.file_name}"
  source = folder.read(path) catch io.Error { reason: :missing, .. } { return none }
  export = manifest.parse(name, source) catch e {
    fail Problem.bad_manifest(folder.name_of(path), e)
  }

  // This isn't part of parsing, since a stored set's manifests are never judged by the clock.
  if export.exported_at > now + 1h * max_hours_ahead {
    fail Problem.future_manifest(folder.name_of(path), export.exported_at, now)
  }

  export
}
