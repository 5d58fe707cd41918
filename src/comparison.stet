// Finds the stored set to compare a chosen one with, and refuses a chosen set that's behind it.
import io
import ./active_file
import ./naming { set_name }
import ./picker { ExportSet }
import ./setback { Setback, keeps_up }
import ./standby { Stored, was_loaded }

// The set that the chosen one is compared with.
pub table Baseline | title: LogLine {
  active           | "the active set"
  latest           | "ACTIVE is missing, and the latest set"
}

pub type Action = stage | activate
pub type Objection = setback(Baseline, Setback) | cannot_compare(Baseline, cause: LogLine)
pub type NeedsAllowOlder { action: Action, objection: Objection }

pub NeedsAllowOlder is Shown {
  fn text(self) -> LogLine {
    reason: LogLine = match @objection {
      :setback(baseline, :loses_system(system)) =>
        "{baseline.title} has {system}, but the chosen set doesn't"
      :setback(baseline, :older_export(system)) =>
        "{baseline.title} has a newer export from {system}"
      :cannot_compare(baseline, cause) => "{baseline.title} can't be read to compare with ({cause})"
    }

    "{reason}; pass --allow-older to {@action.name} anyway"
  }
}

// Exports that were deleted, or a share that isn't mounted, can make the best set a worse one than
// the standby site already has.
pub fn refuse_setback(site: io.Folder, set: ExportSet, action: Action) {
  claim if succeeds { was_found_to_keep_up(site, set) }

  if find_objection(site, set) is some(objection) { fail NeedsAllowOlder { action, objection } }
}

fn find_objection(site: io.Folder, set: ExportSet) -> Objection? {
  active = load_active(site) catch e { return :cannot_compare(:active, "{e}") }

  // ACTIVE may have been lost, or the first run may have stopped just short of writing it.
  (baseline, held) = if active is some(stored) {
    (Baseline.active, stored)
  } else {
    latest = load_latest(site) catch e { return :cannot_compare(:latest, "{e}") }
    (Baseline.latest, try latest)
  }

  :setback(baseline, try setback.find(set, held.set))
}

// The set keeps up with the active one, or else with the latest, or there's no set at all.
pub spec fn was_found_to_keep_up(site: io.Folder, set: ExportSet) -> Bool {
  any load_active(folder) returned active {
    folder.name == site.name
      and if active is some(held) {
        keeps_up(set, held.set)
      } else {
        any load_latest(searched) returned latest {
          searched.name == site.name and if latest is some(held) { keeps_up(set, held.set) }
        }
      }
  }
}

fn load_active(site: io.Folder) -> Stored? {
  // No other failure to read ACTIVE is taken to mean that there's no active set.
  claim if succeeds and result is none {
    io.Folder.read_text(_, naming.active_file, _) failed io.Error { reason: :missing, .. }
  }

  // The active set is the one that ACTIVE names, which needn't be the latest.
  claim if succeeds and result is some(stored) {
    was_loaded(site, stored) and any io.Folder.read_text(folder, path, _) returned contents {
      folder.name == site.name and path == naming.active_file and contents.trim() == stored.name
    }
  }

  standby.load(site, try active_file.read(site))
}

fn load_latest(site: io.Folder) -> Stored? {
  claim if succeeds {
    any naming.highest_set_number(folder) returned number {
      folder.name == site.name
        and if result is some(stored) { stored.name == set_name(number) } else { number == 0 }
    }
  }

  claim if succeeds and result is some(stored) { was_loaded(site, stored) }

  number = naming.highest_set_number(site)
  if number == 0 { none } else { standby.load(site, set_name(number)) }
}
