// Decides whether a chosen set would leave the standby site worse off than the set that it holds.
import ./exports { Export, is_newer }
import ./picker { ExportSet }

pub type Setback = loses_system(Text) | older_export(system: Text)

// Time counts by itself too, since a higher number may be from before the numbering started again.
pub spec fn is_behind(chosen: Export, held: Export) -> Bool {
  is_newer(held, chosen) or chosen.exported_at < held.exported_at
}

pub spec fn keeps_up(chosen: ExportSet, held: ExportSet) -> Bool {
  every system, previous in held {
    chosen.get(system) is some(export) and not is_behind(export, previous)
  }
}

pub fn find(chosen: ExportSet, held: ExportSet) -> Setback? {
  claim match result {
    none => keeps_up(chosen, held)
    some(:loses_system(system)) => held.has(system) and not chosen.has(system)
    some(:older_export(system)) =>
      held.has(system) and chosen.has(system) and is_behind(chosen[system], held[system])
  }

  // However exports are ranked, no system, no change and no time is lost.
  claim if result is none {
    every system, previous in held {
      chosen.get(system) is some(export)
        and export.sequence >= previous.sequence
        and export.exported_at >= previous.exported_at
    }
  }

  for system, previous in held {
    export = chosen.get(system) else return :loses_system(system)
    if export.rank() < previous.rank() or export.exported_at < previous.exported_at {
      return :older_export(system)
    }
  }

  none
}
