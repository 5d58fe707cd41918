// Chooses the newest exports that agree with each other.
import ./exports { Export, History, Sequence, is_newer }

// Both are keyed by the name of a system.
pub type Histories = Map<Text, History>
pub type ExportSet = Map<Text, Export>

pub data Label { name: Text, sequence: Sequence }

// An export that was passed over, because it had read further than its partner's export goes.
pub data StepBack {
  system: Text,
  rejected: Label,
  partner: Text,
  needed: Sequence,
  available: Label?,  // The partner's newest export that was still in the running.
}

pub type Outcome = chosen(ExportSet) | ran_out(system: Text)
pub data Pick { steps: List<StepBack>, outcome: Outcome }

// A set contains nothing of a system that isn't in it.
pub spec fn contained(set: ExportSet, system: Text) -> Int {
  if set.get(system) is some(export) { export.sequence } else { 0 }
}

pub spec fn is_consistent(set: ExportSet) -> Bool {
  every _, export in set {
    every partner, needed in export.read { needed <= contained(set, partner) }
  }
}

// The set has one of each system's exports, and nothing else.
pub spec fn is_drawn_from(set: ExportSet, histories: Histories) -> Bool {
  (every system, _ in set { histories.has(system) }) and every system, history in histories {
    set.get(system) is some(export) and history.exports.has(export)
  }
}

pub spec fn is_possible(set: ExportSet, histories: Histories) -> Bool {
  is_drawn_from(set, histories) and is_consistent(set)
}

pub spec fn has_step(steps: [StepBack], system: Text, export: Export) -> Bool {
  any step in steps { step.system == system and step.rejected.name == export.name }
}

// The rejected export really had read that far, and no consistent set contains as much.
pub spec fn is_justified(step: StepBack, histories: Histories) -> Bool {
  is_on_record(step, histories) and every other: ExportSet {
    if is_possible(other, histories) { contained(other, step.partner) < step.needed }
  }
}

pub spec fn is_on_record(step: StepBack, histories: Histories) -> Bool {
  histories.get(step.system) is some(history) and any export in history.exports {
    export.name == step.rejected.name and export.read.get(step.partner) == step.needed
  }
}

// Each of a system's steps passes over its newest export that's left.
pub spec fn count_left(history: History, steps: [StepBack], system: Text) -> Int {
  history.exports.size - steps.count(step => step.system == system)
}

pub spec fn newest_left(histories: Histories, steps: [StepBack], system: Text) -> Export? {
  history = try histories.get(system)
  history.exports.get(count_left(history, steps, system) - 1)
}

pub spec fn is_label_of(shown: Label, export: Export) -> Bool {
  shown.name == export.name and shown.sequence == export.sequence
}

// Both halves of a step's reason are true of the exports that the earlier steps have left. Unlike
// is_justified, this says as much when there's no consistent set.
pub spec fn follows(step: StepBack, earlier: [StepBack], histories: Histories) -> Bool {
  newest_left(histories, earlier, step.system) is some(ours)
    and is_label_of(step.rejected, ours)
    and ours.read.get(step.partner) == step.needed
    and if step.available is some(shown) {
      newest_left(histories, earlier, step.partner) is some(theirs)
        and is_label_of(shown, theirs)
        and theirs.sequence < step.needed
    } else {
      not histories.has(step.partner) and step.needed > 0
    }
}

pub spec fn is_forced(step: StepBack, earlier: [StepBack], histories: Histories) -> Bool {
  if histories.get(step.partner) is some(history) {
    every export in history.exports {
      export.sequence < step.needed or has_step(earlier, step.partner, export)
    }
  }
}

// No export that's newer than the set's had read anything from a system that has no folder.
pub spec fn none_is_held_back(set: ExportSet, histories: Histories) -> Bool {
  every system, history in histories {
    if set.get(system) is some(chosen) { newer_have_partners(history.exports, chosen, histories) }
  }
}

pub spec fn newer_have_partners(exports: [Export], chosen: Export, histories: Histories) -> Bool {
  every export in exports {
    if is_newer(export, chosen) {
      every partner, needed in export.read { needed == 0 or histories.has(partner) }
    }
  }
}

// Starts from each system's newest export, and rejects any that has read further than its partner's
// goes. The partner can only get older from there, so a rejected export is in no consistent set,
// and the order of the steps doesn't affect the answer.
pub fn pick(histories: Histories) -> Pick {
  // No chosen export relies on a later sequence number than its partner contains.
  claim if result.outcome is :chosen(set) { is_possible(set, histories) }

  // If any set is consistent then one is chosen, and no consistent set has a newer export.
  claim every other: ExportSet {
    if is_possible(other, histories) {
      result.outcome is :chosen(set)
        and every system, export in set { not is_newer(other[system], export) }
    }
  }

  // Every export that's newer than the chosen one has a step, and every step's reason is true.
  claim if result.outcome is :chosen(set) {
    every system, history in histories {
      every export in history.exports {
        if is_newer(export, set[system]) { has_step(result.steps, system, export) }
      }
    }
  }

  claim every step in result.steps { is_justified(step, histories) }
  claim every at, step in result.steps { follows(step, result.steps[..at], histories) }

  // No step blames a partner that still has an export which goes far enough.
  claim every at, step in result.steps { is_forced(step, result.steps[..at], histories) }

  // The steps lead to the chosen set, or leave nothing of the system that's said to have run out.
  claim match result.outcome {
    :chosen(set) => every system, export in set {
      newest_left(histories, result.steps, system) == export
    }
    :ran_out(system) => histories.get(system) is some(history)
      and count_left(history, result.steps, system) == 0
      and every export in history.exports { has_step(result.steps, system, export) }
  }

  claim terminates

  var remaining = copy histories, steps = List<StepBack>()
  loop {
    invariant is_part_of(remaining, histories)
    invariant every other: ExportSet {
      if is_possible(other, histories) { is_drawn_from(other, remaining) }
    }

    invariant every system, history in histories {
      every export in history.exports {
        remaining[system].exports.has(export) or has_step(steps, system, export)
      }
    }

    invariant every step in steps { is_justified(step, histories) }
    invariant is_left_by(remaining, steps, histories)
    invariant every at, step in steps { follows(step, steps[..at], histories) }
    invariant every at, step in steps { is_forced(step, steps[..at], histories) }
    decreases remaining.values().sum(history => history.exports.size)

    if find_empty(remaining) is some(system) { return Pick { steps, outcome: :ran_out(system) } }
    step = next_step(remaining)
      else return Pick { steps, outcome: :chosen(newest_of_each(remaining)) }
    proof dropping_loses_no_set(remaining, step.system, step.partner)
    remaining[step.system].drop_newest()
    steps.push(step)
  }
}

// An export that has read further than its partner's newest goes is in no consistent set.
proof fn dropping_loses_no_set(histories: Histories, system: Text, partner: Text) {
  require histories.has(system) and none_is_empty(histories)
  require histories[system].newest().read.get(partner) is some(needed)
    and needed > most_contained(histories, partner)
  claim every other: ExportSet {
    if is_possible(other, histories) {
      exports = histories[system].exports
      contained(other, partner) <= most_contained(histories, partner)
        and exports[..exports.size - 1].has(other[system])
    }
  }
}

spec fn is_part_of(remaining: Histories, histories: Histories) -> Bool {
  (every system, _ in histories { remaining.has(system) }) and every system, history in remaining {
    histories.get(system) is some(whole)
      and every export in history.exports { whole.exports.has(export) }
  }
}

spec fn is_left_by(remaining: Histories, steps: [StepBack], histories: Histories) -> Bool {
  every system, whole in histories {
    remaining.get(system) is some(history)
      and history.exports.size == count_left(whole, steps, system)
      and every at, export in history.exports { identical(export, whole.exports[at]) }
  }
}

spec fn none_is_empty(histories: Histories) -> Bool {
  every _, history in histories { not history.exports.is_empty() }
}

fn find_empty(histories: Histories) -> Text? {
  claim if result is some(system) {
    histories.get(system) is some(history) and history.exports.is_empty()
  } else {
    none_is_empty(histories)
  }

  for system, history in histories {
    if history.exports.is_empty() { return system }
  }

  none
}

fn label(export: Export) -> Label { Label { name: export.name, sequence: export.sequence } }

spec fn most_contained(histories: Histories, system: Text) -> Int {
  if histories.get(system) is some(history) and history.exports.last() is some(export) {
    export.sequence
  } else {
    0
  }
}

fn next_step(histories: Histories) -> StepBack? {
  proved require none_is_empty(histories)
  claim if result is some(step) {
    histories.get(step.system) is some(history)
      and is_label_of(step.rejected, history.newest())
      and history.newest().read.get(step.partner) == step.needed
      and step.needed > most_contained(histories, step.partner)
      and if step.available is some(shown) {
        histories.get(step.partner) is some(theirs) and is_label_of(shown, theirs.newest())
      } else {
        not histories.has(step.partner)
      }
  } else {
    every _, history in histories {
      every partner, needed in history.newest().read {
        needed <= most_contained(histories, partner)
      }
    }
  }

  for system, history in histories {
    for partner, needed in history.newest().read {
      available = histories.get(partner).map(theirs => label(theirs.newest()))
      if needed > (available?.sequence else 0) {
        return StepBack { system, rejected: label(history.newest()), partner, needed, available }
      }
    }
  }

  none
}

fn newest_of_each(histories: Histories) -> ExportSet {
  proved require none_is_empty(histories)
  claim every system, _ in result { histories.has(system) }
  claim every system, history in histories {
    result.get(system) is some(export) and identical(export, history.newest())
  }

  var set = Map<Text, Export>()
  for system, history in histories { set[system] = history.newest() }
  set
}

// Returns each system with no folder that holds back an export, and one such export's path. The
// steps wouldn't show them all, since each gives just one reason.
pub fn missing_systems(set: ExportSet, histories: Histories) -> Map<Text, Text> {
  proved require is_drawn_from(set, histories)
  claim result.is_empty() == none_is_held_back(set, histories)

  var missing = Map<Text, Text>()
  for system, history in histories {
    invariant missing.is_empty() == every done, theirs in histories {
      _rest.has(done) or newer_have_partners(theirs.exports, set[done], histories)
    }

    spec was_empty = missing.is_empty()
    for at, export in history.exports {
      invariant missing.is_empty()
        == (was_empty and newer_have_partners(history.exports[..at], set[system], histories))

      if export.rank() <= set[system].rank() { continue }
      unmet = export.read.filter((partner, needed) => needed > 0 and not histories.has(partner))
      for partner, _ in unmet { missing[partner] = "{system}/{export.name}" }
    }
  }

  missing
}
