// Checks every set in the standby folder, while other commands may be changing it.
import io
import ./active_file
import ./naming { set_name }
import ./standby

// `list` prints "damaged" for any set that isn't intact, even one that just can't be read.
pub type Condition = intact(oldest_export: Moment) | not_intact(reason: LogLine)
pub type Active = named(Text) | unknown(reason: LogLine)

pub data Listing {
  active: Active,
  sets: Map<Text, Condition>,  // The highest number comes first.
}

// This takes no lock, so it goes on until the folder looks the same as it did before the checks. A
// number is never used again, so a set that's still there then wasn't pruned during its own check.
pub fn survey(site: io.Folder) -> Listing {
  claim if succeeds { were_intact_ones_verified(site, result.sets) }

  var checked = Map<Text, Condition>()
  loop {
    invariant were_intact_ones_verified(site, checked)

    active = find_active(site)
    numbers = naming.set_numbers(site)
    var sets = Map<Text, Condition>()
    for number in reverse numbers {
      invariant were_intact_ones_verified(site, checked) and were_intact_ones_verified(site, sets)

      name = set_name(number)
      if not checked.has(name) { checked[name] = condition_of(site, name) }
      sets[name] = checked[name]
    }

    if find_active(site).name() == active.name() and naming.set_numbers(site) == numbers {
      return Listing { active, sets }
    }
  }
}

spec fn were_intact_ones_verified(site: io.Folder, sets: Map<Text, Condition>) -> Bool {
  every name, condition in sets {
    if condition is :intact(_) { standby.was_found_intact(site, name) }
  }
}

fn find_active(site: io.Folder) -> Active {
  name = active_file.read(site) catch e { return :unknown("{e}") }
  if name is some(found) { :named(found) } else { :unknown("{active_file.NoActiveSet {}}") }
}

pub fn Active.name(self) -> Str? {
  if self is :named(name) { name } else { none }
}

fn condition_of(site: io.Folder, name: Str) -> Condition {
  set = standby.load_verified(site, name) catch e { return :not_intact("{e}") }
  :intact(set.map((_, export) => export.exported_at).min() else panic("a set is never empty"))
}

// Says why there's no intact active set, or returns none if there is one.
pub fn Listing.problem(self) -> LogLine? {
  name = match @active {
    :named(name) => name
    :unknown(reason) => return reason
  }

  match @sets.get(name) {
    some(:intact(_)) => none
    some(:not_intact(_)) => "the active set, {name}, is damaged"
    none => "the active set, {name}, is missing"
  }
}
