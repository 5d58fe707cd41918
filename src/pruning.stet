// Decides which sets can go, and removes them. The caller has to hold the standby folder's lock.
import io
import ./active_file
import ./naming { removal_name, set_name, set_number }
import ./recovery_set
import ./standby
import ./verification

pub type Keep = Int where it >= 1

// Why a set failed its check. One that's unreadable may be perfectly good.
pub type Flaw = damaged(reason: LogLine) | unreadable(cause: io.Error)

data Findings {
  kept: List<Size>,  // Up to `keep` intact sets, from the active one down.
  flaws: Map<Size, Flaw>,
}

pub data Plan {
  unneeded: List<Size>,    // The sets to remove, lowest first.
  flaws: Map<Size, Flaw>,  // What --damaged has found. It's empty for plain `prune`.
}

pub type Failure =
  | active_not_intact(name: Text, cause: LogLine)
  | not_removed(number: Size, cause: io.Error)

pub Failure is Shown {
  fn text(self) -> LogLine {
    match self {
      :active_not_intact(name, cause) => "the active set, {name}, isn't intact: {cause}"
      :not_removed(number, cause) => "couldn't remove {set_name(number)}: {cause}"
    }
  }
}

// Plans to remove the sets below the last one that's kept, and on request the damaged ones.
pub fn plan(site: io.Folder, keep: Keep, with_damaged: Bool) -> Plan {
  claim if succeeds {
    every number in result.unneeded { can_go(site, number, keep, with_damaged) }
  }

  claim if succeeds {
    any active: Size {
      was_active_and_intact(site, active) and not result.unneeded.has(active)
    }
  }

  claim if succeeds {
    every number in result.unneeded { is_below_kept(site, number, keep) or never_verified(number) }
  }

  Findings { kept, flaws } = check_sets(site, keep, with_damaged)
  cutoff = if kept.size == keep { kept[keep - 1] } else { 0 }
  unneeded = naming.set_numbers(site)
    .filter(number => number < cutoff or flaws.get(number) is some(:damaged(_)))

  // A set goes for one of two reasons, and the steps below take them in turn.
  prove every number in unneeded { number < cutoff or flaws.get(number) is some(:damaged(_)) }

  // An old set is below the last one that's kept, and so below them all.
  prove every higher in kept { cutoff <= higher }
  prove every number in unneeded {
    if number < cutoff { is_below_kept(site, number, keep) }
  }

  // A damaged set has failed its only check.
  prove every number, _ in flaws { failed_its_check(site, number) and never_verified(number) }

  // The active set is the first that's kept, so it's neither.
  prove was_active_and_intact(site, kept[0]) and not unneeded.has(kept[0])

  Plan { unneeded, flaws }
}

// No set is checked twice, so a disk that's failing can't make one count as both kept and damaged.
fn check_sets(site: io.Folder, keep: Keep, with_damaged: Bool) -> Findings {
  claim if succeeds {
    result.kept.size <= keep and count_as_kept(site, result.kept)
  }

  claim if succeeds {
    every number, _ in result.flaws {
      failed_its_check(site, number) and never_verified(number) and not result.kept.has(number)
    }
  }

  claim if succeeds {
    every number, flaw in result.flaws {
      if flaw is :damaged(_) { was_found_damaged(site, number) }
    }
  }

  claim if succeeds { with_damaged or result.flaws.is_empty() }

  active = intact_active_number(site)
  var kept: List<Size> = [active], flaws = Map<Size, Flaw>()
  numbers = naming.set_numbers(site)
  for at, number in reverse numbers {
    invariant kept.size <= keep and count_as_kept(site, kept) and kept[0] == active
    invariant every standby.load_verified(_, name) returned _ {
      set_number(name) is some(verified)
        and not flaws.has(verified)
        and (verified == active or every lower in numbers[..at] { lower < verified })
    }

    invariant every found, _ in flaws {
      failed_its_check(site, found)
        and not kept.has(found)
        and every lower in numbers[..at] { lower < found }
    }

    counts_if_intact = kept.size < keep and number < kept[kept.size - 1]
    goes_if_damaged = with_damaged and (counts_if_intact or number > active)
    if not (counts_if_intact or goes_if_damaged) { continue }

    match find_flaw(site, number) {
      none => if counts_if_intact { kept.push(number) }
      some(flaw) => if goes_if_damaged { flaws[number] = flaw }
    }
  }

  Findings { kept, flaws }
}

// Fails unless there's an active set and it's intact.
fn intact_active_number(site: io.Folder) -> Size {
  name = active_file.read(site) else fail active_file.NoActiveSet {}
  _ = standby.load_verified(site, name) catch e { fail Failure.active_not_intact(name, "{e}") }
  set_number(name) else panic("a set's name has a number")
}

// Returns none if the set is intact.
fn find_flaw(site: io.Folder, number: Size) -> Flaw? {
  // A failure to read is never taken for damage.
  claim if result is some(:damaged(_)) {
    any standby.load_verified(folder, name) failed failure {
      folder.name == site.name and name == set_name(number) and failure is not io.Error(_)
    }
  }

  _ = standby.load_verified(site, set_name(number)) catch e {
    return match e {
      recovery_set.Damage(_) => :damaged("{e}")
      verification.OtherExports(_) => :damaged("{e}")  // Its set.json changed during the check.
      io.Error(cause) => :unreadable(cause)
    }
  }

  none
}

pub spec fn can_go(site: io.Folder, number: Size, keep: Int, with_damaged: Bool) -> Bool {
  is_below_kept(site, number, keep) or (with_damaged and was_found_damaged(site, number))
}

spec fn was_found_damaged(site: io.Folder, number: Size) -> Bool {
  failed_its_check(site, number) and any find_flaw(folder, checked) returned flaw {
    folder.name == site.name and checked == number and flaw is some(:damaged(_))
  }
}

spec fn failed_its_check(site: io.Folder, number: Size) -> Bool {
  any standby.load_verified(folder, name) failed _ {
    folder.name == site.name and name == set_name(number)
  }
}

pub spec fn never_verified(number: Size) -> Bool {
  every standby.load_verified(_, name) returned _ { set_number(name) != number }
}

// The sets to keep are chosen just once, so they're the same for every set that's removed.
pub spec fn is_below_kept(site: io.Folder, number: Int, keep: Int) -> Bool {
  check_sets.calls.size == 1 and any check_sets(_, _, _) returned found {
    found.kept.size == keep
      and count_as_kept(site, found.kept)
      and every higher in found.kept { number < higher }
  }
}

// They begin with the active set and go downwards, and each was verified.
spec fn count_as_kept(site: io.Folder, numbers: [Size]) -> Bool {
  numbers.size >= 1
    and was_active_and_intact(site, numbers[0])
    and (every later in 0..numbers.size {
      every earlier in 0..later { numbers[later] < numbers[earlier] }
    })
    and every number in numbers { standby.was_found_intact(site, set_name(number)) }
}

pub spec fn was_active_and_intact(site: io.Folder, number: Size) -> Bool {
  standby.was_found_intact(site, set_name(number)) and any active_file.read(folder) returned name {
    folder.name == site.name and name == set_name(number)
  }
}

// Removes these sets, lowest first, and calls `on_removed` with each one's name. The order of the
// steps makes it safe to stop at any point.
pub fn remove_sets(site: io.Folder, numbers: [Size], on_removed: fn(Str) fails io.Error) {
  claim before remove(folder, number) { folder.name == site.name and numbers.has(number) }

  // A power cut can't make ACTIVE name a set that has been removed.
  claim before remove(folder, _) {
    any active_file.sync(synced) returned _ { synced.name == folder.name }
  }

  // The highest number is still on record once its set is gone.
  claim before remove(folder, number) {
    (any naming.highest_set_number(listed) returned highest {
      listed.name == folder.name and number < highest
    })
      or any mark_as_used(marked_in, marked) returned _ {
        marked_in.name == folder.name and marked == number
      }
  }

  active_file.sync(site)
  free_leftovers(site)  // One may have the name that a set is about to be given.
  highest = naming.highest_set_number(site)
  for number in numbers {
    if number >= highest { mark_as_used(site, number) }
    remove(site, number)
    on_removed(set_name(number))
  }
}

// A new set is numbered after the highest, so that one has to leave a mark before it's removed.
fn mark_as_used(site: io.Folder, number: Size) {
  claim if succeeds { was_marked(site, number) }
  claim before io.Folder.create_new(folder, path, _, _, _) {
    folder.name == site.name and path == naming.used_mark(number)
  }

  claim never uses files except [files.read, io.Folder.create_new, io.File.close, io.Folder.sync]

  mark = naming.used_mark(number)
  {
    // A run that was interrupted may have made the mark, but not synced it.
    if not site.exists(mark) { site.create_new(mark, replacing: none).close() }
    site.sync()
  } catch e {
    fail Failure.not_removed(number, e)
  }
}

// The mark was made or found, and the folder was synced.
spec fn was_marked(site: io.Folder, number: Size) -> Bool {
  mark = naming.used_mark(number)
  standby.was_path_synced(site, "")
    and ((any io.Folder.create_new(folder, path, _, _, _) returned _ {
      folder.name == site.name and path == mark
    })
      or any io.Folder.exists(folder, path) returned true {
        folder.name == site.name and path == mark
      })
}

fn remove(site: io.Folder, number: Size) {
  claim before io.Folder.rename_new(folder, from, to, _, into) {
    folder.name == site.name
      and from == set_name(number)
      and to == removal_name(number)
      and into is none
  }

  // Nothing in the set is removed until it has lost its name, and that's on disk.
  claim before io.Folder.remove_tree(folder, path, _) {
    folder.name == site.name
      and path == removal_name(number)
      and set_number(path) is none
      and io.Folder.rename_new returned _
      and after io.Folder.rename_new(_, _, _, _, _) returned _ { standby.was_path_synced(site, "") }
  }

  claim if succeeds { io.Folder.remove_tree returned _ }
  claim never uses files except [io.Folder.rename_new, io.Folder.sync, io.Folder.remove_tree]

  // A durable rename would open what it moves, which may be a link. `free` syncs the new name.
  site.rename_new(set_name(number), removal_name(number), durable: false) catch e {
    fail Failure.not_removed(number, e)
  }

  free(site, number)
}

// Finishes the removals that were interrupted.
fn free_leftovers(site: io.Folder) {
  claim before io.Folder.remove_tree(folder, path, _) {
    folder.name == site.name
      and (any number: Size { path == removal_name(number) })
      and set_number(path) is none
      and standby.was_path_synced(site, "")
  }

  claim never uses files except [files.read, io.Folder.sync, io.Folder.remove_tree]

  for name in site.list_names() {
    if naming.removal_number(name) is some(number) { free(site, number) }
  }
}

fn free(site: io.Folder, number: Size) {
  {
    site.sync()  // Or a power cut could give a partly removed set its name back.
    site.remove_tree(removal_name(number))
  } catch e {
    fail Failure.not_removed(number, e)
  }
}
