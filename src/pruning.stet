// Decides which old sets can go, and removes them. The caller has to hold the standby folder's
// lock.
import io
import ./standby { set_name, set_number }

// A set has this before its name while it's being removed.
const removal_prefix = ".removing-"

pub type Keep = Int where it >= 1

pub type Failure =
  | active_not_intact(name: Text, cause: LogLine)
  | not_removed(number: Size, cause: io.Error)

pub Failure is Shown {
  fn text(self) -> LogLine {
    match self {
      :active_not_intact(name, cause) => "the active set, {name}, isn't intact: {cause}"
      :not_removed(number, cause) => "couldn't remove {set_name(number)}: {cause}"
    }
  }
}

// Returns the numbers of the sets below the last one that's kept, lowest first.
pub fn find_unneeded(site: io.Folder, keep: Keep) -> List<Size> {
  claim never uses files except [files.read]

  var lowest_kept = verify_active(site), kept = 1
  numbers = standby.set_numbers(site)
  for number in reverse numbers {
    if kept < keep and number < lowest_kept and is_intact(site, number) {
      lowest_kept = number
      kept += 1
    }
  }

  if kept < keep { [] } else { numbers.filter(number => number < lowest_kept) }
}

// Returns the active set's number.
fn verify_active(site: io.Folder) -> Size {
  name = standby.active_name(site) else fail standby.NoActiveSet {}
  _ = standby.load_verified(site, name) catch e { fail Failure.active_not_intact(name, "{e}") }
  set_number(name) else panic("a set's name has a number")
}

fn is_intact(site: io.Folder, number: Size) -> Bool {
  _ = standby.load_verified(site, set_name(number)) catch _ { return false }
  true
}

pub fn remove(site: io.Folder, number: Size) {
  // A durable rename would open what it moves, which may be a link. `free` syncs the new name.
  site.rename_new(set_name(number), removal_name(number), durable: false) catch e {
    fail Failure.not_removed(number, e)
  }

  free(site, number)
}

// Finishes the removals that were interrupted.
pub fn free_leftovers(site: io.Folder) {
  for name in site.list_names() {
    if name.strip_prefix(removal_prefix) is some(rest) and set_number(rest) is some(number) {
      free(site, number)
    }
  }
}

fn free(site: io.Folder, number: Size) {
  {
    site.sync()  // Or a power cut could give a partly removed set its name back.
    site.remove_tree(removal_name(number))
  } catch e {
    fail Failure.not_removed(number, e)
  }
}

fn removal_name(number: Size) -> Text { "{removal_prefix}{set_name(number)}" }
