// The names in the standby folder, and the numbers that its sets get.
import io

pub const active_file = "ACTIVE"
const set_prefix = "set-"

// A new set has this name until it has been copied and verified.
pub const draft = ".unfinished-set"

// A set has this before its name while it's being removed.
const removal_prefix = ".removing-"

// An empty file with this before a set's name marks the number as taken, once the set is gone.
const used_prefix = ".used-"

pub type SetName = Text where set_number(it) is not none, "must be a set's name, such as set-000004"

// Only a Size can be read back by set_number.
pub fn set_name(number: Size) -> Text { "{set_prefix}{number.zero_pad(6)}" }

pub fn set_number(name: Str) -> Size? {
  digits = try name.strip_prefix(set_prefix)
  number = try Size.of(try digits.to_int())
  if set_name(number) == name { number } else { none }
}

pub fn used_mark(number: Size) -> Text { "{used_prefix}{set_name(number)}" }

pub fn removal_name(number: Size) -> Text { "{removal_prefix}{set_name(number)}" }

pub fn removal_number(name: Str) -> Size? { set_number(try name.strip_prefix(removal_prefix)) }

// Returns the numbers of all that has a set's name, lowest first.
pub fn set_numbers(site: io.Folder) -> List<Size> {
  claim if succeeds {
    every later in 0..result.size {
      every earlier in 0..later { result[earlier] < result[later] }
    }
  }

  claim if succeeds {
    every number in result { set_number(set_name(number)) == number }
  }

  var numbers = site.list_names().filter_map(name => set_number(name)).sorted()
  numbers.dedup()  // A listing isn't promised to have each name just once.
  numbers
}

// Returns 0 if there are no sets. A mark isn't a set, so it doesn't count.
pub fn highest_set_number(site: io.Folder) -> Size {
  claim if succeeds {
    any io.Folder.list_names(folder, path) returned names {
      folder.name == site.name
        and path == ""
        and every name in names { (set_number(name) else 0) <= result }
    }
  }

  set_numbers(site).max() else 0
}

pub type OutOfNumbers { highest_used: Size }

pub OutOfNumbers is Shown {
  fn text(self) -> LogLine { "no set can be numbered after {set_name(@highest_used)}" }
}

// Returns the number after every set and every mark, so a pruned set's number isn't used again.
pub fn next_unused_number(site: io.Folder) -> Size {
  claim if succeeds {
    any io.Folder.list_names(folder, path) returned names {
      folder.name == site.name
        and path == ""
        and every name in names { (set_number(name.trim_prefix(used_prefix)) else 0) < result }
    }
  }

  used = site.list_names().filter_map(name => set_number(name.trim_prefix(used_prefix)))
  highest_used = used.max() else 0

  // Only a folder that someone else named could use up the numbers.
  Size.of(highest_used + 1) else fail OutOfNumbers { highest_used }
}
