// What an export is, and which of two exports is the newer.

// A system numbers its changes from 1, so 0 stands for none of them.
pub type Sequence = Int where it >= 0

pub data Export {
  name: Text,
  exported_at: Moment,
  sequence: Sequence,         // It contains all of its own system's changes up to this one.
  read: Map<Text, Sequence>,  // How far it had read from each other system.
  files: Map<Text, Text>,     // Each file's path in the export, and its SHA-256 in lower-case hex.
}

pub spec fn is_newer(a: Export, b: Export) -> Bool {
  if a.sequence != b.sequence {
    a.sequence > b.sequence
  } else if a.exported_at != b.exported_at {
    a.exported_at > b.exported_at
  } else {
    a.name > b.name
  }
}

// The newer of two exports has the higher rank.
pub fn Export.rank(self) -> (Sequence, Moment, Str) { (@sequence, @exported_at, @name[..]) }

// One system's exports, oldest first.
pub type History { pub readonly exports: List<Export> }
  claim every later in 0..@exports.size {
    every earlier in 0..later { not is_newer(@exports[earlier], @exports[later]) }
  }

pub fn History.new(exports: [Export]) -> History {
  claim is_permutation(result.exports, exports)

  History { exports: exports.sorted_by(export => export.rank()) }
}

pub fn History.newest(self) -> read Export {
  require not @exports.is_empty()

  @exports[@exports.size - 1]
}

pub fn History.drop_newest(edit self) {
  require not @exports.is_empty()

  @exports.truncate(@exports.size - 1)
}

// Returns the position of an export that was made before the one that it follows. That takes a
// wrong clock or numbering that started again, and then nobody can say which is the newer.
pub fn History.find_reversal(self) -> Int? {
  claim if result is some(at) {
    1 <= at < @exports.size
      and @exports[at].exported_at < @exports[at - 1].exported_at
      and @exports[at].sequence > @exports[at - 1].sequence
  } else {
    every at in 1..@exports.size { @exports[at - 1].exported_at <= @exports[at].exported_at }
  }

  for at in 1..@exports.size {
    if @exports[at].exported_at < @exports[at - 1].exported_at { return at }
  }

  none
}
