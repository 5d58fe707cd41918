fn made(name: Str, sequence: Sequence, second: Int) -> Export {
  Export { name, exported_at: Moment.from_seconds(second), sequence, read: Map(), files: Map() }
}

test "exports are ordered by sequence number, then by time, then by name" {
  exports: List<Export> = [made("a", 10, 5), made("b", 9, 2), made("c", 9, 1), made("d", 10, 5)]
  history = History(each(exports, exports.reversed()))
  expect history.exports.map(export => export.name) == ["c", "b", "a", "d"]
  expect history.find_reversal() is none
}

test "a later export with a lower number is a reversal" {
  expect History([made("a", 900, 1), made("b", 3, 2)]).find_reversal() == 1
  expect History([]).find_reversal() is none
}
