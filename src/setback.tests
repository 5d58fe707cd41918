fn branch(name: Str, sequence: Size, second: Int) -> ExportSet {
  exported_at = Moment.from_seconds(second)
  Map.of_pairs([("branch", Export { name, exported_at, sequence, read: Map(), files: Map() })])
}

test "the same export, a newer one or another system is no setback" {
  chosen = each(branch("m", 5, 5), branch("n", 5, 5), branch("a", 5, 6), branch("a", 6, 5))
  expect find(chosen, branch("m", 5, 5)) is none
  expect find(chosen, Map()) is none
}

test "a lower number, an earlier time or a missing system is a setback" {
  chosen = each(branch("l", 5, 5), branch("z", 5, 4), branch("z", 4, 6), branch("z", 900, 4))
  expect find(chosen, branch("m", 5, 5)) == :older_export("branch")
  expect find(Map(), chosen) == :loses_system("branch")
}
