fn made(sequence: Sequence, read: List<(Text, Sequence)> = []) -> Export {
  Export {
    name: "{sequence}",
    exported_at: Moment.epoch(),
    sequence,
    read: Map.of_pairs(read),
    files: Map(),
  }
}

fn pick_from(systems: [(Text, List<Export>)]) -> Pick {
  pick(Map.of(systems, ((system, exports)) => (system, History(exports))))
}

// Such as "a3 b2 => a2 b1": the exports that were rejected, in order, and then those chosen.
fn Pick.summary(self) -> Text {
  rejected = @steps.map(step => "{step.system}{step.rejected.name} ").join("")
  match @outcome {
    :chosen(set) => "{rejected}=> {set.map((system, export) => "{system}{export.name}").join(" ")}"
    :ran_out(system) => "{rejected}=> {system} ran out"
  }
}

test "reading exactly as far as the partner goes is consistent, and one further isn't" {
  expect pick_from([("a", [made(1), made(2, [("b", 5)])]), ("b", [made(5)])]).summary()
    == "=> a2 b5"
  expect pick_from([("a", [made(1), made(2, [("b", 6)])]), ("b", [made(5)])]).summary()
    == "a2 => a1 b5"
}

test "one step back can force another, back and forth" {
  picked = pick_from([
    ("a", [made(3, [("b", 4)]), made(1, [("b", 1)]), made(2, [("b", 3)])]),
    ("b", [made(3, [("a", 3)]), made(2, [("a", 1)]), made(1)]),
  ])
  expect picked.summary() == "a3 b3 a2 => a1 b2"
}

test "an older export that had read further doesn't hold back a newer one" {
  picked = pick_from([("a", [made(1, [("b", 9)]), made(2, [("b", 1)])]), ("b", [made(1)])])
  expect picked.summary() == "=> a2 b1"
}

test "an absent system satisfies only those that have read nothing from it" {
  expect pick_from([("a", [made(1, [("b", 0)]), made(2, [("b", 1)])])]).summary() == "a2 => a1"
}

test "there may be no consistent set" {
  expect pick_from([("a", [made(1, [("b", 2)])]), ("b", [made(1)])]).summary() == "a1 => a ran out"
  expect pick_from([("a", [made(1)]), ("b", [])]).summary() == "=> b ran out"
}
