fn sample() -> Text {
  `{"exported_at":"2027-01-07T09:00:00+09:00","sequence":12,"read":{"staffing":4},`
    + `"by":"night shift","files":{"db/a.csv":"SUM"}}`.replace("SUM", "aB".repeat(32))
}

fn problem_with(source: Str) -> Text {
  _ = parse("night", source) catch e { return "{e}" }
  "none"
}

test "a manifest describes its export, and is one of its files" {
  export = parse("night", sample())
  expect export == Export {
    name: "night",
    exported_at: Moment.from_seconds(1_799_280_000),
    sequence: 12,
    read: Map.of_pairs([("staffing", 4)]),
    files: Map.of_pairs([
      ("db/a.csv", "ab".repeat(32)),
      ("manifest.json", codec.hex(sha256.sha256(sample()))),
    ]),
  }
}

test "a doubtful field is refused" {
  (good, bad) = each(
    (`"read"`, `"reads"`),
    (`"staffing":4`, `"staffing":9,"staffing":4`),
    (`{"staffing":4}`, "null"),
    (":4", ":-4"),
    (":12", ":-1"),
    (":12", ":1.5"),
    (":12", ":9223372036854775808"),
    ("+09:00", ""),
    ("aB", "aG"),
    ("aB", "a"),
  )
  expect parse("night", sample().replace(good, bad)) fails :malformed(_)
}

test "a path can't lead out of the export" {
  path = each("", "/etc/passwd", "../a", "db/../../a", "./a", "db//a", "db/")
  expect parse("night", sample().replace("db/a.csv", path)) fails :bad_path(_)
}

test "a manifest lists some files, but not itself" {
  expect problem_with(sample().replace(`"files":`, `"files":{},"other":`)) == "it lists no files"
  expect problem_with(sample().replace("db/a.csv", "manifest.json"))
    == "it can't list its own checksum"
}

test "a manifest that was cut short is refused" {
  expect parse("night", sample().bytes[..each(0..sample().size)]) fails :malformed(_)
}
