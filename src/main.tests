// These tests run the real main on a simulated machine.
import server/scenarios { CommandResult, run_command, write_file }
import ./fixtures { Files, export_files }

fn receive(files: Files) {
  for (path, text) in files { write_file(path, text) }
}

fn with_tool(files: Files, scene: fn()) {
  scenarios.run(main, autostart: false, () => {
    receive(files)
    scene()
  })
}

// The newest staffing export is ahead of the branches, and the newest documents rely on it.
fn morning() -> Files {
  export_files("branch", 7)
    + export_files("staffing", 40, [("branch", 7)])
    + export_files("staffing", 47, [("branch", 9)])
    + export_files("documents", 110, [("staffing", 40)])
    + export_files("documents", 120, [("staffing", 45), ("branch", 7)])
}

const morning_preview = """
  Steps back:
    staffing/47 had read branch up to 9, but branch/7 ends at 7.
    documents/120 had read staffing up to 45, but staffing/40 ends at 40.

  Chosen set:
    SYSTEM     EXPORT  SEQUENCE  EXPORTED AT
    branch     7              7  2027-01-07 00:07 +0000
    documents  110          110  2027-01-07 01:50 +0000
    staffing   40            40  2027-01-07 00:40 +0000

  """

test "the preview explains each step back" with scenarios {
  with_tool(morning(), () => {
    expect run_command("preview in") == CommandResult { stdout: morning_preview }
  })
}

test "the preview explains why there's no consistent set" with scenarios {
  with_tool(export_files("documents", 1, [("staffing", 3)]), () => {
    expect run_command("preview in") == CommandResult {
      exit_code: 1,
      stdout: """
        Steps back:
          documents/1 had read staffing up to 3, but there are no exports from staffing.

        There is no older export from documents.

        """,
      stderr: "standby: the exports have no consistent set\n",
    }

    write_file("in/staffing/3/data/rows.csv", "")
    expect run_command("preview in").stdout
      == "Still arriving (no manifest yet):\n  staffing/3\n\nNo export from staffing has arrived.\n"
  })
}

test "a name can't send control characters to the terminal" with scenarios {
  with_tool(export_files("a\u{1b}", 1) + export_files("a\u{1b}", 2, [("b\u{1b}", 1)]), () => {
    previewed = run_command("preview in")
    expect previewed.exit_code == 0 and not previewed.stdout.contains("\u{1b}")
  })
}

test "mistakes are reported" with scenarios {
  with_tool([("in/branch/1/manifest.json", `{"sequence":-1}`)], () => {
    expect run_command("preview in") == CommandResult {
      exit_code: 1,
      stderr: "standby: \"in/branch/1/manifest.json\": \"sequence\": must be at least 0\n",
    }

    expect run_command("preview x")
      == CommandResult { exit_code: 1, stderr: "standby: \"x\": no such file or folder\n" }
    expect run_command("preview").exit_code == 2
  })
}

// A model of the spec's words, which tries every combination of three systems' exports.
const system_names: List<Text> = ["branch", "documents", "staffing"]

type Progress = Int where 0 <= it <= 3

// One system's exports, numbered from 1. Each says how far it had read from the next two systems.
type Feed = List<(Progress, Progress)> where 1 <= it.size <= 4

fn agree(feeds: [Feed], sequences: [Int]) -> Bool {
  [0, 1, 2].all(at => {
    (next, after_next) = feeds[at][sequences[at] - 1]
    next <= sequences[(at + 1) % 3] and after_next <= sequences[(at + 2) % 3]
  })
}

// Each system's newest export that's in any consistent set, or zeros if there's no such set.
fn newest_that_can_belong(feeds: [Feed]) -> List<Int> {
  var newest: List<Int> = [0, 0, 0]
  for a in 1..=feeds[0].size {
    for b in 1..=feeds[1].size {
      for c in 1..=feeds[2].size {
        if agree(feeds, [a, b, c]) {
          newest = [max(newest[0], a), max(newest[1], b), max(newest[2], c)]
        }
      }
    }
  }

  newest
}

test "the preview matches a search of every combination" (feeds: [Feed; 3]) with scenarios {
  var files: Files = []
  for at, feed in feeds {
    for index, (next, after_next) in feed {
      files += export_files(system_names[at], index + 1, [
        (system_names[(at + 1) % 3], next),
        (system_names[(at + 2) % 3], after_next),
      ])
    }
  }

  expected = newest_that_can_belong(feeds)
  with_tool(files, () => {
    previewed = run_command("preview in")
    if previewed.stdout.cut_text("EXPORTED AT\n").1 is some(rows) {
      expect rows.lines().filter_map(row => (try row.words().get(2)).to_int()) == expected
      expect previewed.exit_code == 0
    } else {
      expect expected == [0, 0, 0] and previewed.exit_code == 1
    }
  })
}
