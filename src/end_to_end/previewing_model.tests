// Compares the choice and its steps with a search of every combination of three systems' exports.
import server/scenarios { run_command }
import ../fixtures { Files, export_files }
import ./machine { with_tool }

const system_names: List<Text> = ["branch", "documents", "staffing"]

type Progress = Int where 0 <= it <= 3

// One system's exports, numbered from 1. Each says how far it had read from the next two systems.
type Feed = List<(Progress, Progress)> where 1 <= it.size <= 4

fn agree(feeds: [Feed], sequences: [Int]) -> Bool {
  [0, 1, 2].all(at => {
    (next, after_next) = feeds[at][sequences[at] - 1]
    next <= sequences[(at + 1) % 3] and after_next <= sequences[(at + 2) % 3]
  })
}

// Each system's newest export that's in any consistent set, or zeros if there's no such set.
fn newest_that_can_belong(feeds: [Feed]) -> List<Int> {
  var newest: List<Int> = [0, 0, 0]
  for a in 1..=feeds[0].size {
    for b in 1..=feeds[1].size {
      for c in 1..=feeds[2].size {
        if agree(feeds, [a, b, c]) {
          newest = [max(newest[0], a), max(newest[1], b), max(newest[2], c)]
        }
      }
    }
  }

  newest
}

// Every reason that it would be true to give, when each system has this many exports left, and the
// position of the system that it's about.
fn true_reasons(feeds: [Feed], left: [Int]) -> Map<Text, Int> {
  var reasons = Map<Text, Int>()
  if left.has(0) { return reasons }
  for at, feed in feeds {
    (next, after_next) = feed[left[at] - 1]
    for (other, needed) in [((at + 1) % 3, next), ((at + 2) % 3, after_next)] {
      (partner, most) = (system_names[other], left[other])
      claimed = "{system_names[at]}/{left[at]} had read {partner} up to {needed}"
      if needed > most {
        reasons["  {claimed}, but {partner}/{most} ends at {most}."] = at
      }
    }
  }

  reasons
}

// Follows the printed steps, and returns how many exports of each system they leave.
fn follow_steps(feeds: [Feed], previewed: Str) -> List<Int> {
  var left: List<Int> = feeds.map(feed => feed.size)
  steps = previewed.strip_prefix("Steps back:\n") else return left
  for step in steps.cut_text("\n\n").0.lines() {
    at = true_reasons(feeds, left).get(step) else panic("this reason isn't true: {step}")
    left[at] -= 1
  }

  left
}

test "the preview matches a search of every combination" (feeds: [Feed; 3]) with scenarios {
  var files: Files = []
  for at, feed in feeds {
    for index, (next, after_next) in feed {
      files += export_files(system_names[at], index + 1, [
        (system_names[(at + 1) % 3], next),
        (system_names[(at + 2) % 3], after_next),
      ])
    }
  }

  expected = newest_that_can_belong(feeds)
  with_tool(files, () => {
    previewed = run_command("preview in")
    left = follow_steps(feeds, previewed.stdout)
    if previewed.stdout.cut_text("EXPORTED AT\n").1 is some(rows) {
      expect rows.lines().filter_map(row => (try row.words().get(2)).to_int()) == expected
      expect previewed.exit_code == 0 and left == expected
    } else {
      expect expected == [0, 0, 0] and previewed.exit_code == 1
      ran_out = left.find(0) else panic("no system ran out")
      expect previewed.stdout.ends_with("There is no older export from {system_names[ran_out]}.\n")
    }
  })
}
