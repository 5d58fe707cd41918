// Compares `list`, `activate` and `prune` with a model of a site whose sets get damaged.
import server/scenarios { CommandResult, run_command }
import ../fixtures { stored_set }
import ./machine { receive, set_mode, with_tool }
import ./messages { damage_line, denial_line, unchecked_line }
import ./sites { branch_rows, damage, numbered }

type Number = Int where 1 <= it <= 6
type Day = Int where 1 <= it <= 2
type Keep = Int where 1 <= it <= 2
data Held { day: Day, is_damaged: Bool }
type Holdings = List<Held> where 1 <= it.size <= 6

type Step =
  | activate(Number, allow_older: Bool)
  | prune(keep: Keep, damaged: Bool, dry_run: Bool)
  | damage(Number)

data Site { sets: Map<Int, Held>, unreadable: List<Int>, active: Int }

fn Site.is_intact(self, number: Int) -> Bool {
  @sets.get(number)?.is_damaged == false and not @unreadable.has(number)
}

// A check reads the listed files before it looks for added ones.
fn Site.flaw_line(self, number: Int) -> Text {
  if @unreadable.has(number) {
    return denial_line(number, branch_rows(number, @sets[number].day))
  }

  damage_line(number, "\"site/{numbered(number)}/exports/extra.csv\" was added to the set")
}

fn Site.can_spare(self, number: Int, keep: Int) -> Bool {
  @is_intact(@active)
    and @sets.count((other, _) => number < other <= @active and @is_intact(other)) >= keep
}

fn Site.take_step(edit self, step: Step) {
  match step {
    :activate(number, allow_older) => {
      is_allowed = @is_intact(number) and (allow_older or @sets[number].day >= @sets[@active].day)
      flag = if allow_older { "--allow-older" } else { "" }
      activated = run_command("activate site --set {numbered(number)} {flag}")
      expect activated.exit_code == if is_allowed { 0 } else { 1 }
      if is_allowed { @active = number }
    }
    :prune(keep, damaged, dry_run) => {
      flawed = @sets.keys().filter(number => {
        damaged and @is_intact(@active) and not @is_intact(number) and not @can_spare(number, keep)
      })

      unchecked = flawed.filter(number => @unreadable.has(number))
      spare = @sets.keys().filter(number => {
        @can_spare(number, keep) or (flawed.has(number) and not unchecked.has(number))
      })

      (flag, verb) = if dry_run { ("--dry-run", "would be") } else { ("", "was") }
      lines = spare.map(number => "{numbered(number)} {verb} removed.\n").join("")
      pruned =
        run_command("prune site --keep {keep} {flag} {if damaged { "--damaged" } else { "" }}")
      if @is_intact(@active) {
        stdout = if spare.is_empty() { "Nothing to remove.\n" } else { lines }
        stderr = flawed.map(number => @flaw_line(number)).join("")
        expect pruned
          == if unchecked.is_empty() {
            CommandResult { stdout, stderr }
          } else {
            CommandResult { exit_code: 1, stdout, stderr: stderr + unchecked_line }
          }
      } else {
        expect pruned.exit_code == 1 and pruned.stdout == ""
      }

      if not dry_run { @sets.retain((number, _) => not spare.has(number)) }
    }
    :damage(number) => if edit @sets.get(number) is some(held) {
      held.is_damaged = true
      damage(number)
    }
  }
}

fn Site.listed(self) -> List<Text> {
  @sets.keys().reversed().map(number => {
    start = "{if number == @active { "*" } else { " " }} {numbered(number)}"
    if not @is_intact(number) { return "{start}  damaged" }
    "{start}  intact   oldest export 2025-01-0{@sets[number].day} 02:00 +0000"
  })
}

test "list, activate and prune match a model, whatever the clock says" (
  holdings: Holdings,
  denied: [Number?; 2],
  steps: [Step; 5],
  is_clock_wrong: Bool,
) with scenarios {
  with_tool([("site/ACTIVE", numbered(holdings.size))], () => {
    if is_clock_wrong { scenarios.move_clock(scenarios.day * -3650) }

    unreadable = denied.filter_map(number => Int(try number))
    var site = Site { sets: Map(), unreadable, active: holdings.size }
    for at, held in holdings {
      site.sets[at + 1] = held
      receive(stored_set(numbered(at + 1), held.day))
      if held.is_damaged { damage(at + 1) }
      if unreadable.has(at + 1) { set_mode(branch_rows(at + 1, held.day), 0) }
    }

    for step in steps {
      site.take_step(step)
      listed = run_command("list site")
      expect listed.stdout == site.listed().join("\n") + "\n"
      expect listed.exit_code == if site.is_intact(site.active) { 0 } else { 1 }
    }
  })
}
