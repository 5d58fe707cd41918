// These tests run the real main on a simulated machine.
import server/scenarios { CommandResult, check_concurrent, main_host, run_command, write_file }
import ./fixtures { empty_site, export_files, stored_set }
import ./end_to_end/machine {
  files_in, names_in_site, prune_command, prune_damaged, receive, receive_under, run_paused,
  set_mode, stage_command, with_tool,
}
import ./end_to_end/messages {
  damage_line, denial_line, not_folder_line, reasons_at_top, removals, unchecked_line,
}
import ./end_to_end/sites {
  branch_rows, damage, damaged_at_top, morning, night_export, night_site, night_table, numbered,
  spoil_active, three_days, with_update_due,
}

test "a stray folder with the last set number doesn't spoil ACTIVE" with scenarios {
  with_update_due(() => {
    write_file("site/set-72057594037927936/notes.txt", "")
    refused = run_command(stage_command)
    expect run_command("verify site").stdout.ends_with("set-000001 is intact.\n")
    expect refused.exit_code == 1
    expect refused.stderr.ends_with("standby: no set can be numbered after set-72057594037927936\n")
  })
}

test "two commands at once act as if one ran after the other" with scenarios {
  set_time_limit(300s)
  (first, second) = each(
    (stage_command, stage_command),
    (stage_command, "verify site"),
    ("verify site", stage_command),
  )
  with_update_due(() => check_concurrent(first, second, reads: ["verify site"]))
}

test "a run with older exports can't overtake one with newer ones" with scenarios {
  set_time_limit(300s)
  stage_older = "stage older/in --to site"
  (first, second) = each((stage_older, stage_command), (stage_command, stage_older))
  with_tool(export_files("branch", 2) + empty_site(), () => {
    receive_under("older", export_files("branch", 1))
    check_concurrent(first, second, reads: ["verify site"])
  })
}

// Pauses a command at each of its file operations in turn, and meanwhile replaces set-000001 with
// set-000002 and prunes it. Then calls `judge` with how the command ended.
fn with_set_pruned_during(command: Str, judge: fn(CommandResult)) {
  with_tool(night_site() + export_files("branch", 9), () => {
    (ended, _) = run_paused(command, last_operation: 100, () => {
      expect run_command(stage_command).exit_code == 0
      expect run_command(prune_command) == CommandResult { stdout: "set-000001 was removed.\n" }
    })

    judge(ended)
  })
}

test "list leaves out a set that's pruned meanwhile" with scenarios {
  set_time_limit(300s)
  with_set_pruned_during("list site", listed => {
    expect listed.exit_code == 0 and listed.stderr == ""
    expect listed.stdout is "* set-000001  intact   oldest export 2025-01-05 02:00 +0000\n"
      | "* set-000002  intact   oldest export 2027-01-07 00:09 +0000\n"
  })
}

test "verify --set says that a set which is pruned meanwhile is gone" with scenarios {
  set_time_limit(300s)
  with_set_pruned_during("verify site --set set-000001", verified => {
    if verified.exit_code == 0 {
      expect verified
        == CommandResult { stdout: "Stored set:\n{night_table}\nset-000001 is intact.\n" }
    } else {
      expect verified.exit_code == 1
      expect verified.stderr == "standby: there is no set-000001: it's gone, or never existed\n"
    }
  })
}

test "verify moves on from a set that's pruned meanwhile" with scenarios {
  set_time_limit(300s)
  with_set_pruned_during("verify site", verified => {
    expect verified.exit_code == 0 and verified.stdout.ends_with(" is intact.\n")
    if verified.stderr != "" {
      expect verified.stderr
        == "standby: set-000001 is gone, so checking the set that's active now\n"
      expect verified.stdout.ends_with("2027-01-07 00:09 +0000\n\nset-000002 is intact.\n")
    }
  })
}

test "list and verify don't wait for prune, or see a set that it has partly removed"
    with scenarios {
  set_time_limit(300s)
  with_tool(night_site() + export_files("branch", 9), () => {
    expect run_command(stage_command).exit_code == 0

    (pruned, _) = run_paused(prune_command, last_operation: 200, () => {
      (started, before) = (Clock.monotonic(), files_in("site"))
      for command in ["list site", "verify site"] {
        ended = run_command(command)
        expect ended.exit_code == 0 and ended.stderr == ""
      }

      expect Clock.monotonic() - started < 1m and files_in("site") == before
    })

    expect pruned.exit_code == 0
  })
}

test "stage, activate and prune take turns" with scenarios {
  set_time_limit(300s)
  activate_first = "activate site --set set-000001 --allow-older"
  (first, second) = each(
    (prune_command, activate_first),
    (activate_first, prune_command),
    (prune_command, prune_command),
    (prune_command, stage_command),
    (stage_command, prune_command),
    ("activate site --set set-000002", stage_command),
  )
  with_tool(night_site() + export_files("branch", 8), () => {
    expect run_command(stage_command).exit_code == 0
    receive(export_files("branch", 9))
    check_concurrent(first, second, reads: ["list site"])
  })
}

// A model of a site whose sets are activated, damaged, pruned and listed.
type Number = Int where 1 <= it <= 6
type Day = Int where 1 <= it <= 2
type Keep = Int where 1 <= it <= 2
data Held { day: Day, is_damaged: Bool }
type Holdings = List<Held> where 1 <= it.size <= 6

type Step =
  | activate(Number, allow_older: Bool)
  | prune(keep: Keep, damaged: Bool, dry_run: Bool)
  | damage(Number)

data Site { sets: Map<Int, Held>, unreadable: List<Int>, active: Int }

fn Site.is_intact(self, number: Int) -> Bool {
  @sets.get(number)?.is_damaged == false and not @unreadable.has(number)
}

// A check reads the listed files before it looks for added ones.
fn Site.flaw_line(self, number: Int) -> Text {
  if @unreadable.has(number) {
    return denial_line(number, branch_rows(number, @sets[number].day))
  }

  damage_line(number, "\"site/{numbered(number)}/exports/extra.csv\" was added to the set")
}

fn Site.can_spare(self, number: Int, keep: Int) -> Bool {
  @is_intact(@active)
    and @sets.count((other, _) => number < other <= @active and @is_intact(other)) >= keep
}

fn Site.take_step(edit self, step: Step) {
  match step {
    :activate(number, allow_older) => {
      is_allowed = @is_intact(number) and (allow_older or @sets[number].day >= @sets[@active].day)
      flag = if allow_older { "--allow-older" } else { "" }
      activated = run_command("activate site --set {numbered(number)} {flag}")
      expect activated.exit_code == if is_allowed { 0 } else { 1 }
      if is_allowed { @active = number }
    }
    :prune(keep, damaged, dry_run) => {
      flawed = @sets.keys().filter(number => {
        damaged and @is_intact(@active) and not @is_intact(number) and not @can_spare(number, keep)
      })

      unchecked = flawed.filter(number => @unreadable.has(number))
      spare = @sets.keys().filter(number => {
        @can_spare(number, keep) or (flawed.has(number) and not unchecked.has(number))
      })

      (flag, verb) = if dry_run { ("--dry-run", "would be") } else { ("", "was") }
      lines = spare.map(number => "{numbered(number)} {verb} removed.\n").join("")
      pruned =
        run_command("prune site --keep {keep} {flag} {if damaged { "--damaged" } else { "" }}")
      if @is_intact(@active) {
        stdout = if spare.is_empty() { "Nothing to remove.\n" } else { lines }
        stderr = flawed.map(number => @flaw_line(number)).join("")
        expect pruned
          == if unchecked.is_empty() {
            CommandResult { stdout, stderr }
          } else {
            CommandResult { exit_code: 1, stdout, stderr: stderr + unchecked_line }
          }
      } else {
        expect pruned.exit_code == 1 and pruned.stdout == ""
      }

      if not dry_run { @sets.retain((number, _) => not spare.has(number)) }
    }
    :damage(number) => if edit @sets.get(number) is some(held) {
      held.is_damaged = true
      damage(number)
    }
  }
}

fn Site.listed(self) -> List<Text> {
  @sets.keys().reversed().map(number => {
    start = "{if number == @active { "*" } else { " " }} {numbered(number)}"
    if not @is_intact(number) { return "{start}  damaged" }
    "{start}  intact   oldest export 2025-01-0{@sets[number].day} 02:00 +0000"
  })
}

test "list, activate and prune match a model, whatever the clock says" (
  holdings: Holdings,
  denied: [Number?; 2],
  steps: [Step; 5],
  is_clock_wrong: Bool,
) with scenarios {
  with_tool([("site/ACTIVE", numbered(holdings.size))], () => {
    if is_clock_wrong { scenarios.move_clock(scenarios.day * -3650) }

    unreadable = denied.filter_map(number => Int(try number))
    var site = Site { sets: Map(), unreadable, active: holdings.size }
    for at, held in holdings {
      site.sets[at + 1] = held
      receive(stored_set(numbered(at + 1), held.day))
      if held.is_damaged { damage(at + 1) }
      if unreadable.has(at + 1) { set_mode(branch_rows(at + 1, held.day), 0) }
    }

    for step in steps {
      site.take_step(step)
      listed = run_command("list site")
      expect listed.stdout == site.listed().join("\n") + "\n"
      expect listed.exit_code == if site.is_intact(site.active) { 0 } else { 1 }
    }
  })
}

test "a pruned set's number isn't used again" with scenarios {
  with_tool(three_days() + morning(), () => {
    expect run_command("activate site --set set-00000{each(2, 3)} --allow-older").exit_code == 0
    expect run_command(prune_command).exit_code == 0
    if each(false, true) { spoil_active(:missing) }
    expect run_command(stage_command).stdout
      .ends_with("set-000004 was copied and verified, and is active.\n")
  })
}

test "a new set is numbered after every set, and every number that's marked as used"
    with scenarios {
  (mark, next) = each(
    (".used-set-000002", "set-000004"),
    (".used-set-000007", "set-000008"),
    (".used-set-7", "set-000004"),
  )
  with_tool(three_days() + morning() + [("site/{mark}", "")], () => {
    expect run_command(stage_command).stdout
      .ends_with("{next} was copied and verified, and is active.\n")
    expect run_command("list site").stdout.lines().size == 4
  })
}

test "a mark isn't a set, so the latest set is still reused and compared with" with scenarios {
  with_tool(night_site() + night_export().files() + [("site/.used-set-000002", "")], () => {
    spoil_active(:missing)
    expect run_command(stage_command).stdout
      .ends_with("set-000001 already holds this set, was verified, and is active.\n")
  })
}

test "the highest set's number isn't used again once --damaged has removed it" with scenarios {
  with_tool(damaged_at_top() + morning(), () => {
    before = files_in("site")
    expect run_command("{prune_damaged} --dry-run")
      == removals([4, 5], "would be", reasons_at_top())
    expect files_in("site") == before

    if each(false, true) {
      main_host().edit_disk(disk => { disk.free_bytes = 0 })
    }

    expect run_command(prune_damaged) == removals([4, 5], "was", reasons_at_top())
    expect run_command(prune_command) == removals([1, 2])
    expect names_in_site() == [".used-set-000005", "ACTIVE", "set-000003"]

    main_host().edit_disk(disk => { disk.free_bytes = 1_000_000 })
    if each(false, true) { spoil_active(:missing) }
    expect run_command(stage_command).stdout
      .ends_with("set-000006 was copied and verified, and is active.\n")
  })
}

test "the highest set stays if its number can't be marked as used" with scenarios {
  with_tool(damaged_at_top(), () => {
    main_host().edit_disk(disk => { disk.denied = ["site/.used-set-000005"] })
    stopped = run_command(prune_damaged)
    expect stopped.stderr.starts_with("{reasons_at_top()}standby: couldn't remove set-000005: ")
    expect stopped.exit_code == 1 and stopped.stdout == "set-000004 was removed.\n"
    expect names_in_site().has("set-000005")
  })
}

test "--damaged takes turns with stage and with another prune" with scenarios {
  set_time_limit(300s)
  (first, second) = each(
    (prune_damaged, stage_command),
    (stage_command, prune_damaged),
    (prune_damaged, prune_damaged),
  )
  with_tool(night_site() + export_files("branch", 9) + [("site/set-000002", "a file")], () => {
    check_concurrent(first, second, reads: ["list site"])
  })
}

test "list doesn't take a new set for the damaged one that was pruned meanwhile" with scenarios {
  set_time_limit(300s)
  with_tool(night_site() + export_files("branch", 9) + [("site/set-000002", "a file")], () => {
    before = run_command("list site")
    (listed, after) = run_paused("list site", last_operation: 100, () => {
      expect run_command(prune_damaged) == removals([2], "was", not_folder_line(2))
      expect run_command(stage_command).exit_code == 0
      run_command("list site")
    })

    expect listed == before or listed == after
  })
}
