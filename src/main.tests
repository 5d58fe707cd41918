// These tests run the real main on a simulated machine.
import sim
import server/scenarios {
  CommandResult, check_concurrent, main_host, read_file, remove_file, run_command, write_file,
}
import ./fixtures { Addition, Files, empty_site, export_files, stored_set }
import ./end_to_end/machine {
  add, add_link, files_in, names_in_site, prune_command, prune_damaged, receive, receive_under,
  run_paused, set_mode, stage_command, with_tool,
}
import ./end_to_end/messages {
  damage_line, denial_line, five_days_damage, not_folder_line, reasons_at_top, removals,
  unchecked_line,
}
import ./end_to_end/sites {
  BadActive, branch_rows, damage, damaged_at_top, fall_back, five_days, garbled_file, morning,
  night_export, night_site, night_table, numbered, spoil_active, three_days, with_update_due,
}

test "a stray folder with the last set number doesn't spoil ACTIVE" with scenarios {
  with_update_due(() => {
    write_file("site/set-72057594037927936/notes.txt", "")
    refused = run_command(stage_command)
    expect run_command("verify site").stdout.ends_with("set-000001 is intact.\n")
    expect refused.exit_code == 1
    expect refused.stderr.ends_with("standby: no set can be numbered after set-72057594037927936\n")
  })
}

test "two commands at once act as if one ran after the other" with scenarios {
  set_time_limit(300s)
  (first, second) = each(
    (stage_command, stage_command),
    (stage_command, "verify site"),
    ("verify site", stage_command),
  )
  with_update_due(() => check_concurrent(first, second, reads: ["verify site"]))
}

test "a run with older exports can't overtake one with newer ones" with scenarios {
  set_time_limit(300s)
  stage_older = "stage older/in --to site"
  (first, second) = each((stage_older, stage_command), (stage_command, stage_older))
  with_tool(export_files("branch", 2) + empty_site(), () => {
    receive_under("older", export_files("branch", 1))
    check_concurrent(first, second, reads: ["verify site"])
  })
}

test "prune counts intact sets down from the active one, and removes the rest" with scenarios {
  with_tool(five_days(), () => {
    expect run_command(fall_back).exit_code == 0
    before = files_in("site")
    expect run_command("prune site --keep 1 --dry-run") == CommandResult {
      stdout: """
        set-000001 would be removed.
        set-000002 would be removed.
        set-000003 would be removed.

        """,
    }

    for options in ["--keep 3", "--keep 4", "--keep 4 --dry-run"] {
      expect run_command("prune site {options}") == CommandResult { stdout: "Nothing to remove.\n" }
    }

    expect files_in("site") == before

    expect run_command("prune site --keep 2")
      == CommandResult { stdout: "set-000001 was removed.\n" }
    expect files_in("site") == before.filter((path, _) => not path.starts_with("site/set-000001/"))
    expect run_command("list site") == CommandResult {
      stdout: """
          set-000005  damaged
        * set-000004  intact   oldest export 2025-01-04 02:00 +0000
          set-000003  damaged
          set-000002  intact   oldest export 2025-01-02 01:00 +0000

        """,
      stderr: five_days_damage,
    }
  })
}

const leftover = "site/.removing-set-000001/set.json"

test "without an intact active set, prune changes nothing" with scenarios {
  (how, problem): (BadActive?, Text) = each(
    (none, "the active set, set-000005, isn't intact: \"{garbled_file}\" doesn't match"),
    (some(BadActive.missing), "the standby folder has no active set"),
    (some(BadActive.malformed), "\"site/ACTIVE\" is damaged"),
    (some(BadActive.names_no_set), "the active set, set-000009, isn't intact: "),
  )
  with_tool(five_days() + [(leftover, "")], () => {
    if how is some(bad) { spoil_active(bad) }
    before = files_in("site")
    refused = run_command("prune site --keep 1 {each("", "--dry-run")} {each("", "--damaged")}")
    expect refused.stderr.starts_with("standby: {problem}")
    expect refused.exit_code == 1 and refused.stdout == "" and files_in("site") == before
  })
}

test "--keep takes a whole number of at least 1" with scenarios {
  with_tool(five_days(), () => {
    for options in ["", "--keep", "--keep 0", "--keep -1", "--keep 1.5", "--keep all"] {
      expect run_command("prune site {options}").exit_code == 2
    }
  })
}

test "prune removes links without following them, and leaves other names" with scenarios {
  others: List<Text> = [".removing-notes", ".unfinished-set", "set-000001.bak", "set-1"]
  with_tool(three_days() + others.flat_map(name => stored_set(name, 1)), () => {
    add_link("site/set-000000", each("set-000003", "set-1", "set-1/set.json", "nowhere"))
    add_link("site/set-000001/exports/more", "../../set-000003")
    before = (others + ["set-000003"]).map(name => files_in("site/{name}"))

    expect run_command(prune_command) == CommandResult {
      stdout: "set-000000 was removed.\nset-000001 was removed.\nset-000002 was removed.\n",
    }

    expect names_in_site() == (others + ["ACTIVE", "set-000003"]).sorted()
    expect (others + ["set-000003"]).map(name => files_in("site/{name}")) == before
  })
}

test "prune stops at a set that it can't remove, until it can" with scenarios {
  with_tool(three_days() + [("site/set-000000", "a file")], () => {
    set_mode("site/set-000001/exports/branch", 0o500)
    for stdout in ["set-000000 was removed.\n", ""] {
      stopped = run_command(prune_command)
      expect stopped.stderr.starts_with("standby: couldn't remove set-000001: ")
      expect stopped.exit_code == 1 and stopped.stdout == stdout
      expect names_in_site() == [".removing-set-000001", "ACTIVE", "set-000002", "set-000003"]
    }

    set_mode("site/.removing-set-000001/exports/branch", 0o700)
    expect run_command(prune_command) == CommandResult { stdout: "set-000002 was removed.\n" }
    expect names_in_site() == ["ACTIVE", "set-000003"]
  })
}

test "a leftover is freed silently, even with nothing to remove, but not by a dry run"
    with scenarios {
  (keep, stdout) = each((9, "Nothing to remove.\n"), (2, "set-000001 was removed.\n"))
  with_tool(three_days() + [(leftover, "")], () => {
    expect run_command("prune site --keep {keep} --dry-run").exit_code == 0
    expect read_file(leftover) is not none
    expect run_command("prune site --keep {keep}") == CommandResult { stdout }
    expect not names_in_site().has(".removing-set-000001")
  })
}

// Pauses a command at each of its file operations in turn, and meanwhile replaces set-000001 with
// set-000002 and prunes it. Then calls `judge` with how the command ended.
fn with_set_pruned_during(command: Str, judge: fn(CommandResult)) {
  with_tool(night_site() + export_files("branch", 9), () => {
    (ended, _) = run_paused(command, last_operation: 100, () => {
      expect run_command(stage_command).exit_code == 0
      expect run_command(prune_command) == CommandResult { stdout: "set-000001 was removed.\n" }
    })

    judge(ended)
  })
}

test "list leaves out a set that's pruned meanwhile" with scenarios {
  set_time_limit(300s)
  with_set_pruned_during("list site", listed => {
    expect listed.exit_code == 0 and listed.stderr == ""
    expect listed.stdout is "* set-000001  intact   oldest export 2025-01-05 02:00 +0000\n"
      | "* set-000002  intact   oldest export 2027-01-07 00:09 +0000\n"
  })
}

test "verify --set says that a set which is pruned meanwhile is gone" with scenarios {
  set_time_limit(300s)
  with_set_pruned_during("verify site --set set-000001", verified => {
    if verified.exit_code == 0 {
      expect verified
        == CommandResult { stdout: "Stored set:\n{night_table}\nset-000001 is intact.\n" }
    } else {
      expect verified.exit_code == 1
      expect verified.stderr == "standby: there is no set-000001: it's gone, or never existed\n"
    }
  })
}

test "verify moves on from a set that's pruned meanwhile" with scenarios {
  set_time_limit(300s)
  with_set_pruned_during("verify site", verified => {
    expect verified.exit_code == 0 and verified.stdout.ends_with(" is intact.\n")
    if verified.stderr != "" {
      expect verified.stderr
        == "standby: set-000001 is gone, so checking the set that's active now\n"
      expect verified.stdout.ends_with("2027-01-07 00:09 +0000\n\nset-000002 is intact.\n")
    }
  })
}

test "list and verify don't wait for prune, or see a set that it has partly removed"
    with scenarios {
  set_time_limit(300s)
  with_tool(night_site() + export_files("branch", 9), () => {
    expect run_command(stage_command).exit_code == 0

    (pruned, _) = run_paused(prune_command, last_operation: 200, () => {
      (started, before) = (Clock.monotonic(), files_in("site"))
      for command in ["list site", "verify site"] {
        ended = run_command(command)
        expect ended.exit_code == 0 and ended.stderr == ""
      }

      expect Clock.monotonic() - started < 1m and files_in("site") == before
    })

    expect pruned.exit_code == 0
  })
}

test "stage, activate and prune take turns" with scenarios {
  set_time_limit(300s)
  activate_first = "activate site --set set-000001 --allow-older"
  (first, second) = each(
    (prune_command, activate_first),
    (activate_first, prune_command),
    (prune_command, prune_command),
    (prune_command, stage_command),
    (stage_command, prune_command),
    ("activate site --set set-000002", stage_command),
  )
  with_tool(night_site() + export_files("branch", 8), () => {
    expect run_command(stage_command).exit_code == 0
    receive(export_files("branch", 9))
    check_concurrent(first, second, reads: ["list site"])
  })
}

// What was left unsynced, by a run that was killed or by an editor.
type Unsynced = nothing | removal | name_of_active | contents_of_active

fn leave_unsynced(what: Unsynced) {
  if what is :name_of_active | :contents_of_active { write_file("site/ACTIVE", "set-000001\n") }
  if what is :name_of_active { write_file("site/next", "set-000003\n") }

  main_host().run_function(() => match what {
    :nothing => {}
    :removal => io.rename("site/set-000001", "site/.removing-set-000001", durable: false)
    :name_of_active => io.rename("site/next", "site/ACTIVE", durable: false)
    :contents_of_active => io.open_to_write("site/ACTIVE").write_at(0, "set-000003\n")
  })
}

test "whatever fails during prune, each named set is whole, and the next run finishes"
    with scenarios {
  set_time_limit(600s)
  with_tool(three_days(), () => {
    leave_unsynced(each(Unsynced.all))
    pruned = simulate(() => run_command(prune_command))

    // After a kill, the simulation may cut the power once the first of these has ended.
    for _ in 0..2 {
      listed = run_command("list site")
      expect listed.exit_code == 0 and listed.stderr == ""
      for line in pruned.stdout.lines() { expect not listed.stdout.contains(line.cut(' ').0) }
    }

    if pruned.exit_code != 0 { expect run_command(prune_command).exit_code == 0 }
    scenarios.power_loss()
    if read_file("site/ACTIVE") == "set-000001\n" {
      // The power failed before prune had synced ACTIVE.
      expect three_days().all(((path, text)) => path == "site/ACTIVE" or read_file(path) == text)
    } else {
      expect names_in_site() == ["ACTIVE", "set-000003"]
    }
  })
}

// A model of a site whose sets are activated, damaged, pruned and listed.
type Number = Int where 1 <= it <= 6
type Day = Int where 1 <= it <= 2
type Keep = Int where 1 <= it <= 2
data Held { day: Day, is_damaged: Bool }
type Holdings = List<Held> where 1 <= it.size <= 6

type Step =
  | activate(Number, allow_older: Bool)
  | prune(keep: Keep, damaged: Bool, dry_run: Bool)
  | damage(Number)

data Site { sets: Map<Int, Held>, unreadable: List<Int>, active: Int }

fn Site.is_intact(self, number: Int) -> Bool {
  @sets.get(number)?.is_damaged == false and not @unreadable.has(number)
}

// A check reads the listed files before it looks for added ones.
fn Site.flaw_line(self, number: Int) -> Text {
  if @unreadable.has(number) {
    return denial_line(number, branch_rows(number, @sets[number].day))
  }

  damage_line(number, "\"site/{numbered(number)}/exports/extra.csv\" was added to the set")
}

fn Site.can_spare(self, number: Int, keep: Int) -> Bool {
  @is_intact(@active)
    and @sets.count((other, _) => number < other <= @active and @is_intact(other)) >= keep
}

fn Site.take_step(edit self, step: Step) {
  match step {
    :activate(number, allow_older) => {
      is_allowed = @is_intact(number) and (allow_older or @sets[number].day >= @sets[@active].day)
      flag = if allow_older { "--allow-older" } else { "" }
      activated = run_command("activate site --set {numbered(number)} {flag}")
      expect activated.exit_code == if is_allowed { 0 } else { 1 }
      if is_allowed { @active = number }
    }
    :prune(keep, damaged, dry_run) => {
      flawed = @sets.keys().filter(number => {
        damaged and @is_intact(@active) and not @is_intact(number) and not @can_spare(number, keep)
      })

      unchecked = flawed.filter(number => @unreadable.has(number))
      spare = @sets.keys().filter(number => {
        @can_spare(number, keep) or (flawed.has(number) and not unchecked.has(number))
      })

      (flag, verb) = if dry_run { ("--dry-run", "would be") } else { ("", "was") }
      lines = spare.map(number => "{numbered(number)} {verb} removed.\n").join("")
      pruned =
        run_command("prune site --keep {keep} {flag} {if damaged { "--damaged" } else { "" }}")
      if @is_intact(@active) {
        stdout = if spare.is_empty() { "Nothing to remove.\n" } else { lines }
        stderr = flawed.map(number => @flaw_line(number)).join("")
        expect pruned
          == if unchecked.is_empty() {
            CommandResult { stdout, stderr }
          } else {
            CommandResult { exit_code: 1, stdout, stderr: stderr + unchecked_line }
          }
      } else {
        expect pruned.exit_code == 1 and pruned.stdout == ""
      }

      if not dry_run { @sets.retain((number, _) => not spare.has(number)) }
    }
    :damage(number) => if edit @sets.get(number) is some(held) {
      held.is_damaged = true
      damage(number)
    }
  }
}

fn Site.listed(self) -> List<Text> {
  @sets.keys().reversed().map(number => {
    start = "{if number == @active { "*" } else { " " }} {numbered(number)}"
    if not @is_intact(number) { return "{start}  damaged" }
    "{start}  intact   oldest export 2025-01-0{@sets[number].day} 02:00 +0000"
  })
}

test "list, activate and prune match a model, whatever the clock says" (
  holdings: Holdings,
  denied: [Number?; 2],
  steps: [Step; 5],
  is_clock_wrong: Bool,
) with scenarios {
  with_tool([("site/ACTIVE", numbered(holdings.size))], () => {
    if is_clock_wrong { scenarios.move_clock(scenarios.day * -3650) }

    unreadable = denied.filter_map(number => Int(try number))
    var site = Site { sets: Map(), unreadable, active: holdings.size }
    for at, held in holdings {
      site.sets[at + 1] = held
      receive(stored_set(numbered(at + 1), held.day))
      if held.is_damaged { damage(at + 1) }
      if unreadable.has(at + 1) { set_mode(branch_rows(at + 1, held.day), 0) }
    }

    for step in steps {
      site.take_step(step)
      listed = run_command("list site")
      expect listed.stdout == site.listed().join("\n") + "\n"
      expect listed.exit_code == if site.is_intact(site.active) { 0 } else { 1 }
    }
  })
}

test "a pruned set's number isn't used again" with scenarios {
  with_tool(three_days() + morning(), () => {
    expect run_command("activate site --set set-00000{each(2, 3)} --allow-older").exit_code == 0
    expect run_command(prune_command).exit_code == 0
    if each(false, true) { spoil_active(:missing) }
    expect run_command(stage_command).stdout
      .ends_with("set-000004 was copied and verified, and is active.\n")
  })
}

test "a new set is numbered after every set, and every number that's marked as used"
    with scenarios {
  (mark, next) = each(
    (".used-set-000002", "set-000004"),
    (".used-set-000007", "set-000008"),
    (".used-set-7", "set-000004"),
  )
  with_tool(three_days() + morning() + [("site/{mark}", "")], () => {
    expect run_command(stage_command).stdout
      .ends_with("{next} was copied and verified, and is active.\n")
    expect run_command("list site").stdout.lines().size == 4
  })
}

test "a mark isn't a set, so the latest set is still reused and compared with" with scenarios {
  with_tool(night_site() + night_export().files() + [("site/.used-set-000002", "")], () => {
    spoil_active(:missing)
    expect run_command(stage_command).stdout
      .ends_with("set-000001 already holds this set, was verified, and is active.\n")
  })
}

// The fifth set is active. The second has a garbled file, the third a harmless one and the fourth
// an added one, and the sixth is just a file.
fn after_disk_trouble() -> Files {
  [1, 2, 3, 4, 5, 7].flat_map(day => stored_set(numbered(day), day)) + [
    ("site/ACTIVE", "set-000005\n"),
    ("site/notes.txt", "Recovery drill in March\n"),
    ("site/set-000002/exports/branch/0102-0200/rows.csv", "garbled\n"),
    ("site/set-000003/exports/branch/0103-0200/Thumbs.db", "x\n"),
    ("site/set-000004/exports/branch/0104-0200/extra.csv", "added later\n"),
    ("site/set-000006", "not a set\n"),
  ]
}

test "--damaged removes the damaged sets too, wherever they are" with scenarios {
  garbled = damage_line(2, "\"{branch_rows(2, 2)}\" doesn't match its checksum")
  reasons = damage_line(
    4,
    "\"site/set-000004/exports/branch/0104-0200/extra.csv\" was added to the set",
  ) + not_folder_line(6)
  with_tool(after_disk_trouble(), () => {
    before = files_in("site")
    expect run_command("prune site --keep 9") == CommandResult { stdout: "Nothing to remove.\n" }
    expect run_command("prune site --keep 2 --damaged --dry-run")
      == removals([1, 2, 4, 6], "would be", reasons)

    refused = run_command("prune site --damaged")
    expect refused.exit_code == 2 and refused.stdout == "" and refused.stderr.contains("--keep")
    expect files_in("site") == before

    expect run_command("prune site --keep 9 --damaged")
      == removals([2, 4, 6], "was", garbled + reasons)
    expect run_command("list site") == CommandResult {
      stdout: """
          set-000007  intact   oldest export 2025-01-07 02:00 +0000
        * set-000005  intact   oldest export 2025-01-05 02:00 +0000
          set-000003  intact   oldest export 2025-01-03 02:00 +0000
          set-000001  intact   oldest export 2025-01-01 02:00 +0000

        """,
    }

    expect run_command("prune site --keep 3 --damaged")
      == CommandResult { stdout: "Nothing to remove.\n" }
    expect files_in("site")
      == before.filter((path, _) => not [2, 4, 6].any(gone => path.contains(numbered(gone))))
  })
}

test "--damaged removes nothing if the active set is damaged" with scenarios {
  with_tool(three_days() + [("site/ACTIVE", "set-000002\n")], () => {
    damage(1)
    write_file("site/set-000002/exports/branch/0102-0200/rows.csv", "garbled\n")
    refused = run_command("prune site --keep 1 --damaged")
    expect refused.exit_code == 1 and refused.stdout == "" and refused.stderr.contains("set-000002")

    listed = run_command("list site")
    expect listed.exit_code == 1 and listed.stderr.contains("set-000002")
    expect listed.stdout == """
        set-000003  intact   oldest export 2025-01-03 02:00 +0000
      * set-000002  damaged
        set-000001  damaged

      """
  })
}

test "--damaged goes on past an unreadable set, and removes a link without following it"
    with scenarios {
  reasons = denial_line(1, "site/set-000001/set.json")
    + damage_line(4, "\"site/set-000004\": it's a symbolic link, which isn't followed")
    + unchecked_line
  with_tool(three_days() + stored_set("set-000005", 5), () => {
    set_mode("site/set-000001/set.json", 0)
    add_link("site/set-000004", each("set-000003", "set-000005", "nowhere"))
    before = [1, 2, 3, 5].map(number => files_in("site/{numbered(number)}"))

    expect run_command(prune_damaged)
      == CommandResult { ..removals([4], "was", reasons), exit_code: 1 }
    expect names_in_site() == ["ACTIVE", "set-000001", "set-000002", "set-000003", "set-000005"]
    expect [1, 2, 3, 5].map(number => files_in("site/{numbered(number)}")) == before
  })
}

test "--damaged keeps a set that it can't read, says why and fails" with scenarios {
  rows = "site/set-000002/exports/branch/0102-0200/rows.csv"
  with_tool(three_days(), () => {
    set_mode(rows, 0)
    before = files_in("site")
    expect run_command("prune site --keep 3 --damaged {each("", "--dry-run")}") == CommandResult {
      exit_code: 1,
      stdout: "Nothing to remove.\n",
      stderr: """
        standby: set-000002 stays, because it couldn't be checked: "{rows}": access is denied
        standby: not every set could be checked

        """,
    }

    expect files_in("site") == before
  })
}

test "--damaged says why each set goes" with scenarios {
  lost: List<Text> = [branch_rows(3, 3), "site/set-000004/set.json", branch_rows(6, 6)]
  stored = [1, 2, 3, 4, 6, 7].flat_map(day => stored_set(numbered(day), day))
  files = stored.filter(((path, _)) => not lost.has(path)) + [
    ("site/ACTIVE", "set-000007\n"),
    ("site/set-000002/exports/branch/0102-0200/rows2.csv", "extra\n"),
    ("site/set-000005", "not a set\n"),
    ("{branch_rows(6, 6)}/inner.csv", "branch up to 6\n"),
  ]
  reasons = damage_line(
    2,
    "\"site/set-000002/exports/branch/0102-0200/rows2.csv\" was added to the set",
  )
    + damage_line(3, "\"{lost[0]}\": no such file or folder")
    + damage_line(4, "\"{lost[1]}\": no such file or folder")
    + not_folder_line(5)
    + damage_line(6, "\"{lost[2]}\": it's a folder")
  with_tool(files, () => {
    for (flag, verb) in [("--dry-run", "would be"), ("", "was")] {
      expect run_command("prune site --keep 3 --damaged {flag}")
        == removals([2, 3, 4, 5, 6], verb, reasons)
    }
  })
}

// Expects that --damaged removes just the second set, for the reason that `list` gives.
fn expect_second_set_to_go() {
  reason = run_command("list site").stderr
  expect reason.starts_with("standby: set-000002 is damaged: ")
  expect run_command(prune_damaged) == removals([2], "was", reason)
}

test "--damaged removes a set in which anything is missing or replaced" with scenarios {
  path = "site/set-000002/" + each(
    "set.json",
    "exports",
    "exports/branch",
    "exports/branch/0102-0200",
    "exports/branch/0102-0200/manifest.json",
    "exports/branch/0102-0200/rows.csv",
  )
  with_tool(three_days(), () => {
    main_host().run_function(() => io.Folder.open_to_edit(".").remove_tree(path))
    if each(false, true) { add(path, each(Addition.file, :link, :pipe, :empty_folder)) }
    expect_second_set_to_go()
  })
}

test "--damaged removes a set whose list has a name that no folder can have" with scenarios {
  name: Text = each("", ".", "..", "a//b", `a\u0000`, "a".repeat(300))
  with_tool(three_days(), () => {
    listed = read_file(second_list) else panic("the set has a list")
    write_file(second_list, listed.replace("0102-0200", name))
    expect_second_set_to_go()
  })
}

test "whichever file call fails, --damaged costs no good set" with scenarios {
  set_time_limit(300s)
  last_call = 400
  with_tool(three_days() + [("site/ACTIVE", "set-000002\n")], () => {
    write_file("site/set-000001/exports/Thumbs.db", "")
    before = files_in("site")

    call = each(0..=last_call)
    main_host().edit_disk(disk => { disk.failing_calls = [call] })
    pruned = run_command(prune_damaged)
    unmet = main_host().edit_disk(disk => replace(edit disk.failing_calls, []))
    if call == last_call { expect not unmet.is_empty() }  // So none was left out.

    expect files_in("site") == before
    expect pruned.exit_code == if pruned.stderr == "" { 0 } else { 1 }
  })
}

test "a harmless file that goes away during --damaged doesn't cost its set" with scenarios {
  set_time_limit(300s)
  thumbs = "site/set-000002/exports/Thumbs.db"
  with_tool(three_days() + [(thumbs, "")], () => {
    (pruned, _) = run_paused(prune_damaged, last_operation: 300, () => remove_file(thumbs))

    expect pruned.stdout == "Nothing to remove.\n"
  })
}

test "the highest set's number isn't used again once --damaged has removed it" with scenarios {
  with_tool(damaged_at_top() + morning(), () => {
    before = files_in("site")
    expect run_command("{prune_damaged} --dry-run")
      == removals([4, 5], "would be", reasons_at_top())
    expect files_in("site") == before

    if each(false, true) {
      main_host().edit_disk(disk => { disk.free_bytes = 0 })
    }

    expect run_command(prune_damaged) == removals([4, 5], "was", reasons_at_top())
    expect run_command(prune_command) == removals([1, 2])
    expect names_in_site() == [".used-set-000005", "ACTIVE", "set-000003"]

    main_host().edit_disk(disk => { disk.free_bytes = 1_000_000 })
    if each(false, true) { spoil_active(:missing) }
    expect run_command(stage_command).stdout
      .ends_with("set-000006 was copied and verified, and is active.\n")
  })
}

test "--damaged stops at a set that it can't remove, until it can" with scenarios {
  with_tool(damaged_at_top(), () => {
    set_mode("site/set-000005/exports", 0)
    for (stdout, reasons) in [("set-000004 was removed.\n", reasons_at_top()), ("", "")] {
      stopped = run_command(prune_damaged)
      expect stopped.stderr.starts_with("{reasons}standby: couldn't remove set-000005: ")
      expect stopped.exit_code == 1 and stopped.stdout == stdout
    }

    set_mode("site/.removing-set-000005/exports", 0o700)
    expect run_command(prune_damaged) == CommandResult { stdout: "Nothing to remove.\n" }
    expect names_in_site()
      == [".used-set-000005", "ACTIVE", "set-000001", "set-000002", "set-000003"]
  })
}

test "the highest set stays if its number can't be marked as used" with scenarios {
  with_tool(damaged_at_top(), () => {
    main_host().edit_disk(disk => { disk.denied = ["site/.used-set-000005"] })
    stopped = run_command(prune_damaged)
    expect stopped.stderr.starts_with("{reasons_at_top()}standby: couldn't remove set-000005: ")
    expect stopped.exit_code == 1 and stopped.stdout == "set-000004 was removed.\n"
    expect names_in_site().has("set-000005")
  })
}

const second_list = "site/set-000002/set.json"

// Spoils or mends it, by its mode or else by its first byte.
fn set_second_list(is_bad: Bool, by_mode: Bool) {
  if by_mode {
    set_mode(second_list, if is_bad { 0 } else { 0o600 })
  } else {
    main_host().edit_disk(disk => {
      disk.files[second_list][0] = if is_bad { '?' } else { '{' }
    })
  }
}

test "a set that turns bad or good during prune is either counted or removed, and never both"
    with scenarios {
  set_time_limit(300s)
  with_tool(three_days(), () => {
    (is_denied, is_bad_first) = (each(false, true), each(false, true))
    set_second_list(is_bad_first, is_denied)

    (pruned, _) = run_paused(
      "prune site --keep 2 --damaged",
      last_operation: 200,
      () => if read_file(second_list) is not none { set_second_list(not is_bad_first, is_denied) },
    )

    if_found_bad = if is_denied {
      stderr = denial_line(2, second_list) + unchecked_line
      CommandResult { exit_code: 1, stdout: "Nothing to remove.\n", stderr }
    } else {
      removals([2], "was", damage_line(2, "\"{second_list}\" is damaged"))
    }

    expect pruned == removals([1]) or pruned == if_found_bad
  })
}

test "whatever fails during --damaged, sets that verify stay, and no number is used again"
    with scenarios {
  set_time_limit(600s)
  with_tool(damaged_at_top() + export_files("branch", 9), () => {
    if each(false, true) {
      // A run was killed before its mark was on disk.
      main_host().run_function(() => io.create_new("site/.used-set-000005", none).close())
    }

    has_disk_errors = each(false, true)
    except: List<sim.FaultKind> = if has_disk_errors { [] } else { [:error] }
    pruned = simulate(except: except, () => run_command(prune_damaged))

    // After a kill, the simulation may cut the power once the first of these has ended.
    for _ in 0..2 {
      listed = run_command("list site")
      expect listed.exit_code == 0
      expect not listed.stderr.contains("set-000001") and not listed.stderr.contains("set-000002")
      for line in pruned.stdout.lines() { expect not listed.stdout.contains(line.cut(' ').0) }
    }

    // If just the fourth set couldn't be checked, it has become the highest, and needs a mark too.
    var marks: List<Text> = [".used-set-000005"]
    if names_in_site().last() == "set-000004" { marks.insert(0, ".used-set-000004") }

    if pruned.exit_code != 0 { expect run_command(prune_damaged).exit_code == 0 }
    scenarios.power_loss()

    expect names_in_site() == marks + ["ACTIVE"] + [1, 2, 3].map(day => numbered(day))
    for day in [1, 2, 3] {
      expect stored_set(numbered(day), day).all(((path, text)) => read_file(path) == text)
    }

    expect run_command("{stage_command} --allow-older").stdout
      .ends_with("set-000006 was copied and verified, and is active.\n")
  })
}

test "--damaged takes turns with stage and with another prune" with scenarios {
  set_time_limit(300s)
  (first, second) = each(
    (prune_damaged, stage_command),
    (stage_command, prune_damaged),
    (prune_damaged, prune_damaged),
  )
  with_tool(night_site() + export_files("branch", 9) + [("site/set-000002", "a file")], () => {
    check_concurrent(first, second, reads: ["list site"])
  })
}

test "list doesn't take a new set for the damaged one that was pruned meanwhile" with scenarios {
  set_time_limit(300s)
  with_tool(night_site() + export_files("branch", 9) + [("site/set-000002", "a file")], () => {
    before = run_command("list site")
    (listed, after) = run_paused("list site", last_operation: 100, () => {
      expect run_command(prune_damaged) == removals([2], "was", not_folder_line(2))
      expect run_command(stage_command).exit_code == 0
      run_command("list site")
    })

    expect listed == before or listed == after
  })
}
