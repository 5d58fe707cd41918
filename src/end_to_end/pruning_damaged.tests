// What `prune --damaged` removes, and that it never costs a good set.
import io
import sim
import server/scenarios {
  CommandResult, main_host, read_file, remove_file, run_command, write_file,
}
import ../fixtures { Addition, Files, export_files, stored_set }
import ./machine {
  add, add_link, files_in, names_in_site, prune_damaged, run_paused, set_mode, stage_command,
  with_tool,
}
import ./messages {
  damage_line, denial_line, not_folder_line, reasons_at_top, removals, unchecked_line,
}
import ./sites { branch_rows, damage, damaged_at_top, numbered, three_days }

// The fifth set is active. The second has a garbled file, the third a harmless one and the fourth
// an added one, and the sixth is just a file.
fn after_disk_trouble() -> Files {
  [1, 2, 3, 4, 5, 7].flat_map(day => stored_set(numbered(day), day)) + [
    ("site/ACTIVE", "set-000005\n"),
    ("site/notes.txt", "Recovery drill in March\n"),
    ("site/set-000002/exports/branch/0102-0200/rows.csv", "garbled\n"),
    ("site/set-000003/exports/branch/0103-0200/Thumbs.db", "x\n"),
    ("site/set-000004/exports/branch/0104-0200/extra.csv", "added later\n"),
    ("site/set-000006", "not a set\n"),
  ]
}

test "--damaged removes the damaged sets too, wherever they are" with scenarios {
  garbled = damage_line(2, "\"{branch_rows(2, 2)}\" doesn't match its checksum")
  reasons = damage_line(
    4,
    "\"site/set-000004/exports/branch/0104-0200/extra.csv\" was added to the set",
  ) + not_folder_line(6)
  with_tool(after_disk_trouble(), () => {
    before = files_in("site")
    expect run_command("prune site --keep 9") == CommandResult { stdout: "Nothing to remove.\n" }
    expect run_command("prune site --keep 2 --damaged --dry-run")
      == removals([1, 2, 4, 6], "would be", reasons)

    refused = run_command("prune site --damaged")
    expect refused.exit_code == 2 and refused.stdout == "" and refused.stderr.contains("--keep")
    expect files_in("site") == before

    expect run_command("prune site --keep 9 --damaged")
      == removals([2, 4, 6], "was", garbled + reasons)
    expect run_command("list site") == CommandResult {
      stdout: """
          set-000007  intact   oldest export 2025-01-07 02:00 +0000
        * set-000005  intact   oldest export 2025-01-05 02:00 +0000
          set-000003  intact   oldest export 2025-01-03 02:00 +0000
          set-000001  intact   oldest export 2025-01-01 02:00 +0000

        """,
    }

    expect run_command("prune site --keep 3 --damaged")
      == CommandResult { stdout: "Nothing to remove.\n" }
    expect files_in("site")
      == before.filter((path, _) => not [2, 4, 6].any(gone => path.contains(numbered(gone))))
  })
}

test "--damaged removes nothing if the active set is damaged" with scenarios {
  with_tool(three_days() + [("site/ACTIVE", "set-000002\n")], () => {
    damage(1)
    write_file("site/set-000002/exports/branch/0102-0200/rows.csv", "garbled\n")
    refused = run_command("prune site --keep 1 --damaged")
    expect refused.exit_code == 1 and refused.stdout == "" and refused.stderr.contains("set-000002")

    listed = run_command("list site")
    expect listed.exit_code == 1 and listed.stderr.contains("set-000002")
    expect listed.stdout == """
        set-000003  intact   oldest export 2025-01-03 02:00 +0000
      * set-000002  damaged
        set-000001  damaged

      """
  })
}

test "--damaged says why each set goes" with scenarios {
  lost: List<Text> = [branch_rows(3, 3), "site/set-000004/set.json", branch_rows(6, 6)]
  stored = [1, 2, 3, 4, 6, 7].flat_map(day => stored_set(numbered(day), day))
  files = stored.filter(((path, _)) => not lost.has(path)) + [
    ("site/ACTIVE", "set-000007\n"),
    ("site/set-000002/exports/branch/0102-0200/rows2.csv", "extra\n"),
    ("site/set-000005", "not a set\n"),
    ("{branch_rows(6, 6)}/inner.csv", "branch up to 6\n"),
  ]
  reasons = damage_line(
    2,
    "\"site/set-000002/exports/branch/0102-0200/rows2.csv\" was added to the set",
  )
    + damage_line(3, "\"{lost[0]}\": no such file or folder")
    + damage_line(4, "\"{lost[1]}\": no such file or folder")
    + not_folder_line(5)
    + damage_line(6, "\"{lost[2]}\": it's a folder")
  with_tool(files, () => {
    for (flag, verb) in [("--dry-run", "would be"), ("", "was")] {
      expect run_command("prune site --keep 3 --damaged {flag}")
        == removals([2, 3, 4, 5, 6], verb, reasons)
    }
  })
}

// Expects that --damaged removes just the second set, for the reason that `list` gives.
fn expect_second_set_to_go() {
  reason = run_command("list site").stderr
  expect reason.starts_with("standby: set-000002 is damaged: ")
  expect run_command(prune_damaged) == removals([2], "was", reason)
}

test "--damaged removes a set in which anything is missing or replaced" with scenarios {
  path = "site/set-000002/" + each(
    "set.json",
    "exports",
    "exports/branch",
    "exports/branch/0102-0200",
    "exports/branch/0102-0200/manifest.json",
    "exports/branch/0102-0200/rows.csv",
  )
  with_tool(three_days(), () => {
    main_host().run_function(() => io.Folder.open_to_edit(".").remove_tree(path))
    if each(false, true) { add(path, each(Addition.file, :link, :pipe, :empty_folder)) }
    expect_second_set_to_go()
  })
}

const second_list = "site/set-000002/set.json"

test "--damaged removes a set whose list has a name that no folder can have" with scenarios {
  name: Text = each("", ".", "..", "a//b", `a\u0000`, "a".repeat(300))
  with_tool(three_days(), () => {
    listed = read_file(second_list) else panic("the set has a list")
    write_file(second_list, listed.replace("0102-0200", name))
    expect_second_set_to_go()
  })
}

test "--damaged stops at a set that it can't remove, until it can" with scenarios {
  with_tool(damaged_at_top(), () => {
    set_mode("site/set-000005/exports", 0)
    for (stdout, reasons) in [("set-000004 was removed.\n", reasons_at_top()), ("", "")] {
      stopped = run_command(prune_damaged)
      expect stopped.stderr.starts_with("{reasons}standby: couldn't remove set-000005: ")
      expect stopped.exit_code == 1 and stopped.stdout == stdout
    }

    set_mode("site/.removing-set-000005/exports", 0o700)
    expect run_command(prune_damaged) == CommandResult { stdout: "Nothing to remove.\n" }
    expect names_in_site()
      == [".used-set-000005", "ACTIVE", "set-000001", "set-000002", "set-000003"]
  })
}

test "--damaged keeps a set that it can't read, says why and fails" with scenarios {
  rows = "site/set-000002/exports/branch/0102-0200/rows.csv"
  with_tool(three_days(), () => {
    set_mode(rows, 0)
    before = files_in("site")
    expect run_command("prune site --keep 3 --damaged {each("", "--dry-run")}") == CommandResult {
      exit_code: 1,
      stdout: "Nothing to remove.\n",
      stderr: """
        standby: set-000002 stays, because it couldn't be checked: "{rows}": access is denied
        standby: not every set could be checked

        """,
    }

    expect files_in("site") == before
  })
}

test "--damaged goes on past an unreadable set, and removes a link without following it"
    with scenarios {
  reasons = denial_line(1, "site/set-000001/set.json")
    + damage_line(4, "\"site/set-000004\": it's a symbolic link, which isn't followed")
    + unchecked_line
  with_tool(three_days() + stored_set("set-000005", 5), () => {
    set_mode("site/set-000001/set.json", 0)
    add_link("site/set-000004", each("set-000003", "set-000005", "nowhere"))
    before = [1, 2, 3, 5].map(number => files_in("site/{numbered(number)}"))

    expect run_command(prune_damaged)
      == CommandResult { ..removals([4], "was", reasons), exit_code: 1 }
    expect names_in_site() == ["ACTIVE", "set-000001", "set-000002", "set-000003", "set-000005"]
    expect [1, 2, 3, 5].map(number => files_in("site/{numbered(number)}")) == before
  })
}

test "whichever file call fails, --damaged costs no good set" with scenarios {
  set_time_limit(300s)
  last_call = 400
  with_tool(three_days() + [("site/ACTIVE", "set-000002\n")], () => {
    write_file("site/set-000001/exports/Thumbs.db", "")
    before = files_in("site")

    call = each(0..=last_call)
    main_host().edit_disk(disk => { disk.failing_calls = [call] })
    pruned = run_command(prune_damaged)
    unmet = main_host().edit_disk(disk => replace(edit disk.failing_calls, []))
    if call == last_call { expect not unmet.is_empty() }  // So none was left out.

    expect files_in("site") == before
    expect pruned.exit_code == if pruned.stderr == "" { 0 } else { 1 }
  })
}

test "a harmless file that goes away during --damaged doesn't cost its set" with scenarios {
  set_time_limit(300s)
  thumbs = "site/set-000002/exports/Thumbs.db"
  with_tool(three_days() + [(thumbs, "")], () => {
    (pruned, _) = run_paused(prune_damaged, last_operation: 300, () => remove_file(thumbs))

    expect pruned.stdout == "Nothing to remove.\n"
  })
}

// Spoils or mends it, by its mode or else by its first byte.
fn set_second_list(is_bad: Bool, by_mode: Bool) {
  if by_mode {
    set_mode(second_list, if is_bad { 0 } else { 0o600 })
  } else {
    main_host().edit_disk(disk => {
      disk.files[second_list][0] = if is_bad { '?' } else { '{' }
    })
  }
}

test "a set that turns bad or good during prune is either counted or removed, and never both"
    with scenarios {
  set_time_limit(300s)
  with_tool(three_days(), () => {
    (is_denied, is_bad_first) = (each(false, true), each(false, true))
    set_second_list(is_bad_first, is_denied)

    (pruned, _) = run_paused(
      "prune site --keep 2 --damaged",
      last_operation: 200,
      () => if read_file(second_list) is not none { set_second_list(not is_bad_first, is_denied) },
    )

    if_found_bad = if is_denied {
      stderr = denial_line(2, second_list) + unchecked_line
      CommandResult { exit_code: 1, stdout: "Nothing to remove.\n", stderr }
    } else {
      removals([2], "was", damage_line(2, "\"{second_list}\" is damaged"))
    }

    expect pruned == removals([1]) or pruned == if_found_bad
  })
}

test "whatever fails during --damaged, sets that verify stay, and no number is used again"
    with scenarios {
  set_time_limit(600s)
  with_tool(damaged_at_top() + export_files("branch", 9), () => {
    if each(false, true) {
      // A run was killed before its mark was on disk.
      main_host().run_function(() => io.create_new("site/.used-set-000005", none).close())
    }

    has_disk_errors = each(false, true)
    except: List<sim.FaultKind> = if has_disk_errors { [] } else { [:error] }
    pruned = simulate(except: except, () => run_command(prune_damaged))

    // After a kill, the simulation may cut the power once the first of these has ended.
    for _ in 0..2 {
      listed = run_command("list site")
      expect listed.exit_code == 0
      expect not listed.stderr.contains("set-000001") and not listed.stderr.contains("set-000002")
      for line in pruned.stdout.lines() { expect not listed.stdout.contains(line.cut(' ').0) }
    }

    // If just the fourth set couldn't be checked, it has become the highest, and needs a mark too.
    var marks: List<Text> = [".used-set-000005"]
    if names_in_site().last() == "set-000004" { marks.insert(0, ".used-set-000004") }

    if pruned.exit_code != 0 { expect run_command(prune_damaged).exit_code == 0 }
    scenarios.power_loss()

    expect names_in_site() == marks + ["ACTIVE"] + [1, 2, 3].map(day => numbered(day))
    for day in [1, 2, 3] {
      expect stored_set(numbered(day), day).all(((path, text)) => read_file(path) == text)
    }

    expect run_command("{stage_command} --allow-older").stdout
      .ends_with("set-000006 was copied and verified, and is active.\n")
  })
}
