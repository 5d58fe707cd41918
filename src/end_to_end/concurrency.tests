// Two commands at once: those that write take turns, and those that read never wait.
import server/scenarios { CommandResult, check_concurrent, run_command }
import ../fixtures { empty_site, export_files }
import ./machine {
  files_in, prune_command, prune_damaged, receive, receive_under, run_paused, stage_command,
  with_tool,
}
import ./messages { not_folder_line, removals }
import ./sites { night_site, night_table, with_update_due }

test "two commands at once act as if one ran after the other" with scenarios {
  set_time_limit(300s)
  (first, second) = each(
    (stage_command, stage_command),
    (stage_command, "verify site"),
    ("verify site", stage_command),
  )
  with_update_due(() => check_concurrent(first, second, reads: ["verify site"]))
}

test "a run with older exports can't overtake one with newer ones" with scenarios {
  set_time_limit(300s)
  stage_older = "stage older/in --to site"
  (first, second) = each((stage_older, stage_command), (stage_command, stage_older))
  with_tool(export_files("branch", 2) + empty_site(), () => {
    receive_under("older", export_files("branch", 1))
    check_concurrent(first, second, reads: ["verify site"])
  })
}

test "stage, activate and prune take turns" with scenarios {
  set_time_limit(300s)
  activate_first = "activate site --set set-000001 --allow-older"
  (first, second) = each(
    (prune_command, activate_first),
    (activate_first, prune_command),
    (prune_command, prune_command),
    (prune_command, stage_command),
    (stage_command, prune_command),
    ("activate site --set set-000002", stage_command),
  )
  with_tool(night_site() + export_files("branch", 8), () => {
    expect run_command(stage_command).exit_code == 0
    receive(export_files("branch", 9))
    check_concurrent(first, second, reads: ["list site"])
  })
}

test "--damaged takes turns with stage and with another prune" with scenarios {
  set_time_limit(300s)
  (first, second) = each(
    (prune_damaged, stage_command),
    (stage_command, prune_damaged),
    (prune_damaged, prune_damaged),
  )
  with_tool(night_site() + export_files("branch", 9) + [("site/set-000002", "a file")], () => {
    check_concurrent(first, second, reads: ["list site"])
  })
}

test "list and verify don't wait for prune, or see a set that it has partly removed"
    with scenarios {
  set_time_limit(300s)
  with_tool(night_site() + export_files("branch", 9), () => {
    expect run_command(stage_command).exit_code == 0

    (pruned, _) = run_paused(prune_command, last_operation: 200, () => {
      (started, before) = (Clock.monotonic(), files_in("site"))
      for command in ["list site", "verify site"] {
        ended = run_command(command)
        expect ended.exit_code == 0 and ended.stderr == ""
      }

      expect Clock.monotonic() - started < 1m and files_in("site") == before
    })

    expect pruned.exit_code == 0
  })
}

// Pauses a command at each of its file operations in turn, and meanwhile replaces set-000001 with
// set-000002 and prunes it. Then calls `judge` with how the command ended.
fn with_set_pruned_during(command: Str, judge: fn(CommandResult)) {
  with_tool(night_site() + export_files("branch", 9), () => {
    (ended, _) = run_paused(command, last_operation: 100, () => {
      expect run_command(stage_command).exit_code == 0
      expect run_command(prune_command) == CommandResult { stdout: "set-000001 was removed.\n" }
    })

    judge(ended)
  })
}

test "list leaves out a set that's pruned meanwhile" with scenarios {
  set_time_limit(300s)
  with_set_pruned_during("list site", listed => {
    expect listed.exit_code == 0 and listed.stderr == ""
    expect listed.stdout is "* set-000001  intact   oldest export 2025-01-05 02:00 +0000\n"
      | "* set-000002  intact   oldest export 2027-01-07 00:09 +0000\n"
  })
}

test "list doesn't take a new set for the damaged one that was pruned meanwhile" with scenarios {
  set_time_limit(300s)
  with_tool(night_site() + export_files("branch", 9) + [("site/set-000002", "a file")], () => {
    before = run_command("list site")
    (listed, after) = run_paused("list site", last_operation: 100, () => {
      expect run_command(prune_damaged) == removals([2], "was", not_folder_line(2))
      expect run_command(stage_command).exit_code == 0
      run_command("list site")
    })

    expect listed == before or listed == after
  })
}

test "verify --set says that a set which is pruned meanwhile is gone" with scenarios {
  set_time_limit(300s)
  with_set_pruned_during("verify site --set set-000001", verified => {
    if verified.exit_code == 0 {
      expect verified
        == CommandResult { stdout: "Stored set:\n{night_table}\nset-000001 is intact.\n" }
    } else {
      expect verified.exit_code == 1
      expect verified.stderr == "standby: there is no set-000001: it's gone, or never existed\n"
    }
  })
}

test "verify moves on from a set that's pruned meanwhile" with scenarios {
  set_time_limit(300s)
  with_set_pruned_during("verify site", verified => {
    expect verified.exit_code == 0 and verified.stdout.ends_with(" is intact.\n")
    if verified.stderr != "" {
      expect verified.stderr
        == "standby: set-000001 is gone, so checking the set that's active now\n"
      expect verified.stdout.ends_with("2027-01-07 00:09 +0000\n\nset-000002 is intact.\n")
    }
  })
}
