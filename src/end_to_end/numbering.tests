// The number that a new set gets, which is never one that has been used.
import server/scenarios { CommandResult, main_host, read_file, run_command, write_file }
import ../fixtures { named_export_files, stored_set }
import ./machine {
  files_in, names_in_site, prune_command, prune_damaged, receive, stage_command, with_tool,
}
import ./messages { reasons_at_top, removals }
import ./sites {
  damaged_at_top, morning, night_export, night_site, spoil_active, three_days, with_update_due,
}

test "a new set is numbered after every set, and every number that's marked as used"
    with scenarios {
  (mark, next) = each(
    (".used-set-000002", "set-000004"),
    (".used-set-000007", "set-000008"),
    (".used-set-7", "set-000004"),
  )
  with_tool(three_days() + morning() + [("site/{mark}", "")], () => {
    expect run_command(stage_command).stdout
      .ends_with("{next} was copied and verified, and is active.\n")
    expect run_command("list site").stdout.lines().size == 4
  })
}

test "a mark isn't a set, so the latest set is still reused and compared with" with scenarios {
  with_tool(night_site() + night_export().files() + [("site/.used-set-000002", "")], () => {
    spoil_active(:missing)
    expect run_command(stage_command).stdout
      .ends_with("set-000001 already holds this set, was verified, and is active.\n")
  })
}

test "a pruned set's number isn't used again" with scenarios {
  with_tool(three_days() + morning(), () => {
    expect run_command("activate site --set set-00000{each(2, 3)} --allow-older").exit_code == 0
    expect run_command(prune_command).exit_code == 0
    if each(false, true) { spoil_active(:missing) }
    expect run_command(stage_command).stdout
      .ends_with("set-000004 was copied and verified, and is active.\n")
  })
}

test "the highest set's number isn't used again once --damaged has removed it" with scenarios {
  with_tool(damaged_at_top() + morning(), () => {
    before = files_in("site")
    expect run_command("{prune_damaged} --dry-run")
      == removals([4, 5], "would be", reasons_at_top())
    expect files_in("site") == before

    if each(false, true) {
      main_host().edit_disk(disk => { disk.free_bytes = 0 })
    }

    expect run_command(prune_damaged) == removals([4, 5], "was", reasons_at_top())
    expect run_command(prune_command) == removals([1, 2])
    expect names_in_site() == [".used-set-000005", "ACTIVE", "set-000003"]

    main_host().edit_disk(disk => { disk.free_bytes = 1_000_000 })
    if each(false, true) { spoil_active(:missing) }
    expect run_command(stage_command).stdout
      .ends_with("set-000006 was copied and verified, and is active.\n")
  })
}

test "a set that's numbered after a mark is reused like any other" with scenarios {
  with_tool(night_site() + stored_set("set-000002", 2), () => {
    listed = read_file("site/set-000002/set.json") else panic("the set has a list")
    write_file("site/set-000002/set.json", listed.replace("0102-0200", ".."))
    expect run_command(prune_damaged).stdout == "set-000002 was removed.\n"

    for (name, minute) in [("a", 60), ("b", 60), ("c", 0)] {
      receive(named_export_files("branch", name, 7, minute))
    }

    for how in ["was copied and verified", "already holds this set, was verified"] {
      expect run_command(stage_command) == CommandResult {
        stdout: """
          Chosen set:
            SYSTEM  EXPORT  SEQUENCE  EXPORTED AT
            branch  b              7  2027-01-07 01:00 +0000

          set-000003 {how}, and is active.

          """,
      }
    }
  })
}

test "the highest set stays if its number can't be marked as used" with scenarios {
  with_tool(damaged_at_top(), () => {
    main_host().edit_disk(disk => { disk.denied = ["site/.used-set-000005"] })
    stopped = run_command(prune_damaged)
    expect stopped.stderr.starts_with("{reasons_at_top()}standby: couldn't remove set-000005: ")
    expect stopped.exit_code == 1 and stopped.stdout == "set-000004 was removed.\n"
    expect names_in_site().has("set-000005")
  })
}

test "a stray folder with the last set number doesn't spoil ACTIVE" with scenarios {
  with_update_due(() => {
    write_file("site/set-72057594037927936/notes.txt", "")
    refused = run_command(stage_command)
    expect run_command("verify site").stdout.ends_with("set-000001 is intact.\n")
    expect refused.exit_code == 1
    expect refused.stderr.ends_with("standby: no set can be numbered after set-72057594037927936\n")
  })
}
