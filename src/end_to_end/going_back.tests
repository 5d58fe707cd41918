// When `stage` and `activate` need --allow-older.
import server/scenarios { CommandResult, read_file, remove_file, run_command, write_file }
import ../fixtures { dated, empty_site, export_files, named_export_files, stored_set }
import ./machine { files_in, receive, receive_under, stage_command, with_tool }
import ./sites {
  BadActive, five_days, night_export, night_site, night_table, spoil_active, with_update_due,
}

test "an older set, or one that lacks a system, is staged only on request" with scenarios {
  (remaining, reason) = each(
    (export_files("branch", 6), "the active set has a newer export from branch"),
    (
      named_export_files("branch", "900", 900, minute: 6),
      "the active set has a newer export from branch",
    ),
    (export_files("branch", 8), "the active set has documents, but the chosen set doesn't"),
  )
  with_update_due(() => {
    receive_under("other", remaining)
    refused = run_command("stage other/in --to site")
    expect refused.stderr == "standby: {reason}; pass --allow-older to stage anyway\n"
    expect refused.exit_code == 1 and read_file("site/ACTIVE") == "set-000001\n"

    expect run_command("stage other/in --to site --allow-older").exit_code == 0
    expect read_file("site/ACTIVE") == "set-000002\n"
  })
}

test "of two exports with the same number and time, the name that sorts last is the newer"
    with scenarios {
  (b1, b2) = (named_export_files("branch", "b1", 9, 0), named_export_files("branch", "b2", 9, 0))
  with_tool(b1 + empty_site(), () => {
    expect run_command(stage_command).exit_code == 0
    receive(b2)
    expect run_command(stage_command).exit_code == 0
    expect read_file("site/set-000002/exports/branch/b2/data/rows.csv") == "branch up to 9"

    for (path, _) in b2 { remove_file(path) }
    refused = run_command(stage_command)
    expect refused.stderr.starts_with("standby: the active set has a newer export from branch;")
    expect refused.exit_code == 1 and read_file("site/ACTIVE") == "set-000002\n"
  })
}

test "numbering that started again is refused even with --allow-older" with scenarios {
  before = dated("branch", day: 1, hour: 2, sequence: 900)
  restarted = dated("branch", day: 2, hour: 2, sequence: 1)
  with_tool(before.files() + restarted.files() + empty_site(), () => {
    expect run_command("{stage_command} --allow-older") == CommandResult {
      exit_code: 1,
      stderr: "standby: \"branch/0102-0200\" was exported after branch/0101-0200, "
        + "but has a lower sequence number\n",
    }
  })
}

test "an active set that can't be read is replaced only on request" with scenarios {
  with_update_due(() => {
    write_file(each("site/ACTIVE", "site/set-000001/set.json"), "")
    expect run_command(stage_command).stderr
      .ends_with("is damaged); pass --allow-older to stage anyway\n")
    expect run_command("{stage_command} --allow-older").exit_code == 0
    expect run_command("verify site").stdout.ends_with("set-000002 is intact.\n")
  })
}

test "without ACTIVE, a set that's behind the latest one is staged only on request" with scenarios {
  (remaining, reason) = each(
    (export_files("branch", 7), "has a newer export from branch"),
    (export_files("branch", 9), "has documents, but the chosen set doesn't"),
  )
  with_update_due(() => {
    expect run_command(stage_command).exit_code == 0
    remove_file("site/ACTIVE")
    before = files_in("site")

    receive_under("other", remaining)
    refused = run_command("stage other/in --to site")
    expect refused.stderr
      == "standby: ACTIVE is missing, and the latest set {reason}; pass --allow-older to stage anyway\n"
    expect refused.exit_code == 1 and files_in("site") == before

    expect run_command("stage other/in --to site --allow-older").exit_code == 0
    expect read_file("site/ACTIVE") == "set-000003\n"
  })
}

test "a set is previewed even if it's then refused" with scenarios {
  with_tool(stored_set("set-000001", 1) + night_export().files(), () => {
    expect run_command(stage_command) == CommandResult {
      exit_code: 1,
      stdout: "Chosen set:\n{night_table}",
      stderr: "standby: ACTIVE is missing, and the latest set has staffing, "
        + "but the chosen set doesn't; pass --allow-older to stage anyway\n",
    }
  })
}

test "without ACTIVE, a set that keeps up with the latest one is staged" with scenarios {
  with_update_due(() => {
    for how in ["was copied and verified", "already holds this set, was verified"] {
      remove_file("site/ACTIVE")
      expect run_command(stage_command).stdout.ends_with("set-000002 {how}, and is active.\n")
      expect read_file("site/ACTIVE") == "set-000002\n"
    }
  })
}

test "without ACTIVE, a latest set that can't be read is replaced only on request" with scenarios {
  with_update_due(() => {
    remove_file("site/ACTIVE")
    remove_file("site/set-000001/set.json")
    refused = run_command(stage_command)
    expect refused.stderr.starts_with(
      "standby: ACTIVE is missing, and the latest set can't be read"
    )
    expect refused.exit_code == 1 and read_file("site/ACTIVE") is none
    expect run_command("{stage_command} --allow-older").exit_code == 0
  })
}

test "a stored set that lacks a system is made active only on request" with scenarios {
  with_tool(night_site() + stored_set("set-000002", 2), () => {
    write_file("site/ACTIVE", "set-000002\n")
    expect run_command("activate site --set set-000001").stderr
      .starts_with("standby: the active set has staffing, but the chosen set doesn't;")
    expect run_command("activate site --set set-000001 --allow-older").exit_code == 0
  })
}

test "without a good ACTIVE, activate needs --allow-older where stage does" with scenarios {
  (how, day) = (each(BadActive.all), each(4, 5, 6))
  with_tool(five_days() + stored_set("set-000000", day), () => {
    spoil_active(how)
    activated = run_command("activate site --set set-000000")
    if how is :missing and day >= 5 {
      expect activated.exit_code == 0
    } else {
      expect activated.exit_code == 1 and activated.stderr.contains("--allow-older")
      expect run_command("activate --allow-older --set set-000000 site").exit_code == 0
    }

    expect read_file("site/ACTIVE") == "set-000000\n"
  })
}
