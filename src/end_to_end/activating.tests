// Falling back to a stored set with `activate`.
import server/scenarios { CommandResult, check_all_or_nothing, run_command }
import ./machine { files_in, stage_command, with_tool }
import ./messages { stored_table }
import ./sites { added_file, fall_back, five_days, garbled_file, with_update_due }

test "an earlier set is made active only on request, and nothing else changes" with scenarios {
  with_tool(five_days(), () => {
    var expected = files_in("site")
    expect run_command("activate site --set set-000004") == CommandResult {
      exit_code: 1,
      stdout: stored_table(4),
      stderr: "standby: the active set has a newer export from branch; "
        + "pass --allow-older to activate anyway\n",
    }

    expect files_in("site") == expected

    // The second time, it's active already.
    expected["site/ACTIVE"] = copy "set-000004\n".bytes
    for command in [fall_back, "activate site --set set-000004"] {
      expect run_command(command)
        == CommandResult { stdout: "{stored_table(4)}\nset-000004 was verified, and is active.\n" }
      expect files_in("site") == expected
    }
  })
}

test "a damaged set is never made active" with scenarios {
  (day, damage) = each(
    (3, "\"{added_file}\" was added to the set"),
    (5, "\"{garbled_file}\" doesn't match its checksum"),
  )
  with_tool(five_days(), () => {
    before = files_in("site")
    expect run_command("activate site --set set-00000{day} {each("", "--allow-older")}")
      == CommandResult { exit_code: 1, stdout: stored_table(day), stderr: "standby: {damage}\n" }
    expect files_in("site") == before
  })
}

test "stage moves forward again after a fall back" with scenarios {
  with_update_due(() => {
    expect run_command(stage_command).exit_code == 0
    expect run_command("activate site --set set-000001 --allow-older").exit_code == 0
    expect run_command(stage_command).stdout
      .ends_with("set-000002 already holds this set, was verified, and is active.\n")
  })
}

test "whatever fails during a fall back, one of the two sets is active" with scenarios {
  set_time_limit(300s)
  with_tool(five_days(), () => check_all_or_nothing(fall_back, reads: ["verify site"]))
}
