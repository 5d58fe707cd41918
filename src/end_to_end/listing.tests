// What `list` says about each set, and about ACTIVE.
import server/scenarios { CommandResult, run_command, write_file }
import ../fixtures { Addition, stored_set }
import ./machine { add, add_link, with_tool }
import ./messages { five_days_damage }
import ./sites { BadActive, fall_back, five_days, spoil_active }

const five_days_list = """
  * set-000005  damaged
    set-000004  intact   oldest export 2025-01-04 02:00 +0000
    set-000003  damaged
    set-000002  intact   oldest export 2025-01-02 01:00 +0000
    set-000001  intact   oldest export 2025-01-01 02:00 +0000

  """

test "list checks every set, and succeeds if the active one is intact" with scenarios {
  with_tool(five_days(), () => {
    expect run_command("list site") == CommandResult {
      exit_code: 1,
      stdout: five_days_list,
      stderr: "{five_days_damage}standby: the active set, set-000005, is damaged\n",
    }

    expect run_command(fall_back).exit_code == 0
    expect run_command("list site") == CommandResult {
      stdout: five_days_list.replace("*", " ").replace("  set-000004", "* set-000004"),
      stderr: five_days_damage,
    }
  })
}

test "without a good ACTIVE, the sets are still listed" with scenarios {
  how = each(BadActive.all)
  problem = match how {
    :missing => "the standby folder has no active set"
    :malformed => "\"site/ACTIVE\" is damaged"
    :names_no_set => "the active set, set-000009, is missing"
  }

  with_tool(five_days(), () => {
    spoil_active(how)
    expect run_command("list site") == CommandResult {
      exit_code: 1,
      stdout: five_days_list.replace("*", " "),
      stderr: "{five_days_damage}standby: {problem}\n",
    }
  })
}

test "other names aren't listed" with scenarios {
  with_tool(stored_set("set-1", 1) + stored_set(".unfinished-set", 2), () => {
    write_file("site/.used-set-000002", "")
    expect run_command("list site") == CommandResult {
      exit_code: 1,
      stdout: "There are no sets.\n",
      stderr: "standby: the standby folder has no active set\n",
    }
  })
}

test "anything else with a set's name is a damaged set" with scenarios {
  with_tool(stored_set("set-999999", 1) + [("site/ACTIVE", "set-999999\n")], () => {
    if each(false, true) {
      add("site/set-1000000", each(Addition.all))
    } else {
      add_link("site/set-1000000", "set-999999")
    }

    listed = run_command("list site")
    expect listed.stdout
      == "  set-1000000  damaged\n* set-999999  intact   oldest export 2025-01-01 02:00 +0000\n"
    expect listed.exit_code == 0 and listed.stderr.starts_with("standby: set-1000000 is damaged: ")

    for command in ["verify site", "activate site --allow-older"] {
      refused = run_command("{command} --set set-1000000")
      expect refused.exit_code == 1 and refused.stderr.contains("site/set-1000000")
    }
  })
}
