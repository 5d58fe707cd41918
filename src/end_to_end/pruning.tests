// Which sets plain `prune` removes, and what happens when it's stopped.
import io
import server/scenarios { CommandResult, main_host, read_file, run_command, write_file }
import ../fixtures { stored_set }
import ./machine { add_link, files_in, names_in_site, prune_command, set_mode, with_tool }
import ./messages { five_days_damage }
import ./sites { BadActive, fall_back, five_days, garbled_file, spoil_active, three_days }

test "prune counts intact sets down from the active one, and removes the rest" with scenarios {
  with_tool(five_days(), () => {
    expect run_command(fall_back).exit_code == 0
    before = files_in("site")
    expect run_command("prune site --keep 1 --dry-run") == CommandResult {
      stdout: """
        set-000001 would be removed.
        set-000002 would be removed.
        set-000003 would be removed.

        """,
    }

    for options in ["--keep 3", "--keep 4", "--keep 4 --dry-run"] {
      expect run_command("prune site {options}") == CommandResult { stdout: "Nothing to remove.\n" }
    }

    expect files_in("site") == before

    expect run_command("prune site --keep 2")
      == CommandResult { stdout: "set-000001 was removed.\n" }
    expect files_in("site") == before.filter((path, _) => not path.starts_with("site/set-000001/"))
    expect run_command("list site") == CommandResult {
      stdout: """
          set-000005  damaged
        * set-000004  intact   oldest export 2025-01-04 02:00 +0000
          set-000003  damaged
          set-000002  intact   oldest export 2025-01-02 01:00 +0000

        """,
      stderr: five_days_damage,
    }
  })
}

const leftover = "site/.removing-set-000001/set.json"

test "without an intact active set, prune changes nothing" with scenarios {
  (how, problem): (BadActive?, Text) = each(
    (none, "the active set, set-000005, isn't intact: \"{garbled_file}\" doesn't match"),
    (some(BadActive.missing), "the standby folder has no active set"),
    (some(BadActive.malformed), "\"site/ACTIVE\" is damaged"),
    (some(BadActive.names_no_set), "the active set, set-000009, isn't intact: "),
  )
  with_tool(five_days() + [(leftover, "")], () => {
    if how is some(bad) { spoil_active(bad) }
    before = files_in("site")
    refused = run_command("prune site --keep 1 {each("", "--dry-run")} {each("", "--damaged")}")
    expect refused.stderr.starts_with("standby: {problem}")
    expect refused.exit_code == 1 and refused.stdout == "" and files_in("site") == before
  })
}

test "--keep takes a whole number of at least 1" with scenarios {
  with_tool(five_days(), () => {
    for options in ["", "--keep", "--keep 0", "--keep -1", "--keep 1.5", "--keep all"] {
      expect run_command("prune site {options}").exit_code == 2
    }
  })
}

test "prune removes links without following them, and leaves other names" with scenarios {
  others: List<Text> = [".removing-notes", ".unfinished-set", "set-000001.bak", "set-1"]
  with_tool(three_days() + others.flat_map(name => stored_set(name, 1)), () => {
    add_link("site/set-000000", each("set-000003", "set-1", "set-1/set.json", "nowhere"))
    add_link("site/set-000001/exports/more", "../../set-000003")
    before = (others + ["set-000003"]).map(name => files_in("site/{name}"))

    expect run_command(prune_command) == CommandResult {
      stdout: "set-000000 was removed.\nset-000001 was removed.\nset-000002 was removed.\n",
    }

    expect names_in_site() == (others + ["ACTIVE", "set-000003"]).sorted()
    expect (others + ["set-000003"]).map(name => files_in("site/{name}")) == before
  })
}

test "prune stops at a set that it can't remove, until it can" with scenarios {
  with_tool(three_days() + [("site/set-000000", "a file")], () => {
    set_mode("site/set-000001/exports/branch", 0o500)
    for stdout in ["set-000000 was removed.\n", ""] {
      stopped = run_command(prune_command)
      expect stopped.stderr.starts_with("standby: couldn't remove set-000001: ")
      expect stopped.exit_code == 1 and stopped.stdout == stdout
      expect names_in_site() == [".removing-set-000001", "ACTIVE", "set-000002", "set-000003"]
    }

    set_mode("site/.removing-set-000001/exports/branch", 0o700)
    expect run_command(prune_command) == CommandResult { stdout: "set-000002 was removed.\n" }
    expect names_in_site() == ["ACTIVE", "set-000003"]
  })
}

test "a leftover is freed silently, even with nothing to remove, but not by a dry run"
    with scenarios {
  (keep, stdout) = each((9, "Nothing to remove.\n"), (2, "set-000001 was removed.\n"))
  with_tool(three_days() + [(leftover, "")], () => {
    expect run_command("prune site --keep {keep} --dry-run").exit_code == 0
    expect read_file(leftover) is not none
    expect run_command("prune site --keep {keep}") == CommandResult { stdout }
    expect not names_in_site().has(".removing-set-000001")
  })
}

// What was left unsynced, by a run that was killed or by an editor.
type Unsynced = nothing | removal | name_of_active | contents_of_active

fn leave_unsynced(what: Unsynced) {
  if what is :name_of_active | :contents_of_active { write_file("site/ACTIVE", "set-000001\n") }
  if what is :name_of_active { write_file("site/next", "set-000003\n") }

  main_host().run_function(() => match what {
    :nothing => {}
    :removal => io.rename("site/set-000001", "site/.removing-set-000001", durable: false)
    :name_of_active => io.rename("site/next", "site/ACTIVE", durable: false)
    :contents_of_active => io.open_to_write("site/ACTIVE").write_at(0, "set-000003\n")
  })
}

test "whatever fails during prune, each named set is whole, and the next run finishes"
    with scenarios {
  set_time_limit(600s)
  with_tool(three_days(), () => {
    leave_unsynced(each(Unsynced.all))
    pruned = simulate(() => run_command(prune_command))

    // After a kill, the simulation may cut the power once the first of these has ended.
    for _ in 0..2 {
      listed = run_command("list site")
      expect listed.exit_code == 0 and listed.stderr == ""
      for line in pruned.stdout.lines() { expect not listed.stdout.contains(line.cut(' ').0) }
    }

    if pruned.exit_code != 0 { expect run_command(prune_command).exit_code == 0 }
    scenarios.power_loss()
    if read_file("site/ACTIVE") == "set-000001\n" {
      // The power failed before prune had synced ACTIVE.
      expect three_days().all(((path, text)) => path == "site/ACTIVE" or read_file(path) == text)
    } else {
      expect names_in_site() == ["ACTIVE", "set-000003"]
    }
  })
}
