// What `verify` checks, and what keeps a set from being intact.
import server/scenarios { CommandResult, read_file, run_command, write_file }
import ../fixtures { Files, dated, empty_site, export_files }
import ./machine { files_in, receive_under, stage_command, with_tool }
import ./messages { stored_table }
import ./sites {
  BadActive, added_file, first_copies, five_days, morning_preview, night_export, night_site,
  night_table, spoil_active, three_days, with_update_due,
}

test "verify shows the active set, and finds damage to it" with scenarios {
  with_update_due(() => {
    rows = morning_preview.cut_text("Chosen set:\n").1 else panic("the preview has a set")
    expect run_command("verify site")
      == CommandResult { stdout: "Active set:\n{rows}\nset-000001 is intact.\n" }

    path = "site/" + each(
      "ACTIVE",
      "set-000001/set.json",
      "set-000001/exports/branch/7/manifest.json",
      "set-000001/exports/staffing/40/data/rows.csv",
    )
    write_file(path, "")
    verified = run_command("verify site")
    expect verified.exit_code == 1 and verified.stderr.contains(path)
  })
}

test "the active set is the one that ACTIVE names, even if there's a later one" with scenarios {
  with_update_due(() => {
    expect run_command(stage_command).exit_code == 0
    write_file("site/ACTIVE", "set-000001\n")
    expect run_command("verify site").stdout.ends_with("set-000001 is intact.\n")

    write_file("site/set-000001/exports/branch/7/data/rows.csv", "")
    expect run_command("verify site").exit_code == 1
  })
}

test "verify fails if nothing has been staged" with scenarios {
  with_tool(empty_site(), () => {
    expect run_command("verify site")
      == CommandResult { exit_code: 1, stderr: "standby: the standby folder has no active set\n" }
  })
}

test "verify fails if ACTIVE names a set that isn't there" with scenarios {
  with_tool(three_days(), () => {
    spoil_active(:names_no_set)
    expect run_command("verify site") == CommandResult {
      exit_code: 1,
      stderr: "standby: \"site/set-000009\": no such file or folder\n",
    }
  })
}

test "any stored set can be verified, whatever state ACTIVE is in" with scenarios {
  with_tool(five_days(), () => {
    if each(false, true) { spoil_active(each(BadActive.all)) }
    expect run_command("verify site --set set-000004")
      == CommandResult { stdout: "{stored_table(4)}\nset-000004 is intact.\n" }

    expect run_command("verify site --set set-000003") == CommandResult {
      exit_code: 1,
      stdout: stored_table(3),
      stderr: "standby: \"{added_file}\" was added to the set\n",
    }
  })
}

test "--set takes the name of a set that's there" with scenarios {
  command = each("verify", "activate")
  with_tool(five_days(), () => {
    for name in ["4", "../x", "set-4", "set-0000004", "set-000004/", "ACTIVE", "''", ""] {
      expect run_command("{command} site --set {name}").exit_code == 2
    }

    expect run_command("{command} site --set set-000009") == CommandResult {
      exit_code: 1,
      stderr: "standby: there is no set-000009: it's gone, or never existed\n",
    }
  })
}

test "a set with added data isn't intact, and is left alone for a new one" with scenarios {
  later = dated("branch", day: 5, hour: 4, sequence: 9, read: [("staffing", 4)])
  (rows, loose) = ("{first_copies}/branch/0105-0200/rows2.csv", "{first_copies}/rows.csv")
  (added, files): (Text, Files) = each(
    (rows, [(rows, "added\n")]),
    (loose, [(loose, "added\n")]),
    ("{first_copies}/branch/0105-0400", later.files(first_copies)),
  )
  with_tool(night_export().files() + night_site() + files, () => {
    damage = "\"{added}\" was added to the set"
    expect run_command("verify site") == CommandResult {
      exit_code: 1,
      stdout: "Active set:\n{night_table}",
      stderr: "standby: {damage}\n",
    }

    before = files_in("site/set-000001")
    expect run_command(stage_command) == CommandResult {
      stdout: "Chosen set:\n{night_table}\nset-000002 was copied and verified, and is active.\n",
      stderr: "standby: not reusing set-000001: {damage}\n",
    }

    expect files_in("site/set-000001") == before
    expect run_command("verify site").stdout.ends_with("set-000002 is intact.\n")
  })
}

test "harmless names in a set get no message" with scenarios {
  with_tool(night_export().files() + night_site(), () => {
    for path in ["0105-0200/Thumbs.db", "desktop.ini", ".snapshot/rows.csv"] {
      write_file("{first_copies}/branch/{path}", "x")
    }

    expect run_command("verify site")
      == CommandResult { stdout: "Active set:\n{night_table}\nset-000001 is intact.\n" }

    staged = run_command(stage_command)
    expect staged.stdout.ends_with(
      "set-000001 already holds this set, was verified, and is active.\n"
    )
    expect staged.stderr == ""
  })
}

test "a set whose list has lost a system isn't intact, compared with or reused" with scenarios {
  with_update_due(() => {
    // The morning's set gets the set.json of a set that has just the branch export.
    receive_under("other", export_files("branch", 7) + empty_site())
    expect run_command("stage other/in --to other/site").exit_code == 0
    shortened = read_file("other/site/set-000001/set.json") else panic("a set was staged")
    write_file("site/set-000001/set.json", shortened)

    damage = "\"site/set-000001/set.json\" leaves out documents"
    expect run_command("verify site")
      == CommandResult { exit_code: 1, stderr: "standby: {damage}\n" }

    refused = run_command("stage other/in --to site")
    expect refused.exit_code == 1 and refused.stderr.contains(damage)

    expect run_command("stage other/in --to site --allow-older").exit_code == 0
    expect run_command("verify site").stdout.ends_with("set-000002 is intact.\n")
  })
}
