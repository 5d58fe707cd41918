// What `stage` copies and reuses, and what it leaves behind when it fails.
import file_details
import io
import server/scenarios {
  CommandResult, check_all_or_nothing, main_host, read_file, remove_file, run_command,
  set_disk_fault, write_file,
}
import ../fixtures { empty_site, export_files }
import ./machine { files_in, receive, run_paused, stage_command, with_tool }
import ./sites { morning, night_export, night_table, with_update_due }

test "a new set goes beside the previous one, and the exports are untouched" with scenarios {
  with_update_due(() => {
    (exports, previous) = (files_in("in"), files_in("site/set-000001"))
    expect previous.size == 7 and read_file("site/ACTIVE") == "set-000001\n"

    expect run_command(stage_command).exit_code == 0
    expect read_file("site/ACTIVE") == "set-000002\n"
    expect read_file("site/set-000002/exports/documents/120/data/rows.csv") == "documents up to 120"
    expect files_in("in") == exports and files_in("site/set-000001") == previous
  })
}

test "the same set is copied again only if its copy is damaged" with scenarios {
  with_update_due(() => {
    expect run_command(stage_command).exit_code == 0
    before = files_in("site")
    expect run_command(stage_command).stdout
      .ends_with("set-000002 already holds this set, was verified, and is active.\n")
    expect files_in("site") == before

    write_file("site/set-000002/exports/branch/9/data/rows.csv", "branch up to 8")
    expect run_command(stage_command).stderr.starts_with("standby: not reusing set-000002: ")
    expect read_file("site/ACTIVE") == "set-000003\n"
  })
}

test "the standby folder has to exist, apart from the exports" with scenarios {
  with_tool(morning(), () => {
    expect run_command(stage_command).stderr == "standby: \"site\": no such file or folder\n"
    expect run_command("stage in --to {each("in", "in/branch", ".")}") == CommandResult {
      exit_code: 1,
      stderr: "standby: the exports folder and the standby folder can't be inside one another\n",
    }
  })
}

test "a copy in another group is private from the moment that it's made" with scenarios {
  set_time_limit(300s)
  paths: List<Text> = ["", "/branch", "/branch/1", "/branch/1/data", "/branch/1/data/rows.csv"]
  with_tool(export_files("branch", 1) + empty_site(), () => {
    main_host().run_function(
      () => for path in paths {
        file_details.set_metadata(io.Folder.open_to_edit("."), "in{path}", 0o750, group: 1234)
      }
    )

    (staged, _) = run_paused(
      stage_command,
      last_operation: 200,
      () => main_host().run_function(
        () => for path in paths {
          copied = file_details.metadata_in(
            io.Folder.open_to_read("site"),
            ".unfinished-set/exports{path}",
          )
          expect copied?.mode is none | some(0o700)
        }
      ),
    )

    expect staged.exit_code == 0
  })
}

type Mishap = damaged_export | missing_file | full_disk | no_consistent_set

test "a run that fails leaves the standby folder as it was" with scenarios {
  with_update_due(() => {
    before = files_in("site")
    message = match each(Mishap.all) {
      :damaged_export => {
        write_file("in/staffing/47/data/rows.csv", "staffing up to 4")
        "\"in/staffing/47/data/rows.csv\" doesn't match its checksum"
      }
      :missing_file => {
        remove_file("in/staffing/47/data/rows.csv")
        "\"in/staffing/47/data/rows.csv\": no such file or folder"
      }
      :full_disk => {
        main_host().edit_disk(disk => { disk.free_bytes = 300 })
        "the disk is full"
      }
      :no_consistent_set => {
        receive(export_files("loans", 1, [("branch", 10)]))
        "no consistent set"
      }
    }

    staged = run_command(stage_command)
    expect staged.exit_code == 1
    expect staged.stderr.contains(message)
    expect files_in("site") == before
  })
}

test "stage explains why there's no consistent set" with scenarios {
  received = export_files("branch", 1, [("staffing", 11)]) + export_files("staffing", 10)
  with_tool(received + empty_site(), () => {
    expect run_command(stage_command) == CommandResult {
      exit_code: 1,
      stdout: """
        Steps back:
          branch/1 had read staffing up to 11, but staffing/10 ends at 10.

        There is no older export from branch.

        """,
      stderr: "standby: the exports have no consistent set\n",
    }
  })
}

test "a damaged export is named by its path in the exports folder" with scenarios {
  with_tool(night_export().files("inbox") + empty_site(), () => {
    write_file("inbox/branch/0105-0200/rows.csv", "damaged\n")
    (given, shown) = each(
      ("inbox", "inbox"),
      ("inbox/", "inbox"),
      ("/here/inbox", "/here/inbox"),
      ("./inbox", "./inbox"),
    )
    expect run_command("stage {given} --to site") == CommandResult {
      exit_code: 1,
      stdout: "Chosen set:\n{night_table}",
      stderr: "standby: \"{shown}/branch/0105-0200/rows.csv\" doesn't match its checksum\n",
    }
  })
}

// Runs `stage`, and calls `meddle` once everything has been copied, before it's verified.
fn stage_with_meddling(meddle: fn()) -> CommandResult {
  set_disk_fault(:slow(10s))
  running = scenarios.start_command(stage_command)
  expect scenarios.becomes_true(5m, () => read_file("site/.unfinished-set/set.json") is not none)
  meddle()
  set_disk_fault(:ok)

  exit_code = running.wait_for_exit(5m) else panic("stage didn't end")
  CommandResult { exit_code, stdout: running.stdout(), stderr: running.stderr() }
}

type Spoiled = original | duplicate | both | duplicate_and_original_is_gone

test "a bad checksum is blamed on the side that's at fault" with scenarios {
  path = each("branch/9/data/rows.csv", "documents/120/manifest.json", "staffing/47/data/rows.csv")
  spoiled = each(Spoiled.all)

  // A manifest has no checksum until it has been read.
  if spoiled is :original and path.ends_with("manifest.json") { return }

  with_update_due(() => {
    before = files_in("site")
    if spoiled is :original { write_file("in/{path}", "damaged") }
    staged = stage_with_meddling(() => {
      if spoiled is not :original { write_file("site/.unfinished-set/exports/{path}", "garbled") }
      if spoiled is :both { write_file("in/{path}", "damaged") }
      if spoiled is :duplicate_and_original_is_gone { remove_file("in/{path}") }
    })

    verdict = match spoiled {
      :original | :both => " doesn't match its checksum"
      :duplicate => " is good, but its copy at the standby site is bad"
      :duplicate_and_original_is_gone => ": no such file or folder"
    }

    expect staged.stderr == "standby: \"in/{path}\"{verdict}\n"
    expect staged.exit_code == 1 and files_in("site") == before
  })
}

test "a set that gains a file while it's being copied isn't made active" with scenarios {
  with_update_due(() => {
    before = files_in("site")
    added = "site/.unfinished-set/exports/branch/9/data/rows2.csv"
    staged = stage_with_meddling(() => write_file(added, ""))
    expect staged.stderr == "standby: \"{added}\" was added to the set\n"
    expect staged.exit_code == 1 and files_in("site") == before
  })
}

test "an export that's overwritten during a run doesn't spoil the active set" with scenarios {
  set_time_limit(300s)
  with_tool(export_files("branch", 1) + empty_site(), () => {
    expect run_command(stage_command).exit_code == 0
    receive(export_files("branch", 2))

    file = each("data/rows.csv", "manifest.json")
    (staged, _) = run_paused(
      stage_command,
      last_operation: 250,
      () => write_file("in/branch/2/{file}", "something else"),
    )

    active = if staged.exit_code == 0 { "set-000002" } else { "set-000001" }
    expect run_command("verify site").stdout.ends_with("{active} is intact.\n")
  })
}

test "whatever fails in the first run, there's a whole set or none" with scenarios {
  set_time_limit(300s)
  with_tool(export_files("branch", 1) + empty_site(), () => {
    check_all_or_nothing(stage_command, reads: ["verify site"])
  })
}

test "whatever fails, the active set is whole, and is the previous one or the new one"
    with scenarios {
  set_time_limit(300s)
  with_update_due(() => check_all_or_nothing(stage_command, reads: ["verify site"]))
}
