// Exports and stored sets that are dated ahead of the clock.
import time
import server/scenarios { CommandResult, main_host, run_command }
import ../fixtures { Sample, empty_site, named_export_files }
import ./machine { files_in, stage_command, with_tool }
import ./sites { night_export, night_site, site_with }

fn mistyped_export() -> Sample {
  exported_at = time.parse("2205-01-05T04:00:00Z") else panic("that's a time")
  Sample { system: "branch", name: "0105-0400", sequence: 9, exported_at }
}

test "an export that's dated in the future stops the run" with scenarios {
  with_tool(night_site() + night_export().files() + mistyped_export().files(), () => {
    before = files_in("site")
    refused = run_command(each("preview in", stage_command, "stage in --to site --allow-older"))
    expect refused.exit_code == 1 and refused.stdout == "" and files_in("site") == before
    expect refused.stderr.starts_with(
      "standby: \"in/branch/0105-0400/manifest.json\": its time, 2205-01-05T04:00:00.000Z, "
        + "is more than 24 hours in the future; this machine's clock says 2027-03-01T09:00:"
    )
  })
}

test "a stored set that's dated in the future is still intact, and compared with" with scenarios {
  with_tool(site_with(mistyped_export()) + night_export().files(), () => {
    expect run_command("verify site") == CommandResult {
      stdout: """
        Active set:
          SYSTEM  EXPORT     SEQUENCE  EXPORTED AT
          branch  0105-0400         9  2205-01-05 04:00 +0000

        set-000001 is intact.

        """,
    }

    expect run_command(stage_command).stderr
      .starts_with("standby: the active set has a newer export from branch;")
    expect run_command("{stage_command} --allow-older").exit_code == 0
  })
}

type Minute = Int where 0 <= it <= 4 * 24 * 60

test "whatever the clock says, only an export that's over a day ahead is refused" (
  exported: Minute,
  clock: Minute,
  allow_older: Bool,
) with scenarios {
  with_tool(named_export_files("branch", "a", 1, exported) + empty_site(), () => {
    before = files_in("site")
    now = main_host().run_function(() => Clock.now())
    scenarios.move_clock(fixtures.time_of(clock) - now)
    staged = run_command(stage_command + if allow_older { " --allow-older" } else { "" })
    if exported - clock > 24 * 60 {
      expect staged.exit_code == 1 and staged.stderr.contains("future")
      expect files_in("site") == before
    } else {
      expect staged.exit_code == 0
      scenarios.move_clock(scenarios.day * -3650)
      expect run_command("verify site").exit_code == 0
    }
  })
}
