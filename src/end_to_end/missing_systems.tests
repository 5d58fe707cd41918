// Exports that had read from a system with no folder.
import server/scenarios { CommandResult, run_command }
import ../fixtures { Files, empty_site, export_files }
import ./machine { receive, stage_command, with_tool }
import ./messages { held_back_line }
import ./sites { night_site }

// Branch's newest export had read these, and its older one nothing. Staffing's ends at 10.
fn branch_reading(read: List<(Text, Int)>) -> Files {
  export_files("branch", 1) + export_files("branch", 2, read) + export_files("staffing", 10)
}

const older_branch_table = """
    SYSTEM    EXPORT  SEQUENCE  EXPORTED AT
    branch    1              1  2027-01-07 00:01 +0000
    staffing  10            10  2027-01-07 00:10 +0000

  """

fn missing_line(export: Str, partner: Str) -> Text {
  "standby: {export} relies on {partner}, which has no folder\n"
}

test "a misspelled partner fails the run, though the best set becomes active" with scenarios {
  previewed = "Steps back:\n"
    + "  branch/2 had read Staffing up to 5, but there are no exports from Staffing.\n\n"
    + "Chosen set:\n{older_branch_table}"
  with_tool(branch_reading([("Staffing", 5)]) + empty_site(), () => {
    for how in ["was copied and verified", "already holds this set, was verified"] {
      expect run_command(stage_command) == CommandResult {
        exit_code: 1,
        stdout: "{previewed}\nset-000001 {how}, and is active.\n",
        stderr: missing_line("branch/2", "Staffing") + held_back_line,
      }

      expect run_command("verify site")
        == CommandResult { stdout: "Active set:\n{older_branch_table}\nset-000001 is intact.\n" }
    }
  })
}

test "a missing system counts whatever reason the step gives, if anything was read from it"
    with scenarios {
  stdout = "Steps back:\n"
    + "  branch/2 had read staffing up to 11, but staffing/10 ends at 10.\n\n"
    + "Chosen set:\n{older_branch_table}"
  (needed, exit_code, stderr): (Int, u8, Text) =
    each((3, 1, missing_line("branch/2", "treasury") + held_back_line), (0, 0, ""))
  with_tool(branch_reading([("staffing", 11), ("treasury", needed)]), () => {
    expect run_command("preview in") == CommandResult { exit_code, stdout, stderr }
  })
}

test "an export that's older than the chosen one may rely on a missing system" with scenarios {
  with_tool(branch_reading([("Staffing", 5)]) + empty_site(), () => {
    receive(export_files("branch", 3, [("staffing", 5)]))
    expect run_command(stage_command) == CommandResult {
      stdout: """
        Chosen set:
          SYSTEM    EXPORT  SEQUENCE  EXPORTED AT
          branch    3              3  2027-01-07 00:03 +0000
          staffing  10            10  2027-01-07 00:10 +0000

        set-000001 was copied and verified, and is active.

        """,
    }
  })
}

test "each missing system is named once, even if stage fails for another reason" with scenarios {
  named = missing_line("staffing/11", "loans") + missing_line("branch/2", "treasury")
  with_tool(branch_reading([("loans", 1), ("treasury", 1)]) + night_site(), () => {
    receive(export_files("staffing", 11, [("loans", 2)]))
    expect run_command("preview in").stderr == named + held_back_line
    expect run_command(stage_command).stderr
      .starts_with("{named}standby: the active set has a newer export from branch;")
  })
}
