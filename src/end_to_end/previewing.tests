// What `preview` prints about its choice, and about exports that it can't use.
import server/scenarios { CommandResult, run_command, write_file }
import ../fixtures { dated, export_files }
import ./machine { with_tool }
import ./messages { held_back_line }
import ./sites { morning, morning_preview, night_export, night_table }

test "the preview explains each step back" with scenarios {
  with_tool(morning(), () => {
    expect run_command("preview in") == CommandResult { stdout: morning_preview }
  })
}

test "steps go back and forth between two systems, past an export that's arriving" with scenarios {
  received = [
    dated("branch", day: 1, hour: 2, sequence: 1, read: [("staffing", 10)]),
    dated("branch", day: 2, hour: 2, sequence: 2, read: [("staffing", 30)]),
    dated("branch", day: 3, hour: 2, sequence: 3, read: [("staffing", 40)]),
    dated("staffing", day: 1, hour: 1, sequence: 10),
    dated("staffing", day: 2, hour: 1, sequence: 20, read: [("branch", 1)]),
    dated("staffing", day: 3, hour: 1, sequence: 30, read: [("branch", 3)]),
  ]
  with_tool(received.flat_map(export => export.files()), () => {
    write_file("in/staffing/0104-0100/rows.csv", "staffing up")
    write_file("in/branch/0101-0200/extra.csv", "x\n")
    expect run_command("preview in") == CommandResult {
      stdout: """
        Still arriving (no manifest yet):
          staffing/0104-0100

        Steps back:
          branch/0103-0200 had read staffing up to 40, but staffing/0103-0100 ends at 30.
          staffing/0103-0100 had read branch up to 3, but branch/0102-0200 ends at 2.
          branch/0102-0200 had read staffing up to 30, but staffing/0102-0100 ends at 20.

        Chosen set:
          SYSTEM    EXPORT     SEQUENCE  EXPORTED AT
          branch    0101-0200         1  2025-01-01 02:00 +0000
          staffing  0102-0100        20  2025-01-02 01:00 +0000

        """,
      stderr: "standby: branch/0101-0200/extra.csv is left out, "
        + "because its manifest doesn't list it\n",
    }
  })
}

test "the preview explains why there's no consistent set" with scenarios {
  with_tool(export_files("documents", 1, [("staffing", 3)]), () => {
    expect run_command("preview in") == CommandResult {
      exit_code: 1,
      stdout: """
        Steps back:
          documents/1 had read staffing up to 3, but there are no exports from staffing.

        There is no older export from documents.

        """,
      stderr: "standby: the exports have no consistent set\n",
    }

    write_file("in/staffing/3/data/rows.csv", "")
    expect run_command("preview in").stdout
      == "Still arriving (no manifest yet):\n  staffing/3\n\nNo export from staffing has arrived.\n"
  })
}

test "lost+found is neither a system nor an export that's arriving" with scenarios {
  with_tool(night_export().files(), () => {
    write_file("in/lost+found/1234/manifest.json", "\{")
    write_file("in/branch/lost+found/77", "x")
    expect run_command("preview in") == CommandResult { stdout: "Chosen set:\n{night_table}" }
  })
}

test "a name can't send control characters to the terminal" with scenarios {
  with_tool(export_files("a\u{1b}", 1) + export_files("a\u{1b}", 2, [("b\u{1b}", 1)]), () => {
    previewed = run_command("preview in")
    expect previewed.exit_code == 1 and previewed.stderr.ends_with(held_back_line)
    expect not (previewed.stdout + previewed.stderr).contains("\u{1b}")
  })
}

test "mistakes are reported" with scenarios {
  with_tool([("in/branch/1/manifest.json", `{"sequence":-1}`)], () => {
    expect run_command("preview in") == CommandResult {
      exit_code: 1,
      stderr: "standby: \"in/branch/1/manifest.json\": \"sequence\": must be at least 0\n",
    }

    expect run_command("preview x")
      == CommandResult { exit_code: 1, stderr: "standby: \"x\": no such file or folder\n" }
    expect run_command("preview").exit_code == 2
  })
}
