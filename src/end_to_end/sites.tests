// The exports and standby folders that several subjects start from, and ways to spoil them.
import server/scenarios { CommandResult, remove_file, run_command, write_file }
import ../fixtures { Files, Sample, dated, empty_site, export_files, set_files, stored_set }
import ./machine { receive, stage_command, with_tool }

// The newest staffing export is ahead of the branches, and the newest documents rely on it.
pub fn morning() -> Files {
  export_files("branch", 7)
    + export_files("staffing", 40, [("branch", 7)])
    + export_files("staffing", 47, [("branch", 9)])
    + export_files("documents", 110, [("staffing", 40)])
    + export_files("documents", 120, [("staffing", 45), ("branch", 7)])
}

pub const morning_preview = """
  Steps back:
    staffing/47 had read branch up to 9, but branch/7 ends at 7.
    documents/120 had read staffing up to 45, but staffing/40 ends at 40.

  Chosen set:
    SYSTEM     EXPORT  SEQUENCE  EXPORTED AT
    branch     7              7  2027-01-07 00:07 +0000
    documents  110          110  2027-01-07 01:50 +0000
    staffing   40            40  2027-01-07 00:40 +0000

  """

// The morning's set is active, and a branch export has since come in that lets all three advance.
pub fn with_update_due(scene: fn()) {
  with_tool(morning() + empty_site(), () => {
    expect run_command(stage_command) == CommandResult {
      stdout: "{morning_preview}\nset-000001 was copied and verified, and is active.\n",
    }

    receive(export_files("branch", 9))
    scene()
  })
}

// A site whose only set is active, and has just this export.
pub fn site_with(export: Sample) -> Files {
  set_files("set-000001", [export]) + [("site/ACTIVE", "set-000001\n")]
}

pub const first_copies = "site/set-000001/exports"

pub fn night_export() -> Sample { dated("branch", day: 5, hour: 2, sequence: 7) }

pub fn night_site() -> Files { site_with(night_export()) }

pub const night_table = """
    SYSTEM  EXPORT     SEQUENCE  EXPORTED AT
    branch  0105-0200         7  2025-01-05 02:00 +0000

  """

pub fn numbered(number: Int) -> Text { "set-00000{number}" }

pub fn branch_rows(number: Int, day: Int) -> Text {
  "site/{numbered(number)}/exports/branch/010{day}-0200/rows.csv"
}

// Three intact sets, of which the last is active.
pub fn three_days() -> Files {
  [1, 2, 3].flat_map(day => stored_set("set-00000{day}", day)) + [("site/ACTIVE", "set-000003\n")]
}

// The third set is active, and the two above it are damaged.
pub fn damaged_at_top() -> Files {
  three_days() + [("site/set-000004", "a file"), ("site/set-000005/exports/extra.csv", "")]
}

// Five days' sets. The third has an added file, and the fifth, which is active, a garbled one.
pub fn five_days() -> Files {
  stored_set("set-000001", 1)
    + stored_set("set-000002", 2, staffing_hour: 1)
    + stored_set("set-000003", 3)
    + stored_set("set-000004", 4)
    + stored_set("set-000005", 5)
    + [
      (added_file, "extra\n"),
      (garbled_file, "garbled\n"),
      ("site/ACTIVE", "set-000005\n"),
      ("site/notes.txt", "Recovery drill in March\n"),
    ]
}

pub const added_file = "site/set-000003/exports/branch/0103-0200/rows2.csv"
pub const garbled_file = "site/set-000005/exports/staffing/0105-0300/rows.csv"
pub const fall_back = "activate site --set set-000004 --allow-older"

pub fn damage(number: Int) { write_file("site/{numbered(number)}/exports/extra.csv", "") }

pub type BadActive = missing | malformed | names_no_set

pub fn spoil_active(how: BadActive) {
  match how {
    :missing => remove_file("site/ACTIVE")
    :malformed => write_file("site/ACTIVE", "4\n")
    :names_no_set => write_file("site/ACTIVE", "set-000009\n")
  }
}
