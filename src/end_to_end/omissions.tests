// What an export's folder holds besides the files that its manifest lists.
import io
import server/scenarios { main_host, read_file, run_command, write_file }
import ../fixtures { empty_site, export_files }
import ./machine { add, files_in, set_mode, stage_command, with_tool }
import ./sites { first_copies, with_update_due }

test "a file that its manifest doesn't list is left out, with a warning" with scenarios {
  with_update_due(() => {
    write_file("in/branch/9/data/extra.csv", "")
    staged = run_command(stage_command)
    expect staged.stderr
      == "standby: branch/9/data/extra.csv is left out, because its manifest doesn't list it\n"
    expect staged.exit_code == 0 and files_in("site/set-000002").size == 7
  })
}

fn empty_folder_line(path: Str) -> Text {
  "standby: {path} is left out, because it's an empty folder\n"
}

test "an empty folder is left out, with a warning" with scenarios {
  with_update_due(() => {
    add("in/branch/9/pg_tblspc", :empty_folder)
    staged = run_command(stage_command)
    expect staged.stderr == empty_folder_line("branch/9/pg_tblspc")
    expect staged.exit_code == 0
    expect main_host().run_function(() => io.list_names("site/set-000002/exports/branch/9"))
      == ["data", "manifest.json"]
  })
}

// The first has a listed file, and the second sorts between it and what's inside it.
table FolderName | text: Str {
  listed         | "data"
  similar        | "data-old"
  hidden         | ".cache"
}

type Nesting = List<FolderName> where 1 <= it.size <= 3
data Extra { folders: Nesting, has_file: Bool }
type Extras = List<Extra> where it.size <= 4

fn paths_in(folder: Str) -> List<Text> {
  main_host().run_function(
    () => io.Folder.open_to_read(".").walk(folder, _ => true).map(entry => entry.name)
  )
}

test "whatever a copy lacks is named in a warning, unless something inside it is" (extras: Extras)
    with scenarios {
  with_tool(export_files("branch", 1) + export_files("branch", 2) + empty_site(), () => {
    for extra in extras {
      for export in [1, 2] {
        path = "in/branch/{export}/{extra.folders.map(folder => folder.text).join("/")}"
        add(path, :empty_folder)
        if extra.has_file { write_file("{path}/extra.csv", "") }
      }
    }

    ended = [run_command("preview in"), run_command(stage_command)]
    (originals, copies) = (paths_in("in/branch/2"), paths_in("{first_copies}/branch/2"))
    var warnings = ""
    for path in originals {
      if copies.has(path) or originals.any(other => other.starts_with("{path}/")) { continue }
      warnings += if path.ends_with(".csv") {
        "standby: branch/2/{path} is left out, because its manifest doesn't list it\n"
      } else {
        empty_folder_line("branch/2/{path}")
      }
    }

    expect copies == ["data", "data/rows.csv", "manifest.json"]
    for run in ended { expect run.stderr == warnings and run.exit_code == 0 }
  })
}

test "an unlisted folder that can't be read is left out, with a warning" with scenarios {
  with_update_due(() => {
    write_file("in/branch/9/scratch/notes.txt", "")
    unsearched = each("branch/9/scratch", "branch/9")
    if unsearched == "branch/9" {
      // It can't even be looked at, so the folder that it's in can't be listed.
      main_host().edit_disk(disk => { disk.denied = ["in/branch/9/scratch"] })
    } else {
      set_mode("in/branch/9/scratch", 0)
    }

    staged = run_command(stage_command)
    expect staged.stderr
      == "standby: couldn't look for unlisted files in {unsearched}: access is denied\n"
    expect staged.exit_code == 0 and files_in("site/set-000002").size == 7
  })
}

test "nothing has to be readable but the manifests and the chosen files" with scenarios {
  unneeded: List<Text> = [
    "in/notes.txt",
    "in/.trash/a",
    "in/branch/log",
    "in/branch/7/data/rows.csv",
    "in/branch/9/extra.csv",
    "in/branch/9/data/scratch/a",
    "in/branch/10/data/rows.csv",
  ]
  folders: List<Text> = [
    "in/.trash", "in/branch/7/data", "in/branch/9/data/scratch", "in/branch/10/data",
  ]
  with_update_due(() => {
    for path in unneeded { write_file(path, "") }
    set_mode(each(unneeded + folders), 0)
    expect run_command(stage_command).exit_code == 0
    expect read_file("site/set-000002/exports/branch/9/data/rows.csv") == "branch up to 9"
  })
}
