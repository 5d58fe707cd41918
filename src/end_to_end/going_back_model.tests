// Compares many runs of `stage` to one site with a model of when it needs --allow-older.
import server/scenarios { read_file, remove_file, run_command }
import ../fixtures { Files, empty_site, named_export_files }
import ./machine { files_in, receive_under, with_tool }

// There are few values, so that exports often tie.
type Small = Int where 1 <= it <= 2
data Offer { sequence: Small, minute: Small, name: Small }
data Run { branch: Offer, staffing: Offer?, allow_older: Bool, loses_active_first: Bool }
type Runs = List<Run> where it.size <= 6

fn Run.files(self) -> Files {
  [("branch", some(@branch)), ("staffing", @staffing)].flat_map(((system, offered)) => {
    offer = offered else return Files()
    named_export_files(system, "{offer.name}", offer.sequence, offer.minute)
  })
}

fn goes_back(held: Offer?, offered: Offer?) -> Bool {
  before = held else return false
  now = offered else return true
  now.sequence < before.sequence
    or now.minute < before.minute
    or (now.sequence == before.sequence and now.minute == before.minute and now.name < before.name)
}

test "over many runs, the site goes back only on request, and keeps every set" (runs: Runs)
    with scenarios {
  with_tool(empty_site(), () => {
    var held: Run? = none
    for at, run in runs {
      if run.loses_active_first and read_file("site/ACTIVE") is not none {
        remove_file("site/ACTIVE")
      }

      receive_under("{at}", run.files())
      before = files_in("site")

      staged =
        run_command("stage {at}/in --to site" + if run.allow_older { " --allow-older" } else { "" })
      after = files_in("site")
      is_setback = goes_back(held?.branch, run.branch) or goes_back(held?.staffing, run.staffing)
      if is_setback and not run.allow_older {
        expect staged.exit_code == 1 and after == before
        continue
      }

      expect staged.exit_code == 0
      expect before.all((path, bytes) => path == "site/ACTIVE" or after.get(path) == bytes)
      active = read_file("site/ACTIVE") else panic("a set was staged")
      copies = "site/{active.trim()}/exports"
      expect files_in(copies)
        == Map.of(run.files(), ((path, text)) => (copies + path.trim_prefix("in"), copy text.bytes))
      held = run
    }
  })
}
