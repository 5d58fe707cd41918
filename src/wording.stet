// Words the picker's choice, and the stored sets, for a person.
import printf
import unicode
import zone { Zone }
import ./listing { Listing }
import ./picker { ExportSet, Pick, StepBack }

pub fn preview(picked: Pick, arriving: [Text], local: Zone) -> Text {
  claim if picked.outcome is :chosen(set) { result.ends_with(tabulate(set, local)) }

  conclusion = match picked.outcome {
    :chosen(set) => "Chosen set:\n{tabulate(set, local)}"
    :ran_out(system) if picked.steps.is_empty() => line("No export from {system} has arrived.")
    :ran_out(system) => line("There is no older export from {system}.")
  }

  section("Still arriving (no manifest yet):", arriving)
    + section("Steps back:", picked.steps.map(explain))
    + conclusion
}

fn explain(step: StepBack) -> Text {
  shortfall = match step.available {
    some(theirs) => "{step.partner}/{theirs.name} ends at {theirs.sequence}"
    none => "there are no exports from {step.partner}"
  }

  "{step.system}/{step.rejected.name} had read {step.partner} up to {step.needed}, but {shortfall}."
}

pub fn tabulate(set: ExportSet, local: Zone) -> Text {
  var rows: List<List<Text>> = [["SYSTEM", "EXPORT", "SEQUENCE", "EXPORTED AT"]]
  for system, export in set {
    rows.push([system, export.name, "{export.sequence}", format_time(export.exported_at, local)])
  }

  formatted = unicode.format_table(rows, [:left, :left, :right])
  formatted.lines().map(row => line("  {row}")).join("")
}

pub fn list(found: Listing, local: Zone) -> Text {
  if found.sets.is_empty() { return line("There are no sets.") }

  var lines = ""
  for name, condition in found.sets {
    mark = if found.active.name() == name { "*" } else { " " }
    verdict = match condition {
      :intact(oldest) => "intact   oldest export {format_time(oldest, local)}"
      :not_intact(_) => "damaged"
    }

    lines += line("{mark} {name}  {verdict}")
  }

  lines
}

fn format_time(time: Moment, local: Zone) -> Text { local.format("%Y-%m-%d %H:%M %z", time) }

fn section(heading: Str, items: [Text]) -> Text {
  if items.is_empty() { return "" }
  line(heading) + items.map(item => line("  {item}")).join("") + "\n"
}

// Names come from other systems, so they may hold anything.
fn line(text: Str) -> Text { "{printf.replace_control_chars(text)}\n" }
