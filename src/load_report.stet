// The sections that `--loads` adds to the report.
import unicode
import ./capacity { Assessment }
import ./input { Amount }
import ./report { indented }
import ./situation { Situation }

pub fn sections(found: Assessment, capacities: Map<Text, Amount>) -> Text {
  var sections: List<Text> = [loads_section(found, capacities)]
  if not found.unanswered.is_empty() { sections.push(unanswered_section(found)) }
  sections.push(overloads_section(found, capacities))
  sections.join("\n")
}

fn loads_section(found: Assessment, capacities: Map<Text, Amount>) -> Text {
  var cells: List<List<Text>> = [
    ["site", "capacity", "old normal", "new normal", "old peak", "new peak", "when"],
  ]
  for at, site in capacities.keys() {
    row = found.sites[at]
    cells.push([
      site,
      "{capacities[site]}",
      "{row.normal.before.rounded_up()}",
      "{row.normal.after.rounded_up()}",
      "{row.peak.before.rounded_up()}",
      "{row.peak.after.rounded_up()}",
      situation_name(row.situation),
    ])
  }

  "Site loads\n"
    + indented("  ", unicode.format_table(cells, [:left, :right, :right, :right, :right, :right]))
}

fn unanswered_section(found: Assessment) -> Text {
  cells: List<List<Text>> =
    found.unanswered.map(row => [situation_name(:outage(row.lost_site)), "{row.traffic}"])
  "Traffic with no answer in either model\n"
    + indented("  ", unicode.format_table(cells, [:left, :right]))
}

fn overloads_section(found: Assessment, capacities: Map<Text, Amount>) -> Text {
  last_line = "  {verdict(found.harmful_count())}\n"
  if found.overloads.is_empty() { return "Overloads\n{last_line}" }

  var cells: List<List<Text>> = [
    ["when", "site", "capacity", "old", "new", "change", "most added by"],
  ]
  for row in found.overloads {
    cells.push([
      situation_name(row.situation),
      row.site,
      "{capacities[row.site]}",
      "{row.load.before.rounded_up()}",
      "{row.load.after.rounded_up()}",
      row.effect.label,
      row.most_added_by else "-",
    ])
  }

  "Overloads\n"
    + indented("  ", unicode.format_table(cells, [:left, :left, :right, :right, :right]))
    + last_line
}

fn verdict(harmful_count: Size) -> Text {
  match harmful_count {
    0 => "The new records add no overload."
    1 => "The new records add or worsen 1 overload."
    else => "The new records add or worsen {harmful_count} overloads."
  }
}

fn situation_name(situation: Situation) -> Text {
  if situation is :outage(site) { "{site} down" } else { "normally" }
}
