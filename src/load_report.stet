// The sections that `--loads` adds to the report.
import unicode
import ./capacity { Assessment }
import ./input { Amount }
import ./report { indented }

pub fn sections(found: Assessment, capacities: Map<Text, Amount>) -> Text {
  var sections: List<Text> = [loads_section(found, capacities)]
  if not found.unanswered.is_empty() { sections.push(unanswered_section(found)) }
  sections.join("\n")
}

fn loads_section(found: Assessment, capacities: Map<Text, Amount>) -> Text {
  var cells: List<List<Text>> = [
    ["site", "capacity", "old normal", "new normal", "old peak", "new peak", "when"],
  ]
  for at, site in capacities.keys() {
    row = found.sites[at]
    cells.push([
      site,
      "{capacities[site]}",
      "{row.normal.before.rounded_up()}",
      "{row.normal.after.rounded_up()}",
      "{row.peak.before.rounded_up()}",
      "{row.peak.after.rounded_up()}",
      situation_name(row.lost_site),
    ])
  }

  "Site loads\n"
    + indented("  ", unicode.format_table(cells, [:left, :right, :right, :right, :right, :right]))
}

fn unanswered_section(found: Assessment) -> Text {
  cells: List<List<Text>> =
    found.unanswered.map((site, amount) => [situation_name(site), "{amount}"])
  "Traffic with no answer in either model\n"
    + indented("  ", unicode.format_table(cells, [:left, :right]))
}

fn situation_name(lost_site: Text?) -> Text {
  if lost_site is some(site) { "{site} down" } else { "normally" }
}
