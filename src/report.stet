// What the operator reads before switching to the new records.
import unicode
import ./records { Record }
import ./weights { WeightedList }

pub fn records_section(converted: [Record]) -> Text {
  var rows: List<List<Text>> = [["regions", "primary", "backup"]]
  for record in converted {
    rows.push([
      record.regions.join(", "),
      list_text(record.lists.primary),
      list_text(record.lists.backup),
    ])
  }

  "Records\n" + unicode.format_table(rows, [])
}

fn list_text(list: WeightedList) -> Text {
  if list.weights.is_empty() { return "-" }
  list.entries().map(entry => "{entry.site}={entry.weight}").join(" ")
}
