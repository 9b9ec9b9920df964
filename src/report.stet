// What the operator reads before switching to the new records.
import unicode
import ./comparison { Group, Outcome }
import ./fraction { Fraction }
import ./input { Network }
import ./records { Record }
import ./situation { Situation }
import ./summary { Row, Shift, Worst }
import ./weights { WeightedList }

// `details` adds a section for each outage, with every site's shares.
pub fn report(
  network: Network,
  converted: [Record],
  details: Bool,
  count_before_merging: Size? = none,
) -> Text {
  proved require every record in converted { record.is_converted_from(network.policy) }

  groups = comparison.groups(network.policy, converted)
  var sections: List<Text> = [
    records_section(converted, count_before_merging),
    shares_section(groups, :normal),
  ]

  if details {
    for site in network.sites { sections.push(shares_section(groups, :outage(site))) }
  }

  sections.push(outage_summary(groups, network.sites))
  if backup_section(groups) is some(section) { sections.push(section) }
  if dropped_section(groups) is some(section) { sections.push(section) }
  sections.join("\n")
}

fn records_section(converted: [Record], count_before_merging: Size?) -> Text {
  var text = "Records\n"
  for record in converted {
    text.add("  {record.regions.join(", ")}\n")
    text.add("    primary  {list_text(record.lists.primary)}\n")
    text.add("    backup   {list_text(record.lists.backup)}\n")
  }

  if count_before_merging is some(count) {
    text.add("  Records before merging: {count}. After: {converted.size}.\n")
  }

  text
}

fn list_text(list: WeightedList) -> Text {
  if list.weights.is_empty() { return "(empty)" }
  list.entries().map(entry => "{entry.site}={entry.weight}").join(" ")
}

const not_used = "no region uses it normally"
const no_answer = "no answer in either model"

fn shares_section(groups: [Group], situation: Situation) -> Text {
  down = situation.sites_down()
  var text = ""
  for group in groups {
    if not group.needs_comparing_in(situation) { continue }
    text.add(shares_block(group, group.compare(down)))
  }

  title = if situation is :outage(site) { "With {site} down" } else { "Normal conditions" }
  "{title} (old -> new)\n" + if text.is_empty() { "  {not_used}\n" } else { text }
}

fn shares_block(group: Group, outcome: Outcome) -> Text {
  regions = group.regions.join(", ")
  if outcome.changes.is_empty() { return "  {regions}: {no_answer}\n" }

  var rows = List<List<Text>>()
  for change in outcome.changes {
    rows.push([change.site, percent(change.before), "->", percent(change.after)])
  }

  "  {regions}: {percent(outcome.moved)} moves\n"
    + indented("    ", unicode.format_table(rows, [:left, :right, :left, :right]))
}

fn outage_summary(groups: [Group], sites: Set<Text>) -> Text {
  found = summary.summarize(groups, sites.keys())
  "Single-site outages (a region that isn't named is served as it is normally)\n"
    + indented("  ", outage_table(sites, groups, found.rows))
    + "  {verdict(groups, found.worst)}\n"
}

const models_agree = "The models agree in every outage listed."

fn verdict(groups: [Group], worst: Worst?) -> Text {
  claim (result == models_agree) == (worst is none)

  found = worst else return models_agree
  when = if found.situation is :outage(site) { "{site} down" } else { "every site healthy" }
  "At worst, {percent(found.moved)} moves, for {short_name(groups[found.group])} with {when}."
}

fn outage_table(sites: Set<Text>, groups: [Group], rows: [Row]) -> Text {
  var cells: List<List<Text>> = [["down", "regions", "moves", "largest changes (old -> new)"]]
  var by_site = Map<Text, List<List<Text>>>()
  for row in rows {
    by_site.get_or_insert(row.lost_site, []).push([
      row.lost_site,
      short_name(groups[row.group]),
      percent(row.moved),
      shift_text(row.shift),
    ])
  }

  for site in sites {
    cells.append(by_site.swap_remove(site) else [[site, "-", "-", not_used]])
  }

  unicode.format_table(cells, [:left, :left, :right])
}

fn backup_section(groups: [Group]) -> Text? {
  var text = ""
  for group in groups {
    outcome = group.backup_difference() else continue
    text.add(shares_block(group, outcome))
  }

  if text.is_empty() { return none }
  "Backup lists that differ (with every primary site down, old -> new)\n{text}"
}

fn dropped_section(groups: [Group]) -> Text? {
  var text = ""
  for group in groups {
    dropped = group.dropped_sites()
    if not dropped.is_empty() { text.add("  {short_name(group)}: {dropped.join(" ")}\n") }
  }

  if text.is_empty() { return none }
  "Standbys left out (the old policy used them only with several sites down)\n{text}"
}

// The section on normal conditions lists each group in full.
fn short_name(group: Group) -> Text {
  if group.regions.size <= 3 { return group.regions.join(", ") }
  "{group.regions[0]} and {group.regions.size - 1} more"
}

fn shift_text(shift: Shift) -> Text {
  match shift {
    :unanswered => no_answer
    :unchanged => "none"
    :largest(loss, gain) => [loss, gain]
      .map(change => "{change.site} {percent(change.before)} -> {percent(change.after)}")
      .join(", ")
  }
}

// Only nothing is shown as 0%, and only everything as 100%.
fn percent(portion: Fraction) -> Text {
  claim (result == "0%") == (portion.value().top == 0)

  if portion.is_zero() { return "0%" }
  if not portion.is_less_than(Fraction.whole(1)) { return "100%" }
  match portion.rounded_to_scale(10_000) {
    0 => "<0.01%"
    10_000 => ">99.99%"
    hundredths => "{hundredths / 100}.{(hundredths % 100).zero_pad(2)}%"
  }
}

pub fn indented(indent: Str, text: Str) -> Text {
  text.lines().map(line => "{indent}{line}\n").join("")
}
