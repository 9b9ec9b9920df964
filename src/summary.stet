// The figures in the report's table of single-site outages, and in its verdict.
import ./comparison { Change, Group, Outcome, outage_of }
import ./fraction { Fraction }
import ./ratio { Ratio }

// How the models differ for one group, with one site down. `group` is its position in the list.
pub data Row { lost_site: Text, group: Size, moved: Fraction, shift: Shift }

// A row keeps only the largest changes, since all of them would take far more memory.
pub type Shift = unanswered | unchanged | largest(loss: Change, gain: Change)

pub spec fn Row.is_true(self, groups: [Group]) -> Bool {
  @group < groups.size and groups[@group].is_measured_by(@moved, outage_of(@lost_site))
}

pub spec fn has_row(rows: [Row], lost_site: Str, group: Int) -> Bool {
  any row in rows { row.lost_site == lost_site and row.group == group }
}

// The most that moves for any group. With no `lost_site`, that's with every site healthy.
pub data Worst { lost_site: Text?, group: Size, moved: Fraction }

spec fn Worst.is_true(self, groups: [Group], sites: [Text]) -> Bool {
  @group < groups.size and match @lost_site {
    none => groups[@group].is_measured_by(@moved, Set())
    some(site) => sites.has(site) and groups[@group].is_measured_by(@moved, outage_of(site))
  }
}

pub data Summary { rows: List<Row>, worst: Worst? }

pub fn summarize(groups: [Group], sites: [Text]) -> Summary {
  claim result.rows == outage_rows(groups, sites)
  claim (result.worst is none) == every group in groups {
    group.has_same_shares(Set()) and every site in sites { group.has_same_shares(outage_of(site)) }
  }

  claim if result.worst is some(worst) {
    every group in groups { group.differs_by_at_most(worst.moved, Set()) }
  }

  claim if result.worst is some(worst) {
    worst.is_true(groups, sites)
      and (every row in result.rows { row.moved.value().is_at_most(worst.moved.value()) })
      and every site in sites {
        every group in groups { group.differs_by_at_most(worst.moved, outage_of(site)) }
      }
  }

  rows = outage_rows(groups, sites)
  normal = normal_moves(groups)
  worst = most_moved(rows, normal)

  // An outage that has no row moves just what moves normally.
  prove every site in sites {
    every at, group in groups {
      group.is_measured_by(normal[at], outage_of(site))
        or any row in rows { group.is_measured_by(row.moved, outage_of(site)) }
    }
  }

  proof if worst is some(found) {
    prove every site in sites {
      every group in groups { group.differs_by_at_most(found.moved, outage_of(site)) }
    } by {
      worst_bounds_group(found, group, rows, normal, outage_of(site))
    }
  }

  Summary { rows, worst }
}

proof fn worst_bounds_group(
  worst: Worst,
  group: Group,
  rows: [Row],
  normal: [Fraction],
  down: Set<Text>,
) {
  require every row in rows { is_within(row.moved, worst) }
  require every moved in normal { is_within(moved, worst) }
  require (any row in rows { group.is_measured_by(row.moved, down) })
    or any moved in normal { group.is_measured_by(moved, down) }
  claim group.differs_by_at_most(worst.moved, down)
}

fn normal_moves(groups: [Group]) -> List<Fraction> {
  claim result.size == groups.size
  claim every at, group in groups { group.is_measured_by(result[at], Set()) }

  var found = List<Fraction>()
  for group in groups { found.push(group.compare(Set()).moved) }
  found
}

// `normal` has what moves normally for each group. A tie goes to the first row, and otherwise to
// the first group. Returns none if nothing moves.
fn most_moved(rows: [Row], normal: [Fraction]) -> Worst? {
  claim if result is some(worst) { worst.moved.value().top > 0 and worst.is_among(rows, normal) }
  claim every row in rows { is_within(row.moved, result) }
  claim every moved in normal { is_within(moved, result) }

  var worst: Worst? = none
  for row in rows {
    if exceeds(row.moved, worst) {
      worst = Worst { lost_site: row.lost_site, group: row.group, moved: row.moved }
    }
  }

  for group, moved in normal {
    if exceeds(moved, worst) { worst = Worst { lost_site: none, group, moved } }
  }

  worst
}

fn exceeds(moved: Fraction, worst: Worst?) -> Bool {
  if worst is some(found) { found.moved.is_less_than(moved) } else { not moved.is_zero() }
}

spec fn is_within(moved: Fraction, worst: Worst?) -> Bool {
  moved.value().is_at_most(if worst is some(found) { found.moved.value() } else { Ratio.zero() })
}

spec fn Worst.is_among(self, rows: [Row], normal: [Fraction]) -> Bool {
  site = @lost_site else return @group < normal.size and identical(normal[@group], @moved)
  any row in rows {
    row.lost_site == site and row.group == @group and identical(row.moved, @moved)
  }
}

// Has a row for each site and each group that uses it normally, in the order of the sites.
pub fn outage_rows(groups: [Group], sites: [Text]) -> List<Row> {
  claim every row in result { sites.has(row.lost_site) and row.is_true(groups) }
  claim every site in sites {
    every at, group in groups {
      if group.is_affected_by(site) { has_row(result, site, at) }
    }
  }

  // A group that has no row for a site is served as it is normally, in both models.
  claim every site in sites {
    every at, group in groups {
      has_row(result, site, at) or group.is_served_normally(outage_of(site))
    }
  }

  var rows = List<Row>()
  for site in sites { rows.append(rows_for(site, groups)) }

  prove every site in sites {
    every group in groups {
      group.is_affected_by(site) or group.is_served_normally(outage_of(site))
    }
  } by {
    if not group.is_affected_by(site) {
      comparison.unaffected_group_is_served_normally(group, site)
    }
  }

  rows
}

fn rows_for(lost_site: Str, groups: [Group]) -> List<Row> {
  claim every row in result { row.lost_site == lost_site and row.is_true(groups) }

  claim every at, group in groups {
    if group.is_affected_by(lost_site) { has_row(result, lost_site, at) }
  }

  var rows = List<Row>()
  for at, group in groups {
    if group.is_affected_by(lost_site) { rows.push(row_for(lost_site, at, groups)) }
  }

  rows
}

fn row_for(lost_site: Str, group: Size, groups: [Group]) -> Row {
  require group < groups.size
  claim result.lost_site == lost_site and result.group == group and result.is_true(groups)

  outcome = groups[group].compare(outage_of(lost_site))
  Row { lost_site, group, moved: outcome.moved, shift: shift_in(outcome) }
}

fn shift_in(outcome: Outcome) -> Shift {
  claim (result is :unanswered) == outcome.changes.is_empty()
  claim if result is :unchanged { outcome.moved.value().top == 0 }
  claim if result is :largest(loss, gain) {
    outcome.changes.has(loss) and outcome.changes.has(gain)
  }

  if outcome.changes.is_empty() { return :unanswered }
  if outcome.moved.is_zero() { return :unchanged }
  :largest(
    loss: outcome.largest(change => change.loss()),
    gain: outcome.largest(change => change.gain()),
  )
}
