// The figures in the report's table of single-site outages, and in its verdict.
part lemmas/summarizing

import ./comparison { Change, Group, Outcome }
import ./fraction { Fraction }
import ./policy
import ./ratio { Ratio }
import ./situation { Situation }

// How the models differ for one group, with one site down. `group` is its position in the list.
pub data Row { lost_site: Text, group: Size, moved: Fraction, shift: Shift }

// A row keeps only the largest changes, since all of them would take far more memory.
pub type Shift = unanswered | unchanged | largest(loss: Change, gain: Change)

pub spec fn Row.is_true(self, groups: [Group]) -> Bool {
  @group < groups.size
    and groups[@group].is_measured_by(@moved, Situation.outage(@lost_site).sites_down())
}

pub spec fn has_row(rows: [Row], lost_site: Str, group: Int) -> Bool {
  any row in rows { row.lost_site == lost_site and row.group == group }
}

// The most that moves for any group in any situation.
pub data Worst { situation: Situation, group: Size, moved: Fraction }

spec fn Worst.is_true(self, groups: [Group], sites: [Text]) -> Bool {
  @situation.is_among(sites)
    and @group < groups.size
    and groups[@group].is_measured_by(@moved, @situation.sites_down())
}

pub data Summary { rows: List<Row>, worst: Worst? }

pub fn summarize(groups: [Group], sites: [Text]) -> Summary {
  claim result.rows == outage_rows(groups, sites)
  claim (result.worst is none) == every situation: Situation {
    every group in groups {
      if situation.is_among(sites) { group.has_same_shares(situation.sites_down()) }
    }
  }

  claim if result.worst is some(worst) {
    worst.is_true(groups, sites)
      and (every row in result.rows { row.moved.value().is_at_most(worst.moved.value()) })
      and every situation: Situation {
        every group in groups {
          if situation.is_among(sites) {
            group.differs_by_at_most(worst.moved, situation.sites_down())
          }
        }
      }
  }

  rows = outage_rows(groups, sites)
  normal = normal_moves(groups)
  worst = most_moved(rows, normal)

  // A situation that has no row moves just what moves normally.
  prove every situation: Situation {
    every at, group in groups {
      if situation.is_among(sites) {
        group.is_measured_by(normal[at], situation.sites_down())
          or any row in rows { group.is_measured_by(row.moved, situation.sites_down()) }
      }
    }
  }

  proof if worst is some(found) {
    prove every situation: Situation {
      every group in groups {
        if situation.is_among(sites) {
          group.differs_by_at_most(found.moved, situation.sites_down())
        }
      }
    } by {
      worst_bounds_group(found, group, rows, normal, situation.sites_down())
    }
  }

  Summary { rows, worst }
}

fn normal_moves(groups: [Group]) -> List<Fraction> {
  claim result.size == groups.size
  claim every at, group in groups { group.is_measured_by(result[at], Set()) }

  var found = List<Fraction>()
  for group in groups { found.push(group.compare(Set()).moved) }
  found
}

// `normal` has what moves normally for each group. A tie goes to the first row, and otherwise to
// the first group. Returns none if nothing moves.
fn most_moved(rows: [Row], normal: [Fraction]) -> Worst? {
  claim if result is some(worst) { worst.moved.value().top > 0 and worst.is_among(rows, normal) }
  claim every row in rows { is_within(row.moved, result) }
  claim every moved in normal { is_within(moved, result) }

  var worst: Worst? = none
  for row in rows {
    if exceeds(row.moved, worst) {
      worst = Worst { situation: :outage(row.lost_site), group: row.group, moved: row.moved }
    }
  }

  for group, moved in normal {
    if exceeds(moved, worst) { worst = Worst { situation: :normal, group, moved } }
  }

  worst
}

fn exceeds(moved: Fraction, worst: Worst?) -> Bool {
  if worst is some(found) { found.moved.is_less_than(moved) } else { not moved.is_zero() }
}

spec fn is_within(moved: Fraction, worst: Worst?) -> Bool {
  moved.value().is_at_most(if worst is some(found) { found.moved.value() } else { Ratio.zero() })
}

spec fn Worst.is_among(self, rows: [Row], normal: [Fraction]) -> Bool {
  :outage(site) = @situation else return @group < normal.size and identical(normal[@group], @moved)
  any row in rows {
    row.lost_site == site and row.group == @group and identical(row.moved, @moved)
  }
}

// Has a row for each site and each group that uses it normally, in the order of the sites.
pub fn outage_rows(groups: [Group], sites: [Text]) -> List<Row> {
  claim every row in result { sites.has(row.lost_site) and row.is_true(groups) }
  claim every site in sites {
    every at, group in groups {
      if group.needs_comparing_in(:outage(site)) { has_row(result, site, at) }
    }
  }

  // A group that has no row for a site is served as it is normally, in both models.
  claim every site in sites {
    every at, group in groups {
      has_row(result, site, at) or group.is_served_normally(Situation.outage(site).sites_down())
    }
  }

  var rows = List<Row>()
  for site in sites { rows.append(rows_for(site, groups)) }

  prove every site in sites {
    every group in groups {
      group.needs_comparing_in(:outage(site))
        or group.is_served_normally(Situation.outage(site).sites_down())
    }
  } by {
    if not group.needs_comparing_in(:outage(site)) {
      unaffected_group_is_served_normally(group, :outage(site))
    }
  }

  rows
}

fn rows_for(lost_site: Text, groups: [Group]) -> List<Row> {
  claim every row in result { row.lost_site == lost_site and row.is_true(groups) }
  claim every at, group in groups {
    if group.needs_comparing_in(:outage(lost_site)) { has_row(result, lost_site, at) }
  }

  situation = Situation.outage(lost_site)
  down = situation.sites_down()
  var rows = List<Row>()
  for at, group in groups {
    if not group.needs_comparing_in(situation) { continue }
    outcome = group.compare(down)
    rows.push(Row { lost_site, group: at, moved: outcome.moved, shift: shift_in(outcome) })
  }

  rows
}

fn shift_in(outcome: Outcome) -> Shift {
  claim (result is :unanswered) == outcome.changes.is_empty()
  claim if result is :unchanged { outcome.moved.value().top == 0 }
  claim if result is :largest(loss, gain) {
    outcome.changes.has(loss) and outcome.changes.has(gain)
  }

  if outcome.changes.is_empty() { return :unanswered }
  if outcome.moved.is_zero() { return :unchanged }
  :largest(
    loss: outcome.largest(change => change.loss()),
    gain: outcome.largest(change => change.gain()),
  )
}
