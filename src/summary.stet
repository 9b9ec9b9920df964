// The figures in the report's table of single-site outages.
import ./comparison { Change, Group, Outcome, outage_of }
import ./fraction { Fraction }
import ./policy { Policy }

// How the models differ for one group, with one site down. `group` is its position in the list.
pub data Row { lost_site: Text, group: Size, moved: Fraction, shift: Shift }

// A row keeps only the largest changes, since all of them would take far more memory.
pub type Shift = unanswered | unchanged | largest(loss: Change, gain: Change)

pub spec fn Row.is_true(self, old_policy: Policy, groups: [Group]) -> Bool {
  @group < groups.size and groups[@group].is_measured_by(@moved, old_policy, outage_of(@lost_site))
}

pub spec fn has_row(rows: [Row], lost_site: Str, group: Int) -> Bool {
  any row in rows { row.lost_site == lost_site and row.group == group }
}

pub data Summary { rows: List<Row>, worst: Row? }

// `worst` is the outage that moves the most. It may be one that has no row, since a group whose
// shares differ normally still differs when a site that it doesn't use is down.
pub fn summarize(old_policy: Policy, groups: [Group], sites: [Text]) -> Summary {
  proved require every group in groups { group.is_converted_from(old_policy) }
  claim result.rows == outage_rows(old_policy, groups, sites)
  claim (result.worst is none) == every group in groups {
    group.has_same_shares(old_policy, Set())
      and every site in sites { group.has_same_shares(old_policy, outage_of(site)) }
  }

  claim if result.worst is some(worst) {
    every group in groups { group.differs_by_at_most(worst.moved, old_policy, Set()) }
  }

  claim if result.worst is some(worst) {
    sites.has(worst.lost_site)
      and worst.is_true(old_policy, groups)
      and (every row in result.rows { row.moved.value().is_at_most(worst.moved.value()) })
      and every site in sites {
        every group in groups {
          group.differs_by_at_most(worst.moved, old_policy, outage_of(site))
        }
      }
  }

  rows = outage_rows(old_policy, groups, sites)
  idle = idle_rows(old_policy, groups, sites)
  spec candidates = rows + idle

  // So every outage of every group has a candidate that measures it.
  prove every site in sites {
    every group in groups {
      any row in candidates { group.is_measured_by(row.moved, old_policy, outage_of(site)) }
    }
  }

  worst = most_moved_in_either(rows, idle)
  proof if worst is some(found) {
    prove every site in sites {
      every group in groups {
        group.differs_by_at_most(found.moved, old_policy, outage_of(site))
      }
    } by {
      prove every row in candidates {
        if group.differs_by_at_most(row.moved, old_policy, outage_of(site)) {
          group.differs_by_at_most(found.moved, old_policy, outage_of(site))
        }
      } by {
        comparison.larger_bound_holds(group, row.moved, found.moved, old_policy, outage_of(site))
      }
    }
  }

  Summary { rows, worst }
}

// Joining the two lists would copy every row.
fn most_moved_in_either(first: [Row], second: [Row]) -> Row? {
  claim is_most_moved(result, first + second)

  a = most_moved(first) else return most_moved(second)
  b = most_moved(second) else return a
  if a.moved.is_less_than(b.moved) { b } else { a }
}

spec fn is_most_moved(found: Row?, rows: [Row]) -> Bool {
  worst = found else return every row in rows { row.moved.value().top == 0 }
  (any row in rows { identical(row, worst) })
    and worst.moved.value().top > 0
    and every row in rows { row.moved.value().is_at_most(worst.moved.value()) }
}

// A tie goes to the first. Returns none if nothing moves.
fn most_moved(rows: [Row]) -> Row? {
  claim is_most_moved(result, rows)

  if rows.is_empty() { return none }
  var worst = 0
  for at, row in rows {
    if rows[worst].moved.is_less_than(row.moved) { worst = at }
  }

  if rows[worst].moved.is_zero() { none } else { rows[worst] }
}

// For each group, the first site that it doesn't use normally stands for all such sites.
fn idle_rows(old_policy: Policy, groups: [Group], sites: [Text]) -> List<Row> {
  proved require every group in groups { group.is_converted_from(old_policy) }
  claim every row in result { sites.has(row.lost_site) and row.is_true(old_policy, groups) }
  claim every group in groups { has_idle_outages(result, group, old_policy, sites) }

  var rows = List<Row>()
  for at, group in groups {
    idle = sites.first_where(site => not group.is_affected_by(site)) else continue
    row = row_for(idle, at, old_policy, groups)
    prove every site in sites {
      group.is_affected_by(site) or group.is_measured_by(row.moved, old_policy, outage_of(site))
    } by {
      if not group.is_affected_by(site) {
        comparison.unaffected_group_is_served_normally(group, old_policy, idle)
        comparison.unaffected_group_is_served_normally(group, old_policy, site)
      }
    }

    rows.push(row)
  }

  rows
}

spec fn has_idle_outages(rows: [Row], group: Group, old_policy: Policy, sites: [Text]) -> Bool {
  every site in sites {
    group.is_affected_by(site)
      or any row in rows { group.is_measured_by(row.moved, old_policy, outage_of(site)) }
  }
}

// Has a row for each site and each group that uses it normally, in the order of the sites.
pub fn outage_rows(old_policy: Policy, groups: [Group], sites: [Text]) -> List<Row> {
  proved require every group in groups { group.is_converted_from(old_policy) }
  claim every row in result { sites.has(row.lost_site) and row.is_true(old_policy, groups) }
  claim every site in sites {
    every at, group in groups {
      if group.is_affected_by(site) { has_row(result, site, at) }
    }
  }

  // A group that has no row for a site is served as it is normally, in both models.
  claim every site in sites {
    every at, group in groups {
      has_row(result, site, at) or group.is_served_normally(old_policy, outage_of(site))
    }
  }

  var rows = List<Row>()
  for site in sites { rows.append(rows_for(site, old_policy, groups)) }

  prove every site in sites {
    every group in groups {
      group.is_affected_by(site) or group.is_served_normally(old_policy, outage_of(site))
    }
  } by {
    if not group.is_affected_by(site) {
      comparison.unaffected_group_is_served_normally(group, old_policy, site)
    }
  }

  rows
}

fn rows_for(lost_site: Str, old_policy: Policy, groups: [Group]) -> List<Row> {
  claim every row in result {
    row.lost_site == lost_site and row.is_true(old_policy, groups)
  }

  claim every at, group in groups {
    if group.is_affected_by(lost_site) { has_row(result, lost_site, at) }
  }

  var rows = List<Row>()
  for at, group in groups {
    if group.is_affected_by(lost_site) { rows.push(row_for(lost_site, at, old_policy, groups)) }
  }

  rows
}

fn row_for(lost_site: Str, group: Size, old_policy: Policy, groups: [Group]) -> Row {
  require group < groups.size
  claim result.lost_site == lost_site
    and result.group == group
    and result.is_true(old_policy, groups)

  outcome = groups[group].compare(old_policy, outage_of(lost_site))
  Row { lost_site, group, moved: outcome.moved, shift: shift_in(outcome) }
}

fn shift_in(outcome: Outcome) -> Shift {
  claim (result is :unanswered) == outcome.changes.is_empty()
  claim if result is :unchanged { outcome.moved.value().top == 0 }
  claim if result is :largest(loss, gain) {
    outcome.changes.has(loss) and outcome.changes.has(gain)
  }

  if outcome.changes.is_empty() { return :unanswered }
  if outcome.moved.is_zero() { return :unchanged }
  :largest(
    loss: outcome.largest(change => change.loss()),
    gain: outcome.largest(change => change.gain()),
  )
}
