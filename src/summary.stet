// The figures in the report's table of single-site outages.
import ./comparison { Change, Group, Outcome, outage_of }
import ./fraction { Fraction }
import ./policy { Policy }

// How the models differ for one group, with one site down. `group` is its position in the list.
pub data Row { lost_site: Text, group: Size, moved: Fraction, shift: Shift }

// A row keeps only the largest changes, since all of them would take far more memory.
pub type Shift = unanswered | unchanged | largest(loss: Change, gain: Change)

pub spec fn Row.is_true(self, old_policy: Policy, groups: [Group]) -> Bool {
  @group < groups.size and groups[@group].is_measured_by(@moved, old_policy, outage_of(@lost_site))
}

pub spec fn has_row(rows: [Row], lost_site: Str, group: Int) -> Bool {
  any row in rows { row.lost_site == lost_site and row.group == group }
}

// Has a row for each site and each group that uses it normally, in the order of the sites.
pub fn outage_rows(old_policy: Policy, groups: [Group], sites: [Text]) -> List<Row> {
  proved require every group in groups { group.is_converted_from(old_policy) }
  claim every row in result { sites.has(row.lost_site) and row.is_true(old_policy, groups) }
  claim every site in sites {
    every at, group in groups {
      if group.is_affected_by(site) { has_row(result, site, at) }
    }
  }

  // A group that has no row for a site is served as it is normally, in both models.
  claim every site in sites {
    every at, group in groups {
      has_row(result, site, at) or group.is_served_normally(old_policy, outage_of(site))
    }
  }

  var rows = List<Row>()
  for done, site in sites {
    invariant every row in rows { sites.has(row.lost_site) and row.is_true(old_policy, groups) }
    invariant every earlier in 0..done {
      every at, group in groups {
        if group.is_affected_by(sites[earlier]) { has_row(rows, sites[earlier], at) }
      }
    }

    rows.append(rows_for(site, old_policy, groups))
  }

  prove every site in sites {
    every group in groups {
      group.is_affected_by(site) or group.is_served_normally(old_policy, outage_of(site))
    }
  } by {
    if not group.is_affected_by(site) {
      comparison.unaffected_group_is_served_normally(group, old_policy, site)
    }
  }

  rows
}

fn rows_for(lost_site: Str, old_policy: Policy, groups: [Group]) -> List<Row> {
  claim every row in result {
    row.lost_site == lost_site and row.is_true(old_policy, groups)
  }

  claim every at, group in groups {
    if group.is_affected_by(lost_site) { has_row(result, lost_site, at) }
  }

  var rows = List<Row>()
  for at, group in groups {
    invariant every row in rows {
      row.lost_site == lost_site and row.is_true(old_policy, groups)
    }

    invariant every done in 0..at {
      if groups[done].is_affected_by(lost_site) { has_row(rows, lost_site, done) }
    }

    if group.is_affected_by(lost_site) { rows.push(row_for(lost_site, at, old_policy, groups)) }
  }

  rows
}

fn row_for(lost_site: Str, group: Size, old_policy: Policy, groups: [Group]) -> Row {
  require group < groups.size
  claim result.lost_site == lost_site
    and result.group == group
    and result.is_true(old_policy, groups)

  outcome = groups[group].compare(old_policy, outage_of(lost_site))
  Row { lost_site, group, moved: outcome.moved, shift: shift_in(outcome) }
}

fn shift_in(outcome: Outcome) -> Shift {
  claim if result is :unchanged { outcome.moved.is_zero() }
  claim if result is :largest(loss, gain) {
    outcome.changes.has(loss) and outcome.changes.has(gain)
  }

  if outcome.changes.is_empty() { return :unanswered }
  if outcome.moved.is_zero() { return :unchanged }
  :largest(
    loss: outcome.largest(change => change.loss()),
    gain: outcome.largest(change => change.gain()),
  )
}
