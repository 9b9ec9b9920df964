// Why the table may skip an outage, and the verdict still covers it.
part of summary

proof fn unaffected_group_is_served_normally(group: Group, situation: Situation) {
  require not group.needs_comparing_in(situation)
  claim group.is_served_normally(situation.sites_down())

  down = situation.sites_down()
  prove group.lists.primary.healthy_weight(down) == group.lists.primary.healthy_weight(Set())
  prove every site: Text { group.old_share(down, site) == group.old_share(Set(), site) } by {
    policy.idle_outage_keeps_shares(group.old_policy, group.regions[0], down, site)
  }
}

proof fn worst_bounds_group(
  worst: Worst,
  group: Group,
  rows: [Row],
  normal: [Fraction],
  down: Set<Text>,
) {
  require every row in rows { is_within(row.moved, worst) }
  require every moved in normal { is_within(moved, worst) }
  require (any row in rows { group.is_measured_by(row.moved, down) })
    or any moved in normal { group.is_measured_by(moved, down) }
  claim group.differs_by_at_most(worst.moved, down)
}
