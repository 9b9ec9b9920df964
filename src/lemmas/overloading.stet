// Why the loads that were worked out show an added overload just when the exact ones do.
part of capacity

spec fn is_harmful(load: Load, capacity: Int) -> Bool {
  is_above_both(load.after.value(), capacity, load.before.value())
}

spec fn shows_harm(current: Distribution, capacities: Map<Text, Amount>) -> Bool {
  any at, entry in capacities.entry_list() {
    at < current.loads.size and is_harmful(current.loads[at], entry.value)
  }
}

spec fn has_harmful_row(rows: [Overload]) -> Bool {
  any row in rows { row.effect.is_harmful }
}

proof fn equal_loads_are_as_high(
  after: Ratio,
  same_after: Ratio,
  before: Ratio,
  same_before: Ratio,
  capacity: Int,
) {
  require after.equals(same_after), before.equals(same_before)
  claim is_above_both(after, capacity, before) == is_above_both(same_after, capacity, same_before)
}

proof fn distribution_shows_exact_harm(
  current: Distribution,
  traffic: Demand,
  old_policy: Policy,
  converted: [Record],
  loads: Loads,
) {
  require traffic.stands_for(old_policy, converted, loads.traffic)
  require current.has_loads_of(traffic), traffic.sites == loads.capacity.keys()
  claim shows_harm(current, loads.capacity)
    == adds_overload_in(current.situation, old_policy, converted, loads)

  down = current.situation.sites_down()
  prove every at, entry in loads.capacity.entry_list() {
    is_harmful(current.loads[at], entry.value) == is_above_both(
      exact_load(:after, old_policy, converted, loads.traffic, down, entry.key),
      entry.value,
      exact_load(:before, old_policy, converted, loads.traffic, down, entry.key),
    )
  } by {
    load = current.loads[at]
    before = exact_load(:before, old_policy, converted, loads.traffic, down, entry.key)
    after = exact_load(:after, old_policy, converted, loads.traffic, down, entry.key)

    // In each model, the load equals the sum over groups, which equals the sum over regions.
    ratio.equality_is_transitive(
      load.before.value(),
      traffic.load(:before, down, entry.key),
      before,
    )
    ratio.equality_is_transitive(load.after.value(), traffic.load(:after, down, entry.key), after)
    equal_loads_are_as_high(load.after.value(), after, load.before.value(), before, entry.value)
  }
}
