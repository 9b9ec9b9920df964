// Why the loads that were worked out show an added overload just when the exact ones do.
part of capacity

spec fn is_harmful(load: Load, capacity: Int) -> Bool {
  is_above_both(load.after.value(), capacity, load.before.value())
}

spec fn shows_harm(situation: Situation, capacities: Map<Text, Amount>) -> Bool {
  any at, entry in capacities.entry_list() {
    at < situation.loads.size and is_harmful(situation.loads[at], entry.value)
  }
}

spec fn has_harmful_row(rows: [Overload]) -> Bool {
  any row in rows { row.effect.is_harmful }
}

proof fn equal_loads_are_as_high(
  after: Ratio,
  same_after: Ratio,
  before: Ratio,
  same_before: Ratio,
  capacity: Int,
) {
  require after.equals(same_after), before.equals(same_before)
  claim is_above_both(after, capacity, before) == is_above_both(same_after, capacity, same_before)
}

proof fn situation_shows_exact_harm(
  situation: Situation,
  traffic: Demand,
  old_policy: Policy,
  converted: [Record],
  loads: Loads,
  down: Set<Text>,
) {
  require traffic.stands_for(old_policy, converted, loads.traffic)
  require situation.has_loads_of(traffic, down), traffic.sites == loads.capacity.keys()
  claim shows_harm(situation, loads.capacity)
    == adds_overload_in(down, old_policy, converted, loads)

  prove every at, entry in loads.capacity.entry_list() {
    is_harmful(situation.loads[at], entry.value) == is_above_both(
      exact_load(:after, old_policy, converted, loads.traffic, down, entry.key),
      entry.value,
      exact_load(:before, old_policy, converted, loads.traffic, down, entry.key),
    )
  } by {
    load = situation.loads[at]
    before = exact_load(:before, old_policy, converted, loads.traffic, down, entry.key)
    after = exact_load(:after, old_policy, converted, loads.traffic, down, entry.key)

    // In each model, the load equals the sum over groups, which equals the sum over regions.
    ratio.equality_is_transitive(
      load.before.value(),
      traffic.load(:before, down, entry.key),
      before,
    )
    ratio.equality_is_transitive(load.after.value(), traffic.load(:after, down, entry.key), after)
    equal_loads_are_as_high(load.after.value(), after, load.before.value(), before, entry.value)
  }
}
