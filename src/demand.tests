import ./lists { flatten }
import ./model
import ./samples { by_region, failover, site, split }

fn demand_for(old_policy: Policy, traffic: Map<Text, Amount>) -> Demand {
  Demand.of(old_policy, records.convert(old_policy, traffic.keys(), 20), traffic, samples.sites)
}

// The tolerance is relative, since a load may be anything from nothing to trillions.
fn is_near_load(found: Fraction, expected: F64) -> Bool {
  value =
    found.numerator.to_integer().divide_to_float(found.denominator.to_integer()) else return false
  (value - expected).abs() <= expected * 1e-12
}

// Adds the fractions in the plainest way, and compares the sum exactly.
fn add_up_to(loads: [Fraction], unanswered: Count, total: Count) -> Bool {
  var top = nat(unanswered), bottom = nat(1)
  for load in loads {
    top = top.mul(load.denominator).add(load.numerator.mul(bottom))
    bottom = bottom.mul(load.denominator)
  }

  top == nat(total).mul(bottom)
}

test "a load is the sum of traffic times share, and no traffic is lost" (
  seed: u64,
  amounts: [Amount; 3],
) {
  sample = samples.convertible_policy(seed)
  traffic = samples.loads_of(amounts, []).traffic
  demand = demand_for(sample, traffic)
  for situation in samples.situations() {
    down = Set.of(samples.sites.filter(name => situation == :outage(name)))
    found = demand.distribute(situation)
    for at, name in samples.sites {
      var before = 0.0, after = 0.0
      for region, amount in traffic {
        before += F64(amount) * model.chance(sample, region, down, name)
        new_lists = flatten(sample, sample.path(region), 20)
        after += F64(amount) * model.chance_in_lists(new_lists, down, name)
      }

      expect is_near_load(found.loads[at].before, before)
        and is_near_load(found.loads[at].after, after)
    }

    total = amounts.sum(amount => Int(amount))
    expect add_up_to(found.loads.map(load => load.before), found.unanswered, total)
    expect add_up_to(found.loads.map(load => load.after), found.unanswered, total)
  }
}

test "a region with no answer adds nothing to the other regions' sites" {
  regional = by_region("east", site("a"), split([(50, site("a")), (50, site("b"))]))
  demand = demand_for(regional, Map.of_pairs([("east", 70), ("west", 5)]))
  found = demand.distribute(:outage("a"))
  expect found.unanswered == 70
  expect found.loads[0].after.is_zero() and is_near_load(found.loads[1].after, 5.0)
}

test "with no traffic at all, every load is zero" {
  found = demand_for(site("a"), Map.of_pairs([("east", 0)])).distribute(:normal)
  expect found.loads[0].before.is_zero() and found.loads[0].after.is_zero()
}
