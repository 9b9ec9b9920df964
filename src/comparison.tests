import ./model
import ./samples { SmallLimit, by_region, failover, set_of, site, split }

fn groups_of(old_policy: Policy, limit: SmallLimit = 20) -> List<Group> {
  groups(old_policy, records.convert(old_policy, samples.regions, limit))
}

// In whole percentages.
fn describe(old_policy: Policy, situation: Situation) -> Text {
  outcome = groups_of(old_policy)[0].compare(situation.sites_down())
  sites = outcome.changes.map(
    it => " {it.site}:{it.before.rounded_to_scale(100)}>{it.after.rounded_to_scale(100)}"
  )
  "{outcome.moved.rounded_to_scale(100)} moved{sites.join("")}"
}

test "a standby for part of the traffic is missed by the new model" {
  partly = split([(60, failover([site("a"), site("c")])), (40, site("b"))])
  expect describe(partly, :normal) == "0 moved a:60>60 b:40>40"
  expect describe(partly, :outage("a")) == "60 moved b:40>100 c:60>0"
  expect describe(partly, :outage("b")) == "0 moved a:100>100"
}

test "traffic that stayed in its own split now spreads to every site" {
  nested = split([(50, split([(50, site("a")), (50, site("b"))])), (50, site("c"))])
  expect describe(nested, :outage("a")) == "17 moved b:50>33 c:50>67"
}

expect describe(site("a"), :outage("a")) == "0 moved"

test "regions that share a record but not a policy are compared separately" {
  flat = split([(25, site("a")), (25, site("b")), (50, site("c"))])
  nested = split([(50, split([(50, site("a")), (50, site("b"))])), (50, site("c"))])
  regional = by_region("west", flat, nested)
  expect records.convert(regional, samples.regions, 20).size == 1
  expect groups_of(regional).map(group => group.regions.join("+")) == ["east+north", "west"]
}

test "a third choice is dropped, but a drained site was never there" {
  tiers = failover([site("a"), site("b"), split([(100, site("c")), (0, site("d"))])])
  expect groups_of(tiers)[0].dropped_sites() == ["c"]
}

test "a dropped site is reachable and unlisted, and no single outage uses it" (seed: u64) {
  sample = samples.convertible_policy(seed)
  for group in groups_of(sample) {
    dropped = group.dropped_sites()
    for region in group.regions {
      for name in samples.sites {
        others = Set.of(samples.sites.filter(other => other != name))
        expect dropped.has(name)
          == (model.is_up(sample, region, others) and not group.lists.has(name))
        expect dropped.all(standby => model.chance(sample, region, set_of([name]), standby) == 0.0)
      }
    }
  }
}

// The tolerance is absolute, since a difference between two shares may be nearly nothing.
fn is_near_share(exact: Fraction, expected: F64) -> Bool {
  (F64(exact.rounded_to_scale(1_000_000_000_000)) / 1e12 - expected).abs() < 1e-11
}

// This also tries the regions that another stands for, and the outages that a report skips.
test "every region in every outage matches the plain models" (seed: u64, limit: SmallLimit) {
  sample = samples.convertible_policy(seed)
  found = groups_of(sample, limit)
  expect found.flat_map(group => group.regions).sorted() == samples.regions.sorted()
  for group in found {
    for lost_site in samples.sites + ["no site"] {
      outage = Situation.outage(lost_site)
      compared = if group.needs_comparing_in(outage) { outage } else { Situation.normal }
      outcome = group.compare(compared.sites_down())
      for region in group.regions {
        expect_as_modeled(outcome, sample, group.lists, region, set_of([lost_site]))
      }
    }
  }
}

fn expect_as_modeled(
  outcome: Outcome,
  sample: Policy,
  new_lists: Lists,
  region: Str,
  down: Set<Text>,
) {
  var differences = 0.0
  for name in samples.sites {
    before = model.chance(sample, region, down, name)
    after = model.chance_in_lists(new_lists, down, name)
    differences += (before - after).abs()
    if outcome.changes.first_where(change => change.site == name) is some(change) {
      expect is_near_share(change.before, before) and is_near_share(change.after, after)
      expect is_near_share(change.gain(), max(after - before, 0.0))
      expect is_near_share(change.loss(), max(before - after, 0.0))
    } else {
      expect before == 0.0 and after == 0.0
    }
  }

  expect is_near_share(outcome.moved, differences / 2.0)
}
