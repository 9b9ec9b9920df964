import ./model
import ./samples { SmallLimit, by_region, failover, ratio, set_of, site, split }

fn describe(old_policy: Policy, region: Str = "east") -> Text {
  lists = flatten(old_policy, old_policy.path(region), 20)
  "{ratio(lists.primary.shares(Set()))} | {ratio(lists.backup.shares(Set()))}"
}

expect describe(site("a")) == "a=1 | "
expect describe(failover([site("a"), split([(75, site("b")), (25, site("c"))])])) == "a=1 | b=3 c=1"
expect describe(by_region("east", site("a"), site("b")), "west") == "b=1 | "

test "each branch's standby keeps that branch's share of the backup list" {
  both = split([(60, failover([site("a"), site("c")])), (40, failover([site("b"), site("d")]))])
  expect describe(both) == "a=3 b=2 | c=3 d=2"
}

test "sites that stand by for each other are only primary" {
  both = split([(50, failover([site("a"), site("b")])), (50, failover([site("b"), site("a")]))])
  expect describe(both) == "a=1 b=1 | "
}

test "a third tier and a drained site are in neither list" {
  expect describe(failover([site("a"), site("b"), site("c")])) == "a=1 | b=1"
  expect describe(split([(100, site("a")), (0, site("b"))])) == "a=1 | "
}

test "the backup list waits until every primary site is down" {
  tiers = failover([split([(70, site("a")), (30, site("b"))]), site("c")])
  lists = flatten(tiers, tiers.path("east"), 20)
  expect ratio(lists.shares(Set())) == "a=7 b=3"
  expect ratio(lists.shares(set_of(["a"]))) == "b=1"
  expect ratio(lists.shares(set_of(["a", "b"]))) == "c=1"
  expect lists.shares(set_of(["a", "b", "c"])).is_empty()
}

test "the lists keep the rules, by the plain model" (seed: u64, limit: SmallLimit) {
  sample = samples.random_policy(seed)
  for region in samples.regions {
    lists = flatten(sample, sample.path(region), limit)
    primary_sites = Set.of(lists.primary.weights.keys())
    for name in samples.sites {
      expect lists.backup.has(name) == (model.chance(sample, region, primary_sites, name) > 0.0)
      expect lists.shares(Set()).has(name) == (model.chance(sample, region, Set(), name) > 0.0)

      others = Set.of(samples.sites.filter(other => other != name))
      if lists.has(name) { expect model.is_up(sample, region, others) }

      outage = set_of([name])
      expect lists.shares(outage).is_empty() == not model.is_up(sample, region, outage)
    }
  }
}
