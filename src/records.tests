import ./samples { by_region, failover, site, split }

fn groups(old_policy: Policy, limit: Weight = 20) -> Text {
  convert(old_policy, samples.regions, limit).map(record => record.regions.join("+")).join(" ")
}

expect groups(site("a")) == "east+west+north"
expect groups(by_region("west", site("a"), site("b"))) == "east+north west"
expect groups(by_region("east", site("a"))) fails UnansweredRegion { region: "west" }

test "regions are combined however their policies are written" {
  flat = split([(75, site("a")), (25, site("b"))])
  nested = split([(50, split([(50, site("b")), (50, site("a"))])), (50, site("a"))])
  expect groups(by_region("east", flat, nested)) == "east+west+north"
}

test "regions are combined if their shares round to the same weights" {
  small = split([(98, site("a")), (2, site("b"))])
  smaller = split([(99, site("a")), (1, site("b"))])
  expect groups(by_region("east", small, smaller)) == "east+west+north"
  expect groups(by_region("east", small, smaller), limit: 100) == "east west+north"
}

test "regions with different backups stay apart" {
  standby = by_region("north", site("b"), site("c"))
  expect groups(failover([site("a"), standby])) == "east+west north"
}

test "any policy that answers every region is converted" (seed: u64) {
  sample = samples.convertible_policy(seed)
  records = convert(sample, samples.regions, 20)
  expect records.flat_map(record => record.regions).sorted() == samples.regions.sorted()
}
