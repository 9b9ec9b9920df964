import ./model
import ./samples { by_region, failover, ratio, set_of, site, split }

fn Policy.ratio(self, region: Str = "east", down: [Str] = []) -> Text {
  ratio(@shares(@path(region), set_of(down)))
}

test "nested percentages multiply, and a site's shares add up" {
  nested =
    split([(50, split([(20, site("a")), (80, site("b"))])), (30, site("a")), (20, site("c"))])
  expect nested.ratio() == "a=2 b=2 c=1"
}

test "a dead site's traffic stays in its own split while that has a healthy site" {
  nested =
    split([(60, split([(50, site("a")), (50, site("b"))])), (30, site("c")), (10, site("d"))])
  expect nested.ratio(down: ["a"]) == "b=6 c=3 d=1"
  expect nested.ratio(down: ["a", "b"]) == "c=3 d=1"
}

test "a failover uses its first choice that has an answer" {
  tiers = failover([split([(50, site("a")), (50, site("b"))]), site("c"), site("d")])
  expect tiers.ratio() == "a=1 b=1"
  expect tiers.ratio(down: ["a"]) == "b=1"
  expect tiers.ratio(down: ["a", "b"]) == "c=1"
  expect tiers.ratio(down: ["a", "b", "c"]) == "d=1"
  expect tiers.ratio(down: ["a", "b", "c", "d"]) == ""
}

test "a branch of 0% gets nothing, even if it's the only healthy one" {
  drained = split([(100, site("a")), (0, site("b"))])
  expect drained.ratio() == "a=1"
  expect drained.ratio(down: ["a"]) == ""
  expect failover([drained, site("c")]).ratio(down: ["a"]) == "c=1"
}

test "a region keeps to its own rule, even when that's down" {
  regional = by_region("east", site("a"), site("b"))
  expect regional.ratio("east") == "a=1" and regional.ratio("west") == "b=1"
  expect regional.ratio("east", down: ["a"]) == ""
}

test "a region that no rule covers moves on to the next choice" {
  expect failover([by_region("east", site("a")), site("b")]).ratio("west") == "b=1"
}

test "a share far too small for a float's precision is kept exactly" {
  var nested = site("a")
  for _ in 0..20 { nested = split([(1, nested), (99, site("b"))]) }
  expect nested.ratio() == "a=1 b={"9".repeat(40)}"
}

test "shares match a plain model, whichever sites are down" (seed: u64, is_down: [Bool; 5]) {
  sample = samples.random_policy(seed)
  var down = Set<Text>()
  for at, name in samples.sites {
    if is_down[at] { down.add(name) }
  }

  for region in samples.regions {
    found = sample.shares(sample.path(region), down)
    for name in samples.sites {
      expected = model.chance(sample, region, down, name)
      expect found.has(name) == (expected > 0.0)
      part = found.parts.get(name) else continue
      share = part.to_integer().divide_to_float(found.total().to_integer()) else panic("a total")
      expect (share / expected - 1.0).abs() < 1e-12
    }
  }
}

test "two regions have the same path just if they meet the same rules" (seed: u64) {
  sample = samples.random_policy(seed)
  for a in samples.regions {
    for b in samples.regions + ["unlisted"] {
      expect (sample.path(a) == sample.path(b))
        == (model.rules_met(sample, a) == model.rules_met(sample, b))
    }
  }
}
