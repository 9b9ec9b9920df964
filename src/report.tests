import ./fraction { nat }
import ./policy { Policy }
import ./samples { by_region, failover, set_of, site, split }

fn percent_of(part: Size, whole: Size) -> Text {
  percent(Fraction { numerator: nat(part), denominator: nat(whole) })
}

expect percent_of(0, 7) == "0%" and percent_of(7, 7) == "100%"
expect percent_of(2, 3) == "66.67%" and percent_of(101, 10_000) == "1.01%"
expect percent_of(1, 20_000) == "0.01%" and percent_of(1, 20_001) == "<0.01%"
expect percent_of(99_999, 100_000) == ">99.99%"

fn report_on(old_policy: Policy, regions: [Str] = ["east"], details: Bool = false) -> Text {
  network = Network { sites: set_of(["a", "b", "c"]), regions: set_of(regions), policy: old_policy }
  report(network, records.convert(old_policy, network.regions.keys(), 20), details)
}

test "the detailed report covers every site, used or not" {
  expected = """
    Records
      east
        primary  a=1
        backup   b=1
      west
        primary  a=1
        backup   (empty)

    Normal conditions (old -> new)
      east: 0% moves
        a  100%  ->  100%
      west: 0% moves
        a  100%  ->  100%

    With a down (old -> new)
      east: 0% moves
        b  100%  ->  100%
      west: no answer in either model

    With b down (old -> new)
      no region uses it normally

    With c down (old -> new)
      no region uses it normally

    Single-site outages (a region that isn't named is served as it is normally)
      down  regions  moves  largest changes (old -> new)
      a     east        0%  none
      a     west        0%  no answer in either model
      b     -            -  no region uses it normally
      c     -            -  no region uses it normally
      The models agree in every outage listed.

    """
  regional = failover([site("a"), by_region("east", site("b"))])
  expect report_on(regional, ["east", "west"], details: true) == expected
}

test "a difference too small for the figures is still reported" {
  var nearly_all_b = site("a")
  for _ in 0..5 { nearly_all_b = split([(1, nearly_all_b), (99, site("b"))]) }
  text = report_on(split([(50, site("a")), (50, nearly_all_b)]))
  expect text.contains("east: <0.01% moves\n    a  50.00%  ->  50.00%\n")
}

test "the verdict counts a region that another site's outage leaves as it is" {
  rounded = split([(1, site("a")), (99, site("b"))])
  verdict = "  At worst, 3.76% moves, for east with every site healthy.\n"
  expect report_on(rounded).ends_with(verdict)

  // West's own outages move nothing in one case, and 0.54% in the other.
  nearly_even = split([(34, site("a")), (33, site("b")), (33, site("c"))])
  west = each(failover([site("c"), site("a")]), nearly_even)
  expect report_on(by_region("east", rounded, west), ["east", "west"]).ends_with(verdict)
}

test "a normal difference that no outage leaves in place is still in the verdict" {
  text = report_on(split([(1, site("a")), (1, site("b")), (98, site("c"))]))
  expect text.contains("east: 7.09% moves")
  expect text.ends_with("  At worst, 7.09% moves, for east with every site healthy.\n")
}

test "a row of the table wins a tie with normal conditions" {
  rounded = split([(1, site("a")), (99, site("b"))])
  text = report_on(by_region("east", rounded, failover([site("c"), rounded])), ["east", "west"])
  expect text.contains("east: 3.76% moves")
  expect text.contains("  At worst, 3.76% moves, for west with c down.\n")
}

test "a large group is shortened only in the outage table" {
  text = report_on(failover([site("a"), site("b")]), ["r1", "r2", "r3", "r4"])
  expect text.contains("r1, r2, r3, r4: 0% moves") and text.contains("a     r1 and 3 more")
}

test "any policy can be reported on" (seed: u64, details: Bool) {
  sample = samples.convertible_policy(seed)
  expect report_on(sample, ["east", "west", "north"], details).starts_with("Records\n")
}
