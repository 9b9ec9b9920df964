import ./capacity
import ./records
import ./policy { Policy }
import ./samples { by_region, failover, site, split }

// The regions are east, west and so on, and the sites are a, b and so on.
fn sections_for(old_policy: Policy, traffic: [Amount], capacities: [Amount]) -> Text {
  loads = samples.loads_of(traffic, capacities)
  converted = records.convert(old_policy, loads.traffic.keys(), 20)
  sections(capacity.assess(old_policy, converted, loads), loads.capacity)
}

test "each model has its own peak, and loads are rounded up" {
  canary = split([(99, failover([site("a"), site("b")])), (1, site("c"))])
  expected = """
    Site loads
      site  capacity  old normal  new normal  old peak  new peak  when
      a          200         100          97       101       101  c down
      b          200           0           0       100         0  normally
      c          200           2           5         2       101  a down

    """
  text = sections_for(canary, [101], [200, 200, 200])
  expect text.starts_with(expected) and not text.contains("no answer")
}

test "traffic with no answer is listed for each outage that has some" {
  regional = by_region("east", site("c"), by_region("west", site("a"), site("b")))
  expect sections_for(regional, [5, 1200, 0], [2000, 0, 5])
    .contains("\n\nTraffic with no answer in either model\n  a down  1200\n  c down     5\n")
}

fn overloads_for(old_policy: Policy, traffic: [Amount], capacities: [Amount]) -> Text {
  text = sections_for(old_policy, traffic, capacities)
  text.cut_text("\n\nOverloads\n").1 else panic("the section is always there")
}

test "a load that equals its capacity isn't an overload" {
  expect overloads_for(site("a"), [7], [7]) == "  The new records add no overload.\n"
}

test "each kind of overload is named, and an outage that changes nothing has no row" {
  // The old shares are 1%, 2% and 97%, and the new weights are 1, 1 and 20.
  uneven = split([(1, site("a")), (2, site("b")), (97, site("c"))])
  expected = """
      when      site  capacity   old   new  change    most added by
      normally  a           50    22   100  new       east
      normally  b           40    44   100  worse     east
      normally  c         2100  2134  2000  cured     -
      a down    b           40    45   105  worse     east
      a down    c         2100  2156  2096  cured     -
      b down    a           50    23   105  new       east
      b down    c         2100  2178  2096  cured     -
      c down    a           50   734  1100  worse     east
      c down    b           40  1467  1100  no worse  -
      The new records add or worsen 5 overloads.

    """
  expect overloads_for(uneven, [2200], [50, 40, 2100, 0]) == expected
}

test "an overload is put down to one region, and a tie goes to the first" {
  canary = split([(99, site("a")), (1, site("b"))])
  other = split([(98, site("a")), (1, site("b")), (1, site("a"))])

  // East and north are in one group, which adds more than west does.
  regional = by_region("west", other, canary)
  (traffic, cause) =
    each(([6, 7, 6], "west"), ([6, 7, 7], "west"), ([7, 7, 7], "east"), ([6, 7, 8], "north"))
  row = overloads_for(regional, traffic.map(amount => Amount(amount)), [100, 0]).lines()[1]
  expect row.starts_with("  normally  b") and row.ends_with("  {cause}")
}

test "the region that adds most isn't the one that sends most" {
  regional = by_region("east", site("b"), split([(99, site("a")), (1, site("b"))]))
  expect overloads_for(regional, [1000, 1], [1, 1000]).lines()[1]
    == "  normally  b         1000  1001  1001  worse     west"
}
