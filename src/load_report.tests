import ./capacity
import ./records
import ./policy { Policy }
import ./samples { by_region, failover, site, split }

// The regions are east, west and so on, and the sites are a, b and so on.
fn sections_for(old_policy: Policy, traffic: [Amount], capacities: [Amount]) -> Text {
  loads = samples.loads_of(traffic, capacities)
  converted = records.convert(old_policy, loads.traffic.keys(), 20)
  sections(capacity.assess(old_policy, converted, loads), loads.capacity)
}

test "each model has its own peak, and loads are rounded up" {
  canary = split([(99, failover([site("a"), site("b")])), (1, site("c"))])
  expected = """
    Site loads
      site  capacity  old normal  new normal  old peak  new peak  when
      a          200         100          97       101       101  c down
      b          200           0           0       100         0  normally
      c          200           2           5         2       101  a down

    """
  text = sections_for(canary, [101], [200, 200, 200])
  expect text.starts_with(expected) and not text.contains("no answer")
}

test "traffic with no answer is listed for each outage that has some" {
  regional = by_region("east", site("c"), by_region("west", site("a"), site("b")))
  expect sections_for(regional, [5, 1200, 0], [2000, 0, 5])
    .contains("\n\nTraffic with no answer in either model\n  a down  1200\n  c down     5\n")
}
