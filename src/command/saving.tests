// What's in the saved file, and that saving never damages it or an input.
import json
import server/scenarios { check_all_or_nothing, read_file, run_command, write_file }
import ../main { example, example_loads, refusal, with_tool }
import ../model
import ../policy { Policy }
import ../samples { SmallLimit }

test "the example's records are written" with scenarios {
  expected = `
    {"records": [
      {
        "regions": ["de", "fr"],
        "primary": [{"site": "ams", "weight": 7}, {"site": "fra", "weight": 3}],
        "backup": [{"site": "lon", "weight": 1}]
      },
      {
        "regions": ["uk"],
        "primary": [{"site": "lon", "weight": 1}],
        "backup": [{"site": "ams", "weight": 1}]
      },
      {
        "regions": ["us", "br"],
        "primary": [
          {"site": "canary", "weight": 1}, {"site": "nyc", "weight": 20}, {"site": "sfo", "weight": 14}
        ],
        "backup": [{"site": "lon", "weight": 1}]
      }
    ]}
    `
  with_tool(() => {
    expect run_command("cdn.json --out out.json").exit_code == 0
    expect json.equals(read_file("out.json") else "", expected)
  })
}

// Reads a list by the names that README.md gives, and not by the program's own types.
fn read_list(node: json.Node) -> Map<Text, Int> {
  var list = Map<Text, Int>()
  for entry in node.items() {
    entry.deny_unknown_names(["site", "weight"])
    expect not list.has(entry.at("site").text())
    list[entry.at("site").text()] = entry.at("weight").int()
  }

  list
}

// The list has the sites that the old policy uses in this outage, each weighted in proportion to
// the busiest.
fn expect_list(list: Map<Text, Int>, sample: Policy, region: Str, down: Set<Text>, limit: Int) {
  chances = samples.sites.map(name => model.chance(sample, region, down, name))
  expect list.keys() == samples.sites.filter(name => model.chance(sample, region, down, name) > 0.0)
  top = list.values().max() else return
  busiest = chances.max_by(chance => chance) else panic("there are sites")
  expect top <= limit
  for name, weight in list {
    exact = F64(top) * model.chance(sample, region, down, name) / busiest
    expect weight >= 1 and (F64(weight) - max(exact, 1.0)).abs() < 0.5 + 1e-9
  }
}

fn expect_records(saved: Str, sample: Policy, limit: Int) {
  var regions = List<Text>(), seen = List<(Map<Text, Int>, Map<Text, Int>)>()
  document = json.parse(saved)
  for record in document.at("records").items() {
    record.deny_unknown_names(["regions", "primary", "backup"])
    primary = read_list(record.at("primary"))
    backup = read_list(record.at("backup"))
    expect not seen.has((primary, backup))
    seen.push((primary, backup))
    for entry in record.at("regions").items() {
      region = entry.text()
      regions.push(region)
      expect_list(primary, sample, region, Set(), limit)
      expect_list(backup, sample, region, Set.of(primary.keys()), limit)
    }
  }

  expect regions.sorted() == samples.regions.sorted()
}

test "any policy is saved as records that keep the rules, or refused" (seed: u64, limit: SmallLimit)
    with scenarios {
  sample = samples.random_policy(seed)
  with_tool(() => {
    write_file("policy.json", samples.policy_file(sample))
    exit_code = run_command("policy.json -o out.json --max-weight {limit}").exit_code
    saved = read_file("out.json") else panic("the old file or the new one is there")
    if samples.regions.all(region => model.is_up(sample, region, Set())) {
      expect exit_code == 0
      expect_records(saved, sample, limit)
    } else {
      expect exit_code == 1 and saved == "old"
    }
  })
}

test "names that JSON has to escape are saved as they were read" with scenarios {
  name = json.quote(each(`a"b`, `a\b`, "zürich", "東京", "a=1", "{Char.of(0x1f30d) else ' '}"))
  with_tool(() => {
    write_file("odd.json", `{"sites": [N], "regions": [N], "policy": N}`.replace("N", name))
    expect run_command("odd.json -o out.json").exit_code == 0
    expected =
      `{"records": [{"regions": [N], "primary": [{"site": N, "weight": 1}], "backup": []}]}`
    expect json.equals(read_file("out.json") else "", expected.replace("N", name))
  })
}

test "records that can't be written are reported" with scenarios {
  with_tool(() => {
    expect run_command("cdn.json -o nowhere/out.json")
      == refusal(3, `couldn't write the records: "nowhere/out.json": no such file or folder`)
  })
}

test "whatever fails, the records are the old ones or the new ones" with scenarios {
  with_tool(() => check_all_or_nothing("cdn.json -o out.json"))
}

test "a failing disk doesn't let --out overwrite the policy" with scenarios {
  with_tool(() => {
    simulate(() => { _ = run_command("cdn.json -o cdn.json") })
    expect read_file("cdn.json") == example
  })
}

test "--out can't overwrite the loads, even with a failing disk" with scenarios {
  with_tool(() => {
    command = "cdn.json --loads loads.json -o ./loads.json"
    expect run_command(command) == refusal(2, "--out would overwrite the loads")
    simulate(() => { _ = run_command(command) })
    expect read_file("loads.json") == example_loads
  })
}
