// These tests run the real main on a simulated machine.
import json
import server/scenarios {
  CommandResult, check_all_or_nothing, read_file, run_command, start_command, write_file,
}

import ./command/case { expect_report, run_case }
import ./command/loads { swamped_canary }
import ./model
import ./policy { Policy }
import ./report_cases
import ./samples { SmallLimit }

pub const example: Str = embed "../examples/cdn.json"
pub const example_report: Str = embed "../examples/cdn.txt"
pub const example_loads: Str = embed "../examples/loads.json"

pub fn with_tool(scene: fn()) {
  scenarios.run(
    main,
    autostart: false,
    files: [("cdn.json", example), ("loads.json", example_loads), ("out.json", "old")],
    scene,
  )
}

pub fn refusal(exit_code: u8, message: Str) -> CommandResult {
  CommandResult { exit_code, stderr: "flatten-policy: {message}\n" }
}

test "the example's records are written" with scenarios {
  expected = `
    {"records": [
      {
        "regions": ["de", "fr"],
        "primary": [{"site": "ams", "weight": 7}, {"site": "fra", "weight": 3}],
        "backup": [{"site": "lon", "weight": 1}]
      },
      {
        "regions": ["uk"],
        "primary": [{"site": "lon", "weight": 1}],
        "backup": [{"site": "ams", "weight": 1}]
      },
      {
        "regions": ["us", "br"],
        "primary": [
          {"site": "canary", "weight": 1}, {"site": "nyc", "weight": 20}, {"site": "sfo", "weight": 14}
        ],
        "backup": [{"site": "lon", "weight": 1}]
      }
    ]}
    `
  with_tool(() => {
    expect run_command("cdn.json --out out.json").exit_code == 0
    expect json.equals(read_file("out.json") else "", expected)
  })
}

// Reads a list by the names that README.md gives, and not by the program's own types.
fn read_list(node: json.Node) -> Map<Text, Int> {
  var list = Map<Text, Int>()
  for entry in node.items() {
    entry.deny_unknown_names(["site", "weight"])
    expect not list.has(entry.at("site").text())
    list[entry.at("site").text()] = entry.at("weight").int()
  }

  list
}

// The list has the sites that the old policy uses in this outage, each weighted in proportion to
// the busiest.
fn expect_list(list: Map<Text, Int>, sample: Policy, region: Str, down: Set<Text>, limit: Int) {
  chances = samples.sites.map(name => model.chance(sample, region, down, name))
  expect list.keys() == samples.sites.filter(name => model.chance(sample, region, down, name) > 0.0)
  top = list.values().max() else return
  busiest = chances.max_by(chance => chance) else panic("there are sites")
  expect top <= limit
  for name, weight in list {
    exact = F64(top) * model.chance(sample, region, down, name) / busiest
    expect weight >= 1 and (F64(weight) - max(exact, 1.0)).abs() < 0.5 + 1e-9
  }
}

fn expect_records(saved: Str, sample: Policy, limit: Int) {
  var regions = List<Text>(), seen = List<(Map<Text, Int>, Map<Text, Int>)>()
  document = json.parse(saved)
  for record in document.at("records").items() {
    record.deny_unknown_names(["regions", "primary", "backup"])
    primary = read_list(record.at("primary"))
    backup = read_list(record.at("backup"))
    expect not seen.has((primary, backup))
    seen.push((primary, backup))
    for entry in record.at("regions").items() {
      region = entry.text()
      regions.push(region)
      expect_list(primary, sample, region, Set(), limit)
      expect_list(backup, sample, region, Set.of(primary.keys()), limit)
    }
  }

  expect regions.sorted() == samples.regions.sorted()
}

test "any policy is saved as records that keep the rules, or refused" (seed: u64, limit: SmallLimit)
    with scenarios {
  sample = samples.random_policy(seed)
  with_tool(() => {
    write_file("policy.json", samples.policy_file(sample))
    exit_code = run_command("policy.json -o out.json --max-weight {limit}").exit_code
    saved = read_file("out.json") else panic("the old file or the new one is there")
    if samples.regions.all(region => model.is_up(sample, region, Set())) {
      expect exit_code == 0
      expect_records(saved, sample, limit)
    } else {
      expect exit_code == 1 and saved == "old"
    }
  })
}

test "names that JSON has to escape are saved as they were read" with scenarios {
  name = json.quote(each(`a"b`, `a\b`, "zürich", "東京", "a=1", "{Char.of(0x1f30d) else ' '}"))
  with_tool(() => {
    write_file("odd.json", `{"sites": [N], "regions": [N], "policy": N}`.replace("N", name))
    expect run_command("odd.json -o out.json").exit_code == 0
    expected =
      `{"records": [{"regions": [N], "primary": [{"site": N, "weight": 1}], "backup": []}]}`
    expect json.equals(read_file("out.json") else "", expected.replace("N", name))
  })
}

test "the example's report is printed" with scenarios {
  with_tool(() => {
    expect run_command("cdn.json") == CommandResult { stdout: example_report }
    expect run_command("cdn.json --details").stdout.contains("With nyc down")
  })
}

test "the weights can be smaller" with scenarios {
  with_tool(() => {
    expect run_command("cdn.json --max-weight 3").stdout.contains("canary=1 nyc=3 sfo=2")
  })
}

test "the weights can be as large as the largest limit" with scenarios {
  with_tool(() => {
    write_file("fine.json", example.replace("70", "99.9").replace("30", "0.1"))
    expect run_command("fine.json --max-weight 1000").stdout.contains("ams=999 fra=1\n")
  })
}

test "a policy that's refused leaves the old records alone" with scenarios {
  with_tool(() => {
    write_file("short.json", example.replace("70", "60"))
    expect run_command("short.json -o out.json")
      == refusal(1, "policy.by_region[0].to.failover[0].split: the percentages must add up to 100")

    uncovered = `{"by_region": [{"regions": ["de"], "to": "ams"}]}`
    write_file(
      "gap.json",
      `{"sites": ["ams"], "regions": ["de", "fr"], "policy": ` + uncovered + "}",
    )
    expect run_command("gap.json -o out.json")
      == refusal(1, "the policy has no answer for fr, even with every site healthy")
    expect read_file("out.json") == "old"
  })
}

test "a wrong command line is refused" with scenarios {
  with_tool(() => {
    expect run_command("x") == refusal(2, `"x": no such file or folder`)
    expect run_command("cdn.json -o ./cdn.json") == refusal(2, "--out would overwrite the policy")
    expect run_command("cdn.json --max-weight {each("0", "1001", "many")}").exit_code == 2
    expect read_file("cdn.json") == example
  })
}

test "records that can't be written are reported" with scenarios {
  with_tool(() => {
    expect run_command("cdn.json -o nowhere/out.json")
      == refusal(3, `couldn't write the records: "nowhere/out.json": no such file or folder`)
  })
}

test "whatever fails, the records are the old ones or the new ones" with scenarios {
  with_tool(() => check_all_or_nothing("cdn.json -o out.json"))
}

test "a reader that goes away ends the tool with 141" with scenarios {
  with_tool(() => {
    process = start_command("cdn.json")
    process.close_output()
    expect process.wait_for_exit(1m) == 141
  })
}

test "a failing disk doesn't let --out overwrite the policy" with scenarios {
  with_tool(() => {
    simulate(() => { _ = run_command("cdn.json -o cdn.json") })
    expect read_file("cdn.json") == example
  })
}

test "--out can't overwrite the loads, even with a failing disk" with scenarios {
  with_tool(() => {
    command = "cdn.json --loads loads.json -o ./loads.json"
    expect run_command(command) == refusal(2, "--out would overwrite the loads")
    simulate(() => { _ = run_command(command) })
    expect read_file("loads.json") == example_loads
  })
}

test "--allow-overload needs --loads" with scenarios {
  with_tool(() => {
    refused = run_command("cdn.json -o out.json --allow-overload")
    expect refused.exit_code == 2 and refused.stderr.contains("--allow-overload needs --loads")
    expect refused.stdout == "" and read_file("out.json") == "old"
  })
}

test "--merge-within takes a percentage with up to four decimal places" with scenarios {
  with_tool(() => {
    for percent in ["100.5", "100.0001", "-0.0001", "5.00001", "5%", "5,5", "nan", "many", ""] {
      refused = run_command("cdn.json -o out.json --merge-within={percent}")
      expect refused.exit_code == 2 and refused.stderr.contains("merge-within")
      expect refused.stdout == "" and read_file("out.json") == "old"
    }

    for percent in ["0", "0.0001", "99.9999", "100", "100.0000"] {
      accepted = run_command("cdn.json --merge-within {percent}")
      expect accepted.exit_code == 0
      expect accepted.stdout.contains("  Records before merging: 3. After: 3.\n\n")
    }
  })
}

fn expect_repeat_refused(arguments: Str, option: Str) {
  expect run_command(arguments) == refusal(2, "{option} was given twice (see --help)")
}

test "a second --loads or --out doesn't replace the first" with scenarios {
  with_tool(() => {
    peak = `{"traffic": {"us": 2200}, "capacity": {"nyc": 2600, "iad": 2400, "sea": 200}}`
    write_file("policy.json", swamped_canary.policy.replace(`"br", `, ""))
    write_file("peak.json", peak)
    write_file("night.json", peak.replace("2200", "100"))
    expect run_command("policy.json --loads peak.json").exit_code == 4

    out = each("records.json", "peak.json")
    expect_repeat_refused("policy.json --loads peak.json --loads night.json --out {out}", "--loads")
    expect read_file("records.json") is none and read_file("peak.json") == peak

    expect_repeat_refused("policy.json -o a.json --out=b.json", "--out")
    expect read_file("a.json") is none and read_file("b.json") is none
  })
}

// Returns the ways to write the option on one line of the help, with the long name first.
fn spellings(help_line: Str) -> List<Text> {
  words = help_line.trim().cut_text("  ").0.replace(",", "").words().map(word => copy word)
  long = words.first_where(word => word.starts_with("--")) else panic("an option has a long name")
  if words.last() == long { return words.reversed() }
  var found: List<Text> = ["{long} 5", "{long}=5", "{long}=6"]
  if words[0] != long { found.append(["{words[0]} 5", "{words[0]}5"]) }
  found
}

test "every option in the help is refused if it's repeated, however it's spelled" with scenarios {
  with_tool(() => {
    help = run_command("--help").stdout
    lines = help.lines().filter(line => line.starts_with("  -") and not line.contains("--help"))
    expect lines.size >= 6
    for line in lines {
      ways = spellings(line)
      option = ways[0].cut(' ').0
      others = if option == "--loads" { "cdn.json" } else { "cdn.json --loads loads.json" }
      for first in ways {
        for second in ways { expect_repeat_refused("{first} {others} {second}", option) }
      }
    }

    expect read_file("5") is none and read_file("6") is none
  })
}

test "a value or a file may look like an option that's also given" with scenarios {
  with_tool(() => {
    write_file("--details", example)
    expect run_command("--details -- --details").stdout.contains("With nyc down")
    expect run_command("cdn.json --details --out=--details").exit_code == 0
    expect run_command("cdn.json --max-weight 5 --merge-within 5").exit_code == 0
  })
}

test "the verdict gives what moves normally, if no outage moves as much" with scenarios {
  with_tool(() => {
    expect_report(report_cases.only_differs_normally, "")
    expect_report(report_cases.differs_most_normally, "--details")
  })
}

test "a backup list that differs is shown, and changes neither the verdict nor the exit code"
    with scenarios {
  with_tool(() => {
    expect_report(report_cases.differing_backups, "")
    given = report_cases.backup_above_capacity
    expect run_case(given) == CommandResult { stdout: given.report }
  })
}

test "a failover may have a by_region for each region" with scenarios {
  with_tool(() => expect_report(report_cases.choice_for_each_region, ""))
}
