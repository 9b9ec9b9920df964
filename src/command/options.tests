// Which command lines are refused.
import server/scenarios { read_file, run_command, write_file }
import ../main { example, refusal, with_tool }
import ./loads { swamped_canary }

test "a wrong command line is refused" with scenarios {
  with_tool(() => {
    expect run_command("x") == refusal(2, `"x": no such file or folder`)
    expect run_command("cdn.json -o ./cdn.json") == refusal(2, "--out would overwrite the policy")
    expect run_command("cdn.json --max-weight {each("0", "1001", "many")}").exit_code == 2
    expect read_file("cdn.json") == example
  })
}

test "--allow-overload needs --loads" with scenarios {
  with_tool(() => {
    refused = run_command("cdn.json -o out.json --allow-overload")
    expect refused.exit_code == 2 and refused.stderr.contains("--allow-overload needs --loads")
    expect refused.stdout == "" and read_file("out.json") == "old"
  })
}

test "--merge-within takes a percentage with up to four decimal places" with scenarios {
  with_tool(() => {
    for percent in ["100.5", "100.0001", "-0.0001", "5.00001", "5%", "5,5", "nan", "many", ""] {
      refused = run_command("cdn.json -o out.json --merge-within={percent}")
      expect refused.exit_code == 2 and refused.stderr.contains("merge-within")
      expect refused.stdout == "" and read_file("out.json") == "old"
    }

    for percent in ["0", "0.0001", "99.9999", "100", "100.0000"] {
      accepted = run_command("cdn.json --merge-within {percent}")
      expect accepted.exit_code == 0
      expect accepted.stdout.contains("  Records before merging: 3. After: 3.\n\n")
    }
  })
}

fn expect_repeat_refused(arguments: Str, option: Str) {
  expect run_command(arguments) == refusal(2, "{option} was given twice (see --help)")
}

test "a second --loads or --out doesn't replace the first" with scenarios {
  with_tool(() => {
    peak = `{"traffic": {"us": 2200}, "capacity": {"nyc": 2600, "iad": 2400, "sea": 200}}`
    write_file("policy.json", swamped_canary.policy.replace(`"br", `, ""))
    write_file("peak.json", peak)
    write_file("night.json", peak.replace("2200", "100"))
    expect run_command("policy.json --loads peak.json").exit_code == 4

    out = each("records.json", "peak.json")
    expect_repeat_refused("policy.json --loads peak.json --loads night.json --out {out}", "--loads")
    expect read_file("records.json") is none and read_file("peak.json") == peak

    expect_repeat_refused("policy.json -o a.json --out=b.json", "--out")
    expect read_file("a.json") is none and read_file("b.json") is none
  })
}

test "a repeated flag is refused, and nothing is saved" with scenarios {
  with_tool(() => {
    write_file("policy.json", `{"sites": ["ams"], "regions": ["de"], "policy": "ams"}`)
    expect_repeat_refused("policy.json --details --out records.json --details", "--details")
    expect read_file("records.json") is none
  })
}

// Returns the ways to write the option on one line of the help, with the long name first.
fn spellings(help_line: Str) -> List<Text> {
  words = help_line.trim().cut_text("  ").0.replace(",", "").words().map(word => copy word)
  long = words.first_where(word => word.starts_with("--")) else panic("an option has a long name")
  if words.last() == long { return words.reversed() }
  var found: List<Text> = ["{long} 5", "{long}=5", "{long}=6"]
  if words[0] != long { found.append(["{words[0]} 5", "{words[0]}5"]) }
  found
}

test "every option in the help is refused if it's repeated, however it's spelled" with scenarios {
  with_tool(() => {
    help = run_command("--help").stdout
    lines = help.lines().filter(line => line.starts_with("  -") and not line.contains("--help"))
    expect lines.size >= 6
    for line in lines {
      ways = spellings(line)
      option = ways[0].cut(' ').0
      others = if option == "--loads" { "cdn.json" } else { "cdn.json --loads loads.json" }
      for first in ways {
        for second in ways { expect_repeat_refused("{first} {others} {second}", option) }
      }
    }

    expect read_file("5") is none and read_file("6") is none
  })
}

test "a value or a file may look like an option that's also given" with scenarios {
  with_tool(() => {
    write_file("--details", example)
    expect run_command("--details -- --details").stdout.contains("With nyc down")
    expect run_command("cdn.json --details --out=--details").exit_code == 0
    expect run_command("cdn.json --max-weight 5 --merge-within 5").exit_code == 0
  })
}
