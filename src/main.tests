// These tests run the real main on a simulated machine.
import json
import server/scenarios {
  CommandResult, check_all_or_nothing, read_file, run_command, start_command, write_file,
}

const example: Str = embed "../examples/cdn.json"
const example_report: Str = embed "../examples/cdn.txt"

fn with_tool(scene: fn()) {
  scenarios.run(main, autostart: false, files: [("cdn.json", example), ("out.json", "old")], scene)
}

fn refusal(exit_code: u8, message: Str) -> CommandResult {
  CommandResult { exit_code, stderr: "flatten-policy: {message}\n" }
}

test "the example's records are written" with scenarios {
  expected = `
    {"records": [
      {
        "regions": ["de", "fr"],
        "primary": [{"site": "ams", "weight": 7}, {"site": "fra", "weight": 3}],
        "backup": [{"site": "lon", "weight": 1}]
      },
      {
        "regions": ["uk"],
        "primary": [{"site": "lon", "weight": 1}],
        "backup": [{"site": "ams", "weight": 1}]
      },
      {
        "regions": ["us", "br"],
        "primary": [
          {"site": "canary", "weight": 1}, {"site": "nyc", "weight": 20}, {"site": "sfo", "weight": 14}
        ],
        "backup": [{"site": "lon", "weight": 1}]
      }
    ]}
    `
  with_tool(() => {
    expect run_command("cdn.json --out out.json").exit_code == 0
    expect json.equals(read_file("out.json") else "", expected)
  })
}

test "the example's report is printed" with scenarios {
  with_tool(() => {
    expect run_command("cdn.json") == CommandResult { stdout: example_report }
    expect run_command("cdn.json --details").stdout.contains("With nyc down")
  })
}

test "the weights can be smaller" with scenarios {
  with_tool(() => {
    expect run_command("cdn.json --max-weight 3").stdout.contains("canary=1 nyc=3 sfo=2")
  })
}

test "a policy that's refused leaves the old records alone" with scenarios {
  with_tool(() => {
    write_file("short.json", example.replace("70", "60"))
    expect run_command("short.json -o out.json")
      == refusal(1, "policy.by_region[0].to.failover[0].split: the percentages must add up to 100")

    uncovered = `{"by_region": [{"regions": ["de"], "to": "ams"}]}`
    write_file(
      "gap.json",
      `{"sites": ["ams"], "regions": ["de", "fr"], "policy": ` + uncovered + "}",
    )
    expect run_command("gap.json -o out.json")
      == refusal(1, "the policy has no answer for fr, even with every site healthy")
    expect read_file("out.json") == "old"
  })
}

test "a wrong command line is refused" with scenarios {
  with_tool(() => {
    expect run_command("x") == refusal(2, `"x": no such file or folder`)
    expect run_command("cdn.json -o ./cdn.json") == refusal(2, "--out would overwrite the policy")
    expect run_command("cdn.json --max-weight {each("0", "1001", "many")}").exit_code == 2
    expect read_file("cdn.json") == example
  })
}

test "records that can't be written are reported" with scenarios {
  with_tool(() => {
    expect run_command("cdn.json -o nowhere/out.json")
      == refusal(3, `couldn't write the records: "nowhere/out.json": no such file or folder`)
  })
}

test "whatever fails, the records are the old ones or the new ones" with scenarios {
  with_tool(() => check_all_or_nothing("cdn.json -o out.json"))
}

test "a reader that goes away ends the tool with 141" with scenarios {
  with_tool(() => {
    process = start_command("cdn.json")
    process.close_output()
    expect process.wait_for_exit(1m) == 141
  })
}
