// How the command reads each shape of policy, and which policies it refuses.
import server/scenarios { read_file, run_command, write_file }
import ../main { example, refusal, with_tool }
import ./case { Case, expect_report }

test "a failover may have a by_region for each region" with scenarios {
  with_tool(() => expect_report(choice_for_each_region, ""))
}

test "a policy that's refused leaves the old records alone" with scenarios {
  with_tool(() => {
    write_file("short.json", example.replace("70", "60"))
    expect run_command("short.json -o out.json")
      == refusal(1, "policy.by_region[0].to.failover[0].split: the percentages must add up to 100")

    uncovered = `{"by_region": [{"regions": ["de"], "to": "ams"}]}`
    write_file(
      "gap.json",
      `{"sites": ["ams"], "regions": ["de", "fr"], "policy": ` + uncovered + "}",
    )
    expect run_command("gap.json -o out.json")
      == refusal(1, "the policy has no answer for fr, even with every site healthy")
    expect read_file("out.json") == "old"
  })
}

const choice_for_each_region = Case {
  policy: `
    {"sites": ["ams", "fra", "lon"], "regions": ["r0", "r1", "r2", "r3", "r4"], "policy":
      {"failover": [{"by_region": [{"regions": ["r0"], "to": "ams"}]}, {"by_region": [{"regions":
      ["r1"], "to": "fra"}]}, {"by_region": [{"regions": ["r2"], "to": "ams"}]}, {"by_region":
      [{"regions": ["r3"], "to": "fra"}]}, {"by_region": [{"regions": ["r4"], "to": "ams"}]},
      "lon"]}}
    `,
  report: """
    Records
      r0, r2, r4
        primary  ams=1
        backup   lon=1
      r1, r3
        primary  fra=1
        backup   lon=1

    Normal conditions (old -> new)
      r0: 0% moves
        ams  100%  ->  100%
      r2: 0% moves
        ams  100%  ->  100%
      r4: 0% moves
        ams  100%  ->  100%
      r1: 0% moves
        fra  100%  ->  100%
      r3: 0% moves
        fra  100%  ->  100%

    Single-site outages (a region that isn't named is served as it is normally)
      down  regions  moves  largest changes (old -> new)
      ams   r0          0%  none
      ams   r2          0%  none
      ams   r4          0%  none
      fra   r1          0%  none
      fra   r3          0%  none
      lon   -            -  no region uses it normally
      The models agree in every outage listed.

    """,
}
