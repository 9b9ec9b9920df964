// How the command reads each shape of policy, and which policies it refuses.
import server/scenarios { read_file, run_command, write_file }
import ../main { example, refusal, with_tool }
import ./case { Case, expect_report }

test "a failover may have a by_region for each region" with scenarios {
  with_tool(() => expect_report(choice_for_each_region, ""))
}

test "a branch that has nothing for a region is passed over, in a split or a failover"
    with scenarios {
  with_tool(() => expect_report(partly_covered, ""))
}

test "a branch of 0% is neither a standby nor left out" with scenarios {
  with_tool(() => expect_report(drained_branch, "--details"))
}

test "a policy that's refused leaves the old records alone" with scenarios {
  with_tool(() => {
    write_file("short.json", example.replace("70", "60"))
    expect run_command("short.json -o out.json")
      == refusal(1, "policy.by_region[0].to.failover[0].split: the percentages must add up to 100")

    uncovered = `{"by_region": [{"regions": ["de"], "to": "ams"}]}`
    write_file(
      "gap.json",
      `{"sites": ["ams"], "regions": ["de", "fr"], "policy": ` + uncovered + "}",
    )
    expect run_command("gap.json -o out.json")
      == refusal(1, "the policy has no answer for fr, even with every site healthy")
    expect read_file("out.json") == "old"
  })
}

fn expect_nothing_saved(policy: Str, message: Str) {
  write_file("policy.json", policy)
  expect run_command("policy.json --out records.json") == refusal(1, message)
  expect read_file("records.json") is none
}

test "a region that only a branch of 0% covers is refused" with scenarios {
  policy = `
    {"sites": ["ams", "fra"], "regions": ["de", "japan"], "policy": {"failover": [{"by_region":
      [{"regions": ["de"], "to": "ams"}]}, {"split": [{"percent": 100, "to": {"by_region":
      [{"regions": ["de"], "to": "fra"}]}}, {"percent": 0, "to": "fra"}]}]}}
    `
  message = "the policy has no answer for japan, even with every site healthy"
  with_tool(() => expect_nothing_saved(policy, message))
}

test "thirds that fall just short of 100% are refused" with scenarios {
  policy = `
    {"sites": ["ams", "fra", "lon"], "regions": ["de"], "policy": {"split": [{"percent": 33.33,
      "to": "ams"}, {"percent": 33.33, "to": "fra"}, {"percent": 33.33, "to": "lon"}]}}
    `
  with_tool(() => expect_nothing_saved(policy, "policy.split: the percentages must add up to 100"))
}

const choice_for_each_region = Case {
  policy: `
    {"sites": ["ams", "fra", "lon"], "regions": ["r0", "r1", "r2", "r3", "r4"], "policy":
      {"failover": [{"by_region": [{"regions": ["r0"], "to": "ams"}]}, {"by_region": [{"regions":
      ["r1"], "to": "fra"}]}, {"by_region": [{"regions": ["r2"], "to": "ams"}]}, {"by_region":
      [{"regions": ["r3"], "to": "fra"}]}, {"by_region": [{"regions": ["r4"], "to": "ams"}]},
      "lon"]}}
    `,
  report: """
    Records
      r0, r2, r4
        primary  ams=1
        backup   lon=1
      r1, r3
        primary  fra=1
        backup   lon=1

    Normal conditions (old -> new)
      r0: 0% moves
        ams  100%  ->  100%
      r2: 0% moves
        ams  100%  ->  100%
      r4: 0% moves
        ams  100%  ->  100%
      r1: 0% moves
        fra  100%  ->  100%
      r3: 0% moves
        fra  100%  ->  100%

    Single-site outages (a region that isn't named is served as it is normally)
      down  regions  moves  largest changes (old -> new)
      ams   r0          0%  none
      ams   r2          0%  none
      ams   r4          0%  none
      fra   r1          0%  none
      fra   r3          0%  none
      lon   -            -  no region uses it normally
      The models agree in every outage listed.

    """,
}

const partly_covered = Case {
  policy: `
    {"sites": ["ams", "fra", "lon", "nyc"], "regions": ["us", "de", "uk", "nl", "br", "fr"],
      "policy": {"failover": [{"split": [{"percent": 60, "to": {"by_region": [{"regions": ["de",
      "nl"], "to": "fra"}, {"regions": ["fr"], "to": "ams"}]}}, {"percent": 40, "to": {"by_region":
      [{"regions": ["uk"], "to": "lon"}], "otherwise": {"by_region": [{"regions": ["de", "nl"],
      "to": "ams"}]}}}]}, {"by_region": [{"regions": ["fr"], "to": "lon"}]}, "nyc"]}}
    `,
  report: """
    Records
      us, br
        primary  nyc=1
        backup   (empty)
      de, nl
        primary  ams=2 fra=3
        backup   nyc=1
      uk
        primary  lon=1
        backup   nyc=1
      fr
        primary  ams=1
        backup   lon=1

    Normal conditions (old -> new)
      us, br: 0% moves
        nyc  100%  ->  100%
      de, nl: 0% moves
        ams  40.00%  ->  40.00%
        fra  60.00%  ->  60.00%
      uk: 0% moves
        lon  100%  ->  100%
      fr: 0% moves
        ams  100%  ->  100%

    Single-site outages (a region that isn't named is served as it is normally)
      down  regions  moves  largest changes (old -> new)
      ams   de, nl      0%  none
      ams   fr          0%  none
      fra   de, nl      0%  none
      lon   uk          0%  none
      nyc   us, br      0%  no answer in either model
      The models agree in every outage listed.

    Standbys left out (the old policy used them only with several sites down)
      fr: nyc

    """,
}

const drained_branch = Case {
  policy: `
    {"sites": ["ams", "fra", "lon"], "regions": ["de", "uk"], "policy": {"by_region": [{"regions":
      ["de"], "to": {"split": [{"percent": 100, "to": "ams"}, {"percent": 0, "to": "fra"}]}}],
      "otherwise": {"failover": ["lon", "ams"]}}}
    `,
  report: """
    Records
      de
        primary  ams=1
        backup   (empty)
      uk
        primary  lon=1
        backup   ams=1

    Normal conditions (old -> new)
      de: 0% moves
        ams  100%  ->  100%
      uk: 0% moves
        lon  100%  ->  100%

    With ams down (old -> new)
      de: no answer in either model

    With fra down (old -> new)
      no region uses it normally

    With lon down (old -> new)
      uk: 0% moves
        ams  100%  ->  100%

    Single-site outages (a region that isn't named is served as it is normally)
      down  regions  moves  largest changes (old -> new)
      ams   de          0%  no answer in either model
      fra   -            -  no region uses it normally
      lon   uk          0%  none
      The models agree in every outage listed.

    """,
}
