// What --max-weight does to the records.
import server/scenarios { run_command, write_file }
import ../main { example, with_tool }
import ./case { Case, expect_report }

test "the weights can be smaller" with scenarios {
  with_tool(() => {
    expect run_command("cdn.json --max-weight 3").stdout.contains("canary=1 nyc=3 sfo=2")
  })
}

test "the weights can be as large as the largest limit" with scenarios {
  with_tool(() => {
    write_file("fine.json", example.replace("70", "99.9").replace("30", "0.1"))
    expect run_command("fine.json --max-weight 1000").stdout.contains("ams=999 fra=1\n")
  })
}

test "the smallest share keeps a weight of one, even at the smallest limit" with scenarios {
  with_tool(() => expect_report(smallest_share, "--max-weight 1"))
}

const smallest_share = Case {
  policy: `
    {"sites": ["ams", "fra"], "regions": ["de"], "policy": {"split": [{"percent": 99.9999, "to":
      "ams"}, {"percent": 0.0001, "to": "fra"}]}}
    `,
  report: """
    Records
      de
        primary  ams=1 fra=1
        backup   (empty)

    Normal conditions (old -> new)
      de: 50.00% moves
        ams  >99.99%  ->  50.00%
        fra   <0.01%  ->  50.00%

    Single-site outages (a region that isn't named is served as it is normally)
      down  regions  moves  largest changes (old -> new)
      ams   de          0%  none
      fra   de          0%  none
      At worst, 50.00% moves, for de with every site healthy.

    """,
}
