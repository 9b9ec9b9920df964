// How the report is printed, and what its verdict and its section on backup lists say.
import server/scenarios { CommandResult, run_command, start_command }
import ../main { with_tool }
import ./case { Case, expect_report, run_case }

const example_report: Str = embed "../../examples/cdn.txt"

test "the example's report is printed" with scenarios {
  with_tool(() => {
    expect run_command("cdn.json") == CommandResult { stdout: example_report }
    expect run_command("cdn.json --details").stdout.contains("With nyc down")
  })
}

test "a reader that goes away ends the tool with 141" with scenarios {
  with_tool(() => {
    process = start_command("cdn.json")
    process.close_output()
    expect process.wait_for_exit(1m) == 141
  })
}

test "the verdict gives what moves normally, if no outage moves as much" with scenarios {
  with_tool(() => {
    expect_report(only_differs_normally, "")
    expect_report(differs_most_normally, "--details")
  })
}

test "the verdict names an outage that moves just as much as normal conditions" with scenarios {
  with_tool(() => expect_report(tie_with_outage, ""))
}

test "a backup list that differs is shown, and changes neither the verdict nor the exit code"
    with scenarios {
  with_tool(() => {
    expect_report(differing_backups, "")
    given = backup_above_capacity
    expect run_case(given) == CommandResult { stdout: given.report }
  })
}

const only_differs_normally = Case {
  policy: `
    {"sites": ["ams", "fra"], "regions": ["de"], "policy": {"split": [{"percent": 99, "to": "ams"},
      {"percent": 1, "to": "fra"}]}}
    `,
  report: """
    Records
      de
        primary  ams=20 fra=1
        backup   (empty)

    Normal conditions (old -> new)
      de: 3.76% moves
        ams  99.00%  ->  95.24%
        fra   1.00%  ->   4.76%

    Single-site outages (a region that isn't named is served as it is normally)
      down  regions  moves  largest changes (old -> new)
      ams   de          0%  none
      fra   de          0%  none
      At worst, 3.76% moves, for de with every site healthy.

    """,
}

const differs_most_normally = Case {
  policy: `
    {"sites": ["ams", "fra", "lon"], "regions": ["nl", "de"], "policy": {"by_region": [{"regions":
      ["de"], "to": {"split": [{"percent": 98, "to": "ams"}, {"percent": 1, "to": "fra"},
      {"percent": 1, "to": "lon"}]}}, {"regions": ["nl"], "to": {"split": [{"percent": 98, "to":
      "ams"}, {"percent": 1, "to": "fra"}, {"percent": 1, "to": "lon"}]}}]}}
    `,
  report: """
    Records
      nl, de
        primary  ams=20 fra=1 lon=1
        backup   (empty)

    Normal conditions (old -> new)
      nl: 7.09% moves
        ams  98.00%  ->  90.91%
        fra   1.00%  ->   4.55%
        lon   1.00%  ->   4.55%
      de: 7.09% moves
        ams  98.00%  ->  90.91%
        fra   1.00%  ->   4.55%
        lon   1.00%  ->   4.55%

    With ams down (old -> new)
      nl: 0% moves
        fra  50.00%  ->  50.00%
        lon  50.00%  ->  50.00%
      de: 0% moves
        fra  50.00%  ->  50.00%
        lon  50.00%  ->  50.00%

    With fra down (old -> new)
      nl: 3.75% moves
        ams  98.99%  ->  95.24%
        lon   1.01%  ->   4.76%
      de: 3.75% moves
        ams  98.99%  ->  95.24%
        lon   1.01%  ->   4.76%

    With lon down (old -> new)
      nl: 3.75% moves
        ams  98.99%  ->  95.24%
        fra   1.01%  ->   4.76%
      de: 3.75% moves
        ams  98.99%  ->  95.24%
        fra   1.01%  ->   4.76%

    Single-site outages (a region that isn't named is served as it is normally)
      down  regions  moves  largest changes (old -> new)
      ams   nl          0%  none
      ams   de          0%  none
      fra   nl       3.75%  ams 98.99% -> 95.24%, lon 1.01% -> 4.76%
      fra   de       3.75%  ams 98.99% -> 95.24%, lon 1.01% -> 4.76%
      lon   nl       3.75%  ams 98.99% -> 95.24%, fra 1.01% -> 4.76%
      lon   de       3.75%  ams 98.99% -> 95.24%, fra 1.01% -> 4.76%
      At worst, 7.09% moves, for nl with every site healthy.

    """,
}

const tie_with_outage = Case {
  policy: `
    {"sites": ["ams", "fra", "lon"], "regions": ["de", "uk"], "policy": {"by_region": [{"regions":
      ["de"], "to": {"split": [{"percent": 99, "to": "ams"}, {"percent": 1, "to": "fra"}]}},
      {"regions": ["uk"], "to": {"failover": ["lon", {"split": [{"percent": 99, "to": "ams"},
      {"percent": 1, "to": "fra"}]}]}}]}}
    `,
  report: """
    Records
      de
        primary  ams=20 fra=1
        backup   (empty)
      uk
        primary  lon=1
        backup   ams=20 fra=1

    Normal conditions (old -> new)
      de: 3.76% moves
        ams  99.00%  ->  95.24%
        fra   1.00%  ->   4.76%
      uk: 0% moves
        lon  100%  ->  100%

    Single-site outages (a region that isn't named is served as it is normally)
      down  regions  moves  largest changes (old -> new)
      ams   de          0%  none
      fra   de          0%  none
      lon   uk       3.76%  ams 99.00% -> 95.24%, fra 1.00% -> 4.76%
      At worst, 3.76% moves, for uk with lon down.

    Backup lists that differ (with every primary site down, old -> new)
      uk: 3.76% moves
        ams  99.00%  ->  95.24%
        fra   1.00%  ->   4.76%

    """,
}

const differing_backups = Case {
  policy: `
    {"sites": ["ams", "fra", "lon", "par"], "regions": ["de", "nl", "be", "uk", "fr"], "policy":
      {"by_region": [{"regions": ["de"], "to": {"failover": [{"split": [{"percent": 50, "to":
      "ams"}, {"percent": 50, "to": "fra"}]}, {"split": [{"percent": 99.9, "to": "lon"}, {"percent":
      0.1, "to": "par"}]}]}}, {"regions": ["nl"], "to": {"failover": [{"split": [{"percent": 50,
      "to": "ams"}, {"percent": 50, "to": "fra"}]}, {"split": [{"percent": 50, "to": "lon"},
      {"percent": 50, "to": "par"}]}]}}, {"regions": ["be"], "to": {"failover": [{"split":
      [{"percent": 50, "to": "ams"}, {"percent": 50, "to": "fra"}]}, {"split": [{"percent": 50.0001,
      "to": "lon"}, {"percent": 49.9999, "to": "par"}]}]}}, {"regions": ["uk"], "to": {"failover":
      ["lon", {"split": [{"percent": 99, "to": "ams"}, {"percent": 1, "to": "fra"}]}, "par"]}},
      {"regions": ["fr"], "to": "par"}]}}
    `,
  report: """
    Records
      de
        primary  ams=1 fra=1
        backup   lon=20 par=1
      nl, be
        primary  ams=1 fra=1
        backup   lon=1 par=1
      uk
        primary  lon=1
        backup   ams=20 fra=1
      fr
        primary  par=1
        backup   (empty)

    Normal conditions (old -> new)
      de: 0% moves
        ams  50.00%  ->  50.00%
        fra  50.00%  ->  50.00%
      nl: 0% moves
        ams  50.00%  ->  50.00%
        fra  50.00%  ->  50.00%
      be: 0% moves
        ams  50.00%  ->  50.00%
        fra  50.00%  ->  50.00%
      uk: 0% moves
        lon  100%  ->  100%
      fr: 0% moves
        par  100%  ->  100%

    Single-site outages (a region that isn't named is served as it is normally)
      down  regions  moves  largest changes (old -> new)
      ams   de          0%  none
      ams   nl          0%  none
      ams   be          0%  none
      fra   de          0%  none
      fra   nl          0%  none
      fra   be          0%  none
      lon   uk       3.76%  ams 99.00% -> 95.24%, fra 1.00% -> 4.76%
      par   fr          0%  no answer in either model
      At worst, 3.76% moves, for uk with lon down.

    Backup lists that differ (with every primary site down, old -> new)
      de: 4.66% moves
        lon  99.90%  ->  95.24%
        par   0.10%  ->   4.76%
      be: <0.01% moves
        lon  50.00%  ->  50.00%
        par  50.00%  ->  50.00%
      uk: 3.76% moves
        ams  99.00%  ->  95.24%
        fra   1.00%  ->   4.76%

    Standbys left out (the old policy used them only with several sites down)
      uk: par

    """,
}

const backup_above_capacity = Case {
  policy: `
    {"sites": ["ams", "fra", "lon", "par"], "regions": ["de"], "policy": {"failover": [{"split":
      [{"percent": 50, "to": "ams"}, {"percent": 50, "to": "fra"}]}, {"split": [{"percent": 99.9,
      "to": "lon"}, {"percent": 0.1, "to": "par"}]}]}}
    `,
  loads: `
    {"traffic": {"de": 1000}, "capacity": {"ams": 1000, "fra": 1000, "lon": 1000, "par": 5}}
    `,
  report: """
    Records
      de
        primary  ams=1 fra=1
        backup   lon=20 par=1

    Normal conditions (old -> new)
      de: 0% moves
        ams  50.00%  ->  50.00%
        fra  50.00%  ->  50.00%

    Single-site outages (a region that isn't named is served as it is normally)
      down  regions  moves  largest changes (old -> new)
      ams   de          0%  none
      fra   de          0%  none
      lon   -            -  no region uses it normally
      par   -            -  no region uses it normally
      The models agree in every outage listed.

    Backup lists that differ (with every primary site down, old -> new)
      de: 4.66% moves
        lon  99.90%  ->  95.24%
        par   0.10%  ->   4.76%

    Site loads
      site  capacity  old normal  new normal  old peak  new peak  when
      ams       1000         500         500      1000      1000  fra down
      fra       1000         500         500      1000      1000  ams down
      lon       1000           0           0         0         0  normally
      par          5           0           0         0         0  normally

    Overloads
      The new records add no overload.

    """,
}
