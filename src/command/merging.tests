// What --merge-within does to the records and the report.
import json
import server/scenarios { read_file }
import ../main { with_tool }
import ./case { Case, expect_refused, expect_report, run_case }

test "records that are just close enough are merged, and saved that way" with scenarios {
  expected = `
    {"records": [
      {
        "regions": ["de", "nl", "be"],
        "primary": [{"site": "ams", "weight": 7}, {"site": "fra", "weight": 3}],
        "backup": []
      },
      {"regions": ["us"], "primary": [{"site": "nyc", "weight": 1}], "backup": []}
    ]}
    `
  with_tool(() => {
    expect_report(just_within, "--merge-within 5 --out records.json")
    expect json.equals(read_file("records.json") else "", expected)
  })
}

test "the records are counted even if none is merged" with scenarios {
  with_tool(() => expect_report(just_beyond, "--merge-within 4.9999"))
}

test "a record joins the first kept one whose lists are both close" with scenarios {
  with_tool(() => {
    expect_report(first_kept_record, "--merge-within 5 --max-weight 100")
    expect_report(distant_backup, "--merge-within 10")
  })
}

test "even at 100, only records with the same sites are merged" with scenarios {
  with_tool(() => expect_report(different_sites, "--merge-within 100"))
}

test "an overload that only merging adds is refused" with scenarios {
  with_tool(() => {
    given = added_overload
    expect_refused(run_case(given, "--merge-within 5 --out records.json"), given.report)
    expect read_file("records.json") is none
    expect run_case(given).exit_code == 0
  })
}

const just_within = Case {
  policy: `
    {"sites": ["ams", "fra", "nyc"], "regions": ["de", "us", "nl", "be"], "policy": {"by_region":
      [{"regions": ["de", "be"], "to": {"split": [{"percent": 70, "to": "ams"}, {"percent": 30,
      "to": "fra"}]}}, {"regions": ["nl"], "to": {"split": [{"percent": 75, "to": "ams"},
      {"percent": 25, "to": "fra"}]}}, {"regions": ["us"], "to": "nyc"}]}}
    `,
  report: """
    Records
      de, nl, be
        primary  ams=7 fra=3
        backup   (empty)
      us
        primary  nyc=1
        backup   (empty)
      Records before merging: 3. After: 2.

    Normal conditions (old -> new)
      de, be: 0% moves
        ams  70.00%  ->  70.00%
        fra  30.00%  ->  30.00%
      nl: 5.00% moves
        ams  75.00%  ->  70.00%
        fra  25.00%  ->  30.00%
      us: 0% moves
        nyc  100%  ->  100%

    Single-site outages (a region that isn't named is served as it is normally)
      down  regions  moves  largest changes (old -> new)
      ams   de, be      0%  none
      ams   nl          0%  none
      fra   de, be      0%  none
      fra   nl          0%  none
      nyc   us          0%  no answer in either model
      At worst, 5.00% moves, for nl with every site healthy.

    """,
}

const just_beyond = Case {
  policy: just_within.policy,
  report: """
    Records
      de, be
        primary  ams=7 fra=3
        backup   (empty)
      us
        primary  nyc=1
        backup   (empty)
      nl
        primary  ams=3 fra=1
        backup   (empty)
      Records before merging: 3. After: 3.

    Normal conditions (old -> new)
      de, be: 0% moves
        ams  70.00%  ->  70.00%
        fra  30.00%  ->  30.00%
      us: 0% moves
        nyc  100%  ->  100%
      nl: 0% moves
        ams  75.00%  ->  75.00%
        fra  25.00%  ->  25.00%

    Single-site outages (a region that isn't named is served as it is normally)
      down  regions  moves  largest changes (old -> new)
      ams   de, be      0%  none
      ams   nl          0%  none
      fra   de, be      0%  none
      fra   nl          0%  none
      nyc   us          0%  no answer in either model
      The models agree in every outage listed.

    """,
}

const first_kept_record = Case {
  policy: `
    {"sites": ["ams", "fra"], "regions": ["p", "q", "r", "s", "t"], "policy": {"by_region":
      [{"regions": ["p"], "to": {"split": [{"percent": 52, "to": "ams"}, {"percent": 48, "to":
      "fra"}]}}, {"regions": ["q"], "to": {"split": [{"percent": 56, "to": "ams"}, {"percent": 44,
      "to": "fra"}]}}, {"regions": ["r"], "to": {"split": [{"percent": 60, "to": "ams"}, {"percent":
      40, "to": "fra"}]}}, {"regions": ["s"], "to": {"split": [{"percent": 57, "to": "ams"},
      {"percent": 43, "to": "fra"}]}}, {"regions": ["t"], "to": {"split": [{"percent": 48, "to":
      "ams"}, {"percent": 52, "to": "fra"}]}}]}}
    `,
  report: """
    Records
      p, q, s, t
        primary  ams=13 fra=12
        backup   (empty)
      r
        primary  ams=3 fra=2
        backup   (empty)
      Records before merging: 5. After: 2.

    Normal conditions (old -> new)
      p: 0% moves
        ams  52.00%  ->  52.00%
        fra  48.00%  ->  48.00%
      q: 4.00% moves
        ams  56.00%  ->  52.00%
        fra  44.00%  ->  48.00%
      s: 5.00% moves
        ams  57.00%  ->  52.00%
        fra  43.00%  ->  48.00%
      t: 4.00% moves
        ams  48.00%  ->  52.00%
        fra  52.00%  ->  48.00%
      r: 0% moves
        ams  60.00%  ->  60.00%
        fra  40.00%  ->  40.00%

    Single-site outages (a region that isn't named is served as it is normally)
      down  regions  moves  largest changes (old -> new)
      ams   p           0%  none
      ams   q           0%  none
      ams   s           0%  none
      ams   t           0%  none
      ams   r           0%  none
      fra   p           0%  none
      fra   q           0%  none
      fra   s           0%  none
      fra   t           0%  none
      fra   r           0%  none
      At worst, 5.00% moves, for s with every site healthy.

    """,
}

const distant_backup = Case {
  policy: `
    {"sites": ["ams", "fra", "lon", "par"], "regions": ["de", "nl", "be"], "policy": {"by_region":
      [{"regions": ["de"], "to": {"failover": [{"split": [{"percent": 50, "to": "ams"}, {"percent":
      50, "to": "fra"}]}, {"split": [{"percent": 50, "to": "lon"}, {"percent": 50, "to":
      "par"}]}]}}, {"regions": ["nl"], "to": {"failover": [{"split": [{"percent": 50, "to": "ams"},
      {"percent": 50, "to": "fra"}]}, {"split": [{"percent": 80, "to": "lon"}, {"percent": 20, "to":
      "par"}]}]}}, {"regions": ["be"], "to": {"failover": [{"split": [{"percent": 60, "to": "ams"},
      {"percent": 40, "to": "fra"}]}, {"split": [{"percent": 60, "to": "lon"}, {"percent": 40, "to":
      "par"}]}]}}]}}
    `,
  report: """
    Records
      de, be
        primary  ams=1 fra=1
        backup   lon=1 par=1
      nl
        primary  ams=1 fra=1
        backup   lon=4 par=1
      Records before merging: 3. After: 2.

    Normal conditions (old -> new)
      de: 0% moves
        ams  50.00%  ->  50.00%
        fra  50.00%  ->  50.00%
      be: 10.00% moves
        ams  60.00%  ->  50.00%
        fra  40.00%  ->  50.00%
      nl: 0% moves
        ams  50.00%  ->  50.00%
        fra  50.00%  ->  50.00%

    Single-site outages (a region that isn't named is served as it is normally)
      down  regions  moves  largest changes (old -> new)
      ams   de          0%  none
      ams   be          0%  none
      ams   nl          0%  none
      fra   de          0%  none
      fra   be          0%  none
      fra   nl          0%  none
      lon   -            -  no region uses it normally
      par   -            -  no region uses it normally
      At worst, 10.00% moves, for be with every site healthy.

    Backup lists that differ (with every primary site down, old -> new)
      be: 10.00% moves
        lon  60.00%  ->  50.00%
        par  40.00%  ->  50.00%

    """,
}

const different_sites = Case {
  policy: `
    {"sites": ["ams", "fra", "lon"], "regions": ["de", "nl", "be", "fr"], "policy": {"by_region":
      [{"regions": ["de"], "to": {"split": [{"percent": 95, "to": "ams"}, {"percent": 5, "to":
      "fra"}]}}, {"regions": ["nl"], "to": "ams"}, {"regions": ["be"], "to": {"failover": [{"split":
      [{"percent": 95, "to": "ams"}, {"percent": 5, "to": "fra"}]}, "lon"]}}, {"regions": ["fr"],
      "to": {"split": [{"percent": 5, "to": "ams"}, {"percent": 95, "to": "fra"}]}}]}}
    `,
  report: """
    Records
      de, fr
        primary  ams=19 fra=1
        backup   (empty)
      nl
        primary  ams=1
        backup   (empty)
      be
        primary  ams=19 fra=1
        backup   lon=1
      Records before merging: 4. After: 3.

    Normal conditions (old -> new)
      de: 0% moves
        ams  95.00%  ->  95.00%
        fra   5.00%  ->   5.00%
      fr: 90.00% moves
        ams   5.00%  ->  95.00%
        fra  95.00%  ->   5.00%
      nl: 0% moves
        ams  100%  ->  100%
      be: 0% moves
        ams  95.00%  ->  95.00%
        fra   5.00%  ->   5.00%

    Single-site outages (a region that isn't named is served as it is normally)
      down  regions  moves  largest changes (old -> new)
      ams   de          0%  none
      ams   fr          0%  none
      ams   nl          0%  no answer in either model
      ams   be          0%  none
      fra   de          0%  none
      fra   fr          0%  none
      fra   be          0%  none
      lon   -            -  no region uses it normally
      At worst, 90.00% moves, for fr with every site healthy.

    """,
}

const added_overload = Case {
  policy: `
    {"sites": ["ams", "fra"], "regions": ["de", "nl"], "policy": {"by_region": [{"regions": ["de"],
      "to": {"split": [{"percent": 75, "to": "ams"}, {"percent": 25, "to": "fra"}]}}, {"regions":
      ["nl"], "to": {"split": [{"percent": 70, "to": "ams"}, {"percent": 30, "to": "fra"}]}}]}}
    `,
  loads: `
    {"traffic": {"de": 100, "nl": 1000}, "capacity": {"ams": 800, "fra": 1100}}
    `,
  report: """
    Records
      de, nl
        primary  ams=3 fra=1
        backup   (empty)
      Records before merging: 2. After: 1.

    Normal conditions (old -> new)
      de: 0% moves
        ams  75.00%  ->  75.00%
        fra  25.00%  ->  25.00%
      nl: 5.00% moves
        ams  70.00%  ->  75.00%
        fra  30.00%  ->  25.00%

    Single-site outages (a region that isn't named is served as it is normally)
      down  regions  moves  largest changes (old -> new)
      ams   de          0%  none
      ams   nl          0%  none
      fra   de          0%  none
      fra   nl          0%  none
      At worst, 5.00% moves, for nl with every site healthy.

    Site loads
      site  capacity  old normal  new normal  old peak  new peak  when
      ams        800         775         825      1100      1100  fra down
      fra       1100         325         275      1100      1100  ams down

    Overloads
      when      site  capacity   old   new  change    most added by
      normally  ams        800   775   825  new       nl
      fra down  ams        800  1100  1100  no worse  -
      The new records add or worsen 1 overload.

    """,
}
