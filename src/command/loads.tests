// What --loads adds to the report, and which records it refuses.
import server/scenarios { CommandResult, read_file, run_command, write_file }
import ../main { example_loads, refusal, with_tool }
import ./case { Case, expect_refused, run_case }

test "the loads follow the usual report, and don't change the records" with scenarios {
  with_tool(() => {
    options = each("", "--details", "--max-weight 50")
    plain = run_command("cdn.json -o plain.json {options}")
    checked = run_command("cdn.json -o out.json --loads loads.json {options}")
    expect checked.exit_code == 0 and checked.stdout.starts_with("{plain.stdout}\nSite loads\n")
    expect read_file("out.json") == read_file("plain.json")
  })
}

test "loads that can't be used leave the old records alone" with scenarios {
  with_tool(() => {
    write_file("typo.json", example_loads.replace("sfo", "sfx"))
    expect run_command("cdn.json -o out.json --loads typo.json")
      == refusal(1, "--loads: capacity.sfx: isn't one of the sites")
    expect run_command("cdn.json -o out.json --loads x")
      == refusal(2, `"x": no such file or folder`)
    expect read_file("out.json") == "old"
  })
}

test "an added overload is refused after the whole report, unless it's allowed" with scenarios {
  with_tool(() => {
    write_file("tight.json", example_loads.replace(`"canary": 200`, `"canary": 100`))
    refused = run_command("cdn.json --loads tight.json {each("", "-o out.json", "-o new.json")}")
    expect refused.exit_code == 4 and refused.stderr.contains("add or worsen an overload")
    expect refused.stdout.ends_with("  The new records add or worsen 2 overloads.\n")
    expect read_file("out.json") == "old" and read_file("new.json") is none

    expect run_command("cdn.json --loads tight.json -o out.json --allow-overload")
      == CommandResult { stdout: refused.stdout }
    expect run_command("cdn.json -o plain.json").exit_code == 0
    expect read_file("out.json") == read_file("plain.json")
  })
}

fn expect_saved_as_without_loads() {
  expect run_command("policy.json --out plain.json").exit_code == 0
  expect read_file("records.json") == read_file("plain.json")
}

test "records that would swamp a canary are only saved if that's allowed" with scenarios {
  with_tool(() => {
    given = swamped_canary
    expect_refused(run_case(given, "--out records.json"), given.report)
    expect read_file("records.json") is none
    expect run_case(given, "--out records.json --allow-overload")
      == CommandResult { stdout: given.report }
    expect_saved_as_without_loads()
  })
}

test "records that fill a site exactly, or worsen no overload, are saved" with scenarios {
  with_tool(() => {
    given = each(exactly_full, already_overloaded)
    expect run_case(given) == CommandResult { stdout: given.report }
    expect run_case(given, "--out records.json") == CommandResult { stdout: given.report }
    expect_saved_as_without_loads()
  })
}

test "an excess too small for the figures is still refused" with scenarios {
  with_tool(() => {
    expect_refused(run_case(tiny_excess, "--max-weight 5"), tiny_excess.report)
    expect_refused(run_case(largest_amounts), largest_amounts.report)
  })
}

test "a site with no capacity is named, and allowing overloads doesn't unprotect the loads"
    with scenarios {
  with_tool(() => {
    given = swamped_canary
    expect run_case(Case { ..given, loads: given.loads.replace(`"iad": 2400, `, "") })
      == refusal(1, "--loads: capacity.iad: is missing")
    expect run_case(given, "--out ./loads.json --allow-overload")
      == refusal(2, "--out would overwrite the loads")
  })
}

pub const swamped_canary = Case {
  policy: `
    {"sites": ["nyc", "iad", "sea"], "regions": ["br", "us"], "policy": {"split": [{"percent": 99,
      "to": {"failover": ["nyc", "iad"]}}, {"percent": 1, "to": "sea"}]}}
    `,
  loads: `
    {"traffic": {"br": 400, "us": 1800}, "capacity": {"nyc": 2600, "iad": 2400, "sea": 200}}
    `,
  report: """
    Records
      br, us
        primary  nyc=20 sea=1
        backup   iad=1

    Normal conditions (old -> new)
      br, us: 3.76% moves
        nyc  99.00%  ->  95.24%
        sea   1.00%  ->   4.76%

    Single-site outages (a region that isn't named is served as it is normally)
      down  regions   moves  largest changes (old -> new)
      nyc   br, us   99.00%  iad 99.00% -> 0%, sea 1.00% -> 100%
      iad   -             -  no region uses it normally
      sea   br, us       0%  none
      At worst, 99.00% moves, for br, us with nyc down.

    Site loads
      site  capacity  old normal  new normal  old peak  new peak  when
      nyc       2600        2178        2096      2200      2200  sea down
      iad       2400           0           0      2178         0  normally
      sea        200          22         105        22      2200  nyc down

    Overloads
      when      site  capacity  old   new  change  most added by
      nyc down  sea        200   22  2200  new     us
      The new records add or worsen 1 overload.

    """,
}

const exactly_full = Case {
  policy: `
    {"sites": ["a", "b", "c", "x"], "regions": ["r1", "r2", "r3", "uk", "idle"],
      "policy": {"by_region": [{"regions": ["r1", "r2", "r3"], "to": {"split": [{"percent": 25,
      "to": "a"}, {"percent": 50, "to": "b"}, {"percent": 25, "to": "c"}]}}, {"regions": ["uk"],
      "to": "x"}, {"regions": ["idle"], "to": "a"}]}}
    `,
  loads: `
    {"traffic": {"r1": 100, "r2": 100, "r3": 100, "uk": 250, "idle": 0}, "capacity": {"a": 150,
      "b": 200, "c": 150, "x": 250}}
    `,
  report: """
    Records
      r1, r2, r3
        primary  a=1 b=2 c=1
        backup   (empty)
      uk
        primary  x=1
        backup   (empty)
      idle
        primary  a=1
        backup   (empty)

    Normal conditions (old -> new)
      r1, r2, r3: 0% moves
        a  25.00%  ->  25.00%
        b  50.00%  ->  50.00%
        c  25.00%  ->  25.00%
      uk: 0% moves
        x  100%  ->  100%
      idle: 0% moves
        a  100%  ->  100%

    Single-site outages (a region that isn't named is served as it is normally)
      down  regions     moves  largest changes (old -> new)
      a     r1, r2, r3     0%  none
      a     idle           0%  no answer in either model
      b     r1, r2, r3     0%  none
      c     r1, r2, r3     0%  none
      x     uk             0%  no answer in either model
      The models agree in every outage listed.

    Site loads
      site  capacity  old normal  new normal  old peak  new peak  when
      a          150          75          75       150       150  b down
      b          200         150         150       200       200  a down
      c          150          75          75       150       150  b down
      x          250         250         250       250       250  normally

    Traffic with no answer in either model
      x down  250

    Overloads
      The new records add no overload.

    """,
}

const already_overloaded = Case {
  policy: `
    {"sites": ["fra", "ams", "par", "lon"], "regions": ["de", "uk"],
      "policy": {"by_region": [{"regions": ["de"], "to": {"split": [{"percent": 60,
      "to": {"failover": ["fra", "par"]}}, {"percent": 40, "to": "ams"}]}}, {"regions": ["uk"],
      "to": "lon"}]}}
    `,
  loads: `
    {"traffic": {"de": 1000, "uk": 700}, "capacity": {"fra": 900, "ams": 1000, "par": 500,
      "lon": 600}}
    `,
  report: """
    Records
      de
        primary  ams=2 fra=3
        backup   par=1
      uk
        primary  lon=1
        backup   (empty)

    Normal conditions (old -> new)
      de: 0% moves
        ams  40.00%  ->  40.00%
        fra  60.00%  ->  60.00%
      uk: 0% moves
        lon  100%  ->  100%

    Single-site outages (a region that isn't named is served as it is normally)
      down  regions   moves  largest changes (old -> new)
      fra   de       60.00%  par 60.00% -> 0%, ams 40.00% -> 100%
      ams   de           0%  none
      par   -             -  no region uses it normally
      lon   uk           0%  no answer in either model
      At worst, 60.00% moves, for de with fra down.

    Site loads
      site  capacity  old normal  new normal  old peak  new peak  when
      fra        900         600         600      1000      1000  ams down
      ams       1000         400         400       400      1000  fra down
      par        500           0           0       600         0  normally
      lon        600         700         700       700       700  normally

    Traffic with no answer in either model
      lon down  700

    Overloads
      when      site  capacity   old   new  change    most added by
      normally  lon        600   700   700  no worse  -
      fra down  par        500   600     0  cured     -
      ams down  fra        900  1000  1000  no worse  -
      The new records add no overload.

    """,
}

const tiny_excess = Case {
  policy: `
    {"sites": ["a", "b", "c"], "regions": ["west", "east"],
      "policy": {"split": [{"percent": 33.3333, "to": "a"}, {"percent": 33.3333, "to": "b"},
      {"percent": 33.3334, "to": "c"}]}}
    `,
  loads: `
    {"traffic": {"west": 500000, "east": 500000}, "capacity": {"a": 333333, "b": 300000,
      "c": 1000000}}
    `,
  report: """
    Records
      west, east
        primary  a=1 b=1 c=1
        backup   (empty)

    Normal conditions (old -> new)
      west, east: <0.01% moves
        a  33.33%  ->  33.33%
        b  33.33%  ->  33.33%
        c  33.33%  ->  33.33%

    Single-site outages (a region that isn't named is served as it is normally)
      down  regions      moves  largest changes (old -> new)
      a     west, east  <0.01%  c 50.00% -> 50.00%, b 50.00% -> 50.00%
      b     west, east  <0.01%  c 50.00% -> 50.00%, a 50.00% -> 50.00%
      c     west, east      0%  none
      At worst, <0.01% moves, for west, east with a down.

    Site loads
      site  capacity  old normal  new normal  old peak  new peak  when
      a       333333      333333      333334    500000    500000  b down
      b       300000      333333      333334    500000    500000  a down
      c      1000000      333334      333334    500001    500000  a down

    Overloads
      when      site  capacity     old     new  change    most added by
      normally  a       333333  333333  333334  new       west
      normally  b       300000  333333  333334  worse     west
      a down    b       300000  500000  500000  worse     west
      b down    a       333333  500000  500000  worse     west
      c down    a       333333  500000  500000  no worse  -
      c down    b       300000  500000  500000  no worse  -
      The new records add or worsen 4 overloads.

    """,
}

const largest_amounts = Case {
  policy: `
    {"sites": ["a", "b", "c"], "regions": ["p", "q"], "policy": {"by_region": [{"regions": ["p"],
      "to": {"failover": [{"split": [{"percent": 50, "to": "a"}, {"percent": 50, "to": "b"}]},
      "c"]}}, {"regions": ["q"], "to": {"split": [{"percent": 50, "to": {"failover": ["a", "c"]}},
      {"percent": 50, "to": "b"}]}}]}}
    `,
  loads: `
    {"traffic": {"p": 1000000000000, "q": 1}, "capacity": {"a": 1000000000000, "b": 1000000000000,
      "c": 0}}
    `,
  report: """
    Records
      p, q
        primary  a=1 b=1
        backup   c=1

    Normal conditions (old -> new)
      p: 0% moves
        a  50.00%  ->  50.00%
        b  50.00%  ->  50.00%
      q: 0% moves
        a  50.00%  ->  50.00%
        b  50.00%  ->  50.00%

    Single-site outages (a region that isn't named is served as it is normally)
      down  regions   moves  largest changes (old -> new)
      a     p            0%  none
      a     q        50.00%  c 50.00% -> 0%, b 50.00% -> 100%
      b     p            0%  none
      b     q            0%  none
      c     -             -  no region uses it normally
      At worst, 50.00% moves, for q with a down.

    Site loads
      site       capacity    old normal    new normal       old peak       new peak  when
      a     1000000000000  500000000001  500000000001  1000000000001  1000000000001  b down
      b     1000000000000  500000000001  500000000001  1000000000001  1000000000001  a down
      c                 0             0             0              1              0  normally

    Overloads
      when    site       capacity            old            new  change    most added by
      a down  b     1000000000000  1000000000001  1000000000001  worse     q
      a down  c                 0              1              0  cured     -
      b down  a     1000000000000  1000000000001  1000000000001  no worse  -
      The new records add or worsen 1 overload.

    """,
}
