import ./samples { by_region, failover, site, split }

fn file_with(policy_json: Str) -> Text {
  `{"sites": ["a", "b"], "regions": ["east", "west"], "policy": ` + policy_json + "}"
}

fn complaint(file: Str) -> Text {
  _ = parse(file) catch e { return e.message }
  "accepted"
}

fn policy_complaint(policy_json: Str) -> Text { complaint(file_with(policy_json)) }

test "every kind of policy is read" {
  written = `
    {
      "by_region": [{"regions": ["east"], "to": {"failover": ["a", "b"]}}],
      "otherwise": {"split": [{"percent": 100, "to": "b"}, {"percent": 0, "to": "a"}]}
    }
    `
  network = parse(file_with(written))
  expect network.sites.keys() == ["a", "b"] and network.regions.keys() == ["east", "west"]
  expect network.policy == by_region(
    "east",
    failover([site("a"), site("b")]),
    split([(100, site("b")), (0, site("a"))]),
  )
}

test "any policy is read back as it was written" (seed: u64) {
  sample = samples.random_policy(seed)
  network = parse(samples.policy_file(sample))
  expect network.policy == sample
  expect network.sites.keys() == samples.sites and network.regions.keys() == samples.regions
}

fn split_json(first: Str, second: Str) -> Text {
  `{"split": [{"to": "a", "percent": ` + first + `}, {"to": "b", "percent": ` + second + "}]}"
}

test "a percentage is read exactly" {
  :split(branches) = parse(file_with(split_json("99.9999", "1e-4"))).policy else panic("a split")
  expect branches.list.map(branch => Int(branch.millionths)) == [999_999, 1]
}

const not_a_policy = "must be a site's name, or an object with split, failover or by_region"
const not_a_name = "must be a name, with no spaces, commas or control characters"
const not_a_percentage = "must be a number from 0.0000 to 100.0000, with at most 4 decimal places"

test "wrong percentages are refused" {
  expect policy_complaint(split_json("60", each("39.9999", "40.0001")))
    == "policy.split: the percentages must add up to 100"
  expect policy_complaint(split_json(each("110", "-10", "0.00001", "1e99"), "0"))
    == "policy.split[0].percent: {not_a_percentage}"
}

test "a policy of the wrong shape is refused" {
  expect policy_complaint(each("7", "null", `{"fail_over": ["a"]}`)) == "policy: {not_a_policy}"
  expect policy_complaint(`{"split": [{"percent": 100}]}`) == "policy.split[0].to: {not_a_policy}"
  expect policy_complaint(`{"failover": []}`) == "policy.failover: can't be empty"
  expect policy_complaint(`{"split": [], "failover": []}`) == "policy.failover: isn't allowed here"
  expect policy_complaint(`{"by_region": [], "default": "b"}`)
    == "policy.default: isn't allowed here"
}

test "a policy may only use the listed names, and a region has one rule" {
  expect policy_complaint(`{"failover": ["a", "A"]}`)
    == "policy.failover[1]: isn't one of the sites"
  expect policy_complaint(`{"by_region": [{"regions": ["south"], "to": "a"}]}`)
    == "policy.by_region[0].regions[0]: isn't one of the regions"

  rule = `{"regions": ["east"], "to": "a"}`
  expect policy_complaint(`{"by_region": [` + "{rule}, {rule}]}")
    == "policy.by_region[1].regions[0]: is already in this by_region"
}

test "wrong names are refused" {
  expect complaint(`{"sites": ["a", "a"]}`) == "sites[1]: is listed twice"
  expect complaint(`{"sites": ["a"], "regions": []}`) == "regions: can't be empty"
  expect complaint(`{"sites": ["` + each("", "a b", "a,b", `a\u001b`) + `"]}`)
    == "sites[0]: {not_a_name}"
}

// The JSON reader turns each half into U+FFFD, which would make different names equal.
test "half of a character is refused, wherever it is" {
  file = `{"sites": ["\ufffd"], "regions": ["\ufffd"], "policy": `
    + `{"by_region": [{"regions": ["\ufffd"], "to": "\ufffd"}]}}`
  expect complaint(file) == "accepted"

  pieces = file.split_text("fffd").map(piece => copy piece)
  at = each(0..4)
  damaged = pieces[..=at].join("fffd") + each("d800", "dc01") + pieces[at + 1..].join("fffd")
  expect complaint(damaged) == `the input has a \u escape that's only half of a character`
}

expect complaint(`{"sites": ["\ud83c\udf0d"], "regions": ["\\ud800"], "policy": "🌍"}`)
  == "accepted"

test "a file that isn't plain JSON is refused" {
  expect complaint("") == "the input must be JSON, but is empty"
  expect complaint("\{\n  oops")
    == "the input must be JSON, but has a syntax error at line 2, column 3"
  expect policy_complaint(`{"failover": ["a"], "failover": ["b"]}`)
    == "the input has a duplicate key in an object"
}

fn nested_failovers(depth: Size) -> Text {
  `{"failover": [`.repeat(depth) + `"a"` + "]}".repeat(depth)
}

expect policy_complaint(nested_failovers(499)) == "accepted"

expect policy_complaint(nested_failovers(500))
  == "the input is nested too deeply: the limit is 1000 levels"

const good_traffic = `{"east": 1, "west": 2}`
const good_capacity = `{"a": 3, "b": 4}`

fn loads_file(traffic: Str = good_traffic, capacity: Str = good_capacity) -> Text {
  `{"traffic": ` + traffic + `, "capacity": ` + capacity + "}"
}

fn loads_in(file: Str) -> Loads { parse_loads(file, parse(file_with(`"a"`))) }

fn loads_complaint(file: Str) -> Text {
  _ = loads_in(file) catch e { return e.message }
  "accepted"
}

test "loads are read exactly, and put in the policy's order" {
  loads =
    loads_in(`{"capacity": {"b": 9e2, "a": 7.0}, "traffic": {"west": 1000000000000, "east": 0}}`)
  expect loads.traffic.map((name, amount) => "{name}={amount}") == ["east=0", "west=1000000000000"]
  expect loads.capacity.map((name, amount) => "{name}={amount}") == ["a=7", "b=900"]
}

test "a bad amount is refused by its name" {
  deep = "[".repeat(200) + "]".repeat(200)
  amount = each(
    "-1",
    "0.5",
    "1000000000001",
    "1e99",
    "null",
    `"9"`,
    `"9.000000000000000001e18"`,
    `"100000000000.000000"`,
    deep[..],
  )
  expect loads_complaint(loads_file(capacity: `{"a": 1, "b": ` + amount + "}"))
    == "capacity.b: must be a whole number from 0 to 1,000,000,000,000"
}

test "the loads name each region and each site once" {
  expect loads_complaint(loads_file(`{"east": 1}`)) == "traffic.west: is missing"
  expect loads_complaint(loads_file(capacity: "\{}")) == "capacity.a: is missing"
  expect loads_complaint(loads_file(`{"east": 1, "west": 2, "a": 3}`))
    == "traffic.a: isn't one of the regions"
  expect loads_complaint(loads_file(capacity: `{"A": 1}`)) == "capacity.A: isn't one of the sites"
  expect loads_complaint(loads_file(`{"east": 1, "west": 2, "e\u0061st": 1}`))
    == "traffic.east: is listed twice"
}

test "the loads have each of their two keys once" {
  expect loads_complaint(`{"traffic": ` + good_traffic + "}") == "capacity: is needed"
  expect loads_complaint(loads_file("[]")) == "traffic: must be an object"
  expect loads_complaint(loads_file(good_traffic + `, "unit": 1`)) == "unit: isn't allowed here"
  expect loads_complaint(loads_file(good_traffic + `, "traffic": ` + good_traffic))
    == "traffic: is listed twice"
  expect loads_complaint("[]") == "the input must be an object"
}

test "half of a character in the loads isn't taken for another name" {
  network = parse(`{"sites": ["a"], "regions": ["\ufffd"], "policy": "a"}`)
  expect parse_loads(loads_file(`{"\ufffd": 1}`, `{"a": 1}`), network).traffic.size == 1
  expect parse_loads(loads_file(`{"\ud800": 1}`, `{"a": 1}`), network) fails InvalidInput {
    message: `the input has a \u escape that's only half of a character`,
  }
}

test "an odd name in the loads is shown, though a very long one is cut short" {
  name = each("us-east.1", "東京", "n".repeat(300)[..])
  expect loads_complaint(loads_file("\{\"{name}\": 1}")).contains(name.first_bytes(100))
}
