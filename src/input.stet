// Reads a policy file or a loads file, and refuses one that could be a slip of the operator's.
// README.md describes the formats.
import error
import json { Node }
import ./policy { Branch, Branches, Policy, Rule, Rules, all_traffic, can_reach }

// Sites and regions are in the file's order.
pub data Network { sites: Set<Text>, regions: Set<Text>, policy: Policy }

pub type Amount = Int where 0 <= it <= max_amount

// Each region's traffic and each site's capacity, in one unit and in the policy's order.
pub data Loads { traffic: Map<Text, Amount>, capacity: Map<Text, Amount> }

pub spec fn Loads.are_for(self, network: Network) -> Bool {
  @traffic.keys() == network.regions.keys() and @capacity.keys() == network.sites.keys()
}

pub data InvalidInput { message: Text }

// The policy is read and evaluated by recursion, so its depth needs a limit.
const max_json_depth = 1000
const percent_places = 4
const max_amount = 1_000_000_000_000

pub fn parse(source: [u8]) -> Network {
  // The report tries the outage of each listed site, so no other may get traffic.
  claim if succeeds { reaches_only(result.policy, result.sites) }

  read_network(source) catch json.Error(e) { fail invalid_input(e) }
}

// The error's own text hides a misspelled key, which is just what the operator needs to see.
fn invalid_input(e: json.Error) -> InvalidInput {
  place = if e.path.is_empty() { "the input" } else { "{e.path}:" }
  InvalidInput { message: "{place} {e.reason}" }
}

// The JSON reader turns each half into U+FFFD, which would make different names equal.
fn deny_half_characters(source: [u8], root: Node) {
  if json.has_lone_surrogate(source) {
    fail root.error(`has a \u escape that's only half of a character`)
  }
}

pub spec fn reaches_only(policy: Policy, sites: Set<Text>) -> Bool {
  every region: Text {
    every site: Text {
      if can_reach(policy, region, site) { sites.has(site) }
    }
  }
}

// The names that a policy may use.
data Known { sites: Set<Text>, regions: Set<Text> }

fn read_network(source: [u8]) -> Network {
  document = json.parse_with(source, json.Options { max_depth: max_json_depth })
  deny_half_characters(source, document.root())
  document.deny_unknown_names(["sites", "regions", "policy"])
  known = Known {
    sites: read_names(document.at("sites")),
    regions: read_names(document.at("regions")),
  }

  root = known.read_policy(document.at("policy"))
  Network { sites: known.sites, regions: known.regions, policy: root }
}

fn read_names(node: Node) -> Set<Text> {
  var names = Set<Text>()
  for item in some_items(node) {
    name = item.text()
    if not is_name(name) {
      fail item.error("must be a name, with no spaces, commas or control characters")
    }

    if names.has(name) { fail item.error("is listed twice") }
    names.add(name)
  }

  names
}

// The report puts spaces and commas between names, and prints them on a terminal.
fn is_name(text: Str) -> Bool {
  not text.is_empty()
    and not text.chars.any(c => c == ',' or c.is_space() or c.is_unsafe_to_print())
}

fn Known.read_policy(self, node: Node) -> Policy {
  claim if succeeds { reaches_only(result, @sites) }

  if node.value() is :text(site) {
    if not @sites.has(site) { fail node.error("isn't one of the sites") }
    return :site(site)
  }

  if node.get("split") is some(branches) {
    node.deny_unknown_names(["split"])
    :split(Branches.of(@read_branches(branches)))
  } else if node.get("failover") is some(choices) {
    node.deny_unknown_names(["failover"])
    :failover(Branches.of(@read_choices(choices)))
  } else if node.get("by_region") is some(listed) {
    node.deny_unknown_names(["by_region", "otherwise"])
    var rules = @read_rules(listed)
    if node.get("otherwise") is some(other) {
      rules.push(Rule { regions: none, policy: @read_policy(other) })
    }

    :by_region(Rules.of(rules))
  } else {
    fail node.error("must be a site's name, or an object with split, failover or by_region")
  }
}

fn Known.read_branches(self, node: Node) -> List<Branch> {
  claim if succeeds {
    every branch in result { reaches_only(branch.policy, @sites) }
  }

  branches = some_items(node).map(item => {
    item.deny_unknown_names(["percent", "to"])
    millionths = item.at("percent").decimal(0, all_traffic, percent_places)
    Branch { millionths, policy: @read_policy(item.at("to")) }
  })

  if branches.sum(branch => Int(branch.millionths)) != all_traffic {
    fail node.error("the percentages must add up to 100")
  }

  branches
}

fn Known.read_choices(self, node: Node) -> List<Branch> {
  claim if succeeds {
    every branch in result { reaches_only(branch.policy, @sites) }
  }

  var branches = List<Branch>()
  for item in some_items(node) { branches.push(Branch { policy: @read_policy(item) }) }
  branches
}

fn Known.read_rules(self, node: Node) -> List<Rule> {
  claim if succeeds {
    every rule in result { reaches_only(rule.policy, @sites) }
  }

  var rules = List<Rule>(), covered = Set<Text>()
  for item in some_items(node) {
    item.deny_unknown_names(["regions", "to"])
    var regions = Set<Text>()
    for entry in some_items(item.at("regions")) {
      region = entry.text()
      if not @regions.has(region) { fail entry.error("isn't one of the regions") }
      if covered.has(region) { fail entry.error("is already in this by_region") }
      covered.add(region)
      regions.add(region)
    }

    rules.push(Rule { regions, policy: @read_policy(item.at("to")) })
  }

  rules
}

fn some_items(node: Node) -> List<Node> {
  items = node.items().list()
  if items.is_empty() { fail node.error("can't be empty") }
  items
}

pub fn parse_loads(source: [u8], network: Network) -> Loads {
  claim if succeeds { result.are_for(network) }

  read_loads(source, network) catch json.Error(e) { fail invalid_input(e) }
}

fn read_loads(source: [u8], network: Network) -> Loads {
  // The parser would refuse a repeated name or a deep value without saying which entry it's in.
  document = json.parse_with(source, json.Options { allow_duplicates: true, keep_deeper_raw: true })
  document.deny_unknown_names(["traffic", "capacity"])
  deny_repeated_names(document.root())
  loads = Loads {
    traffic: read_amounts(document.at("traffic"), network.regions, "isn't one of the regions"),
    capacity: read_amounts(document.at("capacity"), network.sites, "isn't one of the sites"),
  }

  deny_half_characters(source, document.root())
  loads
}

fn deny_repeated_names(node: Node) {
  var seen = Set<Text>()
  for member in node.entries() {
    if seen.has(member.name) { fail member.value.error("is listed twice") }
    seen.add(member.name)
  }
}

fn read_amounts(node: Node, names: Set<Text>, if_unknown: error.Sentence) -> Map<Text, Amount> {
  claim if succeeds { result.keys() == names.keys() }

  deny_repeated_names(node)
  var given = Map<Text, Amount>()
  for member in node.entries() {
    if not names.has(member.name) { fail member.value.error(if_unknown) }
    given[member.name] = read_amount(member.value)
  }

  var amounts = Map<Text, Amount>()
  for name in names {
    amounts[name] = given.get(name) else fail node.at(name).error("is missing")
  }

  amounts
}

fn read_amount(node: Node) -> Amount {
  problem: error.Sentence = "must be a whole number from 0 to 1,000,000,000,000"

  // `decimal` alone would accept a long number in quotes.
  if node.value() is not :number(_) { fail node.error(problem) }
  node.decimal(0, max_amount, 0) catch _ { fail node.error(problem) }
}
