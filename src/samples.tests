// Short ways to write policies and shares in tests, and small random policies.
import json
import random
import ./fraction { nat }
import ./input { Amount, Loads }
import ./policy { Branch, Branches, Policy, Rule, Rules }
import ./shares { Shares }
import ./situation { Situation }

// With so few names, a random policy often uses the same one in several places.
pub const sites: List<Text> = ["a", "b", "c", "d", "e"]
pub const regions: List<Text> = ["east", "west", "north"]

// The search for weights takes time in proportion to their limit.
pub type SmallLimit = Int where 1 <= it <= 30

// Normal conditions, and then each site's outage.
pub fn situations() -> List<Situation> {
  [Situation.normal] + sites.map(name => Situation.outage(name))
}

pub fn site(name: Str) -> Policy { :site(name) }

pub fn split(percentages: [(Int, Policy)]) -> Policy {
  branches = percentages.map(((percent, policy)) => Branch { millionths: percent * 10_000, policy })
  :split(Branches.of(branches))
}

pub fn failover(choices: [Policy]) -> Policy {
  :failover(Branches.of(choices.map(policy => Branch { policy })))
}

pub fn by_region(region: Str, policy: Policy, otherwise: Policy? = none) -> Policy {
  var rules: List<Rule> = [Rule { regions: set_of([region]), policy }]
  if otherwise is some(other) { rules.push(Rule { regions: none, policy: other }) }
  :by_region(Rules.of(rules))
}

pub fn set_of(names: [Str]) -> Set<Text> {
  var set = Set<Text>()
  for name in names { set.add(name) }
  set
}

// Gives the parts to the sites a, b, c and so on, and leaves out each site whose part is 0.
pub fn shares_of(parts: [Int]) -> Shares {
  var result = Shares.no_answer()
  for at, part in parts {
    if part > 0 { result.add(sites[at], nat(part)) }
  }

  result
}

// Gives the amounts to the regions and the sites in their order.
pub fn loads_of(traffic: [Amount], capacities: [Amount]) -> Loads {
  Loads {
    traffic: Map.of_pairs(List.filled_by(traffic.size, at => (regions[at], traffic[at]))),
    capacity: Map.of_pairs(List.filled_by(capacities.size, at => (sites[at], capacities[at]))),
  }
}

// Writes the shares in lowest terms, such as "a=2 b=1".
pub fn ratio(given: Shares) -> Text {
  var divisor = nat(0)
  for _, part in given.parts { divisor = divisor.gcd(part) }
  terms = given.parts.map((name, part) => {
    division = part.div_rem(divisor) else panic("a part is positive")
    "{name}={division.quotient}"
  })

  terms.sorted().join(" ")
}

pub fn random_policy(seed: u64) -> Policy {
  var rng = random.new(seed)
  grow(edit rng, 4)
}

// A random policy often leaves a region with no answer, and is then refused. This one never is,
// since a last site stands by for every region.
pub fn convertible_policy(seed: u64) -> Policy { failover([random_policy(seed), site("a")]) }

fn grow(edit rng: random.Rng, depth: Int) -> Policy {
  match if depth == 0 { 0 } else { rng.below(6) } {
    0 => :site(sites[rng.below(sites.size)])
    1 | 2 => {
      var branches = List<Branch>(), left = 1_000_000
      for _ in 0..rng.below(4) {
        millionths = [0, min(1, left), left / 2, rng.below(left + 1)][rng.below(4)]
        branches.push(Branch { millionths, policy: grow(edit rng, depth - 1) })
        left -= millionths
      }

      branches.push(Branch { millionths: left, policy: grow(edit rng, depth - 1) })
      :split(Branches.of(branches))
    }
    3 | 4 => failover(List.filled_by(1 + rng.below(3), _ => grow(edit rng, depth - 1)))
    else => {
      var left = copy regions, rules = List<Rule>()
      rng.shuffle(edit left)
      while rules.is_empty() or (not left.is_empty() and rng.below(2) == 0) {
        covered = left.split_off(rng.below(left.size))
        rules.push(Rule { regions: Set.of(covered), policy: grow(edit rng, depth - 1) })
      }

      if rng.below(4) > 0 {
        rules.push(Rule { regions: none, policy: grow(edit rng, depth - 1) })
      }

      :by_region(Rules.of(rules))
    }
  }
}

// Writes a policy file as README.md describes it.
pub fn policy_file(policy: Policy) -> Text {
  `{"sites": `
    + json.encode(sites)
    + `, "regions": `
    + json.encode(regions)
    + `, "policy": `
    + policy_json(policy)
    + "}"
}

fn policy_json(policy: Policy) -> Text {
  match policy {
    :site(name) => json.quote(name)
    :split(branches) => {
      written = branches.list.map(branch => {
        percent = "{branch.millionths / 10_000}.{(branch.millionths % 10_000).zero_pad(4)}"
        `{"percent": ` + percent + `, "to": ` + policy_json(branch.policy) + "}"
      })

      `{"split": [` + written.join(", ") + "]}"
    }
    :failover(branches) =>
      `{"failover": [` + branches.list.map(branch => policy_json(branch.policy)).join(", ") + "]}"
    :by_region(rules) => {
      var written = List<Text>(), otherwise = ""
      for rule in rules.list {
        to = policy_json(rule.policy)
        if rule.regions is some(covered) {
          written.push(`{"regions": ` + json.encode(covered.keys()) + `, "to": ` + to + "}")
        } else {
          otherwise = `, "otherwise": ` + to
        }
      }

      `{"by_region": [` + written.join(", ") + "]" + otherwise + "}"
    }
  }
}
