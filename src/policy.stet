// The old model: nested policies that choose by region, divide by percentage and fail over. This
// file says what a policy means, and its parts work that out quickly.
part evaluation, index, path
part lemmas/evaluating, lemmas/outages, lemmas/paths, lemmas/skipping

import ./ratio { Ratio, Term, mean }
import ./shares { Shares, Stream }

pub type Policy =
  | site(Text)
  | split(Branches)     // Branches that have an answer divide the traffic by their percentages.
  | failover(Branches)  // The first branch that has an answer takes all of the traffic.
  | by_region(Rules)    // The first rule that covers the region decides, even if it's down.

// A percentage with four decimal places.
pub type Millionths = Int where 0 <= it <= 1_000_000

pub const all_traffic: Millionths = 1_000_000

// A branch of a split is offered its percentage of the traffic, and one of a failover all of it.
pub data Branch { millionths: Millionths = all_traffic, policy: Policy }

// A rule with no set of regions covers them all.
pub data Rule { regions: Set<Text>?, policy: Policy }

// The site is at the end of a path that the region's traffic could take, in some outage or in none.
pub spec fn can_reach(policy: Policy, region: Str, site: Str) -> Bool {
  match policy {
    :site(name) => name == site
    :split(branches) => any branch in branches.list {
      branch.millionths > 0 and can_reach(branch.policy, region, site)
    }
    :failover(branches) => any branch in branches.list { can_reach(branch.policy, region, site) }
    :by_region(rules) => any at, rule in rules.list {
      decides(rules.list, at, region) and can_reach(rule.policy, region, site)
    }
  }
}

// The policy has an answer for the region while the sites in `down` are down.
pub spec fn answers(policy: Policy, region: Str, down: Set<Text>) -> Bool {
  match policy {
    :site(name) => not down.has(name)
    :split(branches) => any branch in branches.list {
      branch.millionths > 0 and answers(branch.policy, region, down)
    }
    :failover(branches) => any branch in branches.list { answers(branch.policy, region, down) }
    :by_region(rules) => any at, rule in rules.list {
      decides(rules.list, at, region) and answers(rule.policy, region, down)
    }
  }
}

// The site has a positive share of the region's traffic while the sites in `down` are down.
pub spec fn serves(policy: Policy, region: Str, down: Set<Text>, site: Str) -> Bool {
  match policy {
    :site(name) => name == site and not down.has(name)
    :split(branches) => any branch in branches.list {
      branch.millionths > 0 and serves(branch.policy, region, down, site)
    }
    :failover(branches) => any at, branch in branches.list {
      serves(branch.policy, region, down, site)
        and every earlier in 0..at { not answers(branches.list[earlier].policy, region, down) }
    }
    :by_region(rules) => any at, rule in rules.list {
      decides(rules.list, at, region) and serves(rule.policy, region, down, site)
    }
  }
}

// The portion of the region's traffic that the site gets while the sites in `down` are down.
pub spec fn share(policy: Policy, region: Str, down: Set<Text>, site: Str) -> Ratio {
  match policy {
    :site(name) => Ratio.of(if name == site and not down.has(name) { 1 } else { 0 }, 1)
    :split(branches) => mean(branches.list.map(branch => branch_term(branch, region, down, site)))
    :failover(branches) => {
      at = branches.list.find_where(branch => answers(branch.policy, region, down))
        else return Ratio.zero()
      share(branches.list[at].policy, region, down, site)
    }
    :by_region(rules) => {
      at = deciding_rule(rules.list, region) else return Ratio.zero()
      share(rules.list[at].policy, region, down, site)
    }
  }
}

spec fn branch_term(branch: Branch, region: Str, down: Set<Text>, site: Str) -> Term {
  if branch.millionths > 0 and answers(branch.policy, region, down) {
    Term { weight: branch.millionths, value: share(branch.policy, region, down, site) }
  } else {
    Term { weight: 0, value: Ratio.zero() }
  }
}

spec fn decides(rules: [Rule], at: Int, region: Str) -> Bool {
  0 <= at < rules.size
    and applies_to(rules[at], region)
    and every earlier in 0..at { not applies_to(rules[earlier], region) }
}

spec fn deciding_rule(rules: [Rule], region: Str) -> Int? {
  rules.find_where(rule => applies_to(rule, region))
}

spec fn applies_to(rule: Rule, region: Str) -> Bool {
  rule.regions is none or (rule.regions is some(listed) and listed.has(region))
}

// The two regions can reach the same sites, and get the same shares whichever sites are down.
pub spec fn treats_alike(policy: Policy, a: Str, b: Str) -> Bool {
  (every site: Text { can_reach(policy, a, site) == can_reach(policy, b, site) })
    and every down: Set<Text> {
      every site: Text { share(policy, a, down, site) == share(policy, b, down, site) }
    }
}

// The same rule decides for both regions, at each choice by region that they meet.
pub spec fn meet_same_rules(policy: Policy, a: Str, b: Str) -> Bool {
  match policy {
    :site(_) => true
    :split(branches) | :failover(branches) => every branch in branches.list {
      meet_same_rules(branch.policy, a, b)
    }
    :by_region(rules) => {
      if deciding_rule(rules.list, a) != deciding_rule(rules.list, b) { return false }
      at = deciding_rule(rules.list, a) else return true
      meet_same_rules(rules.list[at].policy, a, b)
    }
  }
}
