// The old model: nested policies that choose by region, divide by percentage and fail over.
part index, path, lemmas/outages, lemmas/paths, lemmas/skipping

import ./ratio { Ratio, Term, mean }
import ./shares { Shares, Stream }

pub type Policy =
  | site(Text)
  | split(Branches)     // Branches that have an answer divide the traffic by their percentages.
  | failover(Branches)  // The first branch that has an answer takes all of the traffic.
  | by_region(Rules)    // The first rule that covers the region decides, even if it's down.

// A percentage with four decimal places.
pub type Millionths = Int where 0 <= it <= 1_000_000

pub const all_traffic: Millionths = 1_000_000

// A branch of a split is offered its percentage of the traffic, and one of a failover all of it.
pub data Branch { millionths: Millionths = all_traffic, policy: Policy }

// A rule with no set of regions covers them all.
pub data Rule { regions: Set<Text>?, policy: Policy }

// The rules of one choice by region, with an index, since there may be a rule for every region.
pub type Rules { pub readonly list: List<Rule>, by_name: Map<Text, Size>, for_others: Size? }
  claim every region: Text {
    (@by_name.get(region) else @for_others) == deciding_rule(@list, region)
  }

pub fn Rules.of(take list: List<Rule>) -> Rules {
  claim identical(result.list, list)

  var by_name = Map<Text, Size>(), for_others: Size? = none
  for at, rule in list {
    if for_others is not none { break }
    if rule.regions is some(regions) {
      for region in regions { _ = by_name.get_or_insert(region, at) }
    } else {
      for_others = at
    }
  }

  Rules { list, by_name, for_others }
}

// Returns the position of the first rule that covers the region.
fn Rules.find(self, region: Str) -> Size? { @by_name.get(region) else @for_others }

// The site is at the end of a path that the region's traffic could take, in some outage or in none.
pub spec fn can_reach(policy: Policy, region: Str, site: Str) -> Bool {
  match policy {
    :site(name) => name == site
    :split(branches) => any branch in branches.list {
      branch.millionths > 0 and can_reach(branch.policy, region, site)
    }
    :failover(branches) => any branch in branches.list { can_reach(branch.policy, region, site) }
    :by_region(rules) => any at, rule in rules.list {
      decides(rules.list, at, region) and can_reach(rule.policy, region, site)
    }
  }
}

// The policy has an answer for the region while the sites in `down` are down.
pub spec fn answers(policy: Policy, region: Str, down: Set<Text>) -> Bool {
  match policy {
    :site(name) => not down.has(name)
    :split(branches) => any branch in branches.list {
      branch.millionths > 0 and answers(branch.policy, region, down)
    }
    :failover(branches) => any branch in branches.list { answers(branch.policy, region, down) }
    :by_region(rules) => any at, rule in rules.list {
      decides(rules.list, at, region) and answers(rule.policy, region, down)
    }
  }
}

// The site has a positive share of the region's traffic while the sites in `down` are down.
pub spec fn serves(policy: Policy, region: Str, down: Set<Text>, site: Str) -> Bool {
  match policy {
    :site(name) => name == site and not down.has(name)
    :split(branches) => any branch in branches.list {
      branch.millionths > 0 and serves(branch.policy, region, down, site)
    }
    :failover(branches) => any at, branch in branches.list {
      serves(branch.policy, region, down, site)
        and every earlier in 0..at { not answers(branches.list[earlier].policy, region, down) }
    }
    :by_region(rules) => any at, rule in rules.list {
      decides(rules.list, at, region) and serves(rule.policy, region, down, site)
    }
  }
}

// The portion of the region's traffic that the site gets while the sites in `down` are down.
pub spec fn share(policy: Policy, region: Str, down: Set<Text>, site: Str) -> Ratio {
  match policy {
    :site(name) => Ratio.of(if name == site and not down.has(name) { 1 } else { 0 }, 1)
    :split(branches) => mean(branches.list.map(branch => branch_term(branch, region, down, site)))
    :failover(branches) => {
      at = branches.list.find_where(branch => answers(branch.policy, region, down))
        else return Ratio.zero()
      share(branches.list[at].policy, region, down, site)
    }
    :by_region(rules) => {
      at = deciding_rule(rules.list, region) else return Ratio.zero()
      share(rules.list[at].policy, region, down, site)
    }
  }
}

spec fn branch_term(branch: Branch, region: Str, down: Set<Text>, site: Str) -> Term {
  if branch.millionths > 0 and answers(branch.policy, region, down) {
    Term { weight: branch.millionths, value: share(branch.policy, region, down, site) }
  } else {
    Term { weight: 0, value: Ratio.zero() }
  }
}

spec fn decides(rules: [Rule], at: Int, region: Str) -> Bool {
  0 <= at < rules.size
    and applies_to(rules[at], region)
    and every earlier in 0..at { not applies_to(rules[earlier], region) }
}

spec fn deciding_rule(rules: [Rule], region: Str) -> Int? {
  rules.find_where(rule => applies_to(rule, region))
}

spec fn applies_to(rule: Rule, region: Str) -> Bool {
  rule.regions is none or (rule.regions is some(listed) and listed.has(region))
}

pub spec fn are_shares(found: Shares, policy: Policy, region: Str, down: Set<Text>) -> Bool {
  found.is_empty() == not answers(policy, region, down)
    and (every site: Text { found.has(site) == serves(policy, region, down, site) })
    and (every site: Text { found.share(site).equals(share(policy, region, down, site)) })
    and every site: Text {
      serves(policy, region, down, site) == (share(policy, region, down, site).top > 0)
    }
}

// Returns each site's effective share of the traffic of any region on this path, while the sites in
// `down` are down.
pub fn Policy.shares(self, path: [Step], down: Set<Text>) -> Shares {
  claim every region: Text {
    if is_path(self, region, path) { are_shares(result, self, region, down) }
  }

  match self {
    :site(site) => if down.has(site) { Shares.no_answer() } else { Shares.all_to(site) }
    :split(branches) => split_shares(branches, path, down)
    :failover(branches) => failover_shares(branches, path, down)
    :by_region(rules) => {
      at = rules.taken(path) else return Shares.no_answer()
      rules.list[at].policy.shares(path_below(path, at), down)
    }
  }
}

fn split_shares(branches: Branches, path: [Step], down: Set<Text>) -> Shares {
  claim every region: Text {
    if is_path(:split(branches), region, path) {
      are_shares(result, :split(branches), region, down)
    }
  }

  positions = branches.index.serving(path)
  var streams = List<Stream>()
  for done, at in positions {
    invariant streams.size == done
    invariant every region: Text {
      if is_path(:split(branches), region, path) {
        are_streams(streams, branches.list, positions, region, down)
      }
    }

    branch = branches.list[at]
    found = branch.policy.shares(path_below(path, at), down)
    streams.push(Stream { size: branch.millionths, shares: found })
  }

  blended = shares.blend(streams)
  proof skipped_branches_have_nothing(branches, path, positions)
  prove every region: Text {
    if is_path(:split(branches), region, path) {
      are_shares(blended, :split(branches), region, down)
    }
  } by {
    if is_path(:split(branches), region, path) {
      blend_gives_split_shares(blended, streams, branches, positions, region, down)
    }
  }

  blended
}

fn failover_shares(branches: Branches, path: [Step], down: Set<Text>) -> Shares {
  claim every region: Text {
    if is_path(:failover(branches), region, path) {
      are_shares(result, :failover(branches), region, down)
    }
  }

  positions = branches.index.serving(path)
  proof skipped_branches_have_nothing(branches, path, positions)
  for done, at in positions {
    invariant every region: Text {
      every earlier, branch in branches.list {
        if is_path(:failover(branches), region, path) and positions[..done].has(earlier) {
          not answers(branch.policy, region, down)
        }
      }
    }

    answer = branches.list[at].policy.shares(path_below(path, at), down)
    if answer.is_empty() { continue }
    prove every region: Text {
      if is_path(:failover(branches), region, path) {
        are_shares(answer, :failover(branches), region, down)
      }
    } by {
      if is_path(:failover(branches), region, path) {
        first_answer_gives_failover_shares(answer, branches, at, region, down)
      }
    }

    return answer
  }

  prove every region: Text {
    every site: Text {
      if serves(:failover(branches), region, down, site) {
        answers(:failover(branches), region, down)
      }
    }
  } by {
    served_region_has_answer(:failover(branches), region, down, site)
  }

  Shares.no_answer()
}

// Adds each site that the regions on this path could reach, however many others have to be down
// first.
pub fn Policy.add_reachable_sites(self, path: [Step], edit found: Set<Text>) {
  claim every region: Text {
    every site: Text {
      if is_path(self, region, path) {
        found.has(site) == ((old found).has(site) or can_reach(self, region, site))
      }
    }
  }

  match self {
    :site(site) => found.add(site)
    :split(branches) | :failover(branches) => {
      positions = branches.index.serving(path)
      proof skipped_branches_have_nothing(branches, path, positions)
      for done, at in positions {
        invariant every region: Text {
          every site: Text {
            if is_path(self, region, path) {
              found.has(site)
                == ((old found).has(site) or any earlier, branch in branches.list {
                  positions[..done].has(earlier)
                    and not @drains(branch)
                    and can_reach(branch.policy, region, site)
                })
            }
          }
        }

        branch = branches.list[at]
        if not @drains(branch) {
          branch.policy.add_reachable_sites(path_below(path, at), edit found)
        }
      }
    }
    :by_region(rules) => {
      at = rules.taken(path) else return
      rules.list[at].policy.add_reachable_sites(path_below(path, at), edit found)
    }
  }
}

fn Policy.drains(self, branch: Branch) -> Bool { self is :split(_) and branch.millionths == 0 }

// The two regions can reach the same sites, and get the same shares whichever sites are down.
pub spec fn treats_alike(policy: Policy, a: Str, b: Str) -> Bool {
  (every site: Text { can_reach(policy, a, site) == can_reach(policy, b, site) })
    and every down: Set<Text> {
      every site: Text { share(policy, a, down, site) == share(policy, b, down, site) }
    }
}
