// Slow, plain versions of both models, in floats. They follow one visitor to a site, and call none
// of the program's code.
import ./lists { Lists }
import ./policy { Policy, Rule }

// Returns the chance that a visitor from `region` is sent to `site`.
pub fn chance(policy: Policy, region: Str, down: Set<Text>, site: Str) -> F64 {
  match policy {
    :site(name) => if name == site and not down.has(name) { 1.0 } else { 0.0 }
    :split(branches) => {
      var reached = 0.0, answered = 0.0
      for branch in branches.list {
        if not is_up(branch.policy, region, down) { continue }
        answered += F64(branch.millionths)
        reached += F64(branch.millionths) * chance(branch.policy, region, down, site)
      }

      if answered > 0.0 { reached / answered } else { 0.0 }
    }
    :failover(branches) => {
      first = branches.list.first_where(it => is_up(it.policy, region, down)) else return 0.0
      chance(first.policy, region, down, site)
    }
    :by_region(rules) => chance(chosen(rules.list, region) else return 0.0, region, down, site)
  }
}

pub fn is_up(policy: Policy, region: Str, down: Set<Text>) -> Bool {
  match policy {
    :site(name) => not down.has(name)
    :split(branches) =>
      branches.list.any(it => it.millionths > 0 and is_up(it.policy, region, down))
    :failover(branches) => branches.list.any(it => is_up(it.policy, region, down))
    :by_region(rules) => is_up(chosen(rules.list, region) else return false, region, down)
  }
}

fn chosen(rules: [Rule], region: Str) -> Policy? {
  rules.first_where(rule => rule.regions?.has(region) else true)?.policy
}

// Lists the rule that covers the region, or none, at each choice by region that it meets.
pub fn rules_met(policy: Policy, region: Str) -> List<Int?> {
  match policy {
    :site(_) => []
    :split(branches) | :failover(branches) =>
      branches.list.flat_map(branch => rules_met(branch.policy, region))
    :by_region(rules) => {
      var met: List<Int?> = [rules.list.find_where(rule => rule.regions?.has(region) else true)]
      if chosen(rules.list, region) is some(next) { met.append(rules_met(next, region)) }
      met
    }
  }
}

// Returns the chance that the new service sends a visitor to `site`.
pub fn chance_in_lists(lists: Lists, down: Set<Text>, site: Str) -> F64 {
  for list in [lists.primary, lists.backup] {
    var reached = 0, answered = 0
    for name, weight in list.weights {
      if down.has(name) { continue }
      answered += weight
      if name == site { reached += weight }
    }

    if answered > 0 { return F64(reached) / F64(answered) }
  }

  0.0
}
