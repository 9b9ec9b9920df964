// Why nothing is missed by visiting only the branches that the index gives.
part of policy

proof fn unlisted_region_has_empty_path(policy: Policy, region: Str) {
  claim lists_region(policy, region) or is_path(policy, region, [])

  match policy {
    :site(_) => {}
    :split(branches) | :failover(branches) => prove every branch in branches.list {
      lists_region(branch.policy, region) or is_path(branch.policy, region, [])
    } by {
      unlisted_region_has_empty_path(branch.policy, region)
    }
    :by_region(rules) => {
      prove (rules.first_listed_in.get(region) else rules.otherwise)
        == deciding_rule(rules.list, region)
      if deciding_rule(rules.list, region) is some(at) {
        unlisted_region_has_empty_path(rules.list[at].policy, region)
      }
    }
  }
}

spec fn has_nothing_for(policy: Policy, region: Str) -> Bool {
  (every site: Text { not can_reach(policy, region, site) })
    and (every down: Set<Text> { not answers(policy, region, down) })
    and every down: Set<Text> {
      every site: Text { not serves(policy, region, down, site) }
    }
}

proof fn empty_path_leads_nowhere(policy: Policy, region: Str) {
  require is_path(policy, region, []), not serves_others(policy)
  claim has_nothing_for(policy, region)

  match policy {
    :site(_) => {}
    :split(branches) | :failover(branches) => prove every branch in branches.list {
      has_nothing_for(branch.policy, region)
    } by {
      empty_path_leads_nowhere(branch.policy, region)
    }
    :by_region(rules) => if deciding_rule(rules.list, region) is some(at) {
      empty_path_leads_nowhere(rules.list[at].policy, region)
    }
  }
}

proof fn skipped_branches_have_nothing(branches: Branches, path: [Step], positions: [Size]) {
  require branches.index.is_served_by(positions, path)
  claim every region: Text {
    every at, branch in branches.list {
      if leads_through(branches, region, path) and not positions.has(at) {
        has_nothing_for(branch.policy, region)
      }
    }
  } by {
    if leads_through(branches, region, path) and not positions.has(at) {
      empty_path_leads_nowhere(branch.policy, region)
    }
  }
}
