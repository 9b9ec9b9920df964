// How a policy's answer changes as sites go down and recover.
part of policy

// A site that gets traffic is healthy, and the policy can reach it.
pub proof fn serves_only_reachable_sites(policy: Policy, region: Str, down: Set<Text>, site: Str) {
  claim if serves(policy, region, down, site) {
    can_reach(policy, region, site) and not down.has(site)
  }
}

// A region that's sent to some site has an answer.
pub proof fn served_region_has_answer(policy: Policy, region: Str, down: Set<Text>, site: Str) {
  claim if serves(policy, region, down, site) { answers(policy, region, down) }
}

// A site's recovery never takes a region's answer away.
pub proof fn recovery_keeps_answer(policy: Policy, region: Str, down: Set<Text>, fewer: Set<Text>) {
  require every site: Text {
    if fewer.has(site) { down.has(site) }
  }

  claim if answers(policy, region, down) { answers(policy, region, fewer) }
}

// A site that gets traffic keeps getting some, however many other sites go down.
pub proof fn outage_keeps_serving_site(
  policy: Policy,
  region: Str,
  down: Set<Text>,
  more: Set<Text>,
  site: Str,
) {
  require not more.has(site)
  require every name: Text {
    if down.has(name) { more.has(name) }
  }

  claim if serves(policy, region, down, site) { serves(policy, region, more, site) }

  match policy {
    :site(_) => {}
    :split(branches) => prove every branch in branches.list {
      if serves(branch.policy, region, down, site) { serves(branch.policy, region, more, site) }
    } by {
      outage_keeps_serving_site(branch.policy, region, down, more, site)
    }
    :failover(branches) => {
      prove every branch in branches.list {
        if serves(branch.policy, region, down, site) { serves(branch.policy, region, more, site) }
      } by {
        outage_keeps_serving_site(branch.policy, region, down, more, site)
      }

      prove every branch in branches.list {
        if answers(branch.policy, region, more) { answers(branch.policy, region, down) }
      } by {
        recovery_keeps_answer(branch.policy, region, more, down)
      }
    }
    :by_region(rules) => prove every rule in rules.list {
      if serves(rule.policy, region, down, site) { serves(rule.policy, region, more, site) }
    } by {
      outage_keeps_serving_site(rule.policy, region, down, more, site)
    }
  }
}

// None of the sites in `down` has a normal share of the region's traffic.
pub spec fn are_idle(policy: Policy, region: Str, down: Set<Text>) -> Bool {
  every site: Text {
    if down.has(site) { not serves(policy, region, Set(), site) }
  }
}

// Losing sites that are idle doesn't change which sites get traffic.
pub proof fn idle_outage_keeps_sites(policy: Policy, region: Str, down: Set<Text>, site: Str) {
  require are_idle(policy, region, down)
  claim serves(policy, region, down, site) == serves(policy, region, Set(), site)
  claim answers(policy, region, down) == answers(policy, region, Set())

  recovery_keeps_answer(policy, region, down, Set())
  match policy {
    :site(_) => {}
    :split(branches) => prove every branch in branches.list {
      if branch.millionths > 0 {
        serves(branch.policy, region, down, site) == serves(branch.policy, region, Set(), site)
          and answers(branch.policy, region, down) == answers(branch.policy, region, Set())
      }
    } by {
      idle_outage_keeps_sites(branch.policy, region, down, site)
    }
    :failover(branches) => {
      prove every branch in branches.list {
        if answers(branch.policy, region, down) { answers(branch.policy, region, Set()) }
      } by {
        recovery_keeps_answer(branch.policy, region, down, Set())
      }

      prove every at, branch in branches.list {
        if every earlier in 0..at { not answers(branches.list[earlier].policy, region, Set()) } {
          serves(branch.policy, region, down, site) == serves(branch.policy, region, Set(), site)
            and answers(branch.policy, region, down) == answers(branch.policy, region, Set())
        }
      } by {
        idle_outage_keeps_sites(branch.policy, region, down, site)
      }

      if branches.list.find_where(branch => answers(branch.policy, region, Set())) is some(first) {
        prove answers(branches.list[first].policy, region, down)
      }
    }
    :by_region(rules) => prove every at, rule in rules.list {
      if decides(rules.list, at, region) {
        serves(rule.policy, region, down, site) == serves(rule.policy, region, Set(), site)
          and answers(rule.policy, region, down) == answers(rule.policy, region, Set())
      }
    } by {
      idle_outage_keeps_sites(rule.policy, region, down, site)
    }
  }
}

// Nor does it change how much each of them gets.
pub proof fn idle_outage_keeps_shares(policy: Policy, region: Str, down: Set<Text>, site: Str) {
  require are_idle(policy, region, down)
  claim share(policy, region, down, site) == share(policy, region, Set(), site)

  match policy {
    :site(_) => {}
    :split(branches) => {
      prove every branch in branches.list {
        branch_term(branch, region, down, site) == branch_term(branch, region, Set(), site)
      } by {
        if branch.millionths > 0 {
          idle_outage_keeps_sites(branch.policy, region, down, site)
          idle_outage_keeps_shares(branch.policy, region, down, site)
        }
      }
    }
    :failover(branches) => {
      prove every branch in branches.list {
        if answers(branch.policy, region, down) { answers(branch.policy, region, Set()) }
      } by {
        recovery_keeps_answer(branch.policy, region, down, Set())
      }

      if branches.list.find_where(branch => answers(branch.policy, region, Set())) is some(first) {
        idle_outage_keeps_sites(branches.list[first].policy, region, down, site)
        idle_outage_keeps_shares(branches.list[first].policy, region, down, site)
      }
    }
    :by_region(rules) => if deciding_rule(rules.list, region) is some(at) {
      idle_outage_keeps_shares(rules.list[at].policy, region, down, site)
    }
  }
}
