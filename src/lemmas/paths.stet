// Why one region can stand for all that take its path.
part of policy

pub proof fn same_path_treats_alike(policy: Policy, a: Str, b: Str, path: [Step]) {
  require is_path(policy, a, path), is_path(policy, b, path)
  claim treats_alike(policy, a, b)

  path_shows_rules(policy, a, b, path)
  prove every down: Set<Text> {
    every site: Text { share(policy, a, down, site) == share(policy, b, down, site) }
  } by {
    same_rules_give_same_answer(policy, a, b, down, site)
  }

  prove every site: Text { can_reach(policy, a, site) == can_reach(policy, b, site) } by {
    same_rules_give_same_answer(policy, a, b, Set(), site)
  }
}

// The same rule decides for both regions, at each choice by region that they meet.
spec fn meet_same_rules(policy: Policy, a: Str, b: Str) -> Bool {
  match policy {
    :site(_) => true
    :split(branches) | :failover(branches) => every branch in branches.list {
      meet_same_rules(branch.policy, a, b)
    }
    :by_region(rules) => {
      if deciding_rule(rules.list, a) != deciding_rule(rules.list, b) { return false }
      at = deciding_rule(rules.list, a) else return true
      meet_same_rules(rules.list[at].policy, a, b)
    }
  }
}

proof fn path_shows_rules(policy: Policy, a: Str, b: Str, path: [Step]) {
  require is_path(policy, a, path), is_path(policy, b, path)
  claim meet_same_rules(policy, a, b)

  match policy {
    :site(_) => {}
    :split(branches) | :failover(branches) => prove every at, branch in branches.list {
      meet_same_rules(branch.policy, a, b)
    } by {
      path_shows_rules(branch.policy, a, b, steps_below(path, at))
    }
    :by_region(rules) => if deciding_rule(rules.list, a) is some(at) {
      path_shows_rules(rules.list[at].policy, a, b, steps_below(path, at))
    }
  }
}

proof fn same_rules_give_same_answer(policy: Policy, a: Str, b: Str, down: Set<Text>, site: Str) {
  require meet_same_rules(policy, a, b)
  claim answers(policy, a, down) == answers(policy, b, down)
  claim can_reach(policy, a, site) == can_reach(policy, b, site)
  claim share(policy, a, down, site) == share(policy, b, down, site)

  match policy {
    :site(_) => {}
    :split(branches) | :failover(branches) => {
      prove every branch in branches.list {
        answers(branch.policy, a, down) == answers(branch.policy, b, down)
          and can_reach(branch.policy, a, site) == can_reach(branch.policy, b, site)
          and share(branch.policy, a, down, site) == share(branch.policy, b, down, site)
          and branch_term(branch, a, down, site) == branch_term(branch, b, down, site)
      } by {
        same_rules_give_same_answer(branch.policy, a, b, down, site)
      }
    }
    :by_region(rules) => if deciding_rule(rules.list, a) is some(at) {
      same_rules_give_same_answer(rules.list[at].policy, a, b, down, site)
    }
  }
}
