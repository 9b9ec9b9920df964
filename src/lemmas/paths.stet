// Why regions share a path just when they meet the same rules, and one can then stand for them all.
part of policy

pub proof fn paths_are_equal_just_for_same_rules(policy: Policy, a: Str, b: Str) {
  claim if policy.path(a) returns of_a and policy.path(b) returns of_b {
    (of_a == of_b) == meet_same_rules(policy, a, b)
  }

  if policy.path(a) returns of_a and policy.path(b) returns of_b {
    if of_a == of_b { path_shows_rules(policy, a, b, of_a) }
    if meet_same_rules(policy, a, b) { same_rules_give_same_path(policy, a, b, of_a, of_b) }
  }
}

pub proof fn same_rules_give_same_path(policy: Policy, a: Str, b: Str, of_a: [Step], of_b: [Step]) {
  require meet_same_rules(policy, a, b), is_path(policy, a, of_a), is_path(policy, b, of_b)
  require has_no_spare_steps(policy, of_a), has_no_spare_steps(policy, of_b)
  claim of_a == of_b

  match policy {
    :site(_) => {}
    :split(branches) | :failover(branches) => {
      prove every at, branch in branches.list {
        steps_below(of_a, at) == steps_below(of_b, at)
      } by {
        same_rules_give_same_path(branch.policy, a, b, steps_below(of_a, at), steps_below(of_b, at))
      }

      prove every step in of_a { of_b.has(step) }
      prove every step in of_b { of_a.has(step) }

      // The paths have the same steps, and both are in order.
      same_members_sorted(of_a, of_b, (x, y) => x.at < y.at)
    }
    :by_region(rules) => if deciding_rule(rules.list, a) is some(at) {
      same_rules_give_same_path(
        rules.list[at].policy,
        a,
        b,
        steps_below(of_a, at),
        steps_below(of_b, at),
      )
    }
  }
}

pub proof fn same_path_treats_alike(policy: Policy, a: Str, b: Str, path: [Step]) {
  require is_path(policy, a, path), is_path(policy, b, path)
  claim treats_alike(policy, a, b)

  path_shows_rules(policy, a, b, path)
  prove every down: Set<Text> {
    every site: Text { share(policy, a, down, site) == share(policy, b, down, site) }
  } by {
    same_rules_give_same_answer(policy, a, b, down, site)
  }

  prove every site: Text { can_reach(policy, a, site) == can_reach(policy, b, site) } by {
    same_rules_give_same_answer(policy, a, b, Set(), site)
  }
}

proof fn path_shows_rules(policy: Policy, a: Str, b: Str, path: [Step]) {
  require is_path(policy, a, path), is_path(policy, b, path)
  claim meet_same_rules(policy, a, b)

  match policy {
    :site(_) => {}
    :split(branches) | :failover(branches) => prove every at, branch in branches.list {
      meet_same_rules(branch.policy, a, b)
    } by {
      path_shows_rules(branch.policy, a, b, steps_below(path, at))
    }
    :by_region(rules) => if deciding_rule(rules.list, a) is some(at) {
      path_shows_rules(rules.list[at].policy, a, b, steps_below(path, at))
    }
  }
}

proof fn same_rules_give_same_answer(policy: Policy, a: Str, b: Str, down: Set<Text>, site: Str) {
  require meet_same_rules(policy, a, b)
  claim answers(policy, a, down) == answers(policy, b, down)
  claim can_reach(policy, a, site) == can_reach(policy, b, site)
  claim share(policy, a, down, site) == share(policy, b, down, site)

  match policy {
    :site(_) => {}
    :split(branches) | :failover(branches) => {
      prove every branch in branches.list {
        answers(branch.policy, a, down) == answers(branch.policy, b, down)
          and can_reach(branch.policy, a, site) == can_reach(branch.policy, b, site)
          and share(branch.policy, a, down, site) == share(branch.policy, b, down, site)
          and branch_term(branch, a, down, site) == branch_term(branch, b, down, site)
      } by {
        same_rules_give_same_answer(branch.policy, a, b, down, site)
      }
    }
    :by_region(rules) => if deciding_rule(rules.list, a) is some(at) {
      same_rules_give_same_answer(rules.list[at].policy, a, b, down, site)
    }
  }
}
