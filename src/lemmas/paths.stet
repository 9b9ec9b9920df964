// Why one region can stand for all that take its path.
part of policy

pub proof fn same_path_treats_alike(policy: Policy, a: Str, b: Str) {
  require path_of(policy, a) == path_of(policy, b)
  claim treats_alike(policy, a, b)

  path_shows_rules(policy, a, b, [], [])
  prove every down: Set<Text> {
    every site: Text { share(policy, a, down, site) == share(policy, b, down, site) }
  } by {
    same_rules_give_same_answer(policy, a, b, down, site)
  }

  prove every site: Text { can_reach(policy, a, site) == can_reach(policy, b, site) } by {
    same_rules_give_same_answer(policy, a, b, Set(), site)
  }
}

// The same rule decides for both regions, at each choice by region that they meet.
spec fn meet_same_rules(policy: Policy, a: Str, b: Str) -> Bool {
  match policy {
    :site(_) => true
    :split(branches) => every branch in branches { meet_same_rules(branch.policy, a, b) }
    :failover(choices) => every choice in choices { meet_same_rules(choice, a, b) }
    :by_region(rules) => {
      if deciding_rule(rules.list, a) != deciding_rule(rules.list, b) { return false }
      at = deciding_rule(rules.list, a) else return true
      meet_same_rules(rules.list[at].policy, a, b)
    }
  }
}

// A path has no separators, but its own steps tell where it ends, whatever follows it.
proof fn path_shows_rules(policy: Policy, a: Str, b: Str, after_a: [Int], after_b: [Int]) {
  require path_of(policy, a) + after_a == path_of(policy, b) + after_b
  claim meet_same_rules(policy, a, b) and after_a == after_b

  match policy {
    :site(_) => {}
    :split(branches) => branch_paths_show_rules(branches, branches.size, a, b, after_a, after_b)
    :failover(choices) => choice_paths_show_rules(choices, choices.size, a, b, after_a, after_b)
    :by_region(rules) => {
      if deciding_rule(rules.list, a) is some(at) {
        path_shows_rules(rules.list[at].policy, a, b, after_a, after_b)
      }
    }
  }
}

proof fn branch_paths_show_rules(
  branches: [Branch],
  count: Int,
  a: Str,
  b: Str,
  after_a: [Int],
  after_b: [Int],
) {
  require 0 <= count <= branches.size
  require branches[..count].flat_map(branch => path_of(branch.policy, a)) + after_a
    == branches[..count].flat_map(branch => path_of(branch.policy, b)) + after_b
  claim every at in 0..count { meet_same_rules(branches[at].policy, a, b) }
  claim after_a == after_b

  if count > 0 {
    last = branches[count - 1].policy
    branch_paths_show_rules(
      branches,
      count - 1,
      a,
      b,
      path_of(last, a) + after_a,
      path_of(last, b) + after_b,
    )
    path_shows_rules(last, a, b, after_a, after_b)
  }
}

proof fn choice_paths_show_rules(
  choices: [Policy],
  count: Int,
  a: Str,
  b: Str,
  after_a: [Int],
  after_b: [Int],
) {
  require 0 <= count <= choices.size
  require choices[..count].flat_map(choice => path_of(choice, a)) + after_a
    == choices[..count].flat_map(choice => path_of(choice, b)) + after_b
  claim every at in 0..count { meet_same_rules(choices[at], a, b) }
  claim after_a == after_b

  if count > 0 {
    last = choices[count - 1]
    choice_paths_show_rules(
      choices,
      count - 1,
      a,
      b,
      path_of(last, a) + after_a,
      path_of(last, b) + after_b,
    )
    path_shows_rules(last, a, b, after_a, after_b)
  }
}

proof fn same_rules_give_same_answer(policy: Policy, a: Str, b: Str, down: Set<Text>, site: Str) {
  require meet_same_rules(policy, a, b)
  claim answers(policy, a, down) == answers(policy, b, down)
  claim can_reach(policy, a, site) == can_reach(policy, b, site)
  claim share(policy, a, down, site) == share(policy, b, down, site)

  match policy {
    :site(_) => {}
    :split(branches) => {
      prove every branch in branches {
        answers(branch.policy, a, down) == answers(branch.policy, b, down)
          and can_reach(branch.policy, a, site) == can_reach(branch.policy, b, site)
          and branch_term(branch, a, down, site) == branch_term(branch, b, down, site)
      } by {
        same_rules_give_same_answer(branch.policy, a, b, down, site)
      }
    }
    :failover(choices) => prove every choice in choices {
      answers(choice, a, down) == answers(choice, b, down)
        and can_reach(choice, a, site) == can_reach(choice, b, site)
        and share(choice, a, down, site) == share(choice, b, down, site)
    } by {
      same_rules_give_same_answer(choice, a, b, down, site)
    }
    :by_region(rules) => if deciding_rule(rules.list, a) is some(at) {
      same_rules_give_same_answer(rules.list[at].policy, a, b, down, site)
    }
  }
}
