// A region's path through a policy, which is all that sets it apart from other regions. Whatever is
// worked out from a path holds for every region that takes it.
part of policy

// A path has a step, in order, for each branch, choice or rule that leads to a rule that lists the
// region. So it stays short however many others there are, and a region that's never listed has
// none. `below` is the path through that part of the policy.
pub data Step { at: Size, below: List<Step> }

pub fn Policy.path(self, region: Str) -> List<Step> {
  claim is_path(self, region, result)

  var path = List<Step>()
  match self {
    :site(_) => {}
    :split(branches) => for at in branches.index.listing(region) {
      add_step(edit path, at, branches.list[at].policy.path(region))
    }
    :failover(choices) => for at in choices.index.listing(region) {
      add_step(edit path, at, choices.list[at].path(region))
    }
    :by_region(rules) => if rules.find(region) is some(at) {
      below = rules.list[at].policy.path(region)
      if rules.for_others != at or not below.is_empty() { path.push(Step { at, below }) }
    }
  }

  path
}

fn add_step(edit path: List<Step>, at: Size, take below: List<Step>) {
  if not below.is_empty() { path.push(Step { at, below }) }
}

// Returns the path through the branch, choice or rule at this position.
fn path_below(path: [Step], at: Int) -> [Step] {
  claim if is_ordered(path) { result == steps_below(path, at) }

  found = path.partition_point(step => step.at < at)
  if found < path.size and path[found].at == at { path[found].below } else { path[..0] }
}

// Returns the position of the rule that decides for the regions on this path.
fn Rules.taken(self, path: [Step]) -> Size? { path.first()?.at else @for_others }

// The path leads to the rule that decides for the region, at each choice by region that it meets.
pub spec fn is_path(policy: Policy, region: Str, path: [Step]) -> Bool {
  is_ordered(path) and match policy {
    :site(_) => true
    :split(branches) => every at, branch in branches.list {
      is_path(branch.policy, region, steps_below(path, at))
    }
    :failover(choices) => every at, choice in choices.list {
      is_path(choice, region, steps_below(path, at))
    }
    :by_region(rules) => (path.first()?.at else rules.for_others)
        == deciding_rule(rules.list, region)
      and if deciding_rule(rules.list, region) is some(at) {
        is_path(rules.list[at].policy, region, steps_below(path, at))
      }
  }
}

spec fn is_ordered(path: [Step]) -> Bool {
  every i in 0..path.size {
    every j in 0..i { path[j].at < path[i].at }
  }
}

spec fn steps_below(path: [Step], at: Int) -> [Step] {
  found = path.find_where(step => step.at == at) else return []
  path[found].below
}
