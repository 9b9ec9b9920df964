// A region's path through a policy, which is all that sets it apart from other regions. Whatever is
// worked out from a path holds for every region that takes it.
part of policy

// A path has a step, in order, for each branch or rule that leads to a rule that lists the region.
// So it stays short however many others there are, and a region that's never listed has none.
// `below` is the path through that part of the policy.
pub data Step { at: Size, below: List<Step> }

pub fn Policy.path(self, region: Str) -> List<Step> {
  claim is_path(self, region, result), has_no_spare_steps(self, result)

  match self {
    :site(_) => []
    :split(branches) | :failover(branches) => path_through(branches, region)
    :by_region(rules) => {
      at = rules.find(region) else return []
      below = rules.list[at].policy.path(region)

      // `otherwise` needs no step of its own, since it's taken wherever there is none.
      if rules.otherwise == at and below.is_empty() { [] } else { [Step { at, below }] }
    }
  }
}

fn path_through(branches: Branches, region: Str) -> List<Step> {
  claim is_ordered(result), leads_through(branches, region, result)
  claim every step in result { is_needed(step, branches) }

  positions = branches.index.listing(region)
  prove every at, branch in branches.list {
    positions.has(at) or is_path(branch.policy, region, [])
  } by {
    unlisted_region_has_empty_path(branch.policy, region)
  }

  var path = List<Step>()
  for done, at in positions {
    invariant is_ordered(path), every step in path { positions[..done].has(step.at) }

    add_step(edit path, at, branches.list[at].policy.path(region))
  }

  path
}

fn add_step(edit path: List<Step>, at: Size, take below: List<Step>) {
  proved require is_ordered(path), every step in path { step.at < at }
  claim is_ordered(path)
  claim every step in path {
    (old path).has(step) or (step.at == at and step.below == old below and step.below.size > 0)
  }

  claim every other: Int {
    steps_below(path, other) == if other == at { old below } else { steps_below(old path, other) }
  }

  if not below.is_empty() { path.push(Step { at, below }) }
}

// Returns the path through the branch or rule at this position.
fn path_below(path: [Step], at: Int) -> [Step] {
  claim if is_ordered(path) { result == steps_below(path, at) }

  found = path.partition_point(step => step.at < at)
  if found < path.size and path[found].at == at { path[found].below } else { path[..0] }
}

// Returns the position of the rule that decides for the regions on this path.
fn Rules.taken(self, path: [Step]) -> Size? { path.first()?.at else @otherwise }

// The path leads to the rule that decides for the region, at each choice by region that it meets.
pub spec fn is_path(policy: Policy, region: Str, path: [Step]) -> Bool {
  is_ordered(path) and match policy {
    :site(_) => true
    :split(branches) | :failover(branches) => every at, branch in branches.list {
      is_path(branch.policy, region, steps_below(path, at))
    }
    :by_region(rules) => {
      deciding = deciding_rule(rules.list, region)
      (path.first()?.at else rules.otherwise) == deciding
        and if deciding is some(at) {
          is_path(rules.list[at].policy, region, steps_below(path, at))
        }
    }
  }
}

spec fn leads_through(branches: Branches, region: Str, path: [Step]) -> Bool {
  every at, branch in branches.list { is_path(branch.policy, region, steps_below(path, at)) }
}

// Each step leads to a rule that lists the region, so there's only one way to write a path.
pub spec fn has_no_spare_steps(policy: Policy, path: [Step]) -> Bool {
  match policy {
    :site(_) => path.is_empty()
    :split(branches) | :failover(branches) => every step in path { is_needed(step, branches) }
    :by_region(rules) => path.size <= 1 and every step in path {
      step.at < rules.list.size
        and (step.at != rules.otherwise or step.below.size > 0)
        and has_no_spare_steps(rules.list[step.at].policy, step.below)
    }
  }
}

spec fn is_needed(step: Step, branches: Branches) -> Bool {
  step.at < branches.list.size
    and step.below.size > 0
    and has_no_spare_steps(branches.list[step.at].policy, step.below)
}

spec fn is_ordered(path: [Step]) -> Bool {
  every i in 0..path.size {
    every j in 0..i { path[j].at < path[i].at }
  }
}

spec fn steps_below(path: [Step], at: Int) -> [Step] {
  found = path.find_where(step => step.at == at) else return []
  path[found].below
}
