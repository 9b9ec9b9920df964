// Finds the few rules or branches that concern a region, since there may be one for every region.
part of policy

// The rules of one choice by region. `first_listed_in` has the position of the rule that decides
// for each listed region, and `otherwise` that of the first rule that covers them all.
pub type Rules { pub readonly list: List<Rule>, first_listed_in: Map<Text, Size>, otherwise: Size? }
  claim every region: Text {
    (@first_listed_in.get(region) else @otherwise) == deciding_rule(@list, region)
  }

pub fn Rules.of(take list: List<Rule>) -> Rules {
  claim identical(result.list, list)

  var first_listed_in = Map<Text, Size>(), otherwise: Size? = none
  for at, rule in list {
    if otherwise is not none { break }
    if rule.regions is some(regions) {
      for region in regions { _ = first_listed_in.get_or_insert(region, at) }
    } else {
      otherwise = at
    }
  }

  Rules { list, first_listed_in, otherwise }
}

// Returns the position of the first rule that covers the region.
fn Rules.find(self, region: Str) -> Size? { @first_listed_in.get(region) else @otherwise }

// The branches of one split or failover, in order.
pub type Branches { pub readonly list: List<Branch>, index: Index }
  claim every at, branch in @list { @index.covers(at, branch.policy) }

pub fn Branches.of(take list: List<Branch>) -> Branches {
  claim identical(result.list, list)

  var index = Index.new(list.map(branch => branch.policy.name_count()))
  for at, branch in list { index.add(at, branch.policy) }
  Branches { list, index }
}

// `by_name` has the positions of the policies that list each region, at any depth, and `for_others`
// those that have a site for an unlisted region. The policy with the most names is tried for every
// region, and is left out of `by_name`, or else deep nesting would repeat its names at each level.
type Index { by_name: Map<Text, List<Size>>, most_names: Size?, for_others: List<Size> }
  claim is_increasing(@for_others)

spec fn is_increasing(positions: [Size]) -> Bool {
  every i in 0..positions.size {
    every j in 0..i { positions[j] < positions[i] }
  }
}

spec fn Index.covers(self, at: Size, policy: Policy) -> Bool {
  (if serves_others(policy) { @for_others.has(at) }) and every region: Text {
    if lists_region(policy, region) { @may_list(at, region) }
  }
}

spec fn Index.may_list(self, at: Size, region: Str) -> Bool {
  @most_names == at or (@by_name.get(region) is some(positions) and positions.has(at))
}

fn Index.new(name_counts: [Int]) -> Index {
  most_names = if name_counts.any(count => count > 0) {
    name_counts.find_max_by(count => count)
  } else {
    none
  }

  Index { by_name: Map(), most_names, for_others: [] }
}

fn Index.add(edit self, at: Size, policy: Policy) {
  proved require every earlier in @for_others { earlier < at }
  claim @covers(at, policy), every earlier in @for_others { earlier <= at }
  claim every other in old @for_others { @for_others.has(other) }
  claim every other: Size {
    every region: Text {
      if (old self).may_list(other, region) { @may_list(other, region) }
    }
  }

  if policy.serves_others() { @for_others.push(at) }
  if @most_names == at { return }

  var names = Set<Text>()
  policy.add_names(edit names)
  for region in names {
    invariant every name: Text {
      if names.has(name) and not _rest.has(name) { @may_list(at, name) }
    }

    @by_name.get_or_insert(region, []).push(at)
  }
}

// Returns the positions of the policies that may list the region, in order.
fn Index.listing(self, region: Str) -> List<Size> {
  claim is_increasing(result)
  claim every at: Size {
    if @may_list(at, region) { result.has(at) }
  }

  var positions = List<Size>()
  if @by_name.get(region) is some(found) { positions.extend(found) }
  if @most_names is some(at) { positions.push(at) }
  in_order(positions)
}

// Returns the positions of the policies that may have a site for the regions on a path, in order.
fn Index.serving(self, path: [Step]) -> List<Size> {
  claim @is_served_by(result, path)

  if path.is_empty() { return @for_others }
  var positions = copy @for_others
  for step in path { positions.push(step.at) }
  in_order(positions)
}

spec fn Index.is_served_by(self, positions: [Size], path: [Step]) -> Bool {
  is_increasing(positions)
    and (every at in @for_others { positions.has(at) })
    and every step in path { positions.has(step.at) }
}

fn in_order(take positions: List<Size>) -> List<Size> {
  claim is_increasing(result), every at in old positions { result.has(at) }

  positions.sort()
  positions.dedup()
  positions
}

// A region that's listed twice counts twice.
fn Policy.name_count(self) -> Int {
  match self {
    :site(_) => 0
    :split(branches) | :failover(branches) =>
      branches.list.sum(branch => branch.policy.name_count())
    :by_region(rules) =>
      rules.first_listed_in.size + rules.list.sum(rule => rule.policy.name_count())
  }
}

fn Policy.add_names(self, edit names: Set<Text>) {
  claim every region: Text {
    if (old names).has(region) or lists_region(self, region) { names.has(region) }
  }

  match self {
    :site(_) => {}
    :split(branches) | :failover(branches) => for branch in branches.list {
      branch.policy.add_names(edit names)
    }
    :by_region(rules) => {
      for region, _ in rules.first_listed_in { names.add(region) }
      for rule in rules.list { rule.policy.add_names(edit names) }
    }
  }
}

spec fn lists_region(policy: Policy, region: Str) -> Bool {
  match policy {
    :site(_) => false
    :split(branches) | :failover(branches) => any branch in branches.list {
      lists_region(branch.policy, region)
    }
    :by_region(rules) => rules.first_listed_in.has(region)
      or any rule in rules.list { lists_region(rule.policy, region) }
  }
}

// The policy may have a site for a region that it doesn't list.
fn Policy.serves_others(self) -> Bool {
  claim if serves_others(self) { result }

  match self {
    :site(_) => true
    :split(branches) | :failover(branches) => not branches.index.for_others.is_empty()
    :by_region(rules) => rules.otherwise is some(at) and rules.list[at].policy.serves_others()
  }
}

spec fn serves_others(policy: Policy) -> Bool {
  match policy {
    :site(_) => true
    :split(branches) | :failover(branches) => any branch in branches.list {
      serves_others(branch.policy)
    }
    :by_region(rules) => any at, rule in rules.list {
      rules.otherwise == at and serves_others(rule.policy)
    }
  }
}
