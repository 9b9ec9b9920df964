// How much traffic each site gets in the two models, normally or with one site down.
import ./comparison { Change, Group, outage_of }
import ./fraction { Count, Fraction, nat }
import ./input { Amount }
import ./policy { Policy }
import ./records { Record }
import ./shares { Stream }

// One region's traffic. `group` is its group's position in the list.
data Source { region: Text, traffic: Amount, group: Size }

// The regions of a group get the same shares, so each situation is worked out once for the group,
// with their total traffic. `busiest` has one region from each group, in the policy's order.
pub type Demand { groups: List<Group>, totals: List<Count>, busiest: List<Source> }

pub fn Demand.of(old_policy: Policy, converted: [Record], traffic: Map<Text, Amount>) -> Demand {
  groups = comparison.groups(old_policy, converted)
  positions = group_positions(groups)
  sources = traffic.map((region, amount) => Source {
    region,
    traffic: amount,
    group: positions.get(region) else panic("every region is in a group"),
  })

  var totals = List<Count>.filled(groups.size, 0)
  for source in sources { totals[source.group] += source.traffic }

  Demand { groups, totals, busiest: busiest_in_each_group(sources) }
}

// A tie goes to the first.
fn busiest_in_each_group(sources: [Source]) -> List<Source> {
  var by_group = Map<Size, Size>()
  for at, source in sources {
    edit best = by_group.get_or_insert(source.group, at)
    if source.traffic > sources[best].traffic { best = at }
  }

  by_group.values().sorted().map(at => sources[at])
}

fn group_positions(groups: [Group]) -> Map<Text, Size> {
  var positions = Map<Text, Size>()
  for at, group in groups {
    for region in group.regions { positions[region] = at }
  }

  positions
}

// One site's load in the old model and in the new.
pub data Load { before: Fraction, after: Fraction }

pub fn Load.equals(self, other: Load) -> Bool {
  @before.equals(other.before) and @after.equals(other.after)
}

// `loads` is in the order of the sites. `unanswered` is the traffic that neither model answers.
// `before` and `after` say where each group's traffic goes.
pub data Situation {
  lost_site: Text?,
  loads: List<Load>,
  unanswered: Count,
  before: List<Stream>,
  after: List<Stream>,
}

pub fn Demand.situation(self, old_policy: Policy, sites: [Text], lost_site: Text?) -> Situation {
  down = sites_down(lost_site)
  var before = List<Stream>(), after = List<Stream>(), unanswered: Count = 0
  for at, group in @groups {
    size = @totals[at]
    before.push(Stream { size, shares: old_policy.shares(group.regions[0], down) })
    after.push(Stream { size, shares: group.lists.shares(down) })
    if before[at].shares.is_empty() and after[at].shares.is_empty() { unanswered += size }
  }

  old_loads = site_loads(before, sites)
  new_loads = site_loads(after, sites)
  loads = List.filled_by(sites.size, at => Load { before: old_loads[at], after: new_loads[at] })
  Situation { lost_site, loads, unanswered, before, after }
}

// The region whose traffic to a site grows most from the old model to the new, and by how much.
pub data Growth { region: Text, amount: Fraction }

// Has each site that some region would send more traffic to. A tie goes to the first region.
pub fn Demand.largest_growths(self, situation: Situation) -> Map<Text, Growth> {
  var largest = Map<Text, Growth>()
  for source in @busiest {
    before = situation.before[source.group].shares
    after = situation.after[source.group].shares
    total_before = before.total()
    total_after = after.total()
    for site, _ in after.parts {
      gain = after.fraction(site, total_after).excess_over(before.fraction(site, total_before))
      amount = gain.times(nat(source.traffic))
      if amount.is_zero() { continue }
      if largest.get(site) is some(best) and not best.amount.is_less_than(amount) { continue }
      largest[site] = Growth { region: source.region, amount }
    }
  }

  largest
}

fn sites_down(lost_site: Text?) -> Set<Text> {
  if lost_site is some(site) { outage_of(site) } else { Set() }
}

// A site's load is its share of all the traffic that gets an answer.
fn site_loads(streams: [Stream], sites: [Text]) -> List<Fraction> {
  var answered: Count = 0
  for stream in streams {
    if not stream.shares.is_empty() { answered += stream.size }
  }

  blended = shares.blend(streams)
  total = blended.total()
  sites.map(site => blended.fraction(site, total).times(nat(answered)))
}
