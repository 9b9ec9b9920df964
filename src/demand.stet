// How much traffic each site gets in the two models, normally or with one site down.
part lemmas/conserving, lemmas/grouping

import ./comparison { Group }
import ./fraction { Count, Fraction, nat }
import ./input { Amount }
import ./lists
import ./load_model { Model, exact_load, region_share, region_terms }
import ./policy { Policy, can_reach }
import ./ratio { Member, Ratio, Term, weighted_sum }
import ./records { Record, times_listed }
import ./shares { Shares, Stream }
import ./situation { Situation }

// One region's traffic. `group` is its group's position in the list.
data Source { region: Text, traffic: Amount, group: Size }

// The regions of a group get the same shares, so each situation is worked out once for the group,
// with their total traffic. `busiest` has one region from each group, in the policy's order.
pub type Demand {
  pub readonly sites: [Text],
  groups: List<Group>,
  totals: List<Count>,
  busiest: List<Source>,
}
  claim @totals.size == @groups.size, are_distinct(@sites)
  claim every group in @groups { are_all_sites(@sites, group.old_policy) }

pub spec fn Demand.load(self, model: Model, down: Set<Text>, site: Str) -> Ratio {
  weighted_sum(@terms(model, down, site))
}

spec fn Demand.terms(self, model: Model, down: Set<Text>, site: Str) -> [Term] {
  range_list(0, @groups.size)
    .map(at => Term { weight: @totals[at], value: group_share(@groups[at], model, down, site) })
}

pub spec fn Demand.stands_for(
  self,
  old_policy: Policy,
  converted: [Record],
  traffic: Map<Text, Amount>,
) -> Bool {
  every model: Model {
    every down: Set<Text> {
      every site: Text {
        @load(model, down, site)
          .equals(exact_load(model, old_policy, converted, traffic, down, site))
      }
    }
  }
}

pub spec fn Demand.total(self) -> Int { @totals.sum() }

// Each site that could get traffic is there, and none is there twice.
pub spec fn are_all_sites(sites: [Text], old_policy: Policy) -> Bool {
  are_distinct(sites) and every region: Text {
    every site: Text {
      if can_reach(old_policy, region, site) { sites.has(site) }
    }
  }
}

spec fn are_distinct(sites: [Text]) -> Bool {
  every i in 0..sites.size {
    every j in 0..i { sites[j] != sites[i] }
  }
}

pub fn Demand.of(
  old_policy: Policy,
  converted: [Record],
  traffic: Map<Text, Amount>,
  sites: [Text],
) -> Demand {
  from old_policy, sites
  proved require are_all_sites(sites, old_policy)
  proved require every record in converted { record.is_converted_from(old_policy) }
  proved require every region, _ in traffic { times_listed(converted, region) == 1 }
  claim result.stands_for(old_policy, converted, traffic)
  claim result.total() == traffic.values().sum()
  claim result.sites == sites

  groups = comparison.groups(old_policy, converted)
  positions = group_positions(groups)
  sources = traffic.map((region, amount) => Source {
    region,
    traffic: amount,
    group: positions.get(region) else panic("every region is in a group"),
  })

  totals = group_totals(sources, groups.size)
  demand = Demand { sites, groups, totals, busiest: busiest_in_each_group(sources) }
  prove every model: Model {
    every down: Set<Text> {
      every site: Text {
        demand.load(model, down, site)
          .equals(exact_load(model, old_policy, converted, traffic, down, site))
      }
    }
  } by {
    prove every source in sources {
      group_share(demand.groups[source.group], model, down, site)
        == region_share(model, old_policy, converted, source.region, down, site)
    } by {
      group_stands_for_region(
        demand.groups[source.group],
        source.region,
        model,
        old_policy,
        converted,
        down,
        site,
      )
    }

    groups_give_same_load(demand, sources, model, old_policy, converted, traffic, down, site)
  }

  demand
}

fn group_totals(sources: [Source], group_count: Size) -> List<Count> {
  claim result.size == group_count
  claim result.sum() == sources.sum(source => source.traffic)
  claim every group, total in result { total == group_total(sources, group) }

  var totals = List<Count>.filled(group_count, 0)
  for source in sources { totals[source.group] += source.traffic }

  totals
}

// A tie goes to the first.
fn busiest_in_each_group(sources: [Source]) -> List<Source> {
  var by_group = Map<Size, Size>()
  for at, source in sources {
    edit best = by_group.get_or_insert(source.group, at)
    if source.traffic > sources[best].traffic { best = at }
  }

  by_group.values().sorted().map(at => sources[at])
}

fn group_positions(groups: [Group]) -> Map<Text, Size> {
  claim every region, at in result { at < groups.size and groups[at].regions.has(region) }

  var positions = Map<Text, Size>()
  for at, group in groups {
    for region in group.regions { positions[region] = at }
  }

  positions
}

// One site's load in the old model and in the new.
pub data Load { before: Fraction, after: Fraction }

pub fn Load.equals(self, other: Load) -> Bool {
  @before.equals(other.before) and @after.equals(other.after)
}

// Where the traffic goes in one situation. `loads` is in the order of the sites. `unanswered` is
// the traffic that neither model answers. `before` and `after` say where each group's traffic goes.
pub data Distribution {
  situation: Situation,
  loads: List<Load>,
  unanswered: Count,
  before: List<Stream>,
  after: List<Stream>,
}

pub spec fn Distribution.has_loads_of(self, demand: Demand) -> Bool {
  down = @situation.sites_down()
  @loads.size == demand.sites.size and every at, site in demand.sites {
    @loads[at].before.value().equals(demand.load(:before, down, site))
      and @loads[at].after.value().equals(demand.load(:after, down, site))
  }
}

// In each model, the sites' loads and the unanswered traffic add up to the total.
pub spec fn Distribution.accounts_for(self, total: Int) -> Bool {
  add_up_to(@loads.map(load => load.before), total - @unanswered)
    and add_up_to(@loads.map(load => load.after), total - @unanswered)
}

spec fn add_up_to(loads: [Fraction], amount: Int) -> Bool {
  weighted_sum(loads.map(load => Term { weight: 1, value: load.value() }))
    .equals(Ratio.of(amount, 1))
}

pub fn Demand.distribute(self, situation: Situation) -> Distribution {
  claim result.accounts_for(@total())
  claim result.situation == situation, result.has_loads_of(self)

  down = situation.sites_down()
  var before = List<Stream>(), after = List<Stream>(), unanswered: Count = 0
  for at, group in @groups {
    invariant before.size == at and after.size == at

    // Each stream stands for its group.
    invariant every done in 0..at {
      @is_carried_by(before[done], done, :before, down)
        and @is_carried_by(after[done], done, :after, down)
    }

    // Each group's traffic so far has either gone to listed sites or had no answer.
    invariant go_only_to(before, @sites) and go_only_to(after, @sites)
    invariant before.sum(stream => stream.flow()) + unanswered == @totals[..at].sum()
    invariant after.sum(stream => stream.flow()) + unanswered == @totals[..at].sum()

    size = @totals[at]
    before.push(Stream { size, shares: group.old_shares(down) })
    after.push(Stream { size, shares: group.lists.shares(down) })
    prove every site: Text {
      if before[at].shares.has(site) { @sites.has(site) }
    }

    prove before[at].shares.is_empty() == after[at].shares.is_empty() by {
      lists.safe_lists_answer_when_policy_does(
        group.lists,
        group.old_policy,
        group.regions[0],
        down,
      )
    }

    if before[at].shares.is_empty() and after[at].shares.is_empty() { unanswered += size }
  }

  old_loads = site_loads(before, @sites)
  new_loads = site_loads(after, @sites)
  proof streams_give_loads(self, before, old_loads, :before, down)
  proof streams_give_loads(self, after, new_loads, :after, down)
  loads = List.filled_by(@sites.size, at => Load { before: old_loads[at], after: new_loads[at] })
  prove loads.map(load => load.before) == old_loads and loads.map(load => load.after) == new_loads
  Distribution { situation, loads, unanswered, before, after }
}

// The region whose traffic to a site grows most from the old model to the new, and by how much.
pub data Growth { region: Text, amount: Fraction }

// Has each site that some region would send more traffic to. A tie goes to the first region.
pub fn Demand.largest_growths(self, found: Distribution) -> Map<Text, Growth> {
  var largest = Map<Text, Growth>()
  for source in @busiest {
    before = found.before[source.group].shares
    after = found.after[source.group].shares
    total_before = before.total()
    total_after = after.total()
    for site, _ in after.parts {
      gain = after.fraction(site, total_after).excess_over(before.fraction(site, total_before))
      amount = gain.times(nat(source.traffic))
      if amount.is_zero() { continue }
      if largest.get(site) is some(best) and not best.amount.is_less_than(amount) { continue }
      largest[site] = Growth { region: source.region, amount }
    }
  }

  largest
}

// A site's load is its share of all the traffic that gets an answer.
fn site_loads(streams: [Stream], sites: [Text]) -> List<Fraction> {
  proved require are_distinct(sites), go_only_to(streams, sites)
  claim add_up_to(result, streams.sum(stream => stream.flow()))
  claim result.size == sites.size
  claim every at, site in sites { result[at].value().equals(carried(streams, site)) }

  var answered: Count = 0
  for at, stream in streams {
    invariant answered == streams[..at].sum(done => done.flow())

    if not stream.shares.is_empty() { answered += stream.size }
  }

  blended = shares.blend(streams)
  total = blended.total()
  loads = sites.map(site => blended.fraction(site, total).times(nat(answered)))
  prove every at, site in sites { loads[at].value().equals(carried(streams, site)) } by {
    share_of_flow_is_carried(streams, site, blended.share(site), loads[at].value())
  }

  proof shares_of_amount_add_up(blended, sites, loads, answered)
  loads
}
