// Why a sum over the groups equals the sum over the regions.
part of demand

spec fn group_share(group: Group, model: Model, down: Set<Text>, site: Str) -> Ratio {
  match model {
    :before => group.old_share(down, site)
    :after => group.lists.share(down, site)
  }
}

spec fn group_total(sources: [Source], group: Int) -> Int {
  sources.sum(source => if source.group == group { source.traffic } else { 0 })
}

// No other record has the region, so the group's lists are the ones that it would be served by.
proof fn group_stands_for_region(
  group: Group,
  region: Text,
  model: Model,
  old_policy: Policy,
  converted: [Record],
  down: Set<Text>,
  site: Str,
) {
  require group.regions.has(region), identical(group.old_policy, old_policy)
  require times_listed(converted, region) == 1, any record in converted { group.is_part_of(record) }
  claim group_share(group, model, down, site)
    == region_share(model, old_policy, converted, region, down, site)

  if converted.find_where(record => group.is_part_of(record)) is some(own) {
    sum_without(converted, own, record => record.regions.count_of(region))
    prove every record in converted.without(own) { not record.regions.has(region) }
  }
}

proof fn groups_give_same_load(
  demand: Demand,
  sources: [Source],
  model: Model,
  old_policy: Policy,
  converted: [Record],
  traffic: Map<Text, Amount>,
  down: Set<Text>,
  site: Str,
) {
  require demand.totals.size == demand.groups.size, sources.size == traffic.size
  require every at, total in demand.totals { total == group_total(sources, at) }
  require every at, entry in traffic.entry_list() {
    sources[at].traffic == entry.value
      and sources[at].group < demand.groups.size
      and group_share(demand.groups[sources[at].group], model, down, site)
        == region_share(model, old_policy, converted, entry.key, down, site)
  }

  claim demand.load(model, down, site)
    .equals(exact_load(model, old_policy, converted, traffic, down, site))

  merged = demand.terms(model, down, site)
  members = sources.map(source => Member {
    group: source.group,
    term: Term { weight: source.traffic, value: merged.get(source.group)?.value else Ratio.zero() },
  })

  ratio.merging_keeps_sum(members, merged)
  prove members.map(member => member.term)
    == region_terms(model, old_policy, converted, traffic, down, site)
}

spec fn carried(streams: [Stream], site: Str) -> Ratio {
  weighted_sum(streams.map(stream => stream.term(site)))
}

proof fn share_of_flow_is_carried(streams: [Stream], site: Str, share: Ratio, load: Ratio) {
  require share.equals(ratio.mean(streams.map(stream => stream.term(site))))
  require load.equals(share.times(streams.sum(stream => stream.flow())))
  claim load.equals(carried(streams, site))

  ratio.sum_from_mean(streams.map(stream => stream.term(site)), share)
  ratio.equality_is_transitive(
    load,
    share.times(streams.sum(stream => stream.flow())),
    carried(streams, site),
  )
}

// The stream has the group's traffic, and its shares in this model.
spec fn Demand.is_carried_by(
  self,
  stream: Stream,
  group: Int,
  model: Model,
  down: Set<Text>,
) -> Bool {
  0 <= group < @groups.size and stream.size == @totals[group] and every site: Text {
    stream.shares.share(site).equals(group_share(@groups[group], model, down, site))
  }
}

proof fn streams_give_loads(
  demand: Demand,
  streams: [Stream],
  loads: [Fraction],
  model: Model,
  down: Set<Text>,
) {
  require streams.size == demand.groups.size, loads.size == demand.sites.size
  require every at, stream in streams { demand.is_carried_by(stream, at, model, down) }
  require every at, site in demand.sites { loads[at].value().equals(carried(streams, site)) }
  claim every at, site in demand.sites {
    loads[at].value().equals(demand.load(model, down, site))
  } by {
    ratio.equal_products_have_equal_sums(
      streams.map(stream => stream.term(site)),
      demand.terms(model, down, site),
    )
    ratio.equality_is_transitive(
      loads[at].value(),
      carried(streams, site),
      demand.load(model, down, site),
    )
  }
}
