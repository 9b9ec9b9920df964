// Why the loads add up to all the traffic that gets an answer.
part of demand

spec fn go_only_to(streams: [Stream], sites: [Text]) -> Bool {
  every stream in streams {
    every site: Text {
      if stream.shares.has(site) { sites.has(site) }
    }
  }
}

proof fn shares_of_amount_add_up(blended: Shares, sites: [Text], loads: [Fraction], amount: Int) {
  require are_distinct(sites),
    every site: Text {
      if blended.has(site) { sites.has(site) }
    }

  require loads.size == sites.size, if blended.is_empty() { amount == 0 }
  require every at, site in sites { loads[at].value().equals(blended.share(site).times(amount)) }
  claim add_up_to(loads, amount)

  terms = loads.map(load => Term { weight: 1, value: load.value() })
  parts = sites.map(site => amount * blended.part(site))
  shares.parts_fit_whole(blended, sites)
  prove sites.sum(site => blended.part(site)) == blended.whole()
  ratio.sum_over_common_denominator(terms, parts, max(blended.whole(), 1))
}
