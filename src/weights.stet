// The new service's lists, and how exact shares become their small whole-number weights.
part lemmas/sorting

import ./fraction { Count, nat, rescale, rounded }
import ./ratio { Ratio }
import ./shares { Shares }

// The search for weights takes time in proportion to their limit, which is meant to be small.
pub type Weight = Int where 1 <= it <= 1000

pub data WeightedList { weights: Map<Text, Weight> }

pub fn WeightedList.has(self, site: Str) -> Bool { @weights.has(site) }

pub spec fn WeightedList.has_same_sites(self, other: WeightedList) -> Bool {
  every site: Text { @has(site) == other.has(site) }
}

pub data Entry { site: Text, weight: Weight }

// The entries have each of the list's sites once, with its own weight, and nothing else.
pub spec fn WeightedList.is_written_as(self, entries: [Entry]) -> Bool {
  entries.size == @weights.size
    and (every entry in entries { @weights.get(entry.site) == entry.weight })
    and every site, weight in @weights {
      any entry in entries { entry.site == site and entry.weight == weight }
    }
}

// Sorted by name, so that identical lists are written alike.
pub fn WeightedList.entries(self) -> List<Entry> {
  claim @is_written_as(result)
  claim every at in 1..result.size { result[at - 1].site < result[at].site }

  @weights.map((site, weight) => Entry { site, weight }).sorted_by(entry => entry.site[..])
}

pub spec fn WeightedList.healthy_weight(self, down: Set<Text>) -> Int {
  @weights.entry_list().sum(entry => if down.has(entry.key) { 0 } else { entry.value })
}

pub fn WeightedList.total(self) -> Count {
  claim result == @healthy_weight(Set())

  var total: Count = 0
  for _, weight in @weights { total += weight }
  total
}

// The healthy sites divide the traffic by their weights.
pub spec fn WeightedList.share(self, down: Set<Text>, site: Str) -> Ratio {
  Ratio.of(if down.has(site) { 0 } else { @weights.get(site) else 0 }, @healthy_weight(down))
}

pub fn WeightedList.shares(self, down: Set<Text>) -> Shares {
  claim every site: Text { result.has(site) == (@has(site) and not down.has(site)) }
  claim result.whole() == @healthy_weight(down)
  claim every site: Text { result.share(site) == @share(down, site) }

  var healthy = Shares.no_answer()
  for site, weight in @weights {
    invariant every name: Text {
      healthy.part(name)
        == if down.has(name) or _rest.has(name) { 0 } else { @weights.get(name) else 0 }
    }

    if not down.has(site) { healthy.add(site, nat(weight)) }
  }

  healthy
}

// Tries each weight up to `limit` for the busiest site, with the others in proportion to it, and
// keeps the list that moves the least traffic. A tie goes to the smaller weights.
pub fn approximate(exact: Shares, limit: Weight) -> WeightedList {
  claim every site: Text { result.has(site) == exact.has(site) }
  claim every _, weight in result.weights { 1 <= weight <= limit }
  claim result.keeps_order_of(exact)

  var best = in_proportion(exact, 1)
  var least_moved = shares.moved(exact, best.shares(Set()))
  for top in 2..=limit {
    if least_moved.is_zero() { break }
    candidate = in_proportion(exact, top)
    moved = shares.moved(exact, candidate.shares(Set()))
    if moved.is_less_than(least_moved) {
      best = candidate
      least_moved = moved
    }
  }

  best
}

// Gives the busiest site the weight `top`, and each other site the nearest weight that isn't 0.
fn in_proportion(exact: Shares, top: Weight) -> WeightedList {
  claim every site: Text { result.has(site) == exact.has(site) }
  claim every _, weight in result.weights { weight <= top }
  claim result.keeps_order_of(exact)

  largest = exact.largest_part()
  var weights = Map<Text, Weight>()
  for site, part in exact.parts { weights[site] = max(1, rescale(part, largest, top)) }

  prove every site, weight in weights {
    weight == max(1, rounded(exact.part(site) * top, largest.value()))
  }

  prove every a, weight_a in weights {
    every b, weight_b in weights {
      if exact.part(a) <= exact.part(b) { weight_a <= weight_b }
    }
  } by {
    if exact.part(a) <= exact.part(b) {
      fraction.rounding_keeps_order(exact.part(a), exact.part(b), top, largest.value())
    }
  }

  WeightedList { weights }
}

// A larger share never has a smaller weight, so equal shares have equal weights.
pub spec fn WeightedList.keeps_order_of(self, exact: Shares) -> Bool {
  every a, weight_a in @weights {
    every b, weight_b in @weights {
      if exact.part(a) <= exact.part(b) { weight_a <= weight_b }
    }
  }
}
