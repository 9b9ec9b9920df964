// Ways to add up weighted terms that give the same sum.
part of ratio

proof fn adding_equal_ratios(a: Ratio, same_as_a: Ratio, b: Ratio, same_as_b: Ratio) {
  require a.equals(same_as_a), b.equals(same_as_b)
  claim a.plus(b).equals(same_as_a.plus(same_as_b))
}

pub proof fn equal_products_have_equal_sums(a: [Term], b: [Term]) {
  require a.size == b.size
  require every at in 0..a.size {
    a[at].value.times(a[at].weight).equals(b[at].value.times(b[at].weight))
  }

  claim weighted_sum(a).equals(weighted_sum(b))
  decreases a.size

  if a.size > 0 {
    last = a.size - 1
    equal_products_have_equal_sums(a[..last], b[..last])
  }
}

proof fn weightless_terms_add_nothing(terms: [Term]) {
  require every term in terms { term.weight == 0 }
  claim weighted_sum(terms).top == 0
  decreases terms.size

  if terms.size > 0 { weightless_terms_add_nothing(terms[..terms.size - 1]) }
}

pub proof fn sum_from_mean(terms: [Term], average: Ratio) {
  require average.equals(mean(terms)), every term in terms { term.weight >= 0 }
  claim average.times(terms.sum(term => term.weight)).equals(weighted_sum(terms))
}

// If each weighted term is some amount over one common denominator, the amounts can just be added.
pub proof fn mean_over_common_denominator(terms: [Term], amounts: [Int], common: Int) {
  require common > 0, amounts.size == terms.size
  require every at, term in terms {
    Ratio.of(amounts[at], common).equals(term.value.times(term.weight))
  }

  claim Ratio.of(amounts.sum(), common * terms.sum(term => term.weight)).equals(mean(terms))

  sum_over_common_denominator(terms, amounts, common)
}

pub proof fn sum_over_common_denominator(terms: [Term], amounts: [Int], common: Int) {
  require common > 0, amounts.size == terms.size
  require every at, term in terms {
    Ratio.of(amounts[at], common).equals(term.value.times(term.weight))
  }

  claim Ratio.of(amounts.sum(), common).equals(weighted_sum(terms))
  decreases terms.size

  if terms.size > 0 {
    last = terms.size - 1
    sum_over_common_denominator(terms[..last], amounts[..last], common)
  }
}

// Terms that have no weight can be left out. `positions` says where each of the picked ones is.
pub proof fn picked_terms_have_same_mean(picked: [Term], positions: [Int], all: [Term]) {
  require are_picked_from(picked, positions, all)
  claim mean(picked).equals(mean(all))

  picked_terms_have_same_sum(picked, positions, all)
}

pub spec fn are_picked_from(picked: [Term], positions: [Int], all: [Term]) -> Bool {
  picked.size == positions.size
    and (every i, at in positions {
      0 <= at < all.size
        and picked[i].weight == all[at].weight
        and picked[i].value.equals(all[at].value)
    })
    and (every i in 0..positions.size {
      every j in 0..i { positions[j] < positions[i] }
    })
    and every at, term in all { positions.has(at) or term.weight == 0 }
}

proof fn picked_terms_have_same_sum(picked: [Term], positions: [Int], all: [Term]) {
  require are_picked_from(picked, positions, all)
  claim weighted_sum(picked).equals(weighted_sum(all))
  claim picked.sum(term => term.weight) == all.sum(term => term.weight)
  decreases all.size

  if all.size > 0 {
    last = all.size - 1
    if positions.last() == last {
      others = picked[..picked.size - 1]
      picked_terms_have_same_sum(others, positions[..others.size], all[..last])
      adding_equal_ratios(
        weighted_sum(others),
        weighted_sum(all[..last]),
        picked[others.size].value.times(all[last].weight),
        all[last].value.times(all[last].weight),
      )
    } else {
      picked_terms_have_same_sum(picked, positions, all[..last])
    }
  }
}

spec fn with_more_weight(terms: [Term], at: Int, extra: Int) -> [Term] {
  require 0 <= at < terms.size

  terms.with_item_at(at, Term { weight: terms[at].weight + extra, value: terms[at].value })
}

proof fn more_weight_adds_its_value(terms: [Term], at: Int, extra: Int) {
  require 0 <= at < terms.size
  claim weighted_sum(with_more_weight(terms, at, extra))
    .equals(weighted_sum(terms).plus(terms[at].value.times(extra)))
  decreases terms.size

  last = terms.size - 1
  if at < last {
    more_weight_adds_its_value(terms[..last], at, extra)
    adding_in_another_order(
      weighted_sum(with_more_weight(terms[..last], at, extra)),
      weighted_sum(terms[..last]),
      terms[at].value.times(extra),
      terms[last].value.times(terms[last].weight),
    )
  }
}

proof fn adding_in_another_order(sum: Ratio, a: Ratio, b: Ratio, c: Ratio) {
  require sum.equals(a.plus(b))
  claim sum.plus(c).equals(a.plus(c).plus(b))
}

// A term, and the position of the one that it's merged into.
pub spec data Member { group: Int, term: Term }

// Terms that have the same value can be merged by adding their weights.
pub proof fn merging_keeps_sum(members: [Member], merged: [Term]) {
  require every member in members {
    0 <= member.group < merged.size and merged[member.group].value == member.term.value
  }

  require every at, term in merged {
    term.weight == members.sum(member => if member.group == at { member.term.weight } else { 0 })
  }

  claim weighted_sum(merged).equals(weighted_sum(members.map(member => member.term)))
  decreases members.size

  if members.size == 0 {
    weightless_terms_add_nothing(merged)
  } else {
    last = members[members.size - 1]
    others = members[..members.size - 1]
    fewer = with_more_weight(merged, last.group, -last.term.weight)
    added = last.term.value.times(last.term.weight)
    terms = members.map(member => member.term)
    merging_keeps_sum(others, fewer)
    more_weight_adds_its_value(fewer, last.group, last.term.weight)
    adding_equal_ratios(weighted_sum(fewer), weighted_sum(terms[..others.size]), added, added)
    equality_is_transitive(
      weighted_sum(merged),
      weighted_sum(fewer).plus(added),
      weighted_sum(terms),
    )
  }
}
