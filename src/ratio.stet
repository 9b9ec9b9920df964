// Exact rational numbers for claims. None of this is built, and it shares nothing with the code's
// own arithmetic.
part lemmas/sums

// It isn't kept in lowest terms, so compare with `equals` and not with `==`.
pub spec data Ratio { top: Int, bottom: Int } where bottom > 0

pub spec fn Ratio.zero() -> Ratio { Ratio { top: 0, bottom: 1 } }

// A part of nothing is 0.
pub spec fn Ratio.of(part: Int, whole: Int) -> Ratio {
  if whole > 0 { Ratio { top: part, bottom: whole } } else { Ratio.zero() }
}

pub spec fn Ratio.equals(self, other: Ratio) -> Bool { @top * other.bottom == other.top * @bottom }

pub spec fn Ratio.is_at_most(self, other: Ratio) -> Bool {
  @top * other.bottom <= other.top * @bottom
}

pub spec fn Ratio.distance_to(self, other: Ratio) -> Ratio {
  Ratio { top: (@top * other.bottom - other.top * @bottom).abs(), bottom: @bottom * other.bottom }
}

pub spec fn Ratio.plus(self, other: Ratio) -> Ratio {
  Ratio { top: @top * other.bottom + other.top * @bottom, bottom: @bottom * other.bottom }
}

pub spec fn Ratio.times(self, factor: Int) -> Ratio {
  Ratio { top: @top * factor, bottom: @bottom }
}

pub spec data Term { weight: Int, value: Ratio }

// The weighted mean, or 0 if the weights add up to nothing.
pub spec fn mean(terms: [Term]) -> Ratio {
  opaque
  Ratio.of(weighted_sum(terms).top, weighted_sum(terms).bottom * terms.sum(term => term.weight))
}

pub spec fn weighted_sum(terms: [Term]) -> Ratio {
  last = terms.last() else return Ratio.zero()
  weighted_sum(terms[..terms.size - 1]).plus(last.value.times(last.weight))
}

pub proof fn at_most_is_transitive(a: Ratio, b: Ratio, c: Ratio) {
  require a.is_at_most(b), b.is_at_most(c)
  claim a.is_at_most(c)
}

pub proof fn equal_ratios_are_as_far(a: Ratio, same_as_a: Ratio, b: Ratio, bound: Ratio) {
  require a.equals(same_as_a), a.distance_to(b).is_at_most(bound)
  claim same_as_a.distance_to(b).is_at_most(bound)
}

// If each weighted term is some amount over one common denominator, the amounts can just be added.
pub proof fn mean_over_common_denominator(terms: [Term], amounts: [Int], common: Int) {
  require common > 0, amounts.size == terms.size
  require every at, term in terms {
    Ratio.of(amounts[at], common).equals(term.value.times(term.weight))
  }

  claim Ratio.of(amounts.sum(), common * terms.sum(term => term.weight)).equals(mean(terms))

  sum_over_common_denominator(terms, amounts, common)
}

pub proof fn sum_over_common_denominator(terms: [Term], amounts: [Int], common: Int) {
  require common > 0, amounts.size == terms.size
  require every at, term in terms {
    Ratio.of(amounts[at], common).equals(term.value.times(term.weight))
  }

  claim Ratio.of(amounts.sum(), common).equals(weighted_sum(terms))
  decreases terms.size

  if terms.size > 0 {
    last = terms.size - 1
    sum_over_common_denominator(terms[..last], amounts[..last], common)
  }
}

// Terms that have no weight can be left out. `positions` says where each of the picked ones is.
pub proof fn picked_terms_have_same_mean(picked: [Term], positions: [Int], all: [Term]) {
  require are_picked_from(picked, positions, all)
  claim mean(picked).equals(mean(all))

  picked_terms_have_same_sum(picked, positions, all)
}

pub spec fn are_picked_from(picked: [Term], positions: [Int], all: [Term]) -> Bool {
  picked.size == positions.size
    and (every i, at in positions {
      0 <= at < all.size
        and picked[i].weight == all[at].weight
        and picked[i].value.equals(all[at].value)
    })
    and (every i in 0..positions.size {
      every j in 0..i { positions[j] < positions[i] }
    })
    and every at, term in all { positions.has(at) or term.weight == 0 }
}

proof fn picked_terms_have_same_sum(picked: [Term], positions: [Int], all: [Term]) {
  require are_picked_from(picked, positions, all)
  claim weighted_sum(picked).equals(weighted_sum(all))
  claim picked.sum(term => term.weight) == all.sum(term => term.weight)
  decreases all.size

  if all.size > 0 {
    last = all.size - 1
    if positions.last() == last {
      others = picked[..picked.size - 1]
      picked_terms_have_same_sum(others, positions[..others.size], all[..last])
      adding_equal_terms(
        weighted_sum(others),
        weighted_sum(all[..last]),
        picked[others.size],
        all[last],
      )
    } else {
      picked_terms_have_same_sum(picked, positions, all[..last])
    }
  }
}

proof fn adding_equal_terms(sum_a: Ratio, sum_b: Ratio, a: Term, b: Term) {
  require sum_a.equals(sum_b), a.weight == b.weight, a.value.equals(b.value)
  claim sum_a.plus(a.value.times(a.weight)).equals(sum_b.plus(b.value.times(b.weight)))
}
