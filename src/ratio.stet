// Exact rational numbers for claims. None of this is built, and it shares nothing with the code's
// own arithmetic.
part lemmas/sums

// It isn't kept in lowest terms, so compare with `equals` and not with `==`.
pub spec data Ratio { top: Int, bottom: Int } where bottom > 0

pub spec fn Ratio.zero() -> Ratio { Ratio { top: 0, bottom: 1 } }

// A part of nothing is 0.
pub spec fn Ratio.of(part: Int, whole: Int) -> Ratio {
  if whole > 0 { Ratio { top: part, bottom: whole } } else { Ratio.zero() }
}

pub spec fn Ratio.equals(self, other: Ratio) -> Bool { @top * other.bottom == other.top * @bottom }

pub spec fn Ratio.is_at_most(self, other: Ratio) -> Bool {
  @top * other.bottom <= other.top * @bottom
}

pub spec fn Ratio.distance_to(self, other: Ratio) -> Ratio {
  Ratio { top: (@top * other.bottom - other.top * @bottom).abs(), bottom: @bottom * other.bottom }
}

pub spec fn Ratio.plus(self, other: Ratio) -> Ratio {
  Ratio { top: @top * other.bottom + other.top * @bottom, bottom: @bottom * other.bottom }
}

pub spec fn Ratio.times(self, factor: Int) -> Ratio {
  Ratio { top: @top * factor, bottom: @bottom }
}

pub spec data Term { weight: Int, value: Ratio }

// The weighted mean, or 0 if the weights add up to nothing.
pub spec fn mean(terms: [Term]) -> Ratio {
  opaque
  Ratio.of(weighted_sum(terms).top, weighted_sum(terms).bottom * terms.sum(term => term.weight))
}

pub spec fn weighted_sum(terms: [Term]) -> Ratio {
  last = terms.last() else return Ratio.zero()
  weighted_sum(terms[..terms.size - 1]).plus(last.value.times(last.weight))
}

pub proof fn equality_is_transitive(a: Ratio, b: Ratio, c: Ratio) {
  require a.equals(b), b.equals(c)
  claim a.equals(c)
}

pub proof fn at_most_is_transitive(a: Ratio, b: Ratio, c: Ratio) {
  require a.is_at_most(b), b.is_at_most(c)
  claim a.is_at_most(c)
}

pub proof fn equal_ratios_are_as_far(a: Ratio, same_as_a: Ratio, b: Ratio, bound: Ratio) {
  require a.equals(same_as_a), a.distance_to(b).is_at_most(bound)
  claim same_as_a.distance_to(b).is_at_most(bound)
}
