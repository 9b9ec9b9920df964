// An exact portion of a region's traffic, or an exact amount of traffic.
import big { Integer, Nat }
import ./ratio { Ratio }

// It isn't kept in lowest terms, so compare with `is_less_than` and not with `==`.
pub data Fraction { numerator: Nat, denominator: Nat } where not denominator.is_zero()

pub spec fn Fraction.value(self) -> Ratio { Ratio.of(@numerator.value(), @denominator.value()) }

pub fn Fraction.zero() -> Fraction { Fraction { numerator: Nat.zero(), denominator: nat(1) } }

pub fn Fraction.whole(number: Size) -> Fraction {
  Fraction { numerator: nat(number), denominator: nat(1) }
}

pub fn Fraction.is_zero(self) -> Bool { @numerator.is_zero() }

pub fn Fraction.is_less_than(self, other: Fraction) -> Bool {
  claim result == not other.value().is_at_most(@value())

  @numerator.mul(other.denominator).compare(other.numerator.mul(@denominator)) < 0
}

pub fn Fraction.equals(self, other: Fraction) -> Bool {
  claim result == @value().equals(other.value())

  @numerator.mul(other.denominator).compare(other.numerator.mul(@denominator)) == 0
}

// Returns 0 if `other` is at least as large.
pub fn Fraction.excess_over(self, other: Fraction) -> Fraction {
  numerator = @numerator.mul(other.denominator).checked_sub(other.numerator.mul(@denominator))
    else return Fraction.zero()
  Fraction { numerator, denominator: @denominator.mul(other.denominator) }
}

pub fn Fraction.times(self, factor: Nat) -> Fraction {
  claim result.value() == @value().times(factor.value())

  Fraction { numerator: @numerator.mul(factor), denominator: @denominator }
}

pub fn Fraction.rounded_up(self) -> Nat {
  claim (result.value() - 1) * @value().bottom < @value().top <= result.value() * @value().bottom

  division = @numerator.div_rem(@denominator) else panic("a denominator is positive")
  if division.remainder.is_zero() { division.quotient } else { division.quotient.add(nat(1)) }
}

// Returns the nearest whole number to `scale` times the fraction, so 100 gives a percentage.
pub fn Fraction.rounded_to_scale(self, scale: Size) -> Int {
  rescale(@numerator, @denominator, scale)
}

// Returns `scale` times `part` divided by `whole`, to the nearest whole number. A half rounds up.
pub fn rescale(part: Nat, whole: Nat, scale: Size) -> Int {
  claim if part.value() <= whole.value() { 0 <= result <= scale }
  claim whole.value() > 0 and result == rounded(part.value() * scale, whole.value())

  scaled = part.mul(nat(scale))
  halves = divide(scaled.add(scaled), whole).to_u64() else panic("a part is within its whole")
  (Int(halves) + 1) / 2
}

pub spec fn rounded(dividend: Int, divisor: Int) -> Int {
  if divisor > 0 { (2 * dividend / divisor + 1) / 2 } else { 0 }
}

pub proof fn rounding_keeps_order(smaller: Int, larger: Int, scale: Int, divisor: Int) {
  require 0 <= smaller <= larger, scale >= 0
  claim rounded(smaller * scale, divisor) <= rounded(larger * scale, divisor)
}

// The traffic of many regions can add up to more than an Int holds.
pub type Count = i128 where it >= 0

pub fn nat(number: Count) -> Nat {
  claim result.value() == number

  if u64.of(number) is some(small) { return Nat.from_u64(small) }
  Integer.from_i128(number).magnitude
}

// Rounds down.
fn divide(dividend: Nat, divisor: Nat) -> Nat {
  division = dividend.div_rem(divisor) else panic("a divisor is positive")
  division.quotient
}

// Every divisor comes from `Nat.gcd`, which isn't proved, so the remainder is checked.
pub fn divide_exactly(dividend: Nat, divisor: Nat) -> Nat {
  claim result.value() * divisor.value() == dividend.value()
  claim divisor.value() > 0 and result.value() == dividend.value() / divisor.value()
  claim if dividend.value() > 0 { result.value() > 0 }

  division = dividend.div_rem(divisor) else panic("a divisor is positive")
  if not division.remainder.is_zero() { panic("a common multiple leaves no remainder") }
  division.quotient
}

pub fn least_common_multiple(a: Nat, b: Nat) -> Nat {
  claim if a.value() > 0 and b.value() > 0 { result.value() > 0 }

  a.mul(divide_exactly(b, a.gcd(b)))
}
