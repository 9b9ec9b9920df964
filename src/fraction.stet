// An exact portion of a region's traffic.
import big { Nat }

// It isn't kept in lowest terms, so compare with `is_less_than` and not with `==`.
pub data Fraction { numerator: Nat, denominator: Nat } where not denominator.is_zero()

pub fn Fraction.zero() -> Fraction { Fraction { numerator: Nat.zero(), denominator: nat(1) } }

pub fn Fraction.all() -> Fraction { Fraction { numerator: nat(1), denominator: nat(1) } }

pub fn Fraction.is_zero(self) -> Bool { @numerator.is_zero() }

pub fn Fraction.is_less_than(self, other: Fraction) -> Bool {
  @numerator.mul(other.denominator).compare(other.numerator.mul(@denominator)) < 0
}

// Returns this fraction of `whole`, to the nearest whole number. A half rounds up.
pub fn Fraction.of(self, whole: Size) -> Int {
  doubled = divide(@numerator.mul(nat(whole)).mul(nat(2)), @denominator)
  halves = doubled.to_u64() else panic("a portion is no more than the whole")
  (Int(halves) + 1) / 2
}

pub fn nat(number: Size) -> Nat { Nat.from_u64(u64(number)) }

// Rounds down.
pub fn divide(dividend: Nat, divisor: Nat) -> Nat {
  division = dividend.div_rem(divisor) else panic("a divisor is positive")
  division.quotient
}

pub fn least_common_multiple(a: Nat, b: Nat) -> Nat { a.mul(divide(b, a.gcd(b))) }
