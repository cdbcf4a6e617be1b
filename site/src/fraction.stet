// Exact fractions of a cycle.
part proofs/fraction

// A cycle is never divided into more than a billion parts, and a sound is never slowed over more
// than a billion cycles. So a time, counted in those parts, fits in an Int.
pub const most_parts = 1_000_000_000
pub const most_slowing = 1_000_000_000
const largest_numerator = most_parts * most_slowing

pub type Parts = Int where 1 <= it <= most_parts

// A number of cycles, in lowest terms.
pub type Fraction { pub readonly numerator: Int, pub readonly denominator: Parts }
  where 0 <= numerator <= largest_numerator
  claim is_reduced(@numerator, @denominator)

spec fn is_reduced(a: Int, b: Int) -> Bool {
  every divisor in 2..=most_parts { a % divisor != 0 or b % divisor != 0 }
}

pub fn Fraction.new(numerator: Int, denominator: Parts) -> Fraction {
  require 0 <= numerator <= largest_numerator

  // Reducing a fraction doesn't change its value.
  claim result.numerator * denominator == numerator * result.denominator

  common = numerator.gcd(denominator)
  prove every divisor in 2..=most_parts {
    numerator / common % divisor != 0 or denominator / common % divisor != 0
  } by {
    no_larger_divisor(numerator, denominator, divisor)
  }

  Fraction { numerator: numerator / common, denominator: denominator / common }
}

// Two fractions are `==` exactly when they're the same number, so one can be a Map's key.
pub proof fn has_one_spelling(a: Fraction, b: Fraction) {
  claim (a == b) == (a.numerator * b.denominator == b.numerator * a.denominator)

  if a.numerator * b.denominator == b.numerator * a.denominator {
    reduced_pairs_match(a.numerator, a.denominator, b.numerator, b.denominator)
  }
}

pub fn Fraction.is_less_than(self, other: Fraction) -> Bool {
  i128(@numerator) * other.denominator < i128(other.numerator) * @denominator
}

// This rounds, so it's only for placing things on the screen and in the loudspeaker.
pub fn Fraction.approximate(self) -> F64 { F64(@numerator) / F64(@denominator) }

pub Fraction is Shown {
  fn text(self) -> LogLine {
    if @denominator == 1 { "{@numerator}" } else { "{@numerator}/{@denominator}" }
  }
}

expect "{Fraction(6, 8)}" == "3/4"
expect "{Fraction(0, 8)}" == "0"
expect "{Fraction(8, 8)}" == "1"
expect Fraction(2, 6) == Fraction(3, 9)
expect Fraction(333_333_333, most_parts).is_less_than(Fraction(1, 3))
expect not Fraction(1, 3).is_less_than(Fraction(2, 6))
expect Fraction(1, most_parts).is_less_than(Fraction(largest_numerator, 7))
