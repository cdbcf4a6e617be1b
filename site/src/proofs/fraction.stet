// The number theory behind fraction.stet's claims.
part of fraction

proof fn no_larger_divisor(a: Int, b: Int, divisor: Int) {
  require 0 <= a <= largest_numerator, 1 <= b <= most_parts, 2 <= divisor <= most_parts

  spec common = a.gcd(b)
  claim a / common % divisor != 0 or b / common % divisor != 0

  if a / common % divisor == 0 and b / common % divisor == 0 {
    division_is_unique(a, common * divisor, a / common / divisor, 0)
  }
}

// This follows Euclid's algorithm on both fractions at once.
proof fn reduced_pairs_match(a: Int, b: Int, c: Int, d: Int) {
  require 0 <= a <= largest_numerator, 1 <= b <= most_parts
  require 0 <= c <= largest_numerator, 1 <= d <= most_parts
  require is_reduced(a, b), is_reduced(c, d), a * d == c * b
  claim a == c and b == d
  decreases a + b

  if a >= b {
    reduced_pairs_match(a - b, b, c - d, d)
  } else if a > 0 {
    reduced_pairs_match(a, b - a, c, d - c)
  }
}
