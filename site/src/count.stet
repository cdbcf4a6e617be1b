// Counts of cycles. A short pattern can take more cycles to repeat than an Int holds, so a count
// can be of any size.
import big { Nat }

pub type Count { number: Nat }

pub spec fn Count.value(self) -> Int {
  claim result >= 0

  @number.value()
}

pub fn Count.new(small: Int) -> Count {
  require small >= 0
  claim result.value() == small

  Count { number: Nat.from_u64(u64(small)) }
}

pub fn Count.plus(self, small: Int) -> Count {
  require small >= 0
  claim result.value() == @value() + small

  if small == 0 { return self }
  Count { number: @number.add(Count(small).number) }
}

// This is none if `other` is larger.
pub fn Count.minus(self, other: Count) -> Count? {
  claim if result is some(left) {
    left.value() == @value() - other.value()
  } else {
    @value() < other.value()
  }

  Count { number: try @number.checked_sub(other.number) }
}

pub fn Count.is_less_than(self, other: Count) -> Bool {
  claim result == (@value() < other.value())

  @number.compare(other.number) < 0
}

pub fn Count.times(self, small: Int) -> Count {
  require small >= 0
  claim result.value() == @value() * small

  if small == 1 { return self }
  Count { number: @number.mul(Count(small).number) }
}

// Returns the quotient and the remainder.
pub fn Count.divided_by(self, small: Int) -> (Count, Int) {
  require small > 0
  claim result.0.value() == @value() / small and result.1 == @value() % small

  (quotient, remainder) = @divided_by_count(Count(small))
  (quotient, remainder.to_int() else panic("a remainder is less than its divisor"))
}

pub fn Count.divided_by_count(self, divisor: Count) -> (Count, Count) {
  claim divisor.value() > 0
  claim result.0.value() == @value() / divisor.value()
  claim result.1.value() == @value() % divisor.value()

  division = @number.div_rem(divisor.number) else panic("division by zero")
  (Count { number: division.quotient }, Count { number: division.remainder })
}

pub fn Count.is_zero(self) -> Bool {
  claim result == (@value() == 0)

  @number.is_zero()
}

// The least count that both of these divide. It's only proved that they both do.
pub fn Count.common_multiple(self, other: Count) -> Count {
  require not other.is_zero()
  claim if @value() > 0 {
    result.value() > 0 and result.value() % @value() == 0 and result.value() % other.value() == 0
  }

  (factor, _) = other.divided_by_count(common_divisor(self, other))
  Count { number: @number.mul(factor.number) }
}

// Euclid's algorithm. A Nat has a gcd of its own, but nothing is proved about that one.
fn common_divisor(a: Count, b: Count) -> Count {
  claim if a.value() > 0 or b.value() > 0 {
    result.value() > 0 and a.value() % result.value() == 0 and b.value() % result.value() == 0
  }

  if b.is_zero() { a } else { common_divisor(b, a.divided_by_count(b).1) }
}

pub fn Count.to_int(self) -> Int? {
  claim if result is some(small) { small == @value() } else { @value() > Int.max_value() }

  Int.of(try @number.to_u64())
}

pub fn Count.with_commas(self) -> Text {
  digits = @number.decimal()
  var text = ""
  for i, digit in digits.bytes {
    if i > 0 and (digits.size - i) % 3 == 0 { text.push(',') }
    text.push_char(Char(digit))
  }

  text
}

pub fn Count.with_noun(self, one: Str, several: Str) -> Text {
  "{@with_commas()} {if self == Count(1) { one } else { several }}"
}

// Reads a number as people write it, which may have commas, dots or spaces between its thousands.
pub fn Count.read(text: Str) -> Count? {
  groups = text.trim().replace(".", ",").replace(" ", ",").split(',').list()
  if groups[1..].any(group => group.size != 3) { return none }
  Count { number: try Nat.parse_decimal(groups.join("")) }
}

// People count cycles from 1.
pub fn Count.ordinal(self) -> Text { @plus(1).with_commas() }

expect Count(999).with_commas() == "999" and Count(999).ordinal() == "1,000"
expect Count(Int.max_value()).times(10).with_commas() == "92,233,720,368,547,758,070"
expect Count(7).times(3).plus(2).divided_by(5) == (Count(4), 3)
expect Count(Int.max_value()).plus(1).to_int() is none
expect Count(Int.max_value()).times(6).plus(5).divided_by(6) == (Count(Int.max_value()), 5)
expect Count(12).common_multiple(Count(18)) == Count(36)
expect Count.read(" 9,699,690") == Count(9_699_690) and Count.read("1.000") == Count(1_000)
expect ["", "1.5", "-1", "two"].all(text => Count.read(text) is none)

// The proofs are about a count's value, so only tests cover the digits that people see and type.
test "a count is printed in groups of three, and reads back" (small: Size, thousands: u8) {
  var count = Count(small)
  expect count.with_commas() == small.with_commas() and count.ordinal() == (small + 1).with_commas()
  for _ in 0..thousands { count = count.times(1_000).plus(7) }
  expect small == 0 or count.with_commas() == small.with_commas() + ",007".repeat(thousands)
  expect Count.read(count.with_commas()) == count
}
