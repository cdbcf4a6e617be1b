// Stretches of time within a cycle.
import ./fraction { Fraction, Parts, most_parts }

// The notation only ever divides time evenly, so every stretch of it is one of some number of
// equal parts of the cycle. This one runs from index/parts to (index + 1)/parts.
pub data Span { index: Int, parts: Parts } where 0 <= index < parts

pub const whole_cycle = Span { index: 0, parts: 1 }

pub fn Span.start(self) -> Fraction {
  claim result.numerator * @parts == @index * result.denominator

  Fraction(@index, @parts)
}

pub fn Span.length(self) -> Fraction {
  claim result.numerator * @parts == result.denominator

  Fraction(1, @parts)
}

pub fn Span.end(self) -> Fraction {
  claim result.numerator * @parts == (@index + 1) * result.denominator

  Fraction(@index + 1, @parts)
}

// Divides the span into `count` equal steps, and returns the one at `position`.
pub fn Span.step(self, position: Int, count: Int) -> Span {
  require 0 <= position < count, @parts * count <= most_parts

  Span { index: @index * count + position, parts: @parts * count }
}

// Says that the fractions a/b and c/d are equal.
spec fn are_equal(a: Int, b: Int, c: Int, d: Int) -> Bool { a * d == c * b }

// The steps of a span are equally long, and fill it with no gap and no overlap.
pub proof fn steps_fill_their_parent(parent: Span, position: Int, count: Int) {
  require 0 <= position < count, parent.parts * count <= most_parts

  spec step = parent.step(position, count)
  claim are_equal(count, step.parts, 1, parent.parts)
  claim if position == 0 {
    are_equal(step.index, step.parts, parent.index, parent.parts)
  }

  claim if position == count - 1 {
    are_equal(step.index + 1, step.parts, parent.index + 1, parent.parts)
  } else {
    next = parent.step(position + 1, count)
    are_equal(step.index + 1, step.parts, next.index, next.parts)
  }
}

test "the last fifth of the middle third runs from 3/5 to 2/3" {
  span = whole_cycle.step(1, 3).step(4, 5)
  expect "{span.start()} + {span.length()} = {span.end()}" == "3/5 + 1/15 = 2/3"
}
