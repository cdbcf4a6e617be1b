// Stretches of time within a cycle.
import ./fraction { Fraction, Parts, most_parts }
import ./meaning { Frame }

// This runs from from/parts to to/parts of the cycle.
pub data Span { from: Int, to: Int, parts: Parts } where 0 <= from < to <= parts

pub const whole_cycle = Span { from: 0, to: 1, parts: 1 }

pub spec fn Span.frame(self) -> Frame { Frame { from: @from, to: @to, parts: @parts } }

pub fn Span.start(self) -> Fraction {
  claim result.numerator * @parts == @from * result.denominator

  Fraction(@from, @parts)
}

pub fn Span.length(self) -> Fraction {
  claim result.numerator * @parts == (@to - @from) * result.denominator

  Fraction(@to - @from, @parts)
}

pub fn Span.end(self) -> Fraction {
  claim result.numerator * @parts == @to * result.denominator

  Fraction(@to, @parts)
}

// Divides the span into `count` equal steps, and returns the one at `position`.
pub fn Span.step(self, position: Int, count: Int) -> Span {
  require 0 <= position < count, @parts * count <= most_parts
  claim result.frame() == @frame().step(position, count)

  from = @from * count + position * (@to - @from)
  Span { from, to: from + @to - @from, parts: @parts * count }
}

// Which of `count` equal steps an instant is in.
pub fn Span.step_at(self, instant: Fraction, count: Int) -> Int {
  into = i128(instant.numerator) * @parts - i128(@from) * instant.denominator
  Int(into * count / (i128(@to - @from) * instant.denominator))
}

// Says that the fractions a/b and c/d are equal.
spec fn are_equal(a: Int, b: Int, c: Int, d: Int) -> Bool { a * d == c * b }

// The steps of a span are equally long, and fill it with no gap and no overlap.
pub proof fn steps_fill_their_parent(parent: Span, position: Int, count: Int) {
  require 0 <= position < count, parent.parts * count <= most_parts

  spec step = parent.step(position, count)
  claim are_equal(count * (step.to - step.from), step.parts, parent.to - parent.from, parent.parts)
  claim if position == 0 { are_equal(step.from, step.parts, parent.from, parent.parts) }
  claim if position == count - 1 {
    are_equal(step.to, step.parts, parent.to, parent.parts)
  } else {
    next = parent.step(position + 1, count)
    are_equal(step.to, step.parts, next.from, next.parts)
  }
}

test "the last fifth of the middle third runs from 3/5 to 2/3" {
  span = whole_cycle.step(1, 3).step(4, 5)
  expect "{span.start()} + {span.length()} = {span.end()}" == "3/5 + 1/15 = 2/3"
}
