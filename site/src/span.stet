// Stretches of time within a cycle.
import ./fraction { Fraction, Parts, most_parts, most_slowing }
import ./meaning { Frame }

// This runs from from/parts to to/parts of the cycle. Slowing may have cut it out of something
// longer, which begins at full_from/parts and lasts full_size/parts.
pub data Span { from: Int, to: Int, full_from: Int, full_size: Int, parts: Parts }
  where 0 <= from < to <= parts
    and 1 <= full_size <= most_slowing * parts
    and to - full_size <= full_from <= from

pub const whole_cycle = Span { from: 0, to: 1, full_from: 0, full_size: 1, parts: 1 }

pub spec fn Span.frame(self) -> Frame {
  Frame { from: @from, to: @to, full_from: @full_from, full_size: @full_size, parts: @parts }
}

pub fn Span.start(self) -> Fraction {
  claim result.numerator * @parts == @from * result.denominator

  Fraction(@from, @parts)
}

pub fn Span.length(self) -> Fraction {
  claim result.numerator * @parts == (@to - @from) * result.denominator

  Fraction(@to - @from, @parts)
}

pub fn Span.end(self) -> Fraction {
  claim result.numerator * @parts == @to * result.denominator

  Fraction(@to, @parts)
}

// The length that it would have if nothing had cut it.
pub fn Span.full_length(self) -> Fraction {
  claim result.numerator * @parts == @full_size * result.denominator

  Fraction(@full_size, @parts)
}

pub fn Span.is_cut_at_start(self) -> Bool { @full_from < @from }
pub fn Span.is_cut_at_end(self) -> Bool { @to < @full_from + @full_size }
pub fn Span.is_cut(self) -> Bool { @is_cut_at_start() or @is_cut_at_end() }

// Divides the span's full length into `count` equal shares, and returns what's left of a step that
// has `weight` of them, from `first` on. That's none if it has all been cut away.
pub fn Span.step(self, first: Int, weight: Int, count: Int) -> Span? {
  require 0 <= first, 1 <= weight <= count - first, @parts * count <= most_parts

  spec meant = @frame().step(first, weight, count)
  claim if result is some(step) { step.frame() == meant } else { meant.is_cut_away() }

  (full_from, full_size) = (@full_from * count + first * @full_size, weight * @full_size)
  (from, to) = (max(@from * count, full_from), min(@to * count, full_from + full_size))
  if from >= to { return none }
  Span { from, to, full_from, full_size, parts: @parts * count }
}

// The same time, as the part at `position` of something that's `count` times as long.
pub fn Span.stretched(self, position: Int, count: Int) -> Span {
  require 0 <= position < count, @full_size * count <= most_slowing * @parts
  claim result.frame() == @frame().stretched(position, count)

  Span { ..self, full_from: @full_from - position * @full_size, full_size: @full_size * count }
}

// Which of `count` equal shares of the span's full length another span starts in.
pub fn Span.share_at(self, inner: Span, count: Parts) -> Int {
  spec done = inner.from * @parts - @full_from * inner.parts
  spec size = @full_size * inner.parts

  proved require 0 <= done < size
  claim result * size <= done * count < (result + 1) * size

  into = i128(inner.from) * @parts - i128(@full_from) * inner.parts
  Int(into * count / (i128(@full_size) * inner.parts))
}

// Says that the fractions a/b and c/d are equal.
spec fn are_equal(a: Int, b: Int, c: Int, d: Int) -> Bool { a * d == c * b }

// Before any cut, a step's length goes by its weight, and steps fill their parent with no gap and
// no overlap.
pub proof fn steps_fill_their_parent(parent: Span, first: Int, weight: Int, count: Int) {
  spec step = parent.frame().step(first, weight, count)
  spec end = step.full_from + step.full_size
  claim are_equal(count * step.full_size, step.parts, weight * parent.full_size, parent.parts)
  claim if first == 0 {
    are_equal(step.full_from, step.parts, parent.full_from, parent.parts)
  }

  claim if first + weight == count {
    are_equal(end, step.parts, parent.full_from + parent.full_size, parent.parts)
  } else {
    every next_weight: Int {
      next = parent.frame().step(first + weight, next_weight, count)
      are_equal(end, step.parts, next.full_from, next.parts)
    }
  }
}

test "the last fifth of the middle third runs from 3/5 to 2/3" {
  span = whole_cycle.step(1, 1, 3)?.step(4, 1, 5) else panic("nothing is cut")
  expect "{span.start()} + {span.length()} = {span.end()}" == "3/5 + 1/15 = 2/3"
}

test "the second half of three steps has the end of the middle one, and none of the first" {
  half = whole_cycle.stretched(1, 2)
  span = half.step(1, 1, 3) else panic("some of it is left")
  expect "{span.start()} to {span.end()}, of {span.full_length()}" == "0 to 1/3, of 2/3"
  expect span.is_cut_at_start() and not span.is_cut_at_end() and half.step(0, 1, 3) is none
}
