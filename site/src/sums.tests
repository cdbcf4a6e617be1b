import ./count { Count }
import ./pattern { Pattern }
import ./sketch { Sketch, ticks_in_a_cycle }
import ./ticks { ticks }
import ./trail { trail, trail_of }
import ./unfold { unfold }

expect start_as_sum(trail_of("[a b] c", 0, 1)) is none

test "layers and choices add nothing to a sum" {
  levels = trail_of("x, a <b <c d>*3>", 3, 4)
  expect start_as_sum(levels) == "1/2 + 1/3 = 5/6"
  expect length_as_divisions(levels) == "1 ÷ 2 ÷ 3 = 1/6"
}

test "a slowing multiplies the length, and a start counts from what's left of each level" {
  expect length_as_divisions(trail_of("x [bd sn hh]/2", 1, 1)) == "1 ÷ 2 × 2 ÷ 3 = 1/3"
  expect start_as_sum(trail_of("x [bd sn hh]/2", 1, 2)) == "1/2 + 1/6 = 2/3"
}

test "the levels' delays add up to the piece's start" (seed: u64, cycle: u8) {
  root = Pattern(Sketch(seed).text).root
  for piece in unfold(root, Count(cycle)) {
    expect delays(trail(root, Count(cycle), piece)).sum(ticks) == ticks(piece.span.start())
  }
}

// Reads a fraction such as "3/8" or "1".
fn in_ticks(fraction: Str) -> Int {
  (top, bottom) = fraction.cut('/')
  ticks_in_a_cycle / number(bottom else "1") * number(top)
}

fn number(digits: Str) -> Int { digits.to_int() else panic("not a number") }

fn sides(equation: Str) -> (Text, Text) {
  (left, right) = equation.cut_text(" = ")
  (left, right else panic("not an equation"))
}

test "the sums that are shown come out right, at the piece's start and length" (
  seed: u64,
  cycle: u8,
) {
  var model = Sketch(seed)
  root = Pattern(model.text).root
  for _ in 0..cycle % 4 { _ = model.play_next_cycle() }
  expected = model.mark_next_cycle()
  for index, piece in unfold(root, Count(cycle % 4)) {
    (levels, note) = (trail(root, Count(cycle % 4), piece), expected[index].note)
    if start_as_sum(levels) is some(sum) {
      (terms, total) = sides(sum)
      expect in_ticks(total) == note.start
      expect terms.split_text(" + ").map(in_ticks).sum() == note.start
    }

    if length_as_divisions(levels) is some(divisions) {
      (terms, length) = sides(divisions)
      words = terms.split(' ').list()
      var left = in_ticks(words[0])
      for i in 1..words.size by 2 {
        left = if words[i] == "÷" {
          left / number(words[i + 1])
        } else {
          left * number(words[i + 1])
        }
      }

      expect in_ticks(length) == note.full_length and left == note.full_length
    }
  }
}

test "a sum has a term for every level that delays or divides" {
  levels = trail_of("a b [c*5]", 0, 6)
  expect start_as_sum(levels) == "2/3 + 4/15 = 14/15"
  expect length_as_divisions(levels) == "1 ÷ 3 ÷ 5 = 1/15"
}
