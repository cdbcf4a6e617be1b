import ./pattern { Pattern }
import ./sketch { Sketch }
import ./unfold { unfold }

fn trail_of(text: Str, cycle: Int, index: Int) -> List<Level> {
  root = Pattern(text).root
  trail(root, Count(cycle), unfold(root, Count(cycle))[index])
}

fn told(levels: [Level]) -> List<Text> { levels.map(level => "{level.title()}: {level.effect()}") }

test "every kind of level is told, from the outside in" {
  levels = trail_of("x, a <b <c d>*3>", 3, 4)
  expect told(levels) == [
    "Layer 2 of 2: all play at once",
    "Step 2 of 2: 1/2 to 1",
    "Choice 2 of 2: on this bracket’s turn 4",
    "Repeat 3 of 3: 5/6 to 1",
    "Choice 2 of 2: on this bracket’s turn 6",
  ]
  expect start_as_sum(levels) == "1/2 + 1/3 = 5/6"
  expect length_as_divisions(levels) == "1 ÷ 2 ÷ 3 = 1/6"
}

test "a spread's level counts both its slots and its hits" {
  expect told(trail_of("a(3,8)", 0, 6)) == ["Slot 7 of 8, hit 3 of 3: 3/4 to 7/8"]
  expect told(trail_of("a(3,8)", 0, 1)) == ["Slot 2 of 8, left empty: 1/8 to 1/4"]
}

expect trail_of("a", 0, 0) == []
expect start_as_sum(trail_of("[a b] c", 0, 1)) is none

test "each piece's trail ends at that piece's own text and span" (seed: u64, cycle: u8) {
  root = Pattern(Sketch(seed).text).root
  for piece in unfold(root, Count(cycle)) {
    levels = trail(root, Count(cycle), piece)
    last = levels.last() else continue
    expect last.span == piece.span
    expect last.node.source == piece.source
      or last.node.children()[min(last.position, last.node.children().size - 1)].source
        == piece.source

    delays = levels.map(level => level.delay())
    expect delays.sum(delay => delay.numerator * piece.span.parts / delay.denominator)
      == piece.span.index
  }
}
