import ./count { Count }
import ./pattern { Pattern }
import ./sketch { Mark, Sketch }
import ./ticks { ticks }
import ./trail { trail, trail_of }
import ./unfold { unfold }

fn told(text: Str, levels: [Level]) -> List<Text> {
  levels.flat_map(level => rungs_of(level, text)).map(rung => "{rung.title}: {rung.effect}")
}

fn told_of(text: Str, cycle: Int, index: Int) -> List<Text> {
  told(text, trail_of(text, cycle, index))
}

test "every kind of level is told, from the outside in" {
  expect told_of("x, a <b <c d>*3>", 3, 4) == [
    "Layer 2 of 2: all play at once",
    "Step 2 of 2: 1/2 to 1",
    "Choice 2 of 2: on this bracket’s turn 4",
    "Repeat 3 of 3: 5/6 to 1",
    "Choice 2 of 2: on this bracket’s turn 6",
  ]
}

test "a spread's level counts both its slots and its hits" {
  expect told_of("a(3,8)", 0, 6) == ["Slot 7 of 8, hit 3 of 3: 3/4 to 7/8"]
  expect told_of("a(3,8)", 0, 1) == ["Slot 2 of 8, left empty: 1/8 to 1/4"]
}

test "a slowed step's level gives its part, and the levels inside give what's left of them" {
  expect told_of("x [bd sn hh]/2", 1, 1) == [
    "Step 2 of 2: 1/2 to 1",
    "Part 2 of 2: stretched over 1/2 to 1",
    "Step 2 of 3: 1/2 to 2/3, once cut",
  ]
}

// The model has one mark for a level, with the title of any rung above its own as the `pick`.
fn as_mark(level: Level, text: Str) -> Mark {
  var rungs = rungs_of(level, text)
  own = rungs.pop() else panic("every level has a rung")
  Mark {
    text: own.source.text_in(text),
    title: own.title,
    pick: rungs.pop()?.title,
    turn: (level.turn.to_int() else panic("a sketch is small")) + 1,
    start: ticks(level.span.start()),
    length: ticks(level.span.length()),
  }
}

test "each level has the bracket, turn and time that a model counts as it plays" (seed: u64) {
  var model = Sketch(seed)
  pattern = Pattern(model.text)
  for cycle in 0..12 {
    expected = model.mark_next_cycle()
    for index, piece in unfold(pattern.root, Count(cycle)) {
      levels = trail(pattern.root, Count(cycle), piece)
      marks = expected[index].marks
      expect levels.map(level => as_mark(level, pattern.text)) == marks
      for i, mark in marks {
        if mark.title.starts_with("Choice") {
          expect level_rung(levels[i], pattern.text).effect
            == "on this bracket’s turn {mark.turn.with_commas()}"
        }
      }
    }
  }
}

test "twin layers are told apart by where they're written" {
  expect told_of("a,a,a", 0, 1) == ["Layer 2 of 3: all play at once"]
  expect told_of("a(0,1),a(0,1)", 0, 1)
    == ["Layer 2 of 2: all play at once", "Slot 1 of 1, left empty: 0 to 1"]
}

test "the finest step is traced exactly" {
  text = "[a ".repeat(29) + "b" + "]".repeat(29)
  expect trail_of(text, 0, 29).map(level => level_rung(level, text).title)
    == List.filled(29, Text("Step 2 of 2"))
}

test "a turn that's too far off for an Int is told in full" {
  text = "<a <b c>*3>"
  root = Pattern(text).root
  cycle = Count(Int.max_value()).times(2).plus(1)
  expect told(text, trail(root, cycle, unfold(root, cycle)[2])) == [
    "Choice 2 of 2: on this bracket’s turn 18,446,744,073,709,551,616",
    "Repeat 3 of 3: 2/3 to 1",
    "Choice 2 of 2: on this bracket’s turn 27,670,116,110,564,327,424",
  ]
}
