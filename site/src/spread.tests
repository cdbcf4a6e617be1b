fn drawn(hits: Size, slots: Size, rotation: Size = 0) -> Text {
  spread(hits, slots, rotation).map(is_hit => if is_hit { "x" } else { "." }).join("")
}

test "the rhythms are those in Toussaint's paper on the Euclidean algorithm" {
  expect drawn(2, 5) == "x.x.."
  expect drawn(3, 8) == "x..x..x."
  expect drawn(5, 8) == "x.xx.xx."
  expect drawn(4, 9) == "x.x.x.x.."
  expect drawn(5, 13) == "x..x.x..x.x.."
  expect drawn(7, 12) == "x.xx.x.xx.x."
  expect drawn(7, 16) == "x..x.x.x..x.x.x."
}

test "a spread can be empty or full" {
  expect drawn(0, 4) == "...."
  expect drawn(4, 4) == "xxxx"
  expect drawn(1, 1) == "x"
}

test "a rotation starts further in, and wraps round" {
  expect drawn(3, 8, rotation: 2) == ".x..x.x."
  expect drawn(3, 8, rotation: 10) == ".x..x.x."
}

test "no stretch of slots has two more hits than another that's as long" {
  for slots in 1..=32 {
    for hits in 0..=slots {
      twice = spread(hits, slots, 0) + spread(hits, slots, 0)
      for width in 1..slots {
        counts = List.filled_by(slots, from => hit_count(twice[from..from + width]))
        expect counts.all(a => counts.all(b => a <= b + 1))
      }
    }
  }
}
