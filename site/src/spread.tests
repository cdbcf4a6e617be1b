import random
import ./sketch { dealt }

fn drawn(hits: Size, slots: Size, rotation: Size = 0) -> Text {
  spread(hits, slots, rotation).map(is_hit => if is_hit { "x" } else { "." }).join("")
}

test "the rhythms are those in Toussaint's paper on the Euclidean algorithm" {
  expect drawn(2, 5) == "x.x.."
  expect drawn(3, 8) == "x..x..x."
  expect drawn(5, 8) == "x.xx.xx."
  expect drawn(4, 9) == "x.x.x.x.."
  expect drawn(5, 13) == "x..x.x..x.x.."
  expect drawn(7, 12) == "x.xx.x.xx.x."
  expect drawn(7, 16) == "x..x.x.x..x.x.x."
}

test "a spread can be empty or full" {
  expect drawn(0, 4) == "...."
  expect drawn(4, 4) == "xxxx"
  expect drawn(1, 1) == "x"
}

test "a rotation starts further in, and wraps round" {
  expect drawn(3, 8, rotation: 2) == ".x..x.x."
  expect drawn(3, 8, rotation: 10) == ".x..x.x."
}

test "no stretch of slots has two more hits than another that's as long" {
  for slots in 1..=32 {
    for hits in 0..=slots {
      twice = spread(hits, slots, 0) + spread(hits, slots, 0)
      for width in 1..slots {
        counts = List.filled_by(slots, from => hit_count(twice[from..from + width]))
        expect counts.all(a => counts.all(b => a <= b + 1))
      }
    }
  }
}

// Evenness is proved, but any rotation of an even spread is even too. These say which one it is.
test "every small spread and rotation is the one that's dealt by hand" {
  for slots in 1..=20 {
    for hits in 0..=slots {
      for rotation in 0..=slots + 1 {
        expect spread(hits, slots, rotation) == dealt(hits, slots, rotation)
      }
    }
  }
}

test "a spread of any size that's allowed is the one that's dealt by hand" (seed: u64) {
  var dice = random.new(seed)
  slots = 1 + dice.below(2_000)
  (hits, rotation) = (dice.below(slots + 1), dice.below(2_001))
  expect spread(hits, slots, rotation) == dealt(hits, slots, rotation)
}

test "the largest spreads, and one of Fibonacci numbers, are those that are dealt by hand" {
  for (hits, slots) in [(1, 2_000), (2, 2_000), (1_999, 2_000), (2_000, 2_000), (987, 1_597)] {
    expect spread(hits, slots, 2_000) == dealt(hits, slots, 2_000)
  }
}
