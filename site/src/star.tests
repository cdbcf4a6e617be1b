fn entry(times: Times, copies: Amount) -> Entry {
  Entry { times, copies, source: Source { from: 0, to: 0 } }
}

// This is *<4!3 8 2>.
fn sample() -> Star {
  var star = Star(entry(4, 3))
  expect star.push(entry(8, 1)) and star.push(entry(2, 1))
  star
}

test "a star goes round its numbers, with a turn for each copy" {
  star = sample()
  expect List.filled_by(7, turn => Int(star.pick(Count(turn)).times)) == [4, 4, 4, 8, 2, 4, 4]
  expect star.pick(Count(7)) == Pick { position: 0, copy_number: 2, place: 2, times: 4 }
  expect star.largest == 8
}

test "a star counts the repeats that it has played" {
  expect sample().repeats(Count(0), 2) == (4, Count(8))
  expect sample().repeats(Count(10), 4) == (2, Count(240))
  expect Star(entry(3, 1)).repeats(Count(5), 0) == (3, Count(15))
}
