import ./pattern { Pattern }

fn at(cycle: Int, phase: F64) -> Playhead { Playhead { cycle: Count(cycle), phase } }

test "after a jump, what's heard waits until it's a whole lag behind the bookings" {
  score = Score(Pattern("<a b c> d"))
  var playback = Playback(Count(1))
  expect playback.advance(score, 0.125, 0.25).map(hit => hit.piece.label()) == ["b"]
  expect playback.heard == at(1, 0.0)
  _ = playback.advance(score, 0.25, 0.25)
  expect playback.heard == at(1, 0.125)

  playback.shift_to(Count(2))
  expect playback.advance(score, 0.25, 0.25).map(hit => hit.piece.label()) == ["d"]
  expect playback.heard == at(2, 0.375)
}

test "in a new line, the bookings go on from what's heard, even if they've gone round the repeat" {
  var playback = Playback(Count(1))
  _ = playback.advance(Score(Pattern("<a b>")), 1.125, 0.25)
  expect playback.heard == at(1, 0.875) and playback.booked == at(0, 0.125)
  playback.carry_into(Score(Pattern("<a b c>")))
  expect playback.heard == at(1, 0.875) and playback.booked == at(2, 0.125)
  playback.carry_into(Score(Pattern("a")))
  expect playback.heard == at(0, 0.875) and playback.booked == at(0, 0.125)
}
