import ./pattern { Pattern }

test "hits are passed in the right cycle, at the right distance" {
  score = Score(Pattern("a ~ <b c> d"))
  var playhead = Playhead { cycle: Count(1), phase: 0.5 }
  passed = playhead.advance(score, 1.25).map(hit => (hit.piece.name else "~", hit.distance))
  expect passed == [("c", 0.0), ("d", 0.25), ("a", 0.5), ("b", 1.0)]
  expect playhead == Playhead { cycle: Count(0), phase: 0.75 }
  expect playhead.back(score, 0.25) == Playhead { cycle: Count(0), phase: 0.5 }
  expect playhead.back(score, 0.875) == Playhead { cycle: Count(1), phase: 0.875 }
}

test "however the time is cut up, no hit is skipped or played twice" (twelfths: List<u8>) {
  score = Score(Pattern("a b <c d>"))
  var playhead = Playhead { cycle: Count(0), phase: 0.0 }, played = ""
  for step in twelfths {
    for hit in playhead.advance(score, F64(step % 16) / 12.0) {
      played.add(hit.piece.name else "~")
    }
  }

  expect "abcabd".repeat(twelfths.size + 1).starts_with(played)
  expect (played.size - twelfths.sum(step => Int(step % 16)) / 4).abs() <= 1
}
