import ./pattern { Pattern }
import ./sketch { Note, Sketch, audible, struck, ticks_in_a_cycle }
import ./ticks { as_note }

test "hits are passed in the right cycle, at the right distance" {
  score = Score(Pattern("a ~ <b c> d"))
  var playhead = Playhead { cycle: Count(1), phase: 0.5 }
  passed = playhead.advance(score, 1.25).map(hit => (hit.piece.name else "~", hit.distance))
  expect passed == [("c", 0.0), ("d", 0.25), ("a", 0.5), ("b", 1.0)]
  expect playhead == Playhead { cycle: Count(0), phase: 0.75 }
  expect playhead.back(score, 0.25) == Playhead { cycle: Count(0), phase: 0.5 }
  expect playhead.back(score, 0.875) == Playhead { cycle: Count(1), phase: 0.875 }
}

test "however the time is cut up, no hit is skipped or played twice" (twelfths: List<u8>) {
  score = Score(Pattern("a b <c d>"))
  var playhead = Playhead { cycle: Count(0), phase: 0.0 }, played = ""
  for step in twelfths {
    for hit in playhead.advance(score, F64(step % 16) / 12.0) {
      played.add(hit.piece.name else "~")
    }
  }

  expect "abcabd".repeat(twelfths.size + 1).starts_with(played)
  expect (played.size - twelfths.sum(step => Int(step % 16)) / 4).abs() <= 1
}

test "going back from the first cycle leads to the repeat's last, and from any other to the one before" {
  score = Score(Pattern("<a b c d e>"))
  cycles =
    List.filled_by(5, cycle => Playhead { cycle: Count(cycle), phase: 0.25 }.back(score, 0.5))
  expect cycles == [4, 0, 1, 2, 3].map(cycle => Playhead { cycle: Count(cycle), phase: 0.75 })
}

test "what's played, on round the repeat, is what a model plays that never goes back" (seed: u64) {
  var model = Sketch(seed), playhead = Playhead { cycle: Count(0), phase: 0.0 }
  score = Score(Pattern(model.text))
  for _ in 0..24 {
    var notes = List<Note>()
    for quarter in 0..4 {
      for hit in playhead.advance(score, 0.25) {
        note = as_note(hit.piece)
        expect (F64(quarter) / 4.0 + hit.distance - F64(note.start) / F64(ticks_in_a_cycle)).abs()
          < 1e-12
        expect hit.piece.name is not none
        notes.push(note)
      }
    }

    expect audible(notes) == audible(struck(model.play_next_cycle()))
  }
}

test "a roll that's too fast to play in full doesn't silence the layer after it" {
  var playhead = Playhead { cycle: Count(0), phase: 0.0 }
  played = thinned(playhead.advance(Score(Pattern("hh*1900, bd*4")), 0.01), 16)
  expect played.size == 16 and played.count(hit => hit.piece.name == "bd") == 1
}

test "a held sound is struck once" {
  var playhead = Playhead { cycle: Count(0), phase: 0.0 }
  played = playhead.advance(Score(Pattern("[bd sn hh]/2, cp*3")), 2.0)
  expect played.filter_map(hit => hit.piece.name).join(" ") == "bd sn cp cp cp hh cp cp cp"
}

test "a crowded tick goes by a sound's full length, and not by the piece that a cut has left" {
  var playhead = Playhead { cycle: Count(0), phase: 0.0 }

  // Only 1/8 of bd is in this cycle, but it lasts for 2.
  played = thinned(playhead.advance(Score(Pattern("hh, bd/16 ~@7")), 0.01), 1)
  expect played.map(hit => hit.piece.label()) == ["bd"]
}
