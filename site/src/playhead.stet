// A point in a score as it's played, which goes round to the first cycle after the repeat's last.
import ./count { Count }
import ./score { Score }
import ./unfold { Piece, unfold }

// `phase` runs from 0 up to 1 through each cycle.
pub data Playhead { cycle: Count, phase: F64 }

// A hit that the playhead passed, after moving `distance` cycles.
pub data Passed { piece: Piece, distance: F64 }

// Moves on by `distance` cycles. A hit that's exactly where this stops is left for the next call,
// so each is passed once.
pub fn Playhead.advance(edit self, score: Score, distance: F64) -> List<Passed> {
  // A held piece is never struck, and nor is a rest.
  claim every hit in result { hit.piece.event().is_hit() }

  var passed = List<Passed>(), from = @phase, to = @phase + distance
  loop {
    for piece in unfold(score.pattern.root, @cycle) {
      start = piece.span.start().approximate()
      if piece.is_hit() and from <= start < to {
        passed.push(Passed { piece, distance: start - from })
      }
    }

    if to < 1.0 { break }
    @cycle = score.wrapped(@cycle.plus(1))
    (from, to) = (from - 1.0, to - 1.0)
  }

  @phase = to
  passed
}

// The hits to play, when there's only room for `most` of them. The shortest are missed least.
pub fn thinned(take passed: List<Passed>, most: Size) -> List<Passed> {
  claim result.size == min(old passed.size, most)
  claim every hit in result {
    any given in old passed { identical(hit, given) }
  }

  // No hit is left out for the sake of a shorter one, whichever layers they're in.
  claim every given in old passed {
    (any hit in result { identical(hit, given) }) or every hit in result {
      hit.piece.span.full_size * given.piece.span.parts
        >= given.piece.span.full_size * hit.piece.span.parts
    }
  }

  passed.sort_with(is_longer)
  passed.truncate(most)
  passed
}

fn is_longer(hit: Passed, other: Passed) -> Bool {
  other.piece.span.full_length().is_less_than(hit.piece.span.full_length())
}

// Where the playhead was a little earlier, by less than a cycle.
pub fn Playhead.back(self, score: Score, distance: F64) -> Playhead {
  if @phase >= distance { return Playhead { ..self, phase: @phase - distance } }
  after = if @cycle.is_zero() { score.repeat.length } else { @cycle }
  Playhead { cycle: after.minus(Count(1)) else Count(0), phase: @phase - distance + 1.0 }
}

pub fn Playhead.is_on(self, piece: Piece) -> Bool {
  piece.span.start().approximate() <= @phase < piece.span.end().approximate()
}
