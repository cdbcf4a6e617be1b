// Where layers coincide. Two hits can only start together if they're in different layers.
import ./fraction { Fraction, has_one_spelling }
import ./unfold { Piece }

pub spec fn hits_at(pieces: [Piece], instant: Fraction) -> [Piece] {
  pieces.filter(piece => piece.event().is_hit() and starts_at(piece, instant))
}

spec fn starts_at(piece: Piece, instant: Fraction) -> Bool {
  piece.span.from * instant.denominator == instant.numerator * piece.span.parts
}

// Says that `found` has just the instants at which two or more hits start, each with those hits.
pub spec fn are_meetings(found: Map<Fraction, List<Piece>>, pieces: [Piece]) -> Bool {
  every instant: Fraction {
    hits = hits_at(pieces, instant)
    if found.get(instant) is some(met) { met == hits and hits.size >= 2 } else { hits.size < 2 }
  }
}

pub fn meetings(pieces: [Piece]) -> Map<Fraction, List<Piece>> {
  claim are_meetings(result, pieces)

  var by_start = Map<Fraction, List<Piece>>()
  for done, piece in pieces {
    invariant every instant: Fraction {
      (by_start.get(instant) else []) == hits_at(pieces[..done], instant)
    }

    if not piece.is_hit() { continue }
    start = piece.span.start()
    prove every instant: Fraction { starts_at(piece, instant) == (start == instant) } by {
      has_one_spelling(start, instant)
    }

    by_start.get_or_insert(start, []).push(piece)
  }

  by_start.retain((_, hits) => hits.size >= 2)
  by_start
}
