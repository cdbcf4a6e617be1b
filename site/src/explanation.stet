// All that's said about one piece.
import ./count { Count }
import ./meaning { events, whole_frame }
import ./meeting { hits_at }
import ./place { Place }
import ./rung { Rung, rungs_of }
import ./score { Score }
import ./trail { Level, leads_to, trail }
import ./unfold { Piece }

// `rungs` tells the levels in words and bars, and `companions` names the other hits that start at
// the same instant.
pub data Explanation {
  cycle: Count,
  piece: Piece,
  levels: List<Level>,
  rungs: List<Rung>,
  companions: List<Text>,
}

pub fn Explanation.new(score: Score, place: Place) -> Explanation {
  spec root = score.pattern.root
  spec cycle = place.cycle.value()
  spec played = events(root, cycle, whole_frame())

  // It's about the piece that was picked, and its levels are the brackets that placed that piece.
  claim result.cycle == place.cycle and result.piece.event() == played[place.index]
  claim leads_to(result.piece.event(), result.levels, root, cycle, whole_frame())

  // A hit coincides with every other that starts with it, and a rest or a held piece with nothing.
  claim if score.row(place.cycle) returns shown {
    others = hits_at(shown.pieces, result.piece.span.start()).filter(hit => hit != result.piece)
    result.companions
      == if result.piece.event().is_hit() { others.filter_map(hit => hit.name) } else { [] }
  }

  row = score.row(place.cycle)
  piece = row.pieces[place.index]
  met = if row.is_met(piece) { row.meetings.get(piece.span.start()) else [] } else { [] }
  levels = trail(score.pattern.root, place.cycle, piece)
  Explanation {
    cycle: place.cycle,
    piece,
    rungs: levels.flat_map(level => rungs_of(level, score.pattern.text)),
    levels,
    companions: met.filter(hit => hit != piece).filter_map(hit => hit.name),
  }
}
