// All that's said about one piece.
import ./count { Count }
import ./place { Place }
import ./score { Score }
import ./trail { Level, trail }
import ./unfold { Piece }

// `companions` names the other hits that start at the same instant.
pub data Explanation { cycle: Count, piece: Piece, levels: List<Level>, companions: List<Text> }

pub fn Explanation.new(score: Score, place: Place) -> Explanation {
  row = score.row(place.cycle)
  piece = row.pieces[place.index]
  met = if row.is_met(piece) { row.meetings.get(piece.span.start()) else [] } else { [] }
  Explanation {
    cycle: place.cycle,
    piece,
    levels: trail(score.pattern.root, place.cycle, piece),
    companions: met.filter(hit => hit != piece).filter_map(hit => hit.name),
  }
}
