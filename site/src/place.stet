// Choosing a piece among the rows that are showing.
import ./count { Count }
import ./score { Row }

// The piece at `index` in a cycle's row.
pub data Place { cycle: Count, index: Int }

// The hit that's explained until someone picks one. The shortest usually has the most to explain.
pub fn featured(rows: [Row]) -> Place? {
  var best: Place? = none, best_parts = 0
  for row in rows {
    for index, piece in row.pieces {
      if piece.name is not none and piece.span.parts > best_parts {
        (best, best_parts) = (Place { cycle: row.cycle, index }, piece.span.parts)
      }
    }
  }

  best
}
