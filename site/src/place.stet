// Choosing a piece among the rows that are showing.
import ./count { Count }
import ./fraction { Fraction }
import ./lanes { Lanes }
import ./score { Row }
import ./span { Span }
import ./unfold { Piece }

// The piece at `index` in a cycle's row.
pub data Place { cycle: Count, index: Int }

// The piece that's explained until someone picks one. The shortest hit usually has the most to
// explain, and where there's no hit, a held piece will do.
pub fn featured(rows: [Row]) -> Place? {
  var best: Place? = none, best_piece: Piece? = none
  for row in rows {
    for index, piece in row.pieces {
      if piece.name is none { continue }
      if best_piece is some(other) and not outranks(piece, other, span => span.length()) {
        continue
      }

      (best, best_piece) = (Place { cycle: row.cycle, index }, piece)
    }
  }

  best
}

// The hit that starts first, which is the top one if several do. A row with no hit gives its first
// held piece, or else its first rest.
pub fn opening(row: Row) -> Place {
  var first = 0
  for index, piece in row.pieces {
    if outranks(piece, row.pieces[first], span => span.start()) { first = index }
  }

  Place { cycle: row.cycle, index: first }
}

// A hit outranks a held piece, and that outranks a rest. Between two of a kind, the lesser time
// wins.
fn outranks(piece: Piece, other: Piece, time_of: fn(Span) -> Fraction) -> Bool {
  if piece.is_hit() != other.is_hit() { return piece.is_hit() }
  if piece.is_held() != other.is_held() { return piece.is_held() }
  time_of(piece.span).is_less_than(time_of(other.span))
}

pub type Direction = left | right | up | down

// The piece that's drawn next to this one. Up and down go on into the row above or below.
pub fn neighbor(rows: [Row], lanes: Lanes, from: Place, direction: Direction) -> Place? {
  at = Int(try rows.find_where(row => row.cycle == from.cycle))
  piece = rows[at].pieces[from.index]
  band = lanes.band(piece.source)
  lane = match direction {
    :left | :right => band.top
    :up => band.top - 1
    :down => band.top + band.height
  }

  row = try rows.get(at + lane.floor_div(lanes.count))
  index = try row.pieces.find_where(
    other => lanes.band(other.source).has(lane.floor_mod(lanes.count))
      and is_next(piece.span, other.span, direction)
  )
  Place { cycle: row.cycle, index }
}

fn is_next(from: Span, to: Span, direction: Direction) -> Bool {
  match direction {
    :left => to.end() == from.start()
    :right => to.start() == from.end()
    :up | :down => not from.start().is_less_than(to.start()) and from.start().is_less_than(to.end())
  }
}
