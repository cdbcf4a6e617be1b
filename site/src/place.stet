// Choosing a piece among the rows that are showing.
import ./count { Count }
import ./fraction { Fraction }
import ./lanes { Lanes }
import ./score { Row }
import ./span { Span }
import ./unfold { Piece }

// The piece at `index` in a cycle's row.
pub data Place { cycle: Count, index: Int }

// The hit that's explained until someone picks one. The shortest usually has the most to explain.
pub fn featured(rows: [Row]) -> Place? {
  var best: Place? = none, shortest: Fraction? = none
  for row in rows {
    for index, piece in row.pieces {
      length = piece.span.length()
      if piece.name is not none and (shortest.map(other => length.is_less_than(other)) else true) {
        (best, shortest) = (Place { cycle: row.cycle, index }, length)
      }
    }
  }

  best
}

// The hit that starts first, which is the top one if several do. A silent row gives its first rest.
pub fn opening(row: Row) -> Place {
  var first = 0
  for index, piece in row.pieces {
    if comes_before(piece, row.pieces[first]) { first = index }
  }

  Place { cycle: row.cycle, index: first }
}

fn comes_before(piece: Piece, other: Piece) -> Bool {
  if (piece.name is none) != (other.name is none) { return other.name is none }
  piece.span.start().is_less_than(other.span.start())
}

pub type Direction = left | right | up | down

// The piece that's drawn next to this one. Up and down go on into the row above or below.
pub fn neighbor(rows: [Row], lanes: Lanes, from: Place, direction: Direction) -> Place? {
  at = Int(try rows.find_where(row => row.cycle == from.cycle))
  piece = rows[at].pieces[from.index]
  band = lanes.band(piece.source)
  lane = match direction {
    :left | :right => band.top
    :up => band.top - 1
    :down => band.top + band.height
  }

  row = try rows.get(at + lane.floor_div(lanes.count))
  index = try row.pieces.find_where(
    other => lanes.band(other.source).has(lane.floor_mod(lanes.count))
      and is_next(piece.span, other.span, direction)
  )
  Place { cycle: row.cycle, index }
}

fn is_next(from: Span, to: Span, direction: Direction) -> Bool {
  match direction {
    :left => to.end() == from.start()
    :right => to.start() == from.end()
    :up | :down => not from.start().is_less_than(to.start()) and from.start().is_less_than(to.end())
  }
}
