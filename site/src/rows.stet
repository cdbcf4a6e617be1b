// The rows: one for each cycle, with time running from left to right.
import icons { Icon }
import ./count { Count }
import ./fraction { Fraction }
import ./score { Row, Score }
import ./session
import ./unfold { Piece }

pub view Rows(score: Score) {
  <div class="rows" style.--lanes={score.lanes.count}>
    <div class="ruler" aria-hidden="true">
      <span class="number">"Cycle"</span>
      <div class="marks">
        for i, mark in score.ruler() key i { <span style.left="{percent(mark)}%">"{mark}"</span> }
      </div>
    </div>
    for i, row in session.rows key i { <CycleRow score={score} row={row}/> }
    <RepeatLine score={score}/>
    if session.echo is some(row) {
      <div class="echo"><CycleRow score={score} row={row}/></div>
    }
  </div>
}

view RepeatLine(score: Score) {
  length = score.repeat.length
  undrawn = length.minus(session.first_cycle.plus(session.rows.size)) else Count(0)

  <p class="repeat-line">
    <Icon name={icons.repeat}/>
    <span>
      if not undrawn.is_zero() {
        "After {undrawn.with_noun("more cycle", "more cycles")}, cycle "
      } else {
        "Cycle "
      }
      "{length.ordinal()} sounds the same as cycle 1"
    </span>
  </p>
}

view CycleRow(score: Score, row: Row) {
  <div class="cycle" role="group" aria-label="Cycle {row.cycle.ordinal()}">
    <span class="number">{shortened(row.cycle.ordinal())}</span>
    <div class="track">
      for i, piece in row.pieces key i { <Block score={score} row={row} piece={piece}/> }
      for i, instant in row.meetings.keys() key i {
        <Marker instant={instant} hits={row.meetings.get(instant) else []}/>
      }
    </div>
  </div>
}

view Block(score: Score, row: Row, piece: Piece) {
  band = score.lanes.band(piece.source)
  (start, length) = (piece.span.start(), piece.span.length())

  <button
    class="plain piece"
    class.hit={piece.name is not none}
    class.rest={piece.name is none}
    aria-label="{piece.name else "Rest"} at {start} for {length} in cycle {row.cycle.ordinal()}"
    style.left="{percent(start)}%"
    style.width="{percent(length)}%"
    style.--top={band.top}
    style.--height={band.height}
    style.--hue={score.hue(piece.name else "") else 0}
  >
    <span class="face">
      if piece.name is some(name) { <b>{name}</b> <small>"{start}"</small> }
    </span>
  </button>
}

view Marker(instant: Fraction, hits: [Piece]) {
  label = "{hits.filter_map(hit => hit.name).join(" + ")} coincide at {instant}"

  <span class="marker" role="img" aria-label={label} style.left="{percent(instant)}%"></span>
}

fn percent(fraction: Fraction) -> F64 { 100.0 * fraction.approximate() }

// A very long number would leave no room for its row, and only its end differs from its neighbors'.
fn shortened(number: Str) -> Text {
  if number.size <= 9 { number } else { "…{number[number.size - 7..]}" }
}
