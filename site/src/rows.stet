// The rows: one for each cycle, with time running from left to right.
import icons { Icon }
import ./count { Count }
import ./fraction { Fraction }
import ./place { Direction, Place }
import ./player
import ./score { Row, Score }
import ./session
import ./trail { Level }
import ./unfold { Piece }

pub view Rows(score: Score) {
  <div class="rows" style.--lanes={score.lanes.count} on.keydown={move(event)}>
    <div class="ruler" aria-hidden="true">
      <span class="number">"Cycle"</span>
      <div class="marks">
        for i, mark in score.ruler() key i { <span style.left="{percent(mark)}%">"{mark}"</span> }
      </div>
    </div>
    for i, row in session.rows key i { <CycleRow score={score} row={row}/> }
    <RepeatLine score={score}/>
    if session.echo is some(row) {
      <div class="echo"><CycleRow score={score} row={row}/></div>
    }
  </div>
}

// On a phone, the explanation would otherwise cover the piece that it's about.
fn pick(take place: Place) {
  session.pick(place)
  Window.scroll_into_view("tab-stop")
}

table direction_of(key: Str) -> Direction? {
  "ArrowLeft"  => :left
  "ArrowRight" => :right
  "ArrowUp"    => :up
  "ArrowDown"  => :down
  else         => none
}

// Only a bare arrow is ours. Alt+Left, for one, is the browser's Back.
fn move(press: KeyEvent) {
  if press.alt or press.ctrl or press.meta or press.shift { return }
  direction = direction_of(press.key) else return
  press.prevent_default()
  session.pick_neighbor(direction)
  Window.focus("tab-stop")
}

view RepeatLine(score: Score) {
  length = score.repeat.length
  undrawn = length.minus(session.first_cycle.plus(session.rows.size)) else Count(0)

  <p class="repeat-line">
    <Icon name={icons.repeat}/>
    <span>
      if not undrawn.is_zero() {
        "After {undrawn.with_noun("more cycle", "more cycles")}, cycle "
      } else {
        "Cycle "
      }
      "{length.ordinal()} sounds the same as cycle 1"
    </span>
  </p>
}

view CycleRow(score: Score, row: Row) {
  is_marked = session.marked_cycle == row.cycle

  <div
    id={if is_marked { "marked-cycle" }}
    class="cycle"
    role="group"
    aria-label="Cycle {row.cycle.ordinal()}"
    aria-current={is_marked}
  >
    <span class="number">{shortened(row.cycle.ordinal())}</span>
    <div class="track">
      for index, piece in row.pieces key index {
        <Block
          score={score}
          place={Place { cycle: row.cycle, index }}
          piece={piece}
          is_met={row.is_met(piece)}
        />
      }
      for i, instant in row.meetings.keys() key i {
        <Marker instant={instant} hits={row.meetings.get(instant) else []}/>
      }
      if session.explanation is some(explanation) and explanation.cycle == row.cycle {
        <Nesting levels={explanation.levels}/>
      }
      if player.heard_cycle == row.cycle { <Playing score={score}/> }
    </div>
  </div>
}

view Block(score: Score, place: Place, piece: Piece, is_met: Bool) {
  band = score.lanes.band(piece.source)
  (start, length) = (piece.span.start(), piece.span.length())

  is_tab_stop = session.tab_stop == place

  <button
    id={if is_tab_stop { "tab-stop" }}
    tabindex={if is_tab_stop { 0 } else { -1 }}
    class="plain piece"
    class.hit={piece.is_hit()}
    class.held={piece.is_held()}
    class.cut={piece.span.is_cut_at_end()}
    class.met={is_met}
    class.rest={piece.name is none}
    aria-label="{piece.label()} at {start} for {length} in cycle {place.cycle.ordinal()}"
    aria-pressed={session.selected is some(selected) and selected == place}
    data-tip="{piece.label()} at {start} for {length}"
    style.left="{percent(start)}%"
    style.width="{percent(length)}%"
    style.--top={band.top}
    style.--height={band.height}
    style.--hue={score.hue(piece.name else "") else 0}
    on.click={pick(place)}
  >
    <span class="face">
      if piece.name is some(name) {
        if piece.is_held() {
          <b>"…{name}"</b> <small>"held"</small>
        } else {
          <b>{name}</b> <small>"{start}"</small>
        }
      }
    </span>
  </button>
}

view Marker(instant: Fraction, hits: [Piece]) {
  label = "{hits.filter_map(hit => hit.name).join(" + ")} coincide at {instant}"

  <span
    class="marker"
    role="img"
    aria-label={label}
    data-tip={label}
    style.left="{percent(instant)}%"
  ></span>
}

// A line under the row for each of the last few divisions, narrowing to the selected piece.
view Nesting(levels: [Level]) {
  spans = levels
    .filter(level => level.node.division(level.turn) > level.cell.weight)
    .map(level => level.span)

  for depth, span in spans[max(spans.size - 4, 0)..] key depth {
    <span
      class="nesting"
      style.left="{percent(span.start())}%"
      style.width="{percent(span.length())}%"
      style.--depth={depth}
    ></span>
  }
}

// The playhead, and a flash over each hit as it sounds.
view Playing(score: Score) {
  for piece in player.sounding.filter(piece => piece.is_hit())
      key (piece.source.from, piece.span.from) {
    band = score.lanes.band(piece.source)
    <span
      class="flash"
      style.left="{percent(piece.span.start())}%"
      style.width="{percent(piece.span.length())}%"
      style.--top={band.top}
      style.--height={band.height}
    ></span>
  }
  <span class="playhead" style.left="{100.0 * (player.heard?.phase else 0.0)}%"></span>
}

fn percent(fraction: Fraction) -> F64 { 100.0 * fraction.approximate() }

// A very long number would leave no room for its row, and only its end differs from its neighbors'.
fn shortened(number: Str) -> Text {
  if number.size <= 9 { number } else { "…{number[number.size - 7..]}" }
}
