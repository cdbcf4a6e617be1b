// The pattern that's being looked at, and the music's place in it. The two are kept together
// because the page of rows that's showing always has the cycle that's being heard.
import ./count { Count }
import ./explanation { Explanation }
import ./mistake { Mistake }
import ./node { Source }
import ./pattern { Pattern }
import ./place { Direction, Place, featured, neighbor, opening }
import ./playback { Playback }
import ./playhead { Passed }
import ./score { Row, Score }

pub const first_pattern = "bd [~ bd] <sn [sn <cp rim*3>]> ~, hh(5,8)"

pub var text = ""

// While the text has a mistake, this stays as it was, so the rows don't flash as someone types.
pub var score: Score? = none
pub var mistake: Mistake? = none

// The cycle at the top of the page of rows that's showing.
pub var first_cycle = Count(0)

// The cycle that someone last went to by its number.
pub var marked_cycle: Count? = none

// This is none while the music is stopped.
pub var playback: Playback? = none

pub live rows: List<Row> = @score?.page(@first_cycle) else []
pub live echo: Row? = @score?.echo()

live all_rows: List<Row> = if @echo is some(echo) { @rows + [echo] } else { [] }

// The piece that someone has clicked. It stays picked when its page is turned.
pub var picked: Place? = none

pub live selected: Place? = if @picked is not none { @picked } else { featured(@rows) }
pub live explanation: Explanation? = explain(@score, @selected)

fn explain(current: Score?, place: Place?) -> Explanation? { Explanation(try current, try place) }

// The one piece that the Tab key stops at, from which the arrow keys reach the others.
pub live tab_stop = match @selected {
  some(place) if @all_rows.any(row => row.cycle == place.cycle) => place
  else => Place { cycle: @first_cycle, index: 0 }
}

// This may remove the level that the pointer is on, which then never hears it leave.
pub fn pick(take place: Place?) { (@picked, @pointed_at) = (place, none) }

pub fn pick_neighbor(direction: Direction) {
  current = @score else return
  pick(neighbor(@all_rows, current.lanes, @tab_stop, direction) else @tab_stop)
}

// The part of the text whose explanation is under the pointer.
pub var pointed_at: Source? = none

pub fn point_at(source: Source?) { @pointed_at = source }

pub fn set_text(new_text: Str) {
  @text = new_text
  @pointed_at = none
  pattern = Pattern(new_text) catch found {
    if found.problem == :blank { (@score, @picked) = (none, none) }
    @mistake = if found.problem == :blank { none } else { found }
    return
  }

  current = Score(pattern)
  if edit @playback is some(playback) { playback.carry_into(current) }
  @first_cycle = current.page_start(@playback?.heard.cycle else Count(0))
  @score = current
  (@mistake, @marked_cycle, @picked) = (none, none, none)
}

// Turns to the page that has this cycle on it, or the one that it repeats.
fn show_cycle(current: Score, cycle: Count) {
  @first_cycle = current.page_start(current.wrapped(cycle))
}

// Any music goes on from the same point in the new page's first cycle.
pub fn turn_to(cycle: Count) {
  show_cycle(@score else return, cycle)
  if edit @playback is some(playback) { playback.shift_to(@first_cycle) }
}

// Shows the cycle, marks its row and picks its first hit. Any music moves to its start.
pub fn go_to_cycle(cycle: Count) {
  current = @score else return
  row = current.row(current.wrapped(cycle))
  show_cycle(current, cycle)
  @marked_cycle = row.cycle
  pick(opening(row))
  if @playback is not none { @playback = Playback(row.cycle) }
}

// Starts at the marked cycle if that's showing, and otherwise at the top of the page.
pub fn start_music() {
  @playback = Playback(match @marked_cycle {
    some(marked) if @rows.any(row => row.cycle == marked) => marked
    else => @first_cycle
  })
}

pub fn stop_music() { @playback = none }

// Moves the music on as `Playback.advance` does, and turns the page with it.
pub fn advance_music(distance: F64, lag: F64) -> List<Passed> {
  current = @score else return []
  edit music = @playback else return []
  passed = music.advance(current, distance, lag)
  show_cycle(current, music.heard.cycle)
  passed
}
