// Playing the pattern. The pages of rows turn with the music, so whatever else changes the page or
// the line goes through here, and says what becomes of the music.
import ./booking { latency }
import ./count { Count }
import ./playhead { Passed, Playhead, thinned }
import ./score { Score }
import ./session
import ./speaker { Cue }
import ./unfold { Piece, unfold }
import ./voice { voice_for }

const tick = 16ms

// After a longer stall than this, the music goes on from where it was and doesn't catch up.
const longest_tick = 0.25

// More sounds than this in one tick would only be a roar, and would overload the browser.
const most_cues_in_a_tick = 16

pub var is_playing = false
pub var cycles_a_minute = 30

// Sounds have been booked up to `booked`, and are now being heard at `heard`.
var booked = Playhead { cycle: Count(0), phase: 0.0 }
pub var heard: Playhead? = none
var cycles_played = 0.0

pub live heard_cycle: Count? = @heard?.cycle
live heard_pieces: List<Piece> = pieces_of(session.score, @heard_cycle) else []

pub live sounding: List<Piece> =
  @heard_pieces.filter(piece => piece.name is not none and (@heard?.is_on(piece) else false))

fn pieces_of(score: Score?, cycle: Count?) -> List<Piece>? {
  unfold((try score).pattern.root, try cycle)
}

pub fn set_tempo(tempo: Int) { @cycles_a_minute = tempo }

pub fn play_or_stop() {
  if @is_playing or session.score is none { return stop() }
  speaker.wake()
  jump_to(Playhead { cycle: session.starting_cycle, phase: 0.0 })
  @is_playing = true
}

fn stop() { (@is_playing, @heard) = (false, none) }

fn jump_to(playhead: Playhead) {
  (@booked, @heard, @cycles_played) = (playhead, playhead, 0.0)
}

// The music goes on from the same point in the new page's first cycle.
pub fn turn_to(cycle: Count) {
  session.show_cycle(cycle)
  if @is_playing { jump_to(Playhead { ..@booked, cycle: session.first_cycle }) }
}

pub fn go_to_cycle(cycle: Count) {
  session.go_to_cycle(cycle)
  if @is_playing {
    jump_to(Playhead { cycle: session.starting_cycle, phase: 0.0 })
  }
}

// The music keeps its place in the new line.
pub fn set_text(text: Str) {
  session.set_text(text)
  score = session.score else return
  place = @heard else return

  // This counts from what's heard, since the bookings may have gone round the old line's repeat.
  @booked.cycle = score.wrapped(place.cycle.plus(if @booked.phase < place.phase { 1 } else { 0 }))
  follow(Playhead { ..place, cycle: score.wrapped(place.cycle) })
}

fn follow(now_heard: Playhead) {
  session.show_cycle(now_heard.cycle)
  @heard = now_heard
}

task play {
  run while @is_playing

  var last_time = Clock.monotonic()
  loop {
    await sleep(tick)
    score = session.score else return stop()
    now = Clock.monotonic()
    advance(score, min((now - last_time).float_seconds(), longest_tick))
    last_time = now
  }
}

fn advance(score: Score, seconds: F64) {
  cycles_a_second = F64(@cycles_a_minute) / 60.0
  passed = thinned(@booked.advance(score, seconds * cycles_a_second), most_cues_in_a_tick)
  speaker.book(passed.map(hit => cue_for(hit, cycles_a_second)), seconds)

  @cycles_played += seconds * cycles_a_second
  follow(@booked.back(score, min(latency * cycles_a_second, @cycles_played)))
}

fn cue_for(hit: Passed, cycles_a_second: F64) -> Cue {
  step_seconds = hit.piece.span.full_length().approximate() / cycles_a_second
  Cue {
    voice: voice_for(hit.piece.name else "", step_seconds),
    seconds: hit.distance / cycles_a_second,
  }
}
