// Playing the pattern. This moves the session's music on by the clock, and sounds the hits that it
// passes.
import ./booking { latency }
import ./count { Count }
import ./playhead { Passed, Playhead, thinned }
import ./score { Score }
import ./session
import ./speaker { Cue }
import ./unfold { Piece, unfold }
import ./voice { voice_for }

const tick = 16ms

// After a longer stall than this, the music goes on from where it was and doesn't catch up.
const longest_tick = 0.25

// More sounds than this in one tick would only be a roar, and would overload the browser.
const most_cues_in_a_tick = 16

pub var cycles_a_minute = 30

pub live is_playing = session.playback is not none
pub live heard: Playhead? = session.playback?.heard
pub live heard_cycle: Count? = @heard?.cycle
live heard_pieces: List<Piece> = pieces_of(session.score, @heard_cycle) else []

pub live sounding: List<Piece> =
  @heard_pieces.filter(piece => piece.name is not none and (@heard?.is_on(piece) else false))

fn pieces_of(score: Score?, cycle: Count?) -> List<Piece>? {
  unfold((try score).pattern.root, try cycle)
}

pub fn set_tempo(tempo: Int) { @cycles_a_minute = tempo }

pub fn play_or_stop() {
  if @is_playing or session.score is none { return session.stop_music() }
  speaker.wake()
  session.start_music()
}

task play {
  run while @is_playing

  var last_time = Clock.monotonic()
  loop {
    await sleep(tick)
    if session.score is none { return session.stop_music() }
    now = Clock.monotonic()
    advance(min((now - last_time).float_seconds(), longest_tick))
    last_time = now
  }
}

fn advance(seconds: F64) {
  cycles_a_second = F64(@cycles_a_minute) / 60.0
  passed = session.advance_music(seconds * cycles_a_second, latency * cycles_a_second)
  cues = thinned(passed, most_cues_in_a_tick).map(hit => cue_for(hit, cycles_a_second))
  speaker.book(cues, seconds)
}

fn cue_for(hit: Passed, cycles_a_second: F64) -> Cue {
  step_seconds = hit.piece.span.full_length().approximate() / cycles_a_second
  Cue {
    voice: voice_for(hit.piece.name else "", step_seconds),
    seconds: hit.distance / cycles_a_second,
  }
}
