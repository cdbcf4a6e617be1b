// Where the music is while it plays. All distances are in cycles.
import ./count { Count }
import ./playhead { Passed, Playhead }
import ./score { Score }

// Sounds have been booked up to `booked`, and are now being heard a little earlier, at `heard`.
pub type Playback { booked: Playhead, pub readonly heard: Playhead, booked_since_jump: F64 }

// Starting is a jump too.
pub fn Playback.new(cycle: Count) -> Playback { jumped_to(Playhead { cycle, phase: 0.0 }) }

fn jumped_to(place: Playhead) -> Playback {
  Playback { booked: place, heard: place, booked_since_jump: 0.0 }
}

// Jumps to the same point in another cycle.
pub fn Playback.shift_to(edit self, cycle: Count) {
  self = jumped_to(Playhead { ..@booked, cycle })
}

// Returns the hits to book for the next `distance`. A sound is heard `lag` after it's booked.
pub fn Playback.advance(edit self, score: Score, distance: F64, lag: F64) -> List<Passed> {
  passed = @booked.advance(score, distance)
  @booked_since_jump += distance

  // Nothing was booked from before the place that it jumped to, so `heard` waits there at first.
  @heard = @booked.back(score, min(lag, @booked_since_jump))
  passed
}

// Keeps its place in a new line, in the cycle of the same number or the one that this repeats.
pub fn Playback.carry_into(edit self, score: Score) {
  // This counts from what's heard, since the bookings may have gone round the old line's repeat.
  cycles_ahead = if @booked.phase < @heard.phase { 1 } else { 0 }
  @booked.cycle = score.wrapped(@heard.cycle.plus(cycles_ahead))
  @heard.cycle = score.wrapped(@heard.cycle)
}
