test "the hits that fell in a stall are played before those that come after it" {
  var booking = Booking()
  before = booking.book(1.0, 0.016, [0.0])
  during = booking.book(1.24, 0.24, [0.1, 0.225])
  after = booking.book(1.256, 0.016, [0.0])
  expect before[0] < during[0] < during[1] < after[0]
}

// How far the music and the audio clock move on, in ms. The clock is never over a tenth too slow.
data Tick { music: u8, audio: u8 }

test "however the timer and the audio clock behave, hits are in order, and neither past nor far off" (
  ticks: List<Tick>,
) {
  var booking = Booking(), now = 0.0, latest = 0.0
  for tick in ticks {
    seconds = F64(tick.music) / 1_000.0
    now += max(F64(tick.audio) / 1_000.0, 0.9 * seconds)
    for time in booking.book(now, seconds, [0.0, 0.5 * seconds, 0.99 * seconds]) {
      expect max(latest, now) <= time < now + 1.0
      latest = time
    }
  }
}

test "a timer that's a little late doesn't bend the rhythm" (delays: List<u8>) {
  var booking = Booking(), elapsed = 0.016
  first = booking.book(5.0 + elapsed, elapsed, [0.0])[0]
  for delay in delays {
    seconds = F64(16 + delay % 100) / 1_000.0
    time = booking.book(5.0 + elapsed + seconds, seconds, [0.01])[0]
    expect (time - first - elapsed - 0.01).abs() < 1e-9
    elapsed += seconds
  }
}

test "the sound keeps up with the playhead on an audio clock that runs slow" {
  var booking = Booking()
  for tick in 0..10_000 {
    now = 0.99 * 0.016 * F64(tick)
    expect booking.book(now, 0.016, [0.0])[0] < now + 0.3
  }
}
