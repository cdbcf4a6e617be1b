// Where each stretch of the music goes on the audio clock. All times are in seconds.

// Sounds are booked this far ahead, so that a late timer doesn't bend the rhythm.
pub const latency = 0.12

// The time on the audio clock up to which sounds have been booked.
pub type Booking { until: F64 }

pub fn Booking.new() -> Booking { Booking { until: 0.0 } }

// Books the next `seconds` of music, and returns the time for each of these offsets into it.
pub fn Booking.book(edit self, now: F64, seconds: F64, offsets: [F64]) -> List<F64> {
  // After a stall, this stretch is overdue, so it waits only for what's left of the latency.
  from = if now < @until { @until } else { now + max(latency - seconds, 0.0) }

  // A booked sound can't be taken back. So if the bookings have run too far ahead of the clock, the
  // music hurries until they haven't.
  scale = if from > now + 2.0 * latency { 0.5 } else { 1.0 }
  @until = from + scale * seconds
  offsets.map(offset => from + scale * offset)
}
