test "the hits that fell in a stall are played before those that come after it" {
  var booking = Booking()
  before = booking.book(1.0, 0.016, [0.0])
  during = booking.book(1.24, 0.24, [0.1, 0.225])
  after = booking.book(1.256, 0.016, [0.0])
  expect before[0] < during[0] < during[1] < after[0]
}
