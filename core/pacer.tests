// Sends all that may go at a byte a microsecond, and returns how many packets that is.
fn Pacer.flush(edit self, ms: Int, size: PacketSize = 1000) -> Int {
  var count = 0
  while @ready_at() <= Moment.from_ms(ms) {
    @on_sent(Moment.from_ms(ms), size, Rate { bytes: 1_000_000, per: 1s })
    count += 1
  }

  count
}

test "a burst goes at once, and the rest at the rate" {
  var pacer = Pacer.new(1000, 4)
  expect pacer.flush(0) == 4 and pacer.ready_at() == Moment.from_ms(1)
  expect pacer.flush(1) == 1 and pacer.flush(4) == 3
}

test "a long rest saves up only one burst" {
  burst = each(1, 4)
  var pacer = Pacer.new(1000, burst)
  expect pacer.flush(0) == burst and pacer.flush(60_000) == burst
}

test "small packets are paced by their bytes" {
  var pacer = Pacer.new(1000, 4)
  _ = pacer.flush(0, 100)
  expect pacer.flush(2, 100) == 20
}

test "gaps of less than a microsecond add up" {
  var pacer = Pacer.new(1000, 1)
  for _ in 0..10 {
    pacer.on_sent(Moment.epoch(), 1000, Rate { bytes: 4000, per: 1us })
  }

  expect pacer.ready_at() == Moment.epoch() + 3us
}

test "the slowest rate, with any burst, stops at the end of the clock" {
  end = Moment.epoch() + Duration.from_seconds(Int.max_value())
  var pacer = Pacer.new(65_535, each(1, Int.max_value()))
  pacer.on_sent(end, 65_535, Rate { bytes: 1, per: Duration.from_seconds(Int.max_value()) })
  expect pacer.ready_at() == end
}

test "a new packet size leaves the wait as it is, and the next burst counts by it" {
  size = each(100, 5000)
  var pacer = Pacer.new(1000, 4)
  _ = pacer.flush(0)
  pacer.set_packet_size(size)
  expect pacer.ready_at() == Moment.from_ms(1) and pacer.flush(60_000, size) == 4
}

test "what's left of a burst of large packets is at most one burst of small ones" {
  var pacer = Pacer.new(1000, 4)
  pacer.on_sent(Moment.epoch(), 1000, Rate { bytes: 1_000_000, per: 1s })
  pacer.set_packet_size(100)
  expect pacer.flush(0, 100) == 4
}
