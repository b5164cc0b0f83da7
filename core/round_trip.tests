fn after(samples: [(Duration, Duration)]) -> RoundTrip {
  var round_trip = RoundTrip.new(300ms)
  for (sample, ack_delay) in samples { round_trip.add_sample(sample, ack_delay) }
  round_trip
}

test "the first sample replaces the guess, whatever delay the peer reports" {
  expect after([]).smoothed == 300ms
  round_trip = after([(80ms, 20ms)])
  expect round_trip.smoothed == 80ms and round_trip.variation == 40ms
}

test "a later sample moves the estimate by an eighth, and the variation by a quarter" {
  slower = after([(80ms, 0s), (160ms, 0s)])
  expect slower.smoothed == 90ms and slower.variation == 50ms and slower.shortest == 80ms

  faster = after([(80ms, 0s), (64ms, 0s)])
  expect faster.smoothed == 78ms and faster.variation == 34ms and faster.shortest == 64ms
}

test "the peer's delay is left out, unless the rest is shorter than any sample" {
  expect after([(80ms, 0s), (96ms, 16ms)]).smoothed == 80ms
  expect after([(80ms, 0s), (96ms, 17ms)]).smoothed == 82ms
}

test "a packet is given an eighth more than the estimate or the latest sample" {
  expect after([(80ms, 0s), (160ms, 0s)]).loss_delay() == 180ms
  expect after([(80ms, 0s), (16ms, 0s)]).loss_delay() == 81ms
}

test "a probe waits for the round trip, four variations and the peer's delay" {
  expect after([(80ms, 0s)]).probe_timeout(25ms) == 265ms
}

test "no timeout is shorter than a millisecond" {
  instant = after([(0s, 0s)])
  expect instant.loss_delay() == 1ms and instant.probe_timeout(0s) == 1ms
}
