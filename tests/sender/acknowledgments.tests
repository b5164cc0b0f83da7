// What an acknowledgment measures, and which packets it shows to be lost.

import ./helpers { ack, at, drain, flush, full, queue_many, small_sender }

test "only the first acknowledgment of the highest packet measures the round trip" {
  var sender = small_sender()
  queue_many(edit sender, 2, full)
  _ = flush(edit sender, 0)
  ack(edit sender, 80, 1, 1)
  ack(edit sender, 85, 0, 0)
  ack(edit sender, 500, 0, 1)
  expect sender.stats().round_trip == 80ms
}

test "the peer's delay is believed up to what it promised" {
  (delay, round_trip) = each((u64(8000), 84ms), (u64.max_value(), 81_875us))
  var sender = small_sender()
  queue_many(edit sender, 2, full)
  _ = flush(edit sender, 0)
  ack(edit sender, 80, 0, 0)
  ack(edit sender, 120, 1, 1, delay)
  expect sender.stats().round_trip == round_trip
}

test "a clock that steps back doesn't give a negative round trip" {
  var sender = small_sender()
  queue_many(edit sender, 1, full)
  _ = flush(edit sender, 100)
  ack(edit sender, 90, 0, 0)
  expect sender.stats().round_trip == 0s
}

test "an acknowledgment of a packet that wasn't sent changes nothing" {
  var sender = small_sender()
  queue_many(edit sender, 1, full)
  _ = flush(edit sender, 0)
  before = sender.stats()
  expect ack(edit sender, 50, 0, 1) fails :never_sent
  expect sender.stats() == before and drain(edit sender).is_empty()
}

test "a lost message is sent again under a new number" {
  var sender = small_sender()
  queue_many(edit sender, 4, full)
  _ = flush(edit sender, 0)
  ack(edit sender, 80, 1, 3)
  expect drain(edit sender) == ["acknowledged 1", "acknowledged 2", "acknowledged 3", "lost 0"]
  expect sender.stats().bytes_in_flight == 0
  expect flush(edit sender, 80) == ["4: 0"]
}

test "a packet that's only a little behind is lost when the timer goes off" {
  var sender = small_sender()
  queue_many(edit sender, 2, full)
  _ = flush(edit sender, 0)
  ack(edit sender, 80, 1, 1)
  expect sender.next_timer() == at(90)

  sender.on_timer(at(89))
  expect flush(edit sender, 89).is_empty()
  sender.on_timer(at(90))
  expect flush(edit sender, 90) == ["2: 0"]
}

test "a late acknowledgment of a lost packet stops its resend" {
  var sender = small_sender()
  queue_many(edit sender, 4, full)
  _ = flush(edit sender, 0)
  ack(edit sender, 80, 1, 3)
  _ = drain(edit sender)

  ack(edit sender, 81, 0, 3)
  expect drain(edit sender) == ["acknowledged 0"]
  expect flush(edit sender, 81).is_empty()
}
