// Messages that may expire.

import ./helpers { ack, at, drain, flush, full, queue_many, small_sender }

test "a lost message is sent again only until it expires" {
  var sender = small_sender()
  _ = sender.queue(0, full, 100_000)
  queue_many(edit sender, 3, full)
  _ = flush(edit sender, 0)
  ack(edit sender, 80, 1, 3)

  if each(true, false) {
    expect flush(edit sender, 99) == ["4: 0"]
  } else {
    expect flush(edit sender, 100).is_empty()
    expect drain(edit sender).last() == "expired 0"
  }
}

test "a packet stays in flight after its message expires" {
  var sender = small_sender()
  _ = sender.queue(0, full, 30_000)
  _ = flush(edit sender, 0)
  expect sender.next_timer() == at(30)

  sender.on_timer(at(30))
  expect drain(edit sender) == ["expired 0"] and sender.stats().bytes_in_flight == 1000
  ack(edit sender, 80, 0, 0)
  expect drain(edit sender).is_empty() and sender.stats().bytes_in_flight == 0
}

test "an acknowledgment wins over an expiry that hasn't been reported" {
  var sender = small_sender()
  _ = sender.queue(0, full, 30_000)
  _ = flush(edit sender, 0)
  ack(edit sender, 80, 0, 0)
  expect drain(edit sender) == ["acknowledged 0"]
}

test "a clock that steps back doesn't revive a message" {
  var sender = small_sender()
  sender.on_timer(at(50))
  _ = sender.queue(0, full, 30_000)
  expect flush(edit sender, 10).is_empty() and drain(edit sender) == ["expired 0"]
}
