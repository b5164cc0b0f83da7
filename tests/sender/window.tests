// How the window holds packets back, and when losses cut it.

import ./helpers { ack, at, drain, flush, full, queue_many, small_sender }

test "a full window holds back everything but a probe" {
  var sender = small_sender()
  queue_many(edit sender, 20, full)
  expect flush(edit sender, 0).size == 10 and flush(edit sender, 300).is_empty()
  sender.on_timer(at(325))
  expect flush(edit sender, 325) == ["10: 10"] and sender.stats().bytes_in_flight == 11_000
}

test "a burst that's found bit by bit slows the sender once, and the next burst again" {
  var sender = small_sender()
  queue_many(edit sender, 10, full)
  _ = flush(edit sender, 0)
  for arrived in [4, 7, 9] { ack(edit sender, 80, arrived, arrived) }
  sender.on_timer(at(90))
  expect drain(edit sender).count(event => event.starts_with("lost")) == 7
  expect sender.stats().window == 5000 and sender.stats().slowdowns == 1

  expect flush(edit sender, 90) == ["10: 0", "11: 1", "12: 2", "13: 3", "14: 5"]
  ack(edit sender, 170, 11, 14)
  expect sender.stats().window == 2500 and sender.stats().slowdowns == 2
}

test "probes don't slow the sender, and the outage behind them does so once" {
  var sender = small_sender()
  queue_many(edit sender, 1, full)
  _ = flush(edit sender, 0)
  for ms in [325, 975, 2275] {
    sender.on_timer(at(ms))
    expect flush(edit sender, ms).size == 1 and sender.stats().window == 10_000
  }

  ack(edit sender, 2355, 3, 3)
  expect sender.stats().window == 2000 and sender.stats().slowdowns == 1
}

test "losses are an outage only if they span more than three probe timeouts" {
  // The round trip turns out to be 80 ms, so a probe timeout is 265 ms.
  (span, window) = each((795, 5000), (796, 2000))
  var sender = small_sender()
  for ms in [0, span, span + 20] {
    queue_many(edit sender, 1, full)
    _ = flush(edit sender, ms)
  }

  ack(edit sender, span + 100, 2, 2)
  expect drain(edit sender) == ["acknowledged 2", "lost 0", "lost 1"]
  expect sender.stats().window == window
}
