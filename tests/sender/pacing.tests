// How a window is spread over time.

import ../../datagram { Sender, Settings }
import ./helpers { ack, at, flush, full, queue_many, small_packets }

test "a window is paced over half a round trip at first, and four fifths after a loss" {
  var sender = Sender.new(Settings { ..small_packets, max_burst: 1 }, at(0))
  queue_many(edit sender, 20, full)
  expect sender.next_timer() == at(0)
  for ms in 0..=15 by 5 {
    expect flush(edit sender, ms).size == 1 and sender.next_timer() == at(ms + 5)
    expect flush(edit sender, ms + 4).is_empty()
  }

  ack(edit sender, 115, 1, 3)
  expect sender.stats().window == 5000
  expect flush(edit sender, 115) == ["4: 0"] and sender.next_timer() == at(115 + 16)
}

test "a small packet is paced by its own size" {
  var sender = Sender.new(Settings { ..small_packets, max_burst: 1 }, at(0))
  _ = sender.queue(0, 190, none)
  queue_many(edit sender, 1, full)
  expect flush(edit sender, 0) == ["0: 0"] and sender.next_timer() == at(1)
}
