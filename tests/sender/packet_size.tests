// Changing the packet size on a running sender.

import ../../datagram { ChannelStats }
import ./helpers { ack, at, contents, default_sender, drain, flush, follow, queue_many, send_all }

test "a packet size is more than the header's, and at most 65,535" {
  var sender = default_sender()
  before = sender.stats()
  for size in [16, 0, -1, Int.min_value()] {
    expect sender.set_max_packet_size(size) fails :too_small
  }

  for size in [65_536, Int.max_value()] { expect sender.set_max_packet_size(size) fails :too_large }
  expect sender.stats() == before

  sender.set_max_packet_size(17)
  expect sender.queue(0, 2, none) fails :too_large
  _ = sender.queue(0, 1, none)
  [packet] = send_all(edit sender, at(0)) else panic("one packet goes")
  expect contents(packet) == "0: 0" and packet.size == 17
  sender.set_max_packet_size(65_535)
  expect sender.stats().window == 131_070
}

test "a larger packet size takes larger messages, and the window has to have room for it" {
  var sender = default_sender()
  expect sender.stats().max_packet_size == 1200
  expect sender.queue(0, 1384, none) fails :too_large

  sender.set_max_packet_size(1400)
  expect sender.stats().max_packet_size == 1400 and sender.stats().window == 12_000
  expect sender.queue(0, 1385, none) fails :too_large
  queue_many(edit sender, 10, 1384)
  expect flush(edit sender, 0).size == 8 and sender.stats().bytes_in_flight == 11_200
}

test "a smaller packet size applies to the messages that are already waiting" {
  var sender = default_sender()
  queue_many(edit sender, 5, 200)
  sender.set_max_packet_size(600)
  expect sender.queue(0, 585, none) fails :too_large
  sent = send_all(edit sender, at(0))
  expect sent.map(contents) == ["0: 0 1", "1: 2 3", "2: 4"]
  expect sent.map(packet => packet.size) == [416, 416, 216]
  expect drain(edit sender).is_empty()
}

test "a size with no room for a message is refused, until that message is settled" {
  var sender = default_sender()
  queue_many(edit sender, 1, 1000)
  before = sender.stats()
  expect sender.set_max_packet_size(1015) fails :message_would_not_fit
  expect sender.set_max_packet_size(16) fails :too_small
  expect sender.stats() == before

  // It's in flight, and may have to be sent again.
  sender.set_max_packet_size(1016)
  expect flush(edit sender, 0) == ["0: 0"]
  expect sender.set_max_packet_size(1015) fails :message_would_not_fit

  ack(edit sender, 80, 0, 0)
  expect sender.set_max_packet_size(17) succeeds
}

test "an outdated message doesn't hold the packet size up" {
  var sender = default_sender()
  _ = sender.queue_on(0, 7, 0, 1000, none)
  _ = flush(edit sender, 0)
  _ = sender.queue_on(0, 7, 0, 100, none)
  sender.set_max_packet_size(116)
  expect drain(edit sender).is_empty() and flush(edit sender, 10) == ["1: 1"]

  ack(edit sender, 90, 1, 1)
  expect drain(edit sender) == ["acknowledged 1", "lost 0", "replaced 0"]
}

test "a message holds the packet size up only until its expiry, even if that's unnoticed" {
  var sender = default_sender()
  _ = sender.queue(0, 1000, 1)
  expect sender.set_max_packet_size(600) fails :message_would_not_fit
  sender.on_timer(at(1))
  expect drain(edit sender) == ["expired 0"]

  _ = sender.queue(0, 1000, 1000)
  _ = sender.queue(0, 100, none)
  sender.set_max_packet_size(600)
  expect drain(edit sender).is_empty()
  expect flush(edit sender, 0) == ["0: 2"] and drain(edit sender) == ["expired 1"]
}

test "a probe repeats what fits in a smaller packet, and the rest stay in flight" {
  var sender = default_sender()
  queue_many(edit sender, 5, 200)
  expect flush(edit sender, 0) == ["0: 0 1 2 3 4"]
  sender.set_max_packet_size(500)
  expect sender.stats().bytes_in_flight == 1016 and sender.next_timer() == at(1024)

  sender.on_timer(at(1024))
  [probe] = send_all(edit sender, at(1024)) else panic("just a probe goes")
  expect contents(probe) == "1: 0 1" and probe.size == 416
  expect sender.stats().unanswered_probes == 1 and sender.stats().waiting_messages == 0

  ack(edit sender, 1104, 1, 1)
  expect drain(edit sender) == ["acknowledged 0", "acknowledged 1", "lost 0"]
  expect sender.stats().window == 6000 and flush(edit sender, 1104) == ["2: 2 3", "3: 4"]
}

test "probes that are cut short take the channels in turn, and leave nothing waiting" {
  var sender = default_sender()
  queue_many(edit sender, 1, 300)
  queue_many(edit sender, 2, 100, channel: 1)
  expect flush(edit sender, 0) == ["0: 0 1 2"]
  sender.set_max_packet_size(416)

  for (ms, first, second, size) in [(1024, 1, 0, 416), (2048, 1, 2, 216)] {
    [(time, probe)] = follow(edit sender, ms) else panic("just a probe goes")
    expect time == at(ms) and probe.is_probe and probe.size == size
    expect probe.messages.map(message => message.id) == [first, second]
    for channel in 0..2 {
      expect sender.channel_stats(channel)
        == ChannelStats { weight: 1, waiting_messages: 0, waiting_bytes: 0 }
    }
  }
}

test "a message that a probe had no room for is outdated as one in flight is" {
  var sender = default_sender()
  for key in 0..2 { _ = sender.queue_on(0, u64(key), 0, 200, none) }
  _ = flush(edit sender, 0)
  sender.set_max_packet_size(300)
  sender.on_timer(at(1024))
  expect flush(edit sender, 1024) == ["1: 0"]

  _ = sender.queue_on(0, 1, 0, 200, none)
  expect drain(edit sender).is_empty() and sender.stats().pending_messages == 3
}

test "the pacing and its burst count by the new packet size" {
  var sender = default_sender()
  sender.set_max_packet_size(600)
  queue_many(edit sender, 20, 584)
  expect flush(edit sender, 0).size == 10
  expect sender.stats().window == 12_000 and sender.stats().bytes_in_flight == 6000
  expect sender.next_timer() == at(0) + 8325us
}

test "the window rises to two of the new packets" {
  var sender = default_sender()
  sender.set_max_packet_size(9000)
  expect sender.stats().window == 18_000 and sender.stats().slowdowns == 0
}

test "a loss doesn't cut the window below two of the new packets" {
  var sender = default_sender()
  sender.set_max_packet_size(5000)
  for number in 0..4 {
    queue_many(edit sender, 1, 100)
    expect flush(edit sender, 0) == ["{number}: {number}"]
  }

  expect sender.stats().window == 12_000
  ack(edit sender, 80, 1, 3)
  expect drain(edit sender).last() == "lost 0"
  expect sender.stats().window == 10_000 and sender.stats().slowdowns == 1
}

test "a larger size that's only tried leaves its window behind" {
  var sender = default_sender()
  sender.set_max_packet_size(65_535)
  sender.set_max_packet_size(1200)
  expect sender.stats().window == 131_070 and sender.stats().slowdowns == 0

  queue_many(edit sender, 20, 1184)
  expect flush(edit sender, 0).size == 10 and sender.next_timer() == at(0) + 1525us
}
