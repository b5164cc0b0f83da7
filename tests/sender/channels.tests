// How the channels share the packets.

import ../../datagram { ChannelStats }
import ./helpers { ack, at, default_sender, flush, queue_many }

test "channels share a packet by their weights" {
  var sender = default_sender()
  sender.set_weight(1, 3)
  queue_many(edit sender, 6, 100)
  queue_many(edit sender, 6, 100, channel: 1)
  expect sender.channel_stats(1)
    == ChannelStats { weight: 3, waiting_messages: 6, waiting_bytes: 600 }

  packet = sender.next_packet(at(0)) else panic("messages are waiting")
  expect packet.size == 1116
  expect packet.messages.map(message => message.id) == [0, 6, 7, 8, 1, 9, 10, 11, 2, 3, 4]
  expect flush(edit sender, 0) == ["1: 5"]
}

test "a small message doesn't wait behind another channel's download" {
  var sender = default_sender()
  queue_many(edit sender, 20, 1184, channel: 2)
  expect flush(edit sender, 0).size == 10
  queue_many(edit sender, 1, 60, channel: 5)
  expect flush(edit sender, 10).is_empty()
  expect sender.channel_stats(2)
    == ChannelStats { weight: 1, waiting_messages: 10, waiting_bytes: 11_840 }

  ack(edit sender, 80, 0, 0)
  expect flush(edit sender, 80) == ["10: 20", "11: 10"]
  expect sender.stats().bytes_in_flight == 9 * 1200 + 76 + 1200
}

test "an idle channel saves nothing up" {
  var sender = default_sender()
  queue_many(edit sender, 5, 200)
  expect flush(edit sender, 0) == ["0: 0 1 2 3 4"]
  queue_many(edit sender, 2, 200)
  queue_many(edit sender, 3, 200, channel: 1)
  expect flush(edit sender, 0) == ["1: 7 5 8 6 9"]
}

test "an empty message takes its channel's turn" {
  var sender = default_sender()
  queue_many(edit sender, 3, 0)
  queue_many(edit sender, 1, 10, channel: 7)
  expect flush(edit sender, 0) == ["0: 0 3 1 2"]
}

test "what a probe repeats is chosen and charged by debt" {
  var sender = default_sender()
  queue_many(edit sender, 1, 300)
  queue_many(edit sender, 2, 100, channel: 1)
  expect flush(edit sender, 0) == ["0: 0 1 2"]
  sender.on_timer(at(1024))
  expect flush(edit sender, 1024) == ["1: 1 0 2"]

  // Channel 0 is now 200 bytes ahead, where it was 100 before the probe.
  queue_many(edit sender, 1, 100)
  queue_many(edit sender, 3, 100, channel: 1)
  expect flush(edit sender, 1024) == ["2: 4 5 3 6"]
}
