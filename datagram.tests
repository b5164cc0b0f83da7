import ./tests/sender/helpers {
  ack, at, contents, default_sender, drain, flush, follow, queue_many, send_all,
  two_states_in_flight,
}

test "channels share a packet by their weights" {
  var sender = default_sender()
  sender.set_weight(1, 3)
  queue_many(edit sender, 6, 100)
  queue_many(edit sender, 6, 100, channel: 1)
  expect sender.channel_stats(1)
    == ChannelStats { weight: 3, waiting_messages: 6, waiting_bytes: 600 }

  packet = sender.next_packet(at(0)) else panic("messages are waiting")
  expect packet.size == 1116
  expect packet.messages.map(message => message.id) == [0, 6, 7, 8, 1, 9, 10, 11, 2, 3, 4]
  expect flush(edit sender, 0) == ["1: 5"]
}

test "a small message doesn't wait behind another channel's download" {
  var sender = default_sender()
  queue_many(edit sender, 20, 1184, channel: 2)
  expect flush(edit sender, 0).size == 10
  queue_many(edit sender, 1, 60, channel: 5)
  expect flush(edit sender, 10).is_empty()
  expect sender.channel_stats(2)
    == ChannelStats { weight: 1, waiting_messages: 10, waiting_bytes: 11_840 }

  ack(edit sender, 80, 0, 0)
  expect flush(edit sender, 80) == ["10: 20", "11: 10"]
  expect sender.stats().bytes_in_flight == 9 * 1200 + 76 + 1200
}

test "an idle channel saves nothing up" {
  var sender = default_sender()
  queue_many(edit sender, 5, 200)
  expect flush(edit sender, 0) == ["0: 0 1 2 3 4"]
  queue_many(edit sender, 2, 200)
  queue_many(edit sender, 3, 200, channel: 1)
  expect flush(edit sender, 0) == ["1: 7 5 8 6 9"]
}

test "an empty message takes its channel's turn" {
  var sender = default_sender()
  queue_many(edit sender, 3, 0)
  queue_many(edit sender, 1, 10, channel: 7)
  expect flush(edit sender, 0) == ["0: 0 3 1 2"]
}

test "what a probe repeats is chosen and charged by debt" {
  var sender = default_sender()
  queue_many(edit sender, 1, 300)
  queue_many(edit sender, 2, 100, channel: 1)
  expect flush(edit sender, 0) == ["0: 0 1 2"]
  sender.on_timer(at(1024))
  expect flush(edit sender, 1024) == ["1: 1 0 2"]

  // Channel 0 is now 200 bytes ahead, where it was 100 before the probe.
  queue_many(edit sender, 1, 100)
  queue_many(edit sender, 3, 100, channel: 1)
  expect flush(edit sender, 1024) == ["2: 4 5 3 6"]
}

test "every object gets its turn, with its newest state" {
  var sender = default_sender()
  for round in 0..4 {
    if round > 0 { ack(edit sender, 80 * round, round - 1, round - 1) }
    for key in 0..100 { _ = sender.queue_on(1, u64(key), u64(key), 40, none) }

    // The last packet has keys 87 to 99 and 0 to 15, so its ids are 387 to 399 and 300 to 315.
    keys = List.filled_by(29, i => (29 * round + i) % 100)
    expect sender.next_packet(at(80 * round))?.messages
      == keys.map(key => Message { id: 100 * round + key, tag: u64(key), size: 40 })

    replaced = drain(edit sender).count(event => event.starts_with("replaced"))
    expect replaced == if round == 0 { 0 } else { 71 }
  }
}

test "an outdated message in flight can still be acknowledged" {
  var sender = two_states_in_flight()
  ack(edit sender, 90, 0, 1)
  expect drain(edit sender) == ["acknowledged 0", "acknowledged 1"]
}

test "an outdated message is replaced when its packet is lost, and isn't sent again" {
  var sender = two_states_in_flight()
  ack(edit sender, 90, 1, 1)
  expect drain(edit sender) == ["acknowledged 1", "lost 0", "replaced 0"]
  expect flush(edit sender, 90).is_empty() and sender.next_timer() is none
  ack(edit sender, 100, 0, 0)
  expect drain(edit sender).is_empty()
}

test "an outdated message in flight can still expire" {
  var sender = two_states_in_flight(50_000)
  expect sender.next_timer() == at(50)
  sender.on_timer(at(50))
  expect drain(edit sender) == ["expired 0"]
}

test "an outdated message expires if one call finds both its expiry and its loss" {
  var sender = two_states_in_flight(90_000)
  ack(edit sender, 90, 1, 1)
  expect drain(edit sender) == ["acknowledged 1", "expired 0", "lost 0"]
}

test "a waiting message is replaced even if its expiry has passed unnoticed" {
  var sender = default_sender()
  _ = sender.queue_on(0, 7, 0, 100, -1)
  _ = sender.queue_on(0, 7, 0, 100, none)
  expect flush(edit sender, 0) == ["0: 1"] and drain(edit sender) == ["replaced 0"]
}

test "a probe doesn't repeat an outdated message" {
  var sender = two_states_in_flight()
  expect sender.next_timer() == at(1034)
  sender.on_timer(at(1034))
  expect flush(edit sender, 1034) == ["2: 1"]
}

test "a message stays outdated when the newer one expires" {
  var sender = default_sender()
  _ = sender.queue_on(0, 7, 0, 100, none)
  _ = flush(edit sender, 0)
  _ = sender.queue_on(0, 7, 0, 100, 5000)
  sender.on_timer(at(10))
  expect flush(edit sender, 10).is_empty() and drain(edit sender) == ["expired 1"]

  expect sender.next_timer() == at(1024)
  sender.on_timer(at(1024))
  expect flush(edit sender, 1024) == ["1:"]
  ack(edit sender, 1104, 1, 1)
  expect drain(edit sender) == ["lost 0", "replaced 0"]
}

test "a key belongs to its channel, and a refused call changes nothing" {
  var sender = default_sender()
  _ = sender.queue_on(0, 0, 0, 10, none)
  _ = sender.queue_on(1, 0, 0, 10, none)
  queue_many(edit sender, 2, 10)

  expect sender.queue_on(0, 0, 0, 1185, none) fails :too_large
  expect sender.queue_on(8, none, 0, 1185, none) fails :too_large
  expect sender.queue_on(8, none, 0, -1, none) fails :negative_size
  expect sender.queue_on(each(8, -1), none, 0, 10, none) fails :no_such_channel
  expect sender.set_weight(0, each(0, 17)) fails :bad_weight
  expect sender.set_weight(8, 0) fails :no_such_channel
  expect sender.channel_stats(8) fails :no_such_channel
  expect drain(edit sender).is_empty() and flush(edit sender, 0) == ["0: 0 1 2 3"]
}

test "a larger packet size takes larger messages, and the window has to have room for it" {
  var sender = default_sender()
  expect sender.stats().max_packet_size == 1200
  expect sender.queue(0, 1384, none) fails :too_large

  sender.set_max_packet_size(1400)
  expect sender.stats().max_packet_size == 1400 and sender.stats().window == 12_000
  expect sender.queue(0, 1385, none) fails :too_large
  queue_many(edit sender, 10, 1384)
  expect flush(edit sender, 0).size == 8 and sender.stats().bytes_in_flight == 11_200
}

test "a smaller packet size applies to the messages that are already waiting" {
  var sender = default_sender()
  queue_many(edit sender, 5, 200)
  sender.set_max_packet_size(600)
  expect sender.queue(0, 585, none) fails :too_large
  sent = send_all(edit sender, at(0))
  expect sent.map(contents) == ["0: 0 1", "1: 2 3", "2: 4"]
  expect sent.map(packet => packet.size) == [416, 416, 216]
  expect drain(edit sender).is_empty()
}

test "a probe repeats what fits in a smaller packet, and the rest stay in flight" {
  var sender = default_sender()
  queue_many(edit sender, 5, 200)
  expect flush(edit sender, 0) == ["0: 0 1 2 3 4"]
  sender.set_max_packet_size(500)
  expect sender.stats().bytes_in_flight == 1016 and sender.next_timer() == at(1024)

  sender.on_timer(at(1024))
  [probe] = send_all(edit sender, at(1024)) else panic("just a probe goes")
  expect contents(probe) == "1: 0 1" and probe.size == 416
  expect sender.stats().unanswered_probes == 1 and sender.stats().waiting_messages == 0

  ack(edit sender, 1104, 1, 1)
  expect drain(edit sender) == ["acknowledged 0", "acknowledged 1", "lost 0"]
  expect sender.stats().window == 6000 and flush(edit sender, 1104) == ["2: 2 3", "3: 4"]
}

test "a message that a probe had no room for is outdated as one in flight is" {
  var sender = default_sender()
  for key in 0..2 { _ = sender.queue_on(0, u64(key), 0, 200, none) }
  _ = flush(edit sender, 0)
  sender.set_max_packet_size(300)
  sender.on_timer(at(1024))
  expect flush(edit sender, 1024) == ["1: 0"]

  _ = sender.queue_on(0, 1, 0, 200, none)
  expect drain(edit sender).is_empty() and sender.stats().pending_messages == 3
}

test "the pacing and its burst count by the new packet size" {
  var sender = default_sender()
  sender.set_max_packet_size(600)
  queue_many(edit sender, 20, 584)
  expect flush(edit sender, 0).size == 10
  expect sender.stats().window == 12_000 and sender.stats().bytes_in_flight == 6000
  expect sender.next_timer() == at(0) + 8325us
}

test "the window rises to two of the new packets" {
  var sender = default_sender()
  sender.set_max_packet_size(9000)
  expect sender.stats().window == 18_000 and sender.stats().slowdowns == 0
}

test "a loss doesn't cut the window below two of the new packets" {
  var sender = default_sender()
  sender.set_max_packet_size(5000)
  for number in 0..4 {
    queue_many(edit sender, 1, 100)
    expect flush(edit sender, 0) == ["{number}: {number}"]
  }

  expect sender.stats().window == 12_000
  ack(edit sender, 80, 1, 3)
  expect drain(edit sender).last() == "lost 0"
  expect sender.stats().window == 10_000 and sender.stats().slowdowns == 1
}

test "a packet size is more than the header's, and at most 65,535" {
  var sender = default_sender()
  before = sender.stats()
  for size in [16, 0, -1, Int.min_value()] {
    expect sender.set_max_packet_size(size) fails :too_small
  }

  for size in [65_536, Int.max_value()] { expect sender.set_max_packet_size(size) fails :too_large }
  expect sender.stats() == before

  sender.set_max_packet_size(17)
  expect sender.queue(0, 2, none) fails :too_large
  _ = sender.queue(0, 1, none)
  [packet] = send_all(edit sender, at(0)) else panic("one packet goes")
  expect contents(packet) == "0: 0" and packet.size == 17
  sender.set_max_packet_size(65_535)
  expect sender.stats().window == 131_070
}

test "a size with no room for a message is refused, until that message is settled" {
  var sender = default_sender()
  queue_many(edit sender, 1, 1000)
  before = sender.stats()
  expect sender.set_max_packet_size(1015) fails :message_would_not_fit
  expect sender.set_max_packet_size(16) fails :too_small
  expect sender.stats() == before

  // It's in flight, and may have to be sent again.
  sender.set_max_packet_size(1016)
  expect flush(edit sender, 0) == ["0: 0"]
  expect sender.set_max_packet_size(1015) fails :message_would_not_fit

  ack(edit sender, 80, 0, 0)
  expect sender.set_max_packet_size(17) succeeds
}

test "an outdated message doesn't hold the packet size up" {
  var sender = default_sender()
  _ = sender.queue_on(0, 7, 0, 1000, none)
  _ = flush(edit sender, 0)
  _ = sender.queue_on(0, 7, 0, 100, none)
  sender.set_max_packet_size(116)
  expect drain(edit sender).is_empty() and flush(edit sender, 10) == ["1: 1"]

  ack(edit sender, 90, 1, 1)
  expect drain(edit sender) == ["acknowledged 1", "lost 0", "replaced 0"]
}

test "a message holds the packet size up only until its expiry, even if that's unnoticed" {
  var sender = default_sender()
  _ = sender.queue(0, 1000, 1)
  expect sender.set_max_packet_size(600) fails :message_would_not_fit
  sender.on_timer(at(1))
  expect drain(edit sender) == ["expired 0"]

  _ = sender.queue(0, 1000, 1000)
  _ = sender.queue(0, 100, none)
  sender.set_max_packet_size(600)
  expect drain(edit sender).is_empty()
  expect flush(edit sender, 0) == ["0: 2"] and drain(edit sender) == ["expired 1"]
}

test "withdrawing the messages that don't fit lets the packet size shrink" {
  var sender = Sender.new(Settings { max_packet_size: 1400 }, at(0))
  queue_many(edit sender, 1, 1384)
  expect flush(edit sender, 0) == ["0: 0"]
  queue_many(edit sender, 1, 1384)
  queue_many(edit sender, 1, 100)
  expect sender.set_max_packet_size(1200) fails :message_would_not_fit

  sender.withdraw(1)
  expect drain(edit sender) == ["replaced 1"]
  expect sender.set_max_packet_size(1200) fails :message_would_not_fit
  sender.withdraw(0)
  expect drain(edit sender).is_empty() and sender.stats().bytes_in_flight == 1400
  sender.set_max_packet_size(1200)

  before = sender.stats()
  sender.withdraw(0)
  for id in [1, 3, -1, Int.max_value()] { expect sender.withdraw(id) fails :not_pending }
  expect sender.stats() == before and drain(edit sender).is_empty()

  expect flush(edit sender, 10) == ["1: 2"]
  if each(true, false) {
    ack(edit sender, 90, 1, 1)
    expect drain(edit sender) == ["acknowledged 2", "lost 0", "replaced 0"]
  } else {
    ack(edit sender, 90, 0, 1)
    expect drain(edit sender) == ["acknowledged 0", "acknowledged 2"]
  }

  expect flush(edit sender, 90).is_empty() and sender.next_timer() is none
}

test "a withdrawn message leaves no place in line to a later one with its key" {
  var sender = default_sender()
  for key in 0..2 { _ = sender.queue_on(0, u64(key), 0, 100, none) }
  sender.withdraw(0)
  _ = sender.queue_on(0, 0, 0, 100, none)
  expect flush(edit sender, 0) == ["0: 1 2"] and drain(edit sender) == ["replaced 0"]
}

test "withdrawing an outdated message leaves its key with the newer one" {
  var sender = two_states_in_flight()
  sender.withdraw(0)
  _ = sender.queue_on(0, 7, 0, 100, none)
  expect flush(edit sender, 20) == ["2: 2"]
  ack(edit sender, 100, 2, 2)
  expect drain(edit sender) == ["acknowledged 2", "lost 0", "replaced 0", "lost 1", "replaced 1"]
}

test "a waiting message can be withdrawn until its expiry is noticed" {
  var sender = default_sender()
  for _ in 0..2 { _ = sender.queue(0, 100, -1) }
  sender.withdraw(0)
  expect flush(edit sender, 0).is_empty() and drain(edit sender) == ["replaced 0", "expired 1"]
  expect sender.withdraw(1) fails :not_pending
}

test "a probe doesn't repeat a withdrawn message, which is replaced when its packet is lost" {
  var sender = default_sender()
  queue_many(edit sender, 1, 100)
  expect flush(edit sender, 0) == ["0: 0"]
  sender.withdraw(0)
  expect follow(edit sender, 1024)
    == [(at(1024), Packet { number: 1, size: 16, messages: [], is_probe: true })]

  ack(edit sender, 1104, 1, 1)
  expect drain(edit sender) == ["lost 0", "replaced 0"] and sender.next_timer() is none
}

test "a withdrawn message in flight can still expire, and its packet stays unanswered" {
  var sender = default_sender()
  _ = sender.queue(0, 100, 50_000)
  expect flush(edit sender, 0) == ["0: 0"]
  sender.withdraw(0)
  expect sender.next_timer() == at(50)

  sender.on_timer(at(50))
  expect drain(edit sender) == ["expired 0"]
  expect sender.stats().bytes_in_flight == 116 and sender.stats().unanswered_since == at(0)
}

test "a message that's withdrawn while it waits for a resend is replaced at once, and for good" {
  var sender = default_sender()
  queue_many(edit sender, 4, 1184)
  expect flush(edit sender, 0).size == 4
  ack(edit sender, 80, 1, 3)
  expect drain(edit sender).last() == "lost 0"
  sender.withdraw(0)
  expect drain(edit sender) == ["replaced 0"]

  ack(edit sender, 85, 0, 0)
  expect drain(edit sender).is_empty()
    and flush(edit sender, 85).is_empty()
    and sender.next_timer() is none
}

test "probes that are cut short take the channels in turn, and leave nothing waiting" {
  var sender = default_sender()
  queue_many(edit sender, 1, 300)
  queue_many(edit sender, 2, 100, channel: 1)
  expect flush(edit sender, 0) == ["0: 0 1 2"]
  sender.set_max_packet_size(416)

  for (ms, first, second, size) in [(1024, 1, 0, 416), (2048, 1, 2, 216)] {
    [(time, probe)] = follow(edit sender, ms) else panic("just a probe goes")
    expect time == at(ms) and probe.is_probe and probe.size == size
    expect probe.messages.map(message => message.id) == [first, second]
    for channel in 0..2 {
      expect sender.channel_stats(channel)
        == ChannelStats { weight: 1, waiting_messages: 0, waiting_bytes: 0 }
    }
  }
}

test "an update passes on its place in line only until its expiry is noticed" {
  var sender = default_sender()
  _ = sender.queue_on(0, 1, 0, 100, 10_000)
  _ = sender.queue_on(0, 2, 0, 100, none)
  if each(true, false) {
    sender.on_timer(at(10))
    expect drain(edit sender) == ["expired 0"]
    _ = sender.queue_on(0, 1, 0, 100, none)
    expect flush(edit sender, 10) == ["0: 1 2"] and drain(edit sender).is_empty()
  } else {
    _ = sender.queue_on(0, 1, 0, 100, none)
    expect flush(edit sender, 10) == ["0: 2 1"] and drain(edit sender) == ["replaced 0"]
  }
}

test "a larger size that's only tried leaves its window behind" {
  var sender = default_sender()
  sender.set_max_packet_size(65_535)
  sender.set_max_packet_size(1200)
  expect sender.stats().window == 131_070 and sender.stats().slowdowns == 0

  queue_many(edit sender, 20, 1184)
  expect flush(edit sender, 0).size == 10 and sender.next_timer() == at(0) + 1525us
}
