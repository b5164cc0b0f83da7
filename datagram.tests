import ./tests/sender/helpers {
  ack, after_round_trip, at, contents, default_sender, drain, expect_probes, flush, follow, full,
  queue_many, send_all, small_packets, small_sender, two_states_in_flight,
}

// Its wait between probes doubles until the clock ends.
fn patient_sender() -> Sender {
  Sender.new(Settings { ..small_packets, max_probe_wait: 1 << 60 }, at(0))
}

test "a probe timeout brings no probe while a packet is about to be lost" {
  var sender = Sender.new(Settings { ..small_packets, max_ack_delay: 400_000 }, at(0))
  queue_many(edit sender, 1, full)
  _ = flush(edit sender, 0)
  ack(edit sender, 8, 0, 0)
  queue_many(edit sender, 2, full)
  _ = flush(edit sender, 8)

  // A probe timeout is now 420 ms, and 9/8 of this round trip is 459 ms.
  ack(edit sender, 416, 2, 2, 400_000)
  expect sender.next_timer() == at(8 + 459)
}

test "silence brings a probe, and then another after twice as long" {
  var sender = small_sender()
  expect sender.next_timer() is none
  queue_many(edit sender, 2, full)
  _ = flush(edit sender, 0)
  expect sender.next_timer() == at(325)

  sender.on_timer(at(324))
  expect flush(edit sender, 324).is_empty()
  sender.on_timer(at(325))
  sender.on_timer(at(325))
  expect flush(edit sender, 325) == ["2: 0"] and drain(edit sender).is_empty()
  expect sender.stats().unanswered_probes == 1 and sender.next_timer() == at(325 + 650)

  // The answer shows that both packets were lost, but message 0 arrived in the probe.
  ack(edit sender, 405, 2, 2)
  expect drain(edit sender) == ["acknowledged 0", "lost 0", "lost 1"]
  expect flush(edit sender, 405) == ["3: 1"] and sender.stats().unanswered_probes == 0
}

test "a dead path gets one probe for each doubling of the wait, however often the timer is called" {
  var sender = patient_sender(), probed_at = List<Int>()
  queue_many(edit sender, 20, full)
  _ = flush(edit sender, 0)
  for ms in 0..100_000 by 25 {
    sender.on_timer(at(ms))
    for _ in flush(edit sender, ms) { probed_at.push(ms) }
  }

  expect probed_at == [325, 975, 2275, 4875, 10_075, 20_475, 41_275, 82_875]
  expect sender.stats().unanswered_probes == 8
}

test "the wait before a probe stops doubling at a second" {
  var sender = after_round_trip()
  _ = sender.queue(0, 100, none)
  _ = flush(edit sender, 100)
  expect_probes(edit sender, [365, 895, 1895, 2895, 3895])
  expect sender.stats().unanswered_probes == 5 and sender.stats().bytes_in_flight == 696
  expect sender.stats().unanswered_since == at(100)

  // The doubling stays at the limit after it would have overflowed.
  expect_probes(edit sender, List.filled_by(100, i => 4895 + 1000 * i))
}

test "a probe's wait stops at the server's limit, or at the shortest probe timeout if longer" {
  (max_probe_wait, times): (Int, List<Int>) =
    each((3_000_000, [365, 895, 1955, 4075, 7075, 10_075]), (1, [365, 630, 895]))

  var sender = after_round_trip(Settings { max_probe_wait })
  _ = sender.queue(0, 100, none)
  _ = flush(edit sender, 100)
  expect_probes(edit sender, times)
}

test "a first probe timeout that's over the default limit is kept to" {
  var sender = default_sender()
  _ = sender.queue(0, 100, none)
  _ = flush(edit sender, 0)
  expect_probes(edit sender, [1024, 2048, 3072])
}

// It queued this many full messages at 100 ms, and has heard nothing since.
fn in_outage(messages: Int, until_ms: Int) -> Sender {
  var sender = after_round_trip()
  queue_many(edit sender, messages, 1184)
  expect flush(edit sender, 100).size == 10
  expect follow(edit sender, until_ms).last()?.0 == at(until_ms - 205)
  _ = drain(edit sender)
  sender
}

test "an acknowledgment that's repeated after an outage doesn't put off the next probe" {
  var sender = in_outage(30, 15_100)
  ack(edit sender, 15_100, 0, 1, 14_920_000)
  expect sender.stats().round_trip == 1_941_875us
  expect_probes(edit sender, [15_895, 16_895, 17_895])
}

test "a late acknowledgment that overtakes a packet moves neither the probes nor its loss" {
  var sender = in_outage(30, 15_100)
  sender.on_ack(at(15_100), [Range { first: 0, last: 0 }, Range { first: 2, last: 2 }], 14_920_000)
  expect_probes(edit sender, [15_895, 16_895])
  expect drain(edit sender) == ["acknowledged 2"] and sender.next_timer() == at(16_975)

  expect follow(edit sender, 16_975).is_empty() and drain(edit sender) == ["lost 1"]
  [(time, probe)] = follow(edit sender, 17_895) else panic("just a probe goes")
  expect time == at(17_895) and probe.is_probe and probe.messages.map(each => each.id) == [1]
}

test "packets that a stalled link delivers late don't put off the next probe" {
  var sender = in_outage(100, 10_100)
  for last in 1..=4 {
    ack(edit sender, 10_100, 0, last)
    expect flush(edit sender, 10_100).is_empty()
  }

  expect_probes(edit sender, [10_895])
}

test "a pause of the server doesn't put off a later message's resend" {
  var sender = after_round_trip()
  queue_many(edit sender, 4, 1184)
  expect flush(edit sender, 100).size == 4
  for last in 1..=4 { ack(edit sender, 10_100, 0, last) }
  queue_many(edit sender, 1, 100)
  expect flush(edit sender, 10_100) == ["5: 5"]

  probes = follow(edit sender, 12_100)
  expect probes.map(((time, _)) => time) == [11_100, 12_100].map(at)
  expect probes.all(((_, probe)) => probe.is_probe and probe.messages.map(each => each.id) == [5])
}

test "the longest wait goes by the shortest probe timeout so far, and the first one counts" {
  // The first probe timeout is 1,024 ms, and these round trips make it 265 ms or 6,025 ms.
  (round_trip, wait) = each((80, 265), (2000, 1024))
  var sender = Sender.new(Settings { max_probe_wait: 1 }, at(0))
  for number, (sent, answered) in [(0, round_trip), (5000, 15_000)] {
    queue_many(edit sender, 1, 100)
    _ = flush(edit sender, sent)
    ack(edit sender, answered, number, number)
  }

  queue_many(edit sender, 1, 100)
  _ = flush(edit sender, 15_000)
  expect_probes(edit sender, [15_000 + wait, 15_000 + 2 * wait])
}

test "a late timer that finds the last packet in flight lost brings a resend, and no probe" {
  var sender = small_sender()
  queue_many(edit sender, 2, full)
  _ = flush(edit sender, 0)
  ack(edit sender, 80, 1, 1)
  sender.on_timer(at(5000))
  expect flush(edit sender, 5000) == ["2: 0"] and sender.stats().unanswered_probes == 0
}

test "an acknowledgment that's empty, repeated or of a lost packet doesn't answer a probe" {
  var sender = small_sender()
  queue_many(edit sender, 5, full)
  _ = flush(edit sender, 0)
  ack(edit sender, 80, 1, 3)
  _ = flush(edit sender, 80)
  sender.on_timer(at(345))
  expect flush(edit sender, 345) == ["6: 0"]
  sender.on_timer(at(875))

  stale: List<Range> = each([], [Range { first: 1, last: 3 }], [Range { first: 0, last: 0 }])
  sender.on_ack(at(875), stale, 0)
  expect sender.stats().unanswered_probes == 1
  expect sender.next_packet(at(875))?.is_probe == true and sender.stats().unanswered_probes == 2
}

test "a clock that steps back doesn't bring a probe forward" {
  var sender = small_sender()
  sender.on_timer(at(1000))
  queue_many(edit sender, 1, full)
  expect flush(edit sender, 0).size == 1 and sender.next_timer() == at(1325)
}

test "a probe carries a new message if there is one" {
  var sender = small_sender()
  _ = sender.queue(0, 10, none)
  _ = flush(edit sender, 0)
  sender.on_timer(at(325))
  _ = sender.queue(0, 10, none)
  expect flush(edit sender, 325) == ["1: 1"]
}

test "a probe is empty if everything has expired, and its answer clears the flight" {
  var sender = small_sender()
  _ = sender.queue(0, full, 100_000)
  _ = flush(edit sender, 0)
  sender.on_timer(at(325))
  expect sender.next_packet(at(325)) == Packet { number: 1, size: 10, messages: [], is_probe: true }

  ack(edit sender, 405, 1, 1)
  expect sender.stats().bytes_in_flight == 0 and sender.next_timer() is none
}

test "an acknowledgment calls off a probe that hasn't gone yet" {
  var sender = small_sender()
  queue_many(edit sender, 1, full)
  _ = flush(edit sender, 0)
  sender.on_timer(at(325))
  ack(edit sender, 326, 0, 0)
  expect flush(edit sender, 326).is_empty()
}

test "a silence that lasts to the end of time overflows nothing" {
  var sender = patient_sender()
  queue_many(edit sender, 1, full)
  _ = flush(edit sender, 0)
  for _ in 0..100 {
    time = sender.next_timer() else panic("a packet is in flight")
    sender.on_timer(time)
    expect sender.next_packet(time)?.is_probe == true
  }
}

test "a wait for the pacing that came from a bad guess ends at the longest wait, and is forgotten" {
  var sender = Sender.new(Settings { initial_round_trip: 1 << 60 }, at(0))
  queue_many(edit sender, 30, 1184)
  expect flush(edit sender, 0).size == 10
  ack(edit sender, 50, 0, 9)
  expect sender.next_timer() == at(1000) and flush(edit sender, 999).is_empty()

  sent = follow(edit sender, 1100)
  expect sent.map(((time, _)) => time) == List.filled_by(20, i => at(1000) + i * 1250us)
  expect not sent.any(((_, packet)) => packet.is_probe)
}

test "the pacing's limit counts from the last packet, even if that's a probe" {
  var sender = Sender.new(Settings { initial_round_trip: 1 << 60 }, at(0))
  queue_many(edit sender, 30, 1184)
  _ = flush(edit sender, 0)
  ack(edit sender, 50, 0, 8)
  expect_probes(edit sender, [175])
  ack(edit sender, 225, 0, 10)
  expect sender.next_timer() == at(1175)

  // The time after that is a rest, which saves up a burst as usual.
  expect flush(edit sender, 2000).size == 10
}

test "a player who has gone is unanswered from the first packet, though the game keeps sending" {
  var sender = after_round_trip()
  expect sender.stats().unanswered_since is none
  for ms in 100..=2000 by 20 {
    _ = sender.queue(0, 60, (ms + 100) * 1000)
    sender.on_timer(at(ms))
    number = (ms - 80) / 20
    expect flush(edit sender, ms) == ["{number}: {number}"]
  }

  expect sender.stats().unanswered_probes == 0 and sender.stats().unanswered_since == at(100)
  ack(edit sender, 2010, 0, 0)
  expect sender.stats().unanswered_since == at(100)
  ack(edit sender, 2080, 96, 96)
  expect sender.stats().unanswered_since is none
}

test "a message is unanswered from when it was first sent, if it's resent as soon as it's lost" {
  var sender = default_sender()
  _ = sender.queue(0, 1184, none)
  expect sender.stats().unanswered_since is none
  expect flush(edit sender, 5) == ["0: 0"]
  for _ in 0..3 { _ = sender.queue(0, 1184, none) }
  expect flush(edit sender, 10) == ["1: 1", "2: 2", "3: 3"]

  ack(edit sender, 90, 1, 3)
  expect drain(edit sender).last() == "lost 0" and sender.stats().bytes_in_flight == 0
  expect sender.stats().unanswered_since is none
  expect flush(edit sender, 90) == ["4: 0"] and sender.stats().unanswered_since == at(5)
  ack(edit sender, 170, 4, 4)
  expect sender.stats().unanswered_since is none
}

test "a message isn't unanswered while it waits for a resend, and a probe doesn't move its time" {
  var sender = default_sender()
  queue_many(edit sender, 1, 1184)
  _ = flush(edit sender, 5)
  queue_many(edit sender, 3, 1184)
  _ = flush(edit sender, 10)
  ack(edit sender, 90, 1, 3)
  expect drain(edit sender).last() == "lost 0" and sender.stats().unanswered_since is none

  expect flush(edit sender, 590) == ["4: 0"] and sender.stats().unanswered_since == at(505)
  expect sender.next_timer() == at(855)
  sender.on_timer(at(855))
  expect flush(edit sender, 855) == ["5: 0"] and sender.stats().unanswered_since == at(505)
}

test "a player who refuses one message stays unanswered, and one whose download waits doesn't" {
  refuses = each(true, false)
  var sender = Sender.new(Settings { max_burst: 4 }, at(0)), waited_ms = 0
  for _ in 0..2000 { _ = sender.queue(0, 1184, none) }
  for ms in 0..40_000 by 100 {
    var arrived = List<Range>()
    sender.on_timer(at(ms))
    while sender.next_packet(at(ms)) is some(packet) {
      if refuses and packet.messages.any(message => message.id == 0) { continue }
      arrived.push(Range { first: packet.number, last: packet.number })
    }

    expect sender.stats().unanswered_since == at(if refuses { waited_ms } else { ms })
    _ = drain(edit sender)
    sender.on_ack(at(ms + 80), arrived, 0)
    expect sender.stats().unanswered_probes == 0 and sender.stats().waiting_messages > 0

    // A loss that this finds waits for the next tick. One that the timer finds is resent at once.
    if drain(edit sender).any(event => event.starts_with("lost")) { waited_ms += 20 }
  }

  expect waited_ms == if refuses { 40 } else { 0 }
}

test "channels share a packet by their weights" {
  var sender = default_sender()
  sender.set_weight(1, 3)
  queue_many(edit sender, 6, 100)
  queue_many(edit sender, 6, 100, channel: 1)
  expect sender.channel_stats(1)
    == ChannelStats { weight: 3, waiting_messages: 6, waiting_bytes: 600 }

  packet = sender.next_packet(at(0)) else panic("messages are waiting")
  expect packet.size == 1116
  expect packet.messages.map(message => message.id) == [0, 6, 7, 8, 1, 9, 10, 11, 2, 3, 4]
  expect flush(edit sender, 0) == ["1: 5"]
}

test "a small message doesn't wait behind another channel's download" {
  var sender = default_sender()
  queue_many(edit sender, 20, 1184, channel: 2)
  expect flush(edit sender, 0).size == 10
  queue_many(edit sender, 1, 60, channel: 5)
  expect flush(edit sender, 10).is_empty()
  expect sender.channel_stats(2)
    == ChannelStats { weight: 1, waiting_messages: 10, waiting_bytes: 11_840 }

  ack(edit sender, 80, 0, 0)
  expect flush(edit sender, 80) == ["10: 20", "11: 10"]
  expect sender.stats().bytes_in_flight == 9 * 1200 + 76 + 1200
}

test "an idle channel saves nothing up" {
  var sender = default_sender()
  queue_many(edit sender, 5, 200)
  expect flush(edit sender, 0) == ["0: 0 1 2 3 4"]
  queue_many(edit sender, 2, 200)
  queue_many(edit sender, 3, 200, channel: 1)
  expect flush(edit sender, 0) == ["1: 7 5 8 6 9"]
}

test "an empty message takes its channel's turn" {
  var sender = default_sender()
  queue_many(edit sender, 3, 0)
  queue_many(edit sender, 1, 10, channel: 7)
  expect flush(edit sender, 0) == ["0: 0 3 1 2"]
}

test "what a probe repeats is chosen and charged by debt" {
  var sender = default_sender()
  queue_many(edit sender, 1, 300)
  queue_many(edit sender, 2, 100, channel: 1)
  expect flush(edit sender, 0) == ["0: 0 1 2"]
  sender.on_timer(at(1024))
  expect flush(edit sender, 1024) == ["1: 1 0 2"]

  // Channel 0 is now 200 bytes ahead, where it was 100 before the probe.
  queue_many(edit sender, 1, 100)
  queue_many(edit sender, 3, 100, channel: 1)
  expect flush(edit sender, 1024) == ["2: 4 5 3 6"]
}

test "every object gets its turn, with its newest state" {
  var sender = default_sender()
  for round in 0..4 {
    if round > 0 { ack(edit sender, 80 * round, round - 1, round - 1) }
    for key in 0..100 { _ = sender.queue_on(1, u64(key), u64(key), 40, none) }

    // The last packet has keys 87 to 99 and 0 to 15, so its ids are 387 to 399 and 300 to 315.
    keys = List.filled_by(29, i => (29 * round + i) % 100)
    expect sender.next_packet(at(80 * round))?.messages
      == keys.map(key => Message { id: 100 * round + key, tag: u64(key), size: 40 })

    replaced = drain(edit sender).count(event => event.starts_with("replaced"))
    expect replaced == if round == 0 { 0 } else { 71 }
  }
}

test "an outdated message in flight can still be acknowledged" {
  var sender = two_states_in_flight()
  ack(edit sender, 90, 0, 1)
  expect drain(edit sender) == ["acknowledged 0", "acknowledged 1"]
}

test "an outdated message is replaced when its packet is lost, and isn't sent again" {
  var sender = two_states_in_flight()
  ack(edit sender, 90, 1, 1)
  expect drain(edit sender) == ["acknowledged 1", "lost 0", "replaced 0"]
  expect flush(edit sender, 90).is_empty() and sender.next_timer() is none
  ack(edit sender, 100, 0, 0)
  expect drain(edit sender).is_empty()
}

test "an outdated message in flight can still expire" {
  var sender = two_states_in_flight(50_000)
  expect sender.next_timer() == at(50)
  sender.on_timer(at(50))
  expect drain(edit sender) == ["expired 0"]
}

test "an outdated message expires if one call finds both its expiry and its loss" {
  var sender = two_states_in_flight(90_000)
  ack(edit sender, 90, 1, 1)
  expect drain(edit sender) == ["acknowledged 1", "expired 0", "lost 0"]
}

test "a waiting message is replaced even if its expiry has passed unnoticed" {
  var sender = default_sender()
  _ = sender.queue_on(0, 7, 0, 100, -1)
  _ = sender.queue_on(0, 7, 0, 100, none)
  expect flush(edit sender, 0) == ["0: 1"] and drain(edit sender) == ["replaced 0"]
}

test "an outdated message is unanswered until it's settled" {
  var sender = two_states_in_flight()
  expect sender.stats().unanswered_since == at(0)
  ack(edit sender, 90, 0, 0)
  expect sender.stats().unanswered_since == at(10)
}

test "a probe doesn't repeat an outdated message" {
  var sender = two_states_in_flight()
  expect sender.next_timer() == at(1034)
  sender.on_timer(at(1034))
  expect flush(edit sender, 1034) == ["2: 1"]
}

test "a message stays outdated when the newer one expires" {
  var sender = default_sender()
  _ = sender.queue_on(0, 7, 0, 100, none)
  _ = flush(edit sender, 0)
  _ = sender.queue_on(0, 7, 0, 100, 5000)
  sender.on_timer(at(10))
  expect flush(edit sender, 10).is_empty() and drain(edit sender) == ["expired 1"]

  expect sender.next_timer() == at(1024)
  sender.on_timer(at(1024))
  expect flush(edit sender, 1024) == ["1:"]
  ack(edit sender, 1104, 1, 1)
  expect drain(edit sender) == ["lost 0", "replaced 0"]
}

test "a key belongs to its channel, and a refused call changes nothing" {
  var sender = default_sender()
  _ = sender.queue_on(0, 0, 0, 10, none)
  _ = sender.queue_on(1, 0, 0, 10, none)
  queue_many(edit sender, 2, 10)

  expect sender.queue_on(0, 0, 0, 1185, none) fails :too_large
  expect sender.queue_on(8, none, 0, 1185, none) fails :too_large
  expect sender.queue_on(8, none, 0, -1, none) fails :negative_size
  expect sender.queue_on(each(8, -1), none, 0, 10, none) fails :no_such_channel
  expect sender.set_weight(0, each(0, 17)) fails :bad_weight
  expect sender.set_weight(8, 0) fails :no_such_channel
  expect sender.channel_stats(8) fails :no_such_channel
  expect drain(edit sender).is_empty() and flush(edit sender, 0) == ["0: 0 1 2 3"]
}

test "a larger packet size takes larger messages, and the window has to have room for it" {
  var sender = default_sender()
  expect sender.stats().max_packet_size == 1200
  expect sender.queue(0, 1384, none) fails :too_large

  sender.set_max_packet_size(1400)
  expect sender.stats().max_packet_size == 1400 and sender.stats().window == 12_000
  expect sender.queue(0, 1385, none) fails :too_large
  queue_many(edit sender, 10, 1384)
  expect flush(edit sender, 0).size == 8 and sender.stats().bytes_in_flight == 11_200
}

test "a smaller packet size applies to the messages that are already waiting" {
  var sender = default_sender()
  queue_many(edit sender, 5, 200)
  sender.set_max_packet_size(600)
  expect sender.queue(0, 585, none) fails :too_large
  sent = send_all(edit sender, at(0))
  expect sent.map(contents) == ["0: 0 1", "1: 2 3", "2: 4"]
  expect sent.map(packet => packet.size) == [416, 416, 216]
  expect drain(edit sender).is_empty()
}

test "a probe repeats what fits in a smaller packet, and the rest stay in flight" {
  var sender = default_sender()
  queue_many(edit sender, 5, 200)
  expect flush(edit sender, 0) == ["0: 0 1 2 3 4"]
  sender.set_max_packet_size(500)
  expect sender.stats().bytes_in_flight == 1016 and sender.next_timer() == at(1024)

  sender.on_timer(at(1024))
  [probe] = send_all(edit sender, at(1024)) else panic("just a probe goes")
  expect contents(probe) == "1: 0 1" and probe.size == 416
  expect sender.stats().unanswered_probes == 1 and sender.stats().waiting_messages == 0

  ack(edit sender, 1104, 1, 1)
  expect drain(edit sender) == ["acknowledged 0", "acknowledged 1", "lost 0"]
  expect sender.stats().window == 6000 and flush(edit sender, 1104) == ["2: 2 3", "3: 4"]
}

test "a message that a probe had no room for is outdated as one in flight is" {
  var sender = default_sender()
  for key in 0..2 { _ = sender.queue_on(0, u64(key), 0, 200, none) }
  _ = flush(edit sender, 0)
  sender.set_max_packet_size(300)
  sender.on_timer(at(1024))
  expect flush(edit sender, 1024) == ["1: 0"]

  _ = sender.queue_on(0, 1, 0, 200, none)
  expect drain(edit sender).is_empty() and sender.stats().pending_messages == 3
}

test "the pacing and its burst count by the new packet size" {
  var sender = default_sender()
  sender.set_max_packet_size(600)
  queue_many(edit sender, 20, 584)
  expect flush(edit sender, 0).size == 10
  expect sender.stats().window == 12_000 and sender.stats().bytes_in_flight == 6000
  expect sender.next_timer() == at(0) + 8325us
}

test "the window rises to two of the new packets" {
  var sender = default_sender()
  sender.set_max_packet_size(9000)
  expect sender.stats().window == 18_000 and sender.stats().slowdowns == 0
}

test "a loss doesn't cut the window below two of the new packets" {
  var sender = default_sender()
  sender.set_max_packet_size(5000)
  for number in 0..4 {
    queue_many(edit sender, 1, 100)
    expect flush(edit sender, 0) == ["{number}: {number}"]
  }

  expect sender.stats().window == 12_000
  ack(edit sender, 80, 1, 3)
  expect drain(edit sender).last() == "lost 0"
  expect sender.stats().window == 10_000 and sender.stats().slowdowns == 1
}

test "a packet size is more than the header's, and at most 65,535" {
  var sender = default_sender()
  before = sender.stats()
  for size in [16, 0, -1, Int.min_value()] {
    expect sender.set_max_packet_size(size) fails :too_small
  }

  for size in [65_536, Int.max_value()] { expect sender.set_max_packet_size(size) fails :too_large }
  expect sender.stats() == before

  sender.set_max_packet_size(17)
  expect sender.queue(0, 2, none) fails :too_large
  _ = sender.queue(0, 1, none)
  [packet] = send_all(edit sender, at(0)) else panic("one packet goes")
  expect contents(packet) == "0: 0" and packet.size == 17
  sender.set_max_packet_size(65_535)
  expect sender.stats().window == 131_070
}

test "a size with no room for a message is refused, until that message is settled" {
  var sender = default_sender()
  queue_many(edit sender, 1, 1000)
  before = sender.stats()
  expect sender.set_max_packet_size(1015) fails :message_would_not_fit
  expect sender.set_max_packet_size(16) fails :too_small
  expect sender.stats() == before

  // It's in flight, and may have to be sent again.
  sender.set_max_packet_size(1016)
  expect flush(edit sender, 0) == ["0: 0"]
  expect sender.set_max_packet_size(1015) fails :message_would_not_fit

  ack(edit sender, 80, 0, 0)
  expect sender.set_max_packet_size(17) succeeds
}

test "an outdated message doesn't hold the packet size up" {
  var sender = default_sender()
  _ = sender.queue_on(0, 7, 0, 1000, none)
  _ = flush(edit sender, 0)
  _ = sender.queue_on(0, 7, 0, 100, none)
  sender.set_max_packet_size(116)
  expect drain(edit sender).is_empty() and flush(edit sender, 10) == ["1: 1"]

  ack(edit sender, 90, 1, 1)
  expect drain(edit sender) == ["acknowledged 1", "lost 0", "replaced 0"]
}

test "a message holds the packet size up only until its expiry, even if that's unnoticed" {
  var sender = default_sender()
  _ = sender.queue(0, 1000, 1)
  expect sender.set_max_packet_size(600) fails :message_would_not_fit
  sender.on_timer(at(1))
  expect drain(edit sender) == ["expired 0"]

  _ = sender.queue(0, 1000, 1000)
  _ = sender.queue(0, 100, none)
  sender.set_max_packet_size(600)
  expect drain(edit sender).is_empty()
  expect flush(edit sender, 0) == ["0: 2"] and drain(edit sender) == ["expired 1"]
}

test "withdrawing the messages that don't fit lets the packet size shrink" {
  var sender = Sender.new(Settings { max_packet_size: 1400 }, at(0))
  queue_many(edit sender, 1, 1384)
  expect flush(edit sender, 0) == ["0: 0"]
  queue_many(edit sender, 1, 1384)
  queue_many(edit sender, 1, 100)
  expect sender.set_max_packet_size(1200) fails :message_would_not_fit

  sender.withdraw(1)
  expect drain(edit sender) == ["replaced 1"]
  expect sender.set_max_packet_size(1200) fails :message_would_not_fit
  sender.withdraw(0)
  expect drain(edit sender).is_empty() and sender.stats().bytes_in_flight == 1400
  sender.set_max_packet_size(1200)

  before = sender.stats()
  sender.withdraw(0)
  for id in [1, 3, -1, Int.max_value()] { expect sender.withdraw(id) fails :not_pending }
  expect sender.stats() == before and drain(edit sender).is_empty()

  expect flush(edit sender, 10) == ["1: 2"]
  if each(true, false) {
    ack(edit sender, 90, 1, 1)
    expect drain(edit sender) == ["acknowledged 2", "lost 0", "replaced 0"]
  } else {
    ack(edit sender, 90, 0, 1)
    expect drain(edit sender) == ["acknowledged 0", "acknowledged 2"]
  }

  expect flush(edit sender, 90).is_empty() and sender.next_timer() is none
}

test "a withdrawn message leaves no place in line to a later one with its key" {
  var sender = default_sender()
  for key in 0..2 { _ = sender.queue_on(0, u64(key), 0, 100, none) }
  sender.withdraw(0)
  _ = sender.queue_on(0, 0, 0, 100, none)
  expect flush(edit sender, 0) == ["0: 1 2"] and drain(edit sender) == ["replaced 0"]
}

test "withdrawing an outdated message leaves its key with the newer one" {
  var sender = two_states_in_flight()
  sender.withdraw(0)
  _ = sender.queue_on(0, 7, 0, 100, none)
  expect flush(edit sender, 20) == ["2: 2"]
  ack(edit sender, 100, 2, 2)
  expect drain(edit sender) == ["acknowledged 2", "lost 0", "replaced 0", "lost 1", "replaced 1"]
}

test "a waiting message can be withdrawn until its expiry is noticed" {
  var sender = default_sender()
  for _ in 0..2 { _ = sender.queue(0, 100, -1) }
  sender.withdraw(0)
  expect flush(edit sender, 0).is_empty() and drain(edit sender) == ["replaced 0", "expired 1"]
  expect sender.withdraw(1) fails :not_pending
}

test "a probe doesn't repeat a withdrawn message, which is replaced when its packet is lost" {
  var sender = default_sender()
  queue_many(edit sender, 1, 100)
  expect flush(edit sender, 0) == ["0: 0"]
  sender.withdraw(0)
  expect follow(edit sender, 1024)
    == [(at(1024), Packet { number: 1, size: 16, messages: [], is_probe: true })]

  ack(edit sender, 1104, 1, 1)
  expect drain(edit sender) == ["lost 0", "replaced 0"] and sender.next_timer() is none
}

test "a withdrawn message in flight can still expire, and its packet stays unanswered" {
  var sender = default_sender()
  _ = sender.queue(0, 100, 50_000)
  expect flush(edit sender, 0) == ["0: 0"]
  sender.withdraw(0)
  expect sender.next_timer() == at(50)

  sender.on_timer(at(50))
  expect drain(edit sender) == ["expired 0"]
  expect sender.stats().bytes_in_flight == 116 and sender.stats().unanswered_since == at(0)
}

test "a message that's withdrawn while it waits for a resend is replaced at once, and for good" {
  var sender = default_sender()
  queue_many(edit sender, 4, 1184)
  expect flush(edit sender, 0).size == 4
  ack(edit sender, 80, 1, 3)
  expect drain(edit sender).last() == "lost 0"
  sender.withdraw(0)
  expect drain(edit sender) == ["replaced 0"]

  ack(edit sender, 85, 0, 0)
  expect drain(edit sender).is_empty()
    and flush(edit sender, 85).is_empty()
    and sender.next_timer() is none
}

test "a message that's lost twice isn't unanswered during either wait" {
  var sender = default_sender()
  queue_many(edit sender, 4, 1184)
  expect flush(edit sender, 0).size == 4
  ack(edit sender, 80, 1, 3)
  queue_many(edit sender, 3, 1184)
  expect flush(edit sender, 180) == ["4: 0", "5: 4", "6: 5", "7: 6"]
  expect sender.stats().unanswered_since == at(100)

  ack(edit sender, 260, 5, 7)
  expect flush(edit sender, 460) == ["8: 0"] and sender.stats().unanswered_since == at(300)
}

test "a probe that's already due stays due when the last packet in flight is lost" {
  was_due = each(true, false)
  var sender = after_round_trip()
  queue_many(edit sender, 2, 1184)
  expect flush(edit sender, 100) == ["1: 1", "2: 2"]
  ack(edit sender, 10_100, 2, 2)
  if was_due { sender.on_timer(at(10_100)) }

  sender.on_timer(at(11_350))
  expect drain(edit sender).last() == "lost 1" and sender.stats().bytes_in_flight == 0
  messages: List<Message> = [Message { id: 1, tag: 0, size: 1184 }]
  expect sender.next_packet(at(11_350))
    == Packet { number: 3, size: 1200, messages, is_probe: was_due }
}

test "probes that are cut short take the channels in turn, and leave nothing waiting" {
  var sender = default_sender()
  queue_many(edit sender, 1, 300)
  queue_many(edit sender, 2, 100, channel: 1)
  expect flush(edit sender, 0) == ["0: 0 1 2"]
  sender.set_max_packet_size(416)

  for (ms, first, second, size) in [(1024, 1, 0, 416), (2048, 1, 2, 216)] {
    [(time, probe)] = follow(edit sender, ms) else panic("just a probe goes")
    expect time == at(ms) and probe.is_probe and probe.size == size
    expect probe.messages.map(message => message.id) == [first, second]
    for channel in 0..2 {
      expect sender.channel_stats(channel)
        == ChannelStats { weight: 1, waiting_messages: 0, waiting_bytes: 0 }
    }
  }
}

test "an update passes on its place in line only until its expiry is noticed" {
  var sender = default_sender()
  _ = sender.queue_on(0, 1, 0, 100, 10_000)
  _ = sender.queue_on(0, 2, 0, 100, none)
  if each(true, false) {
    sender.on_timer(at(10))
    expect drain(edit sender) == ["expired 0"]
    _ = sender.queue_on(0, 1, 0, 100, none)
    expect flush(edit sender, 10) == ["0: 1 2"] and drain(edit sender).is_empty()
  } else {
    _ = sender.queue_on(0, 1, 0, 100, none)
    expect flush(edit sender, 10) == ["0: 2 1"] and drain(edit sender) == ["replaced 0"]
  }
}

test "a larger size that's only tried leaves its window behind" {
  var sender = default_sender()
  sender.set_max_packet_size(65_535)
  sender.set_max_packet_size(1200)
  expect sender.stats().window == 131_070 and sender.stats().slowdowns == 0

  queue_many(edit sender, 20, 1184)
  expect flush(edit sender, 0).size == 10 and sender.next_timer() == at(0) + 1525us
}
