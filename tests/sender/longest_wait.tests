// How the longest wait limits the probes and the pacing.

import ../../core/flight { Range }
import ../../datagram { Sender, Settings }
import ./helpers {
  ack, after_round_trip, at, default_sender, drain, expect_probes, flush, follow, queue_many,
}

test "the wait before a probe stops doubling at a second" {
  var sender = after_round_trip()
  _ = sender.queue(0, 100, none)
  _ = flush(edit sender, 100)
  expect_probes(edit sender, [365, 895, 1895, 2895, 3895])
  expect sender.stats().unanswered_probes == 5 and sender.stats().bytes_in_flight == 696
  expect sender.stats().unanswered_since == at(100)

  // The doubling stays at the limit after it would have overflowed.
  expect_probes(edit sender, List.filled_by(100, i => 4895 + 1000 * i))
}

test "a probe's wait stops at the server's limit, or at the shortest probe timeout if longer" {
  (max_probe_wait, times): (Int, List<Int>) =
    each((3_000_000, [365, 895, 1955, 4075, 7075, 10_075]), (1, [365, 630, 895]))

  var sender = after_round_trip(Settings { max_probe_wait })
  _ = sender.queue(0, 100, none)
  _ = flush(edit sender, 100)
  expect_probes(edit sender, times)
}

test "a first probe timeout that's over the default limit is kept to" {
  var sender = default_sender()
  _ = sender.queue(0, 100, none)
  _ = flush(edit sender, 0)
  expect_probes(edit sender, [1024, 2048, 3072])
}

test "the longest wait goes by the shortest probe timeout so far, and the first one counts" {
  // The first probe timeout is 1,024 ms, and these round trips make it 265 ms or 6,025 ms.
  (round_trip, wait) = each((80, 265), (2000, 1024))
  var sender = Sender.new(Settings { max_probe_wait: 1 }, at(0))
  for number, (sent, answered) in [(0, round_trip), (5000, 15_000)] {
    queue_many(edit sender, 1, 100)
    _ = flush(edit sender, sent)
    ack(edit sender, answered, number, number)
  }

  queue_many(edit sender, 1, 100)
  _ = flush(edit sender, 15_000)
  expect_probes(edit sender, [15_000 + wait, 15_000 + 2 * wait])
}

// It queued this many full messages at 100 ms, and has heard nothing since.
fn in_outage(messages: Int, until_ms: Int) -> Sender {
  var sender = after_round_trip()
  queue_many(edit sender, messages, 1184)
  expect flush(edit sender, 100).size == 10
  expect follow(edit sender, until_ms).last()?.0 == at(until_ms - 205)
  _ = drain(edit sender)
  sender
}

test "an acknowledgment that's repeated after an outage doesn't put off the next probe" {
  var sender = in_outage(30, 15_100)
  ack(edit sender, 15_100, 0, 1, 14_920_000)
  expect sender.stats().round_trip == 1_941_875us
  expect_probes(edit sender, [15_895, 16_895, 17_895])
}

test "a late acknowledgment that overtakes a packet moves neither the probes nor its loss" {
  var sender = in_outage(30, 15_100)
  sender.on_ack(at(15_100), [Range { first: 0, last: 0 }, Range { first: 2, last: 2 }], 14_920_000)
  expect_probes(edit sender, [15_895, 16_895])
  expect drain(edit sender) == ["acknowledged 2"] and sender.next_timer() == at(16_975)

  expect follow(edit sender, 16_975).is_empty() and drain(edit sender) == ["lost 1"]
  [(time, probe)] = follow(edit sender, 17_895) else panic("just a probe goes")
  expect time == at(17_895) and probe.is_probe and probe.messages.map(each => each.id) == [1]
}

test "packets that a stalled link delivers late don't put off the next probe" {
  var sender = in_outage(100, 10_100)
  for last in 1..=4 {
    ack(edit sender, 10_100, 0, last)
    expect flush(edit sender, 10_100).is_empty()
  }

  expect_probes(edit sender, [10_895])
}

test "a pause of the server doesn't put off a later message's resend" {
  var sender = after_round_trip()
  queue_many(edit sender, 4, 1184)
  expect flush(edit sender, 100).size == 4
  for last in 1..=4 { ack(edit sender, 10_100, 0, last) }
  queue_many(edit sender, 1, 100)
  expect flush(edit sender, 10_100) == ["5: 5"]

  probes = follow(edit sender, 12_100)
  expect probes.map(((time, _)) => time) == [11_100, 12_100].map(at)
  expect probes.all(((_, probe)) => probe.is_probe and probe.messages.map(each => each.id) == [5])
}

test "a wait for the pacing that came from a bad guess ends at the longest wait, and is forgotten" {
  var sender = Sender.new(Settings { initial_round_trip: 1 << 60 }, at(0))
  queue_many(edit sender, 30, 1184)
  expect flush(edit sender, 0).size == 10
  ack(edit sender, 50, 0, 9)
  expect sender.next_timer() == at(1000) and flush(edit sender, 999).is_empty()

  sent = follow(edit sender, 1100)
  expect sent.map(((time, _)) => time) == List.filled_by(20, i => at(1000) + i * 1250us)
  expect not sent.any(((_, packet)) => packet.is_probe)
}

test "the pacing's limit counts from the last packet, even if that's a probe" {
  var sender = Sender.new(Settings { initial_round_trip: 1 << 60 }, at(0))
  queue_many(edit sender, 30, 1184)
  _ = flush(edit sender, 0)
  ack(edit sender, 50, 0, 8)
  expect_probes(edit sender, [175])
  ack(edit sender, 225, 0, 10)
  expect sender.next_timer() == at(1175)

  // The time after that is a rest, which saves up a burst as usual.
  expect flush(edit sender, 2000).size == 10
}
