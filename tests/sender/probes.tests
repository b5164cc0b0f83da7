// When a probe goes, what it carries, and what answers it.

import ../../core/events { Message }
import ../../core/flight { Range }
import ../../datagram { Packet, Sender, Settings }
import ./helpers {
  ack, after_round_trip, at, drain, flush, full, queue_many, small_packets, small_sender,
}

// Its wait between probes doubles until the clock ends.
fn patient_sender() -> Sender {
  Sender.new(Settings { ..small_packets, max_probe_wait: 1 << 60 }, at(0))
}

test "silence brings a probe, and then another after twice as long" {
  var sender = small_sender()
  expect sender.next_timer() is none
  queue_many(edit sender, 2, full)
  _ = flush(edit sender, 0)
  expect sender.next_timer() == at(325)

  sender.on_timer(at(324))
  expect flush(edit sender, 324).is_empty()
  sender.on_timer(at(325))
  sender.on_timer(at(325))
  expect flush(edit sender, 325) == ["2: 0"] and drain(edit sender).is_empty()
  expect sender.stats().unanswered_probes == 1 and sender.next_timer() == at(325 + 650)

  // The answer shows that both packets were lost, but message 0 arrived in the probe.
  ack(edit sender, 405, 2, 2)
  expect drain(edit sender) == ["acknowledged 0", "lost 0", "lost 1"]
  expect flush(edit sender, 405) == ["3: 1"] and sender.stats().unanswered_probes == 0
}

test "a dead path gets one probe for each doubling of the wait, however often the timer is called" {
  var sender = patient_sender(), probed_at = List<Int>()
  queue_many(edit sender, 20, full)
  _ = flush(edit sender, 0)
  for ms in 0..100_000 by 25 {
    sender.on_timer(at(ms))
    for _ in flush(edit sender, ms) { probed_at.push(ms) }
  }

  expect probed_at == [325, 975, 2275, 4875, 10_075, 20_475, 41_275, 82_875]
  expect sender.stats().unanswered_probes == 8
}

test "a silence that lasts to the end of time overflows nothing" {
  var sender = patient_sender()
  queue_many(edit sender, 1, full)
  _ = flush(edit sender, 0)
  for _ in 0..100 {
    time = sender.next_timer() else panic("a packet is in flight")
    sender.on_timer(time)
    expect sender.next_packet(time)?.is_probe == true
  }
}

test "a clock that steps back doesn't bring a probe forward" {
  var sender = small_sender()
  sender.on_timer(at(1000))
  queue_many(edit sender, 1, full)
  expect flush(edit sender, 0).size == 1 and sender.next_timer() == at(1325)
}

test "a probe timeout brings no probe while a packet is about to be lost" {
  var sender = Sender.new(Settings { ..small_packets, max_ack_delay: 400_000 }, at(0))
  queue_many(edit sender, 1, full)
  _ = flush(edit sender, 0)
  ack(edit sender, 8, 0, 0)
  queue_many(edit sender, 2, full)
  _ = flush(edit sender, 8)

  // A probe timeout is now 420 ms, and 9/8 of this round trip is 459 ms.
  ack(edit sender, 416, 2, 2, 400_000)
  expect sender.next_timer() == at(8 + 459)
}

test "a late timer that finds the last packet in flight lost brings a resend, and no probe" {
  var sender = small_sender()
  queue_many(edit sender, 2, full)
  _ = flush(edit sender, 0)
  ack(edit sender, 80, 1, 1)
  sender.on_timer(at(5000))
  expect flush(edit sender, 5000) == ["2: 0"] and sender.stats().unanswered_probes == 0
}

test "a probe that's already due stays due when the last packet in flight is lost" {
  was_due = each(true, false)
  var sender = after_round_trip()
  queue_many(edit sender, 2, 1184)
  expect flush(edit sender, 100) == ["1: 1", "2: 2"]
  ack(edit sender, 10_100, 2, 2)
  if was_due { sender.on_timer(at(10_100)) }

  sender.on_timer(at(11_350))
  expect drain(edit sender).last() == "lost 1" and sender.stats().bytes_in_flight == 0
  messages: List<Message> = [Message { id: 1, tag: 0, size: 1184 }]
  expect sender.next_packet(at(11_350))
    == Packet { number: 3, size: 1200, messages, is_probe: was_due }
}

test "an acknowledgment that's empty, repeated or of a lost packet doesn't answer a probe" {
  var sender = small_sender()
  queue_many(edit sender, 5, full)
  _ = flush(edit sender, 0)
  ack(edit sender, 80, 1, 3)
  _ = flush(edit sender, 80)
  sender.on_timer(at(345))
  expect flush(edit sender, 345) == ["6: 0"]
  sender.on_timer(at(875))

  stale: List<Range> = each([], [Range { first: 1, last: 3 }], [Range { first: 0, last: 0 }])
  sender.on_ack(at(875), stale, 0)
  expect sender.stats().unanswered_probes == 1
  expect sender.next_packet(at(875))?.is_probe == true and sender.stats().unanswered_probes == 2
}

test "an acknowledgment calls off a probe that hasn't gone yet" {
  var sender = small_sender()
  queue_many(edit sender, 1, full)
  _ = flush(edit sender, 0)
  sender.on_timer(at(325))
  ack(edit sender, 326, 0, 0)
  expect flush(edit sender, 326).is_empty()
}

test "a probe carries a new message if there is one" {
  var sender = small_sender()
  _ = sender.queue(0, 10, none)
  _ = flush(edit sender, 0)
  sender.on_timer(at(325))
  _ = sender.queue(0, 10, none)
  expect flush(edit sender, 325) == ["1: 1"]
}

test "a probe is empty if everything has expired, and its answer clears the flight" {
  var sender = small_sender()
  _ = sender.queue(0, full, 100_000)
  _ = flush(edit sender, 0)
  sender.on_timer(at(325))
  expect sender.next_packet(at(325)) == Packet { number: 1, size: 10, messages: [], is_probe: true }

  ack(edit sender, 405, 1, 1)
  expect sender.stats().bytes_in_flight == 0 and sender.next_timer() is none
}
