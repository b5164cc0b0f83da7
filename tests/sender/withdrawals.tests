// Withdrawing a message.

import ../../datagram { Packet, Sender, Settings }
import ./helpers { ack, at, default_sender, drain, flush, follow, queue_many, two_states_in_flight }

test "a message that's withdrawn while it waits for a resend is replaced at once, and for good" {
  var sender = default_sender()
  queue_many(edit sender, 4, 1184)
  expect flush(edit sender, 0).size == 4
  ack(edit sender, 80, 1, 3)
  expect drain(edit sender).last() == "lost 0"
  sender.withdraw(0)
  expect drain(edit sender) == ["replaced 0"]

  ack(edit sender, 85, 0, 0)
  expect drain(edit sender).is_empty()
    and flush(edit sender, 85).is_empty()
    and sender.next_timer() is none
}

test "a waiting message can be withdrawn until its expiry is noticed" {
  var sender = default_sender()
  for _ in 0..2 { _ = sender.queue(0, 100, -1) }
  sender.withdraw(0)
  expect flush(edit sender, 0).is_empty() and drain(edit sender) == ["replaced 0", "expired 1"]
  expect sender.withdraw(1) fails :not_pending
}

test "a withdrawn message leaves no place in line to a later one with its key" {
  var sender = default_sender()
  for key in 0..2 { _ = sender.queue_on(0, u64(key), 0, 100, none) }
  sender.withdraw(0)
  _ = sender.queue_on(0, 0, 0, 100, none)
  expect flush(edit sender, 0) == ["0: 1 2"] and drain(edit sender) == ["replaced 0"]
}

test "a probe doesn't repeat a withdrawn message, which is replaced when its packet is lost" {
  var sender = default_sender()
  queue_many(edit sender, 1, 100)
  expect flush(edit sender, 0) == ["0: 0"]
  sender.withdraw(0)
  expect follow(edit sender, 1024)
    == [(at(1024), Packet { number: 1, size: 16, messages: [], is_probe: true })]

  ack(edit sender, 1104, 1, 1)
  expect drain(edit sender) == ["lost 0", "replaced 0"] and sender.next_timer() is none
}

test "a withdrawn message in flight can still expire, and its packet stays unanswered" {
  var sender = default_sender()
  _ = sender.queue(0, 100, 50_000)
  expect flush(edit sender, 0) == ["0: 0"]
  sender.withdraw(0)
  expect sender.next_timer() == at(50)

  sender.on_timer(at(50))
  expect drain(edit sender) == ["expired 0"]
  expect sender.stats().bytes_in_flight == 116 and sender.stats().unanswered_since == at(0)
}

test "withdrawing an outdated message leaves its key with the newer one" {
  var sender = two_states_in_flight()
  sender.withdraw(0)
  _ = sender.queue_on(0, 7, 0, 100, none)
  expect flush(edit sender, 20) == ["2: 2"]
  ack(edit sender, 100, 2, 2)
  expect drain(edit sender) == ["acknowledged 2", "lost 0", "replaced 0", "lost 1", "replaced 1"]
}

test "withdrawing the messages that don't fit lets the packet size shrink" {
  var sender = Sender.new(Settings { max_packet_size: 1400 }, at(0))
  queue_many(edit sender, 1, 1384)
  expect flush(edit sender, 0) == ["0: 0"]
  queue_many(edit sender, 1, 1384)
  queue_many(edit sender, 1, 100)
  expect sender.set_max_packet_size(1200) fails :message_would_not_fit

  sender.withdraw(1)
  expect drain(edit sender) == ["replaced 1"]
  expect sender.set_max_packet_size(1200) fails :message_would_not_fit
  sender.withdraw(0)
  expect drain(edit sender).is_empty() and sender.stats().bytes_in_flight == 1400
  sender.set_max_packet_size(1200)

  before = sender.stats()
  sender.withdraw(0)
  for id in [1, 3, -1, Int.max_value()] { expect sender.withdraw(id) fails :not_pending }
  expect sender.stats() == before and drain(edit sender).is_empty()

  expect flush(edit sender, 10) == ["1: 2"]
  if each(true, false) {
    ack(edit sender, 90, 1, 1)
    expect drain(edit sender) == ["acknowledged 2", "lost 0", "replaced 0"]
  } else {
    ack(edit sender, 90, 0, 1)
    expect drain(edit sender) == ["acknowledged 0", "acknowledged 2"]
  }

  expect flush(edit sender, 90).is_empty() and sender.next_timer() is none
}
