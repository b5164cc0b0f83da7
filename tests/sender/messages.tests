// Queuing and sending messages, and reading their events and counts.

import ../../core/events { Message }
import ../../datagram { Packet }
import ./helpers { ack, at, drain, flush, full, queue_many, small_sender }

test "a message has to fit in a packet" {
  var sender = small_sender()
  expect sender.queue(0, full + 1, none) fails :too_large
  expect sender.queue(0, -1, none) fails :negative_size
  expect sender.queue(0, full, none) == 0
}

test "messages share a packet, which is in flight until it's acknowledged" {
  var sender = small_sender()
  _ = sender.queue(71, 30, none)
  _ = sender.queue(72, 40, none)
  messages = [Message { id: 0, tag: 71, size: 30 }, Message { id: 1, tag: 72, size: 40 }]
  packet = Packet { number: 0, size: 80, messages: copy messages[..], is_probe: false }
  expect sender.next_packet(at(0)) == packet
  expect sender.next_packet(at(0)) is none and sender.stats().bytes_in_flight == 80

  ack(edit sender, 50, 0, 0)
  expect drain(edit sender) == ["acknowledged 0", "acknowledged 1"]
  expect sender.stats().bytes_in_flight == 0 and sender.stats().pending_messages == 0
}

test "the pending messages are listed in order, whether or not they've been sent" {
  var sender = small_sender()
  queue_many(edit sender, 3, full)
  _ = flush(edit sender, 0)
  queue_many(edit sender, 1, full)
  ack(edit sender, 50, 0, 0)
  expect sender.pending_messages().map(message => message.id) == [1, 2, 3]
}

test "the stats count a message as waiting only until it's sent, and again when it's lost" {
  var sender = small_sender()
  queue_many(edit sender, 12, full)
  _ = flush(edit sender, 0)
  expect sender.stats().pending_messages == 12 and sender.stats().waiting_messages == 2

  ack(edit sender, 80, 1, 3)
  expect sender.stats().pending_messages == 9 and sender.stats().waiting_messages == 3
}

test "events keep until the server reads them, whatever it calls first" {
  var sender = small_sender()
  _ = sender.queue(0, full, 30_000)
  queue_many(edit sender, 3, full)
  _ = flush(edit sender, 0)
  sender.on_timer(at(30))
  ack(edit sender, 80, 3, 3)
  queue_many(edit sender, 1, full)
  _ = flush(edit sender, 80)
  expect ack(edit sender, 81, 9, 9) fails :never_sent
  ack(edit sender, 82, 1, 1)
  sender.on_timer(at(83))
  expect drain(edit sender) == ["expired 0", "acknowledged 3", "lost 0", "acknowledged 1"]
}
