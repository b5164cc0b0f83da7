// What `unanswered_since` counts.

import ../../core/flight { Range }
import ../../datagram { Sender, Settings }
import ./helpers {
  ack, after_round_trip, at, default_sender, drain, flush, queue_many, two_states_in_flight,
}

test "a player who has gone is unanswered from the first packet, though the game keeps sending" {
  var sender = after_round_trip()
  expect sender.stats().unanswered_since is none
  for ms in 100..=2000 by 20 {
    _ = sender.queue(0, 60, (ms + 100) * 1000)
    sender.on_timer(at(ms))
    number = (ms - 80) / 20
    expect flush(edit sender, ms) == ["{number}: {number}"]
  }

  expect sender.stats().unanswered_probes == 0 and sender.stats().unanswered_since == at(100)
  ack(edit sender, 2010, 0, 0)
  expect sender.stats().unanswered_since == at(100)
  ack(edit sender, 2080, 96, 96)
  expect sender.stats().unanswered_since is none
}

test "a message is unanswered from when it was first sent, if it's resent as soon as it's lost" {
  var sender = default_sender()
  _ = sender.queue(0, 1184, none)
  expect sender.stats().unanswered_since is none
  expect flush(edit sender, 5) == ["0: 0"]
  for _ in 0..3 { _ = sender.queue(0, 1184, none) }
  expect flush(edit sender, 10) == ["1: 1", "2: 2", "3: 3"]

  ack(edit sender, 90, 1, 3)
  expect drain(edit sender).last() == "lost 0" and sender.stats().bytes_in_flight == 0
  expect sender.stats().unanswered_since is none
  expect flush(edit sender, 90) == ["4: 0"] and sender.stats().unanswered_since == at(5)
  ack(edit sender, 170, 4, 4)
  expect sender.stats().unanswered_since is none
}

test "a message isn't unanswered while it waits for a resend, and a probe doesn't move its time" {
  var sender = default_sender()
  queue_many(edit sender, 1, 1184)
  _ = flush(edit sender, 5)
  queue_many(edit sender, 3, 1184)
  _ = flush(edit sender, 10)
  ack(edit sender, 90, 1, 3)
  expect drain(edit sender).last() == "lost 0" and sender.stats().unanswered_since is none

  expect flush(edit sender, 590) == ["4: 0"] and sender.stats().unanswered_since == at(505)
  expect sender.next_timer() == at(855)
  sender.on_timer(at(855))
  expect flush(edit sender, 855) == ["5: 0"] and sender.stats().unanswered_since == at(505)
}

test "a message that's lost twice isn't unanswered during either wait" {
  var sender = default_sender()
  queue_many(edit sender, 4, 1184)
  expect flush(edit sender, 0).size == 4
  ack(edit sender, 80, 1, 3)
  queue_many(edit sender, 3, 1184)
  expect flush(edit sender, 180) == ["4: 0", "5: 4", "6: 5", "7: 6"]
  expect sender.stats().unanswered_since == at(100)

  ack(edit sender, 260, 5, 7)
  expect flush(edit sender, 460) == ["8: 0"] and sender.stats().unanswered_since == at(300)
}

test "a player who refuses one message stays unanswered, and one whose download waits doesn't" {
  refuses = each(true, false)
  var sender = Sender.new(Settings { max_burst: 4 }, at(0)), waited_ms = 0
  for _ in 0..2000 { _ = sender.queue(0, 1184, none) }
  for ms in 0..40_000 by 100 {
    var arrived = List<Range>()
    sender.on_timer(at(ms))
    while sender.next_packet(at(ms)) is some(packet) {
      if refuses and packet.messages.any(message => message.id == 0) { continue }
      arrived.push(Range { first: packet.number, last: packet.number })
    }

    expect sender.stats().unanswered_since == at(if refuses { waited_ms } else { ms })
    _ = drain(edit sender)
    sender.on_ack(at(ms + 80), arrived, 0)
    expect sender.stats().unanswered_probes == 0 and sender.stats().waiting_messages > 0

    // A loss that this finds waits for the next tick. One that the timer finds is resent at once.
    if drain(edit sender).any(event => event.starts_with("lost")) { waited_ms += 20 }
  }

  expect waited_ms == if refuses { 40 } else { 0 }
}

test "an outdated message is unanswered until it's settled" {
  var sender = two_states_in_flight()
  expect sender.stats().unanswered_since == at(0)
  ack(edit sender, 90, 0, 0)
  expect sender.stats().unanswered_since == at(10)
}
