// How a newer message with the same key outdates an older one.

import ../../core/events { Message }
import ./helpers { ack, at, default_sender, drain, flush, queue_many, two_states_in_flight }

test "every object gets its turn, with its newest state" {
  var sender = default_sender()
  for round in 0..4 {
    if round > 0 { ack(edit sender, 80 * round, round - 1, round - 1) }
    for key in 0..100 { _ = sender.queue_on(1, u64(key), u64(key), 40, none) }

    // The last packet has keys 87 to 99 and 0 to 15, so its ids are 387 to 399 and 300 to 315.
    keys = List.filled_by(29, i => (29 * round + i) % 100)
    expect sender.next_packet(at(80 * round))?.messages
      == keys.map(key => Message { id: 100 * round + key, tag: u64(key), size: 40 })

    replaced = drain(edit sender).count(event => event.starts_with("replaced"))
    expect replaced == if round == 0 { 0 } else { 71 }
  }
}

test "a key belongs to its channel, and a refused call changes nothing" {
  var sender = default_sender()
  _ = sender.queue_on(0, 0, 0, 10, none)
  _ = sender.queue_on(1, 0, 0, 10, none)
  queue_many(edit sender, 2, 10)

  expect sender.queue_on(0, 0, 0, 1185, none) fails :too_large
  expect sender.queue_on(8, none, 0, 1185, none) fails :too_large
  expect sender.queue_on(8, none, 0, -1, none) fails :negative_size
  expect sender.queue_on(each(8, -1), none, 0, 10, none) fails :no_such_channel
  expect sender.set_weight(0, each(0, 17)) fails :bad_weight
  expect sender.set_weight(8, 0) fails :no_such_channel
  expect sender.channel_stats(8) fails :no_such_channel
  expect drain(edit sender).is_empty() and flush(edit sender, 0) == ["0: 0 1 2 3"]
}

test "a waiting message is replaced even if its expiry has passed unnoticed" {
  var sender = default_sender()
  _ = sender.queue_on(0, 7, 0, 100, -1)
  _ = sender.queue_on(0, 7, 0, 100, none)
  expect flush(edit sender, 0) == ["0: 1"] and drain(edit sender) == ["replaced 0"]
}

test "an update passes on its place in line only until its expiry is noticed" {
  var sender = default_sender()
  _ = sender.queue_on(0, 1, 0, 100, 10_000)
  _ = sender.queue_on(0, 2, 0, 100, none)
  if each(true, false) {
    sender.on_timer(at(10))
    expect drain(edit sender) == ["expired 0"]
    _ = sender.queue_on(0, 1, 0, 100, none)
    expect flush(edit sender, 10) == ["0: 1 2"] and drain(edit sender).is_empty()
  } else {
    _ = sender.queue_on(0, 1, 0, 100, none)
    expect flush(edit sender, 10) == ["0: 2 1"] and drain(edit sender) == ["replaced 0"]
  }
}

test "an outdated message in flight can still be acknowledged" {
  var sender = two_states_in_flight()
  ack(edit sender, 90, 0, 1)
  expect drain(edit sender) == ["acknowledged 0", "acknowledged 1"]
}

test "an outdated message is replaced when its packet is lost, and isn't sent again" {
  var sender = two_states_in_flight()
  ack(edit sender, 90, 1, 1)
  expect drain(edit sender) == ["acknowledged 1", "lost 0", "replaced 0"]
  expect flush(edit sender, 90).is_empty() and sender.next_timer() is none
  ack(edit sender, 100, 0, 0)
  expect drain(edit sender).is_empty()
}

test "an outdated message in flight can still expire" {
  var sender = two_states_in_flight(50_000)
  expect sender.next_timer() == at(50)
  sender.on_timer(at(50))
  expect drain(edit sender) == ["expired 0"]
}

test "an outdated message expires if one call finds both its expiry and its loss" {
  var sender = two_states_in_flight(90_000)
  ack(edit sender, 90, 1, 1)
  expect drain(edit sender) == ["acknowledged 1", "expired 0", "lost 0"]
}

test "a probe doesn't repeat an outdated message" {
  var sender = two_states_in_flight()
  expect sender.next_timer() == at(1034)
  sender.on_timer(at(1034))
  expect flush(edit sender, 1034) == ["2: 1"]
}

test "a message stays outdated when the newer one expires" {
  var sender = default_sender()
  _ = sender.queue_on(0, 7, 0, 100, none)
  _ = flush(edit sender, 0)
  _ = sender.queue_on(0, 7, 0, 100, 5000)
  sender.on_timer(at(10))
  expect flush(edit sender, 10).is_empty() and drain(edit sender) == ["expired 1"]

  expect sender.next_timer() == at(1024)
  sender.on_timer(at(1024))
  expect flush(edit sender, 1024) == ["1:"]
  ack(edit sender, 1104, 1, 1)
  expect drain(edit sender) == ["lost 0", "replaced 0"]
}
