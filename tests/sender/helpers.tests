// What the examples in this folder share. Their times are in milliseconds.

import ../../core/events { describe }
import ../../core/flight { Range }
import ../../datagram { Packet, Sender, Settings }

// These make for round numbers. A message of `full` bytes fills one of these packets.
pub const small_packets = Settings {
  max_packet_size: 1000,
  header_size: 10,
  initial_round_trip: 100_000,
}

pub const full = 990

pub fn at(ms: Int) -> Moment { Moment.from_ms(ms) }

pub fn default_sender() -> Sender { Sender.new(Settings {}, at(0)) }
pub fn small_sender() -> Sender { Sender.new(small_packets, at(0)) }

// Its first packet was acknowledged at 80 ms, so by default a probe timeout is 265 ms.
pub fn after_round_trip(settings: Settings = Settings {}) -> Sender {
  var sender = Sender.new(settings, at(0))
  _ = sender.queue(0, 100, none)
  _ = flush(edit sender, 0)
  ack(edit sender, 80, 0, 0)
  sender
}

// It sent message 0 at 0 ms and message 1 at 10 ms, each in its own packet, and both with key 7.
pub fn two_states_in_flight(first_expires_at: Int? = none) -> Sender {
  var sender = default_sender()
  _ = sender.queue_on(0, 7, 0, 100, first_expires_at)
  expect flush(edit sender, 0) == ["0: 0"]
  _ = sender.queue_on(0, 7, 0, 100, none)
  expect flush(edit sender, 10) == ["1: 1"]
  expect drain(edit sender).is_empty() and sender.stats().pending_messages == 2
  sender
}

// Queues messages that have no key or expiry.
pub fn queue_many(edit sender: Sender, count: Int, size: Int, channel: Int = 0) {
  for _ in 0..count { _ = sender.queue_on(channel, none, 0, size, none) }
}

// Sends all that may go.
pub fn send_all(edit sender: Sender, now: Moment) -> List<Packet> {
  var sent = List<Packet>()
  while sender.next_packet(now) is some(packet) { sent.push(packet) }
  sent
}

// Returns a packet as in "7: 2 3", where packet 7 has messages 2 and 3.
pub fn contents(packet: Packet) -> Text {
  "{packet.number}:" + packet.messages.map(message => " {message.id}").join("")
}

// Sends all that may go, and returns each packet's contents.
pub fn flush(edit sender: Sender, ms: Int) -> List<Text> {
  send_all(edit sender, at(ms)).map(contents)
}

pub fn ack(edit sender: Sender, ms: Int, first: Int, last: Int, delay_micros: u64 = 0) {
  sender.on_ack(at(ms), [Range { first, last }], delay_micros)
}

// Follows the timer up to this time, and returns each packet with when it went.
pub fn follow(edit sender: Sender, until_ms: Int) -> List<(Moment, Packet)> {
  var sent = List<(Moment, Packet)>()
  while sender.next_timer() is some(time) and time <= at(until_ms) {
    sender.on_timer(time)
    for packet in take send_all(edit sender, time) { sent.push((time, packet)) }
  }

  sent
}

// Expects the timer to go off at just these times, and to bring one probe at each.
pub fn expect_probes(edit sender: Sender, times_ms: [Int]) {
  for ms in times_ms {
    expect sender.next_timer() == at(ms)
    expect follow(edit sender, ms).map(((_, packet)) => packet.is_probe) == [true]
  }
}

// Reads every event.
pub fn drain(edit sender: Sender) -> List<Text> {
  var seen = List<Text>()
  while sender.next_event() is some(event) { seen.push(describe(event)) }
  seen
}
