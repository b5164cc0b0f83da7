// Makes calls in any order, as a careless server and a hostile peer might.

import random
import ../core/flight { Range }
import ../datagram { Settings }
import ./audit { Audit }

type MessageSize = Int where 0 <= it <= 90

// A packet or a message, counted back from the newest. One that's too far either way doesn't exist.
type Back = Int where -1 <= it <= 12
type Millis = Int where -20 <= it <= 200
type Seconds = Int where 1 <= it <= 30

// Each goes one past what's allowed, at either end.
type AnyChannel = Int where -1 <= it <= 8
type AnyWeight = Int where 0 <= it <= 17

// It starts at the header's size, which is refused, and goes past half of the first window.
type AnyPacketSize = Int where 10 <= it <= 600

type FewKeys = u64 where it <= 5

type Step =
  | queue(MessageSize, Millis?)
  | queue_on(AnyChannel, FewKeys?, MessageSize, Millis?)
  | withdraw(Back)
  | set_weight(AnyChannel, AnyWeight)
  | set_max_packet_size(AnyPacketSize)
  | send
  | flush
  | ack(List<(Back, Back)>, u64)
  | wait(Millis)
  | stall(Seconds)
  | tick
  | wait_for_timer

type Burst = Int where 1 <= it <= 10
type AckDelay = Int where 0 <= it <= 40
type ProbeWait = Int where 1 <= it <= 2000
type Exponent = Int where 0 <= it <= 60

// What differs from one server to the next.
data Server {
  max_burst: Burst = 10,
  max_ack_delay_ms: AckDelay = 25,
  // With none, the limit is as long as a setting can be.
  max_probe_wait_ms: ProbeWait? = none,
  start_ms: i32 = 0,
  // The first guess at the round trip is two to this power, in microseconds, or else 50 ms.
  guess_exponent: Exponent? = none,
}

fn run(steps: [Step], server: Server = Server {}) {
  settings = Settings {
    max_packet_size: 100,
    header_size: 10,
    initial_round_trip: server.guess_exponent.map(power => 1 << power) else 50_000,
    max_ack_delay: server.max_ack_delay_ms * 1000,
    max_burst: server.max_burst,
    max_probe_wait: server.max_probe_wait_ms.map(ms => ms * 1000) else (1 << 60),
  }

  var now = Moment.from_ms(server.start_ms)
  var audit = Audit.new(settings, now)
  for step in steps {
    match step {
      :queue(size, lifetime) => audit.queue(size, lifetime.map(ms => now + ms * 1ms))
      :queue_on(channel, key, size, lifetime) =>
        audit.queue(size, lifetime.map(ms => now + ms * 1ms), channel, key)
      :withdraw(back) => audit.withdraw(audit.messages.size - 1 - back)
      :set_weight(channel, weight) => audit.set_weight(channel, weight)
      :set_max_packet_size(size) => audit.set_max_packet_size(size)
      :send => _ = audit.next_packet(now)
      :flush => while audit.next_packet(now) is not none {}
      :ack(pairs, delay) => {
        newest = audit.packets.size - 1
        audit.on_ack(
          now,
          pairs.map(((a, b)) => Range { first: newest - a, last: newest - b }),
          delay,
        )
      }
      :wait(ms) => now += ms * 1ms
      :stall(seconds) => now += seconds * 1s
      :tick => audit.on_timer(now)
      :wait_for_timer => {
        now = audit.sender.next_timer() else now
        audit.on_timer(now)
      }
    }

    audit.check_no_freeze()
  }

  audit.check_pending()
  finish(edit audit)
}

// Whatever has happened, a peer that answers each packet from now on settles every message.
fn finish(edit audit: Audit) {
  for _ in 0..1000 {
    now = audit.sender.next_timer() else break
    audit.on_timer(now)
    while audit.next_packet(now) is some(packet) {
      audit.on_ack(now, [Range { first: packet.number, last: packet.number }], 0)
    }
  }

  expect audit.sender.next_timer() is none
  expect audit.messages.all(
    message => message.fate == :acknowledged
      or message.expires_at is not none
      or message.is_outdated
  )
}

test "any calls keep the rules" (steps: List<Step>, server: Server) { run(steps, server) }

test "a silence that runs the clock to its end leaves nothing stuck" {
  var steps: List<Step> = [:queue(0, none), :send]
  for _ in 0..each(40..46) { steps.extend([:wait_for_timer, :send]) }
  run(steps)
}

test "a stall doesn't leave the sender waiting long, for a loss or for the pacing" {
  var steps: List<Step> = [:queue(90, none), :flush, :stall(30), :tick, :flush, :ack([(1, 1)], 0)]
  steps.extend([:queue(90, none), :queue(90, none), :flush, :ack([(2, 0)], 0)])
  run(steps, Server { max_burst: 1, max_probe_wait_ms: 1 })
}

// Generated lists are mostly too short to fill the window, or to lose a message twice.
test "long runs of calls keep the rules" (seed: u64, server: Server) {
  var rng = random.new(seed), steps = List<Step>()
  for _ in 0..300 {
    back = rng.below(10)
    steps.push(match rng.below(16) {
      0..=3 => :queue(rng.below(91), none)
      4..=5 => :queue(rng.below(91), rng.below(200))
      6..=7 => :send
      8..=9 => :flush
      10..=11 => :ack([(back + rng.below(3), back)], u64(rng.below(30_000)))
      12..=13 => :wait(rng.below(50) - 5)
      14 => :tick
      else => :wait_for_timer
    })
  }

  run(steps, server)
}

// The runs above lose so much that the window stays small. Here the peer names most of the last
// packets, and the clock often steps back.
test "long runs with few losses keep the rules" (seed: u64, server: Server) {
  var rng = random.new(seed), steps = List<Step>()
  for _ in 0..60 {
    for _ in 0..rng.below(12) { steps.push(:queue(rng.below(91), none)) }
    steps.extend([:wait(rng.below(20) - 10), :flush, :wait(rng.below(40)), :flush])
    steps.push(:ack([(if rng.below(8) == 0 { 2 } else { 12 }, rng.below(3))], 0))
    steps.extend([:wait(rng.below(20) - 10), :tick])
  }

  run(steps, server)
}

// The messages are small, so that a packet has several and debts often tie.
test "long runs with channels and keys keep the rules" (seed: u64, server: Server) {
  var rng = random.new(seed), steps = List<Step>()
  keyed = rng.below(5)
  (channels, largest) = (1 + rng.below(8), if rng.below(2) == 0 { 6 } else { 90 })
  for _ in 0..300 {
    (back, channel, size) = (rng.below(6), rng.below(channels), rng.below(largest + 1))
    key: FewKeys? = if rng.below(4) < keyed { u64(rng.below(6)) } else { none }
    steps.push(match rng.below(20) {
      0..=7 => :queue_on(channel, key, size, none)
      8..=10 => :queue_on(channel, key, size, rng.below(200) - 10)
      11 => :set_weight(channel, rng.below(18))
      12..=13 => :send
      14 => :flush
      15..=16 => :ack([(back + rng.below(3), back)], 0)
      17 => :wait(rng.below(50) - 5)
      else => :wait_for_timer
    })
  }

  run(steps, server)
}

// Most messages are small, so that a smaller size is often accepted, and a probe is often cut
// short.
test "long runs with changes of packet size keep the rules" (seed: u64, server: Server) {
  var rng = random.new(seed), steps = List<Step>()
  for _ in 0..300 {
    (back, channel) = (rng.below(4), rng.below(3))
    size = rng.below(if rng.below(10) == 0 { 91 } else { 16 })
    key: FewKeys? = if rng.below(2) == 0 { u64(rng.below(3)) } else { none }
    steps.push(match rng.below(20) {
      0..=5 => :queue_on(channel, key, size, none)
      6..=8 => :queue_on(channel, key, size, rng.below(200) - 20)
      9..=11 => :set_max_packet_size(10 + rng.below([30, 30, 100, 591][rng.below(4)]))
      12 => :send
      13..=14 => :flush
      15..=16 => :ack([(back + rng.below(6), back)], 0)
      17 => :wait(rng.below(50) - 5)
      else => :wait_for_timer
    })
  }

  run(steps, server)
}

// A late answer stretches the probe timeout and the pacing, and often leaves a packet overtaken.
test "long runs with stalls keep the rules" (seed: u64, server: Server) {
  var rng = random.new(seed), steps = List<Step>()
  for _ in 0..200 {
    back = rng.below(6)
    steps.push(match rng.below(16) {
      0..=3 => :queue(rng.below(91), none)
      4 => :queue(rng.below(91), rng.below(200))
      5..=8 => :flush
      9..=10 => :ack([(back + rng.below(3), back)], u64(rng.below(30_000_000)))
      11 => :wait(rng.below(50))
      12 => :stall(1 + rng.below(30))
      else => :wait_for_timer
    })
  }

  run(steps, server)
}

test "long runs with withdrawals keep the rules" (seed: u64, server: Server) {
  var rng = random.new(seed), steps = List<Step>()
  for _ in 0..200 {
    (back, channel, size) = (rng.below(4), rng.below(2), rng.below(50))
    key: FewKeys? = if rng.below(2) == 0 { u64(rng.below(3)) } else { none }
    steps.push(match rng.below(20) {
      0..=4 => :queue_on(channel, key, size, none)
      5..=6 => :queue_on(channel, key, size, rng.below(200) - 20)
      7..=10 => :withdraw(rng.below(8) - 1)
      11 => :set_max_packet_size(30 + rng.below(70))
      12 => :send
      13..=14 => :flush
      15..=16 => :ack([(back + rng.below(2), back)], 0)
      17 => :wait(rng.below(50) - 5)
      else => :wait_for_timer
    })
  }

  run(steps, server)
}
