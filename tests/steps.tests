// Makes calls in any order, as a careless server and a hostile peer might.

import random
import ../core/flight { Range }
import ../datagram { Settings }
import ./audit { Audit }

type MessageSize = Int where 0 <= it <= 90

// A packet or a message, counted back from the newest. One that's too far either way doesn't exist.
type Back = Int where -1 <= it <= 12
type Millis = Int where -20 <= it <= 200
type Seconds = Int where 1 <= it <= 30

// Each goes one past what's allowed, at either end.
type AnyChannel = Int where -1 <= it <= 8
type AnyWeight = Int where 0 <= it <= 17

// It starts at the header's size, which is refused, and goes past half of the first window.
type AnyPacketSize = Int where 10 <= it <= 600

type FewKeys = u64 where it <= 5

type Step =
  | queue(MessageSize, Millis?)
  | queue_on(AnyChannel, FewKeys?, MessageSize, Millis?)
  | withdraw(Back)
  | set_weight(AnyChannel, AnyWeight)
  | set_max_packet_size(AnyPacketSize)
  | send
  | flush
  | ack(List<(Back, Back)>, u64)
  | wait(Millis)
  | stall(Seconds)
  | tick
  | wait_for_timer

type Burst = Int where 1 <= it <= 10
type AckDelay = Int where 0 <= it <= 40
type ProbeWait = Int where 1 <= it <= 2000
type Exponent = Int where 0 <= it <= 60

// What differs from one server to the next.
data Server {
  max_burst: Burst = 10,
  max_ack_delay_ms: AckDelay = 25,
  // With none, the limit is as long as a setting can be.
  max_probe_wait_ms: ProbeWait? = none,
  start_ms: i32 = 0,
  // The first guess at the round trip is two to this power, in microseconds, or else 50 ms.
  guess_exponent: Exponent? = none,
}

fn run(steps: [Step], server: Server = Server {}) {
  settings = Settings {
    max_packet_size: 100,
    header_size: 10,
    initial_round_trip: server.guess_exponent.map(power => 1 << power) else 50_000,
    max_ack_delay: server.max_ack_delay_ms * 1000,
    max_burst: server.max_burst,
    max_probe_wait: server.max_probe_wait_ms.map(ms => ms * 1000) else (1 << 60),
  }

  var now = Moment.from_ms(server.start_ms)
  var audit = Audit.new(settings, now)
  for step in steps {
    match step {
      :queue(size, lifetime) => audit.queue(size, lifetime.map(ms => now + ms * 1ms))
      :queue_on(channel, key, size, lifetime) =>
        audit.queue(size, lifetime.map(ms => now + ms * 1ms), channel, key)
      :withdraw(back) => audit.withdraw(audit.messages.size - 1 - back)
      :set_weight(channel, weight) => audit.set_weight(channel, weight)
      :set_max_packet_size(size) => audit.set_max_packet_size(size)
      :send => _ = audit.next_packet(now)
      :flush => while audit.next_packet(now) is not none {}
      :ack(pairs, delay) => {
        newest = audit.packets.size - 1
        audit.on_ack(
          now,
          pairs.map(((a, b)) => Range { first: newest - a, last: newest - b }),
          delay,
        )
      }
      :wait(ms) => now += ms * 1ms
      :stall(seconds) => now += seconds * 1s
      :tick => audit.on_timer(now)
      :wait_for_timer => {
        now = audit.sender.next_timer() else now
        audit.on_timer(now)
      }
    }

    audit.check_no_freeze()
  }

  audit.check_pending()
  finish(edit audit)
}

// Whatever has happened, a peer that answers each packet from now on settles every message.
fn finish(edit audit: Audit) {
  for _ in 0..1000 {
    now = audit.sender.next_timer() else break
    audit.on_timer(now)
    while audit.next_packet(now) is some(packet) {
      audit.on_ack(now, [Range { first: packet.number, last: packet.number }], 0)
    }
  }

  expect audit.sender.next_timer() is none
  expect audit.messages.all(
    message => message.fate == :acknowledged
      or message.expires_at is not none
      or message.is_outdated
  )
}

test "any calls keep the rules" (steps: List<Step>, server: Server) { run(steps, server) }

test "a silence that runs the clock to its end leaves nothing stuck" {
  var steps: List<Step> = [:queue(0, none), :send]
  for _ in 0..each(40..46) { steps.extend([:wait_for_timer, :send]) }
  run(steps)
}

test "a stall doesn't leave the sender waiting long, for a loss or for the pacing" {
  var steps: List<Step> = [:queue(90, none), :flush, :stall(30), :tick, :flush, :ack([(1, 1)], 0)]
  steps.extend([:queue(90, none), :queue(90, none), :flush, :ack([(2, 0)], 0)])
  run(steps, Server { max_burst: 1, max_probe_wait_ms: 1 })
}

type Call =
  | queue
  | queue_expiring
  | withdraw
  | set_weight
  | set_max_packet_size
  | send
  | flush
  | ack
  | wait
  | stall
  | tick
  | wait_for_timer

// How a long run draws its calls. A pair is a range that leaves out its end, and one of a list's
// ranges is chosen for each draw.
data Mix {
  length: Int,
  // Each call, and how often it comes beside the others.
  odds: List<(Call, Int)>,
  channels: Int = 1,
  // How many messages in four have a key, and how many keys there are.
  keyed: Int = 0,
  keys: Int = 3,
  message_sizes: List<(Int, Int)> = [(0, 91)],
  lifetimes_ms: (Int, Int) = (0, 200),
  packet_sizes: List<(Int, Int)> = [],
  // An acknowledgment ends at one of this many of the newest packets, and names up to so many.
  ack_reach: Int,
  ack_width: Int = 3,
  ack_delays: (Int, Int) = (0, 1),
  waits_ms: (Int, Int) = (-5, 45),
}

// Generated lists are mostly too short to fill the window, or to lose a message twice.
fn Mix.steps(self, edit rng: random.Rng) -> List<Step> {
  calls = @odds.flat_map(((call, count)) => List.filled(count, call))
  List.filled_by(@length, _ => @step(calls[rng.below(calls.size)], edit rng))
}

fn Mix.step(self, call: Call, edit rng: random.Rng) -> Step {
  match call {
    :queue | :queue_expiring => {
      key: FewKeys? = if rng.below(4) < @keyed { u64(rng.below(@keys)) } else { none }
      lifetime: Millis? = if call == :queue { none } else { draw(edit rng, [@lifetimes_ms]) }
      size = draw(edit rng, @message_sizes)
      :queue_on(rng.below(@channels), key, size, lifetime)
    }
    :withdraw => :withdraw(rng.below(8) - 1)
    :set_weight => :set_weight(rng.below(@channels), rng.below(18))
    :set_max_packet_size => :set_max_packet_size(draw(edit rng, @packet_sizes))
    :send => :send
    :flush => :flush
    :ack => {
      last = rng.below(@ack_reach)
      first = last + rng.below(@ack_width)
      :ack([(first, last)], u64(draw(edit rng, [@ack_delays])))
    }
    :wait => :wait(draw(edit rng, [@waits_ms]))
    :stall => :stall(1 + rng.below(30))
    :tick => :tick
    :wait_for_timer => :wait_for_timer
  }
}

fn draw(edit rng: random.Rng, ranges: [(Int, Int)]) -> Int {
  (start, end) = ranges[rng.below(ranges.size)]
  start + rng.below(end - start)
}

test "long runs of calls keep the rules" (seed: u64, server: Server) {
  mix = Mix {
    length: 300,
    odds: [
      (:queue, 4),
      (:queue_expiring, 2),
      (:send, 2),
      (:flush, 2),
      (:ack, 2),
      (:wait, 2),
      (:tick, 1),
      (:wait_for_timer, 1),
    ],
    ack_reach: 10,
    ack_delays: (0, 30_000),
  }

  var rng = random.new(seed)
  run(mix.steps(edit rng), server)
}

// The messages are small, so that a packet has several and debts often tie.
test "long runs with channels and keys keep the rules" (seed: u64, server: Server) {
  var rng = random.new(seed)
  mix = Mix {
    length: 300,
    odds: [
      (:queue, 8),
      (:queue_expiring, 3),
      (:set_weight, 1),
      (:send, 2),
      (:flush, 1),
      (:ack, 2),
      (:wait, 1),
      (:wait_for_timer, 2),
    ],
    channels: 1 + rng.below(8),
    keyed: rng.below(5),
    keys: 6,
    message_sizes: [(0, if rng.below(2) == 0 { 7 } else { 91 })],
    lifetimes_ms: (-10, 190),
    ack_reach: 6,
  }

  run(mix.steps(edit rng), server)
}

// Most messages are small, so that a smaller size is often accepted, and a probe is often cut
// short.
test "long runs with changes of packet size keep the rules" (seed: u64, server: Server) {
  mix = Mix {
    length: 300,
    odds: [
      (:queue, 6),
      (:queue_expiring, 3),
      (:set_max_packet_size, 3),
      (:send, 1),
      (:flush, 2),
      (:ack, 2),
      (:wait, 1),
      (:wait_for_timer, 2),
    ],
    channels: 3,
    keyed: 2,
    message_sizes: List.filled(9, (0, 16)) + [(0, 91)],
    lifetimes_ms: (-20, 180),
    packet_sizes: [(10, 40), (10, 40), (10, 110), (10, 601)],
    ack_reach: 4,
    ack_width: 6,
  }

  var rng = random.new(seed)
  run(mix.steps(edit rng), server)
}

// A late answer stretches the probe timeout and the pacing, and often leaves a packet overtaken.
test "long runs with stalls keep the rules" (seed: u64, server: Server) {
  mix = Mix {
    length: 200,
    odds: [
      (:queue, 4),
      (:queue_expiring, 1),
      (:flush, 4),
      (:ack, 2),
      (:wait, 1),
      (:stall, 1),
      (:wait_for_timer, 3),
    ],
    ack_reach: 6,
    ack_delays: (0, 30_000_000),
    waits_ms: (0, 50),
  }

  var rng = random.new(seed)
  run(mix.steps(edit rng), server)
}

test "long runs with withdrawals keep the rules" (seed: u64, server: Server) {
  mix = Mix {
    length: 200,
    odds: [
      (:queue, 5),
      (:queue_expiring, 2),
      (:withdraw, 4),
      (:set_max_packet_size, 1),
      (:send, 1),
      (:flush, 2),
      (:ack, 2),
      (:wait, 1),
      (:wait_for_timer, 2),
    ],
    channels: 2,
    keyed: 2,
    message_sizes: [(0, 50)],
    lifetimes_ms: (-20, 180),
    packet_sizes: [(30, 100)],
    ack_reach: 4,
    ack_width: 2,
  }

  var rng = random.new(seed)
  run(mix.steps(edit rng), server)
}

// The runs above lose so much that the window stays small. Here the peer names most of the last
// packets, and the clock often steps back.
test "long runs with few losses keep the rules" (seed: u64, server: Server) {
  var rng = random.new(seed), steps = List<Step>()
  for _ in 0..60 {
    for _ in 0..rng.below(12) { steps.push(:queue(rng.below(91), none)) }
    steps.extend([:wait(rng.below(20) - 10), :flush, :wait(rng.below(40)), :flush])
    steps.push(:ack([(if rng.below(8) == 0 { 2 } else { 12 }, rng.below(3))], 0))
    steps.extend([:wait(rng.below(20) - 10), :tick])
  }

  run(steps, server)
}
