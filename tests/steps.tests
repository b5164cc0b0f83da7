// Makes calls in any order, as a careless server and a hostile peer might.

import random
import ../core/flight { Range }
import ../datagram { Settings }
import ./audit { Audit }

type MessageSize = Int where 0 <= it <= 90

// A packet, counted back from the newest. One that's too far either way was never sent.
type Back = Int where -1 <= it <= 12
type Millis = Int where -20 <= it <= 200

type Step =
  | queue(MessageSize, Millis?)
  | send
  | flush
  | ack(List<(Back, Back)>, u64)
  | wait(Millis)
  | tick
  | wait_for_timer

const settings = Settings { max_packet_size: 100, header_size: 10, initial_round_trip: 50ms }

fn run(steps: [Step]) {
  var audit = Audit.new(settings), now = Moment.epoch()
  for step in steps {
    match step {
      :queue(size, lifetime) => audit.queue(size, lifetime.map(ms => now + ms * 1ms))
      :send => _ = audit.next_packet(now)
      :flush => while audit.next_packet(now) is not none {}
      :ack(pairs, delay) => {
        newest = audit.packets.size - 1
        audit.on_ack(
          now,
          pairs.map(((a, b)) => Range { first: newest - a, last: newest - b }),
          delay,
        )
      }
      :wait(ms) => now += ms * 1ms
      :tick => audit.on_timer(now)
      :wait_for_timer => {
        now = audit.sender.next_timer() else now
        audit.on_timer(now)
      }
    }
  }

  finish(edit audit)
}

// Whatever has happened, a peer that answers each packet from now on settles every message.
fn finish(edit audit: Audit) {
  for _ in 0..1000 {
    now = audit.sender.next_timer() else break
    audit.on_timer(now)
    while audit.next_packet(now) is some(packet) {
      audit.on_ack(now, [Range { first: packet.number, last: packet.number }], 0)
    }
  }

  expect audit.sender.next_timer() is none
  expect audit.messages.all(
    message => message.fate == :acknowledged or message.expires_at is not none
  )
}

test "any calls keep the rules" (steps: List<Step>) { run(steps) }

test "a silence that runs the clock to its end leaves nothing stuck" {
  var steps: List<Step> = [:queue(0, none), :send]
  for _ in 0..each(40..46) { steps.extend([:wait_for_timer, :send]) }
  run(steps)
}

// Generated lists are mostly too short to fill the window, or to lose a message twice.
test "long runs of calls keep the rules" (seed: u64) {
  var rng = random.new(seed), steps = List<Step>()
  for _ in 0..300 {
    back = rng.below(10)
    steps.push(match rng.below(16) {
      0..=3 => :queue(rng.below(91), none)
      4..=5 => :queue(rng.below(91), rng.below(200))
      6..=7 => :send
      8..=9 => :flush
      10..=11 => :ack([(back + rng.below(3), back)], u64(rng.below(30_000)))
      12..=13 => :wait(rng.below(50) - 5)
      14 => :tick
      else => :wait_for_timer
    })
  }

  run(steps)
}
