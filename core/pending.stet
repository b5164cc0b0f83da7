// All that the sender knows of one message, from when it's queued until it's settled.

import ./events { Message }
import ./flight { Flight, Range, Sent }
import ./lines { Lines, Spot, Waiter }
import ./shares { Channel }
import ./stopwatch { Stopwatch }

pub data Pending {
  message: Message,
  expires_at: Moment?,
  // Where it stands in its channel's line, whenever it's waiting. The lowest goes first.
  place: Int,
  key: u64?,
  channel: Channel,
  // Whether it was withdrawn, or a later message has had the same channel and key.
  is_outdated: Bool = false,
  // The packets that have carried it, oldest first.
  packets: List<Int> = [],
  // It runs while the last of those is in flight.
  stopwatch: Stopwatch = :stopped(0s),
}

pub fn Pending.spot(self) -> Spot { Spot { channel: @channel, place: @place } }
pub fn Pending.waiter(self) -> Waiter { Waiter { id: @message.id, size: @message.size } }

// Whether every message in its channel's line stands behind it.
pub spec fn Pending.is_ahead_of(self, lines: Lines) -> Bool {
  every spot: Spot {
    spot.channel != @channel or spot.place > @place or not lines.has(spot)
  }
}

pub spec fn Pending.has_expired(self, now: Moment) -> Bool {
  @expires_at is some(time) and time <= now
}

pub spec fn Pending.may_be_sent(self, now: Moment) -> Bool {
  not @is_outdated and not @has_expired(now)
}

// Whether a message with this channel and key outdates this one.
pub spec fn Pending.is_named(self, channel: Int, key: u64?) -> Bool {
  key is not none and @key == key and @channel == channel
}

pub spec fn Pending.was_in(self, range: Range) -> Bool {
  any packet in @packets { range.has(packet) }
}

pub spec fn Pending.was_in_any(self, ranges: [Range]) -> Bool {
  any range in ranges { @was_in(range) }
}

// Whether one of these is the last packet that carried it.
pub spec fn Pending.was_last_in(self, packets: [Sent]) -> Bool {
  any packet in packets { @packets.last() == packet.number }
}

// Whether this is `before`, with the packet added to its record just if it's one of those messages.
pub spec fn Pending.follows(
  self,
  before: Pending,
  packet: Int,
  time: Moment,
  messages: [Message],
) -> Bool {
  is_carried = any message in messages { message.id == @message.id }
  @message == before.message
    and @expires_at == before.expires_at
    and @channel == before.channel
    and @place == before.place
    and @key == before.key
    and @is_outdated == before.is_outdated
    and @packets == if is_carried { before.packets + [packet] } else { before.packets }
    and @stopwatch
      == if is_carried { :running(before.stopwatch.since(time)) } else { before.stopwatch }
}

// Whether its stopwatch runs just if its last packet is in flight, and shows a time that the clock
// has had room for. On its first trip, it agrees with that packet.
pub spec fn Pending.is_timed_by(self, flight: Flight, now: Moment) -> Bool {
  last = if @packets.last() is some(number) { flight.packets.get(number) } else { none }
  (@packets.last() else -1) < flight.next_number and match @stopwatch {
    :running(since) =>
      last is some(packet) and since <= now and (@packets.size > 1 or since == packet.time)
    :stopped(elapsed) => last is none
      and 0 <= elapsed.micros() <= now.micros() + (1 << 59)
      and (@packets.size > 0 or elapsed == 0s)
  }
}

// This message, with its stopwatch stopped at this time.
pub spec fn Pending.stopped_at(self, now: Moment) -> Pending {
  Pending { ..self, stopwatch: :stopped(@stopwatch.elapsed(now)) }
}

// Whether this is `before`, apart from a stopwatch that may have stopped.
pub spec fn Pending.is_kept(self, before: Pending?, now: Moment) -> Bool {
  before is some(entry) and (self == entry or self == entry.stopped_at(now))
}
