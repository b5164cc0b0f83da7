// Keeps the messages that are waiting to be sent, in a line for each channel.

import sorted
import ./flight { PacketSize, add_bytes }
import ./shares { Channel, channel_count }

// Where a message stands: its channel, and its place in that line. The lowest place goes first.
pub data Spot { channel: Channel, place: Int }

// A message in line.
pub data Waiter { id: Int, size: PacketSize }

// Its messages by place, and their total size.
type Line { waiters: sorted.SortedMap<Int, Waiter>, bytes: Int = 0 }
  claim @waiters.is_valid()
  claim @bytes == @waiters.entries().sum(entry => entry.value.size)

pub type Lines { lines: [Line; channel_count] }

// Whether a message is waiting at this spot, with none ahead of it in its line.
pub spec fn Lines.is_first(self, spot: Spot) -> Bool {
  @has(spot) and every other: Spot {
    other.channel != spot.channel or other.place >= spot.place or not @has(other)
  }
}

pub spec fn Lines.is_waiting_on(self, channel: Channel) -> Bool { @lines[channel].waiters.size > 0 }

// Whether just the message at this spot has left.
pub spec fn Lines.has_left(self, before: Lines, spot: Spot) -> Bool {
  @size() < before.size()
    and (every other: Spot {
      @at(other) == if other == spot { none } else { before.at(other) }
    })
    and every channel: Channel { before.is_waiting_on(channel) or not @is_waiting_on(channel) }
}

pub fn Lines.new() -> Lines {
  claim every spot: Spot { not result.has(spot) }

  Lines { lines: [Line { waiters: sorted.SortedMap.new() }; channel_count] }
}

pub fn Lines.counts(self) -> [Int; channel_count] {
  claim every channel: Channel { result[channel] == @lines[channel].waiters.size }

  var counts = [0; channel_count]
  for channel, line in @lines { counts[channel] = line.waiters.size }
  counts
}

pub fn Lines.bytes(self, channel: Channel) -> Int { @lines[channel].bytes }
pub fn Lines.size(self) -> Int { @lines.sum(line => line.waiters.size) }

pub fn Lines.is_empty(self) -> Bool {
  claim every spot: Spot { not (result and @has(spot)) }
  claim result == every channel: Channel { not @is_waiting_on(channel) }

  @lines.all(line => line.waiters.is_empty())
}

pub fn Lines.at(self, spot: Spot) -> Waiter? { @lines[spot.channel].waiters.get(spot.place) }
pub fn Lines.has(self, spot: Spot) -> Bool { @at(spot) is not none }

// The first message in this channel's line.
pub fn Lines.first(self, channel: Channel) -> Waiter? {
  claim (result is not none) == @is_waiting_on(channel)
  claim if result is some(waiter) {
    any spot: Spot {
      spot.channel == channel and @is_first(spot) and @at(spot) == waiter
    }
  }

  entry = try @lines[channel].waiters.first()
  prove @is_first(Spot { channel, place: entry.key })
  entry.value
}

// Puts a message in line at this spot, where it may be already.
pub fn Lines.join(edit self, spot: Spot, waiter: Waiter) {
  proved require @at(spot) is none or @at(spot) == waiter

  claim every other: Spot {
    @at(other) == if other == spot { waiter } else { (old self).at(other) }
  }

  edit line = @lines[spot.channel]
  if line.waiters.put(spot.place, waiter) is none {
    line.bytes = add_bytes(line.bytes, waiter.size)
  }
}

// Takes a message out of line, if it's there.
pub fn Lines.leave(edit self, spot: Spot) {
  claim every other: Spot {
    @at(other) == if other == spot { none } else { (old self).at(other) }
  }

  edit line = @lines[spot.channel]
  if line.waiters.remove(spot.place) is some(waiter) { line.bytes -= waiter.size }
}

// Does what `leave` does, for a message that's first in its line, and so needs no search.
pub fn Lines.leave_first(edit self, spot: Spot) {
  proved require @is_first(spot)

  claim @has_left(old self, spot)

  edit line = @lines[spot.channel]
  entry = line.waiters.pop_first() else never
  prove (old self).has(Spot { channel: spot.channel, place: entry.key })
  line.bytes -= entry.value.size
}
