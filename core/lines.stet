// Keeps the messages that are waiting to be sent, in a line for each channel.

import arrays
import sorted
import ./flight { PacketSize, add_bytes }
import ./shares { Channel, channel_count }

// Where a message stands: its channel, and its place in that line. The lowest place goes first.
pub data Spot { channel: Channel, place: Int }

// A message in line.
pub data Waiter { id: Int, size: PacketSize }

// Its messages by place, and their total size.
type Line { waiters: sorted.SortedMap<Int, Waiter>, bytes: Int = 0 }
  claim @waiters.is_valid()
  claim @bytes == @waiters.entries().sum(entry => entry.value.size)

pub type Lines { lines: [Line; channel_count] }

pub fn Lines.new() -> Lines {
  Lines { lines: arrays.map([0; channel_count], _ => Line { waiters: sorted.SortedMap.new() }) }
}

pub fn Lines.counts(self) -> [Int; channel_count] { arrays.map(@lines, line => line.waiters.size) }
pub fn Lines.bytes(self, channel: Channel) -> Int { @lines[channel].bytes }
pub fn Lines.size(self) -> Int { @counts().sum() }
pub fn Lines.is_empty(self) -> Bool { @lines.all(line => line.waiters.is_empty()) }

pub fn Lines.at(self, spot: Spot) -> Waiter? { @lines[spot.channel].waiters.get(spot.place) }
pub fn Lines.has(self, spot: Spot) -> Bool { @at(spot) is not none }

// The id of the first message in this channel's line.
pub fn Lines.first(self, channel: Channel) -> Int? { @lines[channel].waiters.first()?.value.id }

// Puts a message in line, unless it's there already.
pub fn Lines.join(edit self, spot: Spot, waiter: Waiter) {
  edit line = @lines[spot.channel]
  if line.waiters.put(spot.place, waiter) is none {
    line.bytes = add_bytes(line.bytes, waiter.size)
  }
}

// Takes a message out of line, if it's there.
pub fn Lines.leave(edit self, spot: Spot) {
  edit line = @lines[spot.channel]
  if line.waiters.remove(spot.place) is some(waiter) { line.bytes -= waiter.size }
}

// Takes the first message out of this channel's line, with no search.
pub fn Lines.remove_first(edit self, channel: Channel) {
  edit line = @lines[channel]
  if line.waiters.pop_first() is some(entry) { line.bytes -= entry.value.size }
}
