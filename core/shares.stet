// Decides which channel sends next, so that those with messages waiting share the link by weight.

import ./flight { PacketSize }

pub const channel_count = 8

// A byte keeps the record of each pending message small, which shows in the time that one takes.
pub type Channel = u8 where it < channel_count
pub type Weight = Int where 1 <= it <= 16

// Debts are counted in these parts of a byte. Every weight divides it, so nothing is ever rounded.
pub const parts_per_byte = 720_720

pub type Debt = Int where 0 <= it <= 65_535 * parts_per_byte

pub type Shares {
  pub readonly weights: [Weight; channel_count] = [1; channel_count],
  // How far each channel is ahead of its share.
  pub readonly debts: [Debt; channel_count] = [0; channel_count],
}

// Whether the first channel has less debt, or as much and no higher a number.
pub spec fn Shares.is_no_later(self, channel: Channel, other: Channel) -> Bool {
  @debts[channel] < @debts[other] or (@debts[channel] == @debts[other] and channel <= other)
}

// How far the first channel is ahead of the other.
pub spec fn Shares.lead(self, channel: Channel, other: Channel) -> Int {
  @debts[channel] - @debts[other]
}

// Whether no channel's debt is more than this many bytes.
pub spec fn Shares.owe_at_most(self, bytes: Int) -> Bool {
  every channel: Channel { @debts[channel] <= bytes * 720_720 }
}

// A message's bytes over its channel's weight, in parts of a byte.
pub spec fn share(size: Int, weight: Weight) -> Int {
  claim result * weight == max(size, 1) * 720_720
  claim 0 < result <= max(size, 1) * 720_720

  max(size, 1) * (720_720 / weight)
}

pub fn Shares.new() -> Shares { Shares {} }

pub fn Shares.set_weight(edit self, channel: Channel, weight: Weight) { @weights[channel] = weight }

// Cuts any debt that's over this many bytes down to that.
pub fn Shares.limit_debts(edit self, bytes: PacketSize) {
  claim @weights == old @weights
  claim every channel: Channel {
    @debts[channel] == min((old @debts)[channel], bytes * 720_720)
  }

  for channel in 0..channel_count {
    @debts[channel] = min(@debts[channel], bytes * parts_per_byte)
  }
}

// The channel whose turn it is, given how many messages are waiting on each.
pub fn Shares.choose(self, waiting: [Int; channel_count]) -> Channel? {
  claim every other: Channel {
    waiting[other] == 0 or (result is some(chosen) and @is_no_later(chosen, other))
  }

  claim if result is some(chosen) { waiting[chosen] != 0 }

  var best: Channel? = none
  for channel in 0..channel_count {
    invariant if best is some(chosen) { waiting[chosen] != 0 and chosen < channel }

    if waiting[channel] == 0 { continue }
    if best is some(other) and @debts[other] <= @debts[channel] { continue }
    best = u8(channel)
  }

  best
}

// Records that the chosen channel has sent a message. No debt falls below 0, so a channel that's
// idle saves nothing up.
pub fn Shares.charge(edit self, channel: Channel, size: PacketSize) {
  claim @weights == old @weights
  claim @debts[channel] == share(size, @weights[channel])
  claim every other: Channel {
    other == channel or @debts[other] == max((old @debts)[other] - (old @debts)[channel], 0)
  }

  least = @debts[channel]
  for other in 0..channel_count { @debts[other] = max(@debts[other] - least, 0) }
  @debts[channel] = cost(size, @weights[channel])
}

// An empty message counts as a byte, or else a stream of them would never give up the turn.
fn cost(size: PacketSize, weight: Weight) -> Debt { max(size, 1) * (parts_per_byte / weight) }
