// Chooses the messages for a packet, by letting the channels' lines take turns.

import ./events { Message }
import ./flight { PacketSize }
import ./lines { Lines, Spot }
import ./pending { Pending }
import ./shares { Channel, Shares, Weight, share }

// Whether each message in line is pending, stands at its own spot, and isn't outdated.
pub spec fn are_lined_up(lines: Lines, pending: Map<Int, Pending>) -> Bool {
  every spot: Spot {
    if lines.at(spot) is some(waiter) {
      pending.get(waiter.id) is some(entry)
        and entry.spot() == spot
        and entry.waiter() == waiter
        and not entry.is_outdated
    }
  }
}

// The bytes of these messages that are on this channel, over its weight.
pub spec fn share_of(
  pending: Map<Int, Pending>,
  messages: [Message],
  channel: Channel,
  weight: Weight,
) -> Int {
  messages.sum(message => if pending.get(message.id)?.channel == channel {
    share(message.size, weight)
  } else {
    0
  })
}

// Whether, of any two channels that are left waiting, one's lead over the other moved by just the
// difference in what they sent, each over its weight.
pub spec fn charged_fairly(
  waiting: Lines,
  pending: Map<Int, Pending>,
  sent: [Message],
  earlier: Shares,
  shares: Shares,
) -> Bool {
  opaque

  every a: Channel {
    every b: Channel {
      if waiting.is_waiting_on(a) and waiting.is_waiting_on(b) {
        shares.lead(a, b) - earlier.lead(a, b)
          == share_of(pending, sent, a, earlier.weights[a])
            - share_of(pending, sent, b, earlier.weights[b])
      }
    }
  }
}

// What some messages count for depends only on their channels.
pub proof fn shares_agree(a: Map<Int, Pending>, b: Map<Int, Pending>, messages: [Message]) {
  require every message in messages { a.get(message.id)?.channel == b.get(message.id)?.channel }

  claim every channel: Channel {
    every weight: Weight {
      share_of(a, messages, channel, weight) == share_of(b, messages, channel, weight)
    }
  }
}

// Takes the messages for a packet that has `room` bytes for them out of these lines, and charges
// their channels. None jumps its turn to fill a gap, since a stream of small ones could then starve
// a large one.
pub fn take_turns(
  edit lines: Lines,
  pending: Map<Int, Pending>,
  room: PacketSize,
  edit shares: Shares,
) -> List<Message> {
  proved require are_lined_up(lines, pending)

  claim result.sum(message => message.size) <= room
  claim were_taken(result, old lines, lines, pending)

  claim shares.weights == old shares.weights
  claim if (old shares).owe_at_most(max(room, 1)) { shares.owe_at_most(max(room, 1)) }
  claim charged_fairly(lines, pending, result, old shares, shares)

  // It stops only at a message that doesn't fit.
  claim if shares.choose(lines.counts()) is some(channel) {
    lines.first(channel) is some(id)
      and result.sum(message => message.size) + pending[id].message.size > room
  }

  claim if not (old lines).is_empty()
      and every _, entry in pending { entry.is_outdated or entry.message.size <= room } {
    result.size > 0
  }

  var chosen = List<Message>(), left = room
  while shares.choose(lines.counts()) is some(channel) {
    decreases lines.size()
    invariant were_taken(chosen, old lines, lines, pending)
    invariant chosen.size > 0 or identical(lines, old lines)
    invariant shares.weights == old shares.weights
    invariant if (old shares).owe_at_most(max(room, 1)) { shares.owe_at_most(max(room, 1)) }
    invariant charged_fairly(lines, pending, chosen, old shares, shares)

    entry = pending.get(lines.first(channel) else never) else never
    if entry.message.size > left { break }

    left -= entry.message.size
    chosen.push(entry.message)
    shares.charge(channel, entry.message.size)
    lines.leave_first(entry.spot())
  }

  chosen
}

// Whether just these messages have left the lines, each once, and each from the front of its own.
pub spec fn were_taken(
  taken: [Message],
  before: Lines,
  lines: Lines,
  pending: Map<Int, Pending>,
) -> Bool {
  were_first = every message in taken {
    pending.get(message.id) is some(entry)
      and entry.message == message
      and before.at(entry.spot()) == entry.waiter()
      and entry.is_ahead_of(lines)
  }

  others_stay = every spot: Spot {
    lines.at(spot) == before.at(spot)
      or (not lines.has(spot) and any message in taken { before.at(spot)?.id == message.id })
  }

  were_first and others_stay and are_distinct(taken)
}

pub spec fn are_distinct(messages: [Message]) -> Bool {
  every i in 0..messages.size {
    every j in 0..i { messages[i].id != messages[j].id }
  }
}
