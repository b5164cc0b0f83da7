// Chooses which messages in flight a probe repeats. They take turns as waiting ones do, but from a
// plain list, since building lines for one packet would be slower.

import ./events { Message }
import ./flight { PacketSize }
import ./lines { Spot }
import ./shares { Channel, Shares, channel_count }

// A message in flight, and where it would stand if it were waiting.
pub data Repeat { message: Message, spot: Spot }

// Chooses from these messages, which are in order of place, until one doesn't fit in `room` bytes.
// Their channels are charged as usual.
pub fn choose_repeats(repeats: [Repeat], room: PacketSize, edit shares: Shares) -> List<Message> {
  proved require every i in 0..repeats.size {
    every j in 0..i { repeats[i].message.id != repeats[j].message.id }
  }

  claim result.sum(message => message.size) <= room
  claim are_distinct(result)
  claim every message in result {
    any repeat in repeats { repeat.message == message }
  }

  claim shares.weights == old shares.weights
  claim if (old shares).owe_at_most(max(room, 1)) { shares.owe_at_most(max(room, 1)) }

  // How many messages each channel has left, and where in the list to look for its next.
  var counts = [0; channel_count], starts = [0; channel_count]
  for repeat in repeats { counts[repeat.spot.channel] += 1 }

  var chosen = List<Message>(), left = room
  while shares.choose(counts) is some(channel) {
    decreases counts.sum()
    invariant every other: Channel {
      0 <= starts[other] <= repeats.size
        and counts[other] == count_on(repeats[starts[other]..], other)
    }

    invariant are_distinct(chosen) and every message in chosen {
      any at in 0..repeats.size {
        repeats[at].message == message and at < starts[repeats[at].spot.channel]
      }
    }

    skipped = repeats[starts[channel]..].find_where(each => each.spot.channel == channel) else never
    message = repeats[starts[channel] + skipped].message
    if message.size > left { break }

    left -= message.size
    chosen.push(message)
    shares.charge(channel, message.size)
    starts[channel] += skipped + 1
    counts[channel] -= 1
  }

  chosen
}

spec fn are_distinct(messages: [Message]) -> Bool {
  every i in 0..messages.size {
    every j in 0..i { messages[i].id != messages[j].id }
  }
}

spec fn count_on(repeats: [Repeat], channel: Channel) -> Int {
  repeats.count(repeat => repeat.spot.channel == channel)
}
