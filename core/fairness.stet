// The terms in which the claims say that the channels share the link by weight.

import ./events { Message }
import ./lines { Lines }
import ./pending { Pending }
import ./shares { Channel, Shares, Weight, share }

// The bytes of these messages that are on this channel, over its weight.
spec fn share_of(
  pending: Map<Int, Pending>,
  messages: [Message],
  channel: Channel,
  weight: Weight,
) -> Int {
  messages.sum(message => if pending.get(message.id)?.channel == channel {
    share(message.size, weight)
  } else {
    0
  })
}

// Whether, of any two channels that are left waiting, one's lead over the other moved by just the
// difference in what they sent, each over its weight.
pub spec fn charged_fairly(
  waiting: Lines,
  pending: Map<Int, Pending>,
  sent: [Message],
  earlier: Shares,
  shares: Shares,
) -> Bool {
  opaque

  every a: Channel {
    every b: Channel {
      if waiting.is_waiting_on(a) and waiting.is_waiting_on(b) {
        shares.lead(a, b) - earlier.lead(a, b)
          == share_of(pending, sent, a, earlier.weights[a])
            - share_of(pending, sent, b, earlier.weights[b])
      }
    }
  }
}

// What some messages count for depends only on their channels.
pub proof fn shares_agree(a: Map<Int, Pending>, b: Map<Int, Pending>, messages: [Message]) {
  require every message in messages { a.get(message.id)?.channel == b.get(message.id)?.channel }

  claim every channel: Channel {
    every weight: Weight {
      share_of(a, messages, channel, weight) == share_of(b, messages, channel, weight)
    }
  }
}
