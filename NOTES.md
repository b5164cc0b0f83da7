# Notes

## Rules that must always hold
The labels on the claims in datagram.stet are these names.

1. **Rising numbers.** No packet number is used twice. They only rise, even when a message is sent again.
2. **Bytes in flight.** They're the total size of the packets that are neither acknowledged nor lost.
3. **No stale resend.** A message that was acknowledged, in any packet that carried it, or that has
   expired, is never sent again.
4. **One slowdown.** One burst of losses slows the sender only once.
5. **One fate.** No message is forgotten. The sender keeps trying until it's acknowledged, it expires or
   it's outdated, by a newer one or a withdrawal. An outdated message is never sent, and no other is ever
   `replaced`. Each settled message gets exactly one event: acknowledged, expired or replaced.
6. **No flooding.** No packet is larger than the size that the statistics show when it's sent, and only a
   probe goes past the window.
7. **Bad peers.** A peer that acknowledges a packet that was never sent changes nothing, and can't crash
   the server.
8. **Bad input.** No expiry, setting, packet size, channel, weight or key can abort the server. A refused
   call changes nothing.
9. **The longest wait.** While a packet is in flight or a message is waiting, a server that follows the
   timer never goes longer than the *longest wait* without sending. That's `max_probe_wait`, or the shortest
   probe timeout that the sender has had, counting its first, if that's longer. With a packet in flight, a
   probe is due no later than that after the last packet. It's due no sooner than the shorter of one probe
   timeout and the longest wait, unless the clock ends first.
10. **Stuck peers.** While a packet is in flight, `unanswered_since` is no later than when it was sent.
    While a message is in flight, `unanswered_since` is at least as old as all the time that it has spent
    in flight.
11. **No starving.** While two channels both have messages waiting and keep their weights, the bytes that
    each sends, divided by its weight, differ by at most two full packets. An empty message counts as one
    byte. When the packet size changes, the count starts again, and a full packet is one of the new size.

## Other rules that a server would notice
The algorithms follow RFC 9002, apart from the differences here and in README.md.

Messages and events:
- A message expires at its time exactly, even in flight, and its packet still counts as in flight.
- Only `next_packet`, `on_ack` and `on_timer` notice an expiry. Until then the message is still pending, so
  it can be acknowledged, withdrawn or `replaced`.
- An outdated message in flight passes on no place in line. If it's `replaced`, that's right after the
  `packet_lost` of the last packet that carried it. If one call finds both its expiry and that loss, it
  expires.
- When one packet's acknowledgment or loss settles several messages, their events come in order of id.

The order of sending:
- A new message goes last in its channel's line, whether or not it may expire, and keeps its place for
  its resends.
- Each channel has a debt, an exact fraction that starts at 0. Of the channels with a message waiting,
  the one with the least debt goes next, and the lowest number wins a tie. If its first message doesn't
  fit, the packet is complete, and no other fills the gap.
- When a message goes in a packet, every debt falls by its channel's, but not below 0. Then its
  channel's rises by its size, counted as at least 1, over the weight. Resends and probes are chosen
  and charged likewise.
- A smaller packet size cuts any debt that's over the new size, less the header, down to that. Otherwise
  a channel could wait for many of the new packets, against rule 11. Nothing else changes a debt, not
  even a new weight.

Probes:
- A probe skips the pacing. It carries waiting messages. With none, it repeats the pending messages of the
  oldest packet that carried any, ignoring outdated ones throughout. With none of those, it's empty.
- A probe that repeats messages takes them in the usual order, until one doesn't fit.
- While a packet that has been overtaken is still in flight, a probe is due only after the longest wait.
- `on_timer` finds losses first. If they leave nothing in flight, it brings no probe, however late it is.
  But a probe that's already due stays due until it's sent or answered.

The window:
- It starts at ten full packets. It doubles each round trip until the first loss, and then grows by a
  packet each round trip. It grows only while at least half of it is in use. A new packet size keeps its
  growth so far, and how far it doubles.
- A packet waits until the window has room for a full one, however small it is.
- A slowdown halves the window, but not below two packets. Growth toward the next packet then starts
  again. A late acknowledgment doesn't undo a slowdown.
- If the losses that start a burst include every packet for more than three probe timeouts, its one
  slowdown goes straight to two packets. The window then doubles back to half of what it was. Losing
  the first packet and its probe can be such an outage, though no round trip had been measured.

The pacing:
- Beyond `max_burst` packets, a window is spread over half a round trip while it's doubling, and over
  four fifths of one otherwise. Each packet counts by its own size, and so does a probe.
- Its longest wait counts from the last packet, which may be a probe. Once that wait is over, a burst is
  saved up only from then on.
- It counts in nanoseconds, and rounds up. However short the round trip, even 0, at most `max_burst` full
  packets go in one microsecond, so a server whose clock is coarse needs a larger one.

Times:
- A time that's earlier than one already given counts as that one, so a receive timestamp may lag.
- A deadline past the end of the clock, at 2^59 µs, falls at that end, so that its timer can go off.
- A peer's reported delay is believed only up to `max_ack_delay`.
- For `unanswered_since`, a message's wait for a resend starts at the call that declared its last packet
  lost.

Refusals and costs:
- The first bad value is the one that's named. Settings are checked in the order of their fields, a
  message's size before its channel, and a channel before a weight.
- Resends have no limit. A pending message remembers every packet that carried it, so its memory grows
  with each one.
