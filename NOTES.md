# Notes

## Open questions
- Which size is rule 11's "full packet" when the size changes? For now it's the new one, counted from the
  change, so a smaller size cuts large debts. Each cut forgives a channel less than one old packet, and
  that can add up if a server keeps shrinking and growing the size. Leaving the debts alone would bound
  the whole run, but only by the largest size that the sender has had.

## Rules that must always hold
1. No packet number is used twice. They only rise, even when a message is sent again.
2. The bytes in flight are the total size of the packets that are neither acknowledged nor lost.
3. A message that was acknowledged, in any packet that carried it, or that has expired, is never
   sent again.
4. One burst of losses slows the sender only once.
5. No message is forgotten. The sender keeps trying until it's acknowledged, it expires or it's
   outdated. Each settled message gets exactly one event: acknowledged, expired or replaced.
6. The sender doesn't flood the path. No packet is larger than the size that the statistics show when
   it's sent, and only a probe goes past the window.
7. A peer that acknowledges a packet that was never sent changes nothing, and can't crash the server.
8. No expiry, setting, packet size, channel, weight or key can abort the server. A refused call changes
   nothing.
9. While any packet is in flight, a probe is due no later than the *longest wait* after the last packet.
   That's `max_probe_wait`, or the shortest probe timeout that the sender has had, counting its first,
   if that's longer. A probe is due no sooner than the shorter of one probe timeout and the longest wait,
   unless the clock ends first.
10. While a packet is in flight, `unanswered_since` is no later than when it was sent. While a message is
    in flight, `unanswered_since` is at least as old as all the time that it has spent in flight.
11. No channel starves. While two channels both have messages waiting and keep their weights, the bytes
    that each sends, divided by its weight, differ by at most two full packets. An empty message counts
    as one byte. When the packet size changes, the count starts again, by the new size.
12. An outdated message is never sent, and only an outdated message is ever `replaced`.
13. While a packet is in flight or a message is waiting, a server that follows the timer never goes longer
    than the longest wait without sending.
14. A withdrawn message is never sent again, and gets exactly one event.

## Other rules that a server would notice
- The algorithms follow RFC 9002, apart from the differences in this list.
- Each channel has its own line. A new message goes last, whether or not it may expire, and keeps that
  place for its resends. All channels share the packets, the message ids, the window and the pacing.
- Each channel has a debt, an exact fraction that starts at 0. Of the channels with a message waiting,
  the one with the least debt goes next, and the lowest number wins a tie. If its first message doesn't
  fit, the packet is complete, and no other fills the gap.
- When a message goes in a packet, every debt falls by its channel's, but not below 0. Then its
  channel's rises by its size, counted as at least 1, over the weight. Resends and probes are chosen
  and charged likewise. A new weight changes no debt.
- A smaller packet size cuts any debt that's over the new size, less the header, down to that. Otherwise
  a channel could wait for many of the new packets, against rule 11. Nothing else changes a debt.
- A message with a key outdates any earlier pending one with the same channel and key, whatever
  either's expiry. That one stays outdated even if the newer one expires.
- An outdated message that was waiting, for a first send or a resend, is `replaced` at once, and the
  newer one takes its place in line. That's so even if its expiry has passed but hasn't been noticed.
- One that was in flight passes on no place, and stays pending. It's acknowledged or expires as usual,
  or else is `replaced` right after the `packet_lost` of the last packet that carried it. If one call
  finds both its expiry and that loss, it expires.
- The server can withdraw a pending message by its id. That outdates it, whether or not it has a key, and
  nothing takes its place in line. The call sends nothing.
- Withdrawing a message that's already outdated succeeds, and an id that isn't pending is refused. Neither
  changes anything. A message is still pending if its expiry has passed but hasn't been noticed.
- When one packet's acknowledgment or loss settles several messages, their events come in order of id.
- A message's size is checked before its channel, and a channel before a weight.
- A message that may expire is resent until it does, and resends have no limit.
- A packet waits until the window has room for a full one, however small it is.
- A message has to fit in one packet. Splitting a larger one is up to the server.
- The server can set `max_packet_size` on a running sender, to more than the header's size and at most
  65,535. From then on that's a full packet, for every packet, for new messages, and for the window and
  the pacing. Setting the size that it already has changes nothing.
- A size in that range is refused just if a message that may still be sent wouldn't fit, whether it's
  waiting or in flight. One that's outdated, or has expired by the latest time given, doesn't count.
- A new size sends nothing, gives no event and isn't a slowdown. The window keeps its bytes, but rises
  to two full packets. Its growth so far, and how far it doubles, stay. So does a wait for the pacing.
- A message expires at its time exactly, even in flight, and its packet still counts as in flight. If
  its acknowledgment is reported before its expiry has been noticed, it counts as acknowledged.
- A time that's earlier than one already given counts as that one, so a receive timestamp may lag.
- A deadline past the end of the clock, at 2^59 µs, falls at that end, so that its timer can go off.
  That goes for a probe's too, even if it's then sooner than a probe timeout.
- A packet is lost when one that's three numbers later is acknowledged, or when any later one is and
  9/8 of a round trip has passed since it was sent. A late acknowledgment doesn't undo the slowdown.
- A probe timeout is a round trip, four times its variation and `max_ack_delay`. After that long a
  silence, one probe is sent. It skips the window and the pacing. Each unanswered probe doubles the
  wait, up to the longest wait.
- Settings are checked in the order of their fields, so `max_probe_wait` is last, and the first bad one
  is named.
- Only an acknowledgment of a packet in flight answers the probes. One that's empty, repeated or of a
  lost packet doesn't.
- The silence counts from the last packet of any kind. While a packet that has been overtaken is still
  in flight, a probe is due only after the longest wait.
- `on_timer` finds losses first. If they leave nothing in flight, it brings no probe, however late it is.
  But a probe that's already due stays due until it's sent or answered.
- A probe carries waiting messages. With none, it repeats the pending messages of the oldest packet
  that carried any, ignoring outdated ones throughout. With none of those, it's empty.
- A probe that repeats messages takes them in the usual order, until one doesn't fit. The rest stay in
  flight, and don't become waiting.
- A peer's reported delay is believed only up to `max_ack_delay`.
- The window starts at ten full packets. It doubles each round trip until the first loss, and then
  grows by a packet each round trip. It grows only while at least half of it is in use.
- A burst of losses takes in all that was sent before the slowdown. It halves the window, but not
  below two packets. Growth toward the next packet then starts again.
- If the losses that start a burst include every packet for more than three probe timeouts, its one
  slowdown goes straight to two packets. The window then doubles back to half of what it was. Losing
  the first packet and its probe can be such an outage, though no round trip had been measured.
- Beyond `max_burst` packets, a window is spread over half a round trip while it's doubling, and over
  four fifths of one otherwise. Each packet counts by its own size, and so does a probe.
- The pacing holds a message only until the longest wait after the last packet, which may be a probe. Once
  that time comes, the rest of its wait is forgotten, and a burst is saved up only from then on.
- The pacing counts in nanoseconds, and rounds up. However short the round trip, even 0, at most
  `max_burst` full packets go in one microsecond, so a server whose clock is coarse needs a larger one.
- A pending message remembers every packet that carried it, so its memory grows with each resend.
- `unanswered_since` is the earliest of when each packet in flight was sent and when each message in
  flight was first sent, or none. A message that's waiting, for a first send or a resend, doesn't count.
- A resend, even in a probe, moves a message's time later by as long as it waited, from the call that
  declared its last packet lost. A probe that repeats a message in flight moves nothing.
- Queuing, replacing, withdrawing, sending, and reading the statistics or a channel stay cheap with a
  backlog of a million. So does setting the packet size, unless it's smaller, which looks at each pending
  message.
