# Notes

## Open questions
- **Is a message that may expire resent before it does?** SPEC.md only rules out a resend
  afterward, so it is, like any other.
- **Where does a burst of losses end?** SPEC.md doesn't say. Here it takes in every packet that had
  been sent when the sender slowed down.
- **Which algorithms?** SPEC.md names none, so they follow QUIC's (RFC 9002).
- **Should a message's resends be limited?** It remembers every packet that carried it, since an
  acknowledgment of any of them has to stop it. A peer that refuses one packet of 59 small messages,
  and acknowledges the rest, costs 320 MB an hour at 60 ticks a second, and the call that finally
  settles them takes over 4 s. A limit means either dropping the peer or forgetting old packets,
  which bends rule 3. For now README.md tells the server to set an expiry.
- **Should the sender notice a dead peer while the game keeps sending?** Each packet puts the probe
  off, so none goes until the window is full. With 60 bytes a tick, that's 4 s at first, and 255 s
  after a download of 1.2 MB. The silence could count from the oldest packet in flight instead.
- **Should the wait between probes have a limit?** With a full window, nothing was sent for 29 s after
  an outage of 60 s had ended. A limit would recover sooner, and send more to dead peers.
- **Should a message that may expire go ahead of a backlog?** None does, so during a download of
  1.2 MB, 102 of 106 positions expired. Today the server has to queue a download bit by bit.
- **Should a time that's out of range be a failure?** It aborts the process, even as an expiry of
  `INT64_MAX` that's meant as "never". A failure would change the C signatures.
- **Should a peer be able to claim packets that it never got?** It's believed, so it can grow its
  window and have the server flood its path. The usual defense is to skip a number now and then.
- **Is it an outage if the very first packet and its probe are lost?** Here it is, on a short path.
  RFC 9002 waits for a measured round trip, and would only halve the window.

## Rules that must always hold
1. No packet number is used twice. They only rise, even when a message is sent again.
2. The bytes in flight are the total size of the packets that are neither acknowledged nor lost.
3. A message that was acknowledged, in any packet that carried it, or that has expired, is never
   sent again.
4. One burst of losses slows the sender only once.
5. No message is forgotten. The sender keeps trying until it's acknowledged or it expires, and tells
   the server which, once.
6. The sender doesn't flood the path. No packet is too large, and only a probe goes past the window.
7. A peer that acknowledges a packet that was never sent changes nothing, and can't crash the server.

## Other rules that a server would notice
- Messages go oldest first, so resends go ahead of new ones. None jumps the queue to fill a gap.
- A packet waits until the window has room for a full one, however small it is.
- A message has to fit in one packet. Splitting a larger one is up to the server.
- A message expires at its time exactly, even in flight, and its packet still counts as in flight. If
  its acknowledgment is reported before its expiry has been noticed, it counts as acknowledged.
- A time that's earlier than one already given counts as that one, so a receive timestamp may lag.
- A deadline past the end of the clock, at 2^59 µs, falls at that end, so that its timer can go off.
- A packet is lost when one that's three numbers later is acknowledged, or when any later one is and
  9/8 of a round trip has passed since it was sent. A late acknowledgment doesn't undo the slowdown.
- After a silence of a round trip, four times its variation and `max_ack_delay`, one probe is sent. It
  skips the window and the pacing. Each unanswered probe doubles the wait, without limit.
- Only an acknowledgment of a packet in flight answers the probes. One that's empty, repeated or of a
  lost packet doesn't.
- The silence counts from the last packet of any kind. No probe is timed while a packet that has been
  overtaken is still in flight.
- A probe carries waiting messages, or else the oldest unacknowledged ones, or else nothing.
- A peer's reported delay is believed only up to `max_ack_delay`.
- The window starts at ten full packets. It doubles each round trip until the first loss, and then
  grows by a packet each round trip. It grows only while at least half of it is in use.
- A burst of losses halves the window, but not below two packets. Growth toward the next packet then
  starts again.
- If the losses that start a burst include every packet for more than three probe timeouts, its one
  slowdown goes straight to two packets. The window then doubles back to half of what it was.
- Beyond `max_burst` packets, a window is spread over half a round trip while it's doubling, and over
  four fifths of one otherwise. Each packet counts by its own size, and so does a probe.
- The pacing counts in nanoseconds, and rounds up. However short the round trip, even 0, at most
  `max_burst` full packets go in one microsecond, so a server whose clock is coarse needs a larger one.
- A pending message remembers every packet that carried it, so its memory grows with each resend.
- A peer that acknowledges a packet that was sent, but that it never got, is believed.
