# Notes

## Open questions
- **Is a message that may expire resent before it does?** SPEC.md only rules out a resend
  afterward, so it is, like any other.
- **Where does a burst of losses end?** SPEC.md doesn't say. Here it takes in every packet that had
  been sent when the sender slowed down.
- **Which algorithms?** SPEC.md names none, so they follow QUIC's (RFC 9002).

## Rules that must always hold
1. No packet number is used twice. They only rise, even when a message is sent again.
2. The bytes in flight are the total size of the packets that are neither acknowledged nor lost.
3. A message that was acknowledged, in any packet that carried it, or that has expired, is never
   sent again.
4. One burst of losses slows the sender only once.
5. No message is forgotten. The sender keeps trying until it's acknowledged or it expires, and tells
   the server which, once.
6. The sender doesn't flood the path. No packet is too large, and only a probe goes past the window.
7. A peer that acknowledges a packet that was never sent changes nothing, and can't crash the server.
