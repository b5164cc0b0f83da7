# datagram

The sending half of a reliable datagram protocol, as a library for a game server written in C. You
queue messages, which either must arrive or may expire, and you report acknowledgments and timers.
It estimates the round trip, finds lost packets, decides how fast to send, and says which messages go
in each packet. The socket, the payloads, the wire format and the clock stay with you.

## Build it

    stet release datagram.stet --lib c -o out
    cc -O2 -iquote out hosts/c/demo.c out/libdatagram.a -pthread -o out/demo
    out/demo

[The demo](hosts/c/demo.c) is a whole caller to start from. It sends positions and chat over UDP to a
player who drops every seventh packet. `out/datagram.h` describes each function, setting and failure.

## Use it

Keep one sender for each peer.

```c
#include <stdio.h>
#include "datagram.h"

int main(void) {
  datagram_Settings settings = datagram_default_settings();
  datagram_SenderOrBadSetting made = datagram_Sender_new(&settings, 0);
  if (made.kind != datagram_SenderOrBadSetting_ok) return 1;
  datagram_Sender *sender = &made.ok;

  // A message is a tag of yours, a size and an expiry. Times are in microseconds.
  datagram_Sender_queue(sender, 1, 200, (datagram_MomentOrNone){.is_some = false});
  datagram_Sender_queue(sender, 2, 40, (datagram_MomentOrNone){.is_some = true, .value = 50000});

  datagram_PacketOrNone next;
  while ((next = datagram_Sender_next_packet(sender, 0)).is_some) {
    printf("packet %d has %d messages\n", (int)next.value.number, (int)next.value.messages.size);
    datagram_drop_Packet(&next.value);
  }

  datagram_Range range = {.first = 0, .last = 0};
  datagram_NothingOrBadAck acked = datagram_Sender_on_ack(sender, 30000, (datagram_RangeSlice){&range, 1}, 0);
  if (acked.kind != datagram_NothingOrBadAck_ok) puts("the peer is broken or lying");

  datagram_EventOrNone event;
  while ((event = datagram_Sender_next_event(sender)).is_some) {
    if (event.value.kind == datagram_Event_acknowledged) printf("%d arrived\n", (int)event.value.acknowledged.tag);
  }

  datagram_drop_Sender(sender);
}
```

After each `queue`, `on_ack` or `on_timer`, or a batch of them:
1. Call `next_packet` until it returns none, and send each packet at once.
2. Call `next_event` until it returns none. Free a payload when its message is `acknowledged` or
   `expired`.
3. Set your timer for `next_timer`, and call `on_timer` when it goes off.

Also:
- The peer has to acknowledge every packet, even an empty one. It can get a message twice or out of
  order, so send the message's `id` with it.
- The sender never gives up on a peer, and its queue has no limit. Watch `unanswered_probes` and
  `pending_messages` in `stats`. When you drop a peer, the function `pending_messages` lists the
  payloads that are left to free.
- Use a monotonic clock, with any origin. The header's "since 1970" doesn't apply. A time beyond
  ±2^59 µs, such as `INT64_MAX`, aborts the process, and so does a setting beyond ±2^60 µs or a lack of
  memory. Other bad values, including anything in an acknowledgment, are returned as failures.
- Use each sender from one thread at a time.

A message costs about a microsecond in all, with a thousand players or with a backlog of a million
([load.c](hosts/c/load.c)).

## What's proved

For every sequence of calls:
- Each packet's number is one more than the last, whatever it carries.
- The bytes in flight are the total size of the packets in flight. A packet joins them when it's sent
  and leaves when it's acknowledged. It leaves otherwise only after a later one was acknowledged.
- A message is never sent at or after its expiry, or after any packet that carried it was
  acknowledged, even one that had been declared lost.
- A message is given up for no other reason. Until then it's waiting or in flight, and `next_timer`
  gives a time.
- The window shrinks only when a packet that was sent after the last slowdown is lost, so one burst of
  losses shrinks it at most once.
- No packet is larger than `max_packet_size`, and only a probe goes past the window.
- An acknowledgment is refused just if it has a backward range or names a packet that was never sent,
  and it then changes nothing.

## What's only tested

- The round trip's estimate, the moment when a packet counts as lost, the times of probes and timers,
  that a loss does shrink the window, how the window grows, pacing, and the order of messages.
- The events, including that each message gets exactly one.
- That messages do get through, and that a large transfer fills a link. These run on a simulated path
  with loss, copies, reordering and outages, beside a plain record of every packet and message.
- That each call returns, and the C interface.

Indexes and arithmetic are proved safe, apart from counters that would have to pass 2^63. Those, and
three lookups of a message by its id, are checked at run time.
