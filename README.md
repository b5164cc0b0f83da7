# datagram

This is a library for a game server that's written in C, and that sends its players messages over UDP.
Some messages, such as chat, must arrive. Others, such as positions, are worthless after a moment.

You queue each message, and you report acknowledgments and timers. The library estimates the round trip,
finds lost packets, decides how fast to send, and says which messages go in each packet. It's only the
sending half of a protocol, so the socket, the payloads, the wire format and the clock stay with you.

## Try it

This program queues two messages, sends them, and reports that the peer has acknowledged them. Save it in
this folder as `example.c`.

```c
#include <stdio.h>
#include "datagram.h"

int main(void) {
  datagram_Settings settings = datagram_default_settings();
  datagram_SenderOrBadSetting made = datagram_Sender_new(&settings, 0);
  if (made.kind != datagram_SenderOrBadSetting_ok) return 1;
  datagram_Sender *sender = &made.ok;

  // A message is a tag of yours, a size and an expiry. Times are in microseconds.
  datagram_Sender_queue(sender, 1, 200, (datagram_IntOrNone){.is_some = false});
  datagram_Sender_queue(sender, 2, 40, (datagram_IntOrNone){.is_some = true, .value = 50000});

  datagram_PacketOrNone next;
  while ((next = datagram_Sender_next_packet(sender, 0)).is_some) {
    printf("packet %d has %d messages\n", (int)next.value.number, (int)next.value.messages.size);
    datagram_drop_Packet(&next.value);
  }

  datagram_Range range = {.first = 0, .last = 0};
  datagram_NothingOrBadAck acked = datagram_Sender_on_ack(sender, 30000, (datagram_RangeSlice){&range, 1}, 0);
  if (acked.kind != datagram_NothingOrBadAck_ok) puts("the peer is broken or lying");

  datagram_EventOrNone event;
  while ((event = datagram_Sender_next_event(sender)).is_some) {
    if (event.value.kind == datagram_Event_acknowledged) printf("%d arrived\n", (int)event.value.acknowledged.tag);
  }

  datagram_drop_Sender(sender);
}
```

Build the library, and then build and run the program:

```sh
stet release datagram.stet --lib c -o out
cc -O2 -iquote out example.c out/libdatagram.a -pthread -o out/example
out/example
```

After Stet's own report, it prints this:

```text
packet 0 has 2 messages
1 arrived
2 arrived
```

The header, `out/datagram.h`, describes each function, setting and failure.

[The demo](hosts/c/demo.c) is a whole caller to start from. It sends positions, chat and a map over UDP,
each on its own channel, to a player who drops every seventh packet. To run it, put `hosts/c/demo.c` in
place of `example.c` above.

## Use it in a server

Keep one sender for each peer, and use each from one thread at a time. A message is *pending* from when it's
queued until it's *settled*, which means that it's acknowledged, has expired or has been replaced. A packet is
*in flight* until it's acknowledged or lost, and the *window* is how many bytes may be in flight.

After each `queue`, `queue_on`, `withdraw`, `set_max_packet_size`, `on_ack` or `on_timer`, or a batch
of them, do three things:
1. Call `next_packet` until it returns none, and send each packet at once.
2. Call `next_event` until it returns none. Free a payload when its message is `acknowledged`,
   `expired` or `replaced`.
3. Set your timer for `next_timer`, and call `on_timer` when it goes off.

### What the peer has to do
- The peer has to acknowledge every packet, even an empty one.
- It can get a message twice or out of order, so send the message's `id` with it.

### When a peer is silent
- A silent peer gets *probes*, which are packets that are sent to draw out an acknowledgment. The first goes
  after a *probe timeout*, which is the estimated round trip, four times its variation (at least 1 ms) and
  `max_ack_delay`. Each one that goes unanswered doubles the wait, up to the *longest wait*.
- The longest wait is the setting `max_probe_wait` (1 s by default), or the shortest probe timeout that this
  sender has had, if that's longer. Its first timeout counts, which is 1,024 ms by default.
- While a packet is in flight or a message is waiting, you never go longer than that without sending. So
  it's about how long a player can go without a packet after an outage or a stall. The pacing, which spaces
  packets out, holds a message no longer either, and then forgets the rest of its wait.

### Dropping a peer
- The sender never gives up on a peer, so that's up to you. On each tick, after sending, read
  `unanswered_since` in `stats`, and drop the peer if it's too long ago, such as 30 s.
- Its age is the most time that any packet or message that's now in flight has spent in flight, over all its
  resends. So it shows a peer that has gone, and one that refuses some messages, which would make the
  sender's memory grow for ever. A message doesn't count while it waits its turn, for a first send or a
  resend.
- When you drop a peer, read its remaining events first. The function `pending_messages` then lists the
  payloads that are left to free.

### Times and bad values
- Use a monotonic clock, with any origin. The header's "since 1970" doesn't apply. The clock runs from
  -2^59 to 2^59 µs, and a current time outside that aborts the process, as does a lack of memory.
- An expiry can be any 64-bit number. One past the clock's end, such as `INT64_MAX`, counts as no
  expiry, and one before its start counts as that start.
- Other bad values are returned as failures. That includes anything in an acknowledgment, and a setting
  that's a duration beyond ±2^60 µs.

### What it costs
- A message costs about a microsecond in all, with a thousand players or with a backlog of a million
  ([load.c](hosts/c/load.c)). Replacing or withdrawing one at random in such a backlog takes a few.
- `stats` and `channel_stats` search nothing, so they're cheap to read on each tick.
- A smaller packet size looks at each pending message, which takes milliseconds with a backlog of a million.
  A size that's no smaller searches nothing.

## Channels and keys

`queue` puts a message on channel 0, with no key. `queue_on` takes both:

```c
datagram_Sender_set_weight(sender, 1, 4);
datagram_U64OrNone key = {.is_some = true, .value = object_id};
datagram_Sender_queue_on(sender, 1, key, tag, size, (datagram_IntOrNone){.is_some = false});
```

There are eight channels, from 0 to 7. Each has its own line, but they all have the same packets, message
ids, window and pacing. Those with messages waiting share the link by their weights, so a download on one
doesn't freeze the others. A weight is from 1 to 16, and is 1 until you call `set_weight`. An idle channel
saves nothing up. `channel_stats` gives a channel's weight, and the messages and bytes that are waiting on
it. [NOTES.md](NOTES.md) has the exact order.

A key is any 64-bit number, such as an object's. Queuing a message outdates any earlier pending one with
the same channel and key, whatever either's expiry. That one is never sent again, even if the newer one
expires.
- If the older one is waiting, for a first send or a resend, it's `replaced` at once. The newer one takes
  its place in line, so every object gets its turn (but see the [known limits](#known-limits)).
- If it's in flight, it's acknowledged or expires as usual, or is `replaced` when its last packet is lost.
- A replaced message may still have arrived, even after the newer one. So have the player keep the state
  with the highest `id`.

## Withdrawing a message

`withdraw` takes the id that `queue` or `queue_on` returned, whether or not the message has a key. The
message is then outdated, as if by a newer one, except that nothing takes its place. So it's `replaced` at
once if it's waiting, and otherwise is settled like any outdated message in flight. Withdrawing one that's
already outdated succeeds, and an id that isn't pending is refused with `not_pending`. Neither changes
anything.

## Changing the packet size

When you learn what the path carries, set it on the running sender. Nothing that's pending is lost.

```c
datagram_NothingOrBadPacketSize set = datagram_Sender_set_max_packet_size(sender, 1400);
```

From then on that's a full packet, and `max_packet_size` in `stats` shows it. It limits every packet,
even a resend or a probe, and every new message. The window and the pacing count by it. The window keeps
its bytes, but rises to two full packets. A refusal changes nothing, and says why:
- `too_small` means that it's no more than the header's size.
- `too_large` means that it's over 65,535.
- `message_would_not_fit` means that it has no room for a message that may still be sent, whether that's
  waiting or in flight. The sender can't split that message, and won't give it up. Withdraw it, or try again
  once it's acknowledged, has expired or is outdated.

If the path has really shrunk, such a message may never arrive. To follow the path down to `size`, withdraw
each message that doesn't fit, and queue it again in pieces. The last two functions here are yours:

```c
int64_t room = size - settings.header_size;
datagram_MessageList pending = datagram_Sender_pending_messages(sender);
for (size_t i = 0; i < pending.size; i++) {
  if (pending.data[i].size > room) datagram_Sender_withdraw(sender, pending.data[i].id);
}

datagram_Sender_set_max_packet_size(sender, size);  // Now only a size that's out of range is refused.
for (size_t i = 0; i < pending.size; i++) {
  datagram_Message message = pending.data[i];
  if (message.size > room && is_still_wanted(message.tag)) queue_in_pieces(sender, message.tag, room);
}

datagram_drop_MessageList(&pending);
```

- The list includes outdated messages that are still in flight. So don't split one that a newer state has
  outdated, or that you've already split.
- A withdrawn message still gets its event, so free its payload then, and give the pieces their own.
- It may have arrived after all, so the player can get both it and its pieces.
- Pieces that share a key would outdate each other.

## Known limits

These concern the path:
- Reordering is taken for loss, so a few milliseconds of jitter can slow a download to a fraction of the
  link.
- A download fills a deep buffer, and so delays every channel.
- Time in a link's buffer is time in flight, so behind a deep enough one, a healthy player's
  `unanswered_since` can pass 30 s.
- The sender can't tell a stall from a path that has become slow, so such a path gets probes too.
- After one very late acknowledgment, a packet that a later one has overtaken can take about as long again
  to count as lost, while probes go on.

These concern the peer:
- A peer that acknowledges a packet that was sent, but that it never got, is believed. Its messages
  count as acknowledged, and the window can grow past what the path carries.
- A replaced message no longer counts for `unanswered_since`. So a player who refuses just the packets
  with one object's updates may not show there, as long as you keep replacing them.

These concern messages and memory:
- A message has to fit in one packet. Splitting a larger one is up to you.
- A keyed update that expires before the next is queued loses its place. So "every object gets its turn"
  needs a lifetime of at least the time between updates.
- The queue has no limit, so watch `pending_messages` in `stats`.
- A sender keeps the memory of its largest backlog, which is about 200 MB for a million keyed messages.

These concern the packet size:
- A larger size that's only tried leaves its window behind. Setting 65,535 and then 1,200 takes a new
  sender's window from 12,000 bytes to 131,070, though the path never carried that.
- Repeatedly shrinking and growing the size upsets the channels' shares.

## What's proved

Stet's prover has checked that the following hold for every sequence of calls. To check them yourself, run
`stet prove --thorough`.

### Packets
- Each packet's number is one more than the last, whatever it carries.
- The bytes in flight are the total size of the packets that were sent, and are neither acknowledged nor
  declared lost.
- `on_ack` and `on_timer` declare a packet lost just if one that's three or more numbers later has
  been acknowledged, or any later one has and 9/8 of a round trip (at least 1 ms) has passed since it
  was sent.
- No packet is larger than the `max_packet_size` that `stats` shows when it's sent, and only a probe goes
  past the window or is empty.

### Messages
- A message is never sent at or after its expiry, or after any packet that carried it was
  acknowledged, even one that had been declared lost.
- A message is outdated just when it's withdrawn, or a later one is queued with its channel and key, and
  it's never sent after that. If it's waiting, it's settled at once, and any newer one takes its place in
  line. Otherwise it stays pending until it's acknowledged, it expires or its last packet is lost.
- No message is forgotten. Until it's acknowledged, it expires or it's outdated, it's waiting or in flight,
  and never both. `next_timer` always gives a time while one is pending, and doesn't let you sleep past its
  expiry.
- While a message is waiting, `next_packet` gives a packet, unless the window has no room for a full one,
  or the pacing holds it back and the longest wait isn't over.
- Two channels that both stay waiting share the link by weight: the bytes that each sends, divided by its
  weight, differ by at most two full packets. The count starts again at a new weight or packet size.

### Events
- Each settled message gets exactly one event, with its own tag, and a pending one gets none. The event
  is `acknowledged` if a packet that carried it was acknowledged while it was pending. Otherwise it's
  `expired` or `replaced`. Only a message whose expiry has come is `expired`, and only an outdated one is
  `replaced`. Each lost packet gets one `packet_lost`.
- No event is dropped before you read it, and `pending_messages` lists each pending message once. So
  freeing payloads by these never leaks one, frees one twice, or frees one that will still be sent.

### The window
- It's cut just when a packet that was sent after the last slowdown is lost, and then to half or less,
  unless that's under two packets. So one burst of losses slows the sender once.
- Apart from rising to two packets of a new size, it grows only on an acknowledgment, and in all by no
  more than the bytes that were acknowledged or lost.

### A new packet size
- It's refused just if it's out of range, or has no room for a pending message that isn't outdated, and
  hadn't expired by the latest time that you gave. So every message that may still be sent fits in a
  packet. Setting the size that the sender already has changes nothing.
- It leaves the window's bytes, or raises them to just two packets. It gives no event, isn't a slowdown,
  and changes no message, place in line, packet in flight, weight or round trip, nor the wait for the
  pacing or for a probe.

### A silent peer
- A probe goes only once the sender has sent nothing for a probe timeout, doubled for each probe that's
  unanswered, or for the longest wait if that's shorter, unless the clock ends first. That's so however
  often you call `on_timer`.
- While a packet is in flight or a message is waiting, `next_timer` doesn't let you sleep past the longest
  wait after the last packet. From then on, `on_timer` and `next_packet` give a packet, unless they leave
  nothing in flight or waiting. No acknowledgment makes the longest wait longer, however late it is.
- Only an acknowledgment of a packet in flight resets `unanswered_probes` or moves the round trip.
- The age of `unanswered_since` is the most time that any packet or message that's now in flight has spent
  in flight. A message's time adds up over its resends, and leaves out each wait from a loss to a resend.
  It's none just if nothing is in flight.

### Bad input
- An acknowledgment is refused just if it has a backward range or names a packet that was never sent.
  Settings, messages, channels and weights are refused just if they're out of range, and no expiry or key
  is. A withdrawal is refused just if its id isn't pending, and one of an outdated message changes nothing.
  A refused call changes nothing. `Sender_new` never panics, whatever the settings.
- No call that changes a sender loops forever. Lookups, indexes and arithmetic are safe, apart from
  counters that would have to pass 2^63, which are checked at run time. So is the range of the current
  time that C passes.

### Where the proofs stop
- They take the estimate of the round trip and the pacing's times as given. Working those out is only
  tested, and so is forgetting the rest of a wait for the pacing.
- They limit the time between packets, and not the time until a loss is found.
- They don't say that `next_timer` wakes you in time for a loss, or for a probe that's due before the
  longest wait. So that a lost message is resent promptly is only tested.
- No channel may starve, but that's proved only between channels that both still have messages waiting
  after each packet, and is counted in whole packets. That a channel which keeps emptying and refilling,
  as one for positions does, can't crowd out another is only tested.
- They're about the Stet source. The compiler and the C interface are trusted, and memory can run out.

**The header disagrees, and it's wrong.** `datagram.h` lists the claims that begin with `every method`
or `every pub method` under "stated in the Stet source, and not proved". Stet's header writer does that
to any claim of this form, even in a release, which doesn't build unless they're proved.
`stet prove --list-claims` shows each as proved for each method that it covers. That includes a method
that's added later, but not a plain function that edits a Sender, and there's none. A header from
`stet build` lists every claim as not proved, since that command doesn't run the prover.

## What's only tested

To run the tests, use `stet test --thorough --scripts`. The examples in [tests/sender](tests/sender) are
sorted by subject. An [audit](tests/audit.tests) predicts each packet, event, timer and statistic from a
plain record and [a second copy of the arithmetic](tests/model.tests). It runs under generated calls and
settings, and on a simulated path with loss, copies, reordering, outages and stalls. Together they test
these things, which aren't proved:
- The round trip's estimate, the pacing, the window's first size and its growth are exactly right.
- A loss only halves the window unless there was an outage, and just the right losses count as one.
- A message is resent only when its last packet is lost, or in a probe.
- `next_timer` gives the exact time of a loss or a probe, and is never early.
- Messages and events come in the right order, and a probe carries the right messages.
- The round trip and the counts of messages in `stats` are right, and so are the counts in `channel_stats`.
- A refused call names the right failure.
- Messages do get through, soon after an outage or a stall too, or once the packet size follows a path
  that has shrunk. A large transfer fills a link.
- State gets through beside a download, and every object is updated on a link that's too slow.

[Another test](tests/pacing.tests) measures the pacing from outside, on round trips from 0 to 255 ms.
[A third](tests/fairness.tests) measures each channel's share from outside, after every message.
[A fourth](tests/bottleneck.tests) checks that a healthy player stays under 30 s on two links that slow down.
The programs in hosts/c test the C interface, with expiries, settings, packet sizes, channels, weights, keys
and ids of every size, and time the library and its statistics under load. The example above is tested too.
