# Reviews

## 2027-01-07, at 7e166dc
One bug was found. Everything here was seen through the C interface of a release build.

### Bug: one late acknowledgment doubles an outage, and gets a healthy player dropped
**Input.** A new sender at time 0, with the default settings, on an 80 ms path. Follow README.md's loop
throughout. No message has an expiry or a key.
1. Queue 100 bytes, and send packet 0. Acknowledge it at 80 ms.
2. At 100 ms, queue thirty messages of 1,184 bytes. Packets 1 to 10 go. Packet 1 arrives, and then the path
   goes down both ways, and loses its acknowledgment. Probes go unanswered, the last at 14,895 ms.
3. At 15,100 ms the path is back, and the player repeats that acknowledgment: packets 0 to 1, with its true
   delay of 14,920 ms. Any client that puts its latest acknowledgment in each input packet does this.

**The right answer.** The player gets a packet within about a second. README.md gives that as how long a
player can go without one after an outage, and says that it's tested. The owner's ticket "Survive a far-off
expiry, a long outage and a stuck player" was about this very freeze, on the same path. Hearing from the
player shouldn't make it longer: without step 3, a probe goes at 15,895 ms.

**What it did.** `round_trip` went from 80 ms to 1,942 ms, and nothing was sent until 31,877 ms, almost 17 s
after the path came back. `unanswered_since` stayed at 100 ms, so a server that follows README.md's advice
drops this player at 30.1 s. An outage of 5 s gave 5.5 s more of silence, and one of 2 s gave 2.2 s.

It's the usual case for such a client. In 200 simulated games with an outage of 15 to 16 s (paths of 20 to
150 ms, a message and an input packet every 16 ms), 188 stayed frozen for over 10 s after it, and passed the
30 s limit. Rule 9 holds to the letter, since it allows "one probe timeout", which has itself become 17 s.

### Known gaps that could hurt a user, for the owner to decide
- **A path that shrinks under a large message that must arrive** (the first open question in NOTES.md). With
  1,384 bytes pending and a path cut from 1,400 to 1,200, a size of 1,200 was refused on every tick for 60 s.
  The message never arrived, and its resends made 1,875 slowdowns. The server can only drop the player or
  make a new sender, and this is the ticket's VPN case.
- **Shrinking and growing the size forgives debts** (the second). With equal weights, 1,384-byte messages on
  one channel and 84-byte ones on another shared the link evenly. Setting 100 and then 1,400 after each large
  one made that 16 to 1. It takes an odd server.
- **A size that's only tried leaves its window behind.** Setting 65,535 and then 1,200, with nothing sent,
  takes the window from 12,000 to 131,070. That's as the ticket says, but the path never carried it.
- **A peer that acknowledges what it never got** took the window to 98 MB, and had 118 MB sent in 42 ms, on a
  1 ms path. No setting limits the window.
- **A player who refuses one object's updates doesn't show.** With that key replaced on each tick, none of its
  messages arrived in 60 s, and `unanswered_since` was never a tick old.
- **A wait for the pacing outlives the guess that it came from.** With an `initial_round_trip` of 10 s, the
  eleventh packet waited until 500 ms, though all ten were acknowledged at 50 ms. With the largest allowed,
  2^60, it waits 1,800 years, and `unanswered_since` is none.

### Tried, with nothing wrong
- 4,565 random runs of 500 calls against a separate model of NOTES.md's rules: packets, events, statistics,
  and the timers other than the pacing's. They had ties, late and overlapping acknowledgments, a clock that
  steps back, keys, weights, and sizes at and next to each limit. The quarter that never set the size also
  matched the library from before the ticket, answer for answer.
- The first burst at sizes from 17 to 9,000, and outages of 1 to 20 s with a player who never repeats an
  acknowledgment, who always got a packet within a second.
- A million keys in several bit patterns, a million tied or scattered expiries, and probes that repeat one of
  65,519 messages. Each took a few seconds at most.
- 13 simulated hours of play, 200,000 senders made and dropped, and senders handed between threads. Memory
  stayed flat. README.md's build steps, its example and the demo all ran.
