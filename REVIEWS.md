# Reviews

The ticket "Stop freezing and dropping healthy players" has since fixed both bugs below, and three of the gaps:
the path that shrinks, the wait for the pacing, and the resends that wait their turn.

## 2027-01-07, at 7e166dc
One bug was found. Everything here was seen through the C interface of a release build.

### Bug: one late acknowledgment doubles an outage, and gets a healthy player dropped
**Input.** A new sender at time 0, with the default settings, on an 80 ms path. Follow README.md's loop
throughout. No message has an expiry or a key.
1. Queue 100 bytes, and send packet 0. Acknowledge it at 80 ms.
2. At 100 ms, queue thirty messages of 1,184 bytes. Packets 1 to 10 go. Packet 1 arrives, and then the path
   goes down both ways, and loses its acknowledgment. Probes go unanswered, the last at 14,895 ms.
3. At 15,100 ms the path is back, and the player repeats that acknowledgment: packets 0 to 1, with its true
   delay of 14,920 ms. Any client that puts its latest acknowledgment in each input packet does this.

**The right answer.** The player gets a packet within about a second. README.md gives that as how long a
player can go without one after an outage, and says that it's tested. The owner's ticket "Survive a far-off
expiry, a long outage and a stuck player" was about this very freeze, on the same path. Hearing from the
player shouldn't make it longer: without step 3, a probe goes at 15,895 ms.

**What it did.** `round_trip` went from 80 ms to 1,942 ms, and nothing was sent until 31,877 ms, almost 17 s
after the path came back. `unanswered_since` stayed at 100 ms, so a server that follows README.md's advice
drops this player at 30.1 s. An outage of 5 s gave 5.5 s more of silence, and one of 2 s gave 2.2 s.

It's the usual case for such a client. In 200 simulated games with an outage of 15 to 16 s (paths of 20 to
150 ms, a message and an input packet every 16 ms), 188 stayed frozen for over 10 s after it, and passed the
30 s limit. Rule 9 holds to the letter, since it allows "one probe timeout", which has itself become 17 s.

### Known gaps that could hurt a user, for the owner to decide
- **A path that shrinks under a large message that must arrive** (the first open question in NOTES.md). With
  1,384 bytes pending and a path cut from 1,400 to 1,200, a size of 1,200 was refused on every tick for 60 s.
  The message never arrived, and its resends made 1,875 slowdowns. The server can only drop the player or
  make a new sender, and this is the ticket's VPN case.
- **Shrinking and growing the size forgives debts** (the second). With equal weights, 1,384-byte messages on
  one channel and 84-byte ones on another shared the link evenly. Setting 100 and then 1,400 after each large
  one made that 16 to 1. It takes an odd server.
- **A size that's only tried leaves its window behind.** Setting 65,535 and then 1,200, with nothing sent,
  takes the window from 12,000 to 131,070. That's as the ticket says, but the path never carried it.
- **A peer that acknowledges what it never got** took the window to 98 MB, and had 118 MB sent in 42 ms, on a
  1 ms path. No setting limits the window.
- **A player who refuses one object's updates doesn't show.** With that key replaced on each tick, none of its
  messages arrived in 60 s, and `unanswered_since` was never a tick old.
- **A wait for the pacing outlives the guess that it came from.** With an `initial_round_trip` of 10 s, the
  eleventh packet waited until 500 ms, though all ten were acknowledged at 50 ms. With the largest allowed,
  2^60, it waits 1,800 years, and `unanswered_since` is none.

### Tried, with nothing wrong
- 4,565 random runs of 500 calls against a separate model of NOTES.md's rules: packets, events, statistics,
  and the timers other than the pacing's. They had ties, late and overlapping acknowledgments, a clock that
  steps back, keys, weights, and sizes at and next to each limit. The quarter that never set the size also
  matched the library from before the ticket, answer for answer.
- The first burst at sizes from 17 to 9,000, and outages of 1 to 20 s with a player who never repeats an
  acknowledgment, who always got a packet within a second.
- A million keys in several bit patterns, a million tied or scattered expiries, and probes that repeat one of
  65,519 messages. Each took a few seconds at most.
- 13 simulated hours of play, 200,000 senders made and dropped, and senders handed between threads. Memory
  stayed flat. README.md's build steps, its example and the demo all ran.

## 2027-01-07, second review, at 5f79379
The code hasn't changed since the review above, and its bug is still open. One more was found. It's a close
relative, so fix them together. Everything here was seen through the C interface of a release build.

### Bug: a stall of 10 s is followed by a freeze of 25 s, with no acknowledgment lost or repeated
Here the packets or their acknowledgments are really held up, and every reported delay is 0. So it differs
from the bug above, where the player reports a long delay, and the freeze is about as long as the outage.

Both inputs start with a new sender at time 0, with the default settings. Queue 100 bytes, send packet 0, and
acknowledge it at 80 ms. Follow README.md's loop. No message has an expiry or a key.

**Input 1: the link stalls, and its buffer keeps a few packets.**
1. At 100 ms, queue a hundred messages of 1,184 bytes. Packets 1 to 10 go, and then probes 11 to 21, the last
   at 9,895 ms. The link holds packets 1 to 4, and drops the rest.
2. It comes back, and delivers those four. At 10,100 ms, report four acknowledgments: 0 to 1, 0 to 2, 0 to 3
   and 0 to 4.

**Input 2: the server pauses, and then one packet is lost.**
1. At 100 ms, queue four messages of 1,184 bytes, and send packets 1 to 4. Make no call for 10 s.
2. At 10,100 ms, report the same four acknowledgments, with the time that they're read, as the demo does.
3. Queue 100 bytes, and send packet 5, which is lost.

**The right answer.** The player gets a packet within about a second, as README.md promises after an outage,
and as the ticket "Survive a far-off expiry, a long outage and a stuck player" asked. In input 1, if the link
drops all of the packets, a probe goes at 10,895 ms. Delivering some shouldn't be worse than that.

**What it did.** In both, `round_trip` went from 80 ms to 4,185 ms.
- Input 1: nothing was sent until 35,565 ms, with 79 messages waiting. `unanswered_since` stayed at 100 ms, so
  a server that follows README.md drops this healthy player at 30.1 s. A stall of 5 s with three packets kept
  gave 11 s more of silence, and one of 15 s with six kept gave 40 s.
- Input 2: the message wasn't sent again until 35,770 ms.

It's rarer than the bug above. In simulated games whose link stalled for 15 s with an 8 kB buffer, 12 of 72
then froze for over 5 s, or left something unanswered for 25 s. With a 64 kB buffer, none of 74 did. A player
whose own process froze, with room for only 20 packets, met it too. Rule 9 again holds to the letter.

### Known gaps that could hurt a user, for the owner to decide
- **A healthy player is dropped while a download's resends wait their turn.** A download at weight 1 ran beside
  100 keyed 40-byte updates every 16 ms at weight 16. The link fell from 2 MB/s, with a 200 kB buffer, to
  100 kB/s. The player kept getting and acknowledging packets, yet `unanswered_since` became 45 s old. From
  10 MB/s with a 1 MB buffer it was 179 s, or 52 s at the demo's weight of 4. A waiting resend counts, as the
  ticket asked, but that was decided before there were channels.
- **An update that expires before the next one is queued loses its object's turn.** With 100 objects every
  16 ms, on a link that carried half of that, a lifetime of 15 ms left 13 of them with no update for 39 s. With
  one of 16 ms or more, or none, all were updated. README.md's "every object gets its turn" doesn't warn of it.
- **Reordering is taken for loss, and the sender never adapts.** On an 80 ms, 1 MB/s path, up to 5 ms of jitter
  on each packet cut a download from 950 kB/s to 120 kB/s. Up to 2 ms did no harm.
- **A download delays the other channels if the path has a deep buffer.** At 250 kB/s with a 1 MB buffer, the
  round trip rose from 80 ms to 4 s, for state updates too.
- **A sender keeps the memory of its largest backlog.** A million keyed messages took 225 MB. Once all were
  acknowledged and their events read, it still held 185 MB.

### Tried, with nothing else wrong
- 6,000 simulated games, with bottlenecks, random loss, delayed acknowledgments, outages in one direction or
  both, stalled links, and frozen players and servers. Also round trips that jump up or down. No timer spun.
- 1,000 random runs, each repeated with the clock negative, at today's date and near each end, with the sender
  moved in memory before each step, and with extra early timer calls. The answers were the same, except that a
  sender made at exactly -2^59 has a first burst of one packet, which no real clock would meet.
- Eight threads with 32 kB stacks, making a process's first senders at once, and a null list of ranges. Valgrind
  found no error or leak. The library also links from C99 and C++, statically, and into a shared object.
- 400,000 probes, 200,000 resends of one message, 200,000 ranges in one acknowledgment in three orders, and 20
  million replacements among messages that stay. Each took a few seconds at most.
- A server that never sets the packet size runs 0.5% more instructions than before that ticket.
- The demo, 96 times on a busy machine, and stopped for 2 s and 12 s midway.
