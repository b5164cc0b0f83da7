// Finds pending messages by packet, by key and by time. Each thing that can happen to a message is
// one call here, which changes the message and every lookup together.

import sorted
import ./pending { Pending }
import ./shares { Channel }
import ./trips { Trips }

// Times, each with a message's id, earliest first.
type Timeline = sorted.SortedMap<(Moment, Int), ()>

pub type Index {
  pub readonly trips: Trips,
  // The id of each message that has a key and isn't outdated, by its channel and key.
  newest: Map<(Int, u64), Int> = Map(),
  // The expiry of each message that has one.
  expiries: Timeline,
  // The stopwatch's time of each message that's in flight, and has been sent more than once. One
  // that's on its first trip has its packet's time, so most never need an entry.
  resent: Timeline,
}
  claim @expiries.is_valid() and @resent.is_valid()

// Whether each lookup agrees with these messages, both ways.
pub spec fn Index.agrees_with(self, pending: Map<Int, Pending>) -> Bool {
  @trips.agree_with(pending)
    and @has_keys_of(pending)
    and @has_expiries_of(pending)
    and @has_resends_of(pending)
}

spec fn Index.has_keys_of(self, pending: Map<Int, Pending>) -> Bool {
  has_each = every id, entry in pending {
    if entry.key is some(key) { entry.is_outdated or @newest.get((entry.channel, key)) == id }
  }

  has_each and every name, id in @newest {
    pending.get(id) is some(entry)
      and entry.channel == name.0
      and entry.key == name.1
      and not entry.is_outdated
  }
}

spec fn Index.has_expiries_of(self, pending: Map<Int, Pending>) -> Bool {
  has_each = every id, entry in pending {
    if entry.expires_at is some(time) { @expiries.has((time, id)) }
  }

  has_each and every expiry: (Moment, Int) {
    if @expiries.has(expiry) {
      pending.get(expiry.1) is some(entry) and entry.expires_at == expiry.0
    }
  }
}

spec fn Index.has_resends_of(self, pending: Map<Int, Pending>) -> Bool {
  has_each = every id, entry in pending {
    if entry.stopwatch is :running(since) { entry.packets.size == 1 or @resent.has((since, id)) }
  }

  has_each and every resend: (Moment, Int) {
    if @resent.has(resend) {
      pending.get(resend.1) is some(entry)
        and entry.stopwatch == :running(resend.0)
        and entry.packets.size > 1
    }
  }
}

pub fn Index.new() -> Index {
  Index { trips: Trips.new(), expiries: sorted.SortedMap.new(), resent: sorted.SortedMap.new() }
}

pub fn Index.is_empty(self) -> Bool {
  @trips.is_empty() and @newest.is_empty() and @expiries.is_empty() and @resent.is_empty()
}

// The id of the message with this channel and key that isn't outdated.
pub fn Index.find(self, channel: Channel, key: u64?) -> Int? { @newest.get((channel, try key)) }

// The earliest expiry, and its message's id.
pub fn Index.first_expiry(self) -> (Moment, Int)? { @expiries.first()?.key }

// The earliest time on any running stopwatch, leaving out messages that are on their first trip.
pub fn Index.oldest_resent(self) -> Moment? { @resent.first().map(entry => entry.key.0) }

// Adds a message that has just been queued.
pub fn Index.add(edit self, entry: Pending) {
  if entry.expires_at is some(time) { _ = @expiries.put((time, entry.message.id), ()) }
  if entry.key is some(key) { @newest[(entry.channel, key)] = entry.message.id }
}

// Records that this packet carries the message, and runs its stopwatch.
pub fn Index.mark_sent(edit self, edit entry: Pending, packet: Int, now: Moment) {
  since = entry.stopwatch.since(now)
  entry.stopwatch = :running(since)
  if not entry.packets.is_empty() { _ = @resent.put((since, entry.message.id), ()) }
  entry.packets.push(packet)
  @trips.add(packet, entry.message.id)
}

// Stops the stopwatch of a message whose last packet is lost.
pub fn Index.mark_lost(edit self, edit entry: Pending, now: Moment) {
  @forget_resend(entry)
  entry.stopwatch = :stopped(entry.stopwatch.elapsed(now))
}

// Marks a message that wasn't outdated, and frees its key for a newer one.
pub fn Index.mark_outdated(edit self, edit entry: Pending) {
  @forget_key(entry)
  @trips.outdate(entry)
  entry.is_outdated = true
}

// Forgets a message that's settled.
pub fn Index.remove(edit self, entry: Pending) {
  if entry.expires_at is some(time) { _ = @expiries.remove((time, entry.message.id)) }
  @forget_resend(entry)
  @forget_key(entry)
  @trips.remove(entry)
}

fn Index.forget_resend(edit self, entry: Pending) {
  if entry.packets.size == 1 { return }
  if entry.stopwatch is :running(since) { _ = @resent.remove((since, entry.message.id)) }
}

// An outdated message's key may belong to a newer one by now.
fn Index.forget_key(edit self, entry: Pending) {
  if entry.key is some(key) and not entry.is_outdated {
    _ = @newest.swap_remove((entry.channel, key))
  }
}
