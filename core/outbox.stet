// Keeps each message from when it's queued until it's settled.

import ./events { Event, Message, releases }
import ./fairness { charged_fairly, shares_agree }
import ./flight { PacketSize, Range, Sent }
import ./index { Index }
import ./lines { Lines, Spot }
import ./pending { Pending }
import ./repeats { Repeat, choose_repeats }
import ./shares { Channel, Shares }
import ./trips { Trip }

pub type Outbox {
  // The messages that aren't settled, by id.
  pub readonly pending: Map<Int, Pending> = Map(),
  // Those that need to be sent.
  pub readonly waiting: Lines,
  index: Index,
  pub readonly next_id: Int = 0,
}
  claim @index.agrees_with(@pending) and @next_id >= 0
  claim every id, entry in @pending { entry.message.id == id and 0 <= id < @next_id }

  // No two messages share a place, so the one that's waiting at a message's spot is that message.
  claim every id, entry in @pending {
    entry.place <= id
      and every other_id, other in @pending { entry.place != other.place or id == other_id }
  }

  claim every spot: Spot {
    if @waiting.at(spot) is some(waiter) {
      @pending.get(waiter.id) is some(entry)
        and entry.spot() == spot
        and entry.waiter() == waiter
        and not entry.is_outdated
    }
  }

  // A message that's in flight is never waiting too.
  claim every _, entry in @pending {
    entry.stopwatch is :stopped(_) or not @waiting.has(entry.spot())
  }

// Whether each message that was waiting still is, unless it has been settled.
pub spec fn Outbox.keeps_waiting(self, before: Outbox) -> Bool {
  every _, entry in @pending {
    @waiting.has(entry.spot()) or not before.waiting.has(entry.spot())
  }
}

// Whether this message is pending, and isn't outdated.
spec fn Outbox.can_send(self, message: Message) -> Bool {
  @pending.get(message.id) is some(entry) and entry.message == message and not entry.is_outdated
}

// Whether just these messages record that this packet carries them, and each could be sent.
spec fn Outbox.has_sent(self, before: Outbox, sent: [Message], packet: Int, now: Moment) -> Bool {
  @next_id == before.next_id
    and (every message in sent { @can_send(message) })
    and (every id: Int { @pending.has(id) == before.pending.has(id) })
    and every id, entry in @pending { entry.follows(before.pending[id], packet, now, sent) }
}

// Whether no message has been added.
spec fn Outbox.gained_nothing(self, before: Outbox) -> Bool {
  @next_id == before.next_id and every id: Int { before.pending.has(id) or not @pending.has(id) }
}

// Whether this message is as it was, unless it's lost. Then it's settled if it was outdated, and
// otherwise is back in line, with its stopwatch stopped.
spec fn Outbox.has_dealt_with(self, entry: Pending, is_lost: Bool, now: Moment) -> Bool {
  if not is_lost {
    @pending.get(entry.message.id) == entry
  } else if entry.is_outdated {
    not @pending.has(entry.message.id)
  } else {
    @pending.get(entry.message.id) == entry.stopped_at(now) and @waiting.has(entry.spot())
  }
}

// Whether this message was pending, with this tag and size, and no longer is.
pub spec fn Outbox.has_settled(self, before: Outbox, message: Message) -> Bool {
  before.pending.get(message.id)?.message == message and not @pending.has(message.id)
}

// Whether just the messages with this channel and key were outdated, and just those of them that
// were waiting were settled.
pub spec fn Outbox.has_outdated_key(self, before: Outbox, channel: Int, key: u64?) -> Bool {
  every id, entry in before.pending {
    if entry.is_named(channel, key) {
      @has_outdated(before, entry)
    } else {
      @pending.get(id) == entry
    }
  }
}

// Whether this message was settled if it was waiting, and otherwise was only marked as outdated.
pub spec fn Outbox.has_outdated(self, before: Outbox, entry: Pending) -> Bool {
  if before.waiting.has(entry.spot()) {
    not @pending.has(entry.message.id)
  } else {
    @pending.get(entry.message.id) == Pending { ..entry, is_outdated: true }
  }
}

// Whether this is the place of the waiting message with this channel and key, or none if there's
// none.
pub spec fn Outbox.hands_over(self, channel: Int, key: u64?, place: Int?) -> Bool {
  match place {
    some(_) => any _, entry in @pending {
      entry.is_named(channel, key) and @waiting.has(entry.spot()) and entry.place == place
    }
    none => every _, entry in @pending {
      not (entry.is_named(channel, key) and @waiting.has(entry.spot()))
    }
  }
}

type Outcome = acknowledged | expired | replaced

// Whether the events gained one for each message that was settled, with this outcome, and no other.
spec fn Outbox.reports(
  self,
  before: Outbox,
  earlier: [Event],
  events: [Event],
  outcome: Outcome,
) -> Bool {
  @reports_with_losses(before, earlier, events, outcome, [])
}

// The same, but with one more for each of these packets.
spec fn Outbox.reports_with_losses(
  self,
  before: Outbox,
  earlier: [Event],
  events: [Event],
  outcome: Outcome,
  lost: [Sent],
) -> Bool {
  has_right_events = every event: Event {
    is_new = match event {
      :acknowledged(message) => outcome == :acknowledged and @has_settled(before, message)
      :expired(message) => outcome == :expired and @has_settled(before, message)
      :replaced(message) => outcome == :replaced and @has_settled(before, message)
      :packet_lost(number) => any packet in lost { packet.number == number }
    }

    events.count_of(event) == earlier.count_of(event) + Int(is_new)
  }

  has_right_events and every id: Int {
    releases(events, id) + Int(@pending.has(id))
      == releases(earlier, id) + Int(before.pending.has(id)) + Int(before.next_id <= id < @next_id)
  }
}

pub fn Outbox.new() -> Outbox { Outbox { waiting: Lines.new(), index: Index.new() } }

// Queues a message, outdates any with its channel and key, and returns its id.
pub fn Outbox.add(
  edit self,
  tag: u64,
  size: PacketSize,
  expires_at: Moment?,
  channel: Channel,
  key: u64?,
  edit events: Deque<Event>,
) -> Int {
  claim result == old @next_id and @next_id == result + 1
  claim @keeps_waiting(old self)
  claim @pending.get(result) is some(entry)
    and entry.message == Message { id: result, tag, size }
    and entry.expires_at == expires_at
    and entry.channel == channel
    and entry.key == key
    and not entry.is_outdated
    and @waiting.has(entry.spot())
    and entry.packets.is_empty()
    and entry.stopwatch == :stopped(0s)
  claim @has_outdated_key(old self, channel, key)
  claim every id: Int {
    id == result or (old @pending).has(id) or not @pending.has(id)
  }

  claim @reports(old self, old events.items(), events.items(), :replaced)
  claim @pending.get(result) is some(entry)
    and (old self).hands_over(channel, key, if entry.place == result { none } else { entry.place })

  id = @next_id
  older = @index.find(channel, key)
  place = if older is some(other) { @outdate(other, edit events) else id } else { id }
  entry = Pending { message: Message { id, tag, size }, expires_at, channel, place, key }
  @waiting.join(entry.spot(), entry.waiter())
  @index.add(entry)
  @pending[id] = entry
  @next_id += 1
  id
}

// Outdates a message. If it was waiting, it's settled, and its place is returned.
pub fn Outbox.outdate(edit self, id: Int, edit events: Deque<Event>) -> Int? {
  proved require @pending.has(id)

  spec before = old @pending[id]
  claim @has_outdated(old self, before)
  claim every other: Int {
    other == id or @pending.get(other) == (old @pending).get(other)
  }

  claim @keeps_waiting(old self) and @next_id == old @next_id
  claim @reports(old self, old events.items(), events.items(), :replaced)
  claim result == if (old @waiting).has(before.spot()) { before.place } else { none }
  claim if before.is_outdated { identical(self, old self) and identical(events, old events) }

  edit entry = @pending.get(id) else never
  if entry.is_outdated { return none }
  if @waiting.has(entry.spot()) {
    place = entry.place
    events.push_back(:replaced(@settle(id)))
    return place
  }

  @index.mark_outdated(edit entry)
  none
}

// Whether each message that may still be sent would fit in `room` bytes. It looks at them all,
// since an index by size would slow every message down.
pub fn Outbox.each_fits(self, room: PacketSize, now: Moment) -> Bool {
  claim result
    == every _, entry in @pending { entry.message.size <= room or not entry.may_be_sent(now) }

  @pending.all(
    (_, entry) => entry.message.size <= room
      or entry.is_outdated
      or (entry.expires_at is some(time) and time <= now)
  )
}

// Takes the waiting messages for a packet that has `room` bytes for them. None jumps its turn to
// fill a gap, since a stream of small ones could then starve a large one.
pub fn Outbox.fill(
  edit self,
  packet: Int,
  now: Moment,
  room: PacketSize,
  edit shares: Shares,
) -> List<Message> {
  claim result.sum(message => message.size) <= room
  claim @has_sent(old self, result, packet, now)
  claim every id, entry in @pending {
    (old @waiting).has(entry.spot())
      == (@waiting.has(entry.spot()) or result.any(each => each.id == id))
  }

  claim shares.weights == old shares.weights
  claim if (old shares).owe_at_most(max(room, 1)) { shares.owe_at_most(max(room, 1)) }
  claim charged_fairly(@waiting, @pending, result, old shares, shares)

  // It takes the first waiting messages of each line, and stops only at one that doesn't fit.
  claim every message in result { @pending[message.id].is_ahead_of(@waiting) }
  claim if shares.choose(@waiting.counts()) is some(channel) {
    @waiting.first(channel) is some(waiter)
      and result.sum(message => message.size) + @pending[waiter.id].message.size > room
  }

  claim if not (old @waiting).is_empty()
      and every _, entry in old @pending { entry.is_outdated or entry.message.size <= room } {
    result.size > 0
  }

  var chosen = List<Message>(), left = room
  while shares.choose(@waiting.counts()) is some(channel) {
    decreases @waiting.size()
    invariant chosen.sum(message => message.size) + left == room
    invariant @has_sent(old self, chosen, packet, now)
    invariant every key, each in @pending {
      (old @waiting).has(each.spot())
        == (@waiting.has(each.spot()) or chosen.any(message => message.id == key))
    }

    invariant every message in chosen { @pending[message.id].is_ahead_of(@waiting) }
    invariant chosen.size > 0 or identical(self, old self)
    invariant charged_fairly(@waiting, @pending, chosen, old shares, shares)

    spec before = @pending
    waiter = @waiting.first(channel) else never
    if waiter.size > left { break }

    left -= waiter.size
    shares.charge(channel, waiter.size)
    chosen.push(@send_first(waiter.id, packet, now))
    prove charged_fairly(@waiting, before, chosen, old shares, shares)
    proof shares_agree(before, @pending, chosen)
  }

  chosen
}

// Moves a message from the front of its line into this packet.
fn Outbox.send_first(edit self, id: Int, packet: Int, now: Moment) -> Message {
  proved require @pending.get(id) is some(entry) and @waiting.is_first(entry.spot())

  spec before = old @pending[id]
  claim result == before.message and @has_sent(old self, [result], packet, now)
  claim @waiting.has_left(old @waiting, before.spot())

  edit entry = @pending.get(id) else never
  @waiting.leave_first(entry.spot())
  @index.mark_sent(edit entry, packet, now)
  entry.message
}

// Chooses the messages for a probe when none is waiting. It repeats those that have gone longest
// without an acknowledgment, ignoring any that are outdated. Those that it has no room for just
// stay in flight.
pub fn Outbox.repeat_oldest(
  edit self,
  packet: Int,
  now: Moment,
  room: PacketSize,
  edit shares: Shares,
) -> List<Message> {
  proved require @waiting.is_empty()

  claim result.sum(message => message.size) <= room
  claim @has_sent(old self, result, packet, now)
  claim identical(@waiting, old @waiting)
  claim shares.weights == old shares.weights
  claim if (old shares).owe_at_most(max(room, 1)) { shares.owe_at_most(max(room, 1)) }

  oldest = @index.trips.oldest_packet() else return []
  var repeats = @index.trips.current_in(oldest).map(id => {
    entry = @pending.get(id) else never
    Repeat { message: entry.message, spot: entry.spot() }
  })

  repeats.sort_by(repeat => repeat.spot.place)
  messages = choose_repeats(repeats, room, edit shares)
  for at, message in messages {
    invariant @has_sent(old self, messages[..at], packet, now)
    invariant identical(@waiting, old @waiting)

    @send_again(message, packet, now)
  }

  messages
}

// Records that this packet carries a message that's already in flight.
fn Outbox.send_again(edit self, message: Message, packet: Int, now: Moment) {
  proved require @can_send(message) and @waiting.is_empty()

  claim @has_sent(old self, [message], packet, now)
  claim identical(@waiting, old @waiting)

  edit entry = @pending.get(message.id) else never
  @index.mark_sent(edit entry, packet, now)
}

// Settles each message that was ever in one of these packets.
pub fn Outbox.acknowledge(edit self, ranges: [Range], edit events: Deque<Event>) {
  claim every id, entry in @pending { (old @pending).get(id) == entry }
  claim every id, entry in old @pending { @pending.has(id) == not entry.was_in_any(ranges) }
  claim @keeps_waiting(old self)
  claim @next_id == old @next_id
  claim @reports(old self, old events.items(), events.items(), :acknowledged)

  for at, range in ranges {
    invariant every id, entry in @pending { (old @pending).get(id) == entry }
    invariant every id, entry in old @pending {
      @pending.has(id) == not entry.was_in_any(ranges[..at])
    }

    invariant @keeps_waiting(old self)
    invariant @reports(old self, old events.items(), events.items(), :acknowledged)

    @acknowledge_range(range, edit events)
  }
}

fn Outbox.acknowledge_range(edit self, range: Range, edit events: Deque<Event>) {
  claim @reports(old self, old events.items(), events.items(), :acknowledged)

  claim every id, entry in @pending { (old @pending).get(id) == entry and not entry.was_in(range) }
  claim every id, entry in old @pending { @pending.has(id) or entry.was_in(range) }
  claim @keeps_waiting(old self)
  claim @next_id == old @next_id

  while @first_trip_from(range.first) is some((packet, id)) {
    decreases @pending.size
    invariant every key, entry in @pending { (old @pending).get(key) == entry }
    invariant every key, entry in old @pending { @pending.has(key) or entry.was_in(range) }
    invariant @keeps_waiting(old self)
    invariant @reports(old self, old events.items(), events.items(), :acknowledged)

    if packet > range.last { break }
    events.push_back(:acknowledged(@settle(id)))
  }
}

// Settles each message whose time is up, even if it's in flight.
pub fn Outbox.expire(edit self, now: Moment, edit events: Deque<Event>) {
  claim every id, entry in @pending {
    (old @pending).get(id) == entry and not entry.has_expired(now)
  }

  claim every id, entry in old @pending { @pending.has(id) or entry.has_expired(now) }
  claim @keeps_waiting(old self)
  claim @next_id == old @next_id
  claim @reports(old self, old events.items(), events.items(), :expired)

  while @index.first_expiry() is some((time, id)) {
    decreases @pending.size
    invariant every key, entry in @pending { (old @pending).get(key) == entry }
    invariant every key, entry in old @pending { @pending.has(key) or entry.has_expired(now) }
    invariant @keeps_waiting(old self)
    invariant @reports(old self, old events.items(), events.items(), :expired)

    if time > now { break }
    events.push_back(:expired(@settle(id)))
  }
}

pub fn Outbox.next_expiry(self) -> Moment? { @index.first_expiry()?.0 }

// The earliest time on any running stopwatch, leaving out messages that are on their first trip.
pub fn Outbox.oldest_resent(self) -> Moment? {
  claim every _, entry in @pending {
    if entry.stopwatch is :running(since) and entry.packets.size != 1 {
      result is some(time) and time <= since
    }
  }

  claim if result is some(time) {
    any _, entry in @pending { entry.stopwatch == :running(time) }
  }

  @index.oldest_resent()
}

// Reports each of these packets as lost, and deals with the messages that it was the last to carry.
pub fn Outbox.lose(edit self, lost: [Sent], now: Moment, edit events: Deque<Event>) {
  proved require every i in 0..lost.size {
    every j in 0..i { lost[j].number < lost[i].number }
  }

  claim every _, entry in old @pending { @has_dealt_with(entry, entry.was_last_in(lost), now) }
  claim @gained_nothing(old self) and @keeps_waiting(old self)
  claim @reports_with_losses(old self, old events.items(), events.items(), :replaced, lost)

  for at, packet in lost {
    invariant every _, entry in old @pending {
      @has_dealt_with(entry, entry.was_last_in(lost[..at]), now)
    }

    invariant @gained_nothing(old self) and @keeps_waiting(old self)
    invariant @reports_with_losses(
      old self,
      old events.items(),
      events.items(),
      :replaced,
      lost[..at],
    )

    events.push_back(:packet_lost(packet.number))
    @lose_trips(packet.number, now, edit events)
  }
}

fn Outbox.lose_trips(edit self, packet: Int, now: Moment, edit events: Deque<Event>) {
  claim every _, entry in old @pending {
    @has_dealt_with(entry, entry.packets.last() == packet, now)
  }

  claim @gained_nothing(old self) and @keeps_waiting(old self)
  claim @reports(old self, old events.items(), events.items(), :replaced)

  ids = @index.trips.all_in(packet)
  for at, id in ids {
    invariant every key, each in old @pending {
      @has_dealt_with(each, ids[..at].has(key) and each.packets.last() == packet, now)
    }

    invariant @gained_nothing(old self) and @keeps_waiting(old self)
    invariant @reports(old self, old events.items(), events.items(), :replaced)

    @lose_trip(packet, id, now, edit events)
  }
}

// A message is lost only with the last packet that carried it.
fn Outbox.lose_trip(edit self, packet: Int, id: Int, now: Moment, edit events: Deque<Event>) {
  proved require @pending.has(id)

  spec before = old @pending[id]
  claim @has_dealt_with(before, before.packets.last() == packet, now)
  claim every other: Int {
    other == id or @pending.get(other) == (old @pending).get(other)
  }

  claim @keeps_waiting(old self) and @next_id == old @next_id
  claim @reports(old self, old events.items(), events.items(), :replaced)

  edit entry = @pending.get(id) else never
  if entry.packets.last() != packet { return }
  if entry.is_outdated {
    events.push_back(:replaced(@settle(id)))
  } else {
    @waiting.join(entry.spot(), entry.waiter())
    @index.mark_lost(edit entry, now)
  }
}

// The first trip of any pending message, outdated or not, in this packet or a later one.
fn Outbox.first_trip_from(self, packet: Int) -> Trip? {
  claim if result is some((number, id)) {
    number >= packet and @pending.get(id) is some(entry) and entry.packets.has(number)
  }

  claim every _, entry in @pending {
    every number in entry.packets {
      number < packet or (result is some(trip) and trip.0 <= number)
    }
  }

  @index.trips.first_from(packet)
}

// Forgets a message, so that nothing can send it again.
fn Outbox.settle(edit self, id: Int) -> Message {
  proved require @pending.has(id)

  claim (old @pending).get(id)?.message == result
  claim @pending.size == old @pending.size - 1
  claim not @pending.has(id) and @next_id == old @next_id and @keeps_waiting(old self)
  claim every other: Int {
    other == id or @pending.get(other) == (old @pending).get(other)
  }

  entry = @pending.swap_remove(id) else never
  if entry.stopwatch is :stopped(_) { @waiting.leave(entry.spot()) }
  @index.remove(entry)
  entry.message
}
