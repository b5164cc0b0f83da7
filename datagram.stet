// The sending half of a reliable datagram protocol. The server keeps the socket, the payloads and
// the clock, and a Sender says what to send and when.
//
// A label in bold names a rule in NOTES.md, and covers the claims up to the next label.

// A panic would abort the server, so every index and sum has to be proved safe.
must only panic explicitly

import ./core/events { Event, Message, releases }
import ./core/fairness { charged_fairly }
import ./core/flight { BadAck, Flight, PacketSize, Range, covers }
import ./core/longest_wait { LongestWait }
import ./core/outbox { Outbox }
import ./core/pacer { Pacer, Rate }
import ./core/pending { Pending }
import ./core/probes { Probes }
import ./core/round_trip { RoundTrip }
import ./core/shares { Channel, Shares, Weight }
import ./core/window { Window }

// Losing every packet for this many probe timeouts is an outage, and not just congestion.
const outage_timeouts = 3

// The first Moment and the greatest Duration, in microseconds.
const clock_start = -(1 << 59)
const max_duration = 1 << 60

// Its durations are in microseconds. They're plain numbers so that any value can be refused, since
// a Duration that's out of range would abort the server on its way in.
pub data Settings {
  // The largest packet, with its header. It's at most 65,535 bytes. `set_max_packet_size` changes
  // it on a running sender.
  max_packet_size: Int = 1200,
  // The bytes of a packet that aren't messages. It's at least 1, and less than max_packet_size.
  header_size: Int = 16,
  // The round trip to assume until one has been measured. It's from 1 to 2^60.
  initial_round_trip: Int = 333_000,
  // The longest that the peer holds an acknowledgment back. It's from 0 to 2^60.
  max_ack_delay: Int = 25_000,
  // How many full packets may go at once, before the rest are spaced out. It's at least 1. A server
  // that only sends once a tick should allow all that a tick may need.
  max_burst: Int = 10,
  // The longest wait is this, or the shortest probe timeout that the sender has had, if that's
  // longer. Neither a probe nor the pacing waits longer after a packet. It's from 1 to 2^60.
  max_probe_wait: Int = 1_000_000,
}

// The setting that's out of range.
pub type BadSetting =
  | max_packet_size
  | header_size
  | initial_round_trip
  | max_ack_delay
  | max_burst
  | max_probe_wait

// Why a message was refused. Its size is checked before its channel, which is from 0 to 7.
pub type BadMessage = negative_size | too_large | no_such_channel

// No message has had this id, or the one that had it is settled.
pub type BadId = not_pending

// A channel is from 0 to 7, and a weight is from 1 to 16. The channel is checked first.
pub type BadChannel = no_such_channel | bad_weight

// Why a packet size was refused. It has to be more than the header's size, and at most 65,535.
// `message_would_not_fit` means that it's in that range, but has no room for a pending message.
pub type BadPacketSize = too_small | too_large | message_would_not_fit

// A packet that the server has to send now. It already counts as sent.
pub data Packet {
  number: Int,
  // The size of its header and its messages.
  size: Int,
  // Only a probe can have none. Send it anyway, since the peer has to acknowledge every packet.
  messages: List<Message>,
  // Whether it's sent because the peer has been silent.
  is_probe: Bool,
}

pub data Stats {
  bytes_in_flight: Int,
  // How many bytes may be in flight.
  window: Int,
  // How many times losses have slowed the sender.
  slowdowns: Int,
  // The smoothed round trip.
  round_trip: Duration,
  // The messages that haven't been settled, whether or not they've been sent.
  pending_messages: Int,
  // Those of them that are waiting to be sent.
  waiting_messages: Int,
  // The probes since the peer last acknowledged anything in flight.
  unanswered_probes: Int,
  // The earliest time at which a packet or a message that's in flight was first sent, or none if
  // nothing is in flight. A message's time is later by as long as it has waited for resends. Drop
  // the peer when this is too long ago, such as 30 s.
  unanswered_since: Moment?,
  // The largest packet that may be sent now, with its header.
  max_packet_size: Int,
}

pub data ChannelStats {
  weight: Int,
  // Its messages that are waiting for a first send or a resend, and their total size.
  waiting_messages: Int,
  waiting_bytes: Int,
}

type ValidSettings = Settings where 1 <= it.header_size < it.max_packet_size <= 65_535

// The state of sending to one peer. Times are microseconds on the server's clock, which should be
// monotonic and may start anywhere. A time that's before one already given counts as that one.
//
// It never gives up by itself. On each tick, read `unanswered_since` in its stats, and drop the
// peer if that's too long ago, such as 30 s.
//
// A release proves all of this type's claims. Its C header still lists those that begin with
// `every method` or `every pub method` as not proved, which is a fault in how Stet writes headers.
// `stet prove --list-claims` gives their verdicts, method by method.
pub type Sender {
  settings: ValidSettings,
  now: Moment,
  round_trip: RoundTrip,
  flight: Flight,
  outbox: Outbox,
  shares: Shares,
  longest_wait: LongestWait,
  probes: Probes,
  window: Window,
  pacer: Pacer,
  events: Deque<Event> = Deque(),
  // The events that the server has read.
  told: ProofOnly<List<Event>> = proof_only([]),
}
  claim @window.packet_size == @settings.max_packet_size
  claim @pacer.packet_size == @settings.max_packet_size
  claim 0 <= @settings.max_ack_delay <= max_duration
    and 0 < @settings.max_probe_wait <= max_duration
  claim every method except [set_max_packet_size] { @settings == old @settings }
  claim every pub method except [next_packet, on_ack, on_timer] {
    @now == old @now and identical(@flight, old @flight)
  }

  // **Rising numbers.** Only sending a packet moves the count, or puts anything in flight.
  claim every method except [next_packet] {
    @flight.next_number == old @flight.next_number and @flight.only_shrank_from(old @flight)
  }

  // **Bytes in flight.** Only an acknowledgment can overtake a packet, or change the round trip.
  claim every method except [on_ack] {
    @flight.largest_acknowledged == old @flight.largest_acknowledged
      and identical(@round_trip, old @round_trip)
  }

  // **No stale resend.** A settled message never comes back, and a pending one stays as it is,
  // apart from its stopwatch. The methods that are left out have claims of their own.
  claim every method except [queue, queue_on, withdraw, next_packet] {
    @outbox.next_id == old @outbox.next_id
      and every id, entry in @outbox.pending { entry.is_kept((old @outbox.pending).get(id), @now) }
  }

  // **One slowdown.**
  claim every method except [on_ack] { @slows_once_a_burst(old self, []) }

  // **One fate.** Each pending message is waiting to be sent, or else is in flight.
  claim every _, entry in @outbox.pending {
    @outbox.waiting.has(entry.spot()) or @is_in_flight(entry)
  }

  // Each that may be sent fits in a packet, so none can block the queue.
  claim every _, entry in @outbox.pending {
    entry.message.size <= @settings.max_packet_size - @settings.header_size
      or not entry.may_be_sent(@now)
  }

  // Without an acknowledgment, a newer message or a withdrawal, one is only given up when it
  // expires, or when it's outdated and lost.
  claim every method except [on_ack, queue_on, withdraw] {
    every id, entry in old @outbox.pending {
      @outbox.pending.has(id) or entry.has_expired(@now) or @is_outdated_and_lost(entry)
    }
  }

  // Of two messages for one object, the older is outdated.
  claim every id, entry in @outbox.pending {
    every later_id, later in @outbox.pending {
      entry.is_outdated or later_id <= id or not later.is_named(entry.channel, entry.key)
    }
  }

  // No payload leaks, is freed twice, or is freed while it may still be sent.
  claim every id: Int {
    releases(@told, id) + releases(@events.items(), id) + Int(@outbox.pending.has(id))
      == Int(0 <= id < @outbox.next_id)
  }

  // The events say what happened, and each stays until the server reads it.
  claim every method except [on_ack, queue_on, withdraw, next_event] {
    @tells_what_happened(old self, [])
  }
  claim every method except [next_event] { @told == old @told }

  // **No flooding.** Only an acknowledgment grows the window, or earns credit toward that. A new
  // packet size only raises it to two packets.
  claim every method except [on_ack, set_max_packet_size] {
    @window.bytes <= old @window.bytes and @window.credit <= old @window.credit
  }

  // **The longest wait.** It starts at the last packet, and goes by the server's limit and the
  // shortest probe timeout that there has been.
  claim @longest_wait.start <= @now
  claim @flight.was_sent_by(@longest_wait.start)
  claim @longest_wait.limit == @settings.max_probe_wait * 1us
  claim 1ms <= @longest_wait.shortest_timeout <= @probe_timeout()
  claim every pub method {
    @longest_wait.shortest_timeout == min(old @longest_wait.shortest_timeout, @probe_timeout())
  }

  // A probe is due only once its wait is over, and never before a probe timeout or the longest
  // wait, whichever is shorter.
  claim if @probes.is_due { @now >= @probe_deadline() }
  claim if @probes.is_due {
    @now >= @longest_wait.start + min(@probe_timeout(), @longest_wait_length())
  }
  claim every method except [next_packet, on_ack, on_timer] {
    @probes == old @probes and @longest_wait == old @longest_wait
  }

  // **Stuck peers.** A message's stopwatch shows all the time that it has spent in flight, and no
  // other.
  claim every method {
    every id, entry in @outbox.pending {
      entry.stopwatch.elapsed(@now).micros() == (old self).time_in_flight(id, @now)
    }
  }

  claim every _, entry in @outbox.pending { entry.is_timed_by(@flight, @now) }

  // **No starving.** No channel's debt is over one packet, so its lead over another can't move by
  // more than two. Only sending or a smaller packet size moves it, and their claims say by how
  // much.
  claim @shares.owe_at_most(@settings.max_packet_size - @settings.header_size)
  claim every method except [next_packet, set_max_packet_size] {
    @shares.debts == old @shares.debts
  }
  claim every method except [set_weight] { @shares.weights == old @shares.weights }

// Whether the last packet that carried this message is in flight.
spec fn Sender.is_in_flight(self, entry: Pending) -> Bool {
  entry.packets.last() is some(number) and @flight.packets.has(number)
}

// How many microseconds this message will have spent in flight by a later time, with no call before
// then. One that hasn't been queued yet has spent none.
spec fn Sender.time_in_flight(self, id: Int, later: Moment) -> Int {
  entry = @outbox.pending.get(id) else return 0
  entry.stopwatch.elapsed(@now).micros()
    + if @is_in_flight(entry) { later.micros() - @now.micros() } else { 0 }
}

spec fn Sender.is_outdated_and_lost(self, entry: Pending) -> Bool {
  entry.is_outdated and not @is_in_flight(entry)
}

// Whether the packets that have left the flight are just the acknowledged ones and the lost ones.
spec fn Sender.drops_just_the_lost(self, before: Sender, acknowledged: [Range]) -> Bool {
  every number: Int {
    if before.flight.packets.get(number) is some(packet) {
      is_lost = packet.is_lost(@flight.largest_acknowledged, @now, @round_trip.loss_delay())
      @flight.packets.has(number) == not (covers(acknowledged, number) or is_lost)
    }
  }
}

// Whether a full packet would fit in the window.
spec fn Sender.has_room(self) -> Bool { @flight.bytes + @settings.max_packet_size <= @window.bytes }

spec fn Sender.probe_deadline(self) -> Moment {
  timeout = @round_trip.probe_timeout(@settings.max_ack_delay * 1us)
  min(@probes.ready_at(@longest_wait.start, timeout), @longest_wait_end())
}

// Whether there are packets in flight, and none has been overtaken.
spec fn Sender.is_silent(self) -> Bool {
  @flight.packets.size > 0
    and every entry in @flight.packets.entries() { entry.key >= @flight.largest_acknowledged }
}

spec fn Sender.longest_wait_length(self) -> Duration {
  max(@settings.max_probe_wait * 1us, @longest_wait.shortest_timeout)
}

// The latest that the next packet may fall due, whatever the sender is waiting for. The code's
// `@longest_wait.end()` is checked against this.
spec fn Sender.longest_wait_end(self) -> Moment { @longest_wait.start + @longest_wait_length() }

// Whether the unread events were all kept, and gained just one for each thing that has happened.
spec fn Sender.tells_what_happened(self, before: Sender, acknowledged: [Range]) -> Bool {
  every event: Event {
    has_happened = match event {
      :acknowledged(message) => @outbox.has_settled(before.outbox, message)
        and before.outbox.pending[message.id].was_in_any(acknowledged)
      :expired(message) => @outbox.has_settled(before.outbox, message)
        and not before.outbox.pending[message.id].was_in_any(acknowledged)
        and before.outbox.pending[message.id].has_expired(@now)
      :replaced(message) => @outbox.has_settled(before.outbox, message)
        and not before.outbox.pending[message.id].was_in_any(acknowledged)
        and not before.outbox.pending[message.id].has_expired(@now)
        and before.outbox.pending[message.id].is_outdated
      :packet_lost(number) => @has_lost(before, acknowledged, number)
    }

    @events.items().count_of(event) == before.events.items().count_of(event) + Int(has_happened)
  }
}

// Whether the unread events were all kept, and gained just a `replaced` for each settled message.
spec fn Sender.tells_of_replacements(self, before: Sender) -> Bool {
  every event: Event {
    is_new = event is :replaced(message) and @outbox.has_settled(before.outbox, message)
    @events.items().count_of(event) == before.events.items().count_of(event) + Int(is_new)
  }
}

// Whether this packet has left the flight unacknowledged.
spec fn Sender.has_lost(self, before: Sender, acknowledged: [Range], number: Int) -> Bool {
  before.flight.packets.has(number)
    and not @flight.packets.has(number)
    and not covers(acknowledged, number)
}

// The window is cut just if a packet that was sent after the last slowdown has left the flight
// unacknowledged. Then every packet that has been sent so far belongs to this burst.
spec fn Sender.slows_once_a_burst(self, before: Sender, acknowledged: [Range]) -> Bool {
  has_new_loss = any number: Int {
    number >= before.window.burst_end and @has_lost(before, acknowledged, number)
  }

  if @window.slowdowns == before.window.slowdowns {
    not has_new_loss
      and @window.bytes >= before.window.bytes
      and @window.burst_end == before.window.burst_end
  } else {
    has_new_loss
      and @window.slowdowns == before.window.slowdowns + 1
      and @window.burst_end == @flight.next_number
      and @window.bytes <= max(before.window.bytes / 2, 2 * @settings.max_packet_size)
      and @window.credit == 0
  }
}

// Whether this is the expiry that the server asked for, as far as the clock reaches.
spec fn is_expiry_for(expiry: Moment?, asked: Int?) -> Bool {
  match expiry {
    some(time) => asked is some(micros) and time.micros() == max(micros, -(1 << 59))
    none => asked is none or (asked is some(micros) and micros > 1 << 59)
  }
}

export fn default_settings() -> Settings { Settings {} }

export fn Sender.new(settings: Settings, now: Moment) -> Sender fails BadSetting {
  claim never panics
  claim succeeds
    == (1 <= settings.header_size < settings.max_packet_size <= 65_535
      and 0 < settings.initial_round_trip <= 1 << 60
      and 0 <= settings.max_ack_delay <= 1 << 60
      and settings.max_burst >= 1
      and 0 < settings.max_probe_wait <= 1 << 60)

  claim if succeeds { result.settings == settings and result.now == now }
  claim if succeeds {
    result.longest_wait.shortest_timeout == result.probe_timeout()
  }

  claim if succeeds {
    result.flight.packets.size == 0 and result.outbox.pending.is_empty()
  }

  // Every count starts at 0.
  claim if succeeds {
    result.flight.next_number == 0
      and result.outbox.next_id == 0
      and result.probes.unanswered == 0
      and result.window.slowdowns == 0
      and result.window.burst_end == 0
      and result.window.credit == 0
  }

  claim if succeeds {
    result.shares.weights == [1; 8] and result.shares.debts == [0; 8]
  }

  if not 1 <= settings.max_packet_size <= 65_535 { fail :max_packet_size }
  if not 1 <= settings.header_size < settings.max_packet_size { fail :header_size }
  if not 1 <= settings.initial_round_trip <= max_duration { fail :initial_round_trip }
  if not 0 <= settings.max_ack_delay <= max_duration { fail :max_ack_delay }
  if settings.max_burst < 1 { fail :max_burst }
  if not 1 <= settings.max_probe_wait <= max_duration { fail :max_probe_wait }

  round_trip = RoundTrip.new(settings.initial_round_trip * 1us)
  timeout = round_trip.probe_timeout(settings.max_ack_delay * 1us)
  Sender {
    settings,
    now,
    round_trip,
    flight: Flight.new(),
    outbox: Outbox.new(),
    shares: Shares.new(),
    longest_wait: LongestWait.new(now, settings.max_probe_wait * 1us, timeout),
    probes: Probes.new(),
    window: Window.new(settings.max_packet_size),
    pacer: Pacer.new(settings.max_packet_size, settings.max_burst),
  }
}

// Queues a message that takes `size` bytes in a packet, and returns its id. It's sent until it's
// acknowledged, but never at or after `expires_at`. Give none for a message that must arrive.
//
// An expiry is in microseconds, and may be any number. One past the clock's end, 2^59, counts as
// none, and one before its start, -2^59, counts as that start.
//
// The message is on channel 0, and has no key. `queue_on` takes those too.
export fn Sender.queue(edit self, tag: u64, size: Int, expires_at: Int?) -> Int fails BadMessage {
  claim terminates
  claim succeeds == (0 <= size <= @settings.max_packet_size - @settings.header_size)
  claim if fails { identical(self, old self) }
  claim if succeeds {
    result == old @outbox.next_id
      and @outbox.next_id == result + 1
      and @outbox.pending.get(result) is some(entry)
      and entry.message == Message { id: result, tag, size }
      and entry.packets.is_empty()
      and entry.channel == 0
      and entry.key is none
      and not entry.is_outdated
      and is_expiry_for(entry.expires_at, expires_at)
  }

  claim every id: Int {
    id == old @outbox.next_id or @outbox.pending.get(id) == (old @outbox.pending).get(id)
  }

  @queue_on(0, none, tag, size, expires_at)
}

// Queues a message as `queue` does, but on a channel from 0 to 7, and with a key or none.
//
// A key outdates any earlier pending message with the same channel and key, which is never sent
// again. If that one is waiting, it's `replaced` at once, and this one takes its place in line. If
// it's in flight, it's acknowledged or expires as usual, or is `replaced` when it's lost.
export fn Sender.queue_on(
  edit self,
  channel: Int,
  key: u64?,
  tag: u64,
  size: Int,
  expires_at: Int?,
) -> Int fails BadMessage {
  claim terminates
  claim succeeds
    == (0 <= size <= @settings.max_packet_size - @settings.header_size and 0 <= channel <= 7)
  claim if fails { identical(self, old self) }
  claim if succeeds {
    result == old @outbox.next_id
      and @outbox.next_id == result + 1
      and @outbox.pending.get(result) is some(entry)
      and entry.message == Message { id: result, tag, size }
      and entry.packets.is_empty()
      and entry.channel == channel
      and entry.key == key
      and not entry.is_outdated
      and is_expiry_for(entry.expires_at, expires_at)
  }

  // **One fate.** It outdates just the messages with its channel and key. One that was
  // waiting is replaced, and hands over its place. Otherwise the new message goes last.
  claim if succeeds { @outbox.has_outdated_key(old @outbox, channel, key) }
  claim every id: Int {
    id == old @outbox.next_id or (old @outbox.pending).has(id) or not @outbox.pending.has(id)
  }

  claim if succeeds {
    @outbox.pending.get(result) is some(entry)
      and (old @outbox).hands_over(
        channel,
        key,
        if entry.place == result { none } else { entry.place },
      )
  }

  claim @tells_of_replacements(old self)

  if size < 0 { fail :negative_size }
  if size > @room() { fail :too_large }
  known = Channel.of(channel) else fail :no_such_channel
  @outbox.add(tag, size, on_clock(expires_at), known, key, edit @events)
}

// Gives up a pending message, by the id that queuing it returned. It's outdated, as if by a newer
// one with its key, so it's never sent again, and no longer holds up a smaller packet size.
//
// If it's waiting, it's `replaced` at once. If it's in flight, it's acknowledged or expires as
// usual, or is `replaced` when it's lost. Either way it may have arrived, and its payload is freed
// by its event. Withdrawing one that's already outdated changes nothing.
export fn Sender.withdraw(edit self, id: Int) fails BadId {
  claim terminates
  claim succeeds == (old @outbox.pending).has(id)
  claim if fails or (old @outbox.pending).get(id)?.is_outdated == true { identical(self, old self) }

  // **One fate.** It outdates just this message, and any other that was waiting still is.
  claim if (old @outbox.pending).get(id) is some(entry) { @outbox.has_outdated(old @outbox, entry) }

  claim every other: Int {
    other == id or @outbox.pending.get(other) == (old @outbox.pending).get(other)
  }

  claim @outbox.next_id == old @outbox.next_id and @outbox.keeps_waiting(old @outbox)
  claim @tells_of_replacements(old self)

  if not @outbox.pending.has(id) { fail :not_pending }
  _ = @outbox.outdate(id, edit @events)
}

// Sets a channel's weight, which is from 1 to 16, and is 1 at first. The channels that have
// messages waiting share the link in proportion to their weights.
export fn Sender.set_weight(edit self, channel: Int, weight: Int) fails BadChannel {
  claim terminates
  claim succeeds == (0 <= channel <= 7 and 1 <= weight <= 16)
  claim if fails { identical(self, old self) }
  claim identical(@outbox, old @outbox)
  claim if succeeds {
    every other: Channel {
      @shares.weights[other] == if other == channel { weight } else { (old @shares).weights[other] }
    }
  }

  known = Channel.of(channel) else fail :no_such_channel
  @shares.set_weight(known, Weight.of(weight) else fail :bad_weight)
}

// Reads a channel's weight, and how much is waiting on it.
export fn Sender.channel_stats(self, channel: Int) -> ChannelStats fails BadChannel {
  claim terminates
  claim succeeds == (0 <= channel <= 7)
  claim if succeeds { result.weight == @shares.weights[channel] }

  known = Channel.of(channel) else fail :no_such_channel
  ChannelStats {
    weight: @shares.weights[known],
    waiting_messages: @outbox.waiting.counts()[known],
    waiting_bytes: @outbox.waiting.bytes(known),
  }
}

// Sets the size of a full packet, which is more than the header's size, and at most 65,535. From
// now on it limits every packet and new message, and the window and the pacing count by it. The
// window keeps its bytes, but rises to two full packets. The call sends nothing and gives no event.
//
// A message is never split or given up, so a size is refused if it has no room for one that may
// still be sent, whether that's waiting or in flight. Withdraw that message, or try again once it's
// settled. To check this, a smaller size looks at each pending message.
export fn Sender.set_max_packet_size(edit self, size: Int) fails BadPacketSize {
  claim terminates
  claim succeeds
    == (@settings.header_size < size <= 65_535 and every _, entry in @outbox.pending {
      @settings.header_size + entry.message.size <= size or not entry.may_be_sent(@now)
    })

  claim if fails or size == old @settings.max_packet_size { identical(self, old self) }
  claim identical(@outbox, old @outbox) and identical(@events, old @events)
  claim @window.credit == old @window.credit and @pacer.ready_at() == old @pacer.ready_at()
  claim if succeeds {
    @settings == Settings { ..old @settings, max_packet_size: size }
      and @window.bytes == max(old @window.bytes, 2 * size)
  }

  // **No starving.** It cuts just the debts that are over one of the new packets.
  claim every channel: Channel {
    @shares.debts[channel] == min((old @shares).debts[channel], @room() * 720_720)
  }

  if size <= @settings.header_size { fail :too_small }
  if size > 65_535 { fail :too_large }

  room = size - @settings.header_size
  if room < @room() and not @outbox.each_fits(room, @now) { fail :message_would_not_fit }

  @settings = Settings { ..@settings, max_packet_size: size }
  @window.set_packet_size(size)
  @pacer.set_packet_size(size)

  // A channel that still owed for a large message would wait for many of the new packets.
  @shares.limit_debts(room)
}

// Returns the next packet to send, if there's one that may go now. Call it until it returns none.
export fn Sender.next_packet(edit self, now: Moment) -> Packet? {
  claim terminates

  // **Rising numbers.** Each packet takes the next number.
  claim @flight.next_number == old @flight.next_number + if result is none { 0 } else { 1 }
  claim if result is some(packet) { packet.number == old @flight.next_number }

  // **Bytes in flight.** The packet goes in flight with its true size, and no other is touched.
  claim if result is some(packet) {
    @flight.packets.get(packet.number)?.size == packet.size
      and packet.size == @settings.header_size + packet.messages.sum(message => message.size)
  }

  claim every number: Int {
    result?.number == number or @flight.packets.get(number) == (old @flight.packets).get(number)
  }

  // **No stale resend.** It has only pending messages that aren't expired or outdated. Just those
  // record that it carried them, and no message is added.
  claim @now == max(old @now, now) and @outbox.next_id == old @outbox.next_id
  claim if result is some(packet) {
    every message in packet.messages {
      @outbox.pending.get(message.id) is some(entry)
        and entry.message == message
        and not entry.has_expired(@now)
        and not entry.is_outdated
    }
  }

  claim every id, entry in @outbox.pending {
    (old @outbox.pending).get(id) is some(before) and match result {
      some(packet) => entry.follows(before, packet.number, @now, packet.messages)
      none => entry == before
    }
  }

  // **One fate.** Only the window or the pacing holds a waiting message back, and nothing
  // holds back a probe. Any other packet has a message, and keeps to the pacing, for up to the
  // longest wait.
  spec paced_until = old min(@pacer.ready_at(), @longest_wait_end())
  claim match result {
    some(packet) => packet.is_probe or (packet.messages.size > 0 and @now >= paced_until)
    none =>
      not @probes.is_due and (@outbox.waiting.is_empty() or not @has_room() or @now < paced_until)
  }

  // **No flooding.** A packet is never too large, and only a probe goes past the window.
  claim if result is some(packet) {
    packet.size <= @settings.max_packet_size
      and packet.is_probe == old @probes.is_due
      and (packet.is_probe or @flight.bytes <= @window.bytes)
      and not @probes.is_due
  }

  // **The longest wait.** After it, only a packet in flight can hold a message back,
  // and then `on_timer` makes a probe due.
  claim if result is none and @now >= @longest_wait_end() {
    @outbox.waiting.is_empty() or @flight.packets.size > 0
  }

  // Each packet starts the wait for a probe again, and each probe is counted.
  claim match result {
    some(packet) => @longest_wait.start == @now
      and @flight.packets.get(packet.number)?.time == @now
      and @probes.unanswered == old @probes.unanswered + Int(packet.is_probe)
    none => @probes == old @probes and @longest_wait == old @longest_wait
  }

  // However the server calls it, the least gap before a probe keeps doubling, until it reaches the
  // limit or the clock ends.
  claim if result is some(packet) and packet.is_probe and @now.micros() < 1 << 59 {
    (@now - old @longest_wait.start).micros()
      >= max(min(1000 * (1 << old @probes.unanswered), @settings.max_probe_wait), 1000)
  }

  // **No starving.**
  claim match result {
    some(packet) =>
      charged_fairly(@outbox.waiting, @outbox.pending, packet.messages, old @shares, @shares)
    none => @shares.debts == old @shares.debts
  }

  // This keeps the proof of the least gap before a probe quick.
  spec doubled = 1 << @probes.unanswered
  prove @probe_timeout().micros() * doubled >= 1000 * doubled

  @advance(now)
  is_probe = @probes.is_due
  may_send = @send_time() is some(time) and time <= @now
  if not is_probe and not may_send { return none }

  // A wait that the pacing was made to cut short mustn't hold up the next packets instead.
  if @longest_wait.end() <= @now { @pacer.end_wait_by(@longest_wait.end()) }

  // Only a probe goes with nothing waiting.
  messages = if @outbox.waiting.is_empty() {
    @outbox.repeat_oldest(@flight.next_number, @now, @room(), edit @shares)
  } else {
    @outbox.fill(@flight.next_number, @now, @room(), edit @shares)
  }

  prove every _, entry in @outbox.pending {
    @outbox.waiting.has(entry.spot())
      or entry.packets.last() == @flight.next_number
      or @is_in_flight(entry)
  }

  size = @settings.header_size + total_size(messages)
  number = @flight.send(size, @now)
  @longest_wait.on_sent(@now)
  @probes.on_sent()
  @window.on_sent(number, @flight.bytes)
  @pacer.on_sent(@now, size, @rate())
  Packet { number, size, messages, is_probe }
}

// Reports an acknowledgment. `delay_micros` is how long the peer says that it held it, after the
// highest packet in it arrived. It and the ranges can come straight from the network, unchecked.
export fn Sender.on_ack(edit self, now: Moment, ranges: [Range], delay_micros: u64) fails BadAck {
  claim terminates

  // **Bytes in flight.** The packets that it names leave the flight. Any other that leaves was
  // overtaken by one that arrived.
  claim if succeeds {
    every number: Int { not (covers(ranges, number) and @flight.packets.has(number)) }
  }

  claim every number in @flight.largest_acknowledged + 1..@flight.next_number {
    @flight.packets.has(number) == (old @flight.packets).has(number)
  }

  // Just the lost ones do, going by the highest packet that the peer has ever named.
  claim if succeeds { @drops_just_the_lost(old self, ranges) }
  claim @flight.largest_acknowledged >= old @flight.largest_acknowledged
  claim if succeeds {
    every range in ranges { range.last <= @flight.largest_acknowledged }
  }

  claim @flight.largest_acknowledged == old @flight.largest_acknowledged
    or any range in ranges { range.last == @flight.largest_acknowledged }

  // **No stale resend.** It settles just the messages that were ever in a
  // packet that it names, those that have expired, and those that are outdated and lost.
  claim if succeeds { @now == max(old @now, now) }
  claim if succeeds {
    every id, entry in old @outbox.pending {
      @outbox.pending.has(id)
        == not (entry.was_in_any(ranges) or entry.has_expired(@now) or @is_outdated_and_lost(entry))
    }
  }

  // **One slowdown.**
  claim @slows_once_a_burst(old self, ranges)

  // **One fate.**
  claim @tells_what_happened(old self, ranges)

  // **No flooding.** The window gains no more than the bytes that left the flight,
  // so a peer earns nothing by repeating or splitting its acknowledgments.
  claim @window.bytes + @window.credit + @flight.bytes
    <= old (@window.bytes + @window.credit + @flight.bytes)

  // **Bad peers.** Just the acknowledgments that can't be true are refused, and they change
  // nothing.
  claim succeeds == every range in ranges { 0 <= range.first <= range.last < @flight.next_number }
  claim if fails { identical(self, old self) }

  // **The longest wait.** Only news of a packet in flight answers the probes.
  claim @longest_wait.start == old @longest_wait.start
  claim if succeeds and (old @flight).is_answered_by(ranges) {
    @probes.unanswered == 0 and not @probes.is_due
  } else {
    @probes == old @probes and @longest_wait == old @longest_wait and @round_trip == old @round_trip
  }

  largest_before = @flight.largest_acknowledged
  acknowledged = @flight.acknowledge(ranges)

  // This keeps the proof that the longest wait starts after every packet quick.
  prove @flight.was_sent_by(@longest_wait.start)

  // This comes before expiry, so that a message that's known to have arrived is reported that way.
  @outbox.acknowledge(ranges, edit @events)
  @advance(now)

  if not acknowledged.is_empty() { @probes.on_answer() }

  // The peer's delay is that of its highest packet, so only that one measures the round trip.
  newest = acknowledged.max_by(packet => packet.number)
  if newest is some(packet) and packet.number > largest_before {
    promised = @max_ack_delay()
    @round_trip.add_sample(@now - packet.time, believed(delay_micros, promised))
    @longest_wait.on_new_timeout(@round_trip.probe_timeout(promised))
  }

  // This keeps the proof of which messages are settled quick.
  prove every id, entry in old @outbox.pending {
    is_settled = entry.was_in_any(ranges) or entry.has_expired(@now)
    @outbox.pending.get(id) == if is_settled { none } else { entry }
  }

  // Losses come first, so that packets from a burst that has just been found don't grow the window.
  @declare_losses()
  spec after_losses = @window
  for at, packet in acknowledged {
    invariant @window.bytes + @window.credit
      <= after_losses.bytes + after_losses.credit + acknowledged[..at].sum(each => each.size)
    invariant @window.burst_end < @flight.next_number or identical(@window, after_losses)
    invariant @window.bytes >= after_losses.bytes and @window.burst_end == after_losses.burst_end
    invariant @window.slowdowns == after_losses.slowdowns

    @window.on_acknowledged(packet)
  }
}

// Reports that the timer went off. A call that's early, late or repeated does no harm.
export fn Sender.on_timer(edit self, now: Moment) {
  claim terminates
  claim @now == max(old @now, now)

  // **Bytes in flight.** Silence alone loses no packet.
  claim every number in @flight.largest_acknowledged + 1..@flight.next_number {
    @flight.packets.has(number) == (old @flight.packets).has(number)
  }

  claim @drops_just_the_lost(old self, [])

  // **The longest wait.** A probe becomes due just when its wait is over, if a packet is still in
  // flight. That's the longest wait if one had been overtaken.
  claim @longest_wait.start == old @longest_wait.start
    and @probes.unanswered == old @probes.unanswered
  spec due_at = old (if @is_silent() { @probe_deadline() } else { @longest_wait_end() })
  claim @probes.is_due == (old @probes.is_due or (@flight.packets.size > 0 and @now >= due_at))

  // So one is always due by the end of the longest wait.
  claim if @flight.packets.size > 0 and @now >= @longest_wait_end() { @probes.is_due }

  @advance(now)

  // The deadline is read before any loss, since an overtaken packet puts it off. Without that
  // packet it could be long past, and then the resend would go as a probe, past the window.
  deadline = @probe_time() else return
  if @loss_time() is not none { @declare_losses() }
  if not @flight.packets.is_empty() { @probes.on_timer(@now, deadline) }
}

// When to call on_timer and then next_packet, or none if there's nothing to wait for. Any call
// that edits the sender can change it.
export fn Sender.next_timer(self) -> Moment? {
  claim terminates

  // **One fate.** The sender doesn't fall asleep with work to do.
  claim if @outbox.pending.size > 0 or @flight.bytes > 0 { result is not none }

  // Nor does it sleep past an expiry, or past the time when a waiting message may go.
  claim if result is some(time) {
    time >= @now and every _, entry in @outbox.pending {
      if entry.expires_at is some(expiry) { time <= max(expiry, @now) }
    }
  }

  claim if not @outbox.waiting.is_empty() and @has_room() {
    result is some(time) and time <= max(@pacer.ready_at(), @now)
  }

  // **The longest wait.** Nor does it sleep past the end of that.
  claim if @flight.packets.size > 0 or not @outbox.waiting.is_empty() {
    result is some(time) and time <= max(@longest_wait_end(), @now)
  }

  recovery_time = earlier(@loss_time(), @probe_time())
  time = try earlier(recovery_time, earlier(@send_time(), @outbox.next_expiry()))
  max(time, @now)
}

// Returns the oldest event that the server hasn't seen. Call it until it returns none.
export fn Sender.next_event(edit self) -> Event? {
  claim terminates

  // **One fate.**
  claim result == (old @events).items().first()
  claim @told == if result is some(event) { old @told + [event] } else { old @told }
  claim @told + @events.items() == old @told + old @events.items()

  event = try @events.pop_front()
  @told = proof_only(@told + [event])
  event
}

// Returns the messages that aren't settled, oldest first. Before a server drops a sender, it can
// free the payloads of these, and of any events that it hasn't seen.
export fn Sender.pending_messages(self) -> List<Message> {
  claim terminates

  // **One fate.** It lists each message that no event has settled, once.
  claim every message: Message {
    result.count_of(message) == Int(@outbox.pending.get(message.id)?.message == message)
  }

  messages = @outbox.pending.map((_, entry) => entry.message)
  prove every i in 0..messages.size {
    every j in 0..i { messages[i] != messages[j] }
  }

  prove every message: Message { messages.count_of(message) <= 1 }

  messages.sorted_by(message => message.id)
}

export fn Sender.stats(self) -> Stats {
  // **Bytes in flight.**
  claim result.bytes_in_flight == @flight.packets.entries().sum(entry => entry.value.size)
  claim result.window == @window.bytes and result.slowdowns == @window.slowdowns
  claim result.unanswered_probes == @probes.unanswered
  claim result.max_packet_size == @settings.max_packet_size

  // **Stuck peers.** `unanswered_since` is at least as old as the time that any packet or message
  // that's in flight has spent there.
  claim every entry in @flight.packets.entries() {
    result.unanswered_since is some(since) and since <= entry.value.time
  }

  claim every _, entry in @outbox.pending {
    if @is_in_flight(entry) {
      result.unanswered_since is some(since) and @now - since >= entry.stopwatch.elapsed(@now)
    }
  }

  // And one of them has spent just that long, so a peer is never blamed for a wait in line.
  claim if result.unanswered_since is some(since) {
    (any entry in @flight.packets.entries() { entry.value.time == since })
      or any _, entry in @outbox.pending {
        @is_in_flight(entry) and @now - since == entry.stopwatch.elapsed(@now)
      }
  }

  Stats {
    bytes_in_flight: @flight.bytes,
    window: @window.bytes,
    slowdowns: @window.slowdowns,
    round_trip: @round_trip.smoothed,
    pending_messages: @outbox.pending.size,
    waiting_messages: @outbox.waiting.size(),
    unanswered_probes: @probes.unanswered,
    unanswered_since: earlier(@flight.oldest_time(), @outbox.oldest_resent()),
    max_packet_size: @settings.max_packet_size,
  }
}

fn Sender.advance(edit self, now: Moment) {
  claim @now == max(old @now, now)
  claim every id, entry in old @outbox.pending {
    @outbox.pending.has(id) == not entry.has_expired(@now)
  }

  claim every _, entry in @outbox.pending { not entry.has_expired(@now) }

  @now = max(@now, now)
  @outbox.expire(@now, edit @events)
}

fn Sender.declare_losses(edit self) {
  proved require every _, entry in @outbox.pending { not entry.has_expired(@now) }

  claim every id, entry in old @outbox.pending {
    @outbox.pending.has(id) == not @is_outdated_and_lost(entry)
  }

  claim @flight.largest_acknowledged == old @flight.largest_acknowledged
  claim every number: Int {
    number < @flight.largest_acknowledged
      or @flight.packets.has(number) == (old @flight.packets).has(number)
  }

  claim @drops_just_the_lost(old self, [])
  claim @flight.bytes <= old @flight.bytes

  outage = @probe_timeout() * outage_timeouts
  lost = @flight.declare_losses(@now, @round_trip.loss_delay())
  @window.on_lost(lost, @flight.next_number, outage)
  @outbox.lose(lost, @now, edit @events)

  prove every _, entry in old @outbox.pending {
    entry.was_last_in(lost) == ((old self).is_in_flight(entry) and not @is_in_flight(entry))
  }

  prove every id, entry in @outbox.pending { entry.is_kept((old @outbox.pending).get(id), @now) }
  prove every _, entry in @outbox.pending { entry.is_timed_by(@flight, @now) }
}

// When the next packet may go, if there's a message for it and the window has room.
fn Sender.send_time(self) -> Moment? {
  if @outbox.waiting.is_empty() or not @window.has_room(@flight.bytes) { return none }
  min(@pacer.ready_at(), @longest_wait.end())
}

// A window is sent in less than a round trip, so that pacing doesn't keep it from growing.
fn Sender.rate(self) -> Rate {
  round_trip = @round_trip.smoothed
  per = if @window.is_doubling() { round_trip / 2 } else { round_trip * 4 / 5 }
  Rate { bytes: @window.bytes, per }
}

fn Sender.loss_time(self) -> Moment? { @flight.next_loss_time(@round_trip.loss_delay()) }

// A packet that has been overtaken will be lost without a probe's help, so then one waits as long
// as it may.
fn Sender.probe_time(self) -> Moment? {
  if @flight.packets.is_empty() {
    none
  } else if @loss_time() is not none {
    @longest_wait.end()
  } else {
    min(@probes.ready_at(@longest_wait.start, @probe_timeout()), @longest_wait.end())
  }
}

fn Sender.probe_timeout(self) -> Duration { @round_trip.probe_timeout(@max_ack_delay()) }

fn Sender.max_ack_delay(self) -> Duration { @settings.max_ack_delay * 1us }

// The bytes that a packet has for messages.
fn Sender.room(self) -> PacketSize { @settings.max_packet_size - @settings.header_size }

// This is a function of its own to keep the proof that it can't overflow quick.
fn total_size(messages: [Message]) -> PacketSize {
  proved require messages.sum(message => message.size) <= 65_535

  claim result == messages.sum(message => message.size)

  messages.sum(message => message.size)
}

// An expiry that the clock never reaches is none.
fn on_clock(micros: Int?) -> Moment? { Moment.checked_from_micros(max(try micros, clock_start)) }

// Any delay beyond what the peer promised counts as part of the round trip.
fn believed(micros: u64, promised: Duration) -> Duration {
  if micros < promised.micros() { Int(micros) * 1us } else { promised }
}

fn earlier(a: Moment?, b: Moment?) -> Moment? {
  if a is some(first) and b is some(second) { min(first, second) } else { a else b }
}
