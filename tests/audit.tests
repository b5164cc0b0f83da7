// Checks a Sender against the rules in NOTES.md and README.md after every call. It sees only what a
// server would, and keeps its own record of all that has happened, in plain lists.

import ../core/events { Event, Message }
import ../core/flight { Range }
import ../datagram { ChannelStats, Packet, Sender, Settings, Stats }
import ./model { Debts, Estimate, Throttle }

pub type Fate = open | acknowledged | lost | expired | replaced

pub data PacketRecord {
  size: Int,
  time: Moment,
  ids: List<Int>,
  fate: Fate = :open,
  lost_at: Moment? = none,
}

pub data MessageRecord {
  size: Int,
  expires_at: Moment?,
  channel: Int,
  key: u64?,
  place: Int,
  is_outdated: Bool = false,
  fate: Fate = :open,
  reported: Fate = :open,
  last_packet: Int? = none,
  // When it was first sent, and later by each wait for a resend.
  sent_at: Moment? = none,
  time_in_flight: Duration = 0s,
}

pub data Audit {
  sender: Sender,
  settings: Settings,
  now: Moment,
  // These are indexed by packet number and by message id.
  packets: List<PacketRecord> = [],
  messages: List<MessageRecord> = [],
  highest_acknowledged: Int = -1,
  estimate: Estimate,
  // Every probe timeout that the sender has had.
  timeouts: List<Duration>,
  is_probe_due: Bool = false,
  unanswered_probes: Int = 0,
  throttle: Throttle,
  debts: Debts = Debts {},
}

pub fn Audit.new(settings: Settings, now: Moment = Moment.epoch()) -> Audit {
  estimate = Estimate.new(settings.initial_round_trip * 1us)
  Audit {
    sender: Sender.new(settings, now),
    settings,
    now,
    estimate,
    timeouts: [estimate.probe_timeout(settings.max_ack_delay * 1us)],
    throttle: Throttle.new(settings.max_packet_size, settings.max_burst),
  }
}

pub fn Audit.queue(edit self, size: Int, expires_at: Moment?, channel: Int = 0, key: u64? = none) {
  (id, tag) = (@messages.size, u64(@messages.size) + 1000)
  micros = expires_at.map(time => time.micros())
  if @settings.header_size + size > @settings.max_packet_size {
    expect @sender.queue_on(channel, key, tag, size, micros) fails :too_large
    return
  }

  if not 0 <= channel <= 7 {
    expect @sender.queue_on(channel, key, tag, size, micros) fails :no_such_channel
    return
  }

  if channel == 0 and key is none {
    expect @sender.queue(tag, size, micros) == id
  } else {
    expect @sender.queue_on(channel, key, tag, size, micros) == id
  }

  var place = id
  for older in 0..id {
    message = @messages[older]
    if key is none or message.key != key or message.channel != channel { continue }
    if @is_waiting(message) { place = message.place }
    @outdate(older)
  }

  @messages.push(MessageRecord { size, expires_at, channel, key, place })
  expect @sender.next_event() is none
}

pub fn Audit.withdraw(edit self, id: Int) {
  before = @sender.stats()
  if @messages.get(id)?.fate == :open {
    @sender.withdraw(id)
    @outdate(id)
  } else {
    expect @sender.withdraw(id) fails :not_pending
  }

  @check(before, [])
}

fn Audit.outdate(edit self, id: Int) {
  @messages[id].is_outdated = true
  if not @is_waiting(@messages[id]) { return }
  @messages[id].fate = :replaced
  expect @sender.next_event() == :replaced(@message(id))
  @report(@message(id), :replaced)
}

pub fn Audit.set_weight(edit self, channel: Int, weight: Int) {
  if not 0 <= channel <= 7 {
    expect @sender.set_weight(channel, weight) fails :no_such_channel
  } else if not 1 <= weight <= 16 {
    expect @sender.set_weight(channel, weight) fails :bad_weight
  } else {
    @sender.set_weight(channel, weight)
    @debts.weights[channel] = weight
  }
}

pub fn Audit.set_max_packet_size(edit self, size: Int) {
  before = @sender.stats()
  if size <= @settings.header_size {
    expect @sender.set_max_packet_size(size) fails :too_small
  } else if size > 65_535 {
    expect @sender.set_max_packet_size(size) fails :too_large
  } else if @messages.any(each => @may_be_sent(each) and @settings.header_size + each.size > size) {
    expect @sender.set_max_packet_size(size) fails :message_would_not_fit
  } else {
    @sender.set_max_packet_size(size)
    @settings.max_packet_size = size
    @throttle.resize(size)
    @debts.cut_to(size - @settings.header_size)
  }

  @check(before, [])
}

pub fn Audit.next_packet(edit self, now: Moment) -> Packet? {
  before = @sender.stats()
  next = @sender.next_packet(now)
  @pass_time(now)

  may_send = @send_time() is some(time) and time <= @now
  expect (next is not none) == (may_send or @is_probe_due)
  expect (next?.is_probe == true) == @is_probe_due
  if next is some(packet) {
    expect packet.number == @packets.size
    expect packet.size == @settings.header_size + packet.messages.sum(message => message.size)
    expect packet.size <= @settings.max_packet_size and packet.size <= before.max_packet_size
    expect packet.is_probe or before.bytes_in_flight + packet.size <= before.window
    expect packet.is_probe or not packet.messages.is_empty()

    ids = packet.messages.map(message => message.id)
    expect Set.of(ids).size == ids.size and ids == @take_turns()
    for message in packet.messages {
      record = @messages[message.id]
      expect record.fate == :open and record.size == message.size
      expect message.tag == u64(message.id) + 1000 and not record.is_outdated
      expect packet.is_probe or @is_waiting(record)
      lost_at = if record.last_packet is some(last) { @packets[last].lost_at } else { none }
      @messages[message.id].sent_at = (record.sent_at else @now) + (@now - (lost_at else @now))
      @messages[message.id].last_packet = packet.number
    }

    if @longest_wait_end() is some(time) and time <= @now { @throttle.forget_after(time) }
    @packets.push(PacketRecord { size: packet.size, time: @now, ids })
    if packet.is_probe { @unanswered_probes += 1 }
    @is_probe_due = false
    @throttle.send(@now, packet.number, packet.size, @bytes_in_flight(), @estimate.smoothed)
  }

  @check(before, [])
  next
}

pub fn Audit.on_ack(edit self, now: Moment, ranges: [Range], delay_micros: u64) {
  before = @sender.stats()
  if not ranges.all(range => 0 <= range.first <= range.last < @packets.size) {
    expect @sender.on_ack(now, ranges, delay_micros) fails _
    expect @sender.stats() == before and @sender.next_event() is none
    return
  }

  @sender.on_ack(now, ranges, delay_micros)
  var arrived = List<Int>(), events = List<Event>()
  for range in ranges {
    for number in range.first..=range.last {
      edit packet = @packets[number]
      if packet.fate == :open {
        packet.fate = :acknowledged
        arrived.push(number)
        (@unanswered_probes, @is_probe_due) = (0, false)
      }

      for id in packet.ids.sorted() {
        if @messages[id].fate != :open { continue }
        @messages[id].fate = :acknowledged
        events.push(:acknowledged(@message(id)))
      }
    }
  }

  @pass_time(now)
  if ranges.map(range => range.last).max() is some(highest) and highest > @highest_acknowledged {
    @highest_acknowledged = highest
    delay = min(delay_micros, u64(@settings.max_ack_delay))
    @estimate.measure(@now - @packets[highest].time, Int(delay) * 1us)
    @timeouts.push(@probe_timeout())
  }

  lost = @find_losses()
  for number in arrived { @throttle.grow(number, @packets[number].size) }
  @check(before, events + @loss_events(lost))
}

pub fn Audit.on_timer(edit self, now: Moment) {
  before = @sender.stats()
  @sender.on_timer(now)
  @pass_time(now)
  probe_time = @probe_time()
  lost = @find_losses()
  if probe_time is some(time) and time <= @now and @bytes_in_flight() > 0 { @is_probe_due = true }
  @check(before, @loss_events(lost))
}

// A server that dropped the peer now would free just the payloads that it still holds.
pub fn Audit.check_pending(self) {
  var held = List<Message>()
  for id, record in @messages {
    if record.reported == :open { held.push(@message(id)) }
  }

  expect @sender.pending_messages() == held
}

// If the peer went silent now, a server that follows the timer would send within the longest wait
// of its last packet. This tries that on a copy, so it doesn't matter what the sender is waiting
// for.
pub fn Audit.check_no_freeze(self) {
  limit = max(@longest_wait_end() else @now, @now)
  var sender = copy @sender
  while sender.stats().bytes_in_flight > 0 or sender.stats().waiting_messages > 0 {
    time = sender.next_timer() else panic("there's work to do")
    expect time <= limit
    sender.on_timer(time)
    if sender.next_packet(time) is not none { return }
  }
}

fn Audit.longest_wait(self) -> Duration {
  max(@settings.max_probe_wait * 1us, @timeouts.min() else never)
}

// The longest wait after the last packet, if there has been one.
fn Audit.longest_wait_end(self) -> Moment? {
  @packets.last().map(packet => packet.time + @longest_wait())
}

fn Audit.message(self, id: Int) -> Message {
  Message { id, tag: u64(id) + 1000, size: @messages[id].size }
}

fn Audit.pass_time(edit self, now: Moment) {
  elapsed = max(now - @now, 0s)
  @now += elapsed
  for edit message in @messages {
    if message.last_packet is some(number) and @packets[number].fate == :open {
      message.time_in_flight += elapsed
    }

    if message.fate == :open and message.expires_at is some(time) and time <= @now {
      message.fate = :expired
    }
  }
}

fn Audit.may_be_sent(self, message: MessageRecord) -> Bool {
  if message.expires_at is some(time) and time <= @now { return false }
  message.fate == :open and not message.is_outdated
}

// Whether it's pending, and has never been sent or the last packet that had it was lost.
fn Audit.is_waiting(self, message: MessageRecord) -> Bool {
  if message.fate != :open { return false }
  number = message.last_packet else return true
  @packets[number].fate == :lost
}

// The messages that may go in the next packet: the waiting ones. With none waiting, it's a probe,
// and repeats what's pending and not outdated, of the earliest packet that has any.
fn Audit.candidates(self) -> List<Int> {
  var ids = List<Int>()
  for id, message in @messages {
    if @is_waiting(message) { ids.push(id) }
  }

  for packet in @packets {
    if not ids.is_empty() { break }
    ids = packet.ids.filter(id => @messages[id].fate == :open and not @messages[id].is_outdated)
  }

  ids.sorted_by(id => @messages[id].place)
}

// Returns the messages that belong in the next packet, and charges their channels.
fn Audit.take_turns(edit self) -> List<Int> {
  var left = @candidates(), ids = List<Int>(), size = @settings.header_size
  while @debts.least(Set.of(left.map(id => @messages[id].channel)).keys().sorted())
      is some(channel) {
    id = left.remove(left.find_where(each => @messages[each].channel == channel) else never)
    size += @messages[id].size
    if size > @settings.max_packet_size { break }
    ids.push(id)
    @debts.charge(channel, @messages[id].size)
  }

  ids
}

// When a probe is due. While a packet has been overtaken, that's only after the longest wait.
fn Audit.probe_time(self) -> Moment? {
  oldest = try @packets.find_where(packet => packet.fate == :open)
  if oldest < @highest_acknowledged { return @longest_wait_end() }

  longest = @longest_wait()
  var wait = min(@probe_timeout(), longest)
  for _ in 0..@unanswered_probes { wait = min(wait + wait, longest) }
  @packets.last().map(packet => packet.time + wait)
}

fn Audit.probe_timeout(self) -> Duration { @estimate.probe_timeout(@settings.max_ack_delay * 1us) }

fn Audit.bytes_in_flight(self) -> Int {
  @packets.sum(packet => if packet.fate == :open { packet.size } else { 0 })
}

fn Audit.send_time(self) -> Moment? {
  if not @messages.any(message => @is_waiting(message)) { return none }
  paced = try @throttle.send_time(@now, @bytes_in_flight())
  min(paced, @longest_wait_end() else paced)
}

// The earliest time of a packet in flight, or of a pending message that isn't waiting.
fn Audit.unanswered_since(self) -> Moment? {
  packets = @packets.filter(packet => packet.fate == :open)
  messages = @messages.filter(message => message.fate == :open and not @is_waiting(message))
  (packets.map(packet => packet.time) + messages.filter_map(message => message.sent_at)).min()
}

// The most time that any packet or message that's now in flight has spent in flight.
fn Audit.longest_in_flight(self) -> Duration? {
  var times = @packets.filter(packet => packet.fate == :open).map(packet => @now - packet.time)
  for message in @messages {
    if message.fate == :open and not @is_waiting(message) { times.push(message.time_in_flight) }
  }

  times.max()
}

// The first time at which there's something to do.
fn Audit.next_timer(self) -> Moment? {
  var times = @messages.filter(each => each.fate == :open).filter_map(each => each.expires_at)
  if @send_time() is some(time) { times.push(time) }
  if @probe_time() is some(time) { times.push(time) }
  for packet in @packets[..max(@highest_acknowledged, 0)] {
    if packet.fate == :open { times.push(packet.time + @estimate.patience()) }
  }

  times.min().map(time => max(time, @now))
}

// Marks the packets that RFC 9002 calls lost, slows down if they start a burst, and returns their
// numbers. A sum of times stops at the end of the clock, as NOTES.md says that a deadline does.
fn Audit.find_losses(edit self) -> List<Int> {
  var lost = List<Int>()
  for number in 0..max(@highest_acknowledged, 0) {
    edit packet = @packets[number]
    if packet.fate != :open { continue }
    if number + 3 <= @highest_acknowledged or @now >= packet.time + @estimate.patience() {
      (packet.fate, packet.lost_at) = (:lost, @now)
      lost.push(number)
    }
  }

  if lost.any(number => number >= @throttle.sent_at_last_slowdown) {
    @throttle.slow_down(@packets.size, @is_outage(lost))
  }

  lost
}

// Replaces the outdated messages that these packets were the last to carry, and returns the events.
fn Audit.loss_events(edit self, lost: [Int]) -> List<Event> {
  var events = List<Event>()
  for number in lost {
    events.push(:packet_lost(number))
    for id in @packets[number].ids.sorted() {
      message = @messages[id]
      if message.fate == :open and message.is_outdated and message.last_packet == number {
        @messages[id].fate = :replaced
        events.push(:replaced(@message(id)))
      }
    }
  }

  events
}

// Whether two of these were sent over three probe timeouts apart, with only these between them.
fn Audit.is_outage(self, lost: [Int]) -> Bool {
  limit = @probe_timeout() * 3
  for i, first in lost {
    for j, last in lost {
      if last - first == j - i and @packets[last].time - @packets[first].time > limit {
        return true
      }
    }
  }

  false
}

// `expected` has the call's events in order, apart from those of expiries.
fn Audit.check(edit self, before: Stats, expected: [Event]) {
  var events = List<Event>()
  while @sender.next_event() is some(event) {
    if event is :expired(_) {
      expect not events.any(earlier => earlier is :packet_lost(_))
    } else {
      events.push(event)
    }

    match event {
      :acknowledged(message) => @report(message, :acknowledged)
      :expired(message) => @report(message, :expired)
      :replaced(message) => @report(message, :replaced)
      :packet_lost(_) => {}
    }
  }

  expect events == expected
  expect @messages.all(message => message.reported == message.fate)

  stats = @sender.stats()
  expect stats.bytes_in_flight == @bytes_in_flight()
  expect stats.pending_messages == @messages.count(message => message.fate == :open)
  expect stats.waiting_messages == @messages.count(message => @is_waiting(message))
  expect stats.round_trip == @estimate.smoothed and stats.unanswered_probes == @unanswered_probes
  expect stats.window == @throttle.window and stats.slowdowns == @throttle.slowdowns
  expect stats.unanswered_since == @unanswered_since()
  expect stats.max_packet_size == @settings.max_packet_size
  @check_channels()

  // These hold whatever the model says.
  expect stats.window >= 2 * @settings.max_packet_size
  if stats.slowdowns == before.slowdowns {
    expect stats.window >= before.window
  } else {
    expect stats.slowdowns == before.slowdowns + 1
    expect stats.window <= max(before.window / 2, 2 * @settings.max_packet_size)
  }

  // The peer is blamed for all the time that it has had to answer something, and for no other.
  expect stats.unanswered_since.map(since => @now - since) == @longest_in_flight()

  // The sender never falls asleep with work to do, and never keeps a timer without any.
  has_work = stats.pending_messages > 0 or stats.bytes_in_flight > 0
  expect (@sender.next_timer() is not none) == has_work
  expect @sender.next_timer() == @next_timer()
}

fn Audit.check_channels(self) {
  var expected =
    @debts.weights.map(weight => ChannelStats { weight, waiting_messages: 0, waiting_bytes: 0 })
  for message in @messages {
    if not @is_waiting(message) { continue }
    expected[message.channel].waiting_messages += 1
    expected[message.channel].waiting_bytes += message.size
  }

  for channel in 0..8 { expect @sender.channel_stats(channel) == expected[channel] }
}

// The server would free the payload with this tag.
fn Audit.report(edit self, message: Message, fate: Fate) {
  edit record = @messages[message.id]
  expect message.tag == u64(message.id) + 1000 and message.size == record.size
  expect record.reported == :open
  record.reported = fate
}
