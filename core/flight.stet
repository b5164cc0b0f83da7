// Numbers the packets, and keeps those that are in flight: sent, and neither acknowledged nor lost.

import sorted

// A packet is lost once one that's this many numbers later has been acknowledged. Fewer would
// mistake ordinary reordering for loss.
const reordering_limit = 3

pub type PacketSize = Int where 0 <= it <= 65_535

// The packets from `first` to `last`, including both.
pub data Range { first: Int, last: Int }

// Why an acknowledgment was refused. A peer that follows the protocol never sends such a one.
pub type BadAck = backward_range | never_sent

pub data Sent { number: Int, size: PacketSize, time: Moment } where number >= 0

pub fn add_bytes(total: Int, size: PacketSize) -> Int {
  total.checked_add(size) else panic("a sender sends fewer than 2^63 bytes")
}

pub type Flight {
  pub readonly packets: sorted.SortedMap<Int, Sent>,
  pub readonly bytes: Int = 0,
  pub readonly next_number: Int = 0,
  // This is -1 until a packet has been acknowledged.
  pub readonly largest_acknowledged: Int = -1,
}
  claim @packets.is_valid()
  claim @bytes == @packets.entries().sum(entry => entry.value.size)
  claim -1 <= @largest_acknowledged < @next_number
  claim every entry in @packets.entries() {
    entry.value.number == entry.key and 0 <= entry.key < @next_number
  }

  // A later packet wasn't sent earlier, so the search for losses can stop at the first that isn't.
  claim every a in @packets.entries() {
    every b in @packets.entries() { a.key > b.key or a.value.time <= b.value.time }
  }

// Whether a later packet has been acknowledged that's three numbers on, or that's nearer and has
// left this one waiting for too long.
pub spec fn Sent.is_lost(self, largest_acknowledged: Int, now: Moment, delay: Duration) -> Bool {
  @number + 3 <= largest_acknowledged or (@number < largest_acknowledged and now >= @time + delay)
}

pub spec fn Range.has(self, number: Int) -> Bool { @first <= number <= @last }

pub spec fn covers(ranges: [Range], number: Int) -> Bool {
  any range in ranges { range.has(number) }
}

// Whether each packet in flight was there before, unchanged.
pub spec fn Flight.only_shrank_from(self, before: Flight) -> Bool {
  every number: Int {
    not @packets.has(number) or @packets.get(number) == before.packets.get(number)
  }
}

// Whether no packet in flight was sent after this time.
pub spec fn Flight.was_sent_by(self, time: Moment) -> Bool {
  every number: Int {
    if @packets.get(number) is some(packet) { packet.time <= time }
  }
}

// Whether these ranges name a packet that's in flight.
pub spec fn Flight.is_answered_by(self, ranges: [Range]) -> Bool {
  any number: Int { @packets.has(number) and covers(ranges, number) }
}

pub fn Flight.new() -> Flight { Flight { packets: sorted.SortedMap.new() } }

// Records a new packet, and returns its number.
pub fn Flight.send(edit self, size: PacketSize, now: Moment) -> Int {
  proved require @was_sent_by(now)

  claim result == old @next_number and @next_number == result + 1
  claim @packets.get(result) == Sent { number: result, size, time: now }
  claim every other: Int {
    other == result or @packets.get(other) == (old @packets).get(other)
  }

  claim @bytes == old @bytes + size and @largest_acknowledged == old @largest_acknowledged

  prove every entry in @packets.entries() { @packets.get(entry.key) == entry.value }
  prove every entry in @packets.entries() { entry.value.time <= now }

  number = @next_number
  _ = @packets.put(number, Sent { number, size, time: now })
  @bytes = add_bytes(@bytes, size)
  @next_number += 1
  number
}

// Takes the packets in these ranges out of flight, and returns them. The ranges come from the
// network, so they may repeat, overlap or be in any order.
pub fn Flight.acknowledge(edit self, ranges: [Range]) -> List<Sent> fails BadAck {
  claim succeeds == every range in ranges { 0 <= range.first <= range.last < @next_number }
  claim if fails { identical(self, old self) }
  claim @next_number == old @next_number and @largest_acknowledged >= old @largest_acknowledged
  claim if succeeds {
    every range in ranges { range.last <= @largest_acknowledged }
  }

  claim @largest_acknowledged == old @largest_acknowledged
    or any range in ranges { range.last == @largest_acknowledged }

  claim if succeeds {
    every number: Int {
      @packets.get(number) == if covers(ranges, number) { none } else { (old @packets).get(number) }
    }
  }

  // It returns the packets that it took out.
  claim if succeeds {
    every packet in result {
      (old @packets).get(packet.number) == packet and covers(ranges, packet.number)
    }
  }

  claim if succeeds { @bytes + result.sum(packet => packet.size) == old @bytes }
  claim if succeeds { result.is_empty() == not (old self).is_answered_by(ranges) }

  for range in ranges {
    if range.first > range.last { fail :backward_range }
    if range.first < 0 or range.last >= @next_number { fail :never_sent }
  }

  var acknowledged = List<Sent>()
  for at, range in ranges {
    // Just the packets of the ranges so far have left.
    invariant every number: Int {
      @packets.get(number)
        == if covers(ranges[..at], number) { none } else { (old @packets).get(number) }
    }

    invariant not acknowledged.is_empty()
      or every number: Int { @packets.has(number) == (old @packets).has(number) }

    @remove_range(range, edit acknowledged)
    @largest_acknowledged = max(@largest_acknowledged, range.last)
  }

  acknowledged
}

// This visits packets and not numbers, so a huge range costs no more than a small one.
fn Flight.remove_range(edit self, range: Range, edit removed: List<Sent>) {
  claim every number: Int {
    @packets.get(number) == if range.has(number) { none } else { (old @packets).get(number) }
  }

  claim @next_number == old @next_number and @largest_acknowledged == old @largest_acknowledged
  claim @bytes + removed.sum(each => each.size) == old @bytes + (old removed).sum(each => each.size)
  claim every packet in removed {
    (old removed).has(packet)
      or ((old @packets).get(packet.number) == packet and range.has(packet.number))
  }

  claim not removed.is_empty() or ((old removed).is_empty() and identical(@packets, old @packets))

  while @first_in(range) is some(packet) {
    decreases @packets.size
    invariant every number: Int {
      range.has(number) or @packets.get(number) == (old @packets).get(number)
    }

    invariant @only_shrank_from(old self)
    invariant every each in removed {
      (old removed).has(each)
        or ((old @packets).get(each.number) == each and range.has(each.number))
    }

    invariant not removed.is_empty()
      or ((old removed).is_empty() and identical(@packets, old @packets))

    _ = @packets.remove(packet.number)
    @bytes -= packet.size
    removed.push(packet)
  }
}

// Takes the packets that are now lost out of flight, and returns them, oldest first.
pub fn Flight.declare_losses(edit self, now: Moment, loss_delay: Duration) -> List<Sent> {
  claim every packet in result {
    (old @packets).get(packet.number) == packet
      and packet.is_lost(@largest_acknowledged, now, loss_delay)
  }

  claim every i in 0..result.size {
    every j in 0..i { result[j].number < result[i].number }
  }

  claim every entry in @packets.entries() {
    not entry.value.is_lost(@largest_acknowledged, now, loss_delay)
  }

  claim every number: Int {
    is_lost = any packet in result { packet.number == number }
    @packets.get(number) == if is_lost { none } else { (old @packets).get(number) }
  }

  claim @next_number == old @next_number and @largest_acknowledged == old @largest_acknowledged
  claim @bytes <= old @bytes

  var lost = List<Sent>()
  while @oldest_overtaken() is some(packet) {
    decreases @packets.size

    // This keeps the proof of their order quick.
    invariant every done in lost {
      every entry in @packets.entries() { done.number < entry.key }
    }

    is_far_behind = @largest_acknowledged - packet.number >= reordering_limit
    if not is_far_behind and now < packet.time + loss_delay { break }

    _ = @packets.remove(packet.number)
    @bytes -= packet.size
    lost.push(packet)
  }

  lost
}

// When the oldest packet in flight was sent.
pub fn Flight.oldest_time(self) -> Moment? {
  claim every entry in @packets.entries() { result is some(time) and time <= entry.value.time }
  claim result is none or any entry in @packets.entries() { result == entry.value.time }

  @packets.first().map(entry => entry.value.time)
}

// When the next packet will count as lost, unless it's acknowledged first.
pub fn Flight.next_loss_time(self, loss_delay: Duration) -> Moment? {
  @oldest_overtaken().map(packet => packet.time + loss_delay)
}

// The oldest packet in flight, if a later one has been acknowledged.
fn Flight.oldest_overtaken(self) -> Sent? {
  entry = try @packets.first()
  if entry.key < @largest_acknowledged { entry.value } else { none }
}

fn Flight.first_in(self, range: Range) -> Sent? {
  claim if result is some(packet) {
    range.has(packet.number) and @packets.get(packet.number) == packet
  }

  claim if result is none {
    every number: Int { not (range.has(number) and @packets.has(number)) }
  }

  entry = try @packets.iter().at_least(range.first).first()
  if entry.key <= range.last { entry.value } else { none }
}
