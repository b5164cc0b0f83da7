// Runs an audited sender over a simulated path, to see that it's useful as well as correct.

import random
import ../core/flight { Range }
import ../datagram { Packet, Settings }
import ./audit { Audit }

// A link that carries a full packet each millisecond, with a queue of 20 ms in front of it.
const bytes_per_ms = 1200
const longest_queue = 20ms

data Conditions {
  one_way: Duration = 10ms,
  // These apply to packets and to acknowledgments. Jitter reorders them.
  loss_percent: Int = 0,
  copy_percent: Int = 0,
  jitter_ms: Int = 0,
  // Every packet that's sent between these two times is dropped.
  outage_ms: (Int, Int) = (0, 0),
  // So is every packet that's larger than this.
  largest_packet: Int = 65_535,
  // The link holds this many of an outage's first packets, and delivers them when it ends.
  held_packets: Int = 0,
}

type Datagram = packet(Packet) | ack(List<Range>)

type Network {
  audit: Audit,
  conditions: Conditions,
  rng: random.Rng,
  now: Moment = Moment.epoch(),
  link_free_at: Moment = Moment.epoch(),
  on_the_way: List<(Moment, Datagram)> = [],
  // What the receiver has had: packet numbers, and message ids.
  received: List<Int> = [],
  delivered: Set<Int> = Set(),
}

fn Network.new(conditions: Conditions, seed: u64 = 0) -> Network {
  Network { audit: Audit.new(Settings {}), conditions, rng: random.new(seed) }
}

// Runs until `end`, or until nothing is left to happen. The sender is only woken by its own timer
// and by acknowledgments, so a timer that it forgot to ask for leaves it stuck.
fn Network.run_until(edit self, end: Moment) {
  loop {
    while @audit.next_packet(@now) is some(packet) { @send(packet) }

    timer = @audit.sender.next_timer() else end
    expect timer > @now or timer == end
    first = @on_the_way.find_min_by(item => item.0)
    if first is some(at) and @on_the_way[at].0 <= min(timer, end) {
      (time, datagram) = @on_the_way.remove(at)
      @now = time
      @receive(datagram)
      if time == timer { @audit.on_timer(@now) }
    } else {
      @now = min(timer, end)
      @audit.on_timer(@now)
      if @now == end { return }
    }
  }
}

fn Network.send(edit self, packet: Packet) {
  (from, to) = @conditions.outage_ms
  if from <= @now.ms() < to and @conditions.held_packets > 0 {
    @conditions.held_packets -= 1
    @carry(Moment.from_ms(to), :packet(packet))
    return
  }

  start = max(@link_free_at, @now)
  if from <= @now.ms() < to or start - @now > longest_queue { return }
  if packet.size > @conditions.largest_packet { return }

  @link_free_at = start + 1ms * packet.size / bytes_per_ms
  @carry(@link_free_at, :packet(packet))
}

fn Network.carry(edit self, from: Moment, datagram: Datagram) {
  if @rng.below(100) < @conditions.loss_percent { return }
  copies = if @rng.below(100) < @conditions.copy_percent { 2 } else { 1 }
  for _ in 0..copies {
    jitter = @rng.below(@conditions.jitter_ms + 1) * 1ms
    @on_the_way.push((from + @conditions.one_way + jitter, datagram))
  }
}

fn Network.receive(edit self, datagram: Datagram) {
  match datagram {
    :ack(ranges) => @audit.on_ack(@now, ranges, 0)
    :packet(packet) => {
      @received.push(packet.number)
      for message in packet.messages { @delivered.add(message.id) }
      @carry(@now, :ack(@received.last_items(8).map(n => Range { first: n, last: n })))
    }
  }
}

// Each tick has a position that's good for 50 ms, and every third a message that must arrive.
fn Network.play(edit self, ticks: Int) {
  for tick in 0..ticks {
    @audit.queue(60, @now + 50ms)
    if tick % 3 == 0 { @audit.queue(700, none) }
    @run_until(@now + 16ms)
  }
}

fn Network.finish(edit self) {
  @run_until(@now + 1000h)
  expect @audit.sender.next_timer() is none
  for id, message in @audit.messages {
    expect message.expires_at is not none or message.is_outdated or message.fate == :acknowledged
    expect message.fate is (:expired | :replaced) or @delivered.has(id)
  }
}

test "on a clean path, each message is sent once and the round trip is found" {
  var network = Network.new(Conditions {})
  network.play(60)
  network.finish()
  expect network.audit.packets.sum(packet => packet.ids.size) == 80 and network.delivered.size == 80

  stats = network.audit.sender.stats()
  expect 20ms <= stats.round_trip <= 21ms and stats.slowdowns == 0 and stats.window == 12_000
}

test "what must arrive does, through loss, copies, reordering and an outage" (seed: u64) {
  bad = Conditions { loss_percent: 20, copy_percent: 10, jitter_ms: 30, outage_ms: (300, 600) }
  var network = Network.new(bad, seed)
  network.play(60)
  network.finish()
}

test "one outage slows the sender once, however long it lasts" {
  var network = Network.new(Conditions { outage_ms: (200, 200 + each(20, 50, 100, 400, 5000)) })
  network.play(50)
  network.finish()
  expect network.audit.sender.stats().slowdowns == 1
}

test "a player hears from the server soon after an outage of 15 s" {
  var network = Network.new(Conditions { one_way: 40ms, outage_ms: (100, 15_100) })
  network.audit.queue(100, none)
  network.run_until(Moment.from_ms(100))
  network.audit.queue(100, none)
  network.run_until(Moment.from_ms(16_200))
  expect network.delivered.has(1)
}

type OneWay = Int where 1 <= it <= 100
type OutageLength = Int where 0 <= it <= 120_000
type Backlog = Int where 1 <= it <= 30

// This works out no timer, so it holds whatever the sender is waiting for to the same limit.
test "however long an outage lasts, the player hears from the server within a second of its end" (
  one_way_ms: OneWay,
  length_ms: OutageLength,
  backlog: Backlog,
  has_played: Bool,
) {
  (one_way, end_ms) = (one_way_ms * 1ms, 1000 + length_ms)
  var network = Network.new(Conditions { one_way, outage_ms: (1000, end_ms) })
  network.play(if has_played { 60 } else { 1 })
  network.run_until(Moment.from_ms(1000))
  for _ in 0..backlog { network.audit.queue(1184, none) }

  first = network.audit.packets.size
  network.run_until(Moment.from_ms(end_ms) + 1s + 1ms + one_way)
  expect network.received.any(number => number >= first)
  network.finish()
}

type HeldPackets = Int where 1 <= it <= 8

test "after a stall that delivers some packets late, the player never goes a second without one" (
  one_way_ms: OneWay,
  length_ms: OutageLength,
  held_packets: HeldPackets,
) {
  (one_way, end_ms) = (one_way_ms * 1ms, 1000 + length_ms)
  var network = Network.new(Conditions { one_way, outage_ms: (1000, end_ms), held_packets })
  network.play(1)
  network.run_until(Moment.from_ms(1000))
  for _ in 0..30 { network.audit.queue(1184, none) }

  network.run_until(Moment.from_ms(end_ms) + one_way)
  while network.audit.sender.stats().waiting_messages > 0 {
    heard = network.received.size
    network.run_until(network.now + 1s + 1ms)
    expect network.received.size > heard
  }

  network.finish()
}

test "a large transfer fills the link without flooding it" {
  var network = Network.new(Conditions {})
  for _ in 0..1000 { network.audit.queue(1184, none) }

  // The link needs 1,000 ms for these, so this is over 85% of its speed.
  network.run_until(Moment.from_ms(1170))
  expect network.delivered.size == 1000
  expect network.audit.packets.size <= 1050
}

test "a download on another channel doesn't hold back a player's state" {
  var network = Network.new(Conditions {})
  for _ in 0..1000 { network.audit.queue(1184, none, 2) }
  for _ in 0..40 {
    id = network.audit.messages.size
    network.audit.queue(60, none, 1)
    network.run_until(network.now + 16ms)
    expect id < 1004 or network.delivered.has(id - 4)
  }

  expect network.audit.sender.channel_stats(2).waiting_messages > 0
}

test "on a link that carries half the updates, each object is still updated, and ends up right" {
  var network = Network.new(Conditions { loss_percent: each(0, 1) })
  for _ in 0..20 {
    for key in 0..50 { network.audit.queue(768, none, 1, u64(key)) }
    network.run_until(network.now + 16ms)
  }

  late = network.delivered.keys().filter(id => id >= 10 * 50)
  expect Set.of(late.map(id => id % 50)).size == 50
  expect network.audit.messages.count(message => message.fate == :replaced) > 400
  network.finish()
  for key in 0..50 { expect network.delivered.has(19 * 50 + key) }
}

test "when the path shrinks, a smaller packet size gets all that was pending through" (seed: u64) {
  var network = Network.new(Conditions { loss_percent: 5, jitter_ms: 5 }, seed)
  network.audit.set_max_packet_size(1400)
  for _ in 0..150 { network.audit.queue(200, none) }
  network.run_until(Moment.from_ms(10))

  network.conditions.largest_packet = 600
  network.run_until(Moment.from_ms(200))
  expect network.delivered.size < 150

  network.audit.set_max_packet_size(600)
  network.finish()
  expect network.delivered.size == 150
}

test "a download that's too large for a path that has shrunk gets through once it's split" {
  var network = Network.new(Conditions {})
  network.audit.set_max_packet_size(1400)
  for _ in 0..200 { network.audit.queue(1384, none) }
  network.run_until(Moment.from_ms(30))
  network.conditions.largest_packet = 1200
  network.run_until(Moment.from_ms(5000))

  stranded = network.audit.sender.pending_messages()
  expect stranded.size > 100 and network.delivered.size + stranded.size == 200
  for message in stranded {
    network.audit.withdraw(message.id)
    for _ in 0..2 { network.audit.queue(692, none) }
  }

  network.audit.set_max_packet_size(1200)
  network.run_until(Moment.from_ms(7000))
  expect network.delivered.size == 200 + stranded.size
  network.finish()
}
