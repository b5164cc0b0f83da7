import ./events { describe }

fn outbox_of(sizes: [PacketSize]) -> Outbox {
  var outbox = Outbox.new()
  for size in sizes { _ = outbox.queue(u64(size), size, none) }
  outbox
}

fn Outbox.queue(
  edit self,
  tag: u64,
  size: PacketSize,
  expires_at: Moment?,
  channel: Channel = 0,
) -> Int {
  var events = Deque<Event>()
  @add(tag, size, expires_at, channel, none, edit events)
}

// Queues 10 bytes with this key, and returns the events.
fn Outbox.update(edit self, key: u64) -> List<Text> {
  var events = Deque<Event>()
  _ = @add(0, 10, none, 0, key, edit events)
  events.map(describe)
}

// Returns the events, as in "lost 3".
fn Outbox.lose_packet(edit self, number: Int) -> List<Text> {
  var events = Deque<Event>()
  @lose([Sent { number, size: 0, time: Moment.epoch() }], Moment.epoch(), edit events)
  events.map(describe)
}

// Fills a packet, with no channel in debt.
fn Outbox.send(edit self, packet: Int, room: PacketSize) -> List<Message> {
  var shares = Shares.new()
  @fill(packet, Moment.epoch(), room, edit shares)
}

fn Outbox.probe(edit self, packet: Int, room: PacketSize) -> List<Message> {
  var shares = Shares.new()
  if not @waiting.is_empty() { panic("a probe repeats only when nothing is waiting") }
  @repeat_oldest(packet, Moment.epoch(), room, edit shares)
}

fn ids(messages: [Message]) -> List<Int> { messages.map(message => message.id) }

// Returns the events, as in "acknowledged 3".
fn Outbox.ack(edit self, first: Int, last: Int) -> List<Text> {
  var events = Deque<Event>()
  @acknowledge([Range { first, last }], edit events)
  events.map(describe)
}

fn Outbox.expire_at(edit self, ms: Int) -> List<Text> {
  var events = Deque<Event>()
  @expire(Moment.from_ms(ms), edit events)
  events.map(describe)
}

fn Outbox.holds_nothing(self) -> Bool {
  @pending.is_empty() and @waiting.is_empty() and @index.is_empty()
}

test "a packet is filled in order, to its last byte" {
  var outbox = outbox_of([60, 40, 1])
  expect outbox.send(0, 100)
    == [Message { id: 0, tag: 60, size: 60 }, Message { id: 1, tag: 40, size: 40 }]
  expect ids(outbox.send(1, 100)) == [2]
  expect outbox.send(2, 100).is_empty()
}

test "a small message doesn't overtake a large one" {
  var outbox = outbox_of([60, 50, 10])
  expect ids(outbox.send(0, 100)) == [0]
  expect ids(outbox.send(1, 100)) == [1, 2]
}

test "another channel's small message doesn't fill a gap either" {
  var outbox = Outbox.new()
  for channel, size in [60, 50, 10] { _ = outbox.queue(0, size, none, u8(channel)) }
  expect ids(outbox.send(0, 100)) == [0]
  expect ids(outbox.send(1, 100)) == [1, 2]
}

test "a lost message goes back to its own line, ahead of newer ones" {
  var outbox = Outbox.new()
  for channel in [3, 3, 3, 1] { _ = outbox.queue(0, 50, none, u8(channel)) }
  expect ids(outbox.send(0, 100)) == [3, 0]
  _ = outbox.lose_packet(0)
  expect outbox.waiting.counts() == [0, 1, 0, 3, 0, 0, 0, 0]
  expect outbox.waiting.bytes(1) == 50 and outbox.waiting.bytes(3) == 150
  expect ids(outbox.send(1, 200)) == [3, 0, 1, 2]
}

test "an acknowledgment settles just the messages of its packets, once" {
  var outbox = outbox_of([100, 50, 50, 100])
  for packet in 0..3 { _ = outbox.send(packet, 100) }

  expect outbox.ack(1, 1) == ["acknowledged 1", "acknowledged 2"]
  expect outbox.ack(0, 2) == ["acknowledged 0", "acknowledged 3"]
  expect outbox.holds_nothing()
}

test "a lost message goes ahead of newer ones" {
  var outbox = outbox_of([50, 50, 100, 50])
  _ = outbox.send(0, 100)
  _ = outbox.lose_packet(0)
  expect ids(outbox.send(1, 200)) == [0, 1, 2]
}

test "a message is settled by any packet that carried it" {
  var outbox = outbox_of([100])
  for packet in 0..3 {
    expect ids(outbox.send(packet, 100)) == [0]
    _ = outbox.lose_packet(packet)
  }

  arrived = each(0..3)
  expect outbox.ack(arrived, arrived) == ["acknowledged 0"]
  expect outbox.holds_nothing()
}

test "losing an earlier copy doesn't resend a message that's on its way again" {
  var outbox = outbox_of([100])
  _ = outbox.send(0, 100)
  _ = outbox.lose_packet(0)
  _ = outbox.send(1, 100)
  _ = outbox.lose_packet(0)
  expect outbox.waiting.is_empty()
}

test "messages expire in order of time, whether or not they've been sent" {
  var outbox = Outbox.new()
  for ms in [30, 10, 20, 10] { _ = outbox.queue(0, 100, Moment.from_ms(ms)) }
  _ = outbox.send(0, 200)

  expect outbox.expire_at(9).is_empty()
  expect outbox.expire_at(10) == ["expired 1", "expired 3"]
  expect outbox.next_expiry() == Moment.from_ms(20)
  expect outbox.expire_at(99) == ["expired 2", "expired 0"]
  expect outbox.holds_nothing() and outbox.ack(0, 0).is_empty()
}

test "a message that was acknowledged doesn't expire too" {
  var outbox = Outbox.new()
  _ = outbox.queue(0, 100, Moment.from_ms(10))
  _ = outbox.send(0, 100)
  expect outbox.ack(0, 0) == ["acknowledged 0"]
  expect outbox.holds_nothing() and outbox.expire_at(10).is_empty()
}

test "a newer message takes the place of one that's waiting, for a first send or a resend" {
  var outbox = Outbox.new()
  for key in 0..3 { _ = outbox.update(u64(key)) }
  if each(true, false) {
    _ = outbox.send(0, 100)
    expect outbox.lose_packet(0) == ["lost 0"]
  }

  expect outbox.update(1) == ["replaced 1"] and outbox.update(1) == ["replaced 3"]
  expect ids(outbox.send(1, 100)) == [0, 4, 2]

  // It keeps that place for its own resend.
  expect outbox.lose_packet(1) == ["lost 1"] and ids(outbox.send(2, 100)) == [0, 4, 2]
  expect outbox.ack(0, 2).size == 3 and outbox.holds_nothing()
}

test "an outdated message in flight passes on no place, and is replaced only with its last packet" {
  var outbox = Outbox.new()
  _ = outbox.update(7)
  _ = outbox.send(0, 100)
  expect ids(outbox.probe(1, 100)) == [0]

  expect outbox.update(8).is_empty() and outbox.update(7).is_empty()
  expect outbox.lose_packet(0) == ["lost 0"] and outbox.lose_packet(1) == ["lost 1", "replaced 0"]
  expect ids(outbox.send(2, 100)) == [1, 2]
  expect outbox.ack(0, 2) == ["acknowledged 1", "acknowledged 2"] and outbox.holds_nothing()
}

test "a packet's messages are settled in order of id, whatever their order in it" {
  var outbox = Outbox.new()
  for key in [0, 1, 2, 0] { _ = outbox.update(u64(key)) }
  expect ids(outbox.send(0, 100)) == [3, 1, 2]
  for key in [0, 1] { _ = outbox.update(u64(key)) }

  if each(true, false) {
    expect outbox.ack(0, 0) == ["acknowledged 1", "acknowledged 2", "acknowledged 3"]
  } else {
    expect outbox.lose_packet(0) == ["lost 0", "replaced 1", "replaced 3"]
  }
}

test "settling an outdated message leaves its key with the newer one" {
  var outbox = Outbox.new()
  _ = outbox.update(7)
  _ = outbox.send(0, 100)
  _ = outbox.update(7)
  expect outbox.ack(0, 0) == ["acknowledged 0"] and outbox.update(7) == ["replaced 1"]
}

test "a probe repeats the oldest packet that has a message that isn't outdated" {
  var outbox = Outbox.new()
  for key in 0..4 { _ = outbox.update(u64(key)) }
  for packet, room in [10, 20, 10] { _ = outbox.send(packet, room) }
  for key in 0..2 { _ = outbox.update(u64(key)) }
  _ = outbox.send(3, 100)

  expect ids(outbox.probe(4, 100)) == [2]
}

test "what a probe has no room to repeat stays in flight, and is resent if its packet is lost" {
  var outbox = outbox_of([40, 40, 10])
  _ = outbox.send(0, 100)
  expect ids(outbox.probe(1, 50)) == [0]
  expect outbox.waiting.is_empty() and outbox.waiting.bytes(0) == 0 and outbox.pending.size == 3

  expect outbox.lose_packet(0) == ["lost 0"] and ids(outbox.send(2, 50)) == [1, 2]
}
