fn outbox_of(sizes: [PacketSize]) -> Outbox {
  var outbox = Outbox.new()
  for size in sizes { _ = outbox.add(u64(size), size, none) }
  outbox
}

fn ids(messages: [Message]) -> List<Int> { messages.map(message => message.id) }

// Returns the events, as in "acknowledged 3".
fn Outbox.ack(edit self, first: Int, last: Int) -> List<Text> {
  var events = Deque<Event>()
  @acknowledge([Range { first, last }], edit events)
  events.map(describe)
}

fn Outbox.expire_at(edit self, ms: Int) -> List<Text> {
  var events = Deque<Event>()
  @expire(Moment.from_ms(ms), edit events)
  events.map(describe)
}

fn describe(event: Event) -> Text {
  match event {
    :acknowledged(message) => "acknowledged {message.id}"
    :expired(message) => "expired {message.id}"
    :packet_lost(number) => "lost {number}"
  }
}

fn Outbox.holds_nothing(self) -> Bool {
  @pending.is_empty() and @waiting.is_empty() and @trips.is_empty() and @expiries.is_empty()
}

test "a packet is filled in order, to its last byte" {
  var outbox = outbox_of([60, 40, 1])
  expect outbox.fill(0, Moment.epoch(), 100)
    == [Message { id: 0, tag: 60, size: 60 }, Message { id: 1, tag: 40, size: 40 }]
  expect ids(outbox.fill(1, Moment.epoch(), 100)) == [2]
  expect outbox.fill(2, Moment.epoch(), 100).is_empty()
}

test "a small message doesn't overtake a large one" {
  var outbox = outbox_of([60, 50, 10])
  expect ids(outbox.fill(0, Moment.epoch(), 100)) == [0]
  expect ids(outbox.fill(1, Moment.epoch(), 100)) == [1, 2]
}

test "an acknowledgment settles just the messages of its packets, once" {
  var outbox = outbox_of([100, 50, 50, 100])
  for packet in 0..3 { _ = outbox.fill(packet, Moment.epoch(), 100) }

  expect outbox.ack(1, 1) == ["acknowledged 1", "acknowledged 2"]
  expect outbox.ack(0, 2) == ["acknowledged 0", "acknowledged 3"]
  expect outbox.holds_nothing()
}

test "a lost message goes ahead of newer ones" {
  var outbox = outbox_of([50, 50, 100, 50])
  _ = outbox.fill(0, Moment.epoch(), 100)
  outbox.resend(0)
  expect ids(outbox.fill(1, Moment.epoch(), 200)) == [0, 1, 2]
}

test "a message is settled by any packet that carried it" {
  var outbox = outbox_of([100])
  for packet in 0..3 {
    expect ids(outbox.fill(packet, Moment.epoch(), 100)) == [0]
    outbox.resend(packet)
  }

  arrived = each(0..3)
  expect outbox.ack(arrived, arrived) == ["acknowledged 0"]
  expect outbox.holds_nothing()
}

test "losing an earlier copy doesn't resend a message that's on its way again" {
  var outbox = outbox_of([100])
  _ = outbox.fill(0, Moment.epoch(), 100)
  outbox.resend(0)
  _ = outbox.fill(1, Moment.epoch(), 100)
  outbox.resend(0)
  expect outbox.waiting.is_empty()
}

test "messages expire in order of time, whether or not they've been sent" {
  var outbox = Outbox.new()
  for ms in [30, 10, 20, 10] { _ = outbox.add(0, 100, Moment.from_ms(ms)) }
  _ = outbox.fill(0, Moment.epoch(), 200)

  expect outbox.expire_at(9).is_empty()
  expect outbox.expire_at(10) == ["expired 1", "expired 3"]
  expect outbox.next_expiry() == Moment.from_ms(20)
  expect outbox.expire_at(99) == ["expired 2", "expired 0"]
  expect outbox.holds_nothing() and outbox.ack(0, 0).is_empty()
}

test "a message that was acknowledged doesn't expire too" {
  var outbox = Outbox.new()
  _ = outbox.add(0, 100, Moment.from_ms(10))
  _ = outbox.fill(0, Moment.epoch(), 100)
  expect outbox.ack(0, 0) == ["acknowledged 0"]
  expect outbox.holds_nothing() and outbox.expire_at(10).is_empty()
}
