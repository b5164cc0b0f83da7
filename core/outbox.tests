fn outbox_of(sizes: [PacketSize]) -> Outbox {
  var outbox = Outbox.new()
  for size in sizes { _ = outbox.add(u64(size), size) }
  outbox
}

fn ids(messages: [Message]) -> List<Int> { messages.map(message => message.id) }

// Returns the events, as in "acknowledged 3".
fn Outbox.ack(edit self, first: Int, last: Int) -> List<Text> {
  var events = Deque<Event>()
  @acknowledge(Range { first, last }, edit events)
  events.map(describe)
}

fn describe(event: Event) -> Text {
  match event {
    :acknowledged(message) => "acknowledged {message.id}"
    :packet_lost(number) => "lost {number}"
  }
}

fn Outbox.holds_nothing(self) -> Bool {
  @pending.is_empty() and @waiting.is_empty() and @trips.is_empty()
}

test "a packet is filled in order, to its last byte" {
  var outbox = outbox_of([60, 40, 1])
  expect outbox.fill(0, 100)
    == [Message { id: 0, tag: 60, size: 60 }, Message { id: 1, tag: 40, size: 40 }]
  expect ids(outbox.fill(1, 100)) == [2]
  expect outbox.fill(2, 100).is_empty()
}

test "a small message doesn't overtake a large one" {
  var outbox = outbox_of([60, 50, 10])
  expect ids(outbox.fill(0, 100)) == [0]
  expect ids(outbox.fill(1, 100)) == [1, 2]
}

test "an acknowledgment settles just the messages of its packets, once" {
  var outbox = outbox_of([100, 50, 50, 100])
  for packet in 0..3 { _ = outbox.fill(packet, 100) }

  expect outbox.ack(1, 1) == ["acknowledged 1", "acknowledged 2"]
  expect outbox.ack(0, 2) == ["acknowledged 0", "acknowledged 3"]
  expect outbox.holds_nothing()
}

test "a lost message goes ahead of newer ones" {
  var outbox = outbox_of([50, 50, 100, 50])
  _ = outbox.fill(0, 100)
  outbox.resend(0)
  expect ids(outbox.fill(1, 200)) == [0, 1, 2]
}

test "a message is settled by any packet that carried it" {
  var outbox = outbox_of([100])
  for packet in 0..3 {
    expect ids(outbox.fill(packet, 100)) == [0]
    outbox.resend(packet)
  }

  arrived = each(0..3)
  expect outbox.ack(arrived, arrived) == ["acknowledged 0"]
  expect outbox.holds_nothing()
}

test "losing an earlier copy doesn't resend a message that's on its way again" {
  var outbox = outbox_of([100])
  _ = outbox.fill(0, 100)
  outbox.resend(0)
  _ = outbox.fill(1, 100)
  outbox.resend(0)
  expect outbox.waiting.is_empty()
}
