// A message of this size fills a packet of 1,000 bytes.
const full = 990

const small_packets = Settings { max_packet_size: 1000, header_size: 10, initial_round_trip: 100ms }

fn at(ms: Int) -> Moment { Moment.from_ms(ms) }
fn new_sender() -> Sender { Sender.new(small_packets, at(0)) }

fn Sender.queue_full(edit self, count: Int) {
  for _ in 0..count { _ = @queue(0, full, none) }
}

// Sends all that may go, and returns the packets as in "7: 2 3", where packet 7 has messages 2
// and 3.
fn Sender.flush(edit self, ms: Int) -> List<Text> {
  var sent = List<Text>()
  while @next_packet(at(ms)) is some(packet) {
    sent.push("{packet.number}:" + packet.messages.map(message => " {message.id}").join(""))
  }

  sent
}

fn Sender.ack(edit self, ms: Int, first: Int, last: Int, delay_micros: u64 = 0) {
  @on_ack(at(ms), [Range { first, last }], delay_micros)
}

fn Sender.drain(edit self) -> List<Text> {
  var seen = List<Text>()
  while @next_event() is some(event) {
    seen.push(match event {
      :acknowledged(message) => "acknowledged {message.id}"
      :expired(message) => "expired {message.id}"
      :packet_lost(number) => "lost {number}"
    })
  }

  seen
}

test "a setting that's out of range is named" {
  expect Sender.new(Settings { max_packet_size: 0 }, at(0)) fails :max_packet_size
  expect Sender.new(Settings { max_packet_size: 65_536 }, at(0)) fails :max_packet_size
  expect Sender.new(Settings { header_size: 0 }, at(0)) fails :header_size
  expect Sender.new(Settings { header_size: 1200 }, at(0)) fails :header_size
  expect Sender.new(Settings { initial_round_trip: 0s }, at(0)) fails :initial_round_trip
  expect Sender.new(Settings { max_ack_delay: -1us }, at(0)) fails :max_ack_delay
  expect Sender.new(Settings { max_burst: 0 }, at(0)) fails :max_burst
  expect Sender.new(default_settings(), at(0)) succeeds
}

test "a message has to fit in a packet" {
  var sender = new_sender()
  expect sender.queue(0, full + 1, none) fails :too_large
  expect sender.queue(0, -1, none) fails :negative_size
  expect sender.queue(0, full, none) == 0
}

test "messages share a packet, which is in flight until it's acknowledged" {
  var sender = new_sender()
  _ = sender.queue(71, 30, none)
  _ = sender.queue(72, 40, none)
  messages = [Message { id: 0, tag: 71, size: 30 }, Message { id: 1, tag: 72, size: 40 }]
  packet = Packet { number: 0, size: 80, messages: copy messages[..], is_probe: false }
  expect sender.next_packet(at(0)) == packet
  expect sender.next_packet(at(0)) is none and sender.stats().bytes_in_flight == 80

  sender.ack(50, 0, 0)
  expect sender.drain() == ["acknowledged 0", "acknowledged 1"]
  expect sender.stats().bytes_in_flight == 0 and sender.stats().pending_messages == 0
}

test "the pending messages are listed in order, whether or not they've been sent" {
  var sender = new_sender()
  sender.queue_full(3)
  _ = sender.flush(0)
  sender.queue_full(1)
  sender.ack(50, 0, 0)
  expect sender.pending_messages().map(message => message.id) == [1, 2, 3]
}

test "only the first acknowledgment of the highest packet measures the round trip" {
  var sender = new_sender()
  sender.queue_full(2)
  _ = sender.flush(0)
  sender.ack(80, 1, 1)
  sender.ack(85, 0, 0)
  sender.ack(500, 0, 1)
  expect sender.stats().round_trip == 80ms
}

test "the peer's delay is believed up to what it promised" {
  (delay, round_trip) = each((u64(8000), 84ms), (u64.max_value(), 81_875us))
  var sender = new_sender()
  sender.queue_full(2)
  _ = sender.flush(0)
  sender.ack(80, 0, 0)
  sender.ack(120, 1, 1, delay)
  expect sender.stats().round_trip == round_trip
}

test "a clock that steps back doesn't give a negative round trip" {
  var sender = new_sender()
  sender.queue_full(1)
  _ = sender.flush(100)
  sender.ack(90, 0, 0)
  expect sender.stats().round_trip == 0s
}

test "an acknowledgment of a packet that wasn't sent changes nothing" {
  var sender = new_sender()
  sender.queue_full(1)
  _ = sender.flush(0)
  before = sender.stats()
  expect sender.ack(50, 0, 1) fails :never_sent
  expect sender.stats() == before and sender.drain().is_empty()
}

test "a lost message is sent again under a new number" {
  var sender = new_sender()
  sender.queue_full(4)
  _ = sender.flush(0)
  sender.ack(80, 1, 3)
  expect sender.drain() == ["acknowledged 1", "acknowledged 2", "acknowledged 3", "lost 0"]
  expect sender.stats().bytes_in_flight == 0
  expect sender.flush(80) == ["4: 0"]
}

test "a packet that's only a little behind is lost when the timer goes off" {
  var sender = new_sender()
  sender.queue_full(2)
  _ = sender.flush(0)
  sender.ack(80, 1, 1)
  expect sender.next_timer() == at(90)

  sender.on_timer(at(89))
  expect sender.flush(89).is_empty()
  sender.on_timer(at(90))
  expect sender.flush(90) == ["2: 0"]
}

test "a late acknowledgment of a lost packet stops its resend" {
  var sender = new_sender()
  sender.queue_full(4)
  _ = sender.flush(0)
  sender.ack(80, 1, 3)
  _ = sender.drain()

  sender.ack(81, 0, 3)
  expect sender.drain() == ["acknowledged 0"]
  expect sender.flush(81).is_empty()
}

test "a lost message is sent again only until it expires" {
  var sender = new_sender()
  _ = sender.queue(0, full, at(100))
  sender.queue_full(3)
  _ = sender.flush(0)
  sender.ack(80, 1, 3)

  if each(true, false) {
    expect sender.flush(99) == ["4: 0"]
  } else {
    expect sender.flush(100).is_empty()
    expect sender.drain().last() == "expired 0"
  }
}

test "a packet stays in flight after its message expires" {
  var sender = new_sender()
  _ = sender.queue(0, full, at(30))
  _ = sender.flush(0)
  expect sender.next_timer() == at(30)

  sender.on_timer(at(30))
  expect sender.drain() == ["expired 0"] and sender.stats().bytes_in_flight == 1000
  sender.ack(80, 0, 0)
  expect sender.drain().is_empty() and sender.stats().bytes_in_flight == 0
}

test "an acknowledgment wins over an expiry that hasn't been reported" {
  var sender = new_sender()
  _ = sender.queue(0, full, at(30))
  _ = sender.flush(0)
  sender.ack(80, 0, 0)
  expect sender.drain() == ["acknowledged 0"]
}

test "a clock that steps back doesn't revive a message" {
  var sender = new_sender()
  sender.on_timer(at(50))
  _ = sender.queue(0, full, at(30))
  expect sender.flush(10).is_empty() and sender.drain() == ["expired 0"]
}

test "silence brings a probe, and then another after twice as long" {
  var sender = new_sender()
  expect sender.next_timer() is none
  sender.queue_full(2)
  _ = sender.flush(0)
  expect sender.next_timer() == at(325)

  sender.on_timer(at(324))
  expect sender.flush(324).is_empty()
  sender.on_timer(at(325))
  sender.on_timer(at(325))
  expect sender.flush(325) == ["2: 0"] and sender.drain().is_empty()
  expect sender.stats().unanswered_probes == 1 and sender.next_timer() == at(325 + 650)

  // The answer shows that both packets were lost, but message 0 arrived in the probe.
  sender.ack(405, 2, 2)
  expect sender.drain() == ["acknowledged 0", "lost 0", "lost 1"]
  expect sender.flush(405) == ["3: 1"] and sender.stats().unanswered_probes == 0
}

test "a probe carries a new message if there is one" {
  var sender = new_sender()
  _ = sender.queue(0, 10, none)
  _ = sender.flush(0)
  sender.on_timer(at(325))
  _ = sender.queue(0, 10, none)
  expect sender.flush(325) == ["1: 1"]
}

test "a probe is empty if everything has expired, and its answer clears the flight" {
  var sender = new_sender()
  _ = sender.queue(0, full, at(100))
  _ = sender.flush(0)
  sender.on_timer(at(325))
  expect sender.next_packet(at(325)) == Packet { number: 1, size: 10, messages: [], is_probe: true }

  sender.ack(405, 1, 1)
  expect sender.stats().bytes_in_flight == 0 and sender.next_timer() is none
}

test "an acknowledgment calls off a probe that hasn't gone yet" {
  var sender = new_sender()
  sender.queue_full(1)
  _ = sender.flush(0)
  sender.on_timer(at(325))
  sender.ack(326, 0, 0)
  expect sender.flush(326).is_empty()
}

test "a silence that lasts to the end of time overflows nothing" {
  var sender = new_sender()
  sender.queue_full(1)
  _ = sender.flush(0)
  for _ in 0..100 {
    time = sender.next_timer() else panic("a packet is in flight")
    sender.on_timer(time)
    expect sender.next_packet(time)?.is_probe == true
  }
}

test "a full window holds back everything but a probe" {
  var sender = new_sender()
  sender.queue_full(20)
  expect sender.flush(0).size == 10 and sender.flush(300).is_empty()
  sender.on_timer(at(325))
  expect sender.flush(325) == ["10: 10"] and sender.stats().bytes_in_flight == 11_000
}

test "a burst that's found bit by bit slows the sender once, and the next burst again" {
  var sender = new_sender()
  sender.queue_full(10)
  _ = sender.flush(0)
  for arrived in [4, 7, 9] { sender.ack(80, arrived, arrived) }
  sender.on_timer(at(90))
  expect sender.drain().count(event => event.starts_with("lost")) == 7
  expect sender.stats().window == 5000 and sender.stats().slowdowns == 1

  expect sender.flush(90) == ["10: 0", "11: 1", "12: 2", "13: 3", "14: 5"]
  sender.ack(170, 11, 14)
  expect sender.stats().window == 2500 and sender.stats().slowdowns == 2
}

test "probes don't slow the sender, and the outage behind them does so once" {
  var sender = new_sender()
  sender.queue_full(1)
  _ = sender.flush(0)
  for ms in [325, 975, 2275] {
    sender.on_timer(at(ms))
    expect sender.flush(ms).size == 1 and sender.stats().window == 10_000
  }

  sender.ack(2355, 3, 3)
  expect sender.stats().window == 2000 and sender.stats().slowdowns == 1
}

test "a window is paced over half a round trip at first, and four fifths after a loss" {
  var sender = Sender.new(Settings { ..small_packets, max_burst: 1 }, at(0))
  sender.queue_full(20)
  expect sender.next_timer() == at(0)
  for ms in 0..=15 by 5 {
    expect sender.flush(ms).size == 1 and sender.next_timer() == at(ms + 5)
    expect sender.flush(ms + 4).is_empty()
  }

  sender.ack(115, 1, 3)
  expect sender.stats().window == 5000
  expect sender.flush(115) == ["4: 0"] and sender.next_timer() == at(115 + 16)
}
