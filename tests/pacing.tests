// Measures the pacing from outside, by when the packets leave. It never works out a gap, so it
// can't share a mistake in rounding one with the library, as the audit's model could.

import ../datagram { Packet, Settings }
import ./link { Link }

// Grows the window by sending this many full packets, and then rests.
fn warm_up(edit link: Link, packets: Int) {
  for _ in 0..packets { _ = link.sender.queue(0, 1184, none) }
  link.run_until(link.now + 1h)
  expect link.sender.next_timer() is none
}

// Fills the window, waking just when the sender asks. Returns the packets that went at each time.
fn fill_window(edit link: Link, message_size: Int) -> List<(Moment, List<Packet>)> {
  window = link.sender.stats().window
  for _ in 0..=window / message_size { _ = link.sender.queue(0, message_size, none) }

  var bursts = List<(Moment, List<Packet>)>()
  while link.sender.stats().bytes_in_flight + 1200 <= window {
    var packets = List<Packet>()
    while link.sender.next_packet(link.now) is some(packet) { packets.push(packet) }
    expect not packets.is_empty()
    bursts.push((link.now, packets))
    link.now = link.sender.next_timer() else panic("packets are in flight")
  }

  bursts
}

test "a large window on a short round trip still goes only a burst at once" {
  var link = Link.new(Settings { max_burst: 10 }, 200us), sent = 0
  warm_up(edit link, 200)
  expect link.sender.stats().window >= 200 * 1200

  for _ in 0..200 { _ = link.sender.queue(0, 1184, none) }
  while link.sender.next_packet(link.now) is not none { sent += 1 }
  expect sent == 10
}

type Burst = Int where 1 <= it <= 20
type Download = Int where 1 <= it <= 300
type MessageSize = Int where 300 <= it <= 1184

// A round trip is drawn as up to 255 of a unit from 1 µs to 1 ms, so that short ones are common.
type Decade = Int where 0 <= it <= 3

test "at any speed, a window keeps to its burst and is spread over its share of a round trip" (
  max_burst: Burst,
  digits: u8,
  decade: Decade,
  download: Download,
  has_loss: Bool,
  message_size: MessageSize,
) {
  round_trip = Int(digits) * 10.pow(decade) * 1us
  var link = Link.new(Settings { max_burst }, round_trip)
  if has_loss { link.lost_packet = download - 1 }
  warm_up(edit link, download)

  start = link.now
  stats = link.sender.stats()
  expect stats.round_trip == round_trip
  spread = if stats.slowdowns == 0 { round_trip / 2 } else { round_trip * 4 / 5 }

  var bytes = 0, count = 0
  for (time, packets) in fill_window(edit link, message_size) {
    // The clock counts whole microseconds, so each burst may be up to one late.
    expect time - start <= spread * bytes / stats.window + (count / max_burst + 2) * 1us

    at_once = packets.sum(packet => packet.size)
    expect at_once <= max_burst * 1200

    bytes += at_once
    count += packets.size
    expect spread * (bytes - max_burst * 1200) <= (time - start) * stats.window
  }
}
