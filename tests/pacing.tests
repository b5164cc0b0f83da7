// Measures the pacing from outside, by when the packets leave.

import ../core/flight { Range }
import ../datagram { Sender, Settings }

// A path with room for any speed, which acknowledges each packet just a round trip later.
type Link { sender: Sender, round_trip: Duration, now: Moment = Moment.epoch() }

fn Link.new(max_burst: Int, round_trip: Duration) -> Link {
  Link { sender: Sender.new(Settings { max_burst }, Moment.epoch()), round_trip }
}

// Grows the window by sending this many full packets, and then rests.
fn Link.download(edit self, packets: Int) {
  for _ in 0..packets { _ = @sender.queue(0, 1184, none) }

  var acks = Deque<(Moment, Int)>()
  while @sender.next_timer() is some(timer) {
    if acks.first() is some((time, number)) and time <= timer {
      @now = time
      @sender.on_ack(@now, [Range { first: number, last: number }], 0)
      _ = acks.pop_front()
    } else {
      @now = timer
      @sender.on_timer(@now)
    }

    while @sender.next_packet(@now) is some(packet) {
      acks.push_back((@now + @round_trip, packet.number))
    }
  }

  @now += 1h
}

test "a large window on a short round trip still goes only a burst at once" {
  var link = Link.new(10, 200us), sent = 0
  link.download(200)
  expect link.sender.stats().window >= 200 * 1200

  for _ in 0..200 { _ = link.sender.queue(0, 1184, none) }
  while link.sender.next_packet(link.now) is not none { sent += 1 }
  expect sent == 10
}
