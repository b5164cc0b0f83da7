// A simulated link, for the tests that send too many packets to audit. The player acknowledges each
// packet that gets through, a round trip after it leaves the link.

import ../core/flight { Range }
import ../datagram { Packet, Sender, Settings }

// It drops a packet that its buffer has no room for.
pub data Bottleneck { bytes_per_second: Int, buffer_size: Int }

pub type Link {
  pub sender: Sender,
  pub now: Moment = Moment.epoch(),
  // With none, the link has room for any speed.
  pub bottleneck: Bottleneck? = none,
  // The number of a packet that's dropped in any case.
  pub lost_packet: Int? = none,
  round_trip: Duration,
  // The numbers and sizes of the packets in the buffer, and when the first will have left it.
  buffer: Deque<(Int, Int)> = Deque(),
  buffered_bytes: Int = 0,
  next_departure: Moment? = none,
  // When each acknowledgment arrives, and its packet's number.
  acks: Deque<(Moment, Int)> = Deque(),
}

pub fn Link.new(settings: Settings, round_trip: Duration) -> Link {
  Link { sender: Sender.new(settings, Moment.epoch()), round_trip }
}

// Sends all that may go, and reports each acknowledgment and timer when it comes.
pub fn Link.run_until(edit self, end: Moment) {
  while @now < end {
    while @sender.next_packet(@now) is some(packet) { @carry(packet) }
    while @sender.next_event() is not none {}
    if @next_departure is none and @bottleneck is some(bottleneck) {
      @next_departure =
        @buffer.first().map(((_, size)) => @now + 1s * size / bottleneck.bytes_per_second)
    }

    times = [@next_departure, @acks.first()?.0, @sender.next_timer()]
    @now = min(times.filter_map(time => time).min() else end, end)
    if @next_departure == @now and @buffer.pop_front() is some((number, size)) {
      @acks.push_back((@now + @round_trip, number))
      (@buffered_bytes, @next_departure) = (@buffered_bytes - size, none)
    }

    if @acks.first() is some((time, number)) and time == @now {
      @sender.on_ack(@now, [Range { first: number, last: number }], 0)
      _ = @acks.pop_front()
    }

    @sender.on_timer(@now)
  }
}

fn Link.carry(edit self, packet: Packet) {
  if packet.number == @lost_packet { return }
  bottleneck = @bottleneck else {
    @acks.push_back((@now + @round_trip, packet.number))
    return
  }

  if @buffered_bytes + packet.size > bottleneck.buffer_size { return }
  @buffer.push_back((packet.number, packet.size))
  @buffered_bytes += packet.size
}
