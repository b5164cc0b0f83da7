// Plays a game over a fast link that suddenly slows down. That takes too many packets to audit, so
// this only watches what a server would drop the player by.

import ../core/flight { Range }
import ../datagram { Sender, Settings }

const round_trip = 80ms

// It drops a packet that its buffer has no room for. The player acknowledges each of the others.
type Link {
  sender: Sender,
  bytes_per_second: Int,
  buffer_size: Int,
  now: Moment = Moment.epoch(),
  // The numbers and sizes of the packets in the buffer, and when the first will have left it.
  buffer: Deque<(Int, Int)> = Deque(),
  buffered_bytes: Int = 0,
  next_departure: Moment? = none,
  acks: Deque<(Moment, Int)> = Deque(),
}

fn Link.run_until(edit self, end: Moment) {
  while @now < end {
    while @sender.next_packet(@now) is some(packet) {
      if @buffered_bytes + packet.size > @buffer_size { continue }
      @buffer.push_back((packet.number, packet.size))
      @buffered_bytes += packet.size
    }

    while @sender.next_event() is not none {}
    if @next_departure is none and @buffer.first() is some((_, size)) {
      @next_departure = @now + 1s * size / @bytes_per_second
    }

    times = [@next_departure, @acks.first()?.0, @sender.next_timer()]
    @now = min(times.filter_map(time => time).min() else end, end)
    if @next_departure == @now and @buffer.pop_front() is some((number, size)) {
      @acks.push_back((@now + round_trip, number))
      (@buffered_bytes, @next_departure) = (@buffered_bytes - size, none)
    }

    if @acks.first() is some((time, number)) and time == @now {
      @sender.on_ack(@now, [Range { first: number, last: number }], 0)
      _ = @acks.pop_front()
    }

    @sender.on_timer(@now)
  }
}

// Each tick updates a hundred objects on channel 1, beside a download on channel 0. Returns the
// greatest age that `unanswered_since` had.
fn Link.play(edit self, length: Duration) -> Duration {
  var oldest = 0s
  for _ in 0..length.ms() / 16 {
    for key in 0..100 { _ = @sender.queue_on(1, u64(key), 0, 40, none) }
    for _ in @sender.channel_stats(0).waiting_messages..500 { _ = @sender.queue(0, 1184, none) }
    @run_until(@now + 16ms)
    if @sender.stats().unanswered_since is some(since) { oldest = max(oldest, @now - since) }
  }

  oldest
}

test "a healthy player isn't dropped while a download's resends wait their turn" {
  set_time_limit(120s)
  (weight, bytes_per_second, buffer_size, slows_after) =
    each((4, 10_000_000, 1_000_000, 1s), (16, 2_000_000, 200_000, 600ms))

  var link = Link { sender: Sender.new(Settings {}, Moment.epoch()), bytes_per_second, buffer_size }
  link.sender.set_weight(1, weight)
  expect link.play(slows_after) < 1s

  link.bytes_per_second = 100_000
  expect link.play(70s) < 30s
}
