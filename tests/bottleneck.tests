// Plays a game over a fast link that suddenly slows down. That takes too many packets to audit, so
// this only watches what a server would drop the player by.

import ../datagram { Settings }
import ./link { Bottleneck, Link }

// Each tick updates a hundred objects on channel 1, beside a download on channel 0. Returns the
// greatest age that `unanswered_since` had.
fn play(edit link: Link, length: Duration) -> Duration {
  var oldest = 0s
  for _ in 0..length.ms() / 16 {
    for key in 0..100 { _ = link.sender.queue_on(1, u64(key), 0, 40, none) }
    for _ in link.sender.channel_stats(0).waiting_messages..500 {
      _ = link.sender.queue(0, 1184, none)
    }

    link.run_until(link.now + 16ms)
    if link.sender.stats().unanswered_since is some(since) {
      oldest = max(oldest, link.now - since)
    }
  }

  oldest
}

test "a healthy player isn't dropped while a download's resends wait their turn" {
  set_time_limit(120s)
  (weight, bytes_per_second, buffer_size, slows_after) =
    each((4, 10_000_000, 1_000_000, 1s), (16, 2_000_000, 200_000, 600ms))

  var link = Link.new(Settings {}, 80ms)
  link.bottleneck = Bottleneck { bytes_per_second, buffer_size }
  link.sender.set_weight(1, weight)
  expect play(edit link, slows_after) < 1s

  link.bottleneck = Bottleneck { bytes_per_second: 100_000, buffer_size }
  expect play(edit link, 70s) < 30s
}
