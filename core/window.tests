fn sent(number: Int, ms: Int = 0) -> Sent { Sent { number, size: 1000, time: Moment.from_ms(ms) } }

// Sends `count` packets from number `first` on, and then has them all acknowledged.
fn Window.round(edit self, first: Int, count: Int) {
  for n in 0..count { @on_sent(first + n, (n + 1) * 1000) }
  for n in 0..count { @on_acknowledged(sent(first + n)) }
}

test "there's room only for a whole packet" {
  window = Window.new(1000)
  expect window.has_room(9000) and not window.has_room(9001)
}

test "the window doubles until a loss halves it, and then grows a packet at a time" {
  var window = Window.new(1000)
  window.round(0, 10)
  expect window.bytes == 20_000

  window.on_lost([sent(10)], 11, 1s)
  expect window.bytes == 10_000
  window.round(11, 9)
  expect window.bytes == 10_000
  window.round(20, 11)
  expect window.bytes == 11_000
  window.round(31, 1)
  window.round(32, 6)
  expect window.bytes == 12_000
}

test "what was acknowledged before a slowdown doesn't count toward growth after it" {
  var window = Window.new(1000)
  window.on_lost([sent(0)], 1, 1s)
  window.round(1, 4)
  window.on_lost([sent(5)], 6, 1s)
  window.round(6, 2)
  expect window.bytes == 2500
  window.round(8, 2)
  expect window.bytes == 3500
}

test "a window that isn't used doesn't grow" {
  var window = Window.new(1000)
  for round in 0..100 { window.round(round * 4, 4) }
  expect window.bytes == 10_000
}

test "packets from before a slowdown neither shrink the window nor grow it" {
  var window = Window.new(1000)
  window.on_sent(9, 10_000)
  window.on_lost([sent(0)], 10, 1s)
  for number in 1..9 { window.on_acknowledged(sent(number)) }
  window.on_lost([sent(9)], 12, 1s)
  expect window.bytes == 5000 and window.slowdowns == 1

  window.on_lost([sent(10)], 12, 1s)
  expect window.bytes == 2500 and window.slowdowns == 2
}

test "the window never falls below two packets" {
  var window = Window.new(1000)
  for number in 0..9 { window.on_lost([sent(number)], number + 1, 1s) }
  expect window.bytes == 2000
}

test "an outage takes the window to its least in one slowdown, and it doubles back to half" {
  var window = Window.new(1000)
  window.on_lost([sent(0, 0), sent(1, 500), sent(2, 1001)], 4, 1s)
  expect window.bytes == 2000 and window.slowdowns == 1
  window.round(4, 2)
  window.round(6, 4)
  expect window.bytes == 5000
}

test "it's no outage if it's short, or if a packet got through in the middle" {
  var window = Window.new(1000)
  window.on_lost([sent(0, 0), each(sent(1, 1000), sent(2, 5000))], 4, 1s)
  expect window.bytes == 5000
}

test "a new packet size leaves the window's bytes, unless they're less than two packets" {
  (size, bytes) = each((1, 10_000), (5000, 10_000), (5001, 10_002))
  var window = Window.new(1000)
  window.set_packet_size(size)
  expect window.bytes == bytes and window.slowdowns == 0
  expect window.has_room(bytes - size) and not window.has_room(bytes - size + 1)
}

test "the window grows by the new packet size, and keeps what it had earned toward that" {
  var window = Window.new(1000)
  window.on_lost([sent(0)], 1, 1s)
  window.round(1, 4)
  window.set_packet_size(1400)
  window.round(5, 3)
  expect window.bytes == 6400
}

test "an outage takes the window to two packets of the new size" {
  size = each(300, 1400)
  var window = Window.new(1000)
  window.set_packet_size(size)
  window.on_lost([sent(0, 0), sent(1, 1001)], 3, 1s)
  expect window.bytes == 2 * size
}
