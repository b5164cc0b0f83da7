// Packet n is sent at n ms, and has 100 + n bytes.
fn flight_of(count: Int) -> Flight {
  var flight = Flight.new()
  for n in 0..count { _ = flight.send(100 + n, Moment.from_ms(n)) }
  flight
}

fn range(first: Int, last: Int) -> Range { Range { first, last } }
fn numbers(packets: [Sent]) -> List<Int> { packets.map(packet => packet.number) }

test "numbers keep rising after every packet has been acknowledged" {
  var flight = flight_of(3)
  expect flight.bytes == 303
  _ = flight.acknowledge([range(0, 2)])
  expect flight.bytes == 0 and flight.send(50, Moment.from_ms(9)) == 3
}

test "ranges may overlap, repeat and come in any order" {
  var flight = flight_of(8)
  acknowledged = flight.acknowledge([range(5, 6), range(1, 2), range(2, 3), range(5, 5)])
  expect numbers(acknowledged) == [5, 6, 1, 2, 3]
  expect flight.packets.keys() == [0, 4, 7] and flight.bytes == 311

  expect flight.acknowledge([range(1, 3)]).is_empty() and flight.acknowledge([]).is_empty()
  expect flight.bytes == 311 and flight.largest_acknowledged == 6
}

test "one bad range spoils the whole acknowledgment" {
  var flight = flight_of(3)
  expect flight.acknowledge([range(0, 0), range(2, 1)]) fails :backward_range
  expect flight.acknowledge([range(0, 0), range(2, 3)]) fails :never_sent
  expect flight.acknowledge([range(-1, 0)]) fails :never_sent
  expect flight.acknowledge([range(Int.min_value(), Int.max_value())]) fails :never_sent
  expect flight.packets.size == 3 and flight.bytes == 303 and flight.largest_acknowledged == -1
}

test "a packet is lost at once when it's three behind, and otherwise after the delay" {
  var flight = flight_of(6)
  _ = flight.acknowledge([range(4, 4)])
  expect numbers(flight.declare_losses(Moment.from_ms(50), 100ms)) == [0, 1]
  expect flight.next_loss_time(100ms) == Moment.from_ms(102)
  expect flight.declare_losses(Moment.from_ms(102) - 1us, 100ms).is_empty()
  expect numbers(flight.declare_losses(Moment.from_ms(102), 100ms)) == [2]
  expect flight.bytes == 103 + 105
}

test "silence alone loses nothing" {
  var flight = flight_of(6)
  _ = flight.acknowledge([range(0, 0)])
  expect flight.declare_losses(Moment.from_ms(1_000_000), 100ms).is_empty()
  expect flight.next_loss_time(100ms) is none
}

test "a late acknowledgment of a lost packet doesn't take its bytes off again" {
  var flight = flight_of(5)
  _ = flight.acknowledge([range(3, 3)])
  _ = flight.declare_losses(Moment.from_ms(500), 100ms)
  expect flight.acknowledge([range(0, 3)]).is_empty() and flight.bytes == 104
}
