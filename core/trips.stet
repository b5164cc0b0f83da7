// Remembers which packets have carried each pending message. Lost packets are kept too, since such
// a packet may only have been late, and its acknowledgment then has to stop the resend.

import sorted
import ./pending { Pending }

// One trip of a message: the number of the packet that carried it, and its id.
pub type Trip = (Int, Int)
type TripSet = sorted.SortedMap<Trip, ()>

// The trips of outdated messages are kept apart, so that a probe never has to search past them.
pub type Trips { current: TripSet, outdated: TripSet }
  claim @current.is_valid() and @outdated.is_valid()

// Whether these are just the trips of these messages.
pub spec fn Trips.agree_with(self, pending: Map<Int, Pending>) -> Bool {
  has_each = every id, entry in pending {
    every packet in entry.packets {
      if entry.is_outdated { @outdated.has((packet, id)) } else { @current.has((packet, id)) }
    }
  }

  has_each and are_made_by(@current, pending, false) and are_made_by(@outdated, pending, true)
}

// Whether each of these is a trip of a pending message, which is outdated or not as this says.
spec fn are_made_by(trips: TripSet, pending: Map<Int, Pending>, is_outdated: Bool) -> Bool {
  every trip: Trip {
    if trips.has(trip) {
      pending.get(trip.1) is some(entry)
        and entry.packets.has(trip.0)
        and entry.is_outdated == is_outdated
    }
  }
}

pub fn Trips.new() -> Trips {
  Trips { current: sorted.SortedMap.new(), outdated: sorted.SortedMap.new() }
}

pub fn Trips.is_empty(self) -> Bool { @current.is_empty() and @outdated.is_empty() }

// Records a trip of a message that isn't outdated.
pub fn Trips.add(edit self, packet: Int, id: Int) { _ = @current.put((packet, id), ()) }

// Sets a message's trips apart.
pub fn Trips.outdate(edit self, entry: Pending) {
  remove_all(edit @current, entry.packets, entry.message.id)
  add_all(edit @outdated, entry.packets, entry.message.id)
}

// Forgets a message's trips.
pub fn Trips.remove(edit self, entry: Pending) {
  if entry.is_outdated {
    remove_all(edit @outdated, entry.packets, entry.message.id)
  } else {
    remove_all(edit @current, entry.packets, entry.message.id)
  }
}

// The first trip of any message, outdated or not, in this packet or a later one.
pub fn Trips.first_from(self, packet: Int) -> Trip? {
  (current, outdated) = (first_in(@current, packet), first_in(@outdated, packet))
  if current is some(a) and outdated is some(b) { min(a, b) } else { current else outdated }
}

// The first packet that has carried a message that isn't outdated.
pub fn Trips.oldest_packet(self) -> Int? { @current.first().map(entry => entry.key.0) }

// The ids of the messages in this packet that aren't outdated, in order.
pub fn Trips.current_in(self, packet: Int) -> List<Int> { ids_in(@current, packet) }

// Those ids, and then the outdated messages' in order.
pub fn Trips.all_in(self, packet: Int) -> List<Int> {
  (current, outdated) = (ids_in(@current, packet), ids_in(@outdated, packet))
  if current.is_empty() { outdated } else { current + outdated }
}

// The first trip in this packet or a later one. It's usually the first of all, which takes no
// search.
fn first_in(trips: TripSet, packet: Int) -> Trip? {
  proved require trips.is_valid()

  claim if result is some(trip) { trips.has(trip) and trip.0 >= packet }
  claim every trip: Trip {
    if trips.has(trip) and trip.0 >= packet and trip.1 >= 0 {
      result is some(found) and found.0 <= trip.0
    }
  }

  first = try trips.first()?.key
  if first.0 >= packet { first } else { trips.iter().at_least((packet, 0)).first()?.key }
}

fn ids_in(trips: TripSet, packet: Int) -> List<Int> {
  proved require trips.is_valid()

  claim every id: Int { id < 0 or not trips.has((packet, id)) or result.has(id) }
  claim every id in result { trips.has((packet, id)) }
  claim every i in 0..result.size {
    every j in 0..i { result[j] < result[i] }
  }

  trips.iter().at_least((packet, 0)).at_most((packet, Int.max_value())).map((trip, _) => trip.1)
}

fn add_all(edit trips: TripSet, packets: [Int], id: Int) {
  proved require trips.is_valid()

  claim trips.is_valid()
  claim every trip: Trip {
    trips.has(trip) == ((old trips).has(trip) or (trip.1 == id and packets.has(trip.0)))
  }

  for packet in packets { _ = trips.put((packet, id), ()) }
}

fn remove_all(edit trips: TripSet, packets: [Int], id: Int) {
  proved require trips.is_valid()

  claim trips.is_valid()
  claim every trip: Trip {
    trips.has(trip) == ((old trips).has(trip) and not (trip.1 == id and packets.has(trip.0)))
  }

  for packet in packets { _ = trips.remove((packet, id)) }
}
