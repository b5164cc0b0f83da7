// What the server is told about its messages.

import ./flight { PacketSize }

// A message, without its payload, which stays with the server.
pub data Message {
  // The sender's number for it, which counts up from 0. It's the same each time that the message is
  // sent, so a receiver can use it to drop copies.
  id: Int,
  // Whatever the server gave to find the payload by, such as an index or an address.
  tag: u64,
  // The bytes that it takes in a packet.
  size: PacketSize,
}

// Something that the server should know. A message is acknowledged, expired or replaced, once, and
// its payload can then be freed. One that expired or was replaced may still have arrived. Only one
// that has a key or was withdrawn is ever replaced. `packet_lost` has a packet's number, and needs
// no action.
pub type Event = acknowledged(Message) | expired(Message) | packet_lost(Int) | replaced(Message)

// How many of these events tell the server that it can free this message's payload.
pub spec fn releases(events: [Event], id: Int) -> Int {
  events.count(
    event => event is (:acknowledged(message) | :expired(message) | :replaced(message))
      and message.id == id
  )
}
