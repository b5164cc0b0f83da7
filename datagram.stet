// The sending half of a reliable datagram protocol.
