# datagram

The sending half of a reliable datagram protocol, as a library for a server written in C.
