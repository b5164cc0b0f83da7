// Which settings a new sender accepts.

import ../../datagram { Sender, Settings, default_settings }
import ./helpers { at }

test "a setting that's out of range is named" {
  expect Sender.new(Settings { max_packet_size: 0 }, at(0)) fails :max_packet_size
  expect Sender.new(Settings { max_packet_size: 65_536 }, at(0)) fails :max_packet_size
  expect Sender.new(Settings { header_size: 0 }, at(0)) fails :header_size
  expect Sender.new(Settings { header_size: 1200 }, at(0)) fails :header_size
  expect Sender.new(Settings { initial_round_trip: 0 }, at(0)) fails :initial_round_trip
  expect Sender.new(Settings { max_ack_delay: -1 }, at(0)) fails :max_ack_delay
  expect Sender.new(Settings { max_burst: 0 }, at(0)) fails :max_burst
  expect Sender.new(default_settings(), at(0)) succeeds
}

test "the limit on a probe's wait is checked last" {
  max_probe_wait = each(0, -1, (1 << 60) + 1, Int.max_value())
  expect Sender.new(Settings { max_probe_wait }, at(0)) fails :max_probe_wait
  expect Sender.new(Settings { max_burst: 0, max_probe_wait }, at(0)) fails :max_burst
}

test "a setting at either end of its range is accepted" {
  least = Settings {
    max_packet_size: 2,
    header_size: 1,
    initial_round_trip: 1,
    max_ack_delay: 0,
    max_burst: 1,
    max_probe_wait: 1,
  }

  expect Sender.new(least, at(0)) succeeds
  expect Sender.new(Settings { max_packet_size: 65_535, header_size: 65_534 }, at(0)) succeeds
}
