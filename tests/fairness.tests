// Measures each channel's share from outside, by what the packets carry. It knows nothing of debts,
// so it can't share a mistake about them with the library, as the audit's model could.

import random
import ../core/flight { Range }
import ../datagram { Sender, Settings }

// How far one channel has been ahead of another since both began waiting with their present
// weights and packet size. It's in bytes over weight, times both weights so that it's whole.
data Lead { now: Int = 0, least: Int = 0, most: Int = 0 }

type Race { sender: Sender, leads: Map<(Int, Int), Lead> = Map() }

// Sends a packet if one may go, and checks each pair of channels after each of its messages. A
// message's tag is its channel.
fn Race.send(edit self, now: Moment) -> Int? {
  var channels = List.filled_by(8, channel => @sender.channel_stats(channel))
  full_packet = @sender.stats().max_packet_size
  packet = try @sender.next_packet(now)
  for message in packet.messages {
    (sending, bytes) = (Int(message.tag), max(message.size, 1))
    for a in 0..8 {
      for b in 0..a {
        edit lead = @leads.get_or_insert((a, b), Lead {})
        if channels[a].waiting_messages <= 0 or channels[b].waiting_messages <= 0 {
          lead = Lead {}
          continue
        }

        if sending == a { lead.now += bytes * channels[b].weight }
        if sending == b { lead.now -= bytes * channels[a].weight }
        (lead.least, lead.most) = (min(lead.least, lead.now), max(lead.most, lead.now))
        expect lead.most - lead.least <= 2 * full_packet * channels[a].weight * channels[b].weight
      }
    }

    channels[sending].waiting_messages -= 1
  }

  packet.number
}

fn Race.set_weight(edit self, channel: Int, weight: Int) {
  @sender.set_weight(channel, weight)
  @leads.retain((pair, _) => pair.0 != channel and pair.1 != channel)
}

fn Race.set_max_packet_size(edit self, size: Int) {
  @sender.set_max_packet_size(size)
  @leads = Map()
}

// Sends up to this many packets, and has each acknowledged at once.
fn Race.deliver(edit self, count: Int) {
  for _ in 0..count {
    now = @sender.next_timer() else return
    number = @send(now) else panic("the timer was for a packet")
    @sender.on_ack(now, [Range { first: number, last: number }], 0)
  }
}

test "channels that are both waiting stay within two packets of their shares" (seed: u64) {
  settings = Settings { max_packet_size: 100, header_size: 1 }
  var race = Race { sender: Sender.new(settings, Moment.epoch()) }, rng = random.new(seed)

  // Some channels have only empty messages, and some have ones that fill a packet.
  largest = List.filled_by(8, _ => [0, 3, 30, 99, 99][rng.below(5)])
  for tick in 0..100 {
    now = Moment.from_ms(tick * 16)
    if rng.below(8) == 0 { race.set_weight(rng.below(8), 1 + rng.below(16)) }

    channel = rng.below(8)
    for _ in 0..rng.below(if largest[channel] == 0 { 500 } else { 30 }) {
      key: u64? = if rng.below(4) == 0 { u64(rng.below(10)) } else { none }
      _ = race.sender.queue_on(channel, key, u64(channel), rng.below(largest[channel] + 1), none)
    }

    race.sender.on_timer(now)
    for _ in 0..2 {
      number = race.send(now) else break
      if rng.below(10) > 0 {
        race.sender.on_ack(now, [Range { first: number, last: number }], 0)
      }
    }
  }
}

test "a channel that sent a large message doesn't then wait for many small packets" {
  (large, small) = each((1400, 600), (9000, 1200), (65_535, 100))
  var race = Race { sender: Sender.new(Settings { max_packet_size: large }, Moment.epoch()) }
  _ = race.sender.queue_on(0, none, 0, large - 16, none)
  race.deliver(1)

  race.set_max_packet_size(small)
  for _ in 0..100 {
    for channel in 0..2 {
      _ = race.sender.queue_on(channel, none, u64(channel), 80, none)
    }
  }

  race.deliver(200)
}

test "channels stay within two packets of their shares at each new packet size" (seed: u64) {
  var race = Race { sender: Sender.new(Settings {}, Moment.epoch()) }, rng = random.new(seed)
  for _ in 0..20 {
    room = 1 + rng.below([30, 1400, 65_519][rng.below(3)])
    race.set_max_packet_size(16 + room)
    race.set_weight(rng.below(4), 1 + rng.below(16))
    for _ in 0..40 {
      channel = rng.below(4)
      _ = race.sender.queue_on(channel, none, u64(channel), rng.below(room + 1), none)
    }

    race.deliver(40)
  }
}
