// The channels that get the next turns, if each of `busy` always has a message of this size.
fn Shares.turns(edit self, busy: [Channel], size: PacketSize, count: Int) -> List<Int> {
  var waiting = [0; channel_count], turns = List<Int>()
  for channel in busy { waiting[channel] = 1 }
  for _ in 0..count {
    channel = @choose(waiting) else break
    @charge(channel, size)
    turns.push(channel)
  }

  turns
}

test "only a channel with a message waiting gets a turn, and the lowest wins a tie" {
  var shares = Shares.new()
  expect shares.turns([], 100, 1).is_empty()
  expect shares.turns([7, 2, 5], each(0, 1, 65_535), 6) == [2, 5, 7, 2, 5, 7]
}

test "no weight's share is rounded, so a tie comes round exactly" {
  weight = each(1..=16)
  var shares = Shares.new()
  shares.set_weight(1, weight)
  for _ in 0..100 {
    expect shares.turns([0, 1], 1, weight + 1) == [0] + List.filled(weight, 1)
  }

  expect shares.debts[0] == shares.debts[1]
}

test "an idle channel's debt is paid off, but it saves nothing up" {
  var shares = Shares.new()
  _ = shares.turns([1], 1000, 1)
  _ = shares.turns([0], 100, 50)
  expect shares.turns([0, 1], 100, 4) == [1, 0, 1, 0]
}

test "a new weight leaves a debt as it is" {
  var shares = Shares.new()
  _ = shares.turns([0], 300, 1)
  shares.set_weight(0, 16)
  expect shares.turns([0, 1], 100, 5) == [1, 1, 1, 0, 1]
}

test "a limit cuts only a debt that's over it" {
  (limit, wait) = each((100, 1), (300, 3), (1000, 3))
  var shares = Shares.new()
  _ = shares.turns([0], 300, 1)
  shares.limit_debts(limit)
  expect shares.turns([0, 1], 100, 5).find(0) == wait
}
