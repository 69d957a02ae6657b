import ./amounts { in_parts }

const speeds: List<Speed> = [Speed { batches: 2, ticks: 1 }, Speed { batches: 1, ticks: 1 }]

const boosts: List<Boost> = [
  Boost { workshop: 0, extra_percent: 100, from: 10, until: 20 },
  Boost { workshop: 0, extra_percent: 50, from: 15, until: 30 },
  Boost { workshop: 1, extra_percent: 50, from: 25, until: 25 },
]

test "a boost covers its first tick and not its last, and boosts add up" {
  (tick, batches) = each((9, 2), (10, 4), (14, 4), (15, 5), (19, 5), (20, 3), (25, 3), (30, 2))
  expect paces(speeds, boosts, tick) == [in_parts(batches), in_parts(1)]
}

test "a boosted speed that's too large is refused" {
  boost = Boost { workshop: 0, extra_percent: Int.max_value(), from: 0, until: 1 }
  speed = Speed { batches: each(1000, amounts.max_items), ticks: 1 }
  expect paces([speed], [boost], 0) fails TooLarge {}
}

test "the boosts stay the same until the next one begins or ends" {
  (tick, ticks) = each((0, 10), (10, 5), (19, 1), (25, 5), (30, Int.max_value()))
  expect ticks_unchanged(boosts, tick) == ticks
}
