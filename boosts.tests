import ./amounts { in_parts }

const speeds: List<Speed> = [Speed { batches: 2, ticks: 1 }, Speed { batches: 1, ticks: 1 }]

const boosts: List<Boost> = [
  Boost { extra: :speed(ExtraSpeed { workshop: 0, percent: 100 }), from: 10, until: 20 },
  Boost { extra: :speed(ExtraSpeed { workshop: 0, percent: 50 }), from: 15, until: 30 },
  Boost { extra: :speed(ExtraSpeed { workshop: 1, percent: 50 }), from: 25, until: 25 },
]

test "a boost covers its first tick and not its last, and boosts add up" {
  (tick, batches) = each((9, 2), (10, 4), (14, 4), (15, 5), (19, 5), (20, 3), (25, 3), (30, 2))
  expect paces(speeds, boosts, tick) == [in_parts(batches), in_parts(1)]
}

test "a boosted speed that's too large is refused" {
  boost = Boost {
    extra: :speed(ExtraSpeed { workshop: 0, percent: Int.max_value() }),
    from: 0,
    until: 1,
  }

  speed = Speed { batches: each(1000, amounts.max_items), ticks: 1 }
  expect paces([speed], [boost], 0) fails TooLarge {}
}

test "the boosts stay the same until the next one begins or ends" {
  (tick, ticks) = each((0, 10), (10, 5), (19, 1), (25, 5), (30, Int.max_value()))
  expect ticks_unchanged(boosts, tick) == ticks
}

test "extra room covers its first tick and not its last, and adds up to 10^18 at the most" {
  barns = [
    Boost { extra: :room(ExtraRoom { store: 1, items: 60 }), from: 10, until: 20 },
    Boost { extra: :room(ExtraRoom { store: 1, items: 25 }), from: 15, until: 30 },
    Boost { extra: :room(ExtraRoom { store: 1, items: max_items }), from: 25, until: 26 },
  ]

  (tick, limit) =
    each((9, 40), (10, 100), (15, 125), (19, 125), (20, 65), (25, max_items), (30, 40))
  expect limits([Store { limit: 7 }, Store { limit: 40 }], boosts + barns, tick) == [7, limit]
}
