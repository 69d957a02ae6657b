// The lemmas for proved.stet's promises on rented room.

part of proved

proof fn ticks_fill_room(
  game: Game,
  rules: Rules,
  order: [Size],
  ticks: Int,
  store: Int,
  room: Int,
) {
  spec before = game.goods[store]
  spec limit = min(before.own_limit + room * parts_per_item, highest_limit())
  spec sums = game.sums_over(rules, order, ticks, store)

  require is_sound(game, rules), 0 <= store < game.goods.size
  require every tick in game.tick..=game.tick + ticks {
    rented_room(rules.boosts, store, tick) >= room
  }

  claim sums.wasted <= max(before.stock + before.crumbs + sums.made - limit, 0)

  if ticks > 0 {
    last = game.played(rules, order, ticks - 1)
    ticks_fill_room(game, rules, order, ticks - 1, store, room)
    own_limits_never_fall(game, rules, order, ticks - 1, store)
    ticks_balance(game, rules, order, ticks, store)
    ticks_are_sound(game, rules, order, ticks - 1)
    tick_is_sound(last, rules, order)
    room_adds_up(rules.boosts, last.tick)
    room_adds_up(rules.boosts, last.tick + 1)
    prove last.limits(rules)[store] >= limit
    prove last.worked(rules, order).limits(rules)[store] >= limit
  }
}

proof fn room_adds_up(boosts: [Boost], tick: Int) {
  claim every store: Int {
    extra_room(boosts, store, tick) == rented_room(boosts, store, tick) * parts_per_item
  }

  if boosts.size > 0 { room_adds_up(boosts[..boosts.size - 1], tick) }
}

proof fn ticks_raise_limits(
  game: Game,
  rules: Rules,
  order: [Size],
  ticks: Int,
  store: Int,
  limit: Int,
) {
  spec after = game.played(rules, order, ticks)

  require 0 <= store < game.goods.size, game.goods[store].own_limit == limit * parts_per_item

  claim after.queue.size <= game.queue.size
  claim after.goods[store].own_limit
    == raised(limit, game.queue[..game.queue.size - after.queue.size], store) * parts_per_item

  if ticks > 0 {
    ticks_raise_limits(game, rules, order, ticks - 1, store, limit)
    ticks_keep_the_queue_in_order(game, rules, order, ticks - 1)
  }
}
