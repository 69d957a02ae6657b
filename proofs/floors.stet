// The lemmas for proved.stet's promises on floors, reserves and savings.

part of proved

proof fn ticks_keep_reserves(game: Game, rules: Rules, order: [Size], ticks: Int, store: Int) {
  spec before = game.goods[store]
  spec after = game.played(rules, order, ticks).goods[store]
  spec sums = game.sums_over(rules, order, ticks, store)

  require is_sound(game, rules), 0 <= store < game.goods.size

  claim after.reserve == before.reserve
  claim after.stock + sums.spent
    >= min(min(before.reserve, before.own_limit), before.stock + sums.made)

  if ticks > 0 {
    ticks_keep_reserves(game, rules, order, ticks - 1, store)
    own_limits_never_fall(game, rules, order, ticks - 1, store)
    ticks_are_sound(game, rules, order, ticks - 1)
    tick_is_sound(game.played(rules, order, ticks - 1), rules, order)
  }
}

proof fn ticks_keep_savings(game: Game, rules: Rules, order: [Size], ticks: Int, store: Int) {
  spec before = game.goods[store]
  spec after = game.played(rules, order, ticks)
  spec made = game.sums_over(rules, order, ticks, store).made

  require is_sound(game, rules), 0 <= store < game.goods.size
  require game.queue.size > 0, game.queue[0].save_up, game.queue[0].progress == 0
  require game.starts_over(rules, order, ticks).is_empty()

  claim after.queue == game.queue, after.goods[store].own_limit == before.own_limit
  claim after.goods[store].stock
    >= min(min(cost_of(game.queue[0].costs, store), before.own_limit), before.stock + made)

  if ticks > 0 {
    ticks_keep_savings(game, rules, order, ticks - 1, store)
    ticks_are_sound(game, rules, order, ticks - 1)
    tick_is_sound(game.played(rules, order, ticks - 1), rules, order)
  }
}
