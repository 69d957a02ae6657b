// The lemmas for proved.stet's promises on upgrades.

part of proved

// The rulebook starts an upgrade just when a player would say that it's due.
proof fn starts_follow_the_game(rules: Rules, state: State) {
  require state.has_valid_names(rules)
  claim is_due(state) == state.game().starts()
}

proof fn starts_are_listed(game: Game, rules: Rules, order: [Size], ticks: Int, at: Int) {
  spec starts =
    game.tick <= at < game.tick + ticks and game.played(rules, order, at - game.tick).starts()
  claim game.starts_over(rules, order, ticks).count(tick => tick == at)
    == if starts { 1 } else { 0 }

  if ticks > 0 { starts_are_listed(game, rules, order, ticks - 1, at) }
}

proof fn ticks_keep_the_queue_in_order(game: Game, rules: Rules, order: [Size], ticks: Int) {
  claim is_rest_of(game.played(rules, order, ticks).queue, game.queue)

  if ticks > 0 { ticks_keep_the_queue_in_order(game, rules, order, ticks - 1) }
}

proof fn ticks_pay_once(game: Game, rules: Rules, order: [Size], ticks: Int) {
  spec after = game.played(rules, order, ticks).queue

  claim game.starts_over(rules, order, ticks).size == unpaid_count(game.queue) - unpaid_count(after)
  claim if is_sound(game, rules) {
    every store in 0..game.goods.size {
      is_fair_price(
        game.sums_over(rules, order, ticks, store).spent,
        unpaid_cost(game.queue, store) - unpaid_cost(after, store),
        game.starts_over(rules, order, ticks).size,
      )
    }
  }

  if ticks > 0 {
    ticks_pay_once(game, rules, order, ticks - 1)
    if is_sound(game, rules) { ticks_are_sound(game, rules, order, ticks - 1) }
    tick_pays_once(game.played(rules, order, ticks - 1), rules, order)
  }
}

proof fn tick_pays_once(game: Game, rules: Rules, order: [Size]) {
  spec after = game.next(rules, order).queue

  claim unpaid_count(game.queue) - unpaid_count(after) == if game.starts() { 1 } else { 0 }
  claim if is_sound(game, rules) {
    every store in 0..game.goods.size {
      cost = unpaid_cost(game.queue, store) - unpaid_cost(after, store)
      is_fair_price(game.spent(store), cost, if game.starts() { 1 } else { 0 })
    }
  }

  if is_sound(game, rules) and game.starts() {
    prove every store in 0..game.goods.size {
      is_fair_price(game.spent(store), cost_of(game.queue[0].costs, store), 1)
    }
  }
}
