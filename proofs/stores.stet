// The lemmas for proved.stet's promises on stores and waste.

part of proved

// The rulebook's limits are those.
proof fn limits_follow_the_game(rules: Rules, state: State) {
  claim every store in 0..state.stores.size {
    state.game().limits(rules)[store] == limit_of(rules, state, store)
  }
}

proof fn ticks_balance(game: Game, rules: Rules, order: [Size], ticks: Int, store: Int) {
  spec before = game.goods[store]
  spec after = game.played(rules, order, ticks).goods[store]
  spec sums = game.sums_over(rules, order, ticks, store)

  require 0 <= store < game.goods.size

  claim after.stock + after.crumbs
    == before.stock + before.crumbs + sums.made - sums.used - sums.spent - sums.wasted

  if ticks > 0 { ticks_balance(game, rules, order, ticks - 1, store) }
}

proof fn own_limits_never_fall(game: Game, rules: Rules, order: [Size], ticks: Int, store: Int) {
  require 0 <= store < game.goods.size
  claim game.played(rules, order, ticks).goods[store].own_limit >= game.goods[store].own_limit

  if ticks > 0 { own_limits_never_fall(game, rules, order, ticks - 1, store) }
}
