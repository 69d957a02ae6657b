// The lemmas for proved.stet's promises on jumps.

part of proved

proof fn settled_games_have_no_turning_points(game: Game, rules: Rules, order: [Size], ticks: Int) {
  require ticks >= 0, game.queue.is_empty(), game.next(rules, order).goods == game.goods
  require every boost in rules.boosts { boost.from <= game.tick and boost.until <= game.tick }
  claim game.played(rules, order, ticks) == Game { ..game, tick: game.tick + ticks }
  claim game.turning_points(rules, order, ticks) == 0

  if ticks > 0 {
    settled_games_have_no_turning_points(game, rules, order, ticks - 1)
    (last, now) =
      (Game { ..game, tick: game.tick + ticks - 1 }, Game { ..game, tick: game.tick + ticks })
    prove every workshop in 0..game.speeds.size {
      extra_percent(rules.boosts, workshop, last.tick) == 0
        and extra_percent(rules.boosts, workshop, now.tick) == 0
        and extra_percent(rules.boosts, workshop, game.tick) == 0
    }

    same_room(rules.boosts, game.tick, game.tick + 1)
    same_room(rules.boosts, game.tick, now.tick)
    prove last.limits(rules) == game.limits(rules) and now.limits(rules) == game.limits(rules)
    prove paces_of(game.speeds, rules.boosts, last.tick)
      == paces_of(game.speeds, rules.boosts, game.tick)
    prove paces_of(game.speeds, rules.boosts, now.tick)
      == paces_of(game.speeds, rules.boosts, game.tick)
  }
}
