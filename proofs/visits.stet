// The lemmas for proved.stet's promises on visits.

part of proved

proof fn games_leave_nothing_out() {
  claim every a: State {
    every b: State {
      if a.game() == b.game() { a == b }
    }
  }
}

proof fn ticks_ignore_ended_boosts(
  game: Game,
  rules: Rules,
  fewer: Rules,
  order: [Size],
  ticks: Int,
) {
  require fewer.recipes == rules.recipes
  require fewer.boosts == rules.boosts.filter(boost => boost.until > game.tick)
  claim game.played(fewer, order, ticks) == game.played(rules, order, ticks)
  claim game.is_too_fast_over(fewer, order, ticks) == game.is_too_fast_over(rules, order, ticks)
  claim game.starts_over(fewer, order, ticks) == game.starts_over(rules, order, ticks)
  claim every store in 0..game.goods.size {
    game.sums_over(fewer, order, ticks, store) == game.sums_over(rules, order, ticks, store)
  }

  if ticks > 0 {
    ticks_ignore_ended_boosts(game, rules, fewer, order, ticks - 1)
    last = game.played(rules, order, ticks - 1)
    prove every workshop in 0..last.speeds.size {
      extra_percent(fewer.boosts, workshop, last.tick)
        == extra_percent(rules.boosts, workshop, last.tick)
    } by {
      ended_boosts_add_nothing(rules.boosts, game.tick, workshop, last.tick)
    }

    prove paces_of(last.speeds, fewer.boosts, last.tick)
      == paces_of(last.speeds, rules.boosts, last.tick)
    ended_boosts_add_no_room(rules.boosts, game.tick, last.tick)
    ended_boosts_add_no_room(rules.boosts, game.tick, last.tick + 1)
    prove last.limits(fewer) == last.limits(rules)
    worked = last.worked(rules, order)
    prove last.worked(fewer, order) == worked
    prove worked.limits(fewer) == worked.limits(rules)
  }
}

proof fn ended_boosts_add_nothing(boosts: [Boost], saved: Int, workshop: Int, tick: Int) {
  require saved <= tick
  claim extra_percent(boosts.filter(boost => boost.until > saved), workshop, tick)
    == extra_percent(boosts, workshop, tick)

  if boosts.size > 0 {
    ended_boosts_add_nothing(boosts[..boosts.size - 1], saved, workshop, tick)
  }
}

proof fn ended_boosts_add_no_room(boosts: [Boost], saved: Int, tick: Int) {
  require saved <= tick
  claim every store: Int {
    extra_room(boosts.filter(boost => boost.until > saved), store, tick)
      == extra_room(boosts, store, tick)
  }

  if boosts.size > 0 {
    ended_boosts_add_no_room(boosts[..boosts.size - 1], saved, tick)
  }
}
