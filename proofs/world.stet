// The lemmas that `State.jump` cites. They gather what steady.stet, turning.stet and sound.stet
// prove.

part of world

// These are the ways in which just the first of some ticks can outgrow a ledger.
proof fn first_tick_outgrows_ledger(
  game: Game,
  rules: Rules,
  order: [Size],
  ticks: Int,
  ledger: Ledger,
) {
  require is_sound(game, rules), ticks >= 1, ledger.tallies.size == game.goods.size
  claim if game.is_too_fast(rules) { outgrows_ledger(game, rules, order, ticks, ledger) }
  claim if is_too_much(game.work(rules, order), game.goods.size) {
    outgrows_ledger(game, rules, order, ticks, ledger)
  }

  claim if payment_outgrows_ledger(game, ledger) {
    outgrows_ledger(game, rules, order, ticks, ledger)
  }

  later_ticks_only_add(game, rules, order, 1, ticks)
}

// A jump over a stretch is exact, and enters no more in the account than `all` the ticks would. If
// the library has a reason to stop there, it's at a turning point.
proof fn stretch_can_be_jumped(stretch: Stretch, ticks: Int, all: Int) {
  spec (game, rules, order) = (stretch.game, stretch.rules, stretch.order)
  spec worked = stretch.worked(ticks)

  require is_sound(game, rules), 1 <= ticks <= all, stretch.lasts(ticks)
  require puts_suppliers_first(order, rules.recipes), gives_one_turn_each(order, rules.recipes)
  require game.speeds.size == rules.recipes.size

  // It's the same as playing each tick.
  claim game.played(rules, order, ticks) == stretch.landing(ticks)
  claim game.starts_over(rules, order, ticks) == if game.starts() { [game.tick] } else { [] }
  claim game.is_too_fast_over(rules, order, ticks) == game.is_too_fast(rules)
  claim every store in 0..game.goods.size {
    game.sums_over(rules, order, ticks, store) == stretch.sums(ticks, store)
      and is_within(stretch.sums(ticks, store), game.sums_over(rules, order, all, store))
  }

  // It stops at a turning point. `Store.trend` only gives its reason for flows like these.
  claim every flow in stretch.flows { flow.needed == max(flow.used - flow.made, 0) }
  claim if ends(stretch, ticks) {
    game.played(rules, order, ticks - 1).reaches_a_turning_point(rules, order)
  }

  // There's nothing to trim unless a limit may have changed.
  claim if worked.queue.size == game.queue.size and keeps_room_at(rules.boosts, worked.tick) {
    worked.limits(rules) == game.limits(rules)
      and stretch.landing(ticks) == worked
      and every store in 0..game.goods.size { worked.to_trim(rules, store) == 0 }
  }

  jump_is_exact(stretch, ticks, ticks)
  later_ticks_only_add(game, rules, order, ticks, all)
  needs_are_shortfalls(game, rules, order)
  jump_ends_at_a_turning_point(stretch, ticks)
  if worked.queue.size == game.queue.size and keeps_room_at(rules.boosts, worked.tick) {
    room_is_kept(stretch, ticks, ticks)
  }
}
