// Advances a game's production chains through a player's absence.

must not panic

import ./account { Account, Ledger }
import ./amounts { TooLarge }
import ./boosts
import ./order { Loop, gives_one_turn_each, puts_suppliers_first, work_order }
import ./rulebook { depends_on, has_loop, turn_order }
import ./steady { ticks_add_up }
import ./stores { all_in_parts }
import ./turning { jump_counts }
import ./world { Rules, State }

pub data Outcome { state: State, account: Account }

// Why an advance was refused. A number is a position in the list that its case names.
pub type Problem =
  // `until` is before the saved tick.
  | clock_went_back
  // There isn't one speed for each recipe.
  | wrong_speed_count
  // It names a store that doesn't exist, or the same one twice among its inputs or its outputs.
  | bad_recipe(Size)
  // It names a store or a workshop that doesn't exist.
  | bad_boost(Size)
  // It names a store or a workshop that doesn't exist, or has two costs from one store.
  | bad_upgrade(Size)
  // It holds more than its limit, counting the room that's rented for the saved tick.
  | overfull_store(Size)
  // The workshop needs something that it makes, directly or through others.
  | looping_workshop(Size)
  // A speed, or a total in the account, came to more than `max_items`.
  | too_large

// A player is only turned away for a wrong name, an overfull store, a clock that went back, a loop
// or a huge number.
pub spec fn is_playable(rules: Rules, saved: State, until: Int) -> Bool {
  saved.fits(rules)
    and saved.tick <= until
    and not has_loop(rules.recipes)
    and not saved.game().outgrows(rules, turn_order(rules.recipes), until - saved.tick)
}

// Says whether the outcome has the state and the account of playing every tick by the rulebook.
pub spec fn is_played(outcome: Outcome, rules: Rules, saved: State, until: Int) -> Bool {
  (game, order, ticks) = (saved.game(), turn_order(rules.recipes), until - saved.tick)
  outcome.state.tick == until
    and outcome.state.game() == game.played(rules, order, ticks)
    and outcome.account.starts == game.starts_over(rules, order, ticks)
    and outcome.account.totals.size == saved.stores.size
    and every store, totals in outcome.account.totals {
      totals.sums() == game.sums_over(rules, order, ticks, store)
    }
}

// Plays the ticks from `saved.tick` up to `until`, which is the tick of the state that's returned.
export fn advance(rules: Rules, saved: State, until: Int) -> Outcome fails Problem {
  claim succeeds == is_playable(rules, saved, until)
  claim if succeeds { is_played(result, rules, saved, until) }
  claim terminates
  claim never panics

  // A state that it returns can be advanced again.
  claim if succeeds { saved.fits(rules) and result.state.fits(rules) }

  // The count that it reports is the number of ticks that it really works out.
  claim if succeeds { result.account.jumps == State.jump.calls.size }

  // It makes a jump to each turning point at the most, and one more to the end.
  claim if succeeds {
    result.account.jumps
      <= 1 + saved.game().turning_points(rules, turn_order(rules.recipes), until - saved.tick - 1)
  }

  // The reason that it gives is true.
  claim if fails :clock_went_back { until < saved.tick }
  claim if fails :wrong_speed_count { saved.speeds.size != rules.recipes.size }
  claim if fails :bad_recipe(at) { not rules.recipes[at].has_valid_names(saved.stores.size) }
  claim if fails :bad_boost(at) {
    not rules.boosts[at].has_valid_names(saved.stores.size, rules.recipes.size)
  }

  claim if fails :bad_upgrade(at) {
    not saved.queue[at].has_valid_names(saved.stores.size, rules.recipes.size)
  }

  claim if fails :overfull_store(at) { saved.is_overfull(rules, at) }
  claim if fails :looping_workshop(workshop) { depends_on(rules.recipes, workshop, workshop) }
  claim if fails :too_large {
    saved.game().outgrows(rules, turn_order(rules.recipes), until - saved.tick)
  }

  if until < saved.tick { fail :clock_went_back }
  check_fit(rules, saved)
  order = work_order(rules.recipes, saved.stores.size) catch Loop { workshop } {
    fail :looping_workshop(workshop)
  }

  var state = copy saved
  account = catch_up(rules, order, edit state, until) catch TooLarge {} { fail :too_large }
  Outcome { state, account }
}

// Jumps from one turning point to the next.
fn catch_up(rules: Rules, order: [Size], edit state: State, until: Int) -> Account fails TooLarge {
  spec saved = old state
  spec most_jumps = 1 + saved.game().turning_points(rules, order, until - saved.tick - 1)
  proved require saved.fits(rules), saved.tick <= until
  proved require order == turn_order(rules.recipes)
  proved require puts_suppliers_first(order, rules.recipes)
  proved require gives_one_turn_each(order, rules.recipes)
  claim fails == saved.game().outgrows(rules, order, until - saved.tick)
  claim if succeeds {
    is_played(Outcome { state, account: result }, rules, saved, until) and state.fits(rules)
  }

  claim if succeeds { result.jumps == State.jump.calls.size }
  claim if succeeds { result.jumps <= most_jumps }

  var ledger = Ledger(state.stores.size), jumps = 0
  var limits = boosts.limits(state.stores, rules.boosts, state.tick)
  while state.tick < until {
    spec played = state.tick - saved.tick

    // The state is always that of playing every tick so far.
    invariant state.game() == saved.game().played(rules, order, played)

    // So is the ledger, and no speed has been too high.
    invariant ledger.starts == saved.game().starts_over(rules, order, played)
    invariant not saved.game().is_too_fast_over(rules, order, played)
    invariant every store, tally in ledger.tallies {
      tally.sums() == saved.game().sums_over(rules, order, played, store)
    }

    // The limits that are kept between jumps are never stale.
    invariant all_in_parts(limits) == state.game().limits(rules)

    // A count of ticks can't overflow, since it never gets ahead of the clock.
    invariant ledger.counts_at_most(state.tick)

    invariant jumps
      <= if state.tick < until {
        saved.game().turning_points(rules, order, played)
      } else {
        saved.game().turning_points(rules, order, played - 1) + 1
      }

    spec from = state.tick
    proof ticks_add_up(saved.game(), rules, order, from - saved.tick, until - from)
    state.jump(rules, order, until, edit limits, edit ledger)
    proof ticks_add_up(saved.game(), rules, order, from - saved.tick, state.tick - from)
    proof jump_counts(saved.game(), rules, order, from - saved.tick, state.tick - from)
    jumps += 1
  }

  ledger.account(jumps)
}

// Checks that everything which is named by its position exists, and that no store is over its
// limit.
fn check_fit(rules: Rules, state: State) fails Problem {
  claim succeeds == state.fits(rules)

  if state.speeds.size != rules.recipes.size { fail :wrong_speed_count }
  for at, recipe in rules.recipes {
    if not recipe.is_valid(state.stores.size) { fail :bad_recipe(at) }
  }

  for at, boost in rules.boosts {
    if not boost.is_valid(state.stores.size, state.speeds.size) { fail :bad_boost(at) }
  }

  for at, upgrade in state.queue {
    if not upgrade.is_valid(state.stores.size, state.speeds.size) { fail :bad_upgrade(at) }
  }

  for at, limit in boosts.limits(state.stores, rules.boosts, state.tick) {
    if state.stores[at].is_over(limit) { fail :overfull_store(at) }
  }
}
