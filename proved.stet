// What a player can count on, stated about `advance` itself and not about the rulebook.

import ./account { Totals }
import ./amounts { parts_per_item }
import ./idle { advance, is_playable }
import ./rulebook { Game, turn_order }
import ./sound { later_ticks_only_add }
import ./steady { ticks_add_up }
import ./stores { Store }
import ./world { Rules, State }

// If a long advance is accepted, so are the two that a visit would split it into.
pub proof fn visits_are_accepted(rules: Rules, saved: State, visit: Int, until: Int) {
  require saved.tick <= visit <= until, is_playable(rules, saved, until)
  claim is_playable(rules, saved, visit)
  claim if advance(rules, saved, visit) returns first { is_playable(rules, first.state, until) }

  (game, order) = (saved.game(), turn_order(rules.recipes))
  later_ticks_only_add(game, rules, order, visit - saved.tick, until - saved.tick)
  ticks_add_up(game, rules, order, visit - saved.tick, until - visit)
  prove not game.played(rules, order, visit - saved.tick).outgrows(rules, order, until - visit)
}

// Looking in partway through makes no difference to the state, or to the accounts taken together.
// By repeating this, nor does looking in any number of times.
pub proof fn visits_make_no_difference(rules: Rules, saved: State, visit: Int, until: Int) {
  claim if advance(rules, saved, visit) returns first
      and advance(rules, first.state, until) returns second
      and advance(rules, saved, until) returns whole {
    whole.state == second.state
      and whole.account.starts == first.account.starts + second.account.starts
      and every store, totals in whole.account.totals {
        totals.sums()
          == first.account.totals[store].sums().plus(second.account.totals[store].sums())
      }
  }

  if advance(rules, saved, visit) returns first
      and advance(rules, first.state, until) returns second
      and advance(rules, saved, until) returns whole {
    ticks_add_up(saved.game(), rules, turn_order(rules.recipes), visit - saved.tick, until - visit)
    game_leaves_nothing_out(whole.state, second.state)
  }
}

proof fn game_leaves_nothing_out(a: State, b: State) {
  require a.game() == b.game()
  claim a == b
}

// Says whether the first upgrade is waiting, and the stores hold all that it costs.
pub spec fn is_due(state: State) -> Bool {
  next = state.queue.first() else return false
  next.progress == 0 and every cost in next.costs {
    cost.store < state.stores.size and state.stores[cost.store].stock.items >= cost.items
  }
}

// During a long advance, an upgrade starts at just those ticks at which a player who looked in
// would have found it next in line and affordable.
pub proof fn upgrades_start_when_due(rules: Rules, saved: State, visit: Int, until: Int) {
  require visit < until
  claim if advance(rules, saved, visit) returns seen
      and advance(rules, saved, until) returns whole {
    whole.account.starts.count(tick => tick == visit) == if is_due(seen.state) { 1 } else { 0 }
  }

  if advance(rules, saved, visit) returns seen {
    prove is_due(seen.state) == seen.state.game().starts()
    starts_are_listed(saved.game(), rules, turn_order(rules.recipes), until - saved.tick, visit)
  }
}

proof fn starts_are_listed(game: Game, rules: Rules, order: [Size], ticks: Int, at: Int) {
  spec starts =
    game.tick <= at < game.tick + ticks and game.played(rules, order, at - game.tick).starts()
  claim game.starts_over(rules, order, ticks).count(tick => tick == at)
    == if starts { 1 } else { 0 }

  if ticks > 0 { starts_are_listed(game, rules, order, ticks - 1, at) }
}

pub spec fn contents(store: Store) -> Int {
  store.stock.items * parts_per_item + store.stock.parts + store.crumbs
}

// No store is ever returned with less than nothing in it, or with more than its limit.
pub proof fn stores_stay_in_bounds(rules: Rules, saved: State, until: Int) {
  claim if advance(rules, saved, until) returns after {
    every store in after.state.stores {
      store.stock.items >= 0
        and store.stock.parts >= 0
        and store.crumbs >= 0
        and contents(store) <= store.limit * parts_per_item
    }
  }
}

pub spec fn net_gain(totals: Totals) -> Int {
  totals.made.total() - totals.used.total() - totals.spent.total() - totals.wasted.total()
}

// Nothing appears or vanishes: the account explains the change in every store, to the last part.
pub proof fn account_balances(rules: Rules, saved: State, until: Int, store: Size) {
  require store < saved.stores.size
  claim if advance(rules, saved, until) returns after {
    contents(after.state.stores[store])
      == contents(saved.stores[store]) + net_gain(after.account.totals[store])
  }

  if advance(rules, saved, until) succeeds {
    ticks_balance(saved.game(), rules, turn_order(rules.recipes), until - saved.tick, store)
  }
}

proof fn ticks_balance(game: Game, rules: Rules, order: [Size], ticks: Int, store: Int) {
  spec before = game.goods[store]
  spec after = game.played(rules, order, ticks).goods[store]
  spec sums = game.sums_over(rules, order, ticks, store)

  require 0 <= store < game.goods.size

  claim after.stock + after.crumbs
    == before.stock + before.crumbs + sums.made - sums.used - sums.spent - sums.wasted

  if ticks > 0 { ticks_balance(game, rules, order, ticks - 1, store) }
}

// A tick only wastes a good if it leaves that store holding all that its limit allowed.
pub proof fn only_a_full_store_wastes(rules: Rules, saved: State, store: Size) {
  require store < saved.stores.size, saved.tick < Int.max_value()
  claim if advance(rules, saved, saved.tick + 1) returns after
      and after.account.totals[store].wasted.total() > 0 {
    contents(after.state.stores[store]) == saved.stores[store].limit * parts_per_item
  }
}
