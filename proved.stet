// What a player can count on, by subject. Each `pub proof fn` is a promise: its `claim` holds
// whenever its `require` lines do, in terms of the spec functions above it. The lines after the
// claims only cite lemmas. Those are in proofs/, or in sound.stet and steady.stet if the code uses
// them too.
//
// The promises are about `advance`, apart from two that are about a tick of the rulebook, which
// `advance` is proved to play: `floors_follow_the_game` and `no_workshop_runs_too_fast`.

part proofs/visits, proofs/stores, proofs/rents, proofs/upgrades, proofs/floors, proofs/speeds
part proofs/jumps

import ./account { Totals }
import ./amounts { Amount, parts_per_item }
import ./boosts { Boost }
import ./idle { advance, is_playable }
import ./rulebook {
  Game, Job, allowed, carried_out, cost_of, extra_percent, extra_room, highest_limit, jobs_of,
  paces_of, turn_order,
}
import ./sound { is_sound, later_ticks_only_add, tick_is_sound, ticks_are_sound }
import ./steady { same_room, ticks_add_up }
import ./stores { Store, are_distinct }
import ./upgrades { Upgrade, payers_of }
import ./workshops { Portion, Speed }
import ./world { Rules, State }

// ---- Visits ----

// If a long advance is accepted, so are the two that a visit would split it into.
pub proof fn visits_are_accepted(rules: Rules, saved: State, visit: Int, until: Int) {
  require saved.tick <= visit <= until, is_playable(rules, saved, until)
  claim is_playable(rules, saved, visit)
  claim if advance(rules, saved, visit) returns first { is_playable(rules, first.state, until) }

  (game, order) = (saved.game(), turn_order(rules.recipes))
  later_ticks_only_add(game, rules, order, visit - saved.tick, until - saved.tick)
  ticks_add_up(game, rules, order, visit - saved.tick, until - visit)
}

// Looking in partway through makes no difference to the state, or to the accounts taken together.
// By repeating this, nor does looking in any number of times.
pub proof fn visits_make_no_difference(rules: Rules, saved: State, visit: Int, until: Int) {
  claim if advance(rules, saved, visit) returns first
      and advance(rules, first.state, until) returns second
      and advance(rules, saved, until) returns whole {
    whole.state == second.state
      and whole.account.starts == first.account.starts + second.account.starts
      and every store, totals in whole.account.totals {
        totals.sums()
          == first.account.totals[store].sums().plus(second.account.totals[store].sums())
      }
  }

  if saved.tick <= visit <= until {
    ticks_add_up(saved.game(), rules, turn_order(rules.recipes), visit - saved.tick, until - visit)
    games_leave_nothing_out()
  }
}

// Dropping the boosts that have ended changes no later advance, so the Go package may do it.
pub proof fn ended_boosts_can_go(rules: Rules, fewer: Rules, saved: State, until: Int) {
  require fewer.recipes == rules.recipes
  require fewer.boosts == rules.boosts.filter(boost => boost.until > saved.tick)
  claim if is_playable(rules, saved, until) { is_playable(fewer, saved, until) }
  claim if advance(rules, saved, until) returns kept
      and advance(fewer, saved, until) returns dropped {
    dropped.state == kept.state
      and dropped.account.starts == kept.account.starts
      and every store, totals in kept.account.totals {
        dropped.account.totals[store].sums() == totals.sums()
      }
  }

  (game, order) = (saved.game(), turn_order(rules.recipes))
  ended_boosts_add_no_room(rules.boosts, saved.tick, saved.tick)
  ticks_ignore_ended_boosts(game, rules, fewer, order, until - saved.tick)
}

// ---- Stores and waste ----

pub spec fn contents(store: Store) -> Int {
  store.stock.items * parts_per_item + store.stock.parts + store.crumbs
}

// Returns the whole items that a boost adds to a store's limit in a tick.
pub spec fn room_from(boost: Boost, store: Int, tick: Int) -> Int {
  :room(extra) = boost.extra else return 0
  if extra.store == store and boost.from <= tick < boost.until { extra.items } else { 0 }
}

pub spec fn rented_room(boosts: [Boost], store: Int, tick: Int) -> Int {
  boosts.sum(boost => room_from(boost, store, tick))
}

// Returns the parts that a store can hold in the state's next tick, as a player would work them
// out.
pub spec fn limit_of(rules: Rules, state: State, store: Int) -> Int {
  require 0 <= store < state.stores.size

  rented = rented_room(rules.boosts, store, state.tick)
  min(state.stores[store].limit + rented, 1_000_000_000_000_000_000) * parts_per_item
}

// No store is ever returned with less than nothing in it, or with more than its limit.
pub proof fn stores_stay_in_bounds(rules: Rules, saved: State, until: Int) {
  claim if advance(rules, saved, until) returns after {
    every at, store in after.state.stores {
      store.stock.items >= 0
        and store.stock.parts >= 0
        and store.crumbs >= 0
        and contents(store) <= limit_of(rules, after.state, at)
    }
  }
}

pub spec fn net_gain(totals: Totals) -> Int {
  totals.made.total() - totals.used.total() - totals.spent.total() - totals.wasted.total()
}

// Nothing appears or vanishes: the account explains the change in every store, to the last part.
pub proof fn account_balances(rules: Rules, saved: State, until: Int, store: Size) {
  require store < saved.stores.size
  claim if advance(rules, saved, until) returns after {
    contents(after.state.stores[store])
      == contents(saved.stores[store]) + net_gain(after.account.totals[store])
  }

  ticks_balance(saved.game(), rules, turn_order(rules.recipes), until - saved.tick, store)
}

// A tick only wastes a good if it leaves that store holding all that its limit allowed, or all
// that it now allows if some room has just ended.
pub proof fn only_a_full_store_wastes(rules: Rules, saved: State, store: Size) {
  require store < saved.stores.size, saved.tick < Int.max_value()
  claim if advance(rules, saved, saved.tick + 1) returns after
      and after.account.totals[store].wasted.total() > 0 {
    contents(after.state.stores[store])
      == min(limit_of(rules, saved, store), limit_of(rules, after.state, store))
  }

  limits_follow_the_game(rules, saved)
  if advance(rules, saved, saved.tick + 1) returns after {
    limits_follow_the_game(rules, after.state)
  }
}

// ---- Rented room ----

// However long the absence, if at least this much room is rented all through it and on the player's
// return, nothing is wasted until what's made has filled that room, and no more than wouldn't fit.
pub proof fn rented_room_fills_first(
  rules: Rules,
  saved: State,
  until: Int,
  store: Size,
  room: Int,
) {
  require store < saved.stores.size
  require every tick in saved.tick..=until { rented_room(rules.boosts, store, tick) >= room }
  claim if advance(rules, saved, until) returns after {
    (was, totals) = (saved.stores[store], after.account.totals[store])
    space = min(was.limit + room, 1_000_000_000_000_000_000) * parts_per_item - contents(was)
    totals.wasted.total() <= max(totals.made.total() - space, 0)
  }

  if advance(rules, saved, until) succeeds {
    ticks_fill_room(saved.game(), rules, turn_order(rules.recipes), until - saved.tick, store, room)
  }
}

// Returns the highest of a limit and those that these upgrades give a store.
pub spec fn raised(limit: Int, upgrades: [Upgrade], store: Int) -> Int {
  upgrade = upgrades.last() else return limit
  before = raised(limit, upgrades[..upgrades.size - 1], store)
  if upgrade.effect is :limit(new) and new.store == store { max(before, new.limit) } else { before }
}

// Whatever is rented, a store's own limit is the one that it had, or that a finished upgrade names.
pub proof fn only_upgrades_change_a_limit(rules: Rules, saved: State, until: Int, store: Size) {
  require store < saved.stores.size
  claim if advance(rules, saved, until) returns after {
    finished = saved.queue[..saved.queue.size - after.state.queue.size]
    after.state.stores[store].limit == raised(saved.stores[store].limit, finished, store)
  }

  (game, order, ticks) = (saved.game(), turn_order(rules.recipes), until - saved.tick)
  ticks_raise_limits(game, rules, order, ticks, store, saved.stores[store].limit)
}

// ---- Upgrades ----

// Says whether an amount counts as at least this many items. It does if it's short of them by less
// than a hundred-thousandth of an item, or not at all.
pub spec fn covers(amount: Amount, items: Int) -> Bool {
  (items * parts_per_item - amount.total()) * 100_000 < parts_per_item
}

// Says whether the first upgrade is waiting, and the stocks cover all that it costs.
pub spec fn is_due(state: State) -> Bool {
  next = state.queue.first() else return false
  next.progress == 0 and every cost in next.costs {
    cost.store < state.stores.size and covers(state.stores[cost.store].stock, cost.items)
  }
}

// During a long advance, an upgrade starts at just those ticks at which a player who looked in
// would have found it next in line and affordable.
pub proof fn upgrades_start_when_due(rules: Rules, saved: State, visit: Int, until: Int) {
  require visit < until
  claim if advance(rules, saved, visit) returns seen
      and advance(rules, saved, until) returns whole {
    whole.account.starts.count(tick => tick == visit) == if is_due(seen.state) { 1 } else { 0 }
  }

  if advance(rules, saved, visit) returns seen {
    starts_follow_the_game(rules, seen.state)
    starts_are_listed(saved.game(), rules, turn_order(rules.recipes), until - saved.tick, visit)
  }
}

// In the tick when an upgrade starts, each store pays exactly its share of the cost, or all of its
// stock if that's less. It pays nothing in any other tick.
pub proof fn stores_pay_what_they_have(rules: Rules, saved: State, store: Size) {
  require store < saved.stores.size, saved.tick < Int.max_value()
  claim if advance(rules, saved, saved.tick + 1) returns after {
    cost = if is_due(saved) { cost_of(saved.queue[0].costs, store) } else { 0 }
    after.account.totals[store].spent.total() == min(cost, saved.stores[store].stock.total())
  }

  if advance(rules, saved, saved.tick + 1) succeeds { starts_follow_the_game(rules, saved) }
}

// Returns how many of these upgrades have yet to be paid for.
pub spec fn unpaid_count(queue: [Upgrade]) -> Int { queue.count(upgrade => upgrade.progress == 0) }

// Returns what they cost from one store.
pub spec fn unpaid_cost(queue: [Upgrade], store: Int) -> Int {
  queue.sum(upgrade => if upgrade.progress == 0 { cost_of(upgrade.costs, store) } else { 0 })
}

// Says whether a queue has only lost upgrades from its front, and made progress on its first.
pub spec fn is_rest_of(after: [Upgrade], before: [Upgrade]) -> Bool {
  finished = before.size - after.size
  finished >= 0 and every at, upgrade in after {
    was = before[finished + at]
    upgrade.costs == was.costs
      and upgrade.ticks == was.ticks
      and upgrade.effect == was.effect
      and upgrade.save_up == was.save_up
      and if at == 0 { upgrade.progress >= was.progress } else { upgrade.progress == was.progress }
  }
}

// Says whether this many upgrades were paid for in full, or else less than a hundred-thousandth of
// an item short for each.
pub spec fn is_fair_price(spent: Int, cost: Int, starts: Int) -> Bool {
  0 <= cost - spent <= starts * (parts_per_item / 100_000 - 1)
}

// Upgrades leave the queue in order, and each is started and paid for once, even if the server has
// moved it. The Go package relies on this to put names to the starts and to the queue.
pub proof fn upgrades_are_paid_for_once(rules: Rules, saved: State, until: Int) {
  claim if advance(rules, saved, until) returns after {
    is_rest_of(after.state.queue, saved.queue)
      and after.account.starts.size == unpaid_count(saved.queue) - unpaid_count(after.state.queue)
      and every store, totals in after.account.totals {
        cost = unpaid_cost(saved.queue, store) - unpaid_cost(after.state.queue, store)
        is_fair_price(totals.spent.total(), cost, after.account.starts.size)
      }
  }

  ticks_keep_the_queue_in_order(saved.game(), rules, turn_order(rules.recipes), until - saved.tick)
  ticks_pay_once(saved.game(), rules, turn_order(rules.recipes), until - saved.tick)
}

// ---- Floors, reserves and savings ----

// Says whether a queued upgrade is still unpaid once any that's due has started.
pub spec fn stays_unpaid(state: State, at: Int) -> Bool {
  0 <= at < state.queue.size and state.queue[at].progress == 0 and not (at == 0 and is_due(state))
}

pub spec fn is_saved_for(state: State, at: Int) -> Bool {
  stays_unpaid(state, at)
    and state.queue[at].save_up
    and every earlier in 0..at { not stays_unpaid(state, earlier) }
}

// Says whether this many parts are a store's floor in the state's next tick.
pub spec fn is_floor(rules: Rules, state: State, store: Int, floor: Int) -> Bool {
  require 0 <= store < state.stores.size

  reserve = state.stores[store].reserve * parts_per_item
  limit = limit_of(rules, state, store)
  if any at in 0..state.queue.size { is_saved_for(state, at) } {
    any at, upgrade in state.queue {
      is_saved_for(state, at) and floor == min(max(reserve, cost_of(upgrade.costs, store)), limit)
    }
  } else {
    floor == min(reserve, limit)
  }
}

// The rulebook's floors are the ones that a player would work out from her saved game.
pub proof fn floors_follow_the_game(rules: Rules, state: State, store: Size) {
  require store < state.stores.size
  require every upgrade in state.queue { are_distinct(payers_of(upgrade.costs), state.stores.size) }
  claim is_floor(rules, state, store, state.game().floors(rules)[store])

  limits_follow_the_game(rules, state)
}

// Workshops only get what's above a floor, so a store that they took from ends the tick at its
// floor or above. The account counts the tick just if the store ends it below. If some room ends
// with the tick and takes the limit under that floor, this is so of the store before it was
// trimmed.
pub proof fn workshops_keep_above_the_floor(rules: Rules, saved: State, store: Size) {
  require store < saved.stores.size, saved.tick < Int.max_value()
  claim if advance(rules, saved, saved.tick + 1) returns after {
    (floor, totals) = (saved.game().floors(rules)[store], after.account.totals[store])
    offered = saved.stores[store].stock.total() - totals.spent.total() + totals.made.total()
    stock = after.state.stores[store].stock.total()
    lost = if stock == limit_of(rules, after.state, store) < floor {
      totals.wasted.total()
    } else {
      0
    }

    is_below = stock + lost < floor
    totals.used.total() <= max(offered - floor, 0)
      and not (is_below and totals.used.total() > 0)
      and totals.ticks_below_floor == if is_below { 1 } else { 0 }
  }

  if advance(rules, saved, saved.tick + 1) returns after {
    limits_follow_the_game(rules, after.state)
    tick_is_sound(saved.game(), rules, turn_order(rules.recipes))
  }
}

// However long the absence, only an upgrade can take from a reserve. Until a store holds its
// reserve or is full, it keeps all that's made. The reserve itself never changes.
pub proof fn only_upgrades_spend_a_reserve(rules: Rules, saved: State, until: Int, store: Size) {
  require store < saved.stores.size
  claim if advance(rules, saved, until) returns after {
    (was, now, totals) =
      (saved.stores[store], after.state.stores[store], after.account.totals[store])
    held_back = min(was.reserve, was.limit) * parts_per_item
    now.reserve == was.reserve
      and now.stock.total() + totals.spent.total()
        >= min(held_back, was.stock.total() + totals.made.total())
  }

  if advance(rules, saved, until) succeeds {
    ticks_keep_reserves(saved.game(), rules, turn_order(rules.recipes), until - saved.tick, store)
  }
}

// While a marked upgrade waits at the head of the queue, each store keeps all that's made, until it
// holds its share of the cost or is full. So no workshop can eat what the upgrade is waiting for.
pub proof fn savings_build_up(rules: Rules, saved: State, until: Int, store: Size) {
  require store < saved.stores.size
  require saved.queue.size > 0, saved.queue[0].save_up, saved.queue[0].progress == 0
  claim if advance(rules, saved, until) returns after and after.account.starts.is_empty() {
    was = saved.stores[store]
    held_back = min(cost_of(saved.queue[0].costs, store), was.limit * parts_per_item)
    after.state.stores[store].stock.total()
      >= min(held_back, was.stock.total() + after.account.totals[store].made.total())
  }

  if advance(rules, saved, until) returns after and after.account.starts.is_empty() {
    ticks_keep_savings(saved.game(), rules, turn_order(rules.recipes), until - saved.tick, store)
  }
}

// ---- Speeds ----

// Says whether these parts of a batch, done in one tick, are at most 0.2% more than exact fractions
// would give at this speed and percentage of it.
pub spec fn is_true_to_speed(parts: Int, speed: Speed, percent: Int) -> Bool {
  parts * speed.ticks * 100 * 1000 <= speed.batches * parts_per_item * percent * 1002
}

// In no tick does a workshop run more than 0.2% faster than its speed and boosts say. An advance is
// made of these ticks, so that goes for the speeds that upgrades give too.
pub proof fn no_workshop_runs_too_fast(rules: Rules, state: State, order: [Size], turn: Size) {
  require state.fits(rules), turn < order.size, order[turn] < state.speeds.size
  claim is_true_to_speed(
    state.game().work(rules, order)[turn].parts,
    state.speeds[order[turn]],
    100 + extra_percent(rules.boosts, order[turn], state.tick),
  )

  tick_is_within_pace(state.game(), rules, order)
}

// ---- Jumps ----

// Once a tick leaves every store as it was, and there's no boost or upgrade to come, any absence
// takes one jump. So the rulebook can't meet the limit on jumps by calling every tick a turning
// point.
pub proof fn settled_worlds_take_one_jump(rules: Rules, saved: State, until: Int) {
  require saved.tick < until, saved.queue.is_empty()
  require every boost in rules.boosts { boost.from <= saved.tick and boost.until <= saved.tick }
  claim if advance(rules, saved, saved.tick + 1) returns soon
      and soon.state.stores == saved.stores
      and advance(rules, saved, until) returns after {
    after.account.jumps <= 1
  }

  (game, order) = (saved.game(), turn_order(rules.recipes))
  if advance(rules, saved, saved.tick + 1) returns soon and soon.state.stores == saved.stores {
    settled_games_have_no_turning_points(game, rules, order, until - saved.tick - 1)
  }
}
