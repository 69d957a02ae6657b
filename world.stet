// A whole game, and how time passes in it.

part proofs/world

import ./account { Ledger }
import ./amounts { Items, TooLarge, in_parts }
import ./boosts { Boost }
import ./order { gives_one_turn_each, puts_suppliers_first }
import ./rulebook { Game, Sums, all_trimmed, is_affordable, is_too_large }
import ./sound { is_sound, is_within, later_ticks_only_add }
import ./steady {
  Stretch, built_for, have_same_boosts, jump_is_exact, keeps_room_at, queue_waits, room_is_kept,
}
import ./stores { Store, Trend, all_in_parts, follow, goods_of, trends_of }
import ./turning { ends, jump_ends_at_a_turning_point, needs_are_shortfalls, queue_moves }
import ./upgrades { Upgrade, can_afford, floors_of, pay, ticks_to_afford }
import ./workshops { Recipe, Speed, is_too_much }

pub type Tick = Int where it >= 0

// What an advance doesn't change. There's a recipe for each workshop.
pub data Rules { recipes: List<Recipe>, boosts: List<Boost> = [] }

// A saved game. `tick` is the next one to be played, and there's a speed for each workshop.
pub data State { tick: Tick, stores: List<Store>, speeds: List<Speed>, queue: List<Upgrade> = [] }

// Returns the same state in the rulebook's terms. It leaves nothing out.
pub spec fn State.game(self) -> Game {
  Game { tick: @tick, goods: goods_of(@stores), speeds: @speeds, queue: @queue }
}

// Says whether everything that's named by its position exists.
pub spec fn State.has_valid_names(self, rules: Rules) -> Bool {
  @speeds.size == rules.recipes.size
    and (every recipe in rules.recipes { recipe.has_valid_names(@stores.size) })
    and (every boost in rules.boosts { boost.has_valid_names(@stores.size, @speeds.size) })
    and (every upgrade in @queue { upgrade.has_valid_names(@stores.size, @speeds.size) })
}

// Says whether a store holds more than its limit for the next tick.
pub spec fn State.is_overfull(self, rules: Rules, store: Int) -> Bool {
  0 <= store < @stores.size and @game().to_trim(rules, store) > 0
}

pub spec fn State.fits(self, rules: Rules) -> Bool {
  @has_valid_names(rules) and every store in 0..@stores.size { not @is_overfull(rules, store) }
}

// Says whether playing these ticks would take a speed past 10^18, or a total that this ledger
// began.
pub spec fn outgrows_ledger(
  game: Game,
  rules: Rules,
  order: [Size],
  ticks: Int,
  ledger: Ledger,
) -> Bool {
  require ledger.tallies.size == game.goods.size

  game.is_too_fast_over(rules, order, ticks) or any store, tally in ledger.tallies {
    tally.sums().plus(game.sums_over(rules, order, ticks, store)).are_too_large()
  }
}

// Says whether this tick's payment alone would.
spec fn payment_outgrows_ledger(game: Game, ledger: Ledger) -> Bool {
  any store, tally in ledger.tallies { is_too_large(tally.spent + game.spent(store)) }
}

// Moves to the next turning point, or to `until` if that's sooner. It works out one tick, and
// repeats it for as long as nothing fills, empties, starts or finishes. `limits` are those of
// the next tick to be played, and are kept from one jump to the next since they seldom change.
pub fn State.jump(
  edit self,
  rules: Rules,
  order: [Size],
  until: Tick,
  edit limits: List<Items>,
  edit ledger: Ledger,
) fails TooLarge {
  spec game = (old self).game()
  proved require puts_suppliers_first(order, rules.recipes)
  proved require gives_one_turn_each(order, rules.recipes)
  proved require @fits(rules), @tick < until
  proved require ledger.tallies.size == @stores.size, ledger.counts_at_most(@tick)
  proved require all_in_parts(limits) == game.limits(rules)
  claim if succeeds { @fits(rules) and old @tick < @tick <= until }
  claim if succeeds {
    ledger.counts_at_most(@tick) and all_in_parts(limits) == @game().limits(rules)
  }

  claim if succeeds { @game() == game.played(rules, order, @tick - game.tick) }
  claim if succeeds {
    ledger.starts == old ledger.starts + game.starts_over(rules, order, @tick - game.tick)
  }

  claim if succeeds {
    every store, before in old ledger.tallies {
      ledger.tallies[store].sums()
        == before.sums().plus(game.sums_over(rules, order, @tick - game.tick, store))
    }
  }

  claim if succeeds { not game.is_too_fast_over(rules, order, @tick - game.tick) }
  claim if fails {
    outgrows_ledger(game, rules, order, until - game.tick, old ledger)
  }

  // It only stops short of `until` at a turning point.
  claim if succeeds and @tick < until {
    game.played(rules, order, @tick - game.tick - 1).reaches_a_turning_point(rules, order)
  }

  proof first_tick_outgrows_ledger(game, rules, order, until - game.tick, ledger)

  // Work out the next tick.
  is_building = @start_upgrade(edit ledger)
  paces = boosts.paces(@speeds, rules.boosts, @tick)
  floors = floors_of(@stores, limits, if is_building { @queue[1..] } else { @queue[..] })
  flows = workshops.work(rules.recipes, order, paces, @stores, floors)
  trends = trends_of(@stores, limits, floors, flows)

  // Find how many ticks are just like it.
  ticks = @steady_ticks(rules, trends, is_building, until)

  spec stretch = Stretch { rules, order, game, flows, trends }
  proof stretch_can_be_jumped(stretch, ticks, until - game.tick)

  // Play them all at once.
  follow(edit @stores, trends, ticks)
  ledger.record_work(flows, trends, ticks)
  @tick += ticks
  is_finished = is_building and @build(ticks)

  prove @game() == stretch.worked(ticks)

  // If the limits may have changed, work them out again and trim the stores to them.
  if is_finished or boosts.room_changes(rules.boosts, @tick) {
    limits = boosts.limits(@stores, rules.boosts, @tick)
    @trim(limits, edit ledger)
  }
}

// Wastes whatever doesn't fit under these limits, now that some rented room may be gone.
fn State.trim(edit self, limits: [Items], edit ledger: Ledger) fails TooLarge {
  spec game = (old self).game()
  proved require limits.size == @stores.size, ledger.tallies.size == @stores.size
  claim if succeeds {
    @game() == Game { ..game, goods: all_trimmed(game.goods, all_in_parts(limits)) }
  }

  claim if succeeds {
    every store, before in old ledger.tallies {
      ledger.tallies[store].sums()
        == before.sums().plus(Sums { wasted: game.goods[store].to_trim(in_parts(limits[store])) })
    }
  }

  claim if fails {
    any store, before in old ledger.tallies {
      is_too_large(before.wasted + game.goods[store].to_trim(in_parts(limits[store])))
    }
  }

  for at, limit in limits {
    invariant every store, good in game.goods {
      @stores[store].good() == if store < at { good.trimmed(in_parts(limits[store])) } else { good }
    }

    if @stores[at].is_over(limit) { ledger.record_trim(at, @stores[at].trim(limit)) }
  }
}

// Returns how many ticks from this one are just like it.
fn State.steady_ticks(self, rules: Rules, trends: [Trend], is_building: Bool, until: Tick) -> Int {
  proved require @has_valid_names(rules), trends.size == @stores.size, @tick < until
  proved require every trend in trends { trend.lasts >= 1 }
  proved require if @queue.size > 0 and not is_building {
    not is_affordable(@queue[0].costs, goods_of(@stores))
  }

  claim 1 <= result <= until - @tick
  claim every trend in trends { result <= trend.lasts }
  claim have_same_boosts(rules.boosts, @tick, result)
  claim queue_waits(@queue, is_building, goods_of(@stores), trends, result)
  claim result == until - @tick
    or (any trend in trends { result == trend.lasts })
    or (any boost in rules.boosts {
      boost.from == @tick + result or boost.until == @tick + result
    })
    or queue_moves(@queue, is_building, goods_of(@stores), trends, result)

  var ticks = min(i128(until - @tick), boosts.ticks_unchanged(rules.boosts, @tick))
  for trend in trends { ticks = min(ticks, trend.lasts) }
  if @queue.first() is some(next) {
    wait = if is_building {
      i128(next.ticks - next.progress)
    } else {
      ticks_to_afford(next.costs, @stores, trends)
    }

    ticks = min(ticks, wait)
  }

  Int(ticks)
}

// Pays for the next upgrade if it's waiting and affordable. Returns whether one is now being built.
fn State.start_upgrade(edit self, edit ledger: Ledger) -> Bool fails TooLarge {
  spec game = (old self).game()
  proved require every upgrade in @queue { upgrade.has_valid_names(@stores.size, @speeds.size) }
  proved require ledger.tallies.size == @stores.size
  claim if succeeds {
    result == game.is_building() and @game() == Game { ..game, goods: game.paid() }
  }

  claim if succeeds {
    ledger.starts == old ledger.starts + if game.starts() { [game.tick] } else { [] }
  }

  claim if succeeds {
    every store, before in old ledger.tallies {
      ledger.tallies[store].sums() == before.sums().plus(Sums { spent: game.spent(store) })
    }
  }

  claim if fails { payment_outgrows_ledger(game, old ledger) }

  next = @queue.first() else return false
  if next.progress > 0 { return true }
  if not can_afford(next.costs, @stores) { return false }
  ledger.record_start(@tick, next.costs, @stores)
  pay(next.costs, edit @stores)
  true
}

// Works on the first upgrade for some ticks, which mustn't be more than it has left. Returns
// whether that finished it.
fn State.build(edit self, ticks: Int) -> Bool {
  proved require @queue.size > 0, ticks >= 0
  proved require every upgrade in @queue { upgrade.has_valid_names(@stores.size, @speeds.size) }
  claim @game() == built_for((old self).game(), ticks), result == (@queue.size < old @queue.size)
  claim every upgrade in @queue { upgrade.has_valid_names(@stores.size, @speeds.size) }

  if ticks < @queue[0].ticks - @queue[0].progress {
    @queue[0].progress += ticks
    false
  } else {
    @queue.remove(0).effect.apply(edit @stores, edit @speeds)
    true
  }
}
