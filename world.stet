// A whole game, and how time passes in it.

import ./account { Ledger }
import ./amounts { TooLarge }
import ./boosts { Boost }
import ./stores { Store, Trend }
import ./upgrades { Upgrade, can_afford, pay, ticks_to_afford }
import ./workshops { Recipe, Speed }

pub type Tick = Int where it >= 0

// What an advance doesn't change. There's a recipe for each workshop.
pub data Rules { recipes: List<Recipe>, boosts: List<Boost> = [] }

// A saved game. `tick` is the next one to be played, and there's a speed for each workshop.
pub data State { tick: Tick, stores: List<Store>, speeds: List<Speed>, queue: List<Upgrade> = [] }

// Says whether everything that's named by its position exists.
pub spec fn State.fits(self, rules: Rules) -> Bool {
  @speeds.size == rules.recipes.size
    and (every recipe in rules.recipes { recipe.is_sound(@stores.size) })
    and (every boost in rules.boosts { boost.workshop < @speeds.size })
    and (every upgrade in @queue { upgrade.is_sound(@stores.size, @speeds.size) })
}

// Moves to the next turning point, or to `until` if that's sooner. It works out one tick, and
// repeats it for as long as nothing fills, empties, starts or finishes.
pub fn State.jump(edit self, rules: Rules, order: [Size], until: Tick, edit ledger: Ledger)
    fails TooLarge {
  proved require @fits(rules), every workshop in order { workshop < rules.recipes.size }
  claim if succeeds { @fits(rules) }

  is_building = @start_upgrade(edit ledger)
  paces = boosts.paces(@speeds, rules.boosts, @tick)
  flows = workshops.work(rules.recipes, order, paces, @stores)
  trends = List.filled_by(flows.size, at => @stores[at].trend(flows[at]))
  ticks = @steady_ticks(rules, trends, is_building, until)

  for at, trend in trends {
    @stores[at] = @stores[at].after(trend, ticks)
    ledger.record_work(at, flows[at], trend.wasted, ticks)
  }

  @tick += ticks
  if is_building { @build(ticks) }
}

// Returns how many ticks from this one are just like it.
fn State.steady_ticks(self, rules: Rules, trends: [Trend], is_building: Bool, until: Tick) -> Int {
  proved require @fits(rules), trends.size == @stores.size

  var ticks = min(i128(until - @tick), boosts.ticks_unchanged(rules.boosts, @tick))
  for trend in trends { ticks = min(ticks, trend.lasts) }
  if @queue.first() is some(next) {
    wait = if is_building {
      i128(next.ticks - next.progress)
    } else {
      ticks_to_afford(next.costs, @stores, trends)
    }

    ticks = min(ticks, wait)
  }

  Int(ticks)
}

// Pays for the next upgrade if it's waiting and affordable. Returns whether one is now being built.
fn State.start_upgrade(edit self, edit ledger: Ledger) -> Bool fails TooLarge {
  proved require every upgrade in @queue { upgrade.is_sound(@stores.size, @speeds.size) }

  next = @queue.first() else return false
  if next.progress > 0 { return true }
  if not can_afford(next.costs, @stores) { return false }
  pay(next.costs, edit @stores)
  ledger.record_start(@tick, next.costs)
  true
}

// Works on the first upgrade for some ticks, which mustn't be more than it has left.
fn State.build(edit self, ticks: Int) {
  proved require every upgrade in @queue { upgrade.is_sound(@stores.size, @speeds.size) }

  if ticks < @queue[0].ticks - @queue[0].progress {
    @queue[0].progress += ticks
  } else {
    @queue.remove(0).effect.apply(edit @stores, edit @speeds)
  }
}
