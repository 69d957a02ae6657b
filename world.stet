// A whole game, and how time passes in it.

import ./account { Ledger }
import ./amounts { TooLarge }
import ./boosts { Boost }
import ./stores { Store }
import ./upgrades { Upgrade, can_afford, pay }
import ./workshops { Recipe, Speed }

pub type Tick = Int where it >= 0

// What an advance doesn't change. There's a recipe for each workshop.
pub data Rules { recipes: List<Recipe>, boosts: List<Boost> = [] }

// A saved game. `tick` is the next one to be played, and there's a speed for each workshop.
pub data State { tick: Tick, stores: List<Store>, speeds: List<Speed>, queue: List<Upgrade> = [] }

// Plays a tick.
pub fn State.step(edit self, rules: Rules, order: [Size], edit ledger: Ledger) fails TooLarge {
  is_building = @start_upgrade(edit ledger)
  paces = boosts.paces(@speeds, rules.boosts, @tick)
  flows = workshops.work(rules.recipes, order, paces, @stores)
  for at, flow in flows {
    (store, wasted) = @stores[at].settled(flow)
    @stores[at] = store
    ledger.record_work(at, flow, wasted, 1)
  }

  @tick += 1
  if is_building { @build(1) }
}

// Pays for the next upgrade if it's waiting and affordable. Returns whether one is now being built.
fn State.start_upgrade(edit self, edit ledger: Ledger) -> Bool fails TooLarge {
  next = @queue.first() else return false
  if next.progress > 0 { return true }
  if not can_afford(next.costs, @stores) { return false }
  pay(next.costs, edit @stores)
  ledger.record_start(@tick, next.costs)
  true
}

// Works on the first upgrade for some ticks, which mustn't be more than it has left.
fn State.build(edit self, ticks: Int) {
  if ticks < @queue[0].ticks - @queue[0].progress {
    @queue[0].progress += ticks
  } else {
    @queue.remove(0).effect.apply(edit @stores, edit @speeds)
  }
}
