// The worlds and checks that the tests of `advance` share.

import ../account { Account }
import ../amounts { Amount, Items }
import ../boosts { Boost, ExtraRoom }
import ../stores { Store }
import ../upgrades { Cost, Effect, NewLimit, NewSpeed, Upgrade }
import ../workshops { Count, Portion, Recipe, Speed, Ticks }
import ../world { Rules, State }

pub const three_weeks = 21 * 86_400

pub fn whole(items: Items) -> Amount { Amount { items } }

pub fn portions(pairs: [(Size, Count)]) -> List<Portion> {
  pairs.map(((store, count)) => Portion { store, count })
}

pub const apples = 0
pub const juice = 1
pub const orchard = 0
pub const press = 1

// An orchard grows apples, and a press makes a juice of every three.
pub fn farm_rules() -> Rules {
  Rules {
    recipes: [
      Recipe { inputs: [], outputs: portions([(apples, 1)]) },
      Recipe { inputs: portions([(apples, 3)]), outputs: portions([(juice, 1)]) },
    ],
  }
}

// The orchard grows an apple in each tick, and the press takes `press_ticks` for a batch.
pub fn farm(press_ticks: Ticks) -> State {
  State {
    tick: 0,
    stores: [Store { limit: 100 }, Store { limit: 1000 }],
    speeds: [Speed { batches: 1, ticks: 1 }, Speed { batches: 1, ticks: press_ticks }],
  }
}

pub const faster_orchard: Effect =
  :speed(NewSpeed { workshop: orchard, speed: Speed { batches: 2, ticks: 1 } })

pub fn for_juice(items: Items, ticks: Ticks, effect: Effect) -> Upgrade {
  Upgrade { costs: [Cost { store: juice, items }], ticks, effect }
}

pub const wood = 0
pub const planks = 1
pub const copse = 0
pub const saw = 1

// A copse grows wood, and a saw turns each into a plank.
pub fn yard_rules() -> Rules {
  Rules {
    recipes: [
      Recipe { inputs: [], outputs: portions([(wood, 1)]) },
      Recipe { inputs: portions([(wood, 1)]), outputs: portions([(planks, 1)]) },
    ],
  }
}

// The saw is twice as fast as the copse, so it takes any wood that isn't held back.
pub fn yard(woodpile: Store = Store { limit: 500 }, take queue: List<Upgrade> = []) -> State {
  State {
    tick: 0,
    stores: [woodpile, Store { limit: 100 }],
    speeds: [Speed { batches: 1, ticks: 60 }, Speed { batches: 1, ticks: 30 }],
    queue,
  }
}

// The woodpile is small and the saw is stopped, so wood overflows unless there's extra room.
pub fn small_yard(woodpile: Store = Store { limit: 40 }, take queue: List<Upgrade> = []) -> State {
  var state = yard(woodpile, queue)
  state.speeds[saw].batches = 0
  state
}

// Has the copse grow just one part in each tick. No speed is that slow, so it's starved of water,
// which is in a third store. The slowest spring gives 623 parts in each tick.
pub fn starve_copse(edit rules: Rules, edit state: State) {
  water = 2
  rules.recipes[copse].inputs = portions([(water, 623)])
  rules.recipes.push(Recipe { inputs: [], outputs: portions([(water, 1)]) })
  state.stores.push(Store { limit: 0 })
  state.speeds.push(Speed { batches: 1, ticks: 10_000_000_000 })
}

pub const shed = Upgrade {
  costs: [Cost { store: wood, items: 50 }],
  ticks: 60,
  effect: :limit(NewLimit { store: planks, limit: 1000 }),
}

pub const loft = Upgrade {
  costs: [],
  ticks: 3000,
  effect: :limit(NewLimit { store: wood, limit: 500 }),
}

pub fn barn(items: Items = 60, from: Int = 0, until: Int = 12_000) -> Boost {
  Boost { extra: :room(ExtraRoom { store: wood, items }), from, until }
}

pub fn renting(take boosts: List<Boost>) -> Rules { Rules { ..yard_rules(), boosts } }

// Says whether the stores hold just these items, with no parts or crumbs.
pub fn holds(state: State, items: [Items]) -> Bool {
  state.stores.map(store => store.stock) == items.map(whole)
    and state.stores.all(store => store.crumbs == 0)
}

pub fn ticks_below_floors(account: Account) -> List<Int> {
  account.totals.map(totals => totals.ticks_below_floor)
}
