import ./amounts { Items }
import ./workshops { Count, Portion, Ticks }

const apples = 0
const juice = 1
const orchard = 0
const press = 1

fn portions(pairs: [(Size, Count)]) -> List<Portion> {
  pairs.map(((store, count)) => Portion { store, count })
}

// An orchard grows apples, and a press makes a juice of every three.
fn farm_rules() -> Rules {
  Rules {
    recipes: [
      Recipe { inputs: [], outputs: portions([(apples, 1)]) },
      Recipe { inputs: portions([(apples, 3)]), outputs: portions([(juice, 1)]) },
    ],
  }
}

// The orchard grows an apple in each tick, and the press takes `press_ticks` for a batch.
fn farm(press_ticks: Ticks) -> State {
  State {
    tick: 0,
    stores: [Store { limit: 100 }, Store { limit: 1000 }],
    speeds: [Speed { batches: 1, ticks: 1 }, Speed { batches: 1, ticks: press_ticks }],
  }
}

fn whole(items: Items) -> Amount { Amount { items } }

test "what doesn't fit in a store is wasted" {
  Outcome { state, account } = advance(farm_rules(), farm(6), 600)
  expect state.tick == 600
  expect state.stores.map(store => store.stock) == [whole(100), whole(100)]
  expect account.totals[apples].made == whole(600)
  expect account.totals[apples].used == whole(300)
  expect account.totals[apples].wasted == whole(200)
}

test "a press that outruns its orchard slows to the orchard's pace" {
  state = advance(farm_rules(), farm(1), 600).state
  expect state.stores.map(store => store.stock) == [whole(0), whole(200)]
}

test "no apple is lost to rounding at an awkward speed" {
  var state = farm(17)
  state.speeds[orchard].batches = 0
  state.stores[apples].stock = whole(30)
  expect advance(farm_rules(), state, 170).state.stores[juice].stock == whole(10)
  state.speeds[press].batches = 0
  expect advance(farm_rules(), state, 170).state.stores == state.stores
}
