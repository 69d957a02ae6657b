import ./amounts { Items, max_items }
import ./workshops { Count, Portion, Ticks }

const apples = 0
const juice = 1
const orchard = 0
const press = 1

fn portions(pairs: [(Size, Count)]) -> List<Portion> {
  pairs.map(((store, count)) => Portion { store, count })
}

// An orchard grows apples, and a press makes a juice of every three.
fn farm_rules() -> Rules {
  Rules {
    recipes: [
      Recipe { inputs: [], outputs: portions([(apples, 1)]) },
      Recipe { inputs: portions([(apples, 3)]), outputs: portions([(juice, 1)]) },
    ],
  }
}

// The orchard grows an apple in each tick, and the press takes `press_ticks` for a batch.
fn farm(press_ticks: Ticks) -> State {
  State {
    tick: 0,
    stores: [Store { limit: 100 }, Store { limit: 1000 }],
    speeds: [Speed { batches: 1, ticks: 1 }, Speed { batches: 1, ticks: press_ticks }],
  }
}

fn whole(items: Items) -> Amount { Amount { items } }

test "what doesn't fit in a store is wasted" {
  Outcome { state, account } = advance(farm_rules(), farm(6), 600)
  expect state.tick == 600
  expect state.stores.map(store => store.stock) == [whole(100), whole(100)]
  expect account.totals[apples].made == whole(600)
  expect account.totals[apples].used == whole(300)
  expect account.totals[apples].wasted == whole(200)
}

test "a press that outruns its orchard slows to the orchard's pace" {
  state = advance(farm_rules(), farm(1), 600).state
  expect state.stores.map(store => store.stock) == [whole(0), whole(200)]
}

test "no apple is lost to rounding at an awkward speed" {
  var state = farm(17)
  state.speeds[orchard].batches = 0
  state.stores[apples].stock = whole(30)
  expect advance(farm_rules(), state, 170).state.stores[juice].stock == whole(10)
  state.speeds[press].batches = 0
  expect advance(farm_rules(), state, 170).state.stores == state.stores
}

test "goods pass down a chain in one tick, however its workshops are listed" {
  var rules = farm_rules(), state = farm(3)
  rules.recipes.reverse()
  state.speeds.reverse()
  expect advance(rules, state, 3).state.stores[juice].stock == whole(1)
}

test "a clock that went back is refused, and one that stood still changes nothing" {
  state = advance(farm_rules(), farm(6), 10).state
  expect advance(farm_rules(), state, 9) fails :clock_went_back
  expect advance(farm_rules(), state, 10).state == state
}

test "a recipe has to name stores that exist, once each" {
  var rules = farm_rules()
  wrong = portions(each<List<(Size, Count)>>([(2, 1)], [(apples, 1), (apples, 2)]))
  if each(true, false) {
    rules.recipes[press].inputs = wrong
  } else {
    rules.recipes[press].outputs = wrong
  }

  expect advance(rules, farm(6), 1) fails :bad_recipe(press)
}

test "a loop is refused" {
  var rules = farm_rules()
  rules.recipes[orchard].inputs = portions([(juice, 1)])
  expect advance(rules, farm(6), 1) fails :looping_workshop(orchard)
}

expect advance(farm_rules(), State { ..farm(6), speeds: [] }, 1) fails :wrong_speed_count

test "an account that's too large to report is refused" {
  var state = farm(6)
  state.speeds[orchard].batches = max_items
  expect advance(farm_rules(), state, 1).account.totals[apples].made == whole(max_items)
  expect advance(farm_rules(), state, 2) fails :too_large
}

test "a boost counts for just its own ticks" {
  var rules = farm_rules()
  rules.boosts.push(Boost { workshop: orchard, extra_percent: 150, from: 10, until: 30 })
  expect advance(rules, farm(6), 40).account.totals[apples].made == whole(70)
  rules.boosts[0].workshop = 2
  expect advance(rules, farm(6), 40) fails :bad_boost(0)
}
