// What workshops make, and who gets a scarce good.

import ../boosts { Boost, ExtraSpeed }
import ../idle { Outcome, advance }
import ../stores { Store }
import ../workshops { Recipe, Speed }
import ../world { Rules, State }
import ./helpers { apples, farm, farm_rules, juice, orchard, portions, press, whole }

test "what doesn't fit in a store is wasted" {
  Outcome { state, account } = advance(farm_rules(), farm(6), 600)
  expect state.tick == 600
  expect state.stores.map(store => store.stock) == [whole(100), whole(100)]
  expect account.totals[apples].made == whole(600)
  expect account.totals[apples].used == whole(300)
  expect account.totals[apples].wasted == whole(200)
}

test "a press that outruns its orchard slows to the orchard's pace" {
  state = advance(farm_rules(), farm(1), 600).state
  expect state.stores.map(store => store.stock) == [whole(0), whole(200)]
}

test "no apple is lost to rounding at an awkward speed" {
  var state = farm(17)
  state.speeds[orchard].batches = 0
  state.stores[apples].stock = whole(30)
  expect advance(farm_rules(), state, 170).state.stores[juice].stock == whole(10)
  state.speeds[press].batches = 0
  expect advance(farm_rules(), state, 170).state.stores == state.stores
}

test "goods pass down a chain in one tick, however its workshops are listed" {
  var rules = farm_rules(), state = farm(3)
  rules.recipes.reverse()
  state.speeds.reverse()
  expect advance(rules, state, 3).state.stores[juice].stock == whole(1)
}

test "of two rivals for scarce apples, the one that's listed first gets them" {
  (first, second) = each((1, 2), (2, 1))
  rivals = [first, second].map(made => Recipe {
    inputs: portions([(apples, 1)]),
    outputs: portions([(Size(made), 1)]),
  })

  var recipes = copy rivals
  recipes.insert(each(0, 1, 2), farm_rules().recipes[orchard])
  state = State {
    tick: 0,
    stores: List.filled(3, Store { limit: 100 }),
    speeds: List.filled(3, Speed { batches: 1, ticks: 1 }),
  }

  stores = advance(Rules { recipes }, state, 10).state.stores
  expect stores[first].stock == whole(10) and stores[second].stock == whole(0)
}

test "a boost counts for just its own ticks" {
  var rules = farm_rules()
  rules.boosts.push(Boost {
    extra: :speed(ExtraSpeed { workshop: orchard, percent: 150 }),
    from: 10,
    until: 30,
  })

  expect advance(rules, farm(6), 40).account.totals[apples].made == whole(70)
  rules.boosts[0].extra = :speed(ExtraSpeed { workshop: 2, percent: 150 })
  expect advance(rules, farm(6), 40) fails :bad_boost(0)
}
