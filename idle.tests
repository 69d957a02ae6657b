import ./amounts { Amount, Items, max_items, parts_per_item }
import ./boosts { Boost, ExtraRoom, ExtraSpeed }
import ./stores { Store }
import ./upgrades { Cost, NewLimit, NewSpeed, Upgrade }
import ./workshops { Count, Recipe, Speed }
import ./tests/helpers {
  apples, barn, farm, farm_rules, faster_orchard, for_juice, holds, juice, orchard, portions, press,
  renting, small_yard, starve_copse, three_weeks, ticks_below_floors, whole, wood, yard, yard_rules,
}

test "what doesn't fit in a store is wasted" {
  Outcome { state, account } = advance(farm_rules(), farm(6), 600)
  expect state.tick == 600
  expect state.stores.map(store => store.stock) == [whole(100), whole(100)]
  expect account.totals[apples].made == whole(600)
  expect account.totals[apples].used == whole(300)
  expect account.totals[apples].wasted == whole(200)
}

test "a press that outruns its orchard slows to the orchard's pace" {
  state = advance(farm_rules(), farm(1), 600).state
  expect state.stores.map(store => store.stock) == [whole(0), whole(200)]
}

test "no apple is lost to rounding at an awkward speed" {
  var state = farm(17)
  state.speeds[orchard].batches = 0
  state.stores[apples].stock = whole(30)
  expect advance(farm_rules(), state, 170).state.stores[juice].stock == whole(10)
  state.speeds[press].batches = 0
  expect advance(farm_rules(), state, 170).state.stores == state.stores
}

test "goods pass down a chain in one tick, however its workshops are listed" {
  var rules = farm_rules(), state = farm(3)
  rules.recipes.reverse()
  state.speeds.reverse()
  expect advance(rules, state, 3).state.stores[juice].stock == whole(1)
}

test "of two rivals for scarce apples, the one that's listed first gets them" {
  (first, second) = each((1, 2), (2, 1))
  rivals = [first, second].map(made => Recipe {
    inputs: portions([(apples, 1)]),
    outputs: portions([(Size(made), 1)]),
  })

  var recipes = copy rivals
  recipes.insert(each(0, 1, 2), farm_rules().recipes[orchard])
  state = State {
    tick: 0,
    stores: List.filled(3, Store { limit: 100 }),
    speeds: List.filled(3, Speed { batches: 1, ticks: 1 }),
  }

  stores = advance(Rules { recipes }, state, 10).state.stores
  expect stores[first].stock == whole(10) and stores[second].stock == whole(0)
}

test "a clock that went back is refused, and one that stood still changes nothing" {
  state = advance(farm_rules(), farm(6), 10).state
  expect advance(farm_rules(), state, 9) fails :clock_went_back
  expect advance(farm_rules(), state, 10).state == state
}

test "a recipe has to name stores that exist, once each" {
  var rules = farm_rules()
  wrong = portions(each<List<(Size, Count)>>([(2, 1)], [(apples, 1), (apples, 2)]))
  if each(true, false) {
    rules.recipes[press].inputs = wrong
  } else {
    rules.recipes[press].outputs = wrong
  }

  expect advance(rules, farm(6), 1) fails :bad_recipe(press)
}

test "a loop is refused" {
  var rules = farm_rules()
  rules.recipes[orchard].inputs = portions([(juice, 1)])
  expect advance(rules, farm(6), 1) fails :looping_workshop(orchard)
}

test "a workshop that only waits on a loop isn't blamed for it" {
  var rules = farm_rules()
  rules.recipes[orchard] = Recipe { inputs: portions([(juice, 1)]), outputs: [] }
  rules.recipes[press].inputs = portions([(juice, 1)])
  expect advance(rules, farm(6), 1) fails :looping_workshop(press)
}

expect advance(farm_rules(), State { ..farm(6), speeds: [] }, 1) fails :wrong_speed_count

test "an account that's too large to report is refused" {
  var state = farm(6)
  state.speeds[orchard].batches = max_items
  expect advance(farm_rules(), state, 1).account.totals[apples].made == whole(max_items)
  expect advance(farm_rules(), state, 2) fails :too_large
}

test "a boosted speed is judged by what it comes to in a tick, however it's written" {
  var rules = farm_rules(), state = farm(6)
  rules.boosts.push(Boost {
    extra: :speed(ExtraSpeed { workshop: orchard, percent: 100_000_000 }),
    from: 0,
    until: 1,
  })

  batches: Items = each(1, max_items)
  state.speeds[orchard] = Speed { batches, ticks: batches }
  expect advance(rules, state, 1).account.totals[apples].made == whole(1_000_001)
}

test "a boost counts for just its own ticks" {
  var rules = farm_rules()
  rules.boosts.push(Boost {
    extra: :speed(ExtraSpeed { workshop: orchard, percent: 150 }),
    from: 10,
    until: 30,
  })

  expect advance(rules, farm(6), 40).account.totals[apples].made == whole(70)
  rules.boosts[0].extra = :speed(ExtraSpeed { workshop: 2, percent: 150 })
  expect advance(rules, farm(6), 40) fails :bad_boost(0)
}

test "an upgrade is paid for on the first tick when it's affordable, and works once it's built" {
  state = State { ..farm(6), queue: [for_juice(10, 5, faster_orchard)] }
  expect advance(farm_rules(), state, 60).account.starts == []

  started = advance(farm_rules(), state, 64)
  expect started.account.starts == [60] and started.state.queue[0].progress == 4
  expect started.account.totals[juice].spent == whole(10)

  finished = advance(farm_rules(), started.state, 70)
  expect finished.state.queue == [] and finished.account.starts == []
  expect finished.account.totals[juice].spent == whole(0)
  expect finished.account.totals[apples].made == whole(1 + 5 * 2)
}

test "an upgrade waits for the one ahead of it, even if it's free" {
  queue = [for_juice(10, 5, faster_orchard), for_juice(0, 1, faster_orchard)]
  expect advance(farm_rules(), State { ..farm(6), queue }, 100).account.starts == [60, 65]
}

test "an upgrade that costs more than a store can hold never starts" {
  queue = [for_juice(1001, 1, faster_orchard)]
  expect advance(farm_rules(), State { ..farm(6), queue }, 10_000).state.queue == queue
}

test "an upgrade raises a limit, and never lowers one" {
  (limit, reached) = each((150, 150), (50, 100))
  queue = [for_juice(0, 300, :limit(NewLimit { store: apples, limit }))]
  store = advance(farm_rules(), State { ..farm(6), queue }, 600).state.stores[apples]
  expect store == Store { limit: reached, stock: whole(reached) }
}

test "an upgrade has to name things that exist, and each cost once" {
  good = for_juice(1, 1, faster_orchard)
  bad = each(
    Upgrade { ..good, costs: good.costs + good.costs },
    Upgrade { ..good, costs: [Cost { store: 2, items: 1 }] },
    Upgrade { ..good, effect: :limit(NewLimit { store: 2, limit: 1 }) },
    Upgrade { ..good, effect: :speed(NewSpeed { workshop: 2, speed: farm(6).speeds[0] }) },
  )

  expect advance(farm_rules(), State { ..farm(6), queue: [good, bad] }, 1) fails :bad_upgrade(1)
}

test "three weeks take a jump for each turning point" {
  Outcome { state, account } = advance(farm_rules(), farm(6), three_weeks)
  expect state.stores.map(store => store.stock) == [whole(100), whole(1000)]
  expect account.totals[juice].wasted == whole(three_weeks / 6 - 1000)
  expect account.jumps <= 4
}

test "a starved press that leaves crumbs is jumped over too" {
  var rules = farm_rules(), state = farm(1)
  rules.recipes[press].inputs[0].count = 19
  state.speeds[orchard].ticks = 17
  outcome = advance(rules, state, three_weeks)
  expect outcome.state.stores[apples].crumbs > 0
  expect outcome.account.totals[juice].made.items == three_weeks / (17 * 19)

  // The first tick, the juice rising, the tick when it overflows, and all the rest.
  expect outcome.account.jumps == 4
}

test "crumbs cost a few jumps for each item that they make, which takes over six million ticks" {
  // The orchard's 999,999 parts a tick are too few for the press, so they're all crumbs.
  var rules = farm_rules(), state = farm(1)
  rules.recipes[press].inputs[0].count = 1_000_000
  state.speeds[orchard] = Speed { batches: 999_999, ticks: parts_per_item }
  expect advance(rules, state, 6_227_000).account.jumps == 1

  century = 36_525 * 86_400
  account = advance(rules, state, century).account
  expect account.totals[apples].made.items == 506
  expect account.jumps <= 3 * 506 + 1
}

test "the clock can run to its last tick" {
  var state = farm(1_000_000)
  state.speeds[orchard].ticks = 10
  expect advance(farm_rules(), state, Int.max_value()).state.tick == Int.max_value()
}

test "a starved press that leaves crumbs above a reserve is jumped over" {
  var rules = farm_rules(), saved = farm(1)
  rules.recipes[press].inputs[0].count = 17
  saved.stores = [Store { limit: 1000, reserve: 10 }, Store { limit: 1_000_000 }]
  Outcome { state, account } = advance(rules, saved, three_weeks)
  expect state.stores[apples].stock == whole(10) and state.stores[apples].crumbs == 14_515_120
  expect state.stores[juice].stock == Amount { items: 106_728, parts: 5_128_133_922_640 }
  expect ticks_below_floors(account) == [9, 0]
  expect account.jumps <= 10
}

test "a store that creeps up to its floor by a part in each tick is jumped over" {
  var rules = yard_rules(), saved = yard(Store { limit: 500, reserve: 2 })
  starve_copse(edit rules, edit saved)
  Outcome { state, account } = advance(rules, saved, 2 * parts_per_item)
  expect holds(state, [2, 0, 0]) and account.jumps == 2
  expect ticks_below_floors(account) == [2 * parts_per_item - 1, 0, 0]
}

test "a barn has to name a store that exists" {
  stray = Boost { ..barn(), extra: :room(ExtraRoom { store: 2, items: 60 }) }
  expect advance(renting([barn(), stray]), small_yard(), 1) fails :bad_boost(1)
}

test "a saved store has to fit in the room that's rented for its next tick" {
  saved = State { ..small_yard(Store { limit: 40, stock: whole(99), crumbs: 1 }), tick: 10 }
  expect advance(renting([barn(from: 10, until: 11)]), saved, 10).state == saved
  wrong = each(barn(59), barn(from: 11), barn(until: 10))
  expect advance(renting([wrong]), saved, 10) fails :overfull_store(wood)
}
