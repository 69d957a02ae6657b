// How many jumps a long absence takes.

import ../amounts { Amount, parts_per_item }
import ../idle { Outcome, advance }
import ../stores { Store }
import ../workshops { Speed }
import ./helpers {
  apples, farm, farm_rules, holds, juice, orchard, press, starve_copse, three_weeks,
  ticks_below_floors, whole, yard, yard_rules,
}

test "three weeks take a jump for each turning point" {
  Outcome { state, account } = advance(farm_rules(), farm(6), three_weeks)
  expect state.stores.map(store => store.stock) == [whole(100), whole(1000)]
  expect account.totals[juice].wasted == whole(three_weeks / 6 - 1000)
  expect account.jumps <= 4
}

test "a starved press that leaves crumbs is jumped over too" {
  var rules = farm_rules(), state = farm(1)
  rules.recipes[press].inputs[0].count = 19
  state.speeds[orchard].ticks = 17
  outcome = advance(rules, state, three_weeks)
  expect outcome.state.stores[apples].crumbs > 0
  expect outcome.account.totals[juice].made.items == three_weeks / (17 * 19)

  // The first tick, the juice rising, the tick when it overflows, and all the rest.
  expect outcome.account.jumps == 4
}

test "a starved press that leaves crumbs above a reserve is jumped over" {
  var rules = farm_rules(), saved = farm(1)
  rules.recipes[press].inputs[0].count = 17
  saved.stores = [Store { limit: 1000, reserve: 10 }, Store { limit: 1_000_000 }]
  Outcome { state, account } = advance(rules, saved, three_weeks)
  expect state.stores[apples].stock == whole(10) and state.stores[apples].crumbs == 14_515_120
  expect state.stores[juice].stock == Amount { items: 106_728, parts: 5_128_133_922_640 }
  expect ticks_below_floors(account) == [9, 0]
  expect account.jumps <= 10
}

test "a store that creeps up to its floor by a part in each tick is jumped over" {
  var rules = yard_rules(), saved = yard(Store { limit: 500, reserve: 2 })
  starve_copse(edit rules, edit saved)
  Outcome { state, account } = advance(rules, saved, 2 * parts_per_item)
  expect holds(state, [2, 0, 0]) and account.jumps == 2
  expect ticks_below_floors(account) == [2 * parts_per_item - 1, 0, 0]
}

test "crumbs cost a few jumps for each item that they make, which takes over six million ticks" {
  // The orchard's 999,999 parts a tick are too few for the press, so they're all crumbs.
  var rules = farm_rules(), state = farm(1)
  rules.recipes[press].inputs[0].count = 1_000_000
  state.speeds[orchard] = Speed { batches: 999_999, ticks: parts_per_item }
  expect advance(rules, state, 6_227_000).account.jumps == 1

  century = 36_525 * 86_400
  account = advance(rules, state, century).account
  expect account.totals[apples].made.items == 506
  expect account.jumps <= 3 * 506 + 1
}

test "the clock can run to its last tick" {
  var state = farm(1_000_000)
  state.speeds[orchard].ticks = 10
  expect advance(farm_rules(), state, Int.max_value()).state.tick == Int.max_value()
}
