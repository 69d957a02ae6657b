// Stocks that rounding has left just short of what an upgrade costs.

import ../amounts { Amount, Items }
import ../idle { Outcome, advance }
import ../stores { Store }
import ../upgrades { Cost, Upgrade }
import ../workshops { Count, Recipe, Speed, Ticks }
import ../world { Rules, State }
import ./helpers {
  copse, holds, planks, portions, saw, shed, small_yard, three_weeks, whole, wood, yard, yard_rules,
}

type FewItems = Int where 1 <= it <= 100
type SmallCount = Int where 1 <= it <= 20
type UpToAnHour = Int where 1 <= it <= 3600

const trees = 1
const boats = 2

fn short_of(items: Items, parts: Int) -> Amount { Amount.of(amounts.in_parts(items) - parts) }

fn shed_for(costs: [(Size, Items)]) -> Upgrade {
  Upgrade { ..shed, costs: costs.map(((store, items)) => Cost { store, items }) }
}

// The woodpile is full, and the copse grows wood just as fast as the saw uses it. The shed costs
// all of the wood, and all the planks that there's room for.
fn balanced_yard(wood_per_plank: Count, ticks: Ticks, plank_cost: Items) -> (Rules, State) {
  var rules = yard_rules()
  rules.recipes[saw].inputs[0].count = wood_per_plank
  state = State {
    tick: 0,
    stores: [Store { limit: 100, stock: whole(100) }, Store { limit: plank_cost }],
    speeds: [Speed { batches: wood_per_plank, ticks }, Speed { batches: 1, ticks }],
    queue: [shed_for([(wood, 100), (planks, plank_cost)])],
  }

  (rules, state)
}

// There's no copse, and the shed costs half of the wood and the planks that the rest makes.
fn dwindling_yard(half: Items, ticks: Ticks) -> State {
  var state = yard(Store { limit: 500, stock: whole(2 * half) })
  state.speeds = [Speed { batches: 0, ticks: 1 }, Speed { batches: 1, ticks }]
  state.queue = [shed_for([(wood, half), (planks, half)])]
  state
}

// An axe fells just enough trees for the boats that a dock costs. There's no room for wood, or for
// its crumbs.
fn boatyard(wood_per_boat: Count, ticks: Ticks, boat_cost: Items) -> (Rules, State) {
  recipes = [
    Recipe { inputs: portions([(trees, 1)]), outputs: portions([(wood, 1)]) },
    Recipe { inputs: portions([(wood, wood_per_boat)]), outputs: portions([(boats, 1)]) },
  ]

  forest = wood_per_boat * boat_cost
  state = State {
    tick: 0,
    stores: [
      Store { limit: 0 },
      Store { limit: forest, stock: whole(forest) },
      Store { limit: 5 * boat_cost },
    ],
    speeds: List.filled(2, Speed { batches: 1, ticks }),
    queue: [shed_for([(boats, boat_cost)])],
  }

  (Rules { recipes }, state)
}

// There are no workshops, and the shed costs 5 wood.
fn bare_yard(stock: Amount, crumbs: Int = 0) -> State {
  State { ..yard(Store { limit: 500, stock, crumbs }, [shed_for([(wood, 5)])]), speeds: [] }
}

test "a sliver is less than a hundred-thousandth of an item" {
  rules = Rules { recipes: [] }
  Outcome { state, account } = advance(rules, bare_yard(short_of(5, 62_270_207)), 1)
  expect account.starts == [0] and holds(state, [0, 0])
  expect account.totals[wood].spent == short_of(5, 62_270_207)
  expect advance(rules, bare_yard(short_of(5, 62_270_208)), three_weeks).account.starts == []
}

test "crumbs neither count nor pay" {
  rules = Rules { recipes: [] }
  expect advance(rules, bare_yard(short_of(5, 62_270_208), crumbs: 1), 1).account.starts == []

  Outcome { state, account } = advance(rules, bare_yard(short_of(5, 3), crumbs: 7), 1)
  expect account.totals[wood].spent == short_of(5, 3)
  expect state.stores[wood].stock == Amount { parts: 7 }
}

test "a full store that rounding has left a sliver short pays for a shed" {
  var (rules, saved) = balanced_yard(5, 17, 10)
  saved.stores[planks].limit = 1000
  expect advance(rules, saved, 170).state.stores[wood].stock == short_of(100, 340)

  Outcome { state, account } = advance(rules, saved, 171)
  expect account.starts == [170] and state.stores[wood].stock == whole(0)
  expect account.totals.map(totals => totals.spent) == [short_of(100, 340), whole(10)]
}

test "it still does after nearly three weeks of rounding" {
  (rules, saved) = balanced_yard(5, 17, 100_000)
  expect advance(rules, saved, three_weeks).account.starts == [1_700_000]
}

test "a falling stock that's a sliver short pays for a shed" {
  account = advance(yard_rules(), dwindling_yard(5, 17), three_weeks).account
  expect account.starts == [85] and account.totals[wood].spent == short_of(5, 45)
}

test "a starved yard's boat that's a sliver short pays for a dock" {
  (rules, saved) = boatyard(17, 60, 1)
  account = advance(rules, saved, three_weeks).account
  expect account.starts == [1020] and account.totals[boats].spent == short_of(1, 960)
}

test "only a very slow good starts an upgrade early" {
  (ticks, start) = each((86_400, 86_400), (1_000_000, 999_990))
  var saved = small_yard(queue: [Upgrade { ..shed_for([(wood, 1)]), save_up: each(false, true) }])
  saved.speeds[copse].ticks = ticks
  expect advance(yard_rules(), saved, three_weeks).account.starts == [start]
}

test "rounding that has come to more than a sliver still blocks an upgrade" {
  // The wood loses 2 parts in each tick, so it's more than a sliver short from tick 31,135,104.
  (plank_cost, starts) = each<(Items, List<Int>)>((1_831_476, [31_135_092]), (1_831_477, []))
  (rules, saved) = balanced_yard(5, 17, plank_cost)
  expect advance(rules, saved, 100 * three_weeks).account.starts == starts
}

// The answers are those of exact fractions, worked out by hand. The models can't stand in for this,
// since they round as the library does.
test "an upgrade with nothing to spare starts when exact fractions would start it" (
  count: SmallCount,
  ticks: UpToAnHour,
  cost: FewItems,
) {
  ((rules, saved), start) = each(
    (balanced_yard(count, ticks, cost), cost * ticks),
    ((yard_rules(), dwindling_yard(cost, ticks)), cost * ticks),
    (boatyard(count, ticks, cost), count * cost * ticks),
  )

  expect advance(rules, saved, start + three_weeks).account.starts == [start]
}
