import ./amounts { Amount, Items, max_items, parts_per_item }
import ./boosts { Boost, ExtraRoom, ExtraSpeed }
import ./stores { Store }
import ./upgrades { Cost, NewLimit, NewSpeed, Upgrade }
import ./workshops { Count, Recipe, Speed, Ticks }
import ./tests/helpers {
  apples, barn, copse, farm, farm_rules, faster_orchard, for_juice, holds, juice, loft, orchard,
  planks, portions, press, renting, saw, shed, small_yard, starve_copse, three_weeks,
  ticks_below_floors, whole, wood, yard, yard_rules,
}

test "what doesn't fit in a store is wasted" {
  Outcome { state, account } = advance(farm_rules(), farm(6), 600)
  expect state.tick == 600
  expect state.stores.map(store => store.stock) == [whole(100), whole(100)]
  expect account.totals[apples].made == whole(600)
  expect account.totals[apples].used == whole(300)
  expect account.totals[apples].wasted == whole(200)
}

test "a press that outruns its orchard slows to the orchard's pace" {
  state = advance(farm_rules(), farm(1), 600).state
  expect state.stores.map(store => store.stock) == [whole(0), whole(200)]
}

test "no apple is lost to rounding at an awkward speed" {
  var state = farm(17)
  state.speeds[orchard].batches = 0
  state.stores[apples].stock = whole(30)
  expect advance(farm_rules(), state, 170).state.stores[juice].stock == whole(10)
  state.speeds[press].batches = 0
  expect advance(farm_rules(), state, 170).state.stores == state.stores
}

test "goods pass down a chain in one tick, however its workshops are listed" {
  var rules = farm_rules(), state = farm(3)
  rules.recipes.reverse()
  state.speeds.reverse()
  expect advance(rules, state, 3).state.stores[juice].stock == whole(1)
}

test "of two rivals for scarce apples, the one that's listed first gets them" {
  (first, second) = each((1, 2), (2, 1))
  rivals = [first, second].map(made => Recipe {
    inputs: portions([(apples, 1)]),
    outputs: portions([(Size(made), 1)]),
  })

  var recipes = copy rivals
  recipes.insert(each(0, 1, 2), farm_rules().recipes[orchard])
  state = State {
    tick: 0,
    stores: List.filled(3, Store { limit: 100 }),
    speeds: List.filled(3, Speed { batches: 1, ticks: 1 }),
  }

  stores = advance(Rules { recipes }, state, 10).state.stores
  expect stores[first].stock == whole(10) and stores[second].stock == whole(0)
}

test "a clock that went back is refused, and one that stood still changes nothing" {
  state = advance(farm_rules(), farm(6), 10).state
  expect advance(farm_rules(), state, 9) fails :clock_went_back
  expect advance(farm_rules(), state, 10).state == state
}

test "a recipe has to name stores that exist, once each" {
  var rules = farm_rules()
  wrong = portions(each<List<(Size, Count)>>([(2, 1)], [(apples, 1), (apples, 2)]))
  if each(true, false) {
    rules.recipes[press].inputs = wrong
  } else {
    rules.recipes[press].outputs = wrong
  }

  expect advance(rules, farm(6), 1) fails :bad_recipe(press)
}

test "a loop is refused" {
  var rules = farm_rules()
  rules.recipes[orchard].inputs = portions([(juice, 1)])
  expect advance(rules, farm(6), 1) fails :looping_workshop(orchard)
}

test "a workshop that only waits on a loop isn't blamed for it" {
  var rules = farm_rules()
  rules.recipes[orchard] = Recipe { inputs: portions([(juice, 1)]), outputs: [] }
  rules.recipes[press].inputs = portions([(juice, 1)])
  expect advance(rules, farm(6), 1) fails :looping_workshop(press)
}

expect advance(farm_rules(), State { ..farm(6), speeds: [] }, 1) fails :wrong_speed_count

test "an account that's too large to report is refused" {
  var state = farm(6)
  state.speeds[orchard].batches = max_items
  expect advance(farm_rules(), state, 1).account.totals[apples].made == whole(max_items)
  expect advance(farm_rules(), state, 2) fails :too_large
}

test "a boosted speed is judged by what it comes to in a tick, however it's written" {
  var rules = farm_rules(), state = farm(6)
  rules.boosts.push(Boost {
    extra: :speed(ExtraSpeed { workshop: orchard, percent: 100_000_000 }),
    from: 0,
    until: 1,
  })

  batches: Items = each(1, max_items)
  state.speeds[orchard] = Speed { batches, ticks: batches }
  expect advance(rules, state, 1).account.totals[apples].made == whole(1_000_001)
}

test "a boost counts for just its own ticks" {
  var rules = farm_rules()
  rules.boosts.push(Boost {
    extra: :speed(ExtraSpeed { workshop: orchard, percent: 150 }),
    from: 10,
    until: 30,
  })

  expect advance(rules, farm(6), 40).account.totals[apples].made == whole(70)
  rules.boosts[0].extra = :speed(ExtraSpeed { workshop: 2, percent: 150 })
  expect advance(rules, farm(6), 40) fails :bad_boost(0)
}

test "an upgrade is paid for on the first tick when it's affordable, and works once it's built" {
  state = State { ..farm(6), queue: [for_juice(10, 5, faster_orchard)] }
  expect advance(farm_rules(), state, 60).account.starts == []

  started = advance(farm_rules(), state, 64)
  expect started.account.starts == [60] and started.state.queue[0].progress == 4
  expect started.account.totals[juice].spent == whole(10)

  finished = advance(farm_rules(), started.state, 70)
  expect finished.state.queue == [] and finished.account.starts == []
  expect finished.account.totals[juice].spent == whole(0)
  expect finished.account.totals[apples].made == whole(1 + 5 * 2)
}

test "an upgrade waits for the one ahead of it, even if it's free" {
  queue = [for_juice(10, 5, faster_orchard), for_juice(0, 1, faster_orchard)]
  expect advance(farm_rules(), State { ..farm(6), queue }, 100).account.starts == [60, 65]
}

test "an upgrade that costs more than a store can hold never starts" {
  queue = [for_juice(1001, 1, faster_orchard)]
  expect advance(farm_rules(), State { ..farm(6), queue }, 10_000).state.queue == queue
}

test "an upgrade raises a limit, and never lowers one" {
  (limit, reached) = each((150, 150), (50, 100))
  queue = [for_juice(0, 300, :limit(NewLimit { store: apples, limit }))]
  store = advance(farm_rules(), State { ..farm(6), queue }, 600).state.stores[apples]
  expect store == Store { limit: reached, stock: whole(reached) }
}

test "an upgrade has to name things that exist, and each cost once" {
  good = for_juice(1, 1, faster_orchard)
  bad = each(
    Upgrade { ..good, costs: good.costs + good.costs },
    Upgrade { ..good, costs: [Cost { store: 2, items: 1 }] },
    Upgrade { ..good, effect: :limit(NewLimit { store: 2, limit: 1 }) },
    Upgrade { ..good, effect: :speed(NewSpeed { workshop: 2, speed: farm(6).speeds[0] }) },
  )

  expect advance(farm_rules(), State { ..farm(6), queue: [good, bad] }, 1) fails :bad_upgrade(1)
}

test "three weeks take a jump for each turning point" {
  Outcome { state, account } = advance(farm_rules(), farm(6), three_weeks)
  expect state.stores.map(store => store.stock) == [whole(100), whole(1000)]
  expect account.totals[juice].wasted == whole(three_weeks / 6 - 1000)
  expect account.jumps <= 4
}

test "a starved press that leaves crumbs is jumped over too" {
  var rules = farm_rules(), state = farm(1)
  rules.recipes[press].inputs[0].count = 19
  state.speeds[orchard].ticks = 17
  outcome = advance(rules, state, three_weeks)
  expect outcome.state.stores[apples].crumbs > 0
  expect outcome.account.totals[juice].made.items == three_weeks / (17 * 19)

  // The first tick, the juice rising, the tick when it overflows, and all the rest.
  expect outcome.account.jumps == 4
}

test "crumbs cost a few jumps for each item that they make, which takes over six million ticks" {
  // The orchard's 999,999 parts a tick are too few for the press, so they're all crumbs.
  var rules = farm_rules(), state = farm(1)
  rules.recipes[press].inputs[0].count = 1_000_000
  state.speeds[orchard] = Speed { batches: 999_999, ticks: parts_per_item }
  expect advance(rules, state, 6_227_000).account.jumps == 1

  century = 36_525 * 86_400
  account = advance(rules, state, century).account
  expect account.totals[apples].made.items == 506
  expect account.jumps <= 3 * 506 + 1
}

test "the clock can run to its last tick" {
  var state = farm(1_000_000)
  state.speeds[orchard].ticks = 10
  expect advance(farm_rules(), state, Int.max_value()).state.tick == Int.max_value()
}

test "a saw stops at the reserve, and then gets what's grown" {
  saved = yard(Store { limit: 500, stock: whole(30), reserve: 20 })
  Outcome { state, account } = advance(yard_rules(), saved, 1200)
  expect holds(state, [20, 30]) and account.totals[wood].used == whole(30)
  expect ticks_below_floors(account) == [0, 0]
}

test "an upgrade may spend a reserve, which then builds up again" {
  saved = yard(Store { limit: 500, stock: whole(60), reserve: 60 }, [shed])
  Outcome { state, account } = advance(yard_rules(), saved, 3600)
  expect account.starts == [0] and holds(state, [60, 10])
  expect ticks_below_floors(account) == [2999, 0]
}

test "a reserve above the limit leaves the saw what would have overflowed" {
  saved = yard(Store { limit: 40, reserve: max_items })
  Outcome { state, account } = advance(yard_rules(), saved, 3000)
  expect holds(state, [40, 10]) and state.stores[wood].reserve == max_items
  expect ticks_below_floors(account) == [2399, 0]
  expect account.totals.all(totals => totals.wasted == whole(0))
}

test "a starved press that leaves crumbs above a reserve is jumped over" {
  var rules = farm_rules(), saved = farm(1)
  rules.recipes[press].inputs[0].count = 17
  saved.stores = [Store { limit: 1000, reserve: 10 }, Store { limit: 1_000_000 }]
  Outcome { state, account } = advance(rules, saved, three_weeks)
  expect state.stores[apples].stock == whole(10) and state.stores[apples].crumbs == 14_515_120
  expect state.stores[juice].stock == Amount { items: 106_728, parts: 5_128_133_922_640 }
  expect ticks_below_floors(account) == [9, 0]
  expect account.jumps <= 10
}

test "a store that creeps up to its floor by a part in each tick is jumped over" {
  var rules = yard_rules(), saved = yard(Store { limit: 500, reserve: 2 })
  starve_copse(edit rules, edit saved)
  Outcome { state, account } = advance(rules, saved, 2 * parts_per_item)
  expect holds(state, [2, 0, 0]) and account.jumps == 2
  expect ticks_below_floors(account) == [2 * parts_per_item - 1, 0, 0]
}

const marked_shed = Upgrade { ..shed, save_up: true }

test "a shed only starts if it's saved up for" {
  marked = advance(yard_rules(), yard(queue: [marked_shed]), 6000)
  expect marked.account.starts == [3000] and holds(marked.state, [0, 50])
  expect ticks_below_floors(marked.account) == [2999, 0]

  unmarked = advance(yard_rules(), yard(queue: [shed]), 6000)
  expect unmarked.account.starts == [] and holds(unmarked.state, [0, 100])
  expect ticks_below_floors(unmarked.account) == [0, 0]
}

test "a reserve and a cost that's saved for don't add up" {
  saved = yard(Store { limit: 500, reserve: 20 }, [marked_shed])
  Outcome { state, account } = advance(yard_rules(), saved, 4800)
  expect account.starts == [3000] and holds(state, [20, 10])
  expect ticks_below_floors(account) == [4198, 0]
}

test "saving goes on while an earlier upgrade is built, up to the limit of the time" {
  saved = yard(Store { limit: 40 }, [loft, marked_shed])
  Outcome { state, account } = advance(yard_rules(), saved, 4200)
  expect account.starts == [0, 3600] and holds(state, [0, 20])
  expect ticks_below_floors(account) == [2998, 0]
  expect account.totals.all(totals => totals.wasted == whole(0))
}

test "nothing is saved for an upgrade behind an unpaid one" {
  dear_loft = Upgrade { ..loft, costs: [Cost { store: wood, items: 10 }] }
  saved = yard(Store { limit: 40 }, [dear_loft, marked_shed])
  Outcome { state, account } = advance(yard_rules(), saved, three_weeks)
  expect account.starts == [] and holds(state, [0, 100])
}

test "saving passes to the next upgrade in the very tick when one is paid for" {
  saved = yard(Store { limit: 500, stock: whole(60) }, [each(shed, marked_shed), marked_shed])
  account = advance(yard_rules(), saved, 1).account
  expect account.starts == [0] and account.totals[wood].used == whole(0)
}

test "saving looks past upgrades that are paid for" {
  paid = Upgrade { ..loft, progress: 1, save_up: each(false, true) }
  expect holds(advance(yard_rules(), yard(queue: [paid, paid, marked_shed]), 600).state, [10, 0])
}

test "saving can delay an upgrade that also costs what's made from the saved good" {
  (save_up, start) = each((false, 6000), (true, 9000))
  costs = shed.costs + [Cost { store: planks, items: 50 }]
  var saved = yard(queue: [Upgrade { ..shed, costs, save_up }])
  saved.speeds[saw].ticks = 120
  expect advance(yard_rules(), saved, three_weeks).account.starts == [start]
}

test "a tick isn't counted if the crumbs that a store takes back bring it to its floor" {
  (crumbs, count) = each((4, 1), (5, 0))
  var saved =
    yard(Store { limit: 5, stock: Amount { parts: parts_per_item - 5 }, crumbs, reserve: 1 })
  saved.speeds[copse].batches = 0
  expect ticks_below_floors(advance(yard_rules(), saved, 1).account) == [count, 0]
}

test "a store can be below its floor until the clock's last tick" {
  var saved = yard(Store { limit: 500, stock: whole(5), reserve: 20 })
  saved.speeds[copse].batches = 0
  Outcome { state, account } = advance(yard_rules(), saved, Int.max_value())
  expect holds(state, [5, 0]) and account.jumps == 1
  expect ticks_below_floors(account) == [Int.max_value(), 0]
}

fn Outcome.has_wood(self, items: Items, wasted: Items) -> Bool {
  holds(@state, [items, 0]) and @account.totals[wood].wasted == whole(wasted)
}

test "a barn fills before wood overflows, and the store's own limit stays" {
  rules = renting([barn()])
  outcome = advance(rules, small_yard(), 9000)
  expect outcome.has_wood(100, 50) and outcome.state.stores[wood].limit == 40

  visit = advance(rules, small_yard(), 4800)
  expect visit.has_wood(80, 0) and advance(rules, visit.state, 9000).state == outcome.state
}

expect advance(renting([barn(from: 3000)]), small_yard(), 4200).has_wood(60, 10)
expect advance(renting([barn(), barn(25, from: 6000)]), small_yard(), 9000).has_wood(125, 25)

const big_shed = Upgrade { ..shed, costs: [Cost { store: wood, items: 90 }] }

test "a barn lets an upgrade cost more than the store's own limit" {
  saved = small_yard(queue: [big_shed])
  outcome = advance(renting([barn(until: 6000)]), saved, 9000)
  expect outcome.account.starts == [5400] and outcome.has_wood(40, 20)
  expect advance(renting([]), saved, three_weeks).account.starts == []
}

test "an upgrade raises the store's own limit, and the barn goes on top" {
  low_loft = Upgrade { costs: [], ticks: 600, effect: :limit(NewLimit { store: wood, limit: 70 }) }
  outcome = advance(renting([barn()]), small_yard(queue: [low_loft]), 9000)
  expect outcome.has_wood(130, 20) and outcome.state.stores[wood].limit == 70
}

test "a barn makes room for a reserve" {
  Outcome { state, account } =
    advance(renting([barn()]), yard(Store { limit: 40, reserve: 80 }), 6000)
  expect holds(state, [80, 20]) and ticks_below_floors(account) == [4799, 0]
  expect account.totals.all(totals => totals.wasted == whole(0))
}

test "a barn makes room for savings" {
  saved = yard(Store { limit: 40 }, [Upgrade { ..big_shed, save_up: true }])
  expect advance(renting([barn()]), saved, 6000).account.starts == [5400]
}

test "a boosted limit stops at 10^18" {
  saved = small_yard(Store { limit: max_items, stock: whole(max_items) })
  expect advance(renting(List.filled(each(1, 20), barn(max_items))), saved, 60)
    .has_wood(max_items, 1)
}

test "a barn has to name a store that exists" {
  stray = Boost { ..barn(), extra: :room(ExtraRoom { store: 2, items: 60 }) }
  expect advance(renting([barn(), stray]), small_yard(), 1) fails :bad_boost(1)
}

test "a saved store has to fit in the room that's rented for its next tick" {
  saved = State { ..small_yard(Store { limit: 40, stock: whole(99), crumbs: 1 }), tick: 10 }
  expect advance(renting([barn(from: 10, until: 11)]), saved, 10).state == saved
  wrong = each(barn(59), barn(from: 11), barn(until: 10))
  expect advance(renting([wrong]), saved, 10) fails :overfull_store(wood)
}

test "what's in a barn is wasted once its last tick is played, so the saved game still fits" {
  rules = renting([barn()])
  expect holds(advance(rules, small_yard(), 11_999).state, [100, 0])

  ended = advance(rules, small_yard(), 12_000)
  expect ended.has_wood(40, 160)
  expect advance(renting([]), ended.state, 12_060).has_wood(40, 1)
  expect advance(rules, small_yard(), 12_060).has_wood(40, 161)
}

test "a barn that begins as another ends keeps what it has room for" {
  (from, items, kept) = each((6000, 60, 100), (6000, 25, 65), (6001, 60, 40))
  rules = renting([barn(until: 6000), barn(items, from)])
  expect advance(rules, small_yard(), 6000).has_wood(kept, 100 - kept)
}

test "an upgrade that takes effect as a barn ends keeps what it has room for" {
  (ticks, kept) = each((6000, 100), (6001, 40))
  saved = small_yard(queue: [Upgrade { ..loft, ticks }])
  expect advance(renting([barn(until: 6000)]), saved, 6000).has_wood(kept, 100 - kept)
}

test "an upgrade can't spend what was in a barn that has just ended" {
  (until, starts) = each<(Int, List<Int>)>((5400, []), (5401, [5400]))
  expect advance(renting([barn(until: until)]), small_yard(queue: [big_shed]), 9000).account.starts
    == starts
}

test "a reserve and crumbs go with the barn, and its last tick isn't counted as below the floor" {
  (reserve, lost) = each((80, 40), (40, 0))
  var saved = small_yard(Store { limit: 40, stock: whole(reserve), crumbs: 5, reserve })
  var rules = renting([barn(until: 10)])
  starve_copse(edit rules, edit saved)
  Outcome { state, account } = advance(rules, saved, 10)
  expect holds(state, [40, 0, 0]) and ticks_below_floors(account) == [0, 0, 0]
  expect account.totals[wood].wasted == Amount { items: lost, parts: 15 }
}

test "what's lost with a barn counts toward the largest total" {
  var saved = small_yard(Store { limit: 0, stock: whole(max_items) })
  saved.speeds[copse].ticks = 1
  rules = renting([barn(max_items, until: 1)])
  expect advance(rules, saved, 1) fails :too_large
  saved.speeds[copse].batches = 0
  expect advance(rules, saved, 1).has_wood(0, max_items)
}

fn shed_for(costs: [(Size, Items)]) -> Upgrade {
  Upgrade { ..shed, costs: costs.map(((store, items)) => Cost { store, items }) }
}

fn short_of(items: Items, parts: Int) -> Amount { Amount.of(amounts.in_parts(items) - parts) }

// The woodpile is full, and the copse grows wood just as fast as the saw uses it. The shed costs
// all of the wood, and all the planks that there's room for.
fn balanced_yard(wood_per_plank: Count, ticks: Ticks, plank_cost: Items) -> (Rules, State) {
  var rules = yard_rules()
  rules.recipes[saw].inputs[0].count = wood_per_plank
  state = State {
    tick: 0,
    stores: [Store { limit: 100, stock: whole(100) }, Store { limit: plank_cost }],
    speeds: [Speed { batches: wood_per_plank, ticks }, Speed { batches: 1, ticks }],
    queue: [shed_for([(wood, 100), (planks, plank_cost)])],
  }

  (rules, state)
}

test "a full store that rounding has left a sliver short pays for a shed" {
  var (rules, saved) = balanced_yard(5, 17, 10)
  saved.stores[planks].limit = 1000
  expect advance(rules, saved, 170).state.stores[wood].stock == short_of(100, 340)

  Outcome { state, account } = advance(rules, saved, 171)
  expect account.starts == [170] and state.stores[wood].stock == whole(0)
  expect account.totals.map(totals => totals.spent) == [short_of(100, 340), whole(10)]
}

test "it still does after nearly three weeks of rounding" {
  (rules, saved) = balanced_yard(5, 17, 100_000)
  expect advance(rules, saved, three_weeks).account.starts == [1_700_000]
}

// There's no copse, and the shed costs half of the wood and the planks that the rest makes.
fn dwindling_yard(half: Items, ticks: Ticks) -> State {
  var state = yard(Store { limit: 500, stock: whole(2 * half) })
  state.speeds = [Speed { batches: 0, ticks: 1 }, Speed { batches: 1, ticks }]
  state.queue = [shed_for([(wood, half), (planks, half)])]
  state
}

test "a falling stock that's a sliver short pays for a shed" {
  account = advance(yard_rules(), dwindling_yard(5, 17), three_weeks).account
  expect account.starts == [85] and account.totals[wood].spent == short_of(5, 45)
}

const trees = 1
const boats = 2

// An axe fells just enough trees for the boats that a dock costs. There's no room for wood, or for
// its crumbs.
fn boatyard(wood_per_boat: Count, ticks: Ticks, boat_cost: Items) -> (Rules, State) {
  recipes = [
    Recipe { inputs: portions([(trees, 1)]), outputs: portions([(wood, 1)]) },
    Recipe { inputs: portions([(wood, wood_per_boat)]), outputs: portions([(boats, 1)]) },
  ]

  forest = wood_per_boat * boat_cost
  state = State {
    tick: 0,
    stores: [
      Store { limit: 0 },
      Store { limit: forest, stock: whole(forest) },
      Store { limit: 5 * boat_cost },
    ],
    speeds: List.filled(2, Speed { batches: 1, ticks }),
    queue: [shed_for([(boats, boat_cost)])],
  }

  (Rules { recipes }, state)
}

test "a starved yard's boat that's a sliver short pays for a dock" {
  (rules, saved) = boatyard(17, 60, 1)
  account = advance(rules, saved, three_weeks).account
  expect account.starts == [1020] and account.totals[boats].spent == short_of(1, 960)
}

// There are no workshops, and the shed costs 5 wood.
fn bare_yard(stock: Amount, crumbs: Int = 0) -> State {
  State { ..yard(Store { limit: 500, stock, crumbs }, [shed_for([(wood, 5)])]), speeds: [] }
}

test "a sliver is less than a hundred-thousandth of an item" {
  rules = Rules { recipes: [] }
  Outcome { state, account } = advance(rules, bare_yard(short_of(5, 62_270_207)), 1)
  expect account.starts == [0] and holds(state, [0, 0])
  expect account.totals[wood].spent == short_of(5, 62_270_207)
  expect advance(rules, bare_yard(short_of(5, 62_270_208)), three_weeks).account.starts == []
}

test "crumbs neither count nor pay" {
  rules = Rules { recipes: [] }
  expect advance(rules, bare_yard(short_of(5, 62_270_208), crumbs: 1), 1).account.starts == []

  Outcome { state, account } = advance(rules, bare_yard(short_of(5, 3), crumbs: 7), 1)
  expect account.totals[wood].spent == short_of(5, 3)
  expect state.stores[wood].stock == Amount { parts: 7 }
}

test "only a very slow good starts an upgrade early" {
  (ticks, start) = each((86_400, 86_400), (1_000_000, 999_990))
  var saved = small_yard(queue: [Upgrade { ..shed_for([(wood, 1)]), save_up: each(false, true) }])
  saved.speeds[copse].ticks = ticks
  expect advance(yard_rules(), saved, three_weeks).account.starts == [start]
}

test "rounding that has come to more than a sliver still blocks an upgrade" {
  // The wood loses 2 parts in each tick, so it's more than a sliver short from tick 31,135,104.
  (plank_cost, starts) = each<(Items, List<Int>)>((1_831_476, [31_135_092]), (1_831_477, []))
  (rules, saved) = balanced_yard(5, 17, plank_cost)
  expect advance(rules, saved, 100 * three_weeks).account.starts == starts
}

type FewItems = Int where 1 <= it <= 100
type SmallCount = Int where 1 <= it <= 20
type UpToAnHour = Int where 1 <= it <= 3600

// The answers are those of exact fractions, worked out by hand. The models can't stand in for this,
// since they round as the library does.
test "an upgrade with nothing to spare starts when exact fractions would start it" (
  count: SmallCount,
  ticks: UpToAnHour,
  cost: FewItems,
) {
  ((rules, saved), start) = each(
    (balanced_yard(count, ticks, cost), cost * ticks),
    ((yard_rules(), dwindling_yard(cost, ticks)), cost * ticks),
    (boatyard(count, ticks, cost), count * cost * ticks),
  )

  expect advance(rules, saved, start + three_weeks).account.starts == [start]
}
