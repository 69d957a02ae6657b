// Rented room, and what's trimmed when a rent ends.

import ../amounts { Amount, Items, max_items }
import ../idle { Outcome, advance }
import ../stores { Store }
import ../upgrades { Cost, NewLimit, Upgrade }
import ./helpers {
  barn, copse, holds, loft, renting, shed, small_yard, starve_copse, three_weeks,
  ticks_below_floors, whole, wood, yard,
}

const big_shed = Upgrade { ..shed, costs: [Cost { store: wood, items: 90 }] }

fn Outcome.has_wood(self, items: Items, wasted: Items) -> Bool {
  holds(@state, [items, 0]) and @account.totals[wood].wasted == whole(wasted)
}

test "a barn fills before wood overflows, and the store's own limit stays" {
  rules = renting([barn()])
  outcome = advance(rules, small_yard(), 9000)
  expect outcome.has_wood(100, 50) and outcome.state.stores[wood].limit == 40

  visit = advance(rules, small_yard(), 4800)
  expect visit.has_wood(80, 0) and advance(rules, visit.state, 9000).state == outcome.state
}

expect advance(renting([barn(from: 3000)]), small_yard(), 4200).has_wood(60, 10)
expect advance(renting([barn(), barn(25, from: 6000)]), small_yard(), 9000).has_wood(125, 25)

test "a barn lets an upgrade cost more than the store's own limit" {
  saved = small_yard(queue: [big_shed])
  outcome = advance(renting([barn(until: 6000)]), saved, 9000)
  expect outcome.account.starts == [5400] and outcome.has_wood(40, 20)
  expect advance(renting([]), saved, three_weeks).account.starts == []
}

test "an upgrade raises the store's own limit, and the barn goes on top" {
  low_loft = Upgrade { costs: [], ticks: 600, effect: :limit(NewLimit { store: wood, limit: 70 }) }
  outcome = advance(renting([barn()]), small_yard(queue: [low_loft]), 9000)
  expect outcome.has_wood(130, 20) and outcome.state.stores[wood].limit == 70
}

test "a barn makes room for a reserve" {
  Outcome { state, account } =
    advance(renting([barn()]), yard(Store { limit: 40, reserve: 80 }), 6000)
  expect holds(state, [80, 20]) and ticks_below_floors(account) == [4799, 0]
  expect account.totals.all(totals => totals.wasted == whole(0))
}

test "a barn makes room for savings" {
  saved = yard(Store { limit: 40 }, [Upgrade { ..big_shed, save_up: true }])
  expect advance(renting([barn()]), saved, 6000).account.starts == [5400]
}

test "a boosted limit stops at 10^18" {
  saved = small_yard(Store { limit: max_items, stock: whole(max_items) })
  expect advance(renting(List.filled(each(1, 20), barn(max_items))), saved, 60)
    .has_wood(max_items, 1)
}

test "what's in a barn is wasted once its last tick is played, so the saved game still fits" {
  rules = renting([barn()])
  expect holds(advance(rules, small_yard(), 11_999).state, [100, 0])

  ended = advance(rules, small_yard(), 12_000)
  expect ended.has_wood(40, 160)
  expect advance(renting([]), ended.state, 12_060).has_wood(40, 1)
  expect advance(rules, small_yard(), 12_060).has_wood(40, 161)
}

test "a barn that begins as another ends keeps what it has room for" {
  (from, items, kept) = each((6000, 60, 100), (6000, 25, 65), (6001, 60, 40))
  rules = renting([barn(until: 6000), barn(items, from)])
  expect advance(rules, small_yard(), 6000).has_wood(kept, 100 - kept)
}

test "an upgrade that takes effect as a barn ends keeps what it has room for" {
  (ticks, kept) = each((6000, 100), (6001, 40))
  saved = small_yard(queue: [Upgrade { ..loft, ticks }])
  expect advance(renting([barn(until: 6000)]), saved, 6000).has_wood(kept, 100 - kept)
}

test "an upgrade can't spend what was in a barn that has just ended" {
  (until, starts) = each<(Int, List<Int>)>((5400, []), (5401, [5400]))
  expect advance(renting([barn(until: until)]), small_yard(queue: [big_shed]), 9000).account.starts
    == starts
}

test "a reserve and crumbs go with the barn, and its last tick isn't counted as below the floor" {
  (reserve, lost) = each((80, 40), (40, 0))
  var saved = small_yard(Store { limit: 40, stock: whole(reserve), crumbs: 5, reserve })
  var rules = renting([barn(until: 10)])
  starve_copse(edit rules, edit saved)
  Outcome { state, account } = advance(rules, saved, 10)
  expect holds(state, [40, 0, 0]) and ticks_below_floors(account) == [0, 0, 0]
  expect account.totals[wood].wasted == Amount { items: lost, parts: 15 }
}

test "what's lost with a barn counts toward the largest total" {
  var saved = small_yard(Store { limit: 0, stock: whole(max_items) })
  saved.speeds[copse].ticks = 1
  rules = renting([barn(max_items, until: 1)])
  expect advance(rules, saved, 1) fails :too_large
  saved.speeds[copse].batches = 0
  expect advance(rules, saved, 1).has_wood(0, max_items)
}
