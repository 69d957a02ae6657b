// Reserves, and saving up for an upgrade.

import ../amounts { Amount, max_items, parts_per_item }
import ../idle { Outcome, advance }
import ../stores { Store }
import ../upgrades { Cost, Upgrade }
import ./helpers {
  copse, holds, loft, planks, saw, shed, three_weeks, ticks_below_floors, whole, wood, yard,
  yard_rules,
}

const marked_shed = Upgrade { ..shed, save_up: true }

test "a saw stops at the reserve, and then gets what's grown" {
  saved = yard(Store { limit: 500, stock: whole(30), reserve: 20 })
  Outcome { state, account } = advance(yard_rules(), saved, 1200)
  expect holds(state, [20, 30]) and account.totals[wood].used == whole(30)
  expect ticks_below_floors(account) == [0, 0]
}

test "an upgrade may spend a reserve, which then builds up again" {
  saved = yard(Store { limit: 500, stock: whole(60), reserve: 60 }, [shed])
  Outcome { state, account } = advance(yard_rules(), saved, 3600)
  expect account.starts == [0] and holds(state, [60, 10])
  expect ticks_below_floors(account) == [2999, 0]
}

test "a reserve above the limit leaves the saw what would have overflowed" {
  saved = yard(Store { limit: 40, reserve: max_items })
  Outcome { state, account } = advance(yard_rules(), saved, 3000)
  expect holds(state, [40, 10]) and state.stores[wood].reserve == max_items
  expect ticks_below_floors(account) == [2399, 0]
  expect account.totals.all(totals => totals.wasted == whole(0))
}

test "a shed only starts if it's saved up for" {
  marked = advance(yard_rules(), yard(queue: [marked_shed]), 6000)
  expect marked.account.starts == [3000] and holds(marked.state, [0, 50])
  expect ticks_below_floors(marked.account) == [2999, 0]

  unmarked = advance(yard_rules(), yard(queue: [shed]), 6000)
  expect unmarked.account.starts == [] and holds(unmarked.state, [0, 100])
  expect ticks_below_floors(unmarked.account) == [0, 0]
}

test "a reserve and a cost that's saved for don't add up" {
  saved = yard(Store { limit: 500, reserve: 20 }, [marked_shed])
  Outcome { state, account } = advance(yard_rules(), saved, 4800)
  expect account.starts == [3000] and holds(state, [20, 10])
  expect ticks_below_floors(account) == [4198, 0]
}

test "saving goes on while an earlier upgrade is built, up to the limit of the time" {
  saved = yard(Store { limit: 40 }, [loft, marked_shed])
  Outcome { state, account } = advance(yard_rules(), saved, 4200)
  expect account.starts == [0, 3600] and holds(state, [0, 20])
  expect ticks_below_floors(account) == [2998, 0]
  expect account.totals.all(totals => totals.wasted == whole(0))
}

test "nothing is saved for an upgrade behind an unpaid one" {
  dear_loft = Upgrade { ..loft, costs: [Cost { store: wood, items: 10 }] }
  saved = yard(Store { limit: 40 }, [dear_loft, marked_shed])
  Outcome { state, account } = advance(yard_rules(), saved, three_weeks)
  expect account.starts == [] and holds(state, [0, 100])
}

test "saving passes to the next upgrade in the very tick when one is paid for" {
  saved = yard(Store { limit: 500, stock: whole(60) }, [each(shed, marked_shed), marked_shed])
  account = advance(yard_rules(), saved, 1).account
  expect account.starts == [0] and account.totals[wood].used == whole(0)
}

test "saving looks past upgrades that are paid for" {
  paid = Upgrade { ..loft, progress: 1, save_up: each(false, true) }
  expect holds(advance(yard_rules(), yard(queue: [paid, paid, marked_shed]), 600).state, [10, 0])
}

test "saving can delay an upgrade that also costs what's made from the saved good" {
  (save_up, start) = each((false, 6000), (true, 9000))
  costs = shed.costs + [Cost { store: planks, items: 50 }]
  var saved = yard(queue: [Upgrade { ..shed, costs, save_up }])
  saved.speeds[saw].ticks = 120
  expect advance(yard_rules(), saved, three_weeks).account.starts == [start]
}

test "a tick isn't counted if the crumbs that a store takes back bring it to its floor" {
  (crumbs, count) = each((4, 1), (5, 0))
  var saved =
    yard(Store { limit: 5, stock: Amount { parts: parts_per_item - 5 }, crumbs, reserve: 1 })
  saved.speeds[copse].batches = 0
  expect ticks_below_floors(advance(yard_rules(), saved, 1).account) == [count, 0]
}

test "a store can be below its floor until the clock's last tick" {
  var saved = yard(Store { limit: 500, stock: whole(5), reserve: 20 })
  saved.speeds[copse].batches = 0
  Outcome { state, account } = advance(yard_rules(), saved, Int.max_value())
  expect holds(state, [5, 0]) and account.jumps == 1
  expect ticks_below_floors(account) == [Int.max_value(), 0]
}
