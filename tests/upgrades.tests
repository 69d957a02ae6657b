// When upgrades start, and what they change.

import ../idle { advance }
import ../stores { Store }
import ../upgrades { NewLimit }
import ../world { State }
import ./helpers { apples, farm, farm_rules, faster_orchard, for_juice, juice, whole }

test "an upgrade is paid for on the first tick when it's affordable, and works once it's built" {
  state = State { ..farm(6), queue: [for_juice(10, 5, faster_orchard)] }
  expect advance(farm_rules(), state, 60).account.starts == []

  started = advance(farm_rules(), state, 64)
  expect started.account.starts == [60] and started.state.queue[0].progress == 4
  expect started.account.totals[juice].spent == whole(10)

  finished = advance(farm_rules(), started.state, 70)
  expect finished.state.queue == [] and finished.account.starts == []
  expect finished.account.totals[juice].spent == whole(0)
  expect finished.account.totals[apples].made == whole(1 + 5 * 2)
}

test "an upgrade waits for the one ahead of it, even if it's free" {
  queue = [for_juice(10, 5, faster_orchard), for_juice(0, 1, faster_orchard)]
  expect advance(farm_rules(), State { ..farm(6), queue }, 100).account.starts == [60, 65]
}

test "an upgrade that costs more than a store can hold never starts" {
  queue = [for_juice(1001, 1, faster_orchard)]
  expect advance(farm_rules(), State { ..farm(6), queue }, 10_000).state.queue == queue
}

test "an upgrade raises a limit, and never lowers one" {
  (limit, reached) = each((150, 150), (50, 100))
  queue = [for_juice(0, 300, :limit(NewLimit { store: apples, limit }))]
  store = advance(farm_rules(), State { ..farm(6), queue }, 600).state.stores[apples]
  expect store == Store { limit: reached, stock: whole(reached) }
}
