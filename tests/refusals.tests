// Which worlds and absences are refused, and for what reason.

import ../amounts { Items, max_items }
import ../boosts { Boost, ExtraRoom, ExtraSpeed }
import ../idle { advance }
import ../stores { Store }
import ../upgrades { Cost, NewLimit, NewSpeed, Upgrade }
import ../workshops { Count, Recipe, Speed }
import ../world { State }
import ./helpers {
  apples, barn, farm, farm_rules, faster_orchard, for_juice, juice, orchard, portions, press,
  renting, small_yard, whole, wood,
}

test "a clock that went back is refused, and one that stood still changes nothing" {
  state = advance(farm_rules(), farm(6), 10).state
  expect advance(farm_rules(), state, 9) fails :clock_went_back
  expect advance(farm_rules(), state, 10).state == state
}

expect advance(farm_rules(), State { ..farm(6), speeds: [] }, 1) fails :wrong_speed_count

test "a recipe has to name stores that exist, once each" {
  var rules = farm_rules()
  wrong = portions(each<List<(Size, Count)>>([(2, 1)], [(apples, 1), (apples, 2)]))
  if each(true, false) {
    rules.recipes[press].inputs = wrong
  } else {
    rules.recipes[press].outputs = wrong
  }

  expect advance(rules, farm(6), 1) fails :bad_recipe(press)
}

test "a barn has to name a store that exists" {
  stray = Boost { ..barn(), extra: :room(ExtraRoom { store: 2, items: 60 }) }
  expect advance(renting([barn(), stray]), small_yard(), 1) fails :bad_boost(1)
}

test "an upgrade has to name things that exist, and each cost once" {
  good = for_juice(1, 1, faster_orchard)
  bad = each(
    Upgrade { ..good, costs: good.costs + good.costs },
    Upgrade { ..good, costs: [Cost { store: 2, items: 1 }] },
    Upgrade { ..good, effect: :limit(NewLimit { store: 2, limit: 1 }) },
    Upgrade { ..good, effect: :speed(NewSpeed { workshop: 2, speed: farm(6).speeds[0] }) },
  )

  expect advance(farm_rules(), State { ..farm(6), queue: [good, bad] }, 1) fails :bad_upgrade(1)
}

test "a saved store has to fit in the room that's rented for its next tick" {
  saved = State { ..small_yard(Store { limit: 40, stock: whole(99), crumbs: 1 }), tick: 10 }
  expect advance(renting([barn(from: 10, until: 11)]), saved, 10).state == saved
  wrong = each(barn(59), barn(from: 11), barn(until: 10))
  expect advance(renting([wrong]), saved, 10) fails :overfull_store(wood)
}

test "a loop is refused" {
  var rules = farm_rules()
  rules.recipes[orchard].inputs = portions([(juice, 1)])
  expect advance(rules, farm(6), 1) fails :looping_workshop(orchard)
}

test "a workshop that only waits on a loop isn't blamed for it" {
  var rules = farm_rules()
  rules.recipes[orchard] = Recipe { inputs: portions([(juice, 1)]), outputs: [] }
  rules.recipes[press].inputs = portions([(juice, 1)])
  expect advance(rules, farm(6), 1) fails :looping_workshop(press)
}

test "an account that's too large to report is refused" {
  var state = farm(6)
  state.speeds[orchard].batches = max_items
  expect advance(farm_rules(), state, 1).account.totals[apples].made == whole(max_items)
  expect advance(farm_rules(), state, 2) fails :too_large
}

test "a boosted speed is judged by what it comes to in a tick, however it's written" {
  var rules = farm_rules(), state = farm(6)
  rules.boosts.push(Boost {
    extra: :speed(ExtraSpeed { workshop: orchard, percent: 100_000_000 }),
    from: 0,
    until: 1,
  })

  batches: Items = each(1, max_items)
  state.speeds[orchard] = Speed { batches, ticks: batches }
  expect advance(rules, state, 1).account.totals[apples].made == whole(1_000_001)
}
