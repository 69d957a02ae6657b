// Advances a game's production chains through a player's absence.

import ./amounts { Amount, Parts, TooLarge, add_times }
import ./boosts { Boost }
import ./order { Loop, work_order }
import ./stores { Store }
import ./workshops { Recipe, Speed, are_valid }

pub type Tick = Int where it >= 0

// What an advance doesn't change. There's a recipe for each workshop.
pub data Rules { recipes: List<Recipe>, boosts: List<Boost> = [] }

// A saved game. `tick` is the next one to be played, and there's a speed for each workshop.
pub data State { tick: Tick, stores: List<Store>, speeds: List<Speed> }

// What happened to one store's good during an advance.
pub data Totals { made: Amount, used: Amount, wasted: Amount }

pub data Account { totals: List<Totals> }

pub data Outcome { state: State, account: Account }

// Why an advance was refused. A number is a position in the list that its case names.
pub type Problem =
  // `until` is before the saved tick.
  | clock_went_back
  // There isn't one speed for each recipe.
  | wrong_speed_count
  // It names a store that doesn't exist, or the same one twice among its inputs or its outputs.
  | bad_recipe(Size)
  // It names a workshop that doesn't exist.
  | bad_boost(Size)
  // The workshop needs something that it makes, directly or through others.
  | looping_workshop(Size)
  // A speed, or a total in the account, came to more than `max_items`.
  | too_large

// Totals that are still being added up.
data Tally { made: Parts = 0, used: Parts = 0, wasted: Parts = 0 }

fn Tally.totals(self) -> Totals {
  Totals { made: Amount.of(@made), used: Amount.of(@used), wasted: Amount.of(@wasted) }
}

// Plays the ticks from `saved.tick` up to `until`, which is the tick of the state that's returned.
export fn advance(rules: Rules, saved: State, until: Int) -> Outcome fails Problem {
  if until < saved.tick { fail :clock_went_back }
  check_names(rules, saved)
  order = work_order(rules.recipes, saved.stores.size) catch Loop { workshop } {
    fail :looping_workshop(workshop)
  }

  catch_up(rules, order, saved, until) catch TooLarge {} { fail :too_large }
}

// Checks that everything which is named by its position exists.
fn check_names(rules: Rules, state: State) fails Problem {
  store_count = state.stores.size
  if state.speeds.size != rules.recipes.size { fail :wrong_speed_count }
  for at, recipe in rules.recipes {
    if not (are_valid(recipe.inputs, store_count) and are_valid(recipe.outputs, store_count)) {
      fail :bad_recipe(at)
    }
  }

  for at, boost in rules.boosts {
    if boost.workshop >= state.speeds.size { fail :bad_boost(at) }
  }
}

fn catch_up(rules: Rules, order: [Size], saved: State, until: Tick) -> Outcome fails TooLarge {
  var state = copy saved, tallies = List.filled(saved.stores.size, Tally {})
  while state.tick < until {
    paces = boosts.paces(state.speeds, rules.boosts, state.tick)
    flows = workshops.work(rules.recipes, order, paces, state.stores)
    for at, flow in flows {
      (store, wasted) = state.stores[at].settled(flow)
      state.stores[at] = store
      edit tally = tallies[at]
      tally.made = add_times(tally.made, flow.made, 1)
      tally.used = add_times(tally.used, flow.used, 1)
      tally.wasted = add_times(tally.wasted, wasted, 1)
    }

    state.tick += 1
  }

  Outcome { state, account: Account { totals: tallies.map(tally => tally.totals()) } }
}
