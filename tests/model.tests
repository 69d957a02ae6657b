// A plain model that plays every tick, written from README.md's description of one. It's compared
// with the library on small worlds, where things fill, empty and finish within a few dozen ticks.

import random
import ../amounts { Amount, max_items, parts_per_item }
import ../boosts { Boost, ExtraRoom, ExtraSpeed }
import ../idle { Outcome, advance }
import ../stores { Store }
import ../upgrades { Cost, NewLimit, NewSpeed, Upgrade }
import ../workshops { Portion, Recipe, Speed }
import ../world { Rules, State }

pub data Game { rules: Rules, state: State }

// Some of these divide an item's parts, and some leave crumbs.
const counts: List<Int> = [1, 1, 1, 2, 3, 3, 7, 17, 19, 999_983]

fn pick(edit rng: random.Rng, choices: [Int]) -> Int { choices[rng.below(choices.size)] }

// Now and then a workshop is so slow that it only moves crumbs.
fn any_speed(edit rng: random.Rng) -> Speed {
  batches = rng.below(4)
  slowest = if batches == 0 { 2_000_000_000_000 } else { batches * 10_000_000_000 }
  Speed {
    batches,
    ticks: pick(edit rng, [1, 2, 3, 6, 17, 23, 40, 9_000_000, 700_000_000, slowest]),
  }
}

// Its stock and crumbs may be just short of where something changes.
fn any_store(edit rng: random.Rng) -> Store {
  limit = pick(edit rng, [0, 1, 5, 20, 60, 1000])
  if limit == 0 { return Store { limit } }
  short = pick(edit rng, [40, 40, 62_270_207, 62_270_208, 62_300_000, 70_000_000])
  parts = pick(edit rng, [
    0,
    0,
    0,
    30,
    999_980,
    1_050_000,
    parts_per_item - short,
    parts_per_item - short,
  ])
  if rng.below(4) == 0 { return Store { limit, crumbs: parts } }
  Store { limit, stock: Amount { items: rng.below(min(limit, 30)) * rng.below(2), parts } }
}

fn some_portions(edit rng: random.Rng, from: Int, to: Int) -> List<Portion> {
  var portions = List<Portion>()
  for store in from..to {
    if rng.below(to - from) < 2 and rng.below(4) > 0 {
      portions.push(Portion { store, count: pick(edit rng, counts) })
    }
  }

  portions
}

// Each workshop makes later goods out of earlier ones, so there's no loop. Most worlds list them in
// no particular order.
pub fn any_game(seed: Int, size: Int) -> Game {
  var rng = random.new(seed)
  goods = 1 + rng.below(size)
  var rules = Rules { recipes: [] }, state = State { tick: rng.below(5), stores: [], speeds: [] }
  for good in 0..goods {
    state.stores.push(any_store(edit rng))
    for _ in 0..1 + rng.below(2) {
      inputs = some_portions(edit rng, 0, good)
      rules.recipes.push(Recipe {
        inputs,
        outputs: some_portions(edit rng, good, min(good + 2, goods)),
      })

      state.speeds.push(any_speed(edit rng))
    }
  }

  if rng.below(4) > 0 { rng.shuffle(edit rules.recipes) }
  for _ in 0..rng.below(size) {
    (workshop, from) = (rng.below(state.speeds.size), rng.below(80))
    extra = ExtraSpeed { workshop, percent: pick(edit rng, [0, 33, 100, 250]) }
    rules.boosts.push(Boost { extra: :speed(extra), from, until: from - 2 + rng.below(40) })
  }

  for _ in 0..rng.below(size) {
    state.queue.push(any_upgrade(edit rng, goods, state.speeds.size))
  }

  Game { rules, state }
}

// Returns the same game with some goods held back. A reserve may be above its store's limit.
fn holding_back(take game: Game, seed: Int) -> Game {
  var rng = random.new(~seed)
  for edit store in game.state.stores {
    store.reserve = pick(edit rng, [0, 0, 0, 1, 1, 2, 5, 25, store.stock.items, max_items])
  }

  for edit upgrade in game.state.queue { upgrade.save_up = rng.below(3) > 0 }

  game
}

// Returns the same game with some rented room. Some begins just as the last ends, and some already
// has goods in it.
fn renting_room(take game: Game, seed: Int) -> Game {
  var rng = random.new(seed *% 31 +% 17), until = 0
  for _ in 0..1 + rng.below(game.state.stores.size + 1) {
    store = rng.below(game.state.stores.size)
    items = pick(edit rng, [0, 1, 1, 2, 5, 25, max_items])
    from = pick(edit rng, [0, until, rng.below(60)])
    until = pick(edit rng, [5, 6, 21, 50, from - 2 + rng.below(40), from + rng.below(200)])
    game.rules.boosts.push(Boost { extra: :room(ExtraRoom { store, items }), from, until })
    if from <= game.state.tick < until and rng.below(2) == 0 {
      game.state.stores[store].stock.items += min(items, 25)
    }
  }

  rng.shuffle(edit game.rules.boosts)
  game
}

// Returns a game that holds nothing back and one that does, each without rented room and with it.
fn any_games(seed: Int, size: Int) -> List<Game> {
  game = any_game(seed, size)
  rented = renting_room(game, seed)
  [game, holding_back(game, seed), rented, holding_back(rented, seed)]
}

fn any_upgrade(edit rng: random.Rng, goods: Int, workshops: Int) -> Upgrade {
  ticks = 1 + rng.below(12)
  Upgrade {
    costs: some_portions(edit rng, 0, goods)
      .map(portion => Cost { store: portion.store, items: portion.count - 1 }),
    ticks,
    effect: if rng.below(2) == 0 {
      :speed(NewSpeed { workshop: rng.below(workshops), speed: any_speed(edit rng) })
    } else {
      :limit(NewLimit { store: rng.below(goods), limit: rng.below(80) })
    },
    progress: if rng.below(6) == 0 { rng.below(ticks) } else { 0 },
  }
}

const item: i128 = parts_per_item

data Good {
  limit: i128,
  stock: i128,
  crumbs: i128,
  reserve: i128,
  made: i128 = 0,
  used: i128 = 0,
  spent: i128 = 0,
  wasted: i128 = 0,
  ticks_below_floor: Int = 0,
}

data Model {
  tick: Int,
  goods: List<Good>,
  speeds: List<Speed>,
  queue: List<Upgrade>,
  starts: List<Int>,
}

fn parts(amount: Amount) -> i128 { amount.items * item + amount.parts }

// Returns the items that these parts count as.
fn shown(stock: i128) -> i128 {
  next = stock / item + 1
  if (next * item - stock) * 100_000 < item { next } else { next - 1 }
}

fn model_of(state: State) -> Model {
  goods = state.stores.map(store => Good {
    limit: store.limit * item,
    stock: parts(store.stock),
    crumbs: store.crumbs,
    reserve: store.reserve * item,
  })

  Model { tick: state.tick, goods, speeds: state.speeds, queue: state.queue, starts: [] }
}

fn model_after(outcome: Outcome) -> Model {
  var model = Model { ..model_of(outcome.state), starts: outcome.account.starts }
  for at, totals in outcome.account.totals {
    edit good = model.goods[at]
    (good.made, good.used) = (parts(totals.made), parts(totals.used))
    (good.spent, good.wasted) = (parts(totals.spent), parts(totals.wasted))
    good.ticks_below_floor = totals.ticks_below_floor
  }

  model
}

// Gives a workshop its turn, after giving theirs to any of its suppliers that haven't had one.
fn add_turn(recipes: [Recipe], workshop: Int, edit turns: List<Int>) {
  if turns.has(workshop) { return }
  inputs = recipes[workshop].inputs.map(input => input.store)
  for maker, recipe in recipes {
    if recipe.outputs.any(output => inputs.has(output.store)) {
      add_turn(recipes, maker, edit turns)
    }
  }

  turns.push(workshop)
}

fn turns_of(recipes: [Recipe]) -> List<Int> {
  var turns = List<Int>()
  for workshop in 0..recipes.size { add_turn(recipes, workshop, edit turns) }

  turns
}

fn Model.play(edit self, rules: Rules, turns: [Int]) {
  var is_building = false
  if @queue.first() is some(next) {
    is_building = next.progress > 0
    if not is_building and next.costs.all(cost => shown(@goods[cost.store].stock) >= cost.items) {
      is_building = true
      @starts.push(@tick)
      for cost in next.costs {
        edit good = @goods[cost.store]
        paid = if good.stock < cost.items * item { good.stock } else { cost.items * item }
        good.stock -= paid
        good.spent += paid
      }
    }
  }

  floors = List.filled_by(@goods.size, store => @floor(rules, store))
  made_before = @goods.map(good => good.made)
  for workshop in turns { @run(rules, workshop, floors) }
  for at in 0..@goods.size {
    limit = @limit(rules, at)
    tidy(edit @goods[at], limit, floors[at], @goods[at].made > made_before[at])
  }

  @tick += 1
  if is_building { @build() }
  for at in 0..@goods.size {
    limit = @limit(rules, at)
    edit good = @goods[at]
    if good.stock + good.crumbs > limit {
      good.wasted += good.stock + good.crumbs - limit
      (good.stock, good.crumbs) = (limit, 0)
    }
  }
}

fn Model.build(edit self) {
  if @queue[0].progress + 1 < @queue[0].ticks {
    @queue[0].progress += 1
    return
  }

  match @queue.remove(0).effect {
    :speed(new) => @speeds[new.workshop] = new.speed
    :limit(new) => @goods[new.store].limit = max(@goods[new.store].limit, new.limit * item)
  }
}

fn Model.limit(self, rules: Rules, store: Int) -> i128 {
  var limit = @goods[store].limit
  for boost in rules.boosts {
    :room(extra) = boost.extra else continue
    if extra.store == store and boost.from <= @tick < boost.until { limit += extra.items * item }
  }

  min(limit, 1_000_000_000_000_000_000 * item)
}

fn Model.floor(self, rules: Rules, store: Int) -> i128 {
  var share: i128 = 0
  for at, upgrade in @queue {
    if upgrade.progress > 0 or (at == 0 and @starts.has(@tick)) { continue }
    for cost in upgrade.costs {
      if upgrade.save_up and cost.store == store { share = cost.items * item }
    }

    break
  }

  min(max(@goods[store].reserve, share), @limit(rules, store))
}

fn Model.run(edit self, rules: Rules, workshop: Int, floors: [i128]) {
  var percent = 100
  for boost in rules.boosts {
    :speed(extra) = boost.extra else continue
    if extra.workshop == workshop and boost.from <= @tick < boost.until { percent += extra.percent }
  }

  Speed { batches, ticks } = @speeds[workshop]
  Recipe { inputs, outputs } = rules.recipes[workshop]
  var done = (item * batches * percent + ticks * 100 - 1) / (ticks * 100)
  for input in inputs {
    (stock, floor) = (@goods[input.store].stock, floors[input.store])
    done = if stock < floor { 0 } else { min(done, (stock - floor) / input.count) }
  }

  for input in inputs {
    @goods[input.store].stock -= done * input.count
    @goods[input.store].used += done * input.count
  }

  for output in outputs {
    @goods[output.store].stock += done * output.count
    @goods[output.store].made += done * output.count
  }
}

fn tidy(edit good: Good, limit: i128, floor: i128, was_supplied: Bool) {
  is_bare = was_supplied and floor <= good.stock < floor + 1_000_000
  good.stock += good.crumbs
  good.crumbs = 0
  if good.stock > limit {
    good.wasted += good.stock - limit
    good.stock = limit
  }

  if is_bare and good.stock < floor + item {
    (good.stock, good.crumbs) = (floor, good.stock - floor)
  }

  if good.stock < floor { good.ticks_below_floor += 1 }
}

test "an advance gives the state and the account of playing every tick" (seed: Int) {
  for variation in 0..10 {
    for Game { rules, state } in any_games(seed +% variation *% 7919, 6) {
      turns = turns_of(rules.recipes)
      var model = model_of(state)
      for until in [5, 6, 21, 50, 160] {
        while model.tick < until { model.play(rules, turns) }
        expect model_after(advance(rules, state, until)) == model
      }
    }
  }
}

test "one long advance gives the state of many short ones" (seed: Int, spans: List<u8>) {
  for Game { rules, state } in any_games(seed, 6) {
    var stepped = copy state
    for span in spans { stepped = advance(rules, stepped, stepped.tick + span).state }
    expect advance(rules, state, stepped.tick).state == stepped
  }
}

test "three weeks take a few jumps for each store, boost and upgrade" (seed: Int) {
  for variation in 0..10 {
    for Game { rules, state } in any_games(seed +% variation *% 7919, 12) {
      things = state.stores.size + rules.boosts.size + state.queue.size
      expect advance(rules, state, 21 * 86_400).account.jumps <= 10 * things
    }
  }
}
