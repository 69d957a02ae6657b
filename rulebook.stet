// What playing every tick means. The library is proved against these definitions, which are never
// run, and whose numbers are exact. They mustn't call any of the library's code.
//
// A good is wasted in one of two ways. It *overflows* a full store during a tick, or it's *trimmed*
// from a store when a rent ends. A *turn* is always a workshop's, and a *turning point* is a moment
// when a jump may have to stop.

import ./amounts { parts_per_item }
import ./stores { crumb_size }
import ./boosts { Boost }
import ./upgrades { Cost, Effect, Upgrade }
import ./workshops { Portion, Recipe, Speed }
import ./world { Rules }

// Says whether these parts make more than 10^18 whole items.
pub spec fn is_too_large(parts: Int) -> Bool { parts / parts_per_item > 1_000_000_000_000_000_000 }

// No limit is higher than these parts.
pub spec fn highest_limit() -> Int { 1_000_000_000_000_000_000 * parts_per_item }

// A store, all in parts of an item. Its limit in a tick is its own and any extra room.
pub spec data Good { own_limit: Int, stock: Int, crumbs: Int, reserve: Int }

pub spec fn Good.is_in_bounds(self, limit: Int) -> Bool {
  @stock >= 0 and 0 <= @crumbs < parts_per_item and @stock + @crumbs <= limit
}

// Returns what doesn't fit in a store at the end of a tick.
pub spec fn Good.overflow(self, limit: Int, made: Int, used: Int) -> Int {
  max(@stock + @crumbs + made - used - limit, 0)
}

// Returns a store at the end of a tick.
pub spec fn Good.tidied(self, limit: Int, floor: Int, made: Int, used: Int) -> Good {
  left = @stock + made - used
  held = left + @crumbs - @overflow(limit, made, used)
  if made > 0 and 0 <= left - floor < crumb_size and held - floor < parts_per_item {
    Good { ..self, stock: floor, crumbs: held - floor }
  } else {
    Good { ..self, stock: held, crumbs: 0 }
  }
}

// Returns what a store holds above a limit that has fallen, and so has to lose.
pub spec fn Good.to_trim(self, limit: Int) -> Int { max(@stock + @crumbs - limit, 0) }

// Returns the store without that.
pub spec fn Good.trimmed(self, limit: Int) -> Good {
  if @to_trim(limit) > 0 { Good { ..self, stock: limit, crumbs: 0 } } else { self }
}

pub spec fn stock_of(goods: [Good], store: Int) -> Int {
  if 0 <= store < goods.size { goods[store].stock } else { 0 }
}

pub spec fn count_of(portions: [Portion], store: Int) -> Int {
  claim result >= 0

  portions.sum(portion => if portion.store == store { Int(portion.count) } else { 0 })
}

// Says whether one of these portions is of the store's good.
pub spec fn lists(portions: [Portion], store: Int) -> Bool {
  any portion in portions { portion.store == store }
}

// Says whether one workshop makes something that another uses.
pub spec fn supplies(recipes: [Recipe], maker: Int, user: Int) -> Bool {
  0 <= maker < recipes.size
    and 0 <= user < recipes.size
    and any input in recipes[user].inputs { lists(recipes[maker].outputs, input.store) }
}

// Workshops, of which each is supplied by the next.
pub spec data Chain { links: List<Int> }

pub spec fn Chain.leads(self, recipes: [Recipe], user: Int, maker: Int) -> Bool {
  @links.size >= 2
    and @links[0] == user
    and @links[@links.size - 1] == maker
    and every at in 1..@links.size { supplies(recipes, @links[at], @links[at - 1]) }
}

// Says whether one workshop supplies another, directly or through others. One that depends on
// itself is part of a loop.
pub spec fn depends_on(recipes: [Recipe], user: Int, maker: Int) -> Bool {
  any chain: Chain { chain.leads(recipes, user, maker) }
}

pub spec fn has_loop(recipes: [Recipe]) -> Bool {
  any workshop in 0..recipes.size { depends_on(recipes, workshop, workshop) }
}

// Returns the earliest listed of a workshop's suppliers that hasn't had its turn.
pub spec fn awaited_by(recipes: [Recipe], done: [Size], user: Int) -> Int? {
  range_list(0, recipes.size)
    .find_where(maker => supplies(recipes, maker, user) and not done.has(maker))
}

// Returns who gets the turn that's offered to a workshop. It passes the turn to the supplier that
// it's waiting for, which may pass it on again. Only a loop could use up the `passes`.
pub spec fn taker(recipes: [Recipe], done: [Size], workshop: Int, passes: Int) -> Int {
  decreases passes

  if passes <= 0 { return workshop }
  supplier = awaited_by(recipes, done, workshop) else return workshop
  taker(recipes, done, supplier, passes - 1)
}

// Returns who takes each of a tick's first turns. Each is offered to the earliest listed workshop
// that hasn't had one.
pub spec fn first_turns(recipes: [Recipe], count: Int) -> [Size] {
  if count <= 0 { return [] }
  done = first_turns(recipes, count - 1)
  offered = range_list(0, recipes.size).find_where(workshop => not done.has(workshop)) else 0
  done + [Size.of(taker(recipes, done, offered, recipes.size)) else 0]
}

// Returns the order of a tick's turns. It only means something if there's no loop.
pub spec fn turn_order(recipes: [Recipe]) -> [Size] { first_turns(recipes, recipes.size) }

// So many parts of a batch of a recipe, which a workshop could do or has done.
pub spec data Job { recipe: Recipe, parts: Int }

// Returns what the workshops would do at their paces, in the order of their turns.
pub spec fn jobs_of(recipes: [Recipe], order: [Size], paces: [Int]) -> [Job] {
  order.map(workshop => if workshop < recipes.size and workshop < paces.size {
    Job { recipe: recipes[workshop], parts: paces[workshop] }
  } else {
    Job { recipe: Recipe { inputs: [], outputs: [] }, parts: 0 }
  })
}

pub spec fn made_by(jobs: [Job], store: Int) -> Int {
  job = jobs.last() else return 0
  made_by(jobs[..jobs.size - 1], store) + job.parts * count_of(job.recipe.outputs, store)
}

pub spec fn used_by(jobs: [Job], store: Int) -> Int {
  job = jobs.last() else return 0
  used_by(jobs[..jobs.size - 1], store) + job.parts * count_of(job.recipe.inputs, store)
}

// Returns how far each store's stock is above its floor. It's negative for one that's below.
pub spec fn spares_of(goods: [Good], floors: [Int]) -> [Int] {
  require floors.size == goods.size

  range_list(0, goods.size).map(store => goods[store].stock - floors[store])
}

// Returns what's above a store's floor partway through a tick, once these jobs are done.
pub spec fn on_hand(spares: [Int], done: [Job], store: Int) -> Int {
  if not 0 <= store < spares.size { return 0 }
  max(spares[store] + made_by(done, store) - used_by(done, store), 0)
}

// Returns the least of `parts` and what each input allows.
pub spec fn allowed(inputs: [Portion], parts: Int, spares: [Int], done: [Job]) -> Int {
  input = inputs.last() else return parts
  others = allowed(inputs[..inputs.size - 1], parts, spares, done)
  min(others, on_hand(spares, done, input.store) / input.count)
}

// Returns how much of each job gets done, when they're taken in turn.
pub spec fn carried_out(jobs: [Job], spares: [Int]) -> [Job] {
  claim result.size == jobs.size

  job = jobs.last() else return []
  done = carried_out(jobs[..jobs.size - 1], spares)
  done + [Job { recipe: job.recipe, parts: allowed(job.recipe.inputs, job.parts, spares, done) }]
}

pub spec fn extra_percent(boosts: [Boost], workshop: Int, tick: Int) -> Int {
  claim result >= 0

  boost = boosts.last() else return 0
  others = extra_percent(boosts[..boosts.size - 1], workshop, tick)
  :speed(extra) = boost.extra else return others
  applies = extra.workshop == workshop and boost.from <= tick < boost.until
  others + if applies { Int(extra.percent) } else { 0 }
}

// Returns the parts of a batch that a workshop can do in a tick, rounded up.
pub spec fn pace_of(speed: Speed, percent: Int) -> Int {
  (speed.batches * parts_per_item * percent + speed.ticks * 100 - 1) / (speed.ticks * 100)
}

pub spec fn paces_of(speeds: [Speed], boosts: [Boost], tick: Int) -> [Int] {
  range_list(0, speeds.size)
    .map(workshop => pace_of(speeds[workshop], 100 + extra_percent(boosts, workshop, tick)))
}

// Returns the parts that boosts add to a store's limit in a tick.
pub spec fn extra_room(boosts: [Boost], store: Int, tick: Int) -> Int {
  claim result >= 0

  boost = boosts.last() else return 0
  others = extra_room(boosts[..boosts.size - 1], store, tick)
  :room(extra) = boost.extra else return others
  applies = extra.store == store and boost.from <= tick < boost.until
  others + if applies { extra.items * parts_per_item } else { 0 }
}

pub spec fn limits_of(goods: [Good], boosts: [Boost], tick: Int) -> [Int] {
  range_list(0, goods.size)
    .map(store => min(goods[store].own_limit + extra_room(boosts, store, tick), highest_limit()))
}

pub spec fn cost_of(costs: [Cost], store: Int) -> Int {
  claim result >= 0

  costs.sum(cost => if cost.store == store { cost.items * parts_per_item } else { 0 })
}

// Says whether a store's stock covers a cost. It may be short by less than a hundred-thousandth of
// an item.
pub spec fn is_covered(cost: Cost, goods: [Good]) -> Bool {
  cost.items * parts_per_item - stock_of(goods, cost.store) < 62_270_208
}

pub spec fn is_affordable(costs: [Cost], goods: [Good]) -> Bool {
  every cost in costs { is_covered(cost, goods) }
}

// Returns what a store pays: its share of the costs, or all of its stock if that's less.
pub spec fn payment(costs: [Cost], goods: [Good], store: Int) -> Int {
  min(cost_of(costs, store), stock_of(goods, store))
}

pub spec fn after_paying(costs: [Cost], goods: [Good]) -> [Good] {
  range_list(0, goods.size)
    .map(store => Good { ..goods[store], stock: goods[store].stock - payment(costs, goods, store) })
}

pub spec fn with_limits(goods: [Good], effect: Effect) -> [Good] {
  :limit(new) = effect else return goods
  if new.store >= goods.size { return goods }
  good = goods[new.store]
  goods.with_item_at(new.store, Good {
    ..good,
    own_limit: max(good.own_limit, new.limit * parts_per_item),
  })
}

pub spec fn with_speeds(speeds: [Speed], effect: Effect) -> [Speed] {
  :speed(new) = effect else return speeds
  if new.workshop >= speeds.size { speeds } else { speeds.with_item_at(new.workshop, new.speed) }
}

pub spec data Game { tick: Int, goods: List<Good>, speeds: List<Speed>, queue: List<Upgrade> }

// Says whether an upgrade starts in this tick.
pub spec fn Game.starts(self) -> Bool {
  @queue.size > 0 and @queue[0].progress == 0 and is_affordable(@queue[0].costs, @goods)
}

pub spec fn Game.is_building(self) -> Bool {
  @starts() or (@queue.size > 0 and @queue[0].progress > 0)
}

// Returns what a store pays for an upgrade in this tick.
pub spec fn Game.spent(self, store: Int) -> Int {
  if @starts() { payment(@queue[0].costs, @goods, store) } else { 0 }
}

// Returns the stores once any upgrade that starts in this tick is paid for.
pub spec fn Game.paid(self) -> [Good] {
  claim result.size == @goods.size

  if @starts() { after_paying(@queue[0].costs, @goods) } else { @goods }
}

// Returns the costs of the first of these upgrades that's unpaid, if it's marked.
pub spec fn saved_for(queue: [Upgrade]) -> [Cost] {
  at = queue.find_where(upgrade => upgrade.progress == 0) else return []
  if queue[at].save_up { queue[at].costs } else { [] }
}

// Returns each store's floor while these costs are being saved for.
pub spec fn floors_for(costs: [Cost], goods: [Good], limits: [Int]) -> [Int] {
  require limits.size == goods.size

  range_list(0, goods.size)
    .map(store => min(max(goods[store].reserve, cost_of(costs, store)), limits[store]))
}

// Returns what each store can hold in this tick.
pub spec fn Game.limits(self, rules: Rules) -> [Int] {
  claim result.size == @goods.size

  limits_of(@goods, rules.boosts, @tick)
}

// Returns what each store holds back from the workshops in this tick. An upgrade that starts in it
// has been paid for, though it has no progress yet.
pub spec fn Game.floors(self, rules: Rules) -> [Int] {
  claim result.size == @goods.size

  floors_for(saved_for(if @is_building() { @queue[1..] } else { @queue }), @paid(), @limits(rules))
}

pub spec fn Game.spares(self, rules: Rules) -> [Int] { spares_of(@paid(), @floors(rules)) }

// Returns the work that's done in this tick.
pub spec fn Game.work(self, rules: Rules, order: [Size]) -> [Job] {
  carried_out(jobs_of(rules.recipes, order, paces_of(@speeds, rules.boosts, @tick)), @spares(rules))
}

// Returns the game after one more tick of building.
pub spec fn Game.built(self) -> Game {
  upgrade = @queue.first() else return self
  if upgrade.progress + 1 < upgrade.ticks {
    return Game {
      ..self,
      queue: @queue.with_item_at(0, Upgrade { ..upgrade, progress: upgrade.progress + 1 }),
    }
  }

  Game {
    tick: @tick,
    goods: with_limits(@goods, upgrade.effect),
    speeds: with_speeds(@speeds, upgrade.effect),
    queue: @queue[1..],
  }
}

pub spec fn all_tidied(goods: [Good], limits: [Int], floors: [Int], done: [Job]) -> [Good] {
  require limits.size == goods.size, floors.size == goods.size

  range_list(0, goods.size).map(
    store => goods[store].tidied(
      limits[store],
      floors[store],
      made_by(done, store),
      used_by(done, store),
    )
  )
}

// Plays one tick, apart from losing any room that ends with it.
pub spec fn Game.worked(self, rules: Rules, order: [Size]) -> Game {
  claim result.tick == @tick + 1, result.goods.size == @goods.size

  goods = all_tidied(@paid(), @limits(rules), @floors(rules), @work(rules, order))
  tidied = Game { ..self, tick: @tick + 1, goods }
  if @is_building() { tidied.built() } else { tidied }
}

pub spec fn all_trimmed(goods: [Good], limits: [Int]) -> [Good] {
  require limits.size == goods.size

  range_list(0, goods.size).map(store => goods[store].trimmed(limits[store]))
}

// Returns the game without whatever is above its limits.
pub spec fn Game.trimmed(self, rules: Rules) -> Game {
  Game { ..self, goods: all_trimmed(@goods, @limits(rules)) }
}

// Returns how much of one good that is.
pub spec fn Game.to_trim(self, rules: Rules, store: Int) -> Int {
  require 0 <= store < @goods.size

  @goods[store].to_trim(@limits(rules)[store])
}

// Plays one tick.
pub spec fn Game.next(self, rules: Rules, order: [Size]) -> Game {
  claim result.tick == @tick + 1, result.goods.size == @goods.size

  @worked(rules, order).trimmed(rules)
}

// Plays each of some ticks.
pub spec fn Game.played(self, rules: Rules, order: [Size], ticks: Int) -> Game {
  claim result.tick == @tick + max(ticks, 0), result.goods.size == @goods.size

  if ticks <= 0 { self } else { @played(rules, order, ticks - 1).next(rules, order) }
}

// The account of one store, in parts, and how many ticks left it below its floor.
pub spec data Sums {
  made: Int = 0,
  used: Int = 0,
  spent: Int = 0,
  wasted: Int = 0,
  ticks_below_floor: Int = 0,
}

pub spec fn Sums.plus(self, other: Sums) -> Sums {
  Sums {
    made: @made + other.made,
    used: @used + other.used,
    spent: @spent + other.spent,
    wasted: @wasted + other.wasted,
    ticks_below_floor: @ticks_below_floor + other.ticks_below_floor,
  }
}

// Returns a store's account of this tick.
pub spec fn Game.sums(self, rules: Rules, order: [Size], store: Int) -> Sums {
  require 0 <= store < @goods.size

  (made, used) = (made_by(@work(rules, order), store), used_by(@work(rules, order), store))
  (good, limit, floor) = (@paid()[store], @limits(rules)[store], @floors(rules)[store])
  wasted = good.overflow(limit, made, used) + @worked(rules, order).to_trim(rules, store)
  ticks_below_floor = if good.tidied(limit, floor, made, used).stock < floor { 1 } else { 0 }
  Sums { made, used, spent: @spent(store), wasted, ticks_below_floor }
}

pub spec fn Game.sums_over(self, rules: Rules, order: [Size], ticks: Int, store: Int) -> Sums {
  require 0 <= store < @goods.size

  if ticks <= 0 { return Sums {} }
  last = @played(rules, order, ticks - 1)
  @sums_over(rules, order, ticks - 1, store).plus(last.sums(rules, order, store))
}

// Returns those of the next ticks in which an upgrade starts.
pub spec fn Game.starts_over(self, rules: Rules, order: [Size], ticks: Int) -> [Int] {
  if ticks <= 0 { return [] }
  last = @played(rules, order, ticks - 1)
  @starts_over(rules, order, ticks - 1) + if last.starts() { [last.tick] } else { [] }
}

// Says whether some workshop's speed, with its boosts, is more than 10^18 batches in this tick.
pub spec fn Game.is_too_fast(self, rules: Rules) -> Bool {
  any pace in paces_of(@speeds, rules.boosts, @tick) { is_too_large(pace) }
}

pub spec fn Game.is_too_fast_over(self, rules: Rules, order: [Size], ticks: Int) -> Bool {
  if ticks <= 0 { return false }
  @is_too_fast_over(rules, order, ticks - 1) or @played(rules, order, ticks - 1).is_too_fast(rules)
}

pub spec fn Sums.are_too_large(self) -> Bool {
  is_too_large(@made) or is_too_large(@used) or is_too_large(@spent) or is_too_large(@wasted)
}

// Says whether playing these ticks would take a speed, or a total in their account, past 10^18.
pub spec fn Game.outgrows(self, rules: Rules, order: [Size], ticks: Int) -> Bool {
  @is_too_fast_over(rules, order, ticks)
    or any store in 0..@goods.size { @sums_over(rules, order, ticks, store).are_too_large() }
}

// What one tick's work does to a store, in parts. What's missing from these was wasted.
pub spec data Change { made: Int, used: Int, stock: Int, crumbs: Int }

pub spec fn Good.change(self, limit: Int, floor: Int, made: Int, used: Int) -> Change {
  after = @tidied(limit, floor, made, used)
  Change { made, used, stock: after.stock - @stock, crumbs: after.crumbs - @crumbs }
}

pub spec fn Game.change(self, rules: Rules, order: [Size], store: Int) -> Change {
  require 0 <= store < @goods.size

  done = @work(rules, order)
  (limit, floor) = (@limits(rules)[store], @floors(rules)[store])
  @paid()[store].change(limit, floor, made_by(done, store), used_by(done, store))
}

// Says whether a tick that changes a store like this brings it up to its floor, or makes it run out
// of what's above the floor, or stop being out.
pub spec fn Good.passes_a_level(self, floor: Int, change: Change) -> Bool {
  (before, after) = (@stock - floor, @stock + change.stock - floor)
  before < 0 <= after or (before < crumb_size) != (after < crumb_size)
}

// Says whether the next tick changes a store differently from this one, as it does when the store
// fills or a workshop runs short, or whether the store passes a level in one of the two.
pub spec fn Game.store_reaches_a_turning_point(
  self,
  rules: Rules,
  order: [Size],
  store: Int,
) -> Bool {
  require 0 <= store < @goods.size

  (after, change) = (@next(rules, order), @change(rules, order, store))
  after.change(rules, order, store) != change
    or @paid()[store].passes_a_level(@floors(rules)[store], change)
    or after.paid()[store].passes_a_level(after.floors(rules)[store], change)
}

// Says whether some store has come to cover its share of these costs.
pub spec fn comes_in_reach(costs: [Cost], before: [Good], after: [Good]) -> Bool {
  any cost in costs { not is_covered(cost, before) and is_covered(cost, after) }
}

// Says whether the moment between this tick and the next is a turning point.
pub spec fn Game.reaches_a_turning_point(self, rules: Rules, order: [Size]) -> Bool {
  after = @next(rules, order)
  (any boost in rules.boosts { boost.from == after.tick or boost.until == after.tick })
    or after.queue.size < @queue.size
    or (@queue.size > 0
      and not @is_building()
      and comes_in_reach(@queue[0].costs, @goods, after.goods))
    or any store in 0..@goods.size { @store_reaches_a_turning_point(rules, order, store) }
}

// Returns how many of these ticks are followed by a turning point.
pub spec fn Game.turning_points(self, rules: Rules, order: [Size], ticks: Int) -> Int {
  claim result >= 0

  if ticks <= 0 { return 0 }
  last = @played(rules, order, ticks - 1)
  @turning_points(rules, order, ticks - 1)
    + if last.reaches_a_turning_point(rules, order) { 1 } else { 0 }
}
