// Why a jump is right: the ticks between two turning points are all alike.

import ./boosts { Boost }
import ./rulebook {
  Game, Good, Job, Sums, all_tidied, allowed, carried_out, extra_room, is_affordable, jobs_of,
  made_by, on_hand, paces_of, used_by, with_limits, with_speeds,
}
import ./stores { Flow, Trend, crumb_size }
import ./upgrades { Upgrade }
import ./workshops { Portion }
import ./world { Rules }

pub spec fn drifted(good: Good, trend: Trend, ticks: Int) -> Good {
  Good {
    ..good,
    stock: good.stock + trend.gain * ticks,
    crumbs: good.crumbs + trend.crumbs * ticks,
  }
}

pub spec fn all_drifted(goods: [Good], trends: [Trend], ticks: Int) -> [Good] {
  require trends.size == goods.size

  range_list(0, goods.size).map(store => drifted(goods[store], trends[store], ticks))
}

// Says whether workshops that needed `needed` of one stock would do the same with another. It has
// to be enough, and it can only be more if the first held nobody back.
pub spec fn is_as_good(stock: Int, other: Int, needed: Int) -> Bool {
  other >= needed and (other <= stock or stock - needed >= crumb_size)
}

// Says whether workshops are offered just the same by a store that begins a tick at either of these
// distances above its floor. They are if what's made wouldn't lift it over the floor from either.
pub spec fn offers_the_same(spare: Int, other: Int, made: Int) -> Bool {
  other == spare or max(spare, other) + made <= 0
}

// Says whether the tick that comes after `ticks` others of a trend follows it too.
pub spec fn follows(
  good: Good,
  limit: Int,
  floor: Int,
  flow: Flow,
  trend: Trend,
  ticks: Int,
) -> Bool {
  now = drifted(good, trend, ticks)
  (spare, other) = (good.stock - floor, now.stock - floor)
  (is_as_good(spare, other, flow.needed) or offers_the_same(spare, other, flow.made))
    and now.tidied(limit, floor, flow.made, flow.used) == drifted(good, trend, ticks + 1)
    and now.overflow(limit, flow.made, flow.used) == trend.wasted
    and (drifted(good, trend, ticks + 1).stock < floor) == trend.is_below_floor
}

// Returns the least stock with which these jobs could be done in turn.
pub spec fn needed_by(jobs: [Job], store: Int) -> Int {
  claim result >= 0

  if jobs.is_empty() { return 0 }
  before = jobs[..jobs.size - 1]
  max(needed_by(before, store), used_by(jobs, store) - made_by(before, store))
}

// A workshop does the same with other stocks, if they're as good for what it did with these.
proof fn same_share(
  inputs: [Portion],
  pace: Int,
  spares: [Int],
  others: [Int],
  done: [Job],
  parts: Int,
) {
  require 0 <= parts <= pace
  require every input in inputs {
    is_as_good(
      on_hand(spares, done, input.store),
      on_hand(others, done, input.store),
      parts * input.count,
    )
  }

  claim allowed(inputs, pace, others, done) >= parts
  claim if allowed(inputs, pace, spares, done) <= parts {
    allowed(inputs, pace, others, done) <= parts
  }

  if inputs.last() is some(input) {
    same_share(inputs[..inputs.size - 1], pace, spares, others, done, parts)
  }
}

// So do all the workshops in turn.
proof fn same_work(jobs: [Job], spares: [Int], others: [Int]) {
  spec done = carried_out(jobs, spares)

  require spares.size == others.size, every job in done { job.parts >= 0 }
  require every job in jobs {
    every input in job.recipe.inputs { input.store < spares.size }
  }

  require every store in 0..spares.size {
    is_as_good(spares[store], others[store], needed_by(done, store))
      or offers_the_same(spares[store], others[store], made_by(done, store))
  }

  claim carried_out(jobs, others) == done

  if jobs.last() is some(job) {
    earlier = jobs[..jobs.size - 1]
    before = carried_out(earlier, spares)
    inputs = job.recipe.inputs
    parts = allowed(inputs, job.parts, spares, before)
    same_work(earlier, spares, others)

    same_share(inputs, job.parts, spares, others, before, parts)
  }
}

// Says whether no boost begins or ends in these ticks, after the first.
pub spec fn have_same_boosts(boosts: [Boost], tick: Int, ticks: Int) -> Bool {
  every boost in boosts {
    not tick < boost.from < tick + ticks and not tick < boost.until < tick + ticks
  }
}

// Says whether no extra room begins or ends at this tick.
pub spec fn keeps_room_at(boosts: [Boost], tick: Int) -> Bool {
  every boost in boosts {
    boost.extra is :speed(_) or (boost.from != tick and boost.until != tick)
  }
}

// Returns the game after some more ticks of building, which are no more than the upgrade has left.
pub spec fn built_for(game: Game, ticks: Int) -> Game {
  require ticks >= 0

  upgrade = game.queue.first() else return game
  if upgrade.progress + ticks < upgrade.ticks {
    return Game {
      ..game,
      queue: game.queue.with_item_at(0, Upgrade { ..upgrade, progress: upgrade.progress + ticks }),
    }
  }

  Game {
    tick: game.tick,
    goods: with_limits(game.goods, upgrade.effect),
    speeds: with_speeds(game.speeds, upgrade.effect),
    queue: game.queue[1..],
  }
}

// A game, and how its next tick changes each store.
pub spec data Stretch {
  rules: Rules,
  order: List<Size>,
  game: Game,
  flows: List<Flow>,
  trends: List<Trend>,
} where flows.size == game.goods.size and trends.size == game.goods.size

// Says whether there's no turning point until these ticks have been played.
pub spec fn Stretch.lasts(self, ticks: Int) -> Bool {
  done = @game.work(@rules, @order)
  (every job in done { job.parts >= 0 })
    and (every recipe in @rules.recipes {
      every input in recipe.inputs { input.store < @game.goods.size }
    })
    and (every store, flow in @flows {
      flow.made == made_by(done, store)
        and flow.used == used_by(done, store)
        and flow.needed == needed_by(done, store)
    })
    and (every store, good in @game.paid() {
      every tick in 0..ticks {
        follows(
          good,
          @game.limits(@rules)[store],
          @game.floors(@rules)[store],
          @flows[store],
          @trends[store],
          tick,
        )
      }
    })
    and have_same_boosts(@rules.boosts, @game.tick, ticks)
    and queue_waits(@game.queue, @game.is_building(), @game.paid(), @trends, ticks)
}

// Says whether no upgrade starts or takes effect during these ticks, other than at their ends.
pub spec fn queue_waits(
  queue: [Upgrade],
  is_building: Bool,
  goods: [Good],
  trends: [Trend],
  ticks: Int,
) -> Bool {
  require trends.size == goods.size

  next = queue.first() else return true
  if is_building { return ticks <= next.ticks - next.progress }
  every tick in 0..ticks {
    not is_affordable(next.costs, all_drifted(goods, trends, tick))
  }
}

// Returns the game after this many ticks, before it loses any room that ends with them.
pub spec fn Stretch.worked(self, ticks: Int) -> Game {
  require ticks >= 1
  claim result.goods.size == @game.goods.size

  moved = Game {
    ..@game,
    tick: @game.tick + ticks,
    goods: all_drifted(@game.paid(), @trends, ticks),
  }

  if @game.is_building() { built_for(moved, ticks) } else { moved }
}

// Returns where a jump of this many ticks lands.
pub spec fn Stretch.landing(self, ticks: Int) -> Game {
  if ticks <= 0 { @game } else { @worked(ticks).trimmed(@rules) }
}

// Returns a store's account of such a jump.
pub spec fn Stretch.sums(self, ticks: Int, store: Int) -> Sums {
  require 0 <= store < @game.goods.size

  trimmed = if ticks > 0 { @worked(ticks).to_trim(@rules, store) } else { 0 }
  Sums {
    made: @flows[store].made * ticks,
    used: @flows[store].used * ticks,
    spent: if ticks > 0 { @game.spent(store) } else { 0 },
    wasted: @trends[store].wasted * ticks + trimmed,
    ticks_below_floor: if @trends[store].is_below_floor { ticks } else { 0 },
  }
}

// A store's extra room only changes when one of the boosts that give some begins or ends.
pub proof fn same_room(boosts: [Boost], from: Int, to: Int) {
  require from <= to
  require every boost in boosts {
    boost.extra is :speed(_) or not (from < boost.from <= to or from < boost.until <= to)
  }

  claim every store: Int {
    extra_room(boosts, store, to) == extra_room(boosts, store, from)
  }

  if boosts.size > 0 { same_room(boosts[..boosts.size - 1], from, to) }
}

// So nothing is lost after these ticks, unless that happens then or an upgrade changes a limit.
pub proof fn room_is_kept(stretch: Stretch, ticks: Int, tick: Int) {
  spec (game, rules) = (stretch.game, stretch.rules)
  spec now = stretch.worked(tick)

  require stretch.lasts(ticks), 1 <= tick <= ticks, now.queue.size == game.queue.size
  require keeps_room_at(rules.boosts, now.tick)

  claim now.limits(rules) == game.limits(rules), stretch.landing(tick) == now
  claim every store in 0..game.goods.size { now.to_trim(rules, store) == 0 }

  // The limits are still those that the last of the ticks left each store within.
  same_room(rules.boosts, game.tick, now.tick)
}

// A tick inside a stretch starts no other upgrade, and does the same work as the first.
pub proof fn tick_is_alike(stretch: Stretch, ticks: Int, tick: Int) {
  spec game = stretch.game
  spec now = stretch.landing(tick)

  require stretch.lasts(ticks), 0 <= tick < ticks

  claim now.starts() == (tick == 0 and game.starts()), now.is_building() == game.is_building()
  claim now.paid() == all_drifted(game.paid(), stretch.trends, tick)
  claim now.tick == game.tick + tick, now.speeds == game.speeds
  claim now.limits(stretch.rules) == game.limits(stretch.rules)
  claim now.floors(stretch.rules) == game.floors(stretch.rules)
  claim now.is_too_fast(stretch.rules) == game.is_too_fast(stretch.rules)
  claim now.work(stretch.rules, stretch.order) == game.work(stretch.rules, stretch.order)

  boosts = stretch.rules.boosts
  if tick > 0 { room_is_kept(stretch, ticks, tick) }
  prove now.starts() == (tick == 0 and game.starts())

  prove paces_of(now.speeds, boosts, now.tick) == paces_of(game.speeds, boosts, game.tick)
  same_work(
    jobs_of(stretch.rules.recipes, stretch.order, paces_of(game.speeds, boosts, game.tick)),
    game.spares(stretch.rules),
    now.spares(stretch.rules),
  )
}

// So playing it lands where a jump that's one tick longer does.
proof fn tick_extends(stretch: Stretch, ticks: Int, tick: Int) {
  spec now = stretch.landing(tick)

  require stretch.lasts(ticks), 0 <= tick < ticks

  claim now.next(stretch.rules, stretch.order) == stretch.landing(tick + 1)
  claim now.goods.size == stretch.game.goods.size
  claim every store in 0..now.goods.size {
    stretch.sums(tick, store).plus(now.sums(stretch.rules, stretch.order, store))
      == stretch.sums(tick + 1, store)
  }

  tick_is_alike(stretch, ticks, tick)
  if tick > 0 { room_is_kept(stretch, ticks, tick) }
  paid = stretch.game.paid()

  prove all_tidied(
    now.paid(),
    now.limits(stretch.rules),
    now.floors(stretch.rules),
    now.work(stretch.rules, stretch.order),
  ) == all_drifted(paid, stretch.trends, tick + 1)
  prove now.worked(stretch.rules, stretch.order) == stretch.worked(tick + 1)
}

// A jump gives the game and the account of playing each of its ticks.
pub proof fn jump_is_exact(stretch: Stretch, ticks: Int, tick: Int) {
  spec game = stretch.game

  require stretch.lasts(ticks), 0 <= tick <= ticks

  claim game.played(stretch.rules, stretch.order, tick) == stretch.landing(tick)
  claim every store in 0..game.goods.size {
    game.sums_over(stretch.rules, stretch.order, tick, store) == stretch.sums(tick, store)
  }

  claim game.starts_over(stretch.rules, stretch.order, tick)
    == if tick > 0 and game.starts() { [game.tick] } else { [] }

  claim game.is_too_fast_over(stretch.rules, stretch.order, tick)
    == (tick > 0 and game.is_too_fast(stretch.rules))

  decreases tick

  if tick > 0 {
    jump_is_exact(stretch, ticks, tick - 1)
    tick_is_alike(stretch, ticks, tick - 1)
    tick_extends(stretch, ticks, tick - 1)
  }
}

// Playing some ticks and then some more is the same as playing them all.
pub proof fn ticks_add_up(game: Game, rules: Rules, order: [Size], first: Int, more: Int) {
  spec later = game.played(rules, order, first)

  require first >= 0, more >= 0

  claim game.played(rules, order, first + more) == later.played(rules, order, more)
  claim every store in 0..game.goods.size {
    game.sums_over(rules, order, first + more, store)
      == game.sums_over(rules, order, first, store).plus(later.sums_over(rules, order, more, store))
  }

  claim game.starts_over(rules, order, first + more)
    == game.starts_over(rules, order, first) + later.starts_over(rules, order, more)

  claim game.is_too_fast_over(rules, order, first + more)
    == (game.is_too_fast_over(rules, order, first) or later.is_too_fast_over(rules, order, more))

  decreases more

  if more > 0 { ticks_add_up(game, rules, order, first, more - 1) }
}
