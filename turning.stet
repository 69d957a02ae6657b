// Why a jump is long: where it stops short of the end, the rulebook has a turning point.

import ./order { gives_one_turn_each, puts_suppliers_first }
import ./rulebook {
  Game, Good, Job, carried_out, comes_in_reach, jobs_of, lists, made_by, paces_of, supplies,
  used_by,
}
import ./sound { is_sound, tick_is_sound, ticks_are_sound }
import ./steady {
  Stretch, all_drifted, drifted, jump_is_exact, needed_by, room_is_kept, tick_is_alike,
  ticks_add_up,
}
import ./stores { Flow, Trend }
import ./upgrades { Upgrade }
import ./workshops { Recipe }
import ./world { Rules }

spec fn makes_before_using(jobs: [Job], store: Int) -> Bool {
  every turn, user in jobs {
    user.parts >= 0 and every later in turn..jobs.size {
      not (lists(user.recipe.inputs, store) and lists(jobs[later].recipe.outputs, store))
    }
  }
}

// If all of a good is made before any is used, the only stock that's needed is the shortfall.
proof fn need_is_the_shortfall(jobs: [Job], store: Int) {
  require makes_before_using(jobs, store)
  claim needed_by(jobs, store) == max(used_by(jobs, store) - made_by(jobs, store), 0)
  claim made_by(jobs, store) >= 0
  claim used_by(jobs, store) == 0 or any job in jobs { lists(job.recipe.inputs, store) }

  if jobs.last() is some(job) { need_is_the_shortfall(jobs[..jobs.size - 1], store) }
}

proof fn work_keeps_its_recipes(jobs: [Job], spares: [Int]) {
  claim every turn, job in carried_out(jobs, spares) { job.recipe == jobs[turn].recipe }

  if jobs.size > 0 { work_keeps_its_recipes(jobs[..jobs.size - 1], spares) }
}

proof fn single_turn_is_not_earlier(order: [Size], turn: Int, later: Int) {
  require 0 <= turn <= later < order.size, order.count_of(order[later]) == 1
  claim not order[..turn].has(order[later])
}

// A supplier has only one turn, so it can't have another after its user's.
proof fn no_supplier_goes_later(recipes: [Recipe], order: [Size]) {
  require puts_suppliers_first(order, recipes), gives_one_turn_each(order, recipes)
  claim every turn, user in order {
    every later in turn..order.size { not supplies(recipes, order[later], user) }
  }

  prove every turn in 0..order.size {
    every later in turn..order.size { not order[..turn].has(order[later]) }
  } by {
    single_turn_is_not_earlier(order, turn, later)
  }
}

// So in every store, a tick only needs the shortfall.
pub proof fn needs_are_shortfalls(game: Game, rules: Rules, order: [Size]) {
  spec done = game.work(rules, order)

  require puts_suppliers_first(order, rules.recipes), gives_one_turn_each(order, rules.recipes)
  require game.speeds.size == rules.recipes.size, every job in done { job.parts >= 0 }

  claim every store in 0..game.goods.size {
    needed_by(done, store) == max(used_by(done, store) - made_by(done, store), 0)
  }

  no_supplier_goes_later(rules.recipes, order)
  work_keeps_its_recipes(
    jobs_of(rules.recipes, order, paces_of(game.speeds, rules.boosts, game.tick)),
    game.spares(rules),
  )
  prove every store in 0..game.goods.size {
    needed_by(done, store) == max(used_by(done, store) - made_by(done, store), 0)
  } by {
    need_is_the_shortfall(done, store)
  }
}

// Says whether a store couldn't have another tick of a trend after these, or passes a level.
pub spec fn trend_ends(
  good: Good,
  limit: Int,
  floor: Int,
  flow: Flow,
  trend: Trend,
  ticks: Int,
) -> Bool {
  (last, now) = (drifted(good, trend, ticks - 1), drifted(good, trend, ticks))
  change = last.change(limit, floor, flow.made, flow.used)
  max(now.stock - floor + flow.made, 0) < flow.used
    or now.change(limit, floor, flow.made, flow.used) != change
    or last.passes_a_level(floor, change)
    or now.passes_a_level(floor, change)
}

// Says whether the first upgrade is finished by these ticks, or a cost comes in reach in the last.
pub spec fn queue_moves(
  queue: [Upgrade],
  is_building: Bool,
  goods: [Good],
  trends: [Trend],
  ticks: Int,
) -> Bool {
  require trends.size == goods.size

  next = queue.first() else return false
  if is_building { return ticks == next.ticks - next.progress }
  comes_in_reach(
    next.costs,
    all_drifted(goods, trends, ticks - 1),
    all_drifted(goods, trends, ticks),
  )
}

// Says whether the library has a reason to stop after these ticks.
pub spec fn ends(stretch: Stretch, ticks: Int) -> Bool {
  game = stretch.game
  (any boost in stretch.rules.boosts {
    boost.from == game.tick + ticks or boost.until == game.tick + ticks
  })
    or queue_moves(game.queue, game.is_building(), game.paid(), stretch.trends, ticks)
    or any store, good in game.paid() {
      (limit, floor) = (game.limits(stretch.rules)[store], game.floors(stretch.rules)[store])
      trend_ends(good, limit, floor, stretch.flows[store], stretch.trends[store], ticks)
    }
}

// Each of those reasons is one of the rulebook's turning points.
pub proof fn jump_ends_at_a_turning_point(stretch: Stretch, ticks: Int) {
  spec (game, rules, order) = (stretch.game, stretch.rules, stretch.order)
  spec last = game.played(rules, order, ticks - 1)

  require is_sound(game, rules), ticks >= 1, stretch.lasts(ticks)

  claim if ends(stretch, ticks) { last.reaches_a_turning_point(rules, order) }

  after = last.next(rules, order)
  jump_is_exact(stretch, ticks, ticks - 1)
  jump_is_exact(stretch, ticks, ticks)
  tick_is_alike(stretch, ticks, ticks - 1)
  ticks_are_sound(game, rules, order, ticks)
  tick_is_sound(after, rules, order)
  prove after == stretch.landing(ticks)

  boosts_stay = every boost in rules.boosts {
    boost.from != after.tick and boost.until != after.tick
  }

  if boosts_stay and after.queue.size == last.queue.size { room_is_kept(stretch, ticks, ticks) }
  if boosts_stay and after.queue.size == last.queue.size and not after.starts() {
    prove after.paid() == all_drifted(game.paid(), stretch.trends, ticks)
    prove every store, good in game.paid() {
      if trend_ends(
        good,
        game.limits(rules)[store],
        game.floors(rules)[store],
        stretch.flows[store],
        stretch.trends[store],
        ticks,
      ) {
        last.store_reaches_a_turning_point(rules, order, store)
      }
    }
  }
}

// A jump that ends at a turning point has added one to the count.
pub proof fn jump_counts(game: Game, rules: Rules, order: [Size], first: Int, more: Int) {
  spec before = game.turning_points(rules, order, first)

  require first >= 0, more >= 1

  claim game.turning_points(rules, order, first + more - 1) >= before
  claim if game
      .played(rules, order, first)
      .played(rules, order, more - 1)
      .reaches_a_turning_point(rules, order) {
    game.turning_points(rules, order, first + more) > before
  }

  ticks_add_up(game, rules, order, first, more - 1)
}
