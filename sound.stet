// The rulebook keeps a sound game sound: nobody takes what isn't there, so an account only grows.

import ./rulebook {
  Game, Good, Job, Sums, allowed, carried_out, count_of, highest_limit, jobs_of, made_by, on_hand,
  paces_of, used_by,
}
import ./steady { ticks_add_up }
import ./stores { are_distinct }
import ./upgrades { payers_of }
import ./workshops { Portion, stores_in }
import ./world { Rules }

// Says whether every store is within its bounds, and the recipes and costs have valid names.
pub spec fn is_sound(game: Game, rules: Rules) -> Bool {
  (every store, good in game.goods {
    good.is_in_bounds(game.limits(rules)[store])
      and 0 <= good.own_limit <= highest_limit()
      and good.reserve >= 0
  })
    and (every recipe in rules.recipes { recipe.has_valid_names(game.goods.size) })
    and every upgrade in game.queue { are_distinct(payers_of(upgrade.costs), game.goods.size) }
}

pub spec fn has_no_debts(sums: Sums) -> Bool {
  sums.made >= 0 and sums.used >= 0 and sums.spent >= 0 and sums.wasted >= 0
}

pub spec fn is_within(part: Sums, whole: Sums) -> Bool {
  0 <= part.made <= whole.made
    and 0 <= part.used <= whole.used
    and 0 <= part.spent <= whole.spent
    and 0 <= part.wasted <= whole.wasted
}

// Says whether these jobs could be tried on this many stores.
pub spec fn are_workable(jobs: [Job], store_count: Int) -> Bool {
  every job in jobs { job.parts >= 0 and job.recipe.has_valid_names(store_count) }
}

// Says whether these jobs took nothing from a store, or else left it at its floor or above.
pub spec fn keeps_floor(spares: [Int], done: [Job], store: Int) -> Bool {
  require 0 <= store < spares.size

  used_by(done, store) <= max(spares[store] + made_by(done, store), 0)
}

// One workshop's share takes no more of a good than is on hand.
proof fn share_is_on_hand(inputs: [Portion], pace: Int, spares: [Int], done: [Job], store: Int) {
  spec parts = allowed(inputs, pace, spares, done)

  require pace >= 0, are_distinct(stores_in(inputs), spares.size)
  require 0 <= store < spares.size

  claim parts >= 0, parts * count_of(inputs, store) <= on_hand(spares, done, store)

  if inputs.last() is some(input) {
    others = inputs[..inputs.size - 1]
    share_is_on_hand(others, pace, spares, done, store)
  }
}

// No workshop does less than nothing, or uses more than there is above a floor.
pub proof fn work_is_on_hand(jobs: [Job], spares: [Int]) {
  spec done = carried_out(jobs, spares)

  require are_workable(jobs, spares.size)

  claim every job in done { job.parts >= 0 }
  claim every store in 0..spares.size {
    made_by(done, store) >= 0 and used_by(done, store) >= 0 and keeps_floor(spares, done, store)
  }

  if jobs.last() is some(job) {
    earlier = jobs[..jobs.size - 1]
    before = carried_out(earlier, spares)
    parts = allowed(job.recipe.inputs, job.parts, spares, before)
    work_is_on_hand(earlier, spares)
    prove parts >= 0

    prove every store in 0..spares.size {
      parts * count_of(job.recipe.inputs, store) <= on_hand(spares, before, store)
    } by {
      share_is_on_hand(job.recipe.inputs, job.parts, spares, before, store)
    }
  }
}

// So what the first turns make and use is no more than what they all do.
pub proof fn later_turns_only_add(jobs: [Job], spares: [Int], turns: Int) {
  spec some_done = carried_out(jobs[..turns], spares)
  spec done = carried_out(jobs, spares)

  require are_workable(jobs, spares.size), 0 <= turns <= jobs.size

  claim every store in 0..spares.size {
    made_by(some_done, store) <= made_by(done, store)
      and used_by(some_done, store) <= used_by(done, store)
  }

  if turns < jobs.size {
    earlier = jobs[..jobs.size - 1]
    later_turns_only_add(earlier, spares, turns)
    work_is_on_hand(jobs, spares)
  }
}

// A tick leaves a sound game sound, and enters nothing negative in the account.
pub proof fn tick_is_sound(game: Game, rules: Rules, order: [Size]) {
  spec jobs = jobs_of(rules.recipes, order, paces_of(game.speeds, rules.boosts, game.tick))

  require is_sound(game, rules)

  claim are_workable(jobs, game.goods.size), is_sound(game.next(rules, order), rules)
  claim every store in 0..game.goods.size {
    has_no_debts(game.sums(rules, order, store))
      and keeps_floor(game.spares(rules), game.work(rules, order), store)
  }

  work_is_on_hand(jobs, game.spares(rules))
}

// So do any number of ticks.
pub proof fn ticks_are_sound(game: Game, rules: Rules, order: [Size], ticks: Int) {
  require is_sound(game, rules)
  claim is_sound(game.played(rules, order, ticks), rules)
  claim every store in 0..game.goods.size {
    has_no_debts(game.sums_over(rules, order, ticks, store))
  }

  if ticks > 0 {
    ticks_are_sound(game, rules, order, ticks - 1)
    tick_is_sound(game.played(rules, order, ticks - 1), rules, order)
  }
}

// So playing more ticks never takes anything off an account, or undoes a speed that was too high.
pub proof fn later_ticks_only_add(game: Game, rules: Rules, order: [Size], ticks: Int, all: Int) {
  require is_sound(game, rules), 0 <= ticks <= all

  claim if game.is_too_fast_over(rules, order, ticks) { game.is_too_fast_over(rules, order, all) }
  claim every store in 0..game.goods.size {
    is_within(game.sums_over(rules, order, ticks, store), game.sums_over(rules, order, all, store))
  }

  ticks_add_up(game, rules, order, ticks, all - ticks)
  ticks_are_sound(game, rules, order, ticks)
  ticks_are_sound(game.played(rules, order, ticks), rules, order, all - ticks)
}
