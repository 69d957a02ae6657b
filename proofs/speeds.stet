// The lemmas for proved.stet's promises on speeds.

part of proved

proof fn tick_is_within_pace(game: Game, rules: Rules, order: [Size]) {
  spec jobs = jobs_of(rules.recipes, order, paces_of(game.speeds, rules.boosts, game.tick))

  claim every turn, job in game.work(rules, order) { job.parts <= jobs[turn].parts }

  work_is_within_pace(jobs, game.spares(rules))
}

proof fn work_is_within_pace(jobs: [Job], spares: [Int]) {
  claim every turn, job in carried_out(jobs, spares) { job.parts <= jobs[turn].parts }

  if jobs.last() is some(job) {
    earlier = jobs[..jobs.size - 1]
    work_is_within_pace(earlier, spares)
    share_is_within_pace(job.recipe.inputs, job.parts, spares, carried_out(earlier, spares))
  }
}

proof fn share_is_within_pace(inputs: [Portion], pace: Int, spares: [Int], done: [Job]) {
  claim allowed(inputs, pace, spares, done) <= pace

  if inputs.size > 0 {
    share_is_within_pace(inputs[..inputs.size - 1], pace, spares, done)
  }
}
