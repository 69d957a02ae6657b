// Why a jump is right: the ticks between two turning points are all alike.

import ./rulebook { Good, Job, made_by, used_by }
import ./stores { Flow, Trend, crumb_size }

pub spec fn drifted(good: Good, trend: Trend, ticks: Int) -> Good {
  Good {
    limit: good.limit,
    stock: good.stock + trend.gain * ticks,
    crumbs: good.crumbs + trend.crumbs * ticks,
  }
}

pub spec fn all_drifted(goods: [Good], trends: [Trend], ticks: Int) -> [Good] {
  require trends.size == goods.size

  range_list(0, goods.size).map(store => drifted(goods[store], trends[store], ticks))
}

// Says whether workshops that needed `needed` of one stock would do the same with another. It has
// to be enough, and it can only be more if the first held nobody back.
pub spec fn is_as_good(stock: Int, other: Int, needed: Int) -> Bool {
  other >= needed and (other <= stock or stock - needed >= crumb_size)
}

// Says whether the tick that comes after `ticks` others of a trend follows it too.
pub spec fn follows(good: Good, flow: Flow, trend: Trend, ticks: Int) -> Bool {
  now = drifted(good, trend, ticks)
  is_as_good(good.stock, now.stock, flow.needed)
    and now.tidied(flow.made, flow.used) == drifted(good, trend, ticks + 1)
    and now.overflow(flow.made, flow.used) == trend.wasted
}

// Returns the least stock with which these jobs could be done in turn.
pub spec fn needed_by(jobs: [Job], store: Int) -> Int {
  claim result >= 0

  if jobs.is_empty() { return 0 }
  before = jobs[..jobs.size - 1]
  max(needed_by(before, store), used_by(jobs, store) - made_by(before, store))
}
