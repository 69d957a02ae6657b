// The account of an advance, and the ledger that it's added up in.

import ./amounts { Amount, Parts, TooLarge, add_times }
import ./rulebook { Sums, is_too_large, payment }
import ./stores { Flow, Store, Trend, are_distinct, goods_of }
import ./upgrades { Cost, payers_of }

// What happened to one store's good. Workshops `made` and `used` it, it was `spent` on upgrades,
// and it was `wasted` because the store was full. `ticks_below_floor` counts the ticks that ended
// with its stock below that tick's floor.
pub data Totals {
  made: Amount,
  used: Amount,
  spent: Amount,
  wasted: Amount,
  ticks_below_floor: Int,
}

// `totals` has an entry for each store, and `starts` has the tick at which each upgrade started.
// `jumps` measures the work that the advance took.
pub data Account { totals: List<Totals>, starts: List<Int>, jumps: Int }

pub data Tally {
  made: Parts = 0,
  used: Parts = 0,
  spent: Parts = 0,
  wasted: Parts = 0,
  ticks_below_floor: Int = 0,
}

pub spec fn Totals.sums(self) -> Sums {
  Sums {
    made: @made.total(),
    used: @used.total(),
    spent: @spent.total(),
    wasted: @wasted.total(),
    ticks_below_floor: @ticks_below_floor,
  }
}

pub spec fn Tally.sums(self) -> Sums {
  Sums {
    made: @made,
    used: @used,
    spent: @spent,
    wasted: @wasted,
    ticks_below_floor: @ticks_below_floor,
  }
}

pub data Ledger { tallies: List<Tally>, starts: List<Int> = [] }

pub fn Ledger.new(store_count: Size) -> Ledger {
  Ledger { tallies: List.filled(store_count, Tally {}) }
}

// Says whether no store has been below its floor for more than these ticks.
pub spec fn Ledger.counts_at_most(self, ticks: Int) -> Bool {
  every tally in @tallies { tally.ticks_below_floor <= ticks }
}

spec fn work_sums(flow: Flow, trend: Trend, ticks: Int) -> Sums {
  Sums {
    made: flow.made * ticks,
    used: flow.used * ticks,
    wasted: trend.wasted * ticks,
    ticks_below_floor: if trend.is_below_floor { ticks } else { 0 },
  }
}

// Records some ticks that each had these flows and trends.
pub fn Ledger.record_work(edit self, flows: [Flow], trends: [Trend], ticks: Int) fails TooLarge {
  proved require flows.size == @tallies.size, trends.size == @tallies.size
  proved require ticks >= 0, @counts_at_most(Int.max_value() - ticks)
  claim if succeeds {
    every store, before in old @tallies {
      @tallies[store].sums() == before.sums().plus(work_sums(flows[store], trends[store], ticks))
    }
  }

  claim if fails and every trend in trends { trend.wasted >= 0 } {
    any store, before in old @tallies {
      before.sums().plus(work_sums(flows[store], trends[store], ticks)).are_too_large()
    }
  }

  for store, flow in flows {
    edit tally = @tallies[store]
    trend = trends[store]

    // Many of these are nothing, and testing for that costs less than multiplying.
    if flow.made != 0 { tally.made = add_times(tally.made, flow.made, ticks) }
    if flow.used != 0 { tally.used = add_times(tally.used, flow.used, ticks) }
    if trend.wasted != 0 { tally.wasted = add_times(tally.wasted, trend.wasted, ticks) }
    if trend.is_below_floor { tally.ticks_below_floor += ticks }
  }
}

pub fn Ledger.record_trim(edit self, store: Size, parts: i128) fails TooLarge {
  proved require store < @tallies.size, parts >= 0
  claim fails == is_too_large(old @tallies[store].wasted + parts)

  @tallies[store].wasted = add_times(@tallies[store].wasted, parts, 1)
}

// Records an upgrade that these stores are about to pay for.
pub fn Ledger.record_start(edit self, tick: Int, costs: [Cost], stores: [Store]) fails TooLarge {
  spec goods = goods_of(stores)
  proved require stores.size == @tallies.size, are_distinct(payers_of(costs), stores.size)
  claim if succeeds { @starts == old @starts + [tick] }
  claim if succeeds {
    every store, before in old @tallies {
      @tallies[store].sums() == before.sums().plus(Sums { spent: payment(costs, goods, store) })
    }
  }

  claim if fails {
    any store, before in old @tallies { is_too_large(before.spent + payment(costs, goods, store)) }
  }

  @starts.push(tick)
  for at, cost in costs {
    invariant every store, before in old @tallies {
      @tallies[store].sums()
        == before.sums().plus(Sums { spent: payment(costs[..at], goods, store) })
    }

    edit tally = @tallies[cost.store]
    tally.spent = add_times(tally.spent, cost.paid_by(stores[cost.store]), 1)
  }
}

pub fn Ledger.account(self, jumps: Int) -> Account {
  claim result.starts == @starts, result.totals.size == @tallies.size
  claim every store, tally in @tallies { result.totals[store].sums() == tally.sums() }

  totals = @tallies.map(tally => Totals {
    made: Amount.of(tally.made),
    used: Amount.of(tally.used),
    spent: Amount.of(tally.spent),
    wasted: Amount.of(tally.wasted),
    ticks_below_floor: tally.ticks_below_floor,
  })

  Account { totals, starts: @starts, jumps }
}
