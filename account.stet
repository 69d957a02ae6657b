// The account of an advance, and the ledger that it's added up in.

import ./amounts { Amount, Parts, TooLarge, add_times, in_parts }
import ./stores { Flow }
import ./upgrades { Cost }

// What happened to one store's good. Workshops `made` and `used` it, it was `spent` on upgrades,
// and it was `wasted` because the store was full.
pub data Totals { made: Amount, used: Amount, spent: Amount, wasted: Amount }

// `totals` has an entry for each store, and `starts` has the tick at which each upgrade started.
// `jumps` measures the work that the advance took.
pub data Account { totals: List<Totals>, starts: List<Int>, jumps: Int }

pub data Tally { made: Parts = 0, used: Parts = 0, spent: Parts = 0, wasted: Parts = 0 }

pub data Ledger { tallies: List<Tally>, starts: List<Int> = [] }

pub fn Ledger.new(store_count: Size) -> Ledger {
  Ledger { tallies: List.filled(store_count, Tally {}) }
}

// Records some ticks that each had this flow and this waste.
pub fn Ledger.record_work(edit self, store: Size, flow: Flow, wasted: i128, ticks: Int)
    fails TooLarge {
  edit tally = @tallies[store]
  tally.made = add_times(tally.made, flow.made, ticks)
  tally.used = add_times(tally.used, flow.used, ticks)
  tally.wasted = add_times(tally.wasted, wasted, ticks)
}

pub fn Ledger.record_start(edit self, tick: Int, costs: [Cost]) fails TooLarge {
  @starts.push(tick)
  for cost in costs {
    edit tally = @tallies[cost.store]
    tally.spent = add_times(tally.spent, in_parts(cost.items), 1)
  }
}

pub fn Ledger.account(self, jumps: Int) -> Account {
  totals = @tallies.map(tally => Totals {
    made: Amount.of(tally.made),
    used: Amount.of(tally.used),
    spent: Amount.of(tally.spent),
    wasted: Amount.of(tally.wasted),
  })

  Account { totals, starts: @starts, jumps }
}
