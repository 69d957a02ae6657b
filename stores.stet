// A store holds one kind of good, up to a limit.

import ./amounts { Amount, Fraction, Items, Parts, in_parts, max_items, parts_per_item }
import ./rulebook { Good, highest_limit, spares_of }
import ./steady { all_drifted, drifted, follows }
import ./turning { trend_ends }

// Fewer parts than this may be too few for a workshop to do anything with.
export const crumb_size = 1_000_000

// A workshop that lives on what arrives in each tick can leave a few parts over, as when 10 are
// divided by 3. If it were offered them again it would do 3, 3, 4, 3, 3, 4, and there would be no
// steady stretch to jump over. So they're set aside as `crumbs`, until the supply stops, there's
// stock to spare or they make a whole item.
//
// The `limit` is the store's own, and a boost may add to it. The `reserve` is held back from
// workshops, and may be more than the limit.
pub data Store { limit: Items, stock: Amount = Amount {}, crumbs: Fraction = 0, reserve: Items = 0 }

pub fn Store.is_over(self, limit: Items) -> Bool { @stock.total() + @crumbs > in_parts(limit) }

// Empties the store down to a limit that it's over, and returns the parts that it lost.
pub fn Store.trim(edit self, limit: Items) -> i128 {
  proved require @is_over(limit)
  claim @good() == (old self).good().trimmed(in_parts(limit))
  claim result == (old self).good().to_trim(in_parts(limit))

  lost = @stock.total() + @crumbs - in_parts(limit)
  (@stock, @crumbs) = (Amount { items: limit }, 0)
  lost
}

pub spec fn Store.good(self) -> Good {
  Good {
    own_limit: @limit * parts_per_item,
    stock: @stock.items * parts_per_item + @stock.parts,
    crumbs: @crumbs,
    reserve: @reserve * parts_per_item,
  }
}

pub spec fn goods_of(stores: [Store]) -> [Good] { stores.map(store => store.good()) }

pub spec fn all_in_parts(levels: [Items]) -> [Int] { levels.map(level => level * parts_per_item) }

pub spec fn above_floors(stores: [Store], floors: [Items]) -> [Int] {
  require floors.size == stores.size

  spares_of(goods_of(stores), all_in_parts(floors))
}

// What the workshops do to one store in one tick. `needed` is the most that they drew, at any
// point, on the stock that it had above its floor.
pub data Flow { made: Parts = 0, used: Parts = 0, needed: Parts = 0 }

// Says whether a store that began this far above its floor had enough for the flow.
pub spec fn Flow.is_covered_by(self, spare: Int) -> Bool {
  @used - @made <= @needed <= max(spare, 0) and @used <= max(spare + @made, 0)
}

// What each tick adds to a store's stock and crumbs, and wastes, and whether it leaves the stock
// below the floor. It holds for at least `lasts` ticks, during which the store gives no workshop a
// reason to change its pace.
pub data Trend { gain: i128, crumbs: Int, is_below_floor: Bool, wasted: i128, lasts: i128 }

// No advance is longer than this.
pub const forever: i128 = Int.max_value()

// Returns the store as it is at the end of a tick, and what didn't fit in it.
fn Store.tidied(self, limit: Items, floor: Items, flow: Flow) -> (Store, i128) {
  require floor <= limit, flow.used <= @stock.total() + flow.made
  claim result.0.good() == @good().tidied(in_parts(limit), in_parts(floor), flow.made, flow.used)
  claim result.1 == @good().overflow(in_parts(limit), flow.made, flow.used)

  left = @stock.total() + flow.made - flow.used
  held = min(left + @crumbs, in_parts(limit))
  above = held - in_parts(floor)
  is_swept = flow.made > 0 and 0 <= left - in_parts(floor) < crumb_size and above < parts_per_item
  store = if is_swept {
    Store { ..self, stock: Amount { items: floor }, crumbs: Int(above) }
  } else if held == in_parts(limit) {
    // Many stores are full, and this saves dividing.
    Store { ..self, stock: Amount { items: limit }, crumbs: 0 }
  } else {
    Store { ..self, stock: Amount.of(held), crumbs: 0 }
  }

  (store, left + @crumbs - held)
}

// Returns how the store changes for as long as this flow is repeated.
fn Store.trend(self, limit: Items, floor: Items, flow: Flow) -> Trend {
  proved require @good().is_in_bounds(in_parts(limit))
  proved require floor <= limit, flow.is_covered_by(@stock.total() - in_parts(floor))
  claim result.lasts >= 1, result.wasted >= 0
  claim every ticks in 0..result.lasts {
    follows(@good(), in_parts(limit), in_parts(floor), flow, result, ticks)
  }

  claim every ticks in 0..=result.lasts {
    drifted(@good(), result, ticks).is_in_bounds(in_parts(limit))
  }

  // It's cut no shorter than it has to be.
  claim if result.lasts < forever and flow.needed == max(flow.used - flow.made, 0) {
    trend_ends(@good(), in_parts(limit), in_parts(floor), flow, result, result.lasts)
  }

  (next, wasted) = @tidied(limit, floor, flow)
  stock = @stock.total()
  spare = stock - in_parts(floor)
  gain = next.stock.total() - stock
  crumbs = next.crumbs - @crumbs
  lasts: i128 = if gain == 0 and crumbs == 0 {
    forever
  } else if gain == 0 and spare == 0 {
    // Crumbs gather until they make an item.
    (parts_per_item - 1 - @crumbs) / crumbs
  } else if @crumbs > 0 or next.crumbs > 0 or wasted > 0 {
    // This tick takes crumbs back, brings the stock to its floor and sets some aside, or fills the
    // store and wastes the rest. None of those can happen twice running, since the next tick begins
    // with no crumbs, at the floor or full.
    1
  } else if spare < 0 {
    ticks_rising_to_floor(spare, gain)
  } else if gain > 0 {
    ticks_filling(spare, in_parts(limit) - stock, gain, flow)
  } else {
    ticks_draining(spare, gain, flow)
  }

  Trend { gain, crumbs, is_below_floor: next.stock.items < floor, wasted, lasts }
}

// Returns how long a trend lasts in a store that's below its floor, and so keeps all that's made.
// The tick that reaches the floor is left out, since it may leave the workshops some.
fn ticks_rising_to_floor(spare: i128, gain: i128) -> i128 {
  proved require -in_parts(max_items) <= spare < 0, gain > 0
  claim result >= 1
  claim result == 1 or every ticks in 0..=result { spare <= spare + gain * ticks < 0 }
  claim spare + gain * (result + 1) >= 0

  max((-spare - 1) / gain, 1)
}

// Returns how long a trend lasts in a store that's rising, with this much room left. It's until the
// store fills, unless the stock was so low that it may have held a workshop back.
fn ticks_filling(spare: i128, room: i128, gain: i128, flow: Flow) -> i128 {
  proved require spare >= 0, gain > 0

  if spare - flow.needed < crumb_size { 1 } else { room / gain }
}

// Returns how long a trend lasts in a store that's falling. It's while there's enough for the flow,
// and if the store is supplied, until its last few parts would be set aside as crumbs.
fn ticks_draining(spare: i128, gain: i128, flow: Flow) -> i128 {
  proved require flow.needed <= spare <= in_parts(max_items), -spare <= gain < 0

  // Each of the ticks starts with enough, and each but the first ends above the crumbs.
  claim every ticks in 0..result { flow.needed <= spare + gain * ticks <= spare }
  claim flow.made == 0 or every ticks in 1..result { spare + gain * (ticks + 1) >= crumb_size }

  suffices = (spare - flow.needed) / -gain + 1
  above_crumbs = (spare - crumb_size) / -gain
  if flow.made == 0 { suffices } else { min(suffices, max(above_crumbs, 1)) }
}

// Returns the store after some ticks of a trend, which has to last that long.
fn Store.after(self, trend: Trend, ticks: Int) -> Store {
  proved require drifted(@good(), trend, ticks).is_in_bounds(highest_limit())
  claim result.good() == drifted(@good(), trend, ticks)

  Store {
    ..self,
    stock: Amount.of(@stock.total() + trend.gain * ticks),
    crumbs: @crumbs + trend.crumbs * ticks,
  }
}

pub fn trends_of(stores: [Store], limits: [Items], floors: [Items], flows: [Flow]) -> List<Trend> {
  proved require limits.size == stores.size, floors.size == stores.size, flows.size == stores.size
  proved require every at, flow in flows {
    stores[at].good().is_in_bounds(in_parts(limits[at]))
      and floors[at] <= limits[at]
      and flow.is_covered_by(stores[at].good().stock - in_parts(floors[at]))
  }

  claim result.size == stores.size, every trend in result { trend.lasts >= 1 and trend.wasted >= 0 }
  claim every at, trend in result {
    every ticks in 0..trend.lasts {
      follows(
        stores[at].good(),
        in_parts(limits[at]),
        in_parts(floors[at]),
        flows[at],
        trend,
        ticks,
      )
    }
  }

  claim every at, trend in result {
    every ticks in 0..=trend.lasts {
      drifted(stores[at].good(), trend, ticks).is_in_bounds(in_parts(limits[at]))
    }
  }

  claim every at, trend in result {
    if trend.lasts < forever and flows[at].needed == max(flows[at].used - flows[at].made, 0) {
      trend_ends(
        stores[at].good(),
        in_parts(limits[at]),
        in_parts(floors[at]),
        flows[at],
        trend,
        trend.lasts,
      )
    }
  }

  List.filled_by(stores.size, at => stores[at].trend(limits[at], floors[at], flows[at]))
}

// Moves every store along its trend.
pub fn follow(edit stores: [Store], trends: [Trend], ticks: Int) {
  proved require trends.size == stores.size
  proved require every at, trend in trends {
    drifted(stores[at].good(), trend, ticks).is_in_bounds(highest_limit())
  }

  claim goods_of(stores) == all_drifted(goods_of(old stores), trends, ticks)

  for at, trend in trends {
    // Most stores are full or at their floors, and so stay as they are.
    if trend.gain != 0 or trend.crumbs != 0 { stores[at] = stores[at].after(trend, ticks) }
  }
}

// Says whether these stores exist, and none is named twice.
pub spec fn are_distinct(positions: [Size], store_count: Int) -> Bool {
  every at in 0..positions.size {
    positions[at] < store_count and every earlier in 0..at { positions[earlier] != positions[at] }
  }
}

// Says whether each of these is the position of a store, and no two are the same.
pub fn are_distinct_stores(positions: [Size], store_count: Size) -> Bool {
  claim result == are_distinct(positions, store_count)

  var seen = Set<Size>()
  for at, position in positions {
    invariant every other: Size { seen.has(other) == positions[..at].has(other) }

    if position >= store_count or seen.has(position) { return false }
    seen.add(position)
  }

  true
}
