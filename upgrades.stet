// Upgrades are built one at a time, in the order of their queue.

import ./amounts { Amount, Items, Parts, divide_up, in_parts, parts_per_item, sliver_size }
import ./rulebook {
  Good, after_paying, comes_in_reach, cost_of, floors_for, is_affordable, payment, saved_for,
  with_limits, with_speeds,
}
import ./steady { all_drifted }
import ./stores { Store, Trend, all_in_parts, are_distinct, are_distinct_stores, forever, goods_of }
import ./workshops { Speed, Ticks }

pub data Cost { store: Size, items: Items }

// Returns how many more parts of stock the store needs to cover the cost, or 0 or less if it does.
fn Cost.missing_from(self, store: Store) -> i128 {
  in_parts(@items) - (sliver_size - 1) - store.stock.total()
}

// Returns what the store pays, which is all of its stock if that's a sliver short.
pub fn Cost.paid_by(self, store: Store) -> Parts { min(in_parts(@items), store.stock.total()) }

pub data NewSpeed { workshop: Size, speed: Speed }

// A store that already has a higher limit keeps it.
pub data NewLimit { store: Size, limit: Items }

pub type Effect = speed(NewSpeed) | limit(NewLimit)

// It's paid for in the tick when it starts, and takes effect once `ticks` ticks have been played.
// `progress` counts those, so an upgrade with any progress has been paid for. With `save_up`, its
// costs are held back from the workshops while it's the first in the queue that's unpaid.
pub data Upgrade {
  costs: List<Cost>,
  ticks: Ticks,
  effect: Effect,
  progress: Int = 0,
  save_up: Bool = false,
} where 0 <= progress < ticks

pub spec fn payers_of(costs: [Cost]) -> [Size] { costs.map(cost => cost.store) }

pub spec fn Effect.has_valid_names(self, store_count: Int, workshop_count: Int) -> Bool {
  match self {
    :speed(new) => new.workshop < workshop_count
    :limit(new) => new.store < store_count
  }
}

pub spec fn Upgrade.has_valid_names(self, store_count: Int, workshop_count: Int) -> Bool {
  are_distinct(payers_of(@costs), store_count)
    and @effect.has_valid_names(store_count, workshop_count)
}

// Says whether the upgrade only names stores and workshops that exist, and has no cost twice.
pub fn Upgrade.is_valid(self, store_count: Size, workshop_count: Size) -> Bool {
  claim result == @has_valid_names(store_count, workshop_count)

  has_target = match @effect {
    :speed(new) => new.workshop < workshop_count
    :limit(new) => new.store < store_count
  }

  has_target and are_distinct_stores(@costs.map(cost => cost.store), store_count)
}

pub fn can_afford(costs: [Cost], stores: [Store]) -> Bool {
  proved require are_distinct(payers_of(costs), stores.size)
  claim result == is_affordable(costs, goods_of(stores))

  costs.all(cost => cost.missing_from(stores[cost.store]) <= 0)
}

// Returns how many ticks from this one the costs stay out of reach, if the trends last.
pub fn ticks_to_afford(costs: [Cost], stores: [Store], trends: [Trend]) -> i128 {
  spec goods = goods_of(stores)
  proved require are_distinct(payers_of(costs), stores.size), trends.size == stores.size
  claim is_affordable(costs, goods) or result >= 1
  claim every ticks in 0..result { not is_affordable(costs, all_drifted(goods, trends, ticks)) }
  claim if 0 < result < forever {
    comes_in_reach(
      costs,
      all_drifted(goods, trends, result - 1),
      all_drifted(goods, trends, result),
    )
  }

  var ticks: i128 = 0
  for cost in costs {
    missing = cost.missing_from(stores[cost.store])
    gain = trends[cost.store].gain
    if missing <= 0 { continue }
    wait = if gain > 0 { divide_up(missing, gain) } else { forever }

    ticks = max(ticks, wait)
  }

  ticks
}

// Returns the whole items that each store holds back from the workshops while these upgrades wait.
pub fn floors_of(stores: [Store], limits: [Items], waiting: [Upgrade]) -> List<Items> {
  proved require limits.size == stores.size
  proved require every upgrade in waiting { are_distinct(payers_of(upgrade.costs), stores.size) }
  claim all_in_parts(result)
    == floors_for(saved_for(waiting), goods_of(stores), all_in_parts(limits))

  var floors: List<Items> = List.filled_by(stores.size, at => min(stores[at].reserve, limits[at]))
  if waiting.first_where(upgrade => upgrade.progress == 0) is some(next) and next.save_up {
    for at, cost in next.costs {
      invariant every store, floor in floors {
        floor * parts_per_item
          == floors_for(next.costs[..at], goods_of(stores), all_in_parts(limits))[store]
      }

      prove cost_of(next.costs[..at], cost.store) == 0
      floors[cost.store] = min(max(stores[cost.store].reserve, cost.items), limits[cost.store])
    }
  }

  floors
}

pub fn pay(costs: [Cost], edit stores: [Store]) {
  proved require are_distinct(payers_of(costs), stores.size), is_affordable(costs, goods_of(stores))
  claim goods_of(stores) == after_paying(costs, goods_of(old stores))

  for cost in costs {
    edit payer = stores[cost.store]
    payer.stock = Amount.of(payer.stock.total() - cost.paid_by(payer))
  }
}

pub fn Effect.apply(self, edit stores: [Store], edit speeds: [Speed]) {
  proved require @has_valid_names(stores.size, speeds.size)
  claim goods_of(stores) == with_limits(goods_of(old stores), self)
  claim speeds == with_speeds(old speeds, self)

  match self {
    :speed(new) => speeds[new.workshop] = new.speed
    :limit(new) => stores[new.store].limit = max(stores[new.store].limit, new.limit)
  }
}
