// A boost speeds up one workshop, or enlarges one store, for a while.

import ./amounts { Items, Parts, TooLarge, max_items, parts_per_item }
import ./rulebook { extra_percent, is_too_large, limits_of, pace_of, paces_of }
import ./steady { have_same_boosts }
import ./stores { Store, all_in_parts, forever, goods_of }
import ./workshops { Speed }

pub type Percent = Int where it >= 0

// A `percent` of 100 doubles the speed.
pub data ExtraSpeed { workshop: Size, percent: Percent }

// It goes on top of the store's own limit, which it doesn't change.
pub data ExtraRoom { store: Size, items: Items }

pub type Extra = speed(ExtraSpeed) | room(ExtraRoom)

// It applies to the ticks in from..until, and boosts that overlap add up.
pub data Boost { extra: Extra, from: Int, until: Int }

pub spec fn Boost.has_valid_names(self, store_count: Int, workshop_count: Int) -> Bool {
  match @extra {
    :speed(extra) => extra.workshop < workshop_count
    :room(extra) => extra.store < store_count
  }
}

// Says whether the boost names a store or a workshop that exists.
pub fn Boost.is_valid(self, store_count: Size, workshop_count: Size) -> Bool {
  claim result == @has_valid_names(store_count, workshop_count)

  match @extra {
    :speed(extra) => extra.workshop < workshop_count
    :room(extra) => extra.store < store_count
  }
}

// Returns the parts of a batch that each workshop can do in this tick.
pub fn paces(speeds: [Speed], boosts: [Boost], tick: Int) -> List<Parts> fails TooLarge {
  proved require every boost in boosts {
    if boost.extra is :speed(extra) { extra.workshop < speeds.size }
  }

  claim if succeeds { result == paces_of(speeds, boosts, tick) }
  claim fails == any pace in paces_of(speeds, boosts, tick) { is_too_large(pace) }

  var percents = List.filled(speeds.size, i128(100))
  for at, boost in boosts {
    invariant every workshop, percent in percents {
      percent == 100 + extra_percent(boosts[..at], workshop, tick)
    }

    if boost.from <= tick < boost.until and boost.extra is :speed(extra) {
      percents[extra.workshop] += extra.percent
    }
  }

  var found = List<Parts>()
  for workshop, speed in speeds {
    prove paces_of(speeds, boosts, tick)[workshop] == pace_of(speed, percents[workshop])
    found.push(speed.pace(percents[workshop]))
  }

  found
}

// Returns the whole items that each store can hold in this tick.
pub fn limits(stores: [Store], boosts: [Boost], tick: Int) -> List<Items> {
  proved require every boost in boosts {
    if boost.extra is :room(extra) { extra.store < stores.size }
  }

  claim all_in_parts(result) == limits_of(goods_of(stores), boosts, tick)

  var found: List<Items> = stores.map(store => store.limit)
  for at, boost in boosts {
    invariant every store, limit in found {
      limit * parts_per_item == limits_of(goods_of(stores), boosts[..at], tick)[store]
    }

    if boost.from <= tick < boost.until and boost.extra is :room(extra) {
      found[extra.store] = min(found[extra.store] + extra.items, max_items)
    }
  }

  found
}

// Says whether some extra room begins or ends at this tick.
pub fn room_changes(boosts: [Boost], tick: Int) -> Bool {
  boosts.any(boost => boost.extra is :room(_) and (boost.from == tick or boost.until == tick))
}

// Returns how many ticks from this one have the same boosts.
pub fn ticks_unchanged(boosts: [Boost], tick: Int) -> i128 {
  claim result >= 1
  claim have_same_boosts(boosts, tick, result)
  claim result == forever
    or any boost in boosts { boost.from == tick + result or boost.until == tick + result }

  var ticks = forever
  for boost in boosts {
    if boost.from > tick { ticks = min(ticks, i128(boost.from) - tick) }
    if boost.until > tick { ticks = min(ticks, i128(boost.until) - tick) }
  }

  ticks
}
