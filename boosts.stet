// A boost speeds up one workshop for a while.

import ./amounts { Parts, TooLarge }
import ./rulebook { extra_percent, is_too_large, pace_of, paces_of }
import ./steady { have_same_boosts }
import ./stores { forever }
import ./workshops { Speed }

pub type Percent = Int where it >= 0

// It applies to the ticks in from..until. An `extra_percent` of 100 doubles the speed, and boosts
// that overlap add up.
pub data Boost { workshop: Size, extra_percent: Percent, from: Int, until: Int }

// Returns the parts of a batch that each workshop can do in this tick.
pub fn paces(speeds: [Speed], boosts: [Boost], tick: Int) -> List<Parts> fails TooLarge {
  proved require every boost in boosts { boost.workshop < speeds.size }
  claim if succeeds { result == paces_of(speeds, boosts, tick) }
  claim fails == any pace in paces_of(speeds, boosts, tick) { is_too_large(pace) }

  var percents = List.filled(speeds.size, i128(100))
  for at, boost in boosts {
    invariant every workshop, percent in percents {
      percent == 100 + extra_percent(boosts[..at], workshop, tick)
    }

    if boost.from <= tick < boost.until { percents[boost.workshop] += boost.extra_percent }
  }

  var found = List<Parts>()
  for workshop, speed in speeds {
    prove paces_of(speeds, boosts, tick)[workshop] == pace_of(speed, percents[workshop])
    found.push(speed.pace(percents[workshop]))
  }

  found
}

// Returns how many ticks from this one have the same boosts.
pub fn ticks_unchanged(boosts: [Boost], tick: Int) -> i128 {
  claim result >= 1
  claim have_same_boosts(boosts, tick, result)
  claim result == forever
    or any boost in boosts { boost.from == tick + result or boost.until == tick + result }

  var ticks = forever
  for boost in boosts {
    if boost.from > tick { ticks = min(ticks, i128(boost.from) - tick) }
    if boost.until > tick { ticks = min(ticks, i128(boost.until) - tick) }
  }

  ticks
}
