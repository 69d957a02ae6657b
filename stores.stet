// A store holds one kind of good, up to a limit.

import ./amounts { Amount, Fraction, Items, Parts, in_parts, parts_per_item }

// Fewer parts than this may be too few for a workshop to do anything with.
export const crumb_size = 1_000_000

// A workshop that lives on what arrives in each tick can leave a few parts over, as when 10 are
// divided by 3. If it were offered them again it would do 3, 3, 4, 3, 3, 4, and there would be no
// steady stretch to jump over. So they're set aside as `crumbs`, until the supply stops, there's
// stock to spare or they make a whole item.
pub data Store { limit: Items, stock: Amount = Amount {}, crumbs: Fraction = 0 }
  where stock.total() + crumbs <= in_parts(limit)

// What the workshops do to one store in one tick.
pub data Flow { made: Parts = 0, used: Parts = 0 }

// Returns the store as it is at the end of a tick, and what didn't fit in it.
pub fn Store.settled(self, flow: Flow) -> (Store, i128) {
  require flow.used <= @stock.total() + flow.made

  left = @stock.total() + flow.made - flow.used
  held = min(left + @crumbs, in_parts(@limit))
  is_swept = flow.made > 0 and left < crumb_size and held < parts_per_item
  store = if is_swept {
    Store { limit: @limit, crumbs: Int(held) }
  } else {
    Store { limit: @limit, stock: Amount.of(held) }
  }

  (store, left + @crumbs - held)
}

// Says whether each of these is the position of a store, and no two are the same.
pub fn are_distinct_stores(positions: [Size], store_count: Size) -> Bool {
  var seen = Set<Size>()
  for position in positions {
    if position >= store_count or seen.has(position) { return false }
    seen.add(position)
  }

  true
}
