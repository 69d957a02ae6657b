// What playing every tick means. The library is proved against these definitions, which are never
// run, and whose numbers are exact. They mustn't call any of the library's code.

import ./amounts { parts_per_item }
import ./stores { crumb_size }

// A store, all in parts of an item.
pub spec data Good { limit: Int, stock: Int, crumbs: Int }

// Returns what doesn't fit in a store at the end of a tick.
pub spec fn Good.overflow(self, made: Int, used: Int) -> Int {
  max(@stock + @crumbs + made - used - @limit, 0)
}

// Returns a store at the end of a tick.
pub spec fn Good.tidied(self, made: Int, used: Int) -> Good {
  left = @stock + made - used
  held = left + @crumbs - @overflow(made, used)
  if made > 0 and left < crumb_size and held < parts_per_item {
    Good { limit: @limit, stock: 0, crumbs: held }
  } else {
    Good { limit: @limit, stock: held, crumbs: 0 }
  }
}
