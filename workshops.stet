// A workshop turns goods into other goods, at a speed. Stores and workshops are named by their
// positions in their lists.

import ./amounts { Items, Parts, TooLarge, add_times, divide_up, in_parts }
import ./stores { Flow, Store, are_distinct_stores, crumb_size }

// An ingredient's count is the most that a workshop can leave over, so it has to stay a crumb.
pub type Count = Int where 1 <= it <= crumb_size
pub type Ticks = Int where it >= 1

pub data Portion { store: Size, count: Count }

// What one batch takes and gives. An orchard has no inputs.
pub data Recipe { inputs: List<Portion>, outputs: List<Portion> }

// Says whether it only names stores that exist, and none twice among its inputs or its outputs.
pub fn Recipe.is_valid(self, store_count: Size) -> Bool {
  are_distinct_stores(@inputs.map(input => input.store), store_count)
    and are_distinct_stores(@outputs.map(output => output.store), store_count)
}

// So many batches in so many ticks, spread evenly over them.
pub data Speed { batches: Items, ticks: Ticks }

// Returns the parts of a batch that can be done in each tick. It's rounded up, so that a batch that
// takes 17 ticks is whole after 17 and not 18.
pub fn Speed.pace(self, percent: i128) -> Parts fails TooLarge {
  require percent >= 0

  parts = in_parts(@batches).checked_mul(percent) else fail TooLarge {}
  Parts.of(divide_up(parts, i128(@ticks) * 100)) else fail TooLarge {}
}

// Returns what one tick's work does to each store. The workshops take turns in `order`, and each
// can use what the ones before it have just made.
pub fn work(recipes: [Recipe], order: [Size], paces: [Parts], stores: [Store]) -> List<Flow>
    fails TooLarge {
  var flows = List.filled(stores.size, Flow {})
  for workshop in order {
    recipe = recipes[workshop]
    done = work_possible(recipe.inputs, paces[workshop], stores, flows)
    for input in recipe.inputs {
      edit flow = flows[input.store]
      flow.used = add_times(flow.used, done, input.count)
      if flow.used - flow.made > flow.needed { flow.needed = flow.used - flow.made }
    }

    for output in recipe.outputs {
      edit flow = flows[output.store]
      flow.made = add_times(flow.made, done, output.count)
    }
  }

  flows
}

// Returns the parts of a batch that a workshop does: its pace, or what its scarcest input allows.
fn work_possible(inputs: [Portion], pace: Parts, stores: [Store], flows: [Flow]) -> i128 {
  var done: i128 = pace
  for input in inputs {
    flow = flows[input.store]
    on_hand = stores[input.store].stock.total() + flow.made - flow.used
    done = min(done, on_hand / input.count)
  }

  done
}
