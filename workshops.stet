// A workshop turns goods into other goods, at a speed. Stores and workshops are named by their
// positions in their lists.

import ./amounts { Items, Parts, TooLarge, add_times, in_parts, parts_per_item, scale_up }
import ./rulebook {
  Job, allowed, carried_out, count_of, is_too_large, jobs_of, made_by, on_hand, pace_of, used_by,
}
import ./sound { later_turns_only_add }
import ./steady { needed_by }
import ./stores { Flow, Store, above_floors, are_distinct, are_distinct_stores, crumb_size }

// An ingredient's count is the most that a workshop can leave over, so it has to stay a crumb.
pub type Count = Int where 1 <= it <= crumb_size
pub type Ticks = Int where it >= 1

pub data Portion { store: Size, count: Count }

// What one batch takes and gives. An orchard has no inputs.
pub data Recipe { inputs: List<Portion>, outputs: List<Portion> }

pub spec fn stores_in(portions: [Portion]) -> [Size] { portions.map(portion => portion.store) }

pub spec fn Recipe.has_valid_names(self, store_count: Int) -> Bool {
  are_distinct(stores_in(@inputs), store_count) and are_distinct(stores_in(@outputs), store_count)
}

// Says whether it only names stores that exist, and none twice among its inputs or its outputs.
pub fn Recipe.is_valid(self, store_count: Size) -> Bool {
  claim result == @has_valid_names(store_count)

  are_distinct_stores(@inputs.map(input => input.store), store_count)
    and are_distinct_stores(@outputs.map(output => output.store), store_count)
}

// Even this slow, a tick does over 600 parts of a batch, so rounding that up adds less than 0.2%.
export const max_ticks_per_batch = 10_000_000_000

// So many batches in so many ticks, spread evenly over them.
pub data Speed { batches: Items, ticks: Ticks }
  where batches == 0 or ticks <= i128(batches) * max_ticks_per_batch

// Returns the parts of a batch that can be done in each tick. It's rounded up, so that a batch that
// takes 17 ticks is whole after 17 and not 18.
pub fn Speed.pace(self, percent: i128) -> Parts fails TooLarge {
  require percent >= 0
  claim if succeeds { result == pace_of(self, percent) }
  claim fails == is_too_large(pace_of(self, percent))

  scale_up(i128(@batches) * (parts_per_item / 100), percent, @ticks)
}

// Says whether the flows are those of these jobs, and the stores had enough for them.
pub spec fn are_flows_of(flows: [Flow], done: [Job], spares: [Int]) -> Bool {
  flows.size == spares.size
    and (every job in done { job.parts >= 0 })
    and every store in 0..flows.size {
      flows[store].made == made_by(done, store)
        and flows[store].used == used_by(done, store)
        and flows[store].needed == needed_by(done, store)
        and flows[store].is_covered_by(spares[store])
    }
}

// Says whether these jobs make or use more than 10^18 items of some good.
pub spec fn is_too_much(done: [Job], store_count: Int) -> Bool {
  any store in 0..store_count {
    is_too_large(made_by(done, store)) or is_too_large(used_by(done, store))
  }
}

// Returns what one tick's work does to each store. The workshops take turns in `order`, and each
// can use what's above a store's floor, counting what the ones before it have just made.
pub fn work(
  recipes: [Recipe],
  order: [Size],
  paces: [Parts],
  stores: [Store],
  floors: [Items],
) -> List<Flow> fails TooLarge {
  spec spares = above_floors(stores, floors)
  spec jobs = jobs_of(recipes, order, paces)
  proved require floors.size == stores.size
  proved require paces.size == recipes.size
  proved require every recipe in recipes { recipe.has_valid_names(stores.size) }
  proved require every workshop in order { workshop < recipes.size }
  claim if succeeds { are_flows_of(result, carried_out(jobs, spares), spares) }
  claim if fails { is_too_much(carried_out(jobs, spares), stores.size) }

  var flows = List.filled(stores.size, Flow {})
  for turn, workshop in order {
    // The flows add up the turns that have been taken.
    invariant are_flows_of(flows, carried_out(jobs[..turn], spares), spares)

    proof later_turns_only_add(jobs, spares, turn + 1)
    take_turn(
      recipes[workshop],
      paces[workshop],
      stores,
      floors,
      edit flows,
      proof_only(carried_out(jobs[..turn], spares)),
    )
  }

  flows
}

// Adds one workshop's work to the flows, which are those of the jobs already `done`.
fn take_turn(
  recipe: Recipe,
  pace: Parts,
  stores: [Store],
  floors: [Items],
  edit flows: [Flow],
  done: ProofOnly<List<Job>>,
) fails TooLarge {
  spec spares = above_floors(stores, floors)
  spec job = Job { recipe, parts: allowed(recipe.inputs, pace, spares, done) }
  proved require floors.size == stores.size
  proved require recipe.has_valid_names(stores.size), are_flows_of(flows, done, spares)
  claim if succeeds { are_flows_of(flows, done + [job], spares) }
  claim if fails { is_too_much(done + [job], stores.size) }

  parts = work_possible(recipe.inputs, pace, stores, floors, flows, done)
  if parts == 0 { return }
  use_up(recipe.inputs, parts, edit flows)
  produce(recipe.outputs, parts, edit flows)
}

// Returns the parts of a batch that a workshop does: its pace, or what its scarcest input allows.
fn work_possible(
  inputs: [Portion],
  pace: Parts,
  stores: [Store],
  floors: [Items],
  flows: [Flow],
  done: ProofOnly<List<Job>>,
) -> Parts {
  spec spares = above_floors(stores, floors)
  proved require floors.size == stores.size
  proved require are_distinct(stores_in(inputs), stores.size), are_flows_of(flows, done, spares)
  claim result == allowed(inputs, pace, spares, done)
  claim every input in inputs { result * input.count <= on_hand(spares, done, input.store) }

  var parts = pace
  for input in inputs {
    flow = flows[input.store]
    spare = stores[input.store].stock.total() - in_parts(floors[input.store])
    usable = max(spare + flow.made - flow.used, 0)
    if usable < parts * input.count { parts = usable / input.count }
  }

  parts
}

fn use_up(inputs: [Portion], parts: Parts, edit flows: [Flow]) fails TooLarge {
  proved require every input in inputs { input.store < flows.size }
  proved require every flow in flows { flow.used - flow.made <= flow.needed }
  claim if succeeds {
    every store, before in old flows {
      is_drawn(before, flows[store], parts * count_of(inputs, store))
    }
  }

  claim if fails {
    any store, before in old flows { is_too_large(before.used + parts * count_of(inputs, store)) }
  }

  for at, input in inputs {
    invariant every store, before in old flows {
      is_drawn(before, flows[store], parts * count_of(inputs[..at], store))
    }

    edit flow = flows[input.store]
    flow.used = add_times(flow.used, parts, input.count)
    if flow.used - flow.made > flow.needed { flow.needed = flow.used - flow.made }
  }
}

spec fn is_drawn(before: Flow, after: Flow, parts: Int) -> Bool {
  after.made == before.made
    and after.used == before.used + parts
    and after.needed == max(before.needed, after.used - after.made)
}

fn produce(outputs: [Portion], parts: Parts, edit flows: [Flow]) fails TooLarge {
  proved require every output in outputs { output.store < flows.size }
  claim if succeeds {
    every store, before in old flows {
      is_supplied(before, flows[store], parts * count_of(outputs, store))
    }
  }

  claim if fails {
    any store, before in old flows { is_too_large(before.made + parts * count_of(outputs, store)) }
  }

  for at, output in outputs {
    invariant every store, before in old flows {
      is_supplied(before, flows[store], parts * count_of(outputs[..at], store))
    }

    edit flow = flows[output.store]
    flow.made = add_times(flow.made, parts, output.count)
  }
}

spec fn is_supplied(before: Flow, after: Flow, parts: Int) -> Bool {
  after.made == before.made + parts and after.used == before.used and after.needed == before.needed
}
