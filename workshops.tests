import ./amounts { Amount }

const apples = 0
const sugar = 1
const juice = 2

fn recipe(inputs: [(Size, Count)], outputs: [(Size, Count)]) -> Recipe {
  Recipe {
    inputs: inputs.map(((store, count)) => Portion { store, count }),
    outputs: outputs.map(((store, count)) => Portion { store, count }),
  }
}

// Returns the parts that are made and used of each good, given the parts above a floor of one item.
fn worked(recipes: [Recipe], paces: [Parts], spares: [Int]) -> List<(Parts, Parts)> {
  stores = spares.map(spare => Store { limit: 2, stock: Amount.of(parts_per_item + spare) })
  floors = List.filled(stores.size, Items(1))
  work(recipes, List.filled_by(recipes.size, at => Size(at)), paces, stores, floors)
    .map(flow => (flow.made, flow.used))
}

expect Speed { batches: 3, ticks: 60 }.pace(100) * 20 == parts_per_item
expect Speed { batches: 1, ticks: 17 }.pace(100) * 17 >= parts_per_item
expect Speed { batches: 0, ticks: 17 }.pace(100) == 0

test "a workshop with enough of everything works at its pace" {
  press = recipe([(apples, 3), (sugar, 1)], [(juice, 2)])
  expect worked([press], [5], [100, 100, 0]) == [(0, 15), (0, 5), (10, 0)]
}

test "the scarcest input holds a workshop back" {
  press = recipe([(apples, 3), (sugar, 1)], [(juice, 2)])
  expect worked([press], [5], [11, 100, 0]) == [(0, 9), (0, 3), (6, 0)]
  expect worked([press], [5], [11, 0, 0]) == [(0, 0), (0, 0), (0, 0)]
}

test "workshops share what was just made in their order" {
  orchard = recipe([], [(apples, 1)])
  press = recipe([(apples, 3)], [(juice, 1)])
  boiler = recipe([(apples, 1)], [(sugar, 1)])
  expect worked([orchard, press, boiler], [10, 2, 9], [0, 0, 0]) == [(10, 10), (4, 0), (2, 0)]
}

test "what was just made goes to a store's floor before any workshop gets it" {
  (orchard, press) = (recipe([], [(apples, 1)]), recipe([(apples, 3)], [(juice, 1)]))
  expect worked([orchard, press], [10, 5], [-3, 0, 0]) == [(10, 6), (0, 0), (2, 0)]
  expect worked([orchard, press], [10, 5], [-30, 0, 0]) == [(10, 0), (0, 0), (0, 0)]
}
