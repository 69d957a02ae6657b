import ./workshops { Portion }

type Good = Size where it < 5

fn recipe(inputs: [Good], outputs: [Good]) -> Recipe {
  Recipe {
    inputs: inputs.map(store => Portion { store, count: 1 }),
    outputs: outputs.map(store => Portion { store, count: 1 }),
  }
}

fn feeds(maker: Recipe, user: Recipe) -> Bool {
  maker.outputs.any(output => user.inputs.any(input => input.store == output.store))
}

expect work_order([], 0) == []
expect work_order([recipe([1], [2]), recipe([0], [1]), recipe([], [0])], 3) == [2, 1, 0]
expect work_order([recipe([], [0]), recipe([1], [1])], 2) fails Loop { workshop: 1 }
expect work_order([recipe([0], [1]), recipe([1], [0])], 2) fails Loop { workshop: 0 }

test "a workshop keeps its place ahead of a rival while its suppliers are moved" {
  recipes = [recipe([2, 1, 0], [3]), recipe([0], [4]), recipe([0], [1]), recipe([0], [2])]
  expect work_order(recipes, 5) == [2, 3, 0, 1]
}

test "suppliers go first, and only a real loop is refused" (pairs: List<(Good, Good, Good)>) {
  recipes = pairs.first_items(4).map(((a, b, made)) => recipe([a, b], [made]))

  // Workshops without suppliers are struck off until there are none, which leaves any loops.
  var left = copy recipes
  while left.find_where(user => not left.any(maker => feeds(maker, user))) is some(at) {
    _ = left.remove(at)
  }

  if not left.is_empty() {
    expect work_order(recipes, 5) fails Loop { .. }
    return
  }

  order = work_order(recipes, 5)
  expect order.sorted() == List.filled_by(recipes.size, at => Size(at))
  for turn, user in order {
    expect not order[turn..].any(maker => feeds(recipes[maker], recipes[user]))
  }
}
