// The order in which workshops take their turns in a tick.

import ./workshops { Recipe }

// This workshop needs something that it makes, directly or through others.
pub data Loop { workshop: Size }

type Progress = unseen | waiting | placed

// Returns the workshops in their listed order, except that each one's suppliers are moved ahead of
// it. So goods can pass down a whole chain in one tick, and no workshop starves its own supplier.
pub fn work_order(recipes: [Recipe], store_count: Size) -> List<Size> fails Loop {
  claim if succeeds {
    every workshop in result { workshop < recipes.size }
  }

  // Each store's makers that may not have been placed yet, with the earliest listed at the end.
  var makers = List.filled(store_count, List<Size>())
  for workshop, recipe in reverse recipes {
    for output in recipe.outputs { makers[output.store].push(workshop) }
  }

  var order = List<Size>(), progress = List.filled(recipes.size, Progress.unseen)
  for first in 0..recipes.size {
    if progress[first] is :placed { continue }

    // Each of these is waiting for the one after it.
    var chain: List<Size> = [first]
    while chain.last() is some(workshop) {
      progress[workshop] = :waiting
      if next_supplier(recipes[workshop], edit makers, progress) is some(supplier) {
        if progress[supplier] is :waiting { fail Loop { workshop: supplier } }
        chain.push(supplier)
      } else {
        progress[workshop] = :placed
        order.push(workshop)
        _ = chain.pop()
      }
    }
  }

  order
}

// Returns the earliest listed workshop that makes one of the recipe's inputs and isn't placed yet.
fn next_supplier(recipe: Recipe, edit makers: [List<Size>], progress: [Progress]) -> Size? {
  for input in recipe.inputs {
    edit unplaced = makers[input.store]
    while unplaced.last() is some(maker) and progress[maker] is :placed { _ = unplaced.pop() }
  }

  recipe.inputs.filter_map(input => makers[input.store].last()).min()
}
