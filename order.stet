// The order in which workshops take their turns in a tick.

import ./workshops { Recipe }

// This workshop needs something that it makes, directly or through others.
pub data Loop { workshop: Size }

type Progress = unseen | waiting | placed

// Returns the workshops in their listed order, except that each one's suppliers are moved ahead of
// it. So goods can pass down a whole chain in one tick, and no workshop starves its own supplier.
pub fn work_order(recipes: [Recipe], store_count: Size) -> List<Size> fails Loop {
  proved require every recipe in recipes { recipe.is_sound(store_count) }
  claim terminates

  // Every workshop gets exactly one turn.
  claim if succeeds {
    every workshop in result { workshop < recipes.size }
  }

  claim if succeeds {
    every workshop in 0..recipes.size { result.count_of(workshop) == 1 }
  }

  var makers = makers_by_store(recipes, store_count)
  var order = List<Size>(), progress = List.filled(recipes.size, Progress.unseen)
  for first in 0..recipes.size {
    invariant are_workshops(makers, recipes.size), is_tracked(progress, order, :placed)
    invariant every workshop in 0..recipes.size { progress[workshop] is not :waiting }

    if progress[first] is :placed { continue }

    // Each of these is waiting for the one after it.
    var chain: List<Size> = [first]
    progress[first] = :waiting
    while chain.last() is some(workshop) {
      invariant is_tracked(progress, order, :placed), is_tracked(progress, chain, :waiting)
      invariant every earlier in 0..first { progress[earlier] is :placed }
      invariant progress[first] is not :unseen
      decreases 2 * progress.count(each => each is :unseen) + chain.size

      if next_supplier(recipes[workshop], edit makers, progress) is some(supplier) {
        if progress[supplier] is :waiting { fail Loop { workshop: supplier } }
        progress[supplier] = :waiting
        chain.push(supplier)
      } else {
        progress[workshop] = :placed
        order.push(workshop)
        _ = chain.pop()
      }
    }
  }

  order
}

// Says whether the list has just the workshops that are at this stage, once each.
spec fn is_tracked(progress: [Progress], list: [Size], stage: Progress) -> Bool {
  (every workshop in list { workshop < progress.size }) and every workshop in 0..progress.size {
    list.count_of(workshop) == if progress[workshop] == stage { 1 } else { 0 }
  }
}

spec fn are_workshops(makers: [List<Size>], workshop_count: Int) -> Bool {
  every list in makers {
    every maker in list { maker < workshop_count }
  }
}

// Returns the workshops that make each store's good, with the earliest listed at the end.
fn makers_by_store(recipes: [Recipe], store_count: Size) -> List<List<Size>> {
  proved require every recipe in recipes { recipe.is_sound(store_count) }
  claim result.size == store_count, are_workshops(result, recipes.size)

  var makers = List.filled(store_count, List<Size>())
  for workshop, recipe in reverse recipes {
    for output in recipe.outputs { makers[output.store].push(workshop) }
  }

  makers
}

// Returns the earliest listed workshop that makes one of the recipe's inputs and isn't placed yet.
// It drops the placed makers that it passes, so that they aren't looked at again.
fn next_supplier(recipe: Recipe, edit makers: [List<Size>], progress: [Progress]) -> Size? {
  proved require recipe.is_sound(makers.size), are_workshops(makers, progress.size)
  claim are_workshops(makers, progress.size)
  claim if result is some(supplier) {
    supplier < progress.size and progress[supplier] is not :placed
  }

  var earliest: Size? = none
  for input in recipe.inputs {
    edit unplaced = makers[input.store]
    while unplaced.last() is some(maker) and progress[maker] is :placed { _ = unplaced.pop() }
    if unplaced.last() is some(maker) { earliest = min(maker, earliest else maker) }
  }

  earliest
}
