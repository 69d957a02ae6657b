// The order in which workshops take their turns in a tick.

part proofs/order

import ./rulebook { Chain, depends_on, first_turns, has_loop, lists, supplies, taker, turn_order }
import ./workshops { Recipe }

// This workshop needs something that it makes, directly or through others.
pub data Loop { workshop: Size }

type Progress = unseen | waiting | placed

// Says whether every workshop gets exactly one turn, and nothing else gets any.
pub spec fn gives_one_turn_each(order: [Size], recipes: [Recipe]) -> Bool {
  (every workshop in order { workshop < recipes.size })
    and every workshop in 0..recipes.size { order.count_of(workshop) == 1 }
}

// Says whether every workshop's turn comes after those of all its suppliers.
pub spec fn puts_suppliers_first(order: [Size], recipes: [Recipe]) -> Bool {
  every turn, user in order {
    every maker in 0..recipes.size {
      if supplies(recipes, maker, user) { order[..turn].has(maker) }
    }
  }
}

// Says whether a workshop only goes ahead of an earlier listed one in order to supply it, or to
// supply one that's listed earlier still.
pub spec fn keeps_rivals_in_place(order: [Size], recipes: [Recipe]) -> Bool {
  every turn, workshop in order {
    every rival in 0..workshop {
      order[..turn].has(rival) or any user in 0..=rival { depends_on(recipes, user, workshop) }
    }
  }
}

// Returns the workshops in their listed order, except that each one's suppliers are moved ahead of
// it. So goods can pass down a whole chain in one tick, and no workshop starves its own supplier.
pub fn work_order(recipes: [Recipe], store_count: Size) -> List<Size> fails Loop {
  proved require every recipe in recipes { recipe.has_valid_names(store_count) }
  claim terminates
  claim if succeeds { result == turn_order(recipes) }

  // It's refused just when there's a loop, and the workshop that's named is in one.
  claim fails == has_loop(recipes)
  claim if fails Loop { workshop } { depends_on(recipes, workshop, workshop) }

  // Nobody loses a scarce good by being given the wrong turn.
  claim if succeeds {
    puts_suppliers_first(result, recipes) and keeps_rivals_in_place(result, recipes)
  }

  claim if succeeds { gives_one_turn_each(result, recipes) }

  var makers = makers_by_store(recipes, store_count)
  var order = List<Size>(), progress = List.filled(recipes.size, Progress.unseen)
  for first in 0..recipes.size {
    // Only placed workshops have been dropped from the makers, and just those have had a turn.
    invariant are_makers(makers, recipes, progress), is_tracked(progress, order, :placed)
    invariant order.size + progress.count(each => each is :unseen) == recipes.size
    invariant every earlier in 0..first { progress[earlier] is :placed }
    invariant every workshop in 0..recipes.size { progress[workshop] is not :waiting }

    // The turns so far are the rulebook's.
    invariant order == first_turns(recipes, order.size)

    if progress[first] is :placed { continue }

    // Each of these is waiting for the one after it.
    var chain: List<Size> = [first]
    progress[first] = :waiting
    while chain.last() is some(workshop) {
      invariant is_tracked(progress, order, :placed), is_tracked(progress, chain, :waiting)
      invariant every earlier in 0..first { progress[earlier] is :placed }
      invariant are_makers(makers, recipes, progress), order == first_turns(recipes, order.size)
      invariant order.size + chain.size + progress.count(each => each is :unseen) == recipes.size
      invariant if chain.size > 0 { chain[0] == first }
      invariant every at in 1..chain.size {
        is_awaited(recipes, progress, chain[at - 1], chain[at])
      }

      // No turn that's been given so far is unfair.
      invariant puts_suppliers_first(order, recipes), keeps_rivals_in_place(order, recipes)

      decreases 2 * progress.count(each => each is :unseen) + chain.size

      if next_supplier(recipes, workshop, edit makers, progress) is some(supplier) {
        if progress[supplier] is :waiting {
          proof chain_closes(recipes, chain, supplier)
          fail Loop { workshop: supplier }
        }

        progress[supplier] = :waiting
        chain.push(supplier)
      } else {
        proof turn_follows_the_rulebook(recipes, progress, order, chain)
        proof turn_is_fair(recipes, progress, order, chain)
        progress[workshop] = :placed
        order.push(workshop)
        _ = chain.pop()
      }
    }
  }

  proof order_rules_out_loops(recipes, order)
  order
}

// Returns the workshops that make each store's good, with the earliest listed at the end.
fn makers_by_store(recipes: [Recipe], store_count: Size) -> List<List<Size>> {
  proved require every recipe in recipes { recipe.has_valid_names(store_count) }
  claim result.size == store_count
  claim every store, list in result { is_stack_of_makers(list, recipes, store) }
  claim every store, list in result {
    every maker, recipe in recipes {
      if lists(recipe.outputs, store) { list.has(maker) }
    }
  }

  var makers = List.filled(store_count, List<Size>())
  for workshop, recipe in reverse recipes {
    invariant every list in makers {
      every maker in list { maker >= workshop }
    }

    invariant every store, list in makers {
      every maker in workshop..recipes.size {
        if lists(recipes[maker].outputs, store) { list.has(maker) }
      }
    }

    for output in recipe.outputs { makers[output.store].push(workshop) }
  }

  makers
}

// Returns the earliest listed workshop that makes one of the user's inputs and isn't placed yet. It
// drops the placed makers that it passes, so that they aren't looked at again.
fn next_supplier(
  recipes: [Recipe],
  user: Size,
  edit makers: [List<Size>],
  progress: [Progress],
) -> Size? {
  proved require user < recipes.size, recipes[user].has_valid_names(makers.size)
  proved require are_makers(makers, recipes, progress)
  claim are_makers(makers, recipes, progress)
  claim if result is some(supplier) {
    is_awaited(recipes, progress, user, supplier)
  } else {
    are_placed(recipes, progress, user, recipes.size)
  }

  var earliest: Size? = none
  for at, input in recipes[user].inputs {
    invariant are_makers(makers, recipes, progress)
    invariant if earliest is some(maker) {
      supplies(recipes, maker, user) and progress[maker] is not :placed
    }

    invariant every seen in recipes[user].inputs[..at] {
      every maker in 0..(earliest else recipes.size) {
        if lists(recipes[maker].outputs, seen.store) { progress[maker] is :placed }
      }
    }

    edit unplaced = makers[input.store]
    while unplaced.last() is some(maker) and progress[maker] is :placed { _ = unplaced.pop() }
    if unplaced.last() is some(maker) { earliest = min(maker, earliest else maker) }
  }

  earliest
}
