// Why the search in order.stet finds the rulebook's order of turns, or else a real loop.

part of order

// Says whether the list has just the workshops that are at this stage, once each.
spec fn is_tracked(progress: [Progress], list: [Size], stage: Progress) -> Bool {
  (every workshop in list { workshop < progress.size }) and every workshop in 0..progress.size {
    list.count_of(workshop) == if progress[workshop] == stage { 1 } else { 0 }
  }
}

// Says whether `maker` is the earliest listed of the user's suppliers that isn't placed.
spec fn is_awaited(recipes: [Recipe], progress: [Progress], user: Int, maker: Int) -> Bool {
  supplies(recipes, maker, user)
    and maker < progress.size
    and progress[maker] is not :placed
    and are_placed(recipes, progress, user, maker)
}

// Says whether the user's suppliers that are listed before `end` are all placed.
spec fn are_placed(recipes: [Recipe], progress: [Progress], user: Int, end: Int) -> Bool {
  every maker in 0..min(end, progress.size) {
    if supplies(recipes, maker, user) { progress[maker] is :placed }
  }
}

// Says whether each workshop in the chain waits for the next, and the last waits for none.
spec fn is_whole_chain(chain: [Size], recipes: [Recipe], progress: [Progress]) -> Bool {
  0 < chain.size <= recipes.size
    and (every at in 1..chain.size { is_awaited(recipes, progress, chain[at - 1], chain[at]) })
    and are_placed(recipes, progress, chain[chain.size - 1], recipes.size)
}

// If such a chain starts at the earliest workshop that's left, the next turn goes to its last.
proof fn turn_follows_the_rulebook(
  recipes: [Recipe],
  progress: [Progress],
  order: [Size],
  chain: [Size],
) {
  require progress.size == recipes.size, is_tracked(progress, order, :placed)
  require is_whole_chain(chain, recipes, progress), order == first_turns(recipes, order.size)
  require chain[0] < recipes.size, progress[chain[0]] is not :placed
  require every earlier in 0..chain[0] { progress[earlier] is :placed }

  claim first_turns(recipes, order.size + 1) == order + [chain[chain.size - 1]]

  prove every each in 0..recipes.size { order.has(each) == (progress[each] is :placed) }
  prove range_list(0, recipes.size)[chain[0]] == chain[0]

  chain_ends_with_the_taker(recipes, progress, order, chain, 0)
}

// The rulebook passes a turn along the same chain.
proof fn chain_ends_with_the_taker(
  recipes: [Recipe],
  progress: [Progress],
  order: [Size],
  chain: [Size],
  from: Int,
) {
  spec last = chain[chain.size - 1]

  require progress.size == recipes.size, is_tracked(progress, order, :placed)
  require is_whole_chain(chain, recipes, progress), 0 <= from < chain.size

  claim taker(recipes, order, chain[from], recipes.size - from) == last

  decreases chain.size - from

  prove every each in 0..recipes.size { order.has(each) == (progress[each] is :placed) }
  if from + 1 < chain.size {
    chain_ends_with_the_taker(recipes, progress, order, chain, from + 1)
    prove range_list(0, recipes.size)[chain[from + 1]] == chain[from + 1]
  }
}

proof fn chain_is_a_dependence(recipes: [Recipe], links: [Int]) {
  require links.size >= 2, every at in 1..links.size { supplies(recipes, links[at], links[at - 1]) }
  claim depends_on(recipes, links[0], links[links.size - 1])

  prove Chain { links }.leads(recipes, links[0], links[links.size - 1])
}

// A chain whose last workshop is supplied by one that's already in it has a loop.
proof fn chain_closes(recipes: [Recipe], chain: [Size], supplier: Size) {
  require every at in 1..chain.size { supplies(recipes, chain[at], chain[at - 1]) }
  require chain.has(supplier), supplies(recipes, supplier, chain[chain.size - 1])
  claim depends_on(recipes, supplier, supplier)

  if chain.find(supplier) is some(at) { chain_is_a_dependence(recipes, chain[at..] + [supplier]) }
}

// The last of a whole chain comes after its suppliers, and only goes early for the first's sake.
proof fn turn_is_fair(recipes: [Recipe], progress: [Progress], order: [Size], chain: [Size]) {
  spec longer = order + [chain[chain.size - 1]]

  require progress.size == recipes.size, is_tracked(progress, order, :placed)
  require is_whole_chain(chain, recipes, progress), chain[0] < recipes.size
  require every earlier in 0..chain[0] { progress[earlier] is :placed }
  require puts_suppliers_first(order, recipes), keeps_rivals_in_place(order, recipes)

  claim puts_suppliers_first(longer, recipes), keeps_rivals_in_place(longer, recipes)

  prove every turn in 0..=order.size { longer[..turn] == order[..turn] }
  if chain.size > 1 { chain_is_a_dependence(recipes, chain) }
}

// If suppliers go first, all that a workshop depends on have earlier turns than it does.
proof fn chain_goes_first(recipes: [Recipe], order: [Size], turn: Int, chain: Chain, at: Int) {
  require puts_suppliers_first(order, recipes), 0 <= turn < order.size, 1 <= at < chain.links.size
  require chain.leads(recipes, order[turn], order[turn])
  claim any earlier in 0..turn { order[earlier] == chain.links[at] }

  decreases at

  if at > 1 { chain_goes_first(recipes, order, turn, chain, at - 1) }
}

// So if each has one turn, none depends on itself.
proof fn order_rules_out_loops(recipes: [Recipe], order: [Size]) {
  require puts_suppliers_first(order, recipes), gives_one_turn_each(order, recipes)
  claim not has_loop(recipes)

  prove every workshop in 0..recipes.size {
    every chain: Chain { not chain.leads(recipes, workshop, workshop) }
  } by {
    if order.find_where(each => each == workshop) is some(turn) {
      chain_goes_first(recipes, order, turn, chain, chain.links.size - 1)
    }
  }
}

// Says whether the list has only makers of the store's good, with the earliest listed at the end.
spec fn is_stack_of_makers(list: [Size], recipes: [Recipe], store: Int) -> Bool {
  every at, maker in list {
    maker < recipes.size
      and lists(recipes[maker].outputs, store)
      and every before in 0..at { list[before] >= maker }
  }
}

// Says whether each store has such a list, which only leaves out makers that are placed.
spec fn are_makers(makers: [List<Size>], recipes: [Recipe], progress: [Progress]) -> Bool {
  progress.size == recipes.size and every store, list in makers {
    is_stack_of_makers(list, recipes, store) and every maker, recipe in recipes {
      if lists(recipe.outputs, store) { progress[maker] is :placed or list.has(maker) }
    }
  }
}
