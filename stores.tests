fn holding(items: Items) -> Store { Store { limit: 10, stock: Amount { items } } }

test "a store gains what's made and loses what's used" {
  expect holding(4).settled(Flow { made: in_parts(3), used: in_parts(1) }) == (holding(6), 0)
}

test "only what's left over at the end of a tick has to fit" {
  flow = Flow { made: in_parts(50), used: in_parts(45) }
  expect holding(9).settled(flow) == (holding(10), in_parts(4))
}

test "crumbs are set aside while the supply lasts" {
  store = Store { limit: 10, crumbs: 5 }
  expect store.settled(Flow { made: 10, used: 9 }) == (Store { limit: 10, crumbs: 6 }, 0)
  expect store.settled(Flow {}) == (Store { limit: 10, stock: Amount { parts: 5 } }, 0)
}

test "crumbs go back once there's stock to spare" {
  (store, _) = Store { limit: 10, crumbs: 5 }.settled(Flow { made: crumb_size })
  expect store == Store { limit: 10, stock: Amount { parts: crumb_size + 5 } }
}

test "crumbs go back once they make a whole item" {
  store = Store { limit: 10, crumbs: parts_per_item - 1 }
  expect store.settled(Flow { made: 10, used: 9 }) == (holding(1), 0)
}

test "a store with no room keeps no crumbs" {
  expect Store { limit: 0 }.settled(Flow { made: 10, used: 9 }) == (Store { limit: 0 }, 1)
}
