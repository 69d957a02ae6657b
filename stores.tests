fn holding(items: Items) -> Store { Store { limit: 10, stock: Amount { items } } }

test "a store gains what's made and loses what's used" {
  expect holding(4).tidied(10, 0, Flow { made: in_parts(3), used: in_parts(1) }) == (holding(6), 0)
}

test "only what's left over at the end of a tick has to fit" {
  flow = Flow { made: in_parts(50), used: in_parts(45) }
  expect holding(9).tidied(10, 0, flow) == (holding(10), in_parts(4))
}

test "crumbs are set aside while the supply lasts" {
  store = Store { limit: 10, crumbs: 5 }
  expect store.tidied(10, 0, Flow { made: 10, used: 9 }) == (Store { limit: 10, crumbs: 6 }, 0)
  expect store.tidied(10, 0, Flow {}) == (Store { limit: 10, stock: Amount { parts: 5 } }, 0)
}

test "crumbs go back once there's stock to spare" {
  (store, _) = Store { limit: 10, crumbs: 5 }.tidied(10, 0, Flow { made: crumb_size })
  expect store == Store { limit: 10, stock: Amount { parts: crumb_size + 5 } }
}

test "crumbs go back once they make a whole item" {
  store = Store { limit: 10, crumbs: parts_per_item - 1 }
  expect store.tidied(10, 0, Flow { made: 10, used: 9 }) == (holding(1), 0)
}

test "a store with no room keeps no crumbs" {
  expect Store { limit: 0 }.tidied(0, 0, Flow { made: 10, used: 9 }) == (Store { limit: 0 }, 1)
}

test "a supplied store only sets aside what's above its floor" {
  above = each(0, 1, crumb_size - 1)
  flow = Flow { made: in_parts(1) + above }
  expect holding(3).tidied(10, 4, flow) == (Store { ..holding(4), crumbs: above }, 0)
}

test "crumbs go back once there's stock to spare above the floor, or they make a whole item" {
  (store, _) = Store { ..holding(4), crumbs: 5 }.tidied(10, 4, Flow { made: crumb_size })
  expect store == Store { limit: 10, stock: Amount { items: 4, parts: crumb_size + 5 } }
  nearly = Store { ..holding(4), crumbs: parts_per_item - 1 }
  expect nearly.tidied(10, 4, Flow { made: 10, used: 10 }) == (nearly, 0)
  expect nearly.tidied(10, 4, Flow { made: 10, used: 9 }) == (holding(5), 0)
}

test "a store below its floor sets nothing aside, and takes back its crumbs" {
  (store, _) = Store { limit: 10, crumbs: 5 }.tidied(10, 1, Flow { made: 10 })
  expect store == Store { limit: 10, stock: Amount { parts: 15 } }
}
