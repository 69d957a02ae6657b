expect Amount.of(in_parts(7) + 5) == Amount { items: 7, parts: 5 }
expect Amount.of(parts_per_item - 1).items == 0
expect [0, 1, 3, 4].map(total => divide_up(total, 3)) == [0, 1, 1, 2]
expect add_times(1, 2, 3) == 7

test "a total may reach the largest number of items, but not pass it" {
  expect add_times(0, parts_per_item, max_items) == in_parts(max_items)
  expect add_times(parts_per_item, parts_per_item, max_items) fails TooLarge {}
  expect add_times(0, in_parts(max_items), max_items) fails TooLarge {}
}

test "a product that doesn't fit in 128 bits is still divided exactly" {
  (a, b) = (i128(max_items) * 1000 + 1, i128(max_items) + 1)
  expect scale_up(a, b, max_items) == i128(max_items) * 1000 + 1002
  expect scale_up(a, b, 1000) fails TooLarge {}
}
