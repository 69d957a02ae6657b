// Quantities of goods. They're all whole numbers, of parts of an item.

import ./rulebook { is_too_large }

// This is a multiple of the seconds in a day, of 100 percent and of every number up to 16, so the
// usual speeds, boosts and recipes divide it exactly. Saved games depend on it.
export const parts_per_item = 86_400 * 100 * 720_720

// Rounding can leave a stock a little short for good. So an amount that's short of a whole number
// of items by less than this counts as that number, for affording an upgrade and for showing a
// player.
export const sliver_size = parts_per_item / 100_000

// This is the largest power of ten that a 64-bit integer holds.
export const max_items = 1_000_000_000_000_000_000

pub type Items = Int where 0 <= it <= max_items
pub type Fraction = Int where 0 <= it < parts_per_item

// A quantity as it's calculated with.
pub type Parts = i128 where 0 <= it < (i128(max_items) + 1) * parts_per_item

// A quantity as a caller sees and saves it: whole items, and the parts of one more.
pub data Amount { items: Items = 0, parts: Fraction = 0 }

// A speed or a total came to more than max_items.
pub data TooLarge {}

pub fn in_parts(items: Items) -> Parts { i128(items) * parts_per_item }

pub fn Amount.total(self) -> Parts {
  claim result == @items * parts_per_item + @parts

  in_parts(@items) + @parts
}

pub fn Amount.of(total: Parts) -> Amount {
  claim result.total() == total

  Amount { items: Int(total / parts_per_item), parts: Int(total % parts_per_item) }
}

// Returns `total + each * count`.
pub fn add_times(total: Parts, each: i128, count: i128) -> Parts fails TooLarge {
  claim if succeeds { result == total + each * count }
  claim if each * count >= 0 { fails == is_too_large(total + each * count) }

  product = each.checked_mul(count) else fail TooLarge {}
  sum = product.checked_add(total) else fail TooLarge {}
  Parts.of(sum) else fail TooLarge {}
}

pub fn divide_up(total: i128, each: i128) -> i128 {
  require total >= 0, each > 0
  claim result == (total + each - 1) / each
  claim result * each >= total > (result - 1) * each

  if total == 0 { 0 } else { (total - 1) / each + 1 }
}

// Returns `a * b / divisor`, rounded up. The product needn't fit in 128 bits.
pub fn scale_up(a: i128, b: i128, divisor: Int) -> Parts fails TooLarge {
  spec exact = (a * b + divisor - 1) / divisor
  require a >= 0, b >= 0, divisor > 0
  claim if succeeds { result == exact }
  claim fails == is_too_large(exact)

  if a.checked_mul(b) is some(product) {
    return Parts.of(divide_up(product, divisor)) else fail TooLarge {}
  }

  // Whole multiples of the divisor are taken out of each factor, which leaves a product that fits.
  (a_rest, b_rest) = (a % divisor, b % divisor)
  prove a * b == (a / divisor * b + a_rest * (b / divisor)) * divisor + a_rest * b_rest
  rest = Parts.of(divide_up(a_rest * b_rest, divisor)) else fail TooLarge {}
  prove exact == a / divisor * b + a_rest * (b / divisor) + rest
  add_times(add_times(rest, a_rest, b / divisor), a / divisor, b)
}
