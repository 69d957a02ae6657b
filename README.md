# idle

A library that advances a game's production chains through weeks of absence, for a server in Go.

## What a tick does
1. If the first upgrade in the queue hasn't started and the stores hold its cost, it's paid for and
   starts.
2. Each workshop does one tick's share of its batches, or as much as its scarcest input allows. They
   go in their listed order, except that a workshop's suppliers go ahead of it.
3. Whatever doesn't fit in a store is wasted. If a store was supplied, and less than a million parts
   are left in it, they're set aside as `Crumbs`. Those go back when the supply stops, when there's
   stock to spare or when they make a whole item.
4. An upgrade that has now been built for all of its ticks takes effect.
