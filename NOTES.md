# Notes

## Open questions
- SPEC.md doesn't say what a tick does. Production here is a flow: a press that takes 20 ticks a
  batch does a twentieth of a batch in each, and stores count whole numbers of tiny parts of an
  item. If batches had to come out whole, every batch would be a turning point, and a busy world
  would have one on almost every tick. Is a flow what the game wants?
- A workshop whose store is full keeps working, and what doesn't fit is wasted, since SPEC.md asks
  for an account of waste. Should some workshops pause instead, and save their ingredients?
- Crumbs make a whole item as often as every 6 million ticks, and each time costs a few jumps. So
  rule 6 counts that as something that happened, and nothing limits how long an absence may be.
  Three weeks given in nanoseconds can take minutes, and a call can't be canceled. Should an advance
  of, say, over a century be refused as a wrong clock?
- SPEC.md gives no sizes. Each jump looks at the whole world, so 1,000 boosts at different times take
  about 10 ms, and 30,000 about 15 s. Will a world have more than a few thousand boosts or workshops?
  If so, a jump should only look at what changed, which is a larger design to prove.
- Three weeks at 10^12 items a tick are refused, even if nearly all are wasted, because the account
  would pass 10^18. Daily visits to the same world are accepted. Will the game get that far? If so,
  the account needs wider numbers.
- A starved workshop's share is rounded down, and a later rival may take the few parts that it leaves.
  So a press that needs 17 apples, and is handed just 17 one by one, can stay a few parts short of its
  juice for good, and an upgrade that costs that juice never starts. Is that acceptable? The
  alternative is to keep those parts for the press, which changes what a tick does.

## Rules that always hold
1. Coming back after three weeks gives me exactly what playing every tick would have.
2. It makes no difference how often I look in: one long advance gives the same state as many short
   ones.
3. None of my stores ever goes below zero or above its limit.
4. My queued upgrade starts on the first tick when it's next in line and I can afford it, and I pay
   for it once.
5. Nothing appears or vanishes: the account explains every change in a store, and goods are only
   wasted when their store is full.
6. Catching up takes time for what happened while I was away, and not for how long I was away.
7. I'm never turned away unless my world really has a wrong name or number, a loop, a clock that went
   back, or a speed or a total past 10^18.
8. A scarce good goes to the workshop that's listed first, unless a later one has to go early to
   supply it or one that's listed before it. A rival only gets what that workshop can't use in the
   tick.

## Other rules
- An upgrade that can't be afforded holds up those behind it, even for ever. Nothing is saved up for
  it, so a workshop that uses a good as fast as it's made can keep it waiting.
- An upgrade takes at least one tick, and changes one workshop's speed or one store's limit. To have
  one build a new workshop, list that workshop from the start with a speed of 0 batches.
- An upgrade's cost comes out of whole items of stock, and never out of crumbs.
- If the server moves a started upgrade down the queue, it pauses and isn't paid for again. If the
  server removes it, any refund is the server's job.
- A boost can't slow a workshop. One that ends before it begins does nothing.
- A speed that doesn't divide an item's parts is rounded up by less than a part in each tick, so a
  batch is never late on that account. A starved workshop's share is rounded down, so its batch can
  be.
- A speed is too large if, with its boosts, it passes 10^18 batches in a tick that's played, even if
  the workshop has nothing to work with. Its batches and ticks alone don't make it so.
- A saved game whose store is over its limit is refused, and not trimmed.
- A workshop or a store may have an empty name, but an upgrade can't name it.
- The demo saves last, so a run that fails leaves the game as it was, even if it printed a report. A
  saved game keeps its permissions, and a new one is private. Of two saves at once, the later wins.
