# Notes

## Open questions
None.

## Rules that always hold
1. Coming back after three weeks gives me exactly what playing every tick would have, with or
   without reserves, saving up and rented room.
2. It makes no difference how often I look in: one long advance gives the same state as many short
   ones, and their accounts add up to its own.
3. None of my stores ever goes below zero or above its limit. Here and below, that's its own limit
   and any room that I'm renting at the time, up to 10^18.
4. My queued upgrade starts on the first tick when it's next in line and the counts that I'm shown
   cover its cost, and I pay for it once. An amount that's short of a whole number by a sliver, which
   is less than a hundred-thousandth of an item, counts as that number.
5. Nothing appears or vanishes, even when a sliver is forgiven: the account explains every part of
   every change in a store, and goods are only wasted when their store is full.
6. Catching up takes time for what happened while I was away, such as a store reaching its floor,
   and not for how long I was away.
7. I'm never turned away unless my world really has a wrong name or number, a loop, a clock that went
   back, a speed or a total past 10^18, or a speed that takes more than 10^10 ticks for each batch.
8. A scarce good goes to the workshop that's listed first, unless a later one has to go early to
   supply it or one that's listed before it. A rival only gets what that workshop can't use in the
   tick.
9. No workshop ever takes one of my stores below its floor, or takes from one that's below it. The
   floor is the larger of the store's reserve and its share of the cost that's being saved for, but
   at most its limit. It doesn't bind upgrades.
10. While I rent room, what my workshops make fills it before any is wasted.
11. Renting never changes my store's own limit, or what an upgrade raises it to.
12. When a rent ends, what no longer fits is wasted as soon as the boost's last tick has been played,
    and the account says so.
13. No workshop in an accepted world runs more than 0.2% faster than its speed and boosts say.

## Other rules
- An upgrade that can't be afforded holds up those behind it, even for ever. Unless it's marked,
  nothing is saved for it or for them, so a workshop that uses a good as fast as it's made can keep
  it waiting.
- A marked upgrade is saved for even if it costs more than a store can hold. The store then fills,
  and its workshops get what would have overflowed.
- A mark does nothing once its upgrade is paid for. Saving looks past paid upgrades, wherever the
  server has put them.
- A store takes back its crumbs before a tick is counted as ending below its floor. The tick counts
  even if no workshop wanted the good, and the count is never refused as too large.
- An upgrade takes at least one tick, and changes one workshop's speed or one store's limit. To have
  one build a new workshop, list that workshop from the start with a speed of 0 batches.
- A store that's a sliver short of its floor is shown as holding it, but the tick still counts as
  ending below the floor.
- If the server moves a started upgrade down the queue, it pauses and isn't paid for again. If the
  server removes it, any refund is the server's job.
- A boost can't slow a workshop. One that ends before it begins does nothing.
- A speed that doesn't divide an item's parts is rounded up by less than a part in each tick, so a
  batch is never late on that account. A starved workshop's share is rounded down, so its batch can
  be.
- A speed is too large if, with its boosts, it passes 10^18 batches in a tick that's played, even if
  the workshop has nothing to work with. Its batches and ticks alone don't make it so.
- A saved game's limits are those of its next tick, and the demo shows those. One whose store is over
  its limit is refused, and not trimmed, even if that's because the server took a boost away.
- When rented room ends, a boost that begins or an upgrade that takes effect at that same moment
  counts before anything is wasted. An upgrade that would start in the next tick comes too late to
  spend the excess.
- What's lost when rented room ends includes crumbs, and any reserve or savings above the new limit.
  That loss doesn't make the boost's last tick count as ending below its floor.
- A workshop or a store may have an empty name, but an upgrade can't name it. A boost can name such a
  workshop, and not such a store.
- The demo saves last, so a run that fails leaves the game as it was, even if it printed a report. A
  saved game keeps its permissions, and a new one is private. Of two saves at once, the later wins.
- The demo saves to the plain file that a symbolic link leads to, and leaves the link. It refuses
  anything else that has the name and isn't a plain file, before it loads the game. A save replaces
  the file whole, so another hard link to it keeps the old game.
- The demo refuses a game that gives the same store, the same good in one recipe or cost, or the same
  field twice in one place, and names it. Case matters in a good's name, and not in a field's.
- The demo refuses an absence that isn't a whole number of seconds.
