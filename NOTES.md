# Notes

## Open questions
None.

## Rules that always hold
1. However long I'm away and however often I look in, I get exactly what playing every tick would
   have given me, and the accounts of short advances add up to that of one long one.
2. None of my stores ever goes below zero or above its limit. Here and below, that's its own limit
   and any room that I'm renting at the time, up to 10^18. Renting never changes the store's own
   limit, or what an upgrade raises it to.
3. Nothing appears or vanishes, even when a sliver is forgiven: the account explains every part of
   every change in a store. Goods are only wasted when their store is full, rented room and all, or
   as rule 4 says.
4. When a rent ends, what no longer fits is wasted as soon as its last tick has been played, and the
   account says so. That includes crumbs, and any reserve or savings above the new limit, but the
   loss doesn't make that tick count as ending below the floor. A boost that begins or an upgrade that
   takes effect at that moment counts before anything is wasted, and an upgrade that would start in
   the next tick comes too late.
5. My queued upgrade starts on the first tick when it's next in line and the counts that I'm shown
   cover its cost, and I pay for it once. An amount that's short of a whole number by a sliver, which
   is less than a hundred-thousandth of an item, counts as that number.
6. A scarce good goes to the workshop that's listed first, unless a later one has to go early to
   supply it or one that's listed before it. A rival only gets what that workshop can't use in the
   tick.
7. No workshop ever takes one of my stores below its floor, or takes from one that's below it. The
   floor is the larger of the store's reserve and its share of the cost that's being saved for, but
   at most its limit. It doesn't bind upgrades.
8. No workshop in an accepted world runs more than 0.2% faster than its speed and boosts say.
9. Catching up takes time for what happened while I was away, such as a store reaching its floor,
   and not for how long I was away.
10. I'm never turned away unless my world really has a wrong name or number, a loop, a clock that went
    back, a speed or a total past 10^18, or a speed that takes more than 10^10 ticks for each batch.

## Other rules
- An upgrade that can't be afforded holds up those behind it, even for ever.
- A marked upgrade is saved for even if it costs more than a store can hold. The store then fills,
  and its workshops get what would have overflowed.
- If the server moves a started upgrade down the queue, it pauses and isn't paid for again, and saving
  looks past it. If the server removes it, any refund is the server's job.
- A tick counts as ending below a store's floor even if no workshop wanted the good, and that count is
  never refused as too large.
- A boost can't slow a workshop. One that ends before it begins does nothing.
- A speed is too large if, with its boosts, it passes 10^18 batches in a tick that's played, even if
  the workshop has nothing to work with. Its batches and ticks alone don't make it so.
- A workshop or a store may have an empty name, but an upgrade can't name it. A boost can name such a
  workshop, and not such a store.
- The demo refuses a game that gives the same store, the same good in one recipe or cost, or the same
  field twice in one place, and names it. Case matters in a good's name, and not in a field's.
- The demo saves last, so a run that fails leaves the game as it was, even if it printed a report.
  That's what happens if the folder to save in doesn't exist, and nothing is created.
- The demo's save replaces the file whole, so another hard link to it keeps the old game, and of two
  saves at once, the later wins. A saved game keeps its permissions, and a new one is private.
- The demo saves to the plain file that a symbolic link leads to, and leaves the link. It refuses
  anything else that has the name and isn't a plain file, before it loads the game.
