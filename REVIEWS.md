# Reviews

## 2027-01-07, of ebdc037
**No bug found.**

### What was tried
The library was called from Go, in a copy that isn't committed.
- 12,000 new generated worlds with reserves, marks and rented room, against the model in Go for 400
  ticks each. Some had the largest numbers, and a third were near the clock's last tick. About 6,900
  were also advanced by three years, both at once and in random visits that saved and loaded the
  game. All agreed.
- A search for a world that can't be jumped over: 5 million random ones of up to 19 stores, and then
  three minutes of changing worlds to get more jumps. The worst took 334 jumps for three weeks, with
  15 stores. That's over the tests' ten for each store, as README.md allows, but it's harmless.
- Size: a chain of 100,000 workshops listed backwards (0.4 s), 3,000 identical rivals (8 ms), 3,000
  rents in a row (0.1 s), 3,000 of everything (4 s), and 1,000 of everything for a century (0.3 s).
- 450,000 calls, of which two thirds were refused, with no growth in memory. 5,000 goroutines at
  once. Go's race and cgo pointer checks, on the tests of goroutines and barns.
- The demo, with a game that's cut short, empty, doubled, piped in or reached through a link.

### For the owner to decide
None of these breaks a written rule, but each could hurt a player. The first three come from NOTES.md's
open question, and use go/cmd/welcome/barn.json where no other file is named.
1. **A rent for exactly the absence saves nothing.** Give orchard.json 30,000 extra room for juice,
   from 0 until 1,814,400, and come back after those three weeks. There are 800 juice and 28,065 were
   wasted, just as with no barn. One more tick of rent gives 28,865 juice and no waste.
2. **Renting can leave a player worse off than not renting.** Give wood a reserve of 100 and planks a
   limit of 1,000, and add a saw that turns 1 wood into 1 plank in 30 ticks. At 12,000 there are 40
   wood and 100 planks. With no barn there are 40 wood and 160 planks. The floor rose with the barn,
   so 60 wood were kept from the saw and then wasted.
3. **An upgrade can miss a barn's goods by one tick.** End the barn at 5,400, and queue a shed that
   costs 90 wood. The 90th wood arrives in the barn's last tick, 50 are wasted, and the shed never
   starts. Likewise, a free loft that raises wood's limit to 100 and takes 12,001 ticks leaves 40 wood.
4. **Rounding can leave a batch short for good even with no rival.** README.md only warns of rivals.
   An axe turns a stock of 17 trees into 17 wood, and a yard turns 17 wood into 1 boat, each at a batch
   in 60 ticks. If wood has a limit of 5, the boat is made, and an upgrade that costs it starts at
   1,022. If wood is also full with a reserve of 5, or has a limit of 0, there's no room for crumbs.
   The boat stays 960 parts short, and the upgrade never starts.
5. **The demo's save replaces a link, and doesn't follow it.** With cur.json a link to
   saves/alice.json, `welcome -away 1h -save cur.json cur.json` succeeds without a warning. cur.json
   is then a plain file at tick 3,600, and saves/alice.json is still at tick 0.
6. **The demo takes the later of two stores with one name,** without a warning. A hand-edited game
   that lists wood twice loses the first one's stock.
7. **A very long queue is slow,** and README.md's limit on size doesn't name upgrades. In a world of
   four stores, 10,000 upgrades that all finish take 0.1 s, and 100,000 take 19 s.
