# Reviews

## 2027-01-07, of ebdc037
**No bug found.**

### What was tried
The library was called from Go, in a copy that isn't committed.
- 12,000 new generated worlds with reserves, marks and rented room, against the model in Go for 400
  ticks each. Some had the largest numbers, and a third were near the clock's last tick. About 6,900
  were also advanced by three years, both at once and in random visits that saved and loaded the
  game. All agreed.
- A search for a world that can't be jumped over: 5 million random ones of up to 19 stores, and then
  three minutes of changing worlds to get more jumps. The worst took 334 jumps for three weeks, with
  15 stores. That's over the tests' ten for each store, as README.md allows, but it's harmless.
- Size: a chain of 100,000 workshops listed backwards (0.4 s), 3,000 identical rivals (8 ms), 3,000
  rents in a row (0.1 s), 3,000 of everything (4 s), and 1,000 of everything for a century (0.3 s).
- 450,000 calls, of which two thirds were refused, with no growth in memory. 5,000 goroutines at
  once. Go's race and cgo pointer checks, on the tests of goroutines and barns.
- The demo, with a game that's cut short, empty, doubled, piped in or reached through a link.

### For the owner to decide
None of these breaks a written rule, but each could hurt a player. The first three come from NOTES.md's
open question, and use go/cmd/welcome/barn.json where no other file is named.
1. **A rent for exactly the absence saves nothing.** Give orchard.json 30,000 extra room for juice,
   from 0 until 1,814,400, and come back after those three weeks. There are 800 juice and 28,065 were
   wasted, just as with no barn. One more tick of rent gives 28,865 juice and no waste.
2. **Renting can leave a player worse off than not renting.** Give wood a reserve of 100 and planks a
   limit of 1,000, and add a saw that turns 1 wood into 1 plank in 30 ticks. At 12,000 there are 40
   wood and 100 planks. With no barn there are 40 wood and 160 planks. The floor rose with the barn,
   so 60 wood were kept from the saw and then wasted.
3. **An upgrade can miss a barn's goods by one tick.** End the barn at 5,400, and queue a shed that
   costs 90 wood. The 90th wood arrives in the barn's last tick, 50 are wasted, and the shed never
   starts. Likewise, a free loft that raises wood's limit to 100 and takes 12,001 ticks leaves 40 wood.
4. **Rounding can leave a batch short for good even with no rival.** README.md only warns of rivals.
   An axe turns a stock of 17 trees into 17 wood, and a yard turns 17 wood into 1 boat, each at a batch
   in 60 ticks. If wood has a limit of 5, the boat is made, and an upgrade that costs it starts at
   1,022. If wood is also full with a reserve of 5, or has a limit of 0, there's no room for crumbs.
   The boat stays 960 parts short, and the upgrade never starts.
5. **The demo's save replaces a link, and doesn't follow it.** With cur.json a link to
   saves/alice.json, `welcome -away 1h -save cur.json cur.json` succeeds without a warning. cur.json
   is then a plain file at tick 3,600, and saves/alice.json is still at tick 0.
6. **The demo takes the later of two stores with one name,** without a warning. A hand-edited game
   that lists wood twice loses the first one's stock.
7. **A very long queue is slow,** and README.md's limit on size doesn't name upgrades. In a world of
   four stores, 10,000 upgrades that all finish take 0.1 s, and 100,000 take 19 s.

## 2027-01-07, of 4f80427
**No bug found.** This looked where the review above didn't.

### What was tried
The library was called from Go, in a copy that isn't committed.
- Worlds whose answers can be worked out by hand. The models round as the library does, so they can't
  show what rounding costs. That gave cases 1 and 2 below.
- The ticket's promise to games without rented room: 20,000 generated worlds gave the same states,
  accounts and errors over three weeks as at 5347405. The benchmarks took as long, within the noise.
- Three weeks at 60 and 1,000 ticks a second, with counts up to 1,000,000. The worst of 27 worlds, with
  1,000 stores, took 21,000 jumps and 1.6 s. Memory didn't grow with the jumps.
- Life in a server: under Go's profiler, beside recovered panics, and built as static, PIE, with ASan
  and with the race detector. One allocation was made to fail, at each of 110 points in a call. Each
  gave ErrStopped, and the next call was right.
- Ending and renewing a rent as README.md says, a rent over the whole clock, and odd names.
- The demo, with a full disk for its report, a folder or a pipe to save to, and a clock that overflows.

### For the owner to decide
None of these breaks a written rule. The first matters most, since ordinary numbers cause it.
1. **Rounding a speed up uses more ingredients, which can block an upgrade for good.** NOTES.md gives
   the rounding, but not this cost, and README.md only warns of starved workshops. It can happen
   whenever a speed doesn't divide an item's parts, as with 17, 19, 23 or the orchard's 170 ticks.
   - Wood starts full at 100. A copse makes 1 wood a batch, at 5 batches in 17 ticks, and a saw turns
     5 wood into 1 plank, at 1 batch in 17 ticks. Planks have a limit of 1,000. An unmarked shed costs
     100 wood and 10 planks. The chain is balanced, so by hand the shed starts at tick 170, and with
     16 or 18 ticks it does start at 160 or 180. With 17, wood is 99/100 from the first tick, and the
     shed never starts. After three weeks the demo shows 533,647 wood made and 533,647 used. Marking
     the shed starts it at 171.
   - There are 10 wood and no copse, and a saw turns 1 wood into 1 plank in 17 ticks. An unmarked shed
     costs 5 of each. At tick 85 the wood is 45 parts short of 5, and the shed never starts. With 16
     ticks it starts at 80.
2. **Very short ticks make slow workshops too fast,** without a warning. A mine that makes one gem a
   day makes 21 in three weeks if a tick is a second or a millisecond. It makes 21.27 if it's a
   microsecond, and 291 if it's a nanosecond, as in Go's time.Duration. README.md gives no shortest tick.
3. **A workshop that isn't built yet changes who gets a scarce good.** List a copse, a kiln that turns
   wood into coal and a saw that turns wood into planks, each 1 for 1 in 60 ticks. At 6,000 there are
   100 coal and no planks. Now list first a boatyard that uses planks, with a speed of 0 batches, as
   NOTES.md advises for one that an upgrade will build. There are then 100 planks and no coal.
4. **Saving up can stop an upgrade for good,** where README.md says that it can delay one. In
   barn.json, end the barn at 8,000, add a saw that turns 1 wood into 1 plank in 120 ticks, and queue a
   shed that costs 50 wood and 50 planks. Unmarked, it starts at 6,000. Marked, it never does.
5. **A small world can be built to need a jump for every tick.** One with 100 workshops and 121 stores,
   and no boosts or upgrades, took 1,814,400 jumps and 13 s for three weeks. It's contrived, so it only
   matters if players can design their own recipes. It has stages i from 0 to 19, and each doubles the
   jumps. A stage lists these five workshops, all at 1 batch a tick: nothing → c; x + c → a + p;
   c → b + q; 2 a + q → next x; and 2 b + p → next x. Every a and b, and the first x, has a limit of
   10^15, and the other stores have 0. The first x starts with 2^20, and each b with 2^(20 - i).
6. **A crowd of callers takes thousands of threads.** go/idle.go allows any number of goroutines, but
   Go ends a program at 10,000 threads, and a container may allow fewer. On four cores, with the
   benchmark's world of 100, 20,000 goroutines took 1,172 threads and 100,000 took 3,258. Nothing
   failed. Letting four of the 20,000 in at a time took 13 threads, and 12 s against 22.
7. **The demo's save replaces whatever has the name,** as it does a link. A named pipe became a plain
   file, without a warning. Also, `-away 900ms` plays no tick, so part seconds are lost on each visit.
