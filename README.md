# idle

A library that advances a game's production chains through weeks of absence, for a server in Go. It
finds the next moment when something fills, empties, starts or finishes, and jumps there. It returns
the new state, which is exactly that of playing every tick, and an account of what was made and
wasted. The server keeps the clock and the saved games.

## Try it
It needs Go 1.23 and a C compiler.

    stet release idle.stet --lib c -o go/lib
    cd go
    go run ./cmd/welcome cmd/welcome/orchard.json    # three weeks in an orchard
    go test ./...

To use it in a server, add `require idle v0.0.0` and `replace idle => PATH/go` to your go.mod, and
`import "idle"`. go/idle.go describes every field.

```go
world := idle.World{
	Stores: map[string]idle.Store{"apples": {Limit: 500}, "juice": {Limit: 2000}},
	Workshops: []idle.Workshop{
		{Name: "orchard", Outputs: idle.Goods{"apples": 1}, Speed: idle.Speed{Batches: 1, Ticks: 60}},
		{Name: "press", Inputs: idle.Goods{"apples": 3}, Outputs: idle.Goods{"juice": 1},
			Speed: idle.Speed{Batches: 1, Ticks: 600}},
	},
	Boosts: []idle.Boost{{Workshop: "press", ExtraPercent: 100, From: 0, Until: 3600}},
	Queue: []idle.Upgrade{
		{Name: "big tank", Cost: idle.Goods{"juice": 100}, Ticks: 7200, Store: "juice", Limit: 5000},
	},
}

world, account, err := idle.Advance(world, 21*86_400) // Three weeks, if a tick is a second.
if err != nil {
	log.Fatal(err)
}
fmt.Println(world.Stores["juice"].Stock.Count(), account.Goods["apples"].Wasted.Count(), account.Started)
// 2930 20650 [{big tank 56400}]
```

A `World` is plain data, which `encoding/json` can save and the server can change between advances.
Production is a flow: a press that takes 600 ticks for a batch does a 600th of one in each tick. So
an amount is a whole number of `Items` and a whole number of `Parts` of one more, of which an item
has 6,227,020,800,000. Save both, and show the player the amount's `Count()`.

## Slivers
Rounding can leave a stock a few parts short for good. So **an amount that's short of a whole number
by less than a hundred-thousandth of an item (62,270,208 parts) counts as that number.** That's what
`Count()` returns, and an upgrade is affordable when the counts of the stocks cover its cost.

A store that's short by such a sliver pays all of its stock, and the account shows exactly what was
paid. Crumbs neither count nor pay. Everything else goes by exact amounts: saved games, speeds, floors,
limits and what workshops take. The rule has two limits:
- **A very slow good may start an upgrade slightly early.** A gem that takes 1,000,000 ticks pays for
  a safe at tick 999,990. One that takes 86,400 is on time.
- **A larger shortfall still blocks an upgrade.** Rounding adds up from tick to tick. If a saw takes 5
  wood in 17 ticks and a copse grows just that, the wood loses 2 parts in each tick, and is shown one
  short after about a year of seconds. A recipe that takes 1,000,000 of a good can get there in
  minutes. So a designer should hand out a little to spare.

## Holding goods back
A workshop takes whatever it can, so an upgrade that costs the same good may never start. There are
two ways to stop it. Both are saved with the game, and the server may change them between advances.
- A store's `Reserve` is a number of whole items that workshops have to leave in it.
- An upgrade that's marked `SaveUp` has its cost held back while it's the first unpaid one in the
  queue. That goes on while those ahead of it are being built.

```go
world := idle.World{
	Stores: map[string]idle.Store{"wood": {Limit: 500, Reserve: 20}, "planks": {Limit: 100}},
	Workshops: []idle.Workshop{
		{Name: "copse", Outputs: idle.Goods{"wood": 1}, Speed: idle.Speed{Batches: 1, Ticks: 60}},
		{Name: "saw", Inputs: idle.Goods{"wood": 1}, Outputs: idle.Goods{"planks": 1},
			Speed: idle.Speed{Batches: 1, Ticks: 30}},
	},
	Queue: []idle.Upgrade{
		{Name: "shed", Cost: idle.Goods{"wood": 50}, SaveUp: true, Ticks: 60, Store: "planks", Limit: 1000},
	},
}

world, account, err := idle.Advance(world, 4800)
if err != nil {
	log.Fatal(err)
}
fmt.Println(account.Started, world.Stores["wood"].Stock.Count(), account.Goods["wood"].TicksBelowFloor)
// [{shed 3000}] 20 4198
```

A store's *floor* is the larger of its reserve and its share of the cost that's being saved for, but
at most its limit. So the wood's floor is 50 until the shed is paid for, and then 20. Floors don't
bind upgrades, which may spend a reserve. `TicksBelowFloor` lets the game explain why the saw stood
still, as `go run ./cmd/welcome -away 80m cmd/welcome/yard.json` does.

**Saving can delay an upgrade that also costs something made from the saved good.** Suppose that the
shed cost 50 planks as well, and the saw took 120 ticks. Unmarked, it would start at tick 6,000.
Marked, it would start at 9,000, since the saw makes nothing until all 50 wood are in.

## Renting room
A boost can name a `Store` and some whole items of `ExtraRoom`, in place of a workshop and a
percentage. In the ticks that it covers, the store's limit is that much higher, for floors too.

```go
world := idle.World{
	Stores: map[string]idle.Store{"wood": {Limit: 40}},
	Workshops: []idle.Workshop{
		{Name: "copse", Outputs: idle.Goods{"wood": 1}, Speed: idle.Speed{Batches: 1, Ticks: 60}},
	},
	Boosts: []idle.Boost{{Store: "wood", ExtraRoom: 60, From: 0, Until: 12_000}},
}

world, _, err := idle.Advance(world, 9000)
if err != nil {
	log.Fatal(err)
}
fmt.Println(world.Stores["wood"].Stock.Count(), world.Limits()["wood"], world.Stores["wood"].Limit)
// 100 100 40
```

The `Limit` that's saved stays the store's own. An upgrade raises that one, and the room goes on top.
Show the player `world.Limits()`, as `go run ./cmd/welcome -away 150m cmd/welcome/barn.json` does.

**When the rent ends, whatever no longer fits is wasted.** At tick 12,000 this store is back to 40
wood. So rent until after the player is back. To renew, raise `Until`, or add a boost that begins as
this one ends, before advancing that far. To end a rent early, lower `Until` to `world.Tick + 1`. If
the server just removes the boost, a store that's left over its limit is refused.

## Limits
- Limits, extra room, reserves, costs and speeds go from 0 to 10^18, and a recipe's counts from 1 to
  1,000,000. A reserve may be above its store's limit. Boosts that overlap add up, and a boosted limit
  stops at 10^18.
- A speed can take at most 10,000,000,000 ticks for each batch, unless it's 0 batches. A world is
  invalid if a workshop or a queued upgrade has a slower one, whatever the boosts, and even if it was
  saved that way. **Seconds or milliseconds suit a tick.** In nanoseconds, no batch could take more
  than ten seconds.
- An advance is refused if the world has a loop, a wrong name or a number out of range, if the clock
  went back, or if a boosted speed would pass 10^18 batches in a tick.
- It's also refused if a total in its account would pass 10^18 items, as three weeks at 10^12 items a
  tick would. Shorter advances get round that, unless one tick is enough to pass it.
- No absence is refused for its length, so checking the clock is the server's job. An `until` that's
  wildly wrong, such as nanoseconds, can take minutes, and a call can't be canceled.
- It's meant for worlds with at most a few thousand workshops and boosts. Larger ones are accepted,
  but they're slow.
- Production is always a flow. A workshop can't be made to deliver only whole batches.
- A workshop doesn't pause when its store is full. It keeps using its ingredients, and what it makes
  is wasted. A reserve is how to protect them.
- A speed is rounded up, and so uses a little more of its ingredients. A starved workshop's share is
  rounded down. Either can leave a stock short, and only a sliver of that is forgiven.

## What a tick does
1. If the first upgrade in the queue hasn't started and the counts of the stocks cover its cost, it's
   paid for and starts.
2. Each store's limit is set, from its own and the boosts that cover the tick, and then its floor. So
   saving passes to the next upgrade in the tick when one is paid for.
3. Each workshop does one tick's share of its batches, or as much as its scarcest input allows. It
   may use only what's above a floor, counting what was made earlier in the tick. They go in their
   listed order, except that a workshop's suppliers go ahead of it: each turn is offered to the
   earliest listed workshop that's left, which passes it to its earliest listed supplier that's
   left, and so on. Whoever goes first gets a scarce good.
4. Whatever doesn't fit in a store is wasted. If a store was supplied, and is left at its floor or
   less than a million parts above it, what's above is set aside as `Crumbs`. Those go back when the
   supply stops, when there's stock to spare, when they make a whole item or when the store is left
   below its floor. If its stock is then still below the floor, the tick is counted.
5. An upgrade that has now been built for all of its ticks takes effect.
6. If rented room has ended, whatever doesn't fit under the next tick's limit is wasted.

Crumbs are what let a starved workshop be jumped over. Without them, dividing 10 by 3 in each tick
would go 3, 3, 4 for ever. They're always less than one item, and they stay in the store.

## Speed
The time depends on the turning points, and not on the ticks between them. A turning point is a
moment between two ticks when:
- a boost begins or ends, or an upgrade is finished;
- a store's count comes to cover its share of a waiting upgrade's cost;
- the two ticks change some store differently, as when it fills or a workshop runs short;
- or in one of the two, a store's stock rises to its floor, falls to less than a million parts above
  its floor, or gets back to that million.

Crumbs that make a whole item are among these, and they recur, at worst every 6 million ticks for
each store. Each time can set off more turning points in other stores, so a century of seconds can
cost thousands of jumps for each store.

Each jump looks at every store, workshop and boost. So a world with ten times as many of them can
take a hundred times as long.

These are three weeks (1,814,400 ticks) of tangled chains, called from Go on one core, by
`go test -bench .`:

| Goods, workshops, boosts and upgrades | Jumps | Time |
|-|-:|-:|
| 10 of each | 79 | 0.08 ms |
| 100 of each | 417 | 2.5 ms |
| 1,000 of each | 4,217 | 230 ms |

## What's proved
These hold for any world and any length of absence. They're about `advance` in idle.stet, which does
the work for Go's `Advance`. **The Go code around it is only tested.** A store's limit includes any
rented room, unless it's called the store's own.

**What a player gets**
- **An advance gives the state and the account of playing every tick.**
- **One long advance gives the same state as short ones,** and their accounts add up to its own, apart
  from the count of jumps. If the long one is accepted, so are they.
- **No store goes negative or exceeds its limit,** even just as a rent ends.
- **Nothing appears or vanishes.** The account explains the change in every store, to the last part.
- **Rented room fills before anything overflows.** A good is only wasted if its store is full, or if a
  rent ends and it no longer fits.
- **Renting never changes a store's own limit.** Only a finished upgrade does, by raising it to the
  limit that the upgrade names.
- **An upgrade starts on the first tick when it's next in line and affordable,** which is when no stock
  is short of its cost by a hundred-thousandth of an item or more. Upgrades leave the queue in order,
  and each is paid for once. A store pays its share of the cost, or all of its stock if that's less.
- **No workshop takes a store below its floor, or takes from one that's below it.** The account
  counts the ticks that end below the floor, going by the stock before any rented room is lost.
- **Reserves and savings build up.** A store keeps all that's made until it holds its reserve, or its
  share of the cost of a marked upgrade that waits at the head of the queue. Only an upgrade can spend
  that. This holds up to the store's own limit: whatever is in rented room can be lost with the rent.
- **No workshop runs more than 0.2% faster than its speed and boosts say,** in any tick.
- Every workshop gets one turn in each tick, after all of its suppliers. It only goes ahead of an
  earlier listed rival if it supplies that rival or one listed earlier still, directly or through
  others.
- Dropping the boosts that have ended changes nothing that happens in the game afterwards.

**Who is refused**
- **An advance whose numbers are in range is accepted exactly when** everything that it names exists
  and isn't named twice, no saved store is over its limit, the clock hasn't gone back, there's no
  loop, and playing every tick would take no speed or total past 10^18.
- The reason for a refusal is true, and a workshop that's blamed for a loop is in one.
- An advance always ends and never panics, though it could run out of memory.

**How many jumps it takes**
- **A jump goes at least as far as the next turning point,** or to the end. So there's at most one
  more jump than there are turning points. That there are few of those is only tested.
- The account's count of jumps is the number that were really made.
- Once a tick changes no store, and no boost or upgrade is under way or to come, any absence takes
  one jump.

**Where the proofs stop**
- They take the meaning of a tick, a limit, a floor, the order of turns, a loop and a turning point
  from the *rulebook*, rulebook.stet. It calls none of the library's code, but shares two of its
  constants: the parts in an item, and the size of a crumb.
- They count jumps, and not time. They say nothing of how long a jump takes, or of checking the names
  and finding the order beforehand.
- `stet prove` warns that the count of jumps depends on any code that the caller passes in. None can
  be, since `advance` takes only data.

The claims are in idle.stet, order.stet and proved.stet, and on `State.jump` in world.stet.

## What's only tested
- That a world has few turning points to jump to: at most ten jumps for each store, boost and upgrade
  in three weeks, on generated worlds. That isn't a limit, and a contrived world can take more.
- That a long jump takes no longer than a short one: a century is timed from Go.
- That the rulebook says what "What a tick does" says. Two plain models that play every tick, in
  tests/model.tests and go/model_test.go, are compared with the library on generated worlds, whose
  workshops are listed in any order.
- The Go package: that it turns names into positions and back, names the upgrades that started and
  finished, keeps the right ones queued, drops just the ended boosts and leaves its argument alone.
  The model in Go checks all of these, while the server moves, adds and removes upgrades and changes
  reserves and marks between advances.
- That `Amount.Count` gives the counts that upgrades go by, and that an upgrade with nothing to spare
  starts when exact fractions would start it, in three kinds of small generated game.
- That reserves and marks survive saving, and that a game saved without them plays as it did before
  there were any.
- That rented room survives saving, that `World.Limits` gives the limits that the library uses, and
  that a boost is refused if it mixes a store's fields with a workshop's.
- That many goroutines can call at once, that a server can vendor the package, and the demo.

## What's checked at run time
The ranges of the numbers that come in, including the slowest speed, and that a saved store is within
its limit, are checked on every call: by the Go package, which says whose number is wrong, and again
by the library. A test tries both ends of each range.
