# idle

This library catches up an idle game after the player has been away. A server in Go gives it the
saved game and the time now. It returns the game as it would be if it had been running all along,
and an account of what was made and wasted.

Time passes in *ticks*, which are usually seconds. The library doesn't play them one by one. It finds
the next moment when something fills, empties, starts or finishes, and jumps there, so three weeks of
a small game take less than a millisecond. The result is proved to be exactly that of playing every
tick. The server keeps the clock and the saved games.

## Catching a game up
You need Stet, Go 1.23 and a C compiler. First build the library, in this folder:

    stet release idle.stet --lib c -o go/lib

A game is a `World`, which has four kinds of thing in it:
- A **store** holds one good, up to a limit. Whatever doesn't fit is wasted.
- A **workshop** turns its inputs into its outputs, at a speed of so many batches in so many ticks.
  Workshops can form chains, but not loops.
- A **boost** makes one workshop faster, or one store larger, for a while.
- An **upgrade** waits in a queue until it's first in line and the stores can pay for it. It takes
  at least one tick to build, and then changes one workshop's speed or raises one store's limit.

This program brings an orchard and a press forward by three weeks. Save it as main.go, in a new
folder.

```go
package main

import (
	"fmt"
	"log"

	"idle"
)

func main() {
	world := idle.World{
		Stores: map[string]idle.Store{"apples": {Limit: 500}, "juice": {Limit: 2000}},
		Workshops: []idle.Workshop{
			{Name: "orchard", Outputs: idle.Goods{"apples": 1}, Speed: idle.Speed{Batches: 1, Ticks: 60}},
			{Name: "press", Inputs: idle.Goods{"apples": 3}, Outputs: idle.Goods{"juice": 1},
				Speed: idle.Speed{Batches: 1, Ticks: 600}},
		},
		Boosts: []idle.Boost{{Workshop: "press", ExtraPercent: 100, From: 0, Until: 3600}},
		Queue: []idle.Upgrade{
			{Name: "big tank", Cost: idle.Goods{"juice": 100}, Ticks: 7200, Store: "juice", Limit: 5000},
		},
	}

	world, account, err := idle.Advance(world, 21*86_400) // Three weeks, if a tick is a second.
	if err != nil {
		log.Fatal(err)
	}
	fmt.Println(world.Stores["juice"].Stock.Count(), account.Goods["apples"].Wasted.Count(), account.Started)
	// Output: 2930 20650 [{big tank 56400}]
}
```

Run it in that folder, with `IDLE` set to the path of this one:

    go mod init server
    go mod edit -require idle@v0.0.0 -replace "idle=$IDLE/go"
    go run .

It prints that there are 2,930 juice, that 20,650 apples were wasted, and that the big tank was
started at tick 56,400.

`Advance` takes the tick to stop at, and returns a new `World` for you to save. A `World` is plain
data, so `encoding/json` can save it, and the server can change it between advances. go/idle.go
describes every field and error.

Production is a flow: a press that takes 600 ticks for a batch does a 600th of one in each tick. So
an amount is a whole number of `Items` and a whole number of `Parts` of one more, of which an item
has 6,227,020,800,000. Save the whole `World` as it's returned, and show the player each amount's
`Count()`.

## The demo
The demo is a small command that catches up a game in a JSON file, and prints what happened. Its
ticks are seconds. Once the library is built, run it from this folder:

    cd go
    go run ./cmd/welcome cmd/welcome/orchard.json
    go run ./cmd/welcome -away 80m -save after.json cmd/welcome/yard.json

Its flags go before the file's name.
- `-away` says how long the player was away, as in `90s` or `36h`. It has to be a whole number of
  seconds, and it's three weeks if you leave it out.
- `-save` names a file for the new game, which may be the one that was loaded. Without it, nothing
  is saved.

## Holding goods back
A workshop takes whatever it can, so an upgrade that costs the same good may never start. There are
two ways to prevent that. Both are saved with the game, and the server may change them between
advances.
- A store's `Reserve` is a number of whole items that workshops have to leave in it.
- An upgrade that's marked `SaveUp` has its cost held back while it's the first unpaid one in the
  queue. That goes on while those ahead of it are being built.

What a store holds back is called its *floor*. It's the larger of the store's reserve and its share
of the cost that's being saved for, but at most its limit. Floors don't bind upgrades, which may
spend a reserve. The account's `TicksBelowFloor` lets the game explain why a workshop stood still.

Put this in place of the body of `main`. The wood's floor is 50 until the shed is paid for, and then
20. The demo's yard.json is the same game.

```go
world := idle.World{
	Stores: map[string]idle.Store{"wood": {Limit: 500, Reserve: 20}, "planks": {Limit: 100}},
	Workshops: []idle.Workshop{
		{Name: "copse", Outputs: idle.Goods{"wood": 1}, Speed: idle.Speed{Batches: 1, Ticks: 60}},
		{Name: "saw", Inputs: idle.Goods{"wood": 1}, Outputs: idle.Goods{"planks": 1},
			Speed: idle.Speed{Batches: 1, Ticks: 30}},
	},
	Queue: []idle.Upgrade{
		{Name: "shed", Cost: idle.Goods{"wood": 50}, SaveUp: true, Ticks: 60, Store: "planks", Limit: 1000},
	},
}

world, account, err := idle.Advance(world, 4800)
if err != nil {
	log.Fatal(err)
}
fmt.Println(account.Started, world.Stores["wood"].Stock.Count(), account.Goods["wood"].TicksBelowFloor)
// Output: [{shed 3000}] 20 4198
```

## Renting room
A boost can name a `Store` and some whole items of `ExtraRoom`, in place of a workshop and a
percentage. In the ticks that it covers, the store's limit is that much higher, for floors too. The
`Limit` that's saved stays the store's own. An upgrade raises that one, and the room goes on top.
Show the player `world.Limits()`, which gives the limits of the next tick to be played, as the demo
does.

This body for `main` rents a barn for some wood, as the demo's barn.json does.

```go
world := idle.World{
	Stores: map[string]idle.Store{"wood": {Limit: 40}},
	Workshops: []idle.Workshop{
		{Name: "copse", Outputs: idle.Goods{"wood": 1}, Speed: idle.Speed{Batches: 1, Ticks: 60}},
	},
	Boosts: []idle.Boost{{Store: "wood", ExtraRoom: 60, From: 0, Until: 12_000}},
}

world, _, err := idle.Advance(world, 9000)
if err != nil {
	log.Fatal(err)
}
fmt.Println(world.Stores["wood"].Stock.Count(), world.Limits()["wood"], world.Stores["wood"].Limit)
// Output: 100 100 40
```

**When the rent ends, whatever no longer fits is wasted.** At tick 12,000 this store is back to 40
wood. So rent until after the player is back. To renew, raise `Until`, or add a boost that begins as
this one ends, before advancing that far. To end a rent early, lower `Until` to `world.Tick + 1`. If
the server just removes the boost, a store that's left over its limit is refused, and not trimmed.

## Warnings for a game's designer
- **A workshop doesn't pause when its store is full.** It keeps using its ingredients, and what it
  makes is wasted. A reserve is how to protect them. Nor can a workshop be made to deliver only whole
  batches.
- **List a workshop that isn't built yet last.** To have an upgrade build a workshop, list it from the
  start with a speed of 0 batches. A scarce good goes to the workshop that's listed first, but each
  workshop's suppliers go ahead of it, and one with 0 batches still pulls its suppliers ahead of their
  rivals. If a kiln and then a saw both want the wood, the kiln gets it all. List an unbuilt boatyard
  that uses planks before them, and the saw gets it all.
- **Saving up can delay an upgrade that also costs something made from the saved good.** Suppose that
  the shed above cost 50 planks as well, there were no reserve, and the saw took 120 ticks. Unmarked,
  the shed would start at tick 6,000. Marked, it would start at 9,000, since the saw makes nothing
  until all 50 wood are in.
- **Saving up can stop an upgrade for good, if the rent that made room for its cost ends first.** If
  that shed's 50 wood only fit in a barn that ends at tick 8,000, it still starts at 6,000 unmarked.
  Marked, it never starts.
- **Renting can leave a player worse off.** A reserve that's above a store's own limit rises with a
  rent, so more is kept from the workshops, and is then wasted when the rent ends. Give the barn's game
  a reserve of 100 wood, and a saw that takes 30 ticks and has room for its planks. At tick 12,000 there
  are 100 planks, where there would have been 160 with no barn.
- **Hand out a little to spare.** Rounding can leave a stock just short of a cost, and only a very
  small shortfall is forgiven, as "Rounding" explains below.
- **Don't let players design recipes.** A contrived world can take a jump for every tick. One with
  100 workshops took 13 seconds for three weeks.

## Warnings for a server
- **Keep a world to at most a few thousand workshops, boosts and queued upgrades.** Larger ones are
  accepted, but they're slow. Even with four stores, a queue of 100,000 upgrades took 19 seconds.
- **Each call in progress holds a thread.** Any number of goroutines may call at once, but Go ends a
  program at 10,000 threads, and a container may allow fewer. So let in only a few at a time.
- **Check the clock.** No absence is refused for its length. An `until` that's wildly wrong, such as
  nanoseconds, can take minutes, and a call can't be canceled.
- **Use seconds or milliseconds for a tick.** In nanoseconds, no batch could take more than ten
  seconds.

## What's proved
Stet's prover checks these for any world and any length of absence. They're about `advance` in
idle.stet, which does the work for Go's `Advance`. **The Go code around it is only tested.** A store's
limit includes any rented room, unless it's called the store's own.

### What a player gets
- **An advance gives the state and the account of playing every tick.**
- **One long advance gives the same state as short ones,** and their accounts add up to its own, apart
  from the count of jumps. If the long one is accepted, so are they.
- **No store goes negative or exceeds its limit,** even just as a rent ends.
- **Nothing appears or vanishes.** The account explains the change in every store, to the last part.
- **Rented room fills before anything overflows.** A good is only wasted if its store is full, or if a
  rent ends and it no longer fits.
- **Renting never changes a store's own limit.** Only a finished upgrade does, by raising it to the
  limit that the upgrade names.
- **An upgrade starts on the first tick when it's next in line and affordable,** which is when no stock
  is short of its cost by a hundred-thousandth of an item or more. Upgrades leave the queue in order,
  and each is paid for once. A store pays its share of the cost, or all of its stock if that's less.
- **No workshop takes a store below its floor, or takes from one that's below it.** The account
  counts the ticks that end below the floor, going by the stock before any rented room is lost.
- **Reserves and savings build up.** A store keeps all that's made until it holds its reserve, or its
  share of the cost of a marked upgrade that waits at the head of the queue. Only an upgrade can spend
  that. This holds up to the store's own limit: whatever is in rented room can be lost with the rent.
- **No workshop runs more than 0.2% faster than its speed and boosts say,** in any tick.
- Every workshop gets one turn in each tick, after all of its suppliers. It only goes ahead of an
  earlier listed rival if it supplies that rival or one listed earlier still, directly or through
  others.
- Dropping the boosts that have ended changes nothing that happens in the game afterwards.

### Who is refused
- **An advance whose numbers are in range is accepted exactly when** everything that it names exists
  and isn't named twice, no saved store is over its limit, the clock hasn't gone back, there's no
  loop, and playing every tick would take no speed or total past 10^18.
- The reason for a refusal is true, and a workshop that's blamed for a loop is in one.
- An advance always ends and never panics, though it could run out of memory.

### How many jumps it takes
- **A jump goes at least as far as the next turning point,** or to the end. A *turning point* is a
  moment when something fills, empties, starts or finishes, and the fine points below list them all.
  So there's at most one more jump than there are turning points. That there are few of those is only
  tested.
- The account's count of jumps is the number that were really made.
- Once a tick changes no store, and no boost or upgrade is under way or to come, any absence takes
  one jump.

### Where the proofs stop
- The proofs take the meaning of a tick, a limit, a floor, the order of turns, a loop and a turning
  point from the *rulebook*, rulebook.stet. It calls none of the library's code, but shares two of its
  constants: the parts in an item, and the million parts in step 4 of "What a tick does" below.
- They count jumps, and not time. They say nothing of how long a jump takes, or of checking the names
  and finding the order beforehand.
- `stet prove` warns that the count of jumps depends on any code that the caller passes in. None can
  be, since `advance` takes only data.

The claims are in idle.stet, order.stet and proved.stet, and on `State.jump` in world.stet.

## What's only tested
- A world has few turning points to jump to. Generated worlds take at most ten jumps for each store,
  boost and upgrade in three weeks. That isn't a limit, and a contrived world can take far more.
- A long jump takes no longer than a short one. A century is timed from Go.
- The rulebook says what "What a tick does" says below. Two plain models that play every tick, in
  tests/model.tests and go/model_test.go, are compared with the library on generated worlds, whose
  workshops are listed in any order.
- The Go package turns names into positions and back, names the upgrades that started and finished,
  keeps the right ones queued, drops just the ended boosts and leaves its argument alone. The model
  in Go checks all of these, while the server moves, adds and removes upgrades and changes reserves
  and marks between advances.
- `Amount.Count` gives the counts that upgrades go by. An upgrade with nothing to spare starts when
  exact fractions would start it, in three kinds of small generated game.
- Reserves, marks and rented room survive saving, and a game that's saved without them plays as it
  did before there were any.
- `World.Limits` gives the limits that the library uses, and a boost is refused if it mixes a store's
  fields with a workshop's.
- Many goroutines can call at once, and a server can vendor the package.
- The demo loads, reports and saves as it should, and the examples above print what they show.

Some things are checked on every call instead: that the numbers that come in are in range, including
the slowest speed, and that a saved store is within its limit. The Go package checks them and says
whose number is wrong, and the library checks them again. A test tries both ends of each range.

## Fine points
### What's refused
- Limits, extra room, reserves, costs and speeds go from 0 to 10^18, and a recipe's counts from 1 to
  1,000,000. A reserve may be above its store's limit. Boosts that overlap add up, and a boosted limit
  stops at 10^18.
- A speed can take at most 10,000,000,000 ticks for each batch, unless it's 0 batches. A world is
  invalid if a workshop or a queued upgrade has a slower one, whatever the boosts, and even if it was
  saved that way.
- An advance is refused if the world has a loop, a wrong name or a number out of range, if the clock
  went back, or if a boosted speed would pass 10^18 batches in a tick.
- It's also refused if a total in its account would pass 10^18 items, as three weeks at 10^12 items a
  tick would. Shorter advances get round that, unless one tick is enough to pass it.

### Rounding
A speed that doesn't divide an item's parts is rounded up, by less than a part in each tick. So a
batch is never late on that account, but it uses a little more of its ingredients. The share of a
workshop that's short of an input is rounded down, so its batch can be late. Either can leave a stock
a few parts short for good.

So a shortfall of less than a hundred-thousandth of an item (62,270,208 parts), which is called a
*sliver*, is forgiven. **An amount that's a sliver short of a whole number counts as that number.**
That's what `Count()` returns, and an upgrade is affordable when the counts of the stocks cover its
cost. A store that's a sliver short pays all of its stock, and the account shows exactly what was
paid. The rule has three limits:
- **Everything else goes by exact amounts,** including saved games, speeds, floors, limits and what
  workshops take. A store that's a sliver short of its floor is shown as holding it, but the tick
  still counts as ending below the floor.
- **A very slow good may start an upgrade slightly early.** A gem that takes 1,000,000 ticks pays for
  a safe at tick 999,990. One that takes 86,400 is on time.
- **A larger shortfall still blocks an upgrade.** Rounding adds up from tick to tick. If a saw takes 5
  wood in 17 ticks and a copse grows just that, the wood loses 2 parts in each tick, and is shown one
  short after about a year of seconds. A recipe that takes 1,000,000 of a good can get there in
  minutes.

### Crumbs
A workshop that lives on what arrives in each tick can leave a few parts over, as when 10 are divided
by 3. If it were offered them again, it would do 3, 3, 4 for ever, and there would be no steady
stretch to jump over. So the store sets those parts aside for a while, as its `Crumbs`. They're always
less than one item. They stay in the store and take up room there, but they aren't in its count and
don't pay for upgrades.

### What a tick does
1. If the first upgrade in the queue hasn't started and the counts of the stocks cover its cost, it's
   paid for and starts.
2. Each store's limit is set, from its own and the boosts that cover the tick, and then its floor. So
   saving passes to the next upgrade in the tick when one is paid for.
3. Each workshop does one tick's share of its batches, or as much as its scarcest input allows. It
   may use only what's above a floor, counting what was made earlier in the tick. They go in their
   listed order, except that a workshop's suppliers go ahead of it: each turn is offered to the
   earliest listed workshop that's left, which passes it to its earliest listed supplier that's
   left, and so on. Whoever goes first gets a scarce good.
4. Whatever doesn't fit in a store is wasted. If a store was supplied, and is left at its floor or
   less than a million parts above it, what's above is set aside as `Crumbs`. Those go back when the
   supply stops, when there's stock to spare, when they make a whole item or when the store is left
   below its floor. If its stock is then still below the floor, the tick is counted.
5. An upgrade that has now been built for all of its ticks takes effect.
6. If rented room has ended, whatever doesn't fit under the next tick's limit is wasted.

### How long an advance takes
The time depends on the turning points, and not on the ticks between them. A turning point is a
moment between two ticks when one of these happens:
- A boost begins or ends, or an upgrade is finished.
- A store's count comes to cover its share of a waiting upgrade's cost.
- The two ticks change some store differently, as when it fills or a workshop runs short.
- In one of the two, a store's stock rises to its floor, falls to less than a million parts above its
  floor, or gets back to that million.

Crumbs that make a whole item are among these, and they recur, at worst every 6 million ticks for
each store. Each time can set off more turning points in other stores, so a century of seconds can
cost thousands of jumps for each store.

Each jump looks at every store, workshop and boost. So a world with ten times as many of them can
take a hundred times as long.

These are three weeks (1,814,400 ticks) of tangled chains, called from Go on one core, by
`go test -bench .`:

| Goods, workshops, boosts and upgrades | Jumps | Time |
|-|-:|-:|
| 10 of each | 79 | 0.08 ms |
| 100 of each | 417 | 2.5 ms |
| 1,000 of each | 4,217 | 230 ms |

## Working on the library
To check a change, run `stet prove --thorough` and then `stet test --thorough --scripts`, which runs
Go's tests too. NOTES.md has the rules that must always hold.

| To read | Look in |
|-|-|
| `advance`, and what it claims | idle.stet |
| One jump | world.stet, which uses the modules for stores, workshops, upgrades and boosts |
| What playing every tick means | rulebook.stet |
| The promises to a player, by subject | proved.stet |
| The lemmas behind them | proofs/, sound.stet, steady.stet and turning.stet |
| The tests of `advance`, by subject | tests/ |
| The Go package and the demo | go/ |
| The scripts that build and test those | test/ |
