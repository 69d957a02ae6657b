# idle

A library that advances a game's production chains through weeks of absence, for a server in Go. It
finds the next moment when something fills, empties, starts or finishes, and jumps there. It returns
the new state, which is exactly that of playing every tick, and an account of what was made and
wasted. The server keeps the clock and the saved games.

## Try it
It needs Go 1.23 and a C compiler.

    stet release idle.stet --lib c -o go/lib
    cd go
    go run ./cmd/welcome cmd/welcome/orchard.json    # three weeks in an orchard
    go test ./...

To use it in a server, add `require idle v0.0.0` and `replace idle => PATH/go` to your go.mod, and
`import "idle"`. go/idle.go describes every field.

```go
world := idle.World{
	Stores: map[string]idle.Store{"apples": {Limit: 500}, "juice": {Limit: 2000}},
	Workshops: []idle.Workshop{
		{Name: "orchard", Outputs: idle.Goods{"apples": 1}, Speed: idle.Speed{Batches: 1, Ticks: 60}},
		{Name: "press", Inputs: idle.Goods{"apples": 3}, Outputs: idle.Goods{"juice": 1},
			Speed: idle.Speed{Batches: 1, Ticks: 600}},
	},
	Boosts: []idle.Boost{{Workshop: "press", ExtraPercent: 100, From: 0, Until: 3600}},
	Queue: []idle.Upgrade{
		{Name: "big tank", Cost: idle.Goods{"juice": 100}, Ticks: 7200, Store: "juice", Limit: 5000},
	},
}

world, account, err := idle.Advance(world, 21*86_400) // Three weeks, if a tick is a second.
if err != nil {
	log.Fatal(err)
}
fmt.Println(world.Stores["juice"].Stock.Items, account.Goods["apples"].Wasted.Items, account.Started)
// 2930 20650 [{big tank 56400}]
```

A `World` is plain data, which `encoding/json` can save and the server can change between advances.
Production is a flow: a press that takes 600 ticks for a batch does a 600th of one in each tick. So
an amount is a whole number of `Items` and a whole number of `Parts` of one more, of which an item
has 6,227,020,800,000. Show the player the items, and save both.

Limits, costs and speeds go up to 10^18, and a recipe's counts up to 1,000,000. An advance is refused
if the world has a loop, a wrong name or a number out of range, if the clock went back, if a boosted
speed would pass 10^18 batches in a tick, or if a total in its account would pass 10^18 items.
Shorter advances get round the last, unless one tick is enough to pass it.

## What a tick does
1. If the first upgrade in the queue hasn't started and the stores hold its cost, it's paid for and
   starts.
2. Each workshop does one tick's share of its batches, or as much as its scarcest input allows. They
   go in their listed order, except that a workshop's suppliers go ahead of it: each turn is offered
   to the earliest listed workshop that's left, which passes it to its earliest listed supplier
   that's left, and so on. Whoever goes first gets a scarce good.
3. Whatever doesn't fit in a store is wasted. If a store was supplied, and less than a million parts
   are left in it, they're set aside as `Crumbs`. Those go back when the supply stops, when there's
   stock to spare or when they make a whole item.
4. An upgrade that has now been built for all of its ticks takes effect.

Crumbs are what let a starved workshop be jumped over. Without them, dividing 10 by 3 in each tick
would go 3, 3, 4 for ever. They're always less than one item, and they stay in the store.

## Speed
The time depends on the turning points, and not on the ticks between them. A turning point is a
moment between two ticks when:
- a boost begins or ends, or an upgrade is finished;
- a store comes to hold its share of a waiting upgrade's cost;
- the two ticks change some store differently, as when it fills or a workshop runs short;
- or in one of the two, a store's stock falls below a million parts or gets back to that.

Crumbs that make a whole item are among these, and they recur, at worst every 6 million ticks for
each store. Each time can set off more turning points in other stores, so a century of seconds can
cost thousands of jumps for each store. An `until` that's wildly wrong, such as nanoseconds, can make
a call very slow.

Each jump looks at every store, workshop and boost. So a world with ten times as many of them can
take a hundred times as long.

These are three weeks (1,814,400 ticks) of tangled chains, called from Go on one core, by
`go test -bench .`:

| Goods, workshops, boosts and upgrades | Jumps | Time |
|-|-:|-:|
| 10 of each | 79 | 0.08 ms |
| 100 of each | 417 | 2.5 ms |
| 1,000 of each | 4,217 | 230 ms |

## What's proved
These are about the library's `advance`, for any world and any length of absence. rulebook.stet
defines a tick, the order of turns, a loop and a turning point, and calls none of the library's code.
It shares two constants with that code: the parts in an item, and the size of a crumb.

**What a player gets**
- **An advance gives the state and the account of playing every tick,** in the rulebook's order.
- **One long advance gives the same state as short ones,** and their accounts add up to its own. If
  the long one is accepted, so are they.
- **No store goes negative or exceeds its limit.**
- **An upgrade starts at just the ticks when it's next in line, not yet started and affordable.**
  Upgrades leave the queue in order, and each is paid for once.
- The account explains the change in every store to the last part, and a tick only wastes a good if
  it leaves the store at the limit that it had during that tick.
- Every workshop gets one turn in each tick, after all of its suppliers. It only goes ahead of an
  earlier listed rival if it supplies that rival or one listed earlier still, directly or through
  others.
- Dropping the boosts that have ended changes no later state, start or total.

**Who is refused**
- **An advance is accepted exactly when** everything that it names exists and isn't named twice, the
  clock hasn't gone back, there's no loop, and playing every tick would take no speed or total past
  10^18.
- The reason for a refusal is true, and a workshop that's blamed for a loop is in one.
- An advance always ends and never panics, though it could run out of memory.

**How long it takes**
- **A jump goes at least as far as the next turning point,** or to the end. So there's at most one
  more jump than there are turning points.
- The account's count of jumps is the number that were really made.
- Once a tick changes no store, and no boost or upgrade is under way or to come, any absence takes
  one jump.

The claims are in idle.stet, order.stet and proved.stet, and on `State.jump` in world.stet.

**Where the proofs stop**
- They end at the C interface. Nothing in Go is proved.
- They count jumps, and say nothing of how long one takes, or of checking the names and finding the
  order beforehand.
- `stet prove` says that the count of jumps depends on any code that the host hands over. It hands
  over none, since `advance` takes only data.

## What's only tested
- That a world has few turning points to jump to: at most ten jumps for each store, boost and upgrade
  in three weeks, on generated worlds. That isn't a limit, and a contrived world can take more.
- That a long jump takes no longer than a short one: a century is timed from Go.
- That the rulebook says what "What a tick does" says. Two plain models that play every tick, in
  model.tests and go/model_test.go, are compared with the library on generated worlds, whose
  workshops are listed in any order.
- The Go package: that it turns names into positions and back, names the upgrades that started and
  finished, keeps the right ones queued, drops just the ended boosts and leaves its argument alone.
  The model in Go checks all of these, while the server moves, adds and removes upgrades between
  advances.
- That many goroutines can call at once, that a server can vendor the package, and the demo.

## What's checked at run time
The ranges of the numbers that come in, and that a saved store is within its limit, are checked on
every call: by the Go package, which says whose number is wrong, and again by the library. A test
tries both ends of each range.
