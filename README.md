# idle

A library that advances a game's production chains through weeks of absence, for a server in Go. It
finds the next moment when something fills, empties, starts or finishes, and jumps there. It returns
the new state, which is exactly that of playing every tick, and an account of what was made and
wasted. The server keeps the clock and the saved games.

## Try it
It needs Go 1.23 and a C compiler.

    stet release idle.stet --lib c -o go/lib
    cd go
    go run ./cmd/welcome cmd/welcome/orchard.json    # three weeks in an orchard
    go test ./...

To use it in a server, add `require idle v0.0.0` and `replace idle => PATH/go` to your go.mod, and
`import "idle"`. go/idle.go describes every field.

```go
world := idle.World{
	Stores: map[string]idle.Store{"apples": {Limit: 500}, "juice": {Limit: 2000}},
	Workshops: []idle.Workshop{
		{Name: "orchard", Outputs: idle.Goods{"apples": 1}, Speed: idle.Speed{Batches: 1, Ticks: 60}},
		{Name: "press", Inputs: idle.Goods{"apples": 3}, Outputs: idle.Goods{"juice": 1},
			Speed: idle.Speed{Batches: 1, Ticks: 600}},
	},
	Boosts: []idle.Boost{{Workshop: "press", ExtraPercent: 100, From: 0, Until: 3600}},
	Queue: []idle.Upgrade{
		{Name: "big tank", Cost: idle.Goods{"juice": 100}, Ticks: 7200, Store: "juice", Limit: 5000},
	},
}

world, account, err := idle.Advance(world, 21*86_400) // Three weeks, if a tick is a second.
if err != nil {
	log.Fatal(err)
}
fmt.Println(world.Stores["juice"].Stock.Items, account.Goods["apples"].Wasted.Items, account.Started)
// 2930 20650 [{big tank 56400}]
```

A `World` is plain data, which `encoding/json` can save and the server can change between advances.
Production is a flow: a press that takes 600 ticks for a batch does a 600th of one in each tick. So
an amount is a whole number of `Items` and a whole number of `Parts` of one more, of which an item
has 6,227,020,800,000. Show the player the items, and save both.

Limits, costs and speeds go up to 10^18, and a recipe's counts up to 1,000,000. An advance is refused
if the world has a loop, a wrong name or a number out of range, if the clock went back, or if a total
in its account would pass 10^18 items. Shorter advances get round the last.

## What a tick does
1. If the first upgrade in the queue hasn't started and the stores hold its cost, it's paid for and
   starts.
2. Each workshop does one tick's share of its batches, or as much as its scarcest input allows. They
   go in their listed order, except that a workshop's suppliers go ahead of it.
3. Whatever doesn't fit in a store is wasted. If a store was supplied, and less than a million parts
   are left in it, they're set aside as `Crumbs`. Those go back when the supply stops, when there's
   stock to spare or when they make a whole item.
4. An upgrade that has now been built for all of its ticks takes effect.

Crumbs are what let a starved workshop be jumped over. Without them, dividing 10 by 3 in each tick
would go 3, 3, 4 for ever. They're always less than one item, and they stay in the store.

## Speed
The time depends on the turning points, and not on the ticks between them. These are three weeks
(1,814,400 ticks) of tangled chains, called from Go on one core, by `go test -bench .`:

| Goods, workshops, boosts and upgrades | Jumps | Time |
|-|-:|-:|
| 10 of each | 79 | 0.08 ms |
| 100 of each | 417 | 2.5 ms |
| 1,000 of each | 4,217 | 230 ms |

## What's proved
For every world that the library accepts, and any length of absence:
- **An advance gives the state and the account of playing every tick,** as rulebook.stet defines one.
- **One long advance gives the same state as short ones,** and their accounts add up to its own.
- **No store goes negative or exceeds its limit.**
- **An upgrade starts at just the ticks when it's next in line, not yet started and affordable.**
- The account explains the change in every store to the last part, and a tick only wastes a good if
  it leaves the store at the limit that it had during that tick.
- Every workshop gets one turn in each tick.
- An advance always ends and never panics, though it could run out of memory.

The claims are on `advance` in idle.stet, in proved.stet and in order.stet.

## What's only tested
- That there are few jumps: at most ten for each store, boost and upgrade in three weeks, on
  generated worlds.
- That suppliers go first and rivals keep their listed order.
- That a world is only refused as looping or too large when it really is.
- The Go package, which turns names into positions and back, and the demo.

The tests also compare the library with a separate plain model, which plays every tick. The ranges of
the numbers that come in are checked on every call.
