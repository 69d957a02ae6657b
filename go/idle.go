// Package idle advances a game's production chains through a player's absence, with the same result
// as playing every tick. It keeps no state and reads no clock.
package idle

import "errors"

// PartsPerItem is how many parts make a whole item.
const PartsPerItem = 6_227_020_800_000

// SliverSize is a hundred-thousandth of an item, in parts. A shortfall of less is forgiven.
const SliverSize = PartsPerItem / 100_000

// MaxItems is the most that a limit, extra room, a reserve, a cost, a speed or a total can be.
const MaxItems = 1_000_000_000_000_000_000

// MaxCount is the most of a good that one batch can take or give.
const MaxCount = 1_000_000

// MaxTicksPerBatch is the longest that a batch can take, before any boosts.
const MaxTicksPerBatch = 10_000_000_000

// A World is a saved game. It's plain data, so encoding/json can save it, and the server may change
// it between advances.
type World struct {
	Tick   int64            // The next tick to be played.
	Stores map[string]Store // By the name of the good that each holds.
	// When a good is scarce, workshops get it in this order, except that each one's suppliers go
	// ahead of it.
	Workshops []Workshop
	Boosts    []Boost   // An advance leaves out those that have ended.
	Queue     []Upgrade // Built one at a time, from the first. An advance leaves out those that are finished.
}

// An Amount is some whole items, and the parts of one more. Save both, and show a player its Count.
type Amount struct{ Items, Parts int64 }

// Count returns the whole items that an amount counts as: its Items, or one more if it's short of
// that by less than SliverSize. An upgrade is affordable when the Count of each Stock covers its Cost.
func (amount Amount) Count() int64 {
	return amount.Items + (amount.Parts+SliverSize-1)/PartsPerItem
}

// A Store holds one kind of good. Stock and Crumbs together can't be more than its limit, which is
// its own Limit and any ExtraRoom that boosts give it at the time.
type Store struct {
	Limit  int64 // In items. A boost never changes it.
	Stock  Amount
	Crumbs int64 // Parts that are set aside for now. Start it at 0, and save it with the rest.

	// Whole items that workshops may not use, though an upgrade may spend them. It may be more than
	// the limit, and then workshops only get what wouldn't fit.
	Reserve int64 `json:",omitempty"`
}

// Goods is a number of whole items of each good.
type Goods map[string]int64

// A Workshop turns its Inputs into its Outputs, once for each batch.
type Workshop struct {
	Name            string
	Inputs, Outputs Goods
	Speed           Speed
}

// A Speed is so many Batches in so many Ticks, spread evenly over them. Unless Batches is 0, it can't
// take more than MaxTicksPerBatch for each.
type Speed struct{ Batches, Ticks int64 }

// A Boost lasts from the tick From, up to but not including Until. It names either a Workshop or a
// Store, and boosts that overlap add up.
type Boost struct {
	Workshop     string // This workshop is faster
	ExtraPercent int64  // by this much, where 100 doubles its speed,

	// or this store holds this many more whole items, up to MaxItems in all. When the boost ends,
	// whatever no longer fits is wasted.
	Store     string `json:",omitempty"`
	ExtraRoom int64  `json:",omitempty"`

	From, Until int64
}

// An Upgrade is paid for on the first tick when it's next in line and affordable, and takes effect
// once Ticks ticks have been played. It names either a Workshop or a Store.
type Upgrade struct {
	Name  string
	Cost  Goods // A store that's a sliver short of this pays all of its Stock.
	Ticks int64 // At least 1.

	Workshop string // This workshop gets
	Speed    Speed  // this speed,
	Store    string // or this store gets
	Limit    int64  // this limit of its own, unless its own is higher.

	// Whether to hold its Cost back from the workshops, while it's the first in the queue that's
	// unpaid. That can delay it, if it also costs something that's made from a saved good.
	SaveUp bool `json:",omitempty"`

	Progress int64 // The ticks that it has been built for. If it has any, it's been paid for.
}

// An Account says what happened during one advance.
type Account struct {
	Goods    map[string]Totals
	Started  []Start
	Finished []string // The names of the upgrades that took effect.
	Jumps    int64    // At most one more than there were turning points. It's a measure of the work.
}

// A Start says at which tick an upgrade was paid for.
type Start struct {
	Upgrade string
	Tick    int64
}

// Totals is what happened to one good.
type Totals struct {
	Made   Amount // By workshops, including what was then wasted.
	Used   Amount // By workshops.
	Spent  Amount // On upgrades. It's exactly what was paid.
	Wasted Amount // Because the store was full, or its extra room ended.

	// How many ticks ended with the stock below that tick's floor, so that workshops got none of it.
	// The floor is the larger of the Reserve and any Cost that's being saved up, but at most the limit.
	TicksBelowFloor int64
}

// Every error from Advance wraps one of these.
var (
	ErrInvalid       = errors.New("idle: invalid world")
	ErrClockWentBack = errors.New("idle: the clock went back")
	ErrTooLarge      = errors.New("idle: a speed or a total is more than 10^18 items")
	ErrStopped       = errors.New("idle: the library stopped") // It has a bug, or ran out of memory.
)

// Limits returns how many items each store can hold at the world's Tick, with its extra room. They're
// the limits to show a player.
func (world World) Limits() Goods {
	limits, room := Goods{}, world.extraRoom()
	for good, store := range world.Stores {
		limits[good] = store.limitWith(room[good])
	}
	return limits
}

// extraRoom returns what boosts give stores at the world's Tick. It leaves out those that get none.
func (world World) extraRoom() Goods {
	room := Goods{}
	for _, boost := range world.Boosts {
		if boost.Store != "" && boost.From <= world.Tick && world.Tick < boost.Until {
			room[boost.Store] = min(room[boost.Store]+boost.ExtraRoom, MaxItems)
		}
	}
	return room
}

func (store Store) limitWith(room int64) int64 { return min(store.Limit+room, MaxItems) }

// Advance plays the ticks from world.Tick up to until, which is the Tick of the world that it
// returns. It doesn't change its argument, and any number of goroutines may call it at once.
func Advance(world World, until int64) (World, Account, error) {
	call := newCall(world)
	defer call.pins.Unpin()
	return call.advance(until)
}
