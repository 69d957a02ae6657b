package idle

// This file carries a World to the library and back. The library names things by their positions.

/*
#cgo CFLAGS: -I${SRCDIR}/lib
#cgo LDFLAGS: ${SRCDIR}/lib/libidle.a
#include <stdlib.h>
#include <idle.h>

// Go can't read a static constant, or reach into a union.
static int64_t parts_per_item(void) { return idle_parts_per_item; }
static int64_t max_items(void) { return idle_max_items; }
static int64_t sliver_size(void) { return idle_sliver_size; }
static int64_t max_ticks_per_batch(void) { return idle_max_ticks_per_batch; }
static idle_Outcome outcome_of(idle_OutcomeOrProblem result) { return result.ok; }
static idle_Problem problem_of(idle_OutcomeOrProblem result) { return result.failed; }
static int64_t looping_workshop(idle_Problem problem) { return problem.looping_workshop; }
static idle_Extra speed_extra(idle_ExtraSpeed speed) {
  return (idle_Extra){.kind = idle_Extra_speed, .speed = speed};
}
static idle_Extra room_extra(idle_ExtraRoom room) {
  return (idle_Extra){.kind = idle_Extra_room, .room = room};
}
static idle_Effect speed_effect(idle_NewSpeed speed) {
  return (idle_Effect){.kind = idle_Effect_speed, .speed = speed};
}
static idle_Effect limit_effect(idle_NewLimit limit) {
  return (idle_Effect){.kind = idle_Effect_limit, .limit = limit};
}
*/
import "C"

import (
	"embed"
	"fmt"
	"maps"
	"math"
	"runtime"
	"slices"
	"unsafe"
)

// Go only knows of the files in lib/ that are embedded. This makes its build cache notice new ones,
// and `go mod vendor` copy them. The linker leaves the unused data out of the program.
//
//go:embed lib/*.a lib/*.c lib/*.h
var _ embed.FS

// cgo can't make constants of the library's, so idle.go repeats them.
func init() {
	if C.parts_per_item() != PartsPerItem || C.max_items() != MaxItems || C.idle_crumb_size != MaxCount ||
		C.sliver_size() != SliverSize || C.max_ticks_per_batch() != MaxTicksPerBatch {
		panic("idle: the package's constants differ from the library's")
	}
}

// A call holds what one advance needs to turn names into positions and back.
type call struct {
	world     World
	goods     []string
	stores    map[string]C.int64_t
	workshops map[string]C.int64_t
	pins      runtime.Pinner
	err       error // The first name or number that was wrong.
}

func newCall(world World) *call {
	c := &call{world: world, goods: slices.Sorted(maps.Keys(world.Stores))}
	c.stores, c.workshops = map[string]C.int64_t{}, map[string]C.int64_t{}
	for at, good := range c.goods {
		c.stores[good] = C.int64_t(at)
	}
	for at, workshop := range world.Workshops {
		if _, taken := c.workshops[workshop.Name]; taken {
			c.refuse("two workshops are called %q", workshop.Name)
		}
		c.workshops[workshop.Name] = C.int64_t(at)
	}
	return c
}

func (c *call) refuse(format string, args ...any) {
	if c.err == nil {
		c.err = fmt.Errorf("%w: %s", ErrInvalid, fmt.Sprintf(format, args...))
	}
}

func (c *call) advance(until int64) (World, Account, error) {
	rules, state := c.rules(), c.state()
	if c.err != nil {
		return World{}, Account{}, c.err
	}

	// The reason that a call stopped belongs to its thread.
	runtime.LockOSThread()
	defer runtime.UnlockOSThread()

	// The library keeps pointers to its heap, so that's in C's memory. Freeing it frees the result.
	heap := (*C.idle_Heap)(C.calloc(1, C.sizeof_idle_Heap))
	defer C.free(unsafe.Pointer(heap))
	defer C.idle_free_heap(heap)

	var result C.idle_OutcomeOrProblem
	status := C.idle_try_advance(heap, &rules, &state, C.int64_t(until), &result)
	switch {
	case status != C.idle_RETURNED:
		return World{}, Account{}, fmt.Errorf("%w: %s", ErrStopped, C.GoString(C.idle_stopped()))
	case result.kind != C.idle_OutcomeOrProblem_ok:
		return World{}, Account{}, c.explain(C.problem_of(result))
	}
	outcome := C.outcome_of(result)
	return c.worldAfter(outcome.state), c.account(outcome), nil
}

// lend converts each item, and returns the start and size of an array that C may read.
func lend[From, To any](c *call, items []From, convert func(From) To) (*To, C.size_t) {
	if len(items) == 0 {
		return nil, 0
	}
	array := make([]To, len(items))
	for at, item := range items {
		array[at] = convert(item)
	}
	c.pins.Pin(&array[0])
	return &array[0], C.size_t(len(array))
}

func (c *call) find(owner string, positions map[string]C.int64_t, kind, name string) C.int64_t {
	at, found := positions[name]
	if !found {
		c.refuse("%s: there's no %s %q", owner, kind, name)
	}
	return at
}

// number checks a range. The library does too, but it can't say whose number was wrong.
func (c *call) number(owner, field string, value, low, high int64) C.int64_t {
	if value < low || value > high {
		c.refuse("%s: %s is %d, and must be from %d to %d", owner, field, value, low, high)
	}
	return C.int64_t(value)
}

func (c *call) portions(owner string, goods Goods) (list C.idle_PortionList) {
	list.data, list.size = lend(c, slices.Sorted(maps.Keys(goods)), func(good string) C.idle_Portion {
		return C.idle_Portion{
			store: c.find(owner, c.stores, "store for", good),
			count: c.number(owner, good, goods[good], 1, MaxCount),
		}
	})
	return list
}

func (c *call) speed(owner string, speed Speed) (to C.idle_Speed) {
	to.batches = c.number(owner, "Speed.Batches", speed.Batches, 0, MaxItems)
	to.ticks = c.number(owner, "Speed.Ticks", speed.Ticks, 1, math.MaxInt64)
	// This divides, since multiplying could overflow.
	if speed.Batches > 0 && (speed.Ticks-1)/MaxTicksPerBatch >= speed.Batches {
		c.refuse("%s: Speed.Ticks is %d, which is more than %d for each batch", owner, speed.Ticks, MaxTicksPerBatch)
	}
	return to
}

func (c *call) store(good string, room int64) (to C.idle_Store) {
	store, owner := c.world.Stores[good], "store "+good
	limit := store.limitWith(room)
	to.limit = c.number(owner, "Limit", store.Limit, 0, MaxItems)
	to.stock.items = c.number(owner, "Stock.Items", store.Stock.Items, 0, limit)
	to.stock.parts = c.number(owner, "Stock.Parts", store.Stock.Parts, 0, PartsPerItem-1)
	to.crumbs = c.number(owner, "Crumbs", store.Crumbs, 0, PartsPerItem-1)
	to.reserve = c.number(owner, "Reserve", store.Reserve, 0, MaxItems)
	if store.Stock.Items+(store.Stock.Parts+store.Crumbs+PartsPerItem-1)/PartsPerItem > limit {
		c.refuse("%s: its Parts and Crumbs take it over its Limit", owner)
	}
	return to
}

func (c *call) boost(boost Boost) (to C.idle_Boost) {
	to.from, to.until = C.int64_t(boost.From), C.int64_t(boost.Until)
	switch {
	case boost.Store == "" && boost.ExtraRoom == 0:
		to.extra = C.speed_extra(C.idle_ExtraSpeed{
			workshop: c.find("a boost", c.workshops, "workshop", boost.Workshop),
			percent:  c.number("a boost of "+boost.Workshop, "ExtraPercent", boost.ExtraPercent, 0, math.MaxInt64),
		})
	case boost.Store == "":
		c.refuse("a boost of workshop %q: ExtraRoom is only for a Store", boost.Workshop)
	case boost.Workshop == "" && boost.ExtraPercent == 0:
		to.extra = C.room_extra(C.idle_ExtraRoom{
			store: c.find("a boost", c.stores, "store for", boost.Store),
			items: c.number("a boost of store "+boost.Store, "ExtraRoom", boost.ExtraRoom, 0, MaxItems),
		})
	default:
		c.refuse("a boost of store %s: it can't have a Workshop or an ExtraPercent too", boost.Store)
	}
	return to
}

func (c *call) upgrade(upgrade Upgrade) (to C.idle_Upgrade) {
	owner := "upgrade " + upgrade.Name
	to.costs.data, to.costs.size = lend(c, slices.Sorted(maps.Keys(upgrade.Cost)), func(good string) C.idle_Cost {
		return C.idle_Cost{
			store: c.find(owner, c.stores, "store for", good),
			items: c.number(owner, good, upgrade.Cost[good], 0, MaxItems),
		}
	})
	to.ticks = c.number(owner, "Ticks", upgrade.Ticks, 1, math.MaxInt64)
	to.progress = c.number(owner, "Progress", upgrade.Progress, 0, upgrade.Ticks-1)
	to.save_up = C.bool(upgrade.SaveUp)
	switch {
	case upgrade.Workshop != "" && upgrade.Store == "" && upgrade.Limit == 0:
		to.effect = C.speed_effect(C.idle_NewSpeed{
			workshop: c.find(owner, c.workshops, "workshop", upgrade.Workshop),
			speed:    c.speed(owner, upgrade.Speed),
		})
	case upgrade.Store != "" && upgrade.Workshop == "" && upgrade.Speed == Speed{}:
		to.effect = C.limit_effect(C.idle_NewLimit{
			store: c.find(owner, c.stores, "store for", upgrade.Store),
			limit: c.number(owner, "Limit", upgrade.Limit, 0, MaxItems),
		})
	default:
		c.refuse("%s: it needs either a Workshop and a Speed, or a Store and a Limit", owner)
	}
	return to
}

func (c *call) rules() (rules C.idle_Rules) {
	rules.recipes.data, rules.recipes.size = lend(c, c.world.Workshops, func(w Workshop) C.idle_Recipe {
		owner := "workshop " + w.Name
		return C.idle_Recipe{inputs: c.portions(owner, w.Inputs), outputs: c.portions(owner, w.Outputs)}
	})
	rules.boosts.data, rules.boosts.size = lend(c, c.world.Boosts, c.boost)
	return rules
}

func (c *call) state() (state C.idle_State) {
	state.tick = c.number("world", "Tick", c.world.Tick, 0, math.MaxInt64)
	room := c.world.extraRoom()
	state.stores.data, state.stores.size = lend(c, c.goods, func(good string) C.idle_Store {
		return c.store(good, room[good])
	})
	state.speeds.data, state.speeds.size = lend(c, c.world.Workshops, func(w Workshop) C.idle_Speed {
		return c.speed("workshop "+w.Name, w.Speed)
	})
	state.queue.data, state.queue.size = lend(c, c.world.Queue, c.upgrade)
	return state
}

func amountFromC(amount C.idle_Amount) Amount {
	return Amount{int64(amount.items), int64(amount.parts)}
}

// worldAfter returns a World that shares no memory with the caller's.
func (c *call) worldAfter(state C.idle_State) World {
	world := World{Tick: int64(state.tick), Stores: map[string]Store{}}
	for at, store := range unsafe.Slice(state.stores.data, state.stores.size) {
		world.Stores[c.goods[at]] = Store{
			Limit:   int64(store.limit),
			Stock:   amountFromC(store.stock),
			Crumbs:  int64(store.crumbs),
			Reserve: int64(store.reserve),
		}
	}
	for at, speed := range unsafe.Slice(state.speeds.data, state.speeds.size) {
		workshop := c.world.Workshops[at]
		workshop.Inputs, workshop.Outputs = maps.Clone(workshop.Inputs), maps.Clone(workshop.Outputs)
		workshop.Speed = Speed{int64(speed.batches), int64(speed.ticks)}
		world.Workshops = append(world.Workshops, workshop)
	}
	for _, boost := range c.world.Boosts {
		if boost.Until > world.Tick {
			world.Boosts = append(world.Boosts, boost)
		}
	}
	queue := unsafe.Slice(state.queue.data, state.queue.size)
	for at, upgrade := range c.world.Queue[len(c.world.Queue)-len(queue):] {
		upgrade.Cost, upgrade.Progress = maps.Clone(upgrade.Cost), int64(queue[at].progress)
		world.Queue = append(world.Queue, upgrade)
	}
	return world
}

func (c *call) account(outcome C.idle_Outcome) Account {
	from, account := outcome.account, Account{Goods: map[string]Totals{}}
	account.Jumps = int64(from.jumps)
	for at, totals := range unsafe.Slice(from.totals.data, from.totals.size) {
		account.Goods[c.goods[at]] = Totals{
			Made:   amountFromC(totals.made),
			Used:   amountFromC(totals.used),
			Spent:  amountFromC(totals.spent),
			Wasted: amountFromC(totals.wasted),

			TicksBelowFloor: int64(totals.ticks_below_floor),
		}
	}

	// The starts are those of the first upgrades that hadn't been paid for.
	starts := unsafe.Slice(from.starts.data, from.starts.size)
	finished := len(c.world.Queue) - int(outcome.state.queue.size)
	for at, upgrade := range c.world.Queue {
		if next := len(account.Started); upgrade.Progress == 0 && next < len(starts) {
			account.Started = append(account.Started, Start{upgrade.Name, int64(starts[next])})
		}
		if at < finished {
			account.Finished = append(account.Finished, upgrade.Name)
		}
	}
	return account
}

func (c *call) explain(problem C.idle_Problem) error {
	switch problem.kind {
	case C.idle_Problem_clock_went_back:
		return fmt.Errorf("%w: the world is already at tick %d", ErrClockWentBack, c.world.Tick)
	case C.idle_Problem_too_large:
		return ErrTooLarge
	case C.idle_Problem_looping_workshop:
		name := c.world.Workshops[C.looping_workshop(problem)].Name
		return fmt.Errorf("%w: workshop %q is part of a loop", ErrInvalid, name)
	}
	// The others are wrong positions or an overfull store, which only a slip in this file could pass on.
	return fmt.Errorf("%w: it was passed a wrong position or stock (problem %d)", ErrStopped, problem.kind)
}
