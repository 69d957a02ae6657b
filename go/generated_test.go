package idle

import (
	"errors"
	"fmt"
	"maps"
	"math"
	"math/rand"
	"reflect"
	"slices"
	"testing"
)

// A generator makes small worlds, in which things fill, empty and finish within a few dozen ticks.
type generator struct {
	*rand.Rand
	seed      int64
	huge      bool // Whether numbers are sometimes as large as they can be.
	holdsBack bool // Whether goods are sometimes held back.
	rents     bool // Whether most boosts give extra room.
}

// generators yields one generator for each world that the test tries, each with a seed of its own.
func generators(yield func(generator) bool) {
	const worldsOfEachKind, hugeOneIn = 1500, 4
	kinds := []generator{
		{holdsBack: false, rents: false},
		{holdsBack: true, rents: false},
		{holdsBack: false, rents: true},
		{holdsBack: true, rents: true},
	}
	var seed int64
	for _, g := range kinds {
		for at := range worldsOfEachKind {
			g.Rand, g.seed, g.huge = rand.New(rand.NewSource(seed)), seed, at%hugeOneIn == 0
			if !yield(g) {
				return
			}
			seed++
		}
	}
}

func (g generator) oneOf(choices ...int64) int64 { return choices[g.Intn(len(choices))] }

func (g generator) orHuge(usual int64, huge ...int64) int64 {
	if g.huge && g.Intn(4) == 0 {
		return g.oneOf(huge...)
	}
	return usual
}

// One speed that's too slow has the whole world refused, so most become the slowest that's allowed.
func (g generator) speed() Speed {
	speed := Speed{
		g.orHuge(g.Int63n(4), MaxItems/50, MaxItems),
		g.orHuge(g.oneOf(1, 2, 3, 6, 17, 40, 700_000_000), MaxItems, math.MaxInt64),
	}
	if isTooSlow(speed) && g.Intn(20) > 0 {
		speed.Ticks = speed.Batches * 1e10
	}
	return speed
}

func (g generator) store() Store {
	store := Store{Limit: g.orHuge(g.oneOf(0, 1, 5, 20, 60, 1000), MaxItems)}
	if store.Limit == 0 {
		return store
	}
	short := g.oneOf(40, 40, 62_270_207, 62_270_208, 62_300_000)
	if parts := g.oneOf(0, 0, 30, 999_980, PartsPerItem-short, PartsPerItem-short); g.Intn(4) == 0 {
		store.Crumbs = parts
	} else {
		store.Stock = Amount{g.orHuge(g.Int63n(min(store.Limit, 30)), store.Limit-1), parts}
	}
	return store
}

// some returns a count of each of about two of these goods.
func (g generator) some(goods []string, counts ...int64) Goods {
	chosen := Goods{}
	for _, good := range goods {
		if g.Intn(len(goods)) < 2 && g.Intn(4) > 0 {
			chosen[good] = g.oneOf(counts...)
		}
	}
	return chosen
}

func (g generator) workshopOf(world World) string {
	return world.Workshops[g.Intn(len(world.Workshops))].Name
}

// A boost may have ended already, or end before it begins.
func (g generator) boost(world World) Boost {
	from := world.Tick - 10 + g.Int63n(50)
	if g.rents && g.Intn(4) > 0 {
		goods := slices.Sorted(maps.Keys(world.Stores))
		from, room := g.oneOf(from, world.Tick), g.orHuge(g.oneOf(0, 1, 1, 2, 7, 25), MaxItems-1, MaxItems)
		return Boost{Store: goods[g.Intn(len(goods))], ExtraRoom: room, From: from, Until: from - 2 + g.Int63n(30)}
	}
	percent := g.orHuge(g.oneOf(0, 33, 100, 250), 1e9, math.MaxInt64)
	return Boost{Workshop: g.workshopOf(world), ExtraPercent: percent, From: from, Until: from - 2 + g.Int63n(30)}
}

// An upgrade may share its name with another, and may have been started.
func (g generator) upgrade(world World) Upgrade {
	goods := slices.Sorted(maps.Keys(world.Stores))
	upgrade := Upgrade{Name: fmt.Sprint("upgrade ", g.Intn(20)), Ticks: 1 + g.Int63n(12)}
	upgrade.Cost = g.some(goods, 0, 0, 1, 1, 2, g.orHuge(6, MaxItems-1))
	if g.Intn(2) == 0 {
		upgrade.Workshop, upgrade.Speed = g.workshopOf(world), g.speed()
	} else {
		upgrade.Store, upgrade.Limit = goods[g.Intn(len(goods))], g.orHuge(g.Int63n(80), MaxItems)
	}
	if g.Intn(4) == 0 {
		upgrade.Progress = g.Int63n(upgrade.Ticks)
	}
	return upgrade
}

// Neither the goods' names nor the list of workshops follow the chains. A few worlds have a loop.
func (g generator) world() World {
	world, goods := World{Tick: g.Int63n(5), Stores: map[string]Store{}}, []string{}
	for _, number := range g.Perm(1 + g.Intn(5)) {
		goods = append(goods, fmt.Sprint("good ", number))
	}
	counts := []int64{1, 1, 1, 2, 3, 7, 19, 999_983}
	for at, good := range goods {
		world.Stores[good] = g.store()
		for range 1 + g.Intn(2) {
			inputs, outputs := goods[:at], goods[at:min(at+2, len(goods))]
			if g.Intn(40) == 0 {
				inputs = goods
			}
			name := fmt.Sprint("workshop ", len(world.Workshops))
			workshop := Workshop{name, g.some(inputs, counts...), g.some(outputs, counts...), g.speed()}
			world.Workshops = slices.Insert(world.Workshops, g.Intn(len(world.Workshops)+1), workshop)
		}
	}
	for range g.Intn(6) {
		world.Boosts = append(world.Boosts, g.boost(world))
	}
	for range g.Intn(6) {
		world.Queue = append(world.Queue, g.upgrade(world))
	}
	return world
}

// holdBack changes about half of the world's reserves and marks.
func (g generator) holdBack(world *World) {
	if !g.holdsBack {
		return
	}
	for _, good := range slices.Sorted(maps.Keys(world.Stores)) {
		if store := world.Stores[good]; g.Intn(2) == 0 {
			store.Reserve = g.orHuge(g.oneOf(0, 1, 1, 2, 7, 25, store.Stock.Items), MaxItems-1, MaxItems)
			world.Stores[good] = store
		}
	}
	for at := range world.Queue {
		world.Queue[at].SaveUp = g.Intn(2) == 0
	}
}

// meddle does one of the things that a server may do between advances.
func (g generator) meddle(world *World) {
	switch queue := world.Queue; g.Intn(6) {
	case 0:
		world.Boosts = append(world.Boosts, g.boost(*world))
	case 1:
		world.Queue = slices.Insert(queue, g.Intn(len(queue)+1), g.upgrade(*world))
	case 2:
		g.Shuffle(len(queue), reflect.Swapper(queue))
	case 3:
		world.Queue = queue[min(1, len(queue)):]
	case 4:
		g.Shuffle(len(world.Workshops), reflect.Swapper(world.Workshops))
	}
}

// scribble changes everything that a world might share with another.
func scribble(world World) {
	clear(world.Stores)
	for _, workshop := range world.Workshops {
		clear(workshop.Inputs)
		clear(workshop.Outputs)
	}
	for _, upgrade := range world.Queue {
		clear(upgrade.Cost)
	}
	clear(world.Workshops)
	clear(world.Boosts)
	clear(world.Queue)
}

// casesIn says which of the cases that are easy to get wrong an advance had.
func casesIn(before, after World, account Account, err error) map[string]bool {
	finished := len(account.Finished)
	isPaid := func(upgrade Upgrade) bool { return upgrade.Progress > 0 }
	isMarked := func(upgrade Upgrade) bool { return upgrade.SaveUp && !isPaid(upgrade) }
	wasBelowForSome := func(t Totals) bool { return 0 < t.TicksBelowFloor && t.TicksBelowFloor < after.Tick-before.Tick }
	passedPaid := finished > 1 && slices.ContainsFunc(before.Queue[1:finished], isPaid)
	stores := slices.Collect(maps.Values(after.Stores))
	isInUse := func(b Boost) bool { return before.Stores[b.Store].Stock.Items > before.Stores[b.Store].Limit }
	isEmptied := func(b Boost) bool {
		return isInUse(b) && b.Until == after.Tick && after.Stores[b.Store].Stock.Items < before.Stores[b.Store].Stock.Items
	}
	holdsAReserve := func(s Store) bool { return s.Reserve > s.Limit && s.Stock.Items == s.Reserve }
	paidShort := func(t Totals) bool { return t.Spent.Parts > 0 }
	return map[string]bool{
		"a loop":                       errors.Is(err, ErrInvalid) && !hasTooSlowASpeed(before),
		"a speed that's too slow":      hasTooSlowASpeed(before),
		"a number that's too large":    errors.Is(err, ErrTooLarge),
		"starts around a paid upgrade": passedPaid && len(account.Started) > 1,
		"a paid upgrade that waits":    len(after.Queue) > 1 && !isPaid(after.Queue[0]) && isPaid(after.Queue[1]),
		"a queue that's partly built":  finished > 0 && len(after.Queue) > 0 && isPaid(after.Queue[0]),
		"a boost that has just ended":  err == nil && slices.ContainsFunc(before.Boosts, func(b Boost) bool { return b.Until == after.Tick }),
		"a boost that's yet to begin":  slices.ContainsFunc(after.Boosts, func(b Boost) bool { return b.From > after.Tick }),
		"crumbs above a reserve":       slices.ContainsFunc(stores, func(s Store) bool { return s.Reserve > 0 && s.Crumbs > 0 && s.Stock.Items == s.Reserve }),
		"a reserve above its limit":    slices.ContainsFunc(stores, func(s Store) bool { return s.Reserve > s.Limit }),
		"saving behind a paid upgrade": len(after.Queue) > 1 && isPaid(after.Queue[0]) && isMarked(after.Queue[1]),
		"some ticks below a floor":     slices.ContainsFunc(slices.Collect(maps.Values(account.Goods)), wasBelowForSome),
		"a mark behind an unpaid one":  len(after.Queue) > 1 && !isPaid(after.Queue[0]) && isMarked(after.Queue[1]),
		"goods saved in rented room":   slices.ContainsFunc(before.Boosts, isInUse),
		"a barn that's just emptied":   err == nil && slices.ContainsFunc(before.Boosts, isEmptied),
		"a reserve in rented room":     slices.ContainsFunc(stores, holdsAReserve),
		"a sliver that's forgiven":     slices.ContainsFunc(slices.Collect(maps.Values(account.Goods)), paidShort),
	}
}

func TestAgreesWithTheModel(t *testing.T) {
	seen := map[string]int{}
	for g := range generators {
		world := g.world()
		for range 5 {
			g.holdBack(&world)
			until, before := world.Tick+g.oneOf(0, 1, 2, 5, 13, 40), reloaded(world)
			want, wantAccount, wantErr := play(world, until)
			got, account, err := Advance(world, until)
			account.Jumps = 0
			if !errors.Is(err, wantErr) || !reflect.DeepEqual(got, want) || !reflect.DeepEqual(account, wantAccount) {
				t.Fatalf("seed %d, advancing to %d from %+v\ngot  %+v %+v %v\nwant %+v %+v %v",
					g.seed, until, before, got, account, err, want, wantAccount, wantErr)
			}
			for good, limit := range got.Limits() {
				expectEqual(t, product(item, limit).String(), (&model{world: want}).limit(good).String())
				expectEqual(t, got.Stores[good].Stock.Count(), shown(want.Stores[good].Stock))
			}
			scribble(got)
			expectEqual(t, world, before)

			for name, happened := range casesIn(before, want, account, err) {
				count := seen[name]
				if happened {
					count++
				}
				seen[name] = count
			}
			if err != nil {
				break
			}
			world = want
			g.meddle(&world)
		}
	}
	for name, count := range seen {
		t.Logf("%d had %s", count, name)
		if count < 20 {
			t.Errorf("only %d of the advances had %s", count, name)
		}
	}
}
