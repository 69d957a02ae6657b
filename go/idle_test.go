package idle

import (
	"errors"
	"math"
	"slices"
	"strings"
	"testing"
)

func TestStateAndAccount(t *testing.T) {
	world, account := advance(t, farm(), 603)

	want := farm()
	want.Tick = 603
	want.Stores["apples"] = Store{Limit: 100, Stock: Amount{Items: 100}}
	want.Stores["juice"] = Store{Limit: 1000, Stock: Amount{100, PartsPerItem / 2}}
	expectEqual(t, world, want)
	expectEqual(t, account.Goods["apples"], Totals{
		Made:   Amount{Items: 603},
		Used:   Amount{301, PartsPerItem / 2},
		Wasted: Amount{201, PartsPerItem / 2},
	})
}

func TestBoostIsKeptUntilItEnds(t *testing.T) {
	world := farm()
	world.Boosts = []Boost{{Workshop: "orchard", ExtraPercent: 150, From: 10, Until: 30}}
	world, account := advance(t, world, 29)
	expectEqual(t, account.Goods["apples"].Made, Amount{57, PartsPerItem / 2})
	expectEqual(t, len(world.Boosts), 1)
	world, account = advance(t, world, 30)
	expectEqual(t, account.Goods["apples"].Made, Amount{2, PartsPerItem / 2})
	expectEqual(t, len(world.Boosts), 0)
}

func TestEmptyWorld(t *testing.T) {
	world, _ := advance(t, World{}, 5)
	expectEqual(t, world.Tick, int64(5))
}

func TestArgumentIsLeftAlone(t *testing.T) {
	before := farm()
	after, _ := advance(t, before, 10)
	after.Workshops[1].Inputs["apples"] = 9
	expectEqual(t, before, farm())
}

func TestNegativeClock(t *testing.T) {
	if _, _, err := Advance(farm(), -1); !errors.Is(err, ErrClockWentBack) {
		t.Fatal(err)
	}
}

func TestRefusals(t *testing.T) {
	for _, test := range []struct {
		spoil   func(*World)
		kind    error
		message string
	}{
		{func(w *World) { w.Tick = 11 }, ErrClockWentBack, "tick 11"},
		{func(w *World) { w.Tick = -1 }, ErrInvalid, "Tick is -1"},
		{func(w *World) { w.Workshops[0].Name = "press" }, ErrInvalid, `two workshops are called "press"`},
		{func(w *World) { w.Workshops[1].Inputs["pears"] = 1 }, ErrInvalid, `no store for "pears"`},
		{func(w *World) { w.Workshops[1].Inputs["apples"] = 0 }, ErrInvalid, "workshop press: apples is 0"},
		{func(w *World) { w.Workshops[1].Inputs["juice"] = 1 }, ErrInvalid, `"press" is part of a loop`},
		{func(w *World) { w.Workshops[1].Speed.Ticks = 0 }, ErrInvalid, "workshop press: Speed.Ticks is 0"},
		{func(w *World) { w.Workshops[0].Speed.Batches = MaxItems }, ErrTooLarge, "10^18"},
		{func(w *World) { w.Stores["juice"] = Store{Limit: 1, Stock: Amount{1, 1}} }, ErrInvalid, "over its Limit"},
		{func(w *World) { w.Stores["juice"] = Store{Limit: 1, Stock: Amount{-1, 0}} }, ErrInvalid, "store juice: Stock.Items is -1"},
		{func(w *World) { w.Boosts = []Boost{{Workshop: "mill"}} }, ErrInvalid, `no workshop "mill"`},
		{func(w *World) { w.Boosts = []Boost{{Workshop: "press", ExtraPercent: -1, Until: 1}} }, ErrInvalid, "ExtraPercent is -1"},
		{func(w *World) { w.Queue = []Upgrade{{Ticks: 1}} }, ErrInvalid, "needs either"},
		{func(w *World) { w.Queue = []Upgrade{{Ticks: 1, Store: "juice", Workshop: "press"}} }, ErrInvalid, "needs either"},
		{func(w *World) { w.Queue = []Upgrade{{Ticks: 1, Store: "jam"}} }, ErrInvalid, `no store for "jam"`},
		{func(w *World) { w.Queue = []Upgrade{{Ticks: 1, Store: "juice", Progress: 1}} }, ErrInvalid, "Progress is 1"},
		{func(w *World) { w.Queue = []Upgrade{{Ticks: 1, Store: "juice", Cost: Goods{"juice": -1}}} }, ErrInvalid, "juice is -1"},
	} {
		world := farm()
		test.spoil(&world)
		_, _, err := Advance(world, 10)
		if !errors.Is(err, test.kind) || !strings.Contains(err.Error(), test.message) {
			t.Errorf("got %v, want %v with %q", err, test.kind, test.message)
		}
	}
}

// The package repeats the library's ranges. If its own were narrower it would refuse a good world,
// and if they were wider a bad number would stop the library.
func TestEveryRangeEndsWhereItShould(t *testing.T) {
	const most = math.MaxInt64
	barn := func(w *World, store Store) { w.Stores["barn"] = store }
	for _, test := range []struct {
		field     string
		low, high int64
		set       func(*World, int64)
	}{
		{"world: Tick", 0, most, func(w *World, n int64) { w.Tick = n }},
		{"barn: Limit", 0, 1e18, func(w *World, n int64) { barn(w, Store{Limit: n}) }},
		{"barn: Stock.Items", 0, 7, func(w *World, n int64) { barn(w, Store{7, Amount{n, 0}, 0, 0}) }},
		{"barn: Stock.Parts", 0, PartsPerItem - 1, func(w *World, n int64) { barn(w, Store{7, Amount{0, n}, 0, 0}) }},
		{"barn: Crumbs", 0, PartsPerItem - 1, func(w *World, n int64) { barn(w, Store{7, Amount{}, n, 0}) }},
		{"barn: Reserve", 0, 1e18, func(w *World, n int64) { barn(w, Store{Limit: 7, Reserve: n}) }},
		{"store barn", 0, 5, func(w *World, n int64) { barn(w, Store{7, Amount{6, PartsPerItem - 5}, n, 0}) }},
		{"press: apples", 1, 1e6, func(w *World, n int64) { w.Workshops[1].Inputs["apples"] = n }},
		{"press: juice", 1, 1e6, func(w *World, n int64) { w.Workshops[1].Outputs["juice"] = n }},
		{"press: Speed.Batches", 0, 1e18, func(w *World, n int64) { w.Workshops[1].Speed.Batches = n }},
		{"press: Speed.Ticks", 1, 1e10, func(w *World, n int64) { w.Workshops[1].Speed.Ticks = n }},
		{"press: Speed.Ticks", 1, most, func(w *World, n int64) { w.Workshops[1].Speed = Speed{1e9, n} }},
		{"press: ExtraPercent", 0, most, func(w *World, n int64) { w.Boosts[0].ExtraPercent = n }},
		{"juice: ExtraRoom", 0, 1e18, func(w *World, n int64) { w.Boosts[1].ExtraRoom = n }},
		{"juice: Stock.Items", 0, 1005, func(w *World, n int64) { w.Stores["juice"] = Store{1000, Amount{n, 0}, 0, 0} }},
		{"store juice", 0, 5, func(w *World, n int64) { w.Stores["juice"] = Store{1000, Amount{1004, PartsPerItem - 5}, n, 0} }},
		{"tank: juice", 0, 1e18, func(w *World, n int64) { w.Queue[0].Cost = Goods{"juice": n} }},
		{"tank: Ticks", 1, most, func(w *World, n int64) { w.Queue[0].Ticks = n }},
		{"tank: Progress", 0, 2, func(w *World, n int64) { w.Queue[0].Progress = n }},
		{"tank: Limit", 0, 1e18, func(w *World, n int64) { w.Queue[0].Limit = n }},
		{"crank: Speed.Batches", 0, 1e18, func(w *World, n int64) { w.Queue[1].Speed.Batches = n }},
		{"crank: Speed.Ticks", 1, 1e10, func(w *World, n int64) { w.Queue[1].Speed.Ticks = n }},
		{"crank: Speed.Ticks", 1, most, func(w *World, n int64) { w.Queue[1].Speed = Speed{1e9, n} }},
	} {
		// One past the largest int64 wraps round to the smallest, which is out of range too.
		for _, n := range []int64{test.low - 1, test.low, test.high, test.high + 1} {
			world := farm()
			world.Boosts = []Boost{
				{Workshop: "press", From: math.MinInt64, Until: most},
				{Store: "juice", ExtraRoom: 5, From: math.MinInt64, Until: most},
			}
			world.Queue = []Upgrade{
				{Name: "tank", Ticks: 3, Store: "juice", Limit: 2000},
				{Name: "crank", Ticks: 3, Workshop: "press", Speed: Speed{1, 2}},
			}
			test.set(&world, n)
			_, _, err := Advance(world, max(world.Tick, 10))
			if n == test.low || n == test.high {
				if err != nil {
					t.Errorf("%s of %d: got %v", test.field, n, err)
				}
			} else if !errors.Is(err, ErrInvalid) || !strings.Contains(err.Error(), test.field) {
				t.Errorf("%s of %d: got %v, want it to be named as invalid", test.field, n, err)
			}
		}
	}
}

func TestUpgradeHasOneEffect(t *testing.T) {
	for _, upgrade := range []Upgrade{
		{Ticks: 1, Workshop: "press", Speed: Speed{1, 1}, Limit: 5},
		{Ticks: 1, Workshop: "press", Speed: Speed{1, 1}, Store: "juice"},
		{Ticks: 1, Store: "juice", Limit: 5, Speed: Speed{1, 1}},
	} {
		world := farm()
		world.Queue = []Upgrade{upgrade}
		if _, _, err := Advance(world, 10); !errors.Is(err, ErrInvalid) {
			t.Errorf("%+v: got %v", upgrade, err)
		}
	}
}

// 17 doesn't divide an item's parts, so the press leaves 8 parts of each apple, which only come back
// to it if nobody else takes them.
func TestARivalTakesWhatAStarvedWorkshopLeavesOver(t *testing.T) {
	world := World{
		Stores: map[string]Store{"crate": {Limit: 17, Stock: Amount{Items: 17}}, "apples": {Limit: 50}, "juice": {Limit: 5}},
		Workshops: []Workshop{
			{Name: "porter", Inputs: Goods{"crate": 1}, Outputs: Goods{"apples": 1}, Speed: Speed{1, 1}},
			{Name: "press", Inputs: Goods{"apples": 17}, Outputs: Goods{"juice": 1}, Speed: Speed{1, 1}},
		},
	}
	alone, _ := advance(t, world, threeWeeks)
	expectEqual(t, alone.Stores["juice"].Stock, Amount{Items: 1})

	world.Workshops = append(world.Workshops, Workshop{Name: "pig", Inputs: Goods{"apples": 1}, Speed: Speed{1, 1}})
	rivaled, _ := advance(t, world, threeWeeks)
	expectEqual(t, rivaled.Stores["juice"].Stock, Amount{Parts: PartsPerItem - 8})
}

// The boatyard does nothing, but the saw is its supplier, and so takes its turn ahead of it.
func TestAWorkshopThatIsNotBuiltStillPullsItsSupplierAhead(t *testing.T) {
	built := []Workshop{
		{Name: "copse", Outputs: Goods{"wood": 1}, Speed: Speed{1, 60}},
		{Name: "kiln", Inputs: Goods{"wood": 1}, Outputs: Goods{"coal": 1}, Speed: Speed{1, 60}},
		{Name: "saw", Inputs: Goods{"wood": 1}, Outputs: Goods{"planks": 1}, Speed: Speed{1, 60}},
	}
	boatyard := []Workshop{{Name: "boatyard", Inputs: Goods{"planks": 1}, Speed: Speed{0, 60}}}
	for _, test := range []struct {
		workshops    []Workshop
		coal, planks int64
	}{{slices.Concat(built, boatyard), 100, 0}, {slices.Concat(boatyard, built), 0, 100}} {
		stores := map[string]Store{"wood": {Limit: 40}, "coal": {Limit: 1000}, "planks": {Limit: 1000}}
		world, _ := advance(t, World{Stores: stores, Workshops: test.workshops}, 6000)
		expectEqual(t, world.Stores["coal"].Stock, Amount{Items: test.coal})
		expectEqual(t, world.Stores["planks"].Stock, Amount{Items: test.planks})
	}
}
