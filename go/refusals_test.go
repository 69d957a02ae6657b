package idle

import (
	"errors"
	"math"
	"strings"
	"testing"
)

// expectRefused checks that an advance fails with this kind of error, and that its message has this
// text.
func expectRefused(t *testing.T, world World, until int64, kind error, text string) {
	t.Helper()
	if _, _, err := Advance(world, until); !errors.Is(err, kind) || !strings.Contains(err.Error(), text) {
		t.Errorf("advancing to %d from %+v\ngot  %v\nwant %v, with %q", until, world, err, kind, text)
	}
}

func expectAccepted(t *testing.T, world World, until int64) {
	t.Helper()
	if _, _, err := Advance(world, until); err != nil {
		t.Errorf("advancing to %d from %+v\ngot %v", until, world, err)
	}
}

func mine(speed Speed) World {
	return World{
		Stores:    map[string]Store{"gems": {Limit: MaxItems}},
		Workshops: []Workshop{{Name: "mine", Outputs: Goods{"gems": 1}, Speed: speed}},
	}
}

func TestRefusals(t *testing.T) {
	for _, test := range []struct {
		spoil   func(*World)
		kind    error
		message string
	}{
		{func(w *World) { w.Tick = 11 }, ErrClockWentBack, "tick 11"},
		{func(w *World) { w.Tick = -1 }, ErrInvalid, "Tick is -1"},
		{func(w *World) { w.Workshops[0].Name = "press" }, ErrInvalid, `two workshops are called "press"`},
		{func(w *World) { w.Workshops[1].Inputs["pears"] = 1 }, ErrInvalid, `no store for "pears"`},
		{func(w *World) { w.Workshops[1].Inputs["apples"] = 0 }, ErrInvalid, "workshop press: apples is 0"},
		{func(w *World) { w.Workshops[1].Inputs["juice"] = 1 }, ErrInvalid, `"press" is part of a loop`},
		{func(w *World) { w.Workshops[1].Speed.Ticks = 0 }, ErrInvalid, "workshop press: Speed.Ticks is 0"},
		{func(w *World) { w.Workshops[0].Speed.Batches = MaxItems }, ErrTooLarge, "10^18"},
		{func(w *World) { w.Stores["juice"] = Store{Limit: 1, Stock: Amount{1, 1}} }, ErrInvalid, "over its Limit"},
		{func(w *World) { w.Stores["juice"] = Store{Limit: 1, Stock: Amount{-1, 0}} }, ErrInvalid, "store juice: Stock.Items is -1"},
		{func(w *World) { w.Boosts = []Boost{{Workshop: "mill"}} }, ErrInvalid, `no workshop "mill"`},
		{func(w *World) { w.Boosts = []Boost{{Workshop: "press", ExtraPercent: -1, Until: 1}} }, ErrInvalid, "ExtraPercent is -1"},
		{func(w *World) { w.Queue = []Upgrade{{Ticks: 1}} }, ErrInvalid, "needs either"},
		{func(w *World) { w.Queue = []Upgrade{{Ticks: 1, Store: "juice", Workshop: "press"}} }, ErrInvalid, "needs either"},
		{func(w *World) { w.Queue = []Upgrade{{Ticks: 1, Store: "jam"}} }, ErrInvalid, `no store for "jam"`},
		{func(w *World) { w.Queue = []Upgrade{{Ticks: 1, Store: "juice", Progress: 1}} }, ErrInvalid, "Progress is 1"},
		{func(w *World) { w.Queue = []Upgrade{{Ticks: 1, Store: "juice", Cost: Goods{"juice": -1}}} }, ErrInvalid, "juice is -1"},
	} {
		world := farm()
		test.spoil(&world)
		expectRefused(t, world, 10, test.kind, test.message)
	}
}

func TestNegativeClock(t *testing.T) {
	expectRefused(t, farm(), -1, ErrClockWentBack, "tick 0")
}

// The package repeats the library's ranges. If its own were narrower it would refuse a good world,
// and if they were wider a bad number would stop the library.
func TestEveryRangeEndsWhereItShould(t *testing.T) {
	const most = math.MaxInt64
	barn := func(w *World, store Store) { w.Stores["barn"] = store }
	for _, test := range []struct {
		field     string
		low, high int64
		set       func(*World, int64)
	}{
		{"world: Tick", 0, most, func(w *World, n int64) { w.Tick = n }},
		{"barn: Limit", 0, 1e18, func(w *World, n int64) { barn(w, Store{Limit: n}) }},
		{"barn: Stock.Items", 0, 7, func(w *World, n int64) { barn(w, Store{7, Amount{n, 0}, 0, 0}) }},
		{"barn: Stock.Parts", 0, PartsPerItem - 1, func(w *World, n int64) { barn(w, Store{7, Amount{0, n}, 0, 0}) }},
		{"barn: Crumbs", 0, PartsPerItem - 1, func(w *World, n int64) { barn(w, Store{7, Amount{}, n, 0}) }},
		{"store barn: Reserve", 0, 1e18, func(w *World, n int64) { barn(w, Store{Limit: 7, Reserve: n}) }},
		{"store barn", 0, 5, func(w *World, n int64) { barn(w, Store{7, Amount{6, PartsPerItem - 5}, n, 0}) }},
		{"press: apples", 1, 1e6, func(w *World, n int64) { w.Workshops[1].Inputs["apples"] = n }},
		{"press: juice", 1, 1e6, func(w *World, n int64) { w.Workshops[1].Outputs["juice"] = n }},
		{"press: Speed.Batches", 0, 1e18, func(w *World, n int64) { w.Workshops[1].Speed.Batches = n }},
		{"press: Speed.Ticks", 1, 1e10, func(w *World, n int64) { w.Workshops[1].Speed.Ticks = n }},
		{"press: Speed.Ticks", 1, most, func(w *World, n int64) { w.Workshops[1].Speed = Speed{1e9, n} }},
		{"press: ExtraPercent", 0, most, func(w *World, n int64) { w.Boosts[0].ExtraPercent = n }},
		{"juice: ExtraRoom", 0, 1e18, func(w *World, n int64) { w.Boosts[1].ExtraRoom = n }},
		{"juice: Stock.Items", 0, 1005, func(w *World, n int64) { w.Stores["juice"] = Store{1000, Amount{n, 0}, 0, 0} }},
		{"store juice", 0, 5, func(w *World, n int64) { w.Stores["juice"] = Store{1000, Amount{1004, PartsPerItem - 5}, n, 0} }},
		{"tank: juice", 0, 1e18, func(w *World, n int64) { w.Queue[0].Cost = Goods{"juice": n} }},
		{"tank: Ticks", 1, most, func(w *World, n int64) { w.Queue[0].Ticks = n }},
		{"tank: Progress", 0, 2, func(w *World, n int64) { w.Queue[0].Progress = n }},
		{"tank: Limit", 0, 1e18, func(w *World, n int64) { w.Queue[0].Limit = n }},
		{"crank: Speed.Batches", 0, 1e18, func(w *World, n int64) { w.Queue[1].Speed.Batches = n }},
		{"crank: Speed.Ticks", 1, 1e10, func(w *World, n int64) { w.Queue[1].Speed.Ticks = n }},
		{"crank: Speed.Ticks", 1, most, func(w *World, n int64) { w.Queue[1].Speed = Speed{1e9, n} }},
	} {
		// One past the largest int64 wraps round to the smallest, which is out of range too.
		for _, n := range []int64{test.low - 1, test.low, test.high, test.high + 1} {
			world := farm()
			world.Boosts = []Boost{
				{Workshop: "press", From: math.MinInt64, Until: most},
				{Store: "juice", ExtraRoom: 5, From: math.MinInt64, Until: most},
			}
			world.Queue = []Upgrade{
				{Name: "tank", Ticks: 3, Store: "juice", Limit: 2000},
				{Name: "crank", Ticks: 3, Workshop: "press", Speed: Speed{1, 2}},
			}
			test.set(&world, n)
			if until := max(world.Tick, 10); n == test.low || n == test.high {
				expectAccepted(t, world, until)
			} else {
				expectRefused(t, world, until, ErrInvalid, test.field)
			}
		}
	}
}

func TestUpgradeHasOneEffect(t *testing.T) {
	for _, upgrade := range []Upgrade{
		{Ticks: 1, Workshop: "press", Speed: Speed{1, 1}, Limit: 5},
		{Ticks: 1, Workshop: "press", Speed: Speed{1, 1}, Store: "juice"},
		{Ticks: 1, Store: "juice", Limit: 5, Speed: Speed{1, 1}},
	} {
		world := farm()
		world.Queue = []Upgrade{upgrade}
		expectRefused(t, world, 10, ErrInvalid, "needs either")
	}
}

func TestAWrongBarnIsNamed(t *testing.T) {
	for boost, message := range map[Boost]string{
		{Store: "wood", ExtraRoom: -1}:                      "store wood: ExtraRoom is -1",
		{Store: "wood", ExtraRoom: MaxItems + 1}:            "store wood: ExtraRoom is 1000000000000000001",
		{Store: "wood", ExtraRoom: 60, Workshop: "copse"}:   "store wood: it can't have",
		{Store: "wood", ExtraRoom: 60, ExtraPercent: 1}:     "store wood: it can't have",
		{Store: "wood", Workshop: "copse", ExtraPercent: 1}: "store wood: it can't have",
		{Store: "stone", ExtraRoom: 60}:                     `no store for "stone"`,
		{Workshop: "copse", ExtraRoom: 60}:                  `workshop "copse": ExtraRoom`,
		{Workshop: "copse", ExtraRoom: -1}:                  `workshop "copse": ExtraRoom`,
	} {
		// It's wrong even if it has ended.
		for _, boost.Until = range []int64{0, 12_000} {
			expectRefused(t, smallYard(boost), 60, ErrInvalid, message)
		}
	}
}

func TestAStoreIsNotTrimmedIfTheServerTakesItsBarnAway(t *testing.T) {
	world, _ := advance(t, smallYard(barn), 4800)
	for _, boosts := range [][]Boost{
		nil,
		{{Store: "wood", ExtraRoom: 60, Until: 4800}},
		{{Store: "wood", ExtraRoom: 60, From: 4801, Until: 12_000}},
	} {
		world.Boosts = boosts
		expectRefused(t, world, 9000, ErrInvalid, "store wood: Stock.Items is 80")
	}
}

func TestASpeedThatIsTooSlowIsRefusedAndNamed(t *testing.T) {
	for speed, isAccepted := range map[Speed]bool{
		{1, 10_000_000_000}:          true,
		{2, 20_000_000_000}:          true,
		{0, 1e18}:                    true,
		{922_337_204, math.MaxInt64}: true,
		{MaxItems, math.MaxInt64}:    true,
		{1, 10_000_000_001}:          false,
		{2, 20_000_000_001}:          false,
		{1, 86_400_000_000_000}:      false, // A gem a day, if a tick is a nanosecond.
		{922_337_203, math.MaxInt64}: false,
	} {
		boosted := mine(speed)
		boosted.Boosts = []Boost{{Workshop: "mine", ExtraPercent: 1e9, Until: math.MaxInt64}}

		// The drill is last, behind an upgrade that never starts.
		queued := mine(Speed{0, 1})
		queued.Queue = []Upgrade{
			{Name: "safe", Cost: Goods{"gems": 1}, Ticks: 60, Store: "gems", Limit: 5},
			{Name: "drill", Ticks: 60, Workshop: "mine", Speed: speed},
		}

		for _, test := range []struct {
			world World
			owner string
		}{{mine(speed), "workshop mine"}, {boosted, "workshop mine"}, {queued, "upgrade drill"}} {
			for _, until := range []int64{0, threeWeeks} {
				if isAccepted {
					expectAccepted(t, test.world, until)
				} else {
					expectRefused(t, test.world, until, ErrInvalid, test.owner)
				}
			}
		}
	}
}
