package idle

import (
	"slices"
	"testing"
)

func TestStateAndAccount(t *testing.T) {
	world, account := advance(t, farm(), 603)

	want := farm()
	want.Tick = 603
	want.Stores["apples"] = Store{Limit: 100, Stock: Amount{Items: 100}}
	want.Stores["juice"] = Store{Limit: 1000, Stock: Amount{100, PartsPerItem / 2}}
	expectEqual(t, world, want)
	expectEqual(t, account.Goods["apples"], Totals{
		Made:   Amount{Items: 603},
		Used:   Amount{301, PartsPerItem / 2},
		Wasted: Amount{201, PartsPerItem / 2},
	})
}

func TestBoostIsKeptUntilItEnds(t *testing.T) {
	world := farm()
	world.Boosts = []Boost{{Workshop: "orchard", ExtraPercent: 150, From: 10, Until: 30}}
	world, account := advance(t, world, 29)
	expectEqual(t, account.Goods["apples"].Made, Amount{57, PartsPerItem / 2})
	expectEqual(t, len(world.Boosts), 1)
	world, account = advance(t, world, 30)
	expectEqual(t, account.Goods["apples"].Made, Amount{2, PartsPerItem / 2})
	expectEqual(t, len(world.Boosts), 0)
}

func TestEmptyWorld(t *testing.T) {
	world, _ := advance(t, World{}, 5)
	expectEqual(t, world.Tick, int64(5))
}

func TestArgumentIsLeftAlone(t *testing.T) {
	before := farm()
	after, _ := advance(t, before, 10)
	after.Workshops[1].Inputs["apples"] = 9
	expectEqual(t, before, farm())
}

// 17 doesn't divide an item's parts, so the press leaves 8 parts of each apple, which only come back
// to it if nobody else takes them.
func TestARivalTakesWhatAStarvedWorkshopLeavesOver(t *testing.T) {
	world := World{
		Stores: map[string]Store{"crate": {Limit: 17, Stock: Amount{Items: 17}}, "apples": {Limit: 50}, "juice": {Limit: 5}},
		Workshops: []Workshop{
			{Name: "porter", Inputs: Goods{"crate": 1}, Outputs: Goods{"apples": 1}, Speed: Speed{1, 1}},
			{Name: "press", Inputs: Goods{"apples": 17}, Outputs: Goods{"juice": 1}, Speed: Speed{1, 1}},
		},
	}
	alone, _ := advance(t, world, threeWeeks)
	expectEqual(t, alone.Stores["juice"].Stock, Amount{Items: 1})

	world.Workshops = append(world.Workshops, Workshop{Name: "pig", Inputs: Goods{"apples": 1}, Speed: Speed{1, 1}})
	rivaled, _ := advance(t, world, threeWeeks)
	expectEqual(t, rivaled.Stores["juice"].Stock, Amount{Parts: PartsPerItem - 8})
}

// The boatyard does nothing, but the saw is its supplier, and so takes its turn ahead of it.
func TestAWorkshopThatIsNotBuiltStillPullsItsSupplierAhead(t *testing.T) {
	built := []Workshop{
		{Name: "copse", Outputs: Goods{"wood": 1}, Speed: Speed{1, 60}},
		{Name: "kiln", Inputs: Goods{"wood": 1}, Outputs: Goods{"coal": 1}, Speed: Speed{1, 60}},
		{Name: "saw", Inputs: Goods{"wood": 1}, Outputs: Goods{"planks": 1}, Speed: Speed{1, 60}},
	}
	boatyard := []Workshop{{Name: "boatyard", Inputs: Goods{"planks": 1}, Speed: Speed{0, 60}}}
	for _, test := range []struct {
		workshops    []Workshop
		coal, planks int64
	}{{slices.Concat(built, boatyard), 100, 0}, {slices.Concat(boatyard, built), 0, 100}} {
		stores := map[string]Store{"wood": {Limit: 40}, "coal": {Limit: 1000}, "planks": {Limit: 1000}}
		world, _ := advance(t, World{Stores: stores, Workshops: test.workshops}, 6000)
		expectEqual(t, world.Stores["coal"].Stock, Amount{Items: test.coal})
		expectEqual(t, world.Stores["planks"].Stock, Amount{Items: test.planks})
	}
}
