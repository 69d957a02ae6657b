package idle

import (
	"encoding/json"
	"slices"
	"testing"
)

func TestABarnIsSavedUntilItEnds(t *testing.T) {
	want, account := advance(t, smallYard(barn), 9000)
	expectEqual(t, want.Stores["wood"], Store{Limit: 40, Stock: Amount{Items: 100}})
	expectEqual(t, account.Goods["wood"].Wasted, Amount{Items: 50})
	expectEqual(t, want.Boosts, []Boost{barn})
	expectEqual(t, want.Limits(), Goods{"wood": 100, "planks": 100})

	world, _ := advance(t, smallYard(barn), 4800)
	expectStock(t, world, 80, 0)
	world, _ = advance(t, reloaded(world), 9000)
	expectEqual(t, world, want)

	// A game that's saved just as the barn ends has lost both it and its wood, and can go on.
	world, account = advance(t, reloaded(world), 12_000)
	expectEqual(t, account.Goods["wood"].Wasted, Amount{Items: 50 + 60})
	expectEqual(t, len(world.Boosts), 0)
	expectEqual(t, world.Limits(), Goods{"wood": 40, "planks": 100})
	world, _ = advance(t, reloaded(world), 12_001)
	expectStock(t, world, 40, 0)
}

func TestABarnPaysForAShed(t *testing.T) {
	world := smallYard(Boost{Store: "wood", ExtraRoom: 60, Until: 6000})
	world.Queue = []Upgrade{{Name: "shed", Cost: Goods{"wood": 90}, Ticks: 60, Store: "planks", Limit: 1000}}
	world, account := advance(t, world, 9000)
	expectEqual(t, account.Started, []Start{{"shed", 5400}})
	expectEqual(t, account.Goods["wood"].Wasted, Amount{Items: 20})
	expectStock(t, world, 40, 0)
	expectEqual(t, len(world.Boosts), 0)
}

func TestTheLargestBarnsDoNotOverflow(t *testing.T) {
	world := smallYard(slices.Repeat([]Boost{{Store: "wood", ExtraRoom: MaxItems, Until: 12_000}}, 20)...)
	world.Stores["wood"] = Store{Limit: MaxItems, Stock: Amount{Items: MaxItems}}
	world, account := advance(t, world, 60)
	expectStock(t, world, MaxItems, 0)
	expectEqual(t, account.Goods["wood"].Wasted, Amount{Items: 1})
	expectEqual(t, world.Limits()["wood"], int64(MaxItems))
}

func TestABoostWithNoNameIsStillAWorkshops(t *testing.T) {
	world := smallYard(Boost{ExtraPercent: 100, Until: 600})
	world.Workshops[0].Name, world.Stores[""] = "", Store{Limit: 5}
	world, _ = advance(t, world, 600)
	expectStock(t, world, 20, 0)
}

func TestAWorkshopsBoostIsSavedAsItAlwaysWas(t *testing.T) {
	saved, err := json.Marshal(Boost{Workshop: "copse", ExtraPercent: 50, From: 1, Until: 2})
	expectEqual(t, err, nil)
	expectEqual(t, string(saved), `{"Workshop":"copse","ExtraPercent":50,"From":1,"Until":2}`)
}

func TestTheServerCanEndARentEarlyOrRenewIt(t *testing.T) {
	world, _ := advance(t, smallYard(barn), 4800)
	expectStock(t, world, 80, 0)

	world.Boosts[0].Until = 4801
	ended, account := advance(t, world, 4801)
	expectStock(t, ended, 40, 0)
	expectEqual(t, len(ended.Boosts), 0)
	expectEqual(t, account.Goods["wood"].Wasted, Amount{40, 103_783_680_000})

	world.Boosts[0].Until = 15_000
	renewed, account := advance(t, world, 12_000)
	expectStock(t, renewed, 100, 0)
	expectEqual(t, account.Goods["wood"].Wasted, Amount{Items: 100})
}

func TestSavingUpCanStopAnUpgradeForGoodIfTheRentEndsFirst(t *testing.T) {
	world := yard(Store{Limit: 40},
		Upgrade{Name: "shed", Cost: Goods{"wood": 50, "planks": 50}, Ticks: 60, Store: "planks", Limit: 2000})
	world.Stores["planks"], world.Workshops[1].Speed.Ticks = Store{Limit: 1000}, 120
	world.Boosts = []Boost{{Store: "wood", ExtraRoom: 60, Until: 8000}}
	_, account := advance(t, world, threeWeeks)
	expectEqual(t, account.Started, []Start{{"shed", 6000}})

	world.Queue[0].SaveUp = true
	_, account = advance(t, world, threeWeeks)
	expectEqual(t, len(account.Started), 0)
	world, account = advance(t, world, 12_000)
	expectStock(t, world, 40, 75)
	expectEqual(t, account.Goods["wood"].Wasted, Amount{Items: 85})
}

func TestAReserveThatRisesWithARentCanLeaveAPlayerWorseOff(t *testing.T) {
	for _, test := range []struct {
		boosts         []Boost
		planks, wasted int64
	}{{[]Boost{barn}, 100, 60}, {nil, 160, 0}} {
		world := yard(Store{Limit: 40, Reserve: 100})
		world.Stores["planks"], world.Boosts = Store{Limit: 1000}, test.boosts
		world, account := advance(t, world, 12_000)
		expectStock(t, world, 40, test.planks)
		expectEqual(t, account.Goods["wood"].Wasted, Amount{Items: test.wasted})
	}
}
