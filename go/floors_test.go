package idle

import "testing"

func markedShed() Upgrade {
	return Upgrade{Name: "shed", Cost: Goods{"wood": 50}, Ticks: 60, Store: "planks", Limit: 1000, SaveUp: true}
}

func TestAReserveIsSavedAndCanBeChanged(t *testing.T) {
	world, _ := advance(t, yard(Store{Limit: 500, Stock: Amount{Items: 30}, Reserve: 20}), 100)
	world, _ = advance(t, reloaded(world), 1200)
	expectStock(t, world, 20, 30)

	wood := world.Stores["wood"]
	wood.Reserve = 15
	world.Stores["wood"] = wood
	world, _ = advance(t, world, 1800)
	expectStock(t, world, 15, 45)
}

func TestAMarkIsSavedAndCanBeChanged(t *testing.T) {
	saving, _ := advance(t, yard(Store{Limit: 500}, markedShed()), 1200)
	expectStock(t, saving, 20, 0)

	world, account := advance(t, reloaded(saving), 6000)
	expectEqual(t, account.Started, []Start{{"shed", 3000}})
	expectStock(t, world, 0, 50)

	saving.Queue[0].SaveUp = false
	world, account = advance(t, saving, 6000)
	expectEqual(t, len(account.Started), 0)
	expectStock(t, world, 0, 100)
}

func TestTheCountsOfShortAdvancesAddUp(t *testing.T) {
	start := yard(Store{Limit: 500, Reserve: 20}, markedShed())
	for _, span := range []int64{1, 7, 2999, 3000, 4800} {
		world, below := start, int64(0)
		for world.Tick < 4800 {
			var account Account
			world, account = advance(t, world, min(world.Tick+span, 4800))
			below += account.Goods["wood"].TicksBelowFloor
		}
		expectStock(t, world, 20, 10)
		expectEqual(t, below, int64(4198))
	}
}

func TestAStoreThatIsASliverShortOfItsFloorIsShownAtItButCountedBelowIt(t *testing.T) {
	wood := Store{Limit: 40, Stock: Amount{19, PartsPerItem - 1}, Reserve: 20}
	world, account := advance(t, World{Stores: map[string]Store{"wood": wood}}, 10)
	expectEqual(t, world.Stores["wood"], wood)
	expectEqual(t, world.Stores["wood"].Stock.Count(), int64(20))
	expectEqual(t, account.Goods["wood"].TicksBelowFloor, int64(10))
}
