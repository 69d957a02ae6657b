package idle

import (
	"slices"
	"testing"
)

func TestUpgrades(t *testing.T) {
	world := farm()
	world.Queue = []Upgrade{
		{Name: "ladders", Cost: Goods{"juice": 10}, Ticks: 5, Workshop: "orchard", Speed: Speed{2, 1}},
		{Name: "barn", Cost: Goods{"juice": 2, "apples": 1}, Ticks: 50, Store: "apples", Limit: 150},
	}

	world, account := advance(t, world, 64)
	expectEqual(t, account.Started, []Start{{"ladders", 60}})
	expectEqual(t, account.Goods["juice"].Spent, Amount{Items: 10})
	expectEqual(t, []int64{world.Queue[0].Progress, world.Queue[1].Progress}, []int64{4, 0})

	world, account = advance(t, world, 100)
	expectEqual(t, account.Started, []Start{{"barn", 72}})
	expectEqual(t, account.Finished, []string{"ladders"})
	expectEqual(t, world.Workshops[0].Speed, Speed{2, 1})
	expectEqual(t, world.Queue[0].Progress, int64(28))

	world, account = advance(t, world, 122)
	expectEqual(t, account.Finished, []string{"barn"})
	expectEqual(t, len(account.Started)+len(world.Queue), 0)
	expectEqual(t, world.Stores["apples"].Limit, int64(150))
}

func TestAnUpgradeThatIsMovedDownTheQueuePausesAndIsNotPaidForAgain(t *testing.T) {
	world, _ := advance(t, World{
		Stores: map[string]Store{"wood": {Limit: 40, Stock: Amount{Items: 30}}, "planks": {Limit: 1000}},
		Queue: []Upgrade{
			{Name: "loft", Cost: Goods{"wood": 10}, Ticks: 100, Store: "wood", Limit: 70},
			{Name: "shed", Cost: Goods{"wood": 5}, Ticks: 60, Store: "planks", Limit: 2000},
		},
	}, 40)
	slices.Reverse(world.Queue)

	_, account := advance(t, world, 160)
	expectEqual(t, account.Started, []Start{{"shed", 40}})
	expectEqual(t, account.Goods["wood"].Spent, Amount{Items: 5})
	expectEqual(t, account.Finished, []string{"shed", "loft"})

	world, _ = advance(t, world, 159)
	expectEqual(t, world.Queue, []Upgrade{
		{Name: "loft", Cost: Goods{"wood": 10}, Ticks: 100, Store: "wood", Limit: 70, Progress: 99},
	})
}

// The package works out a count for itself, so this checks that the library goes by the same one.
func TestAnUpgradeStartsJustWhenTheCountCoversItsCost(t *testing.T) {
	for _, cost := range []int64{1, 5, MaxItems} {
		for short, isCovered := range map[int64]bool{1: true, 62_270_207: true, 62_270_208: false, PartsPerItem: false} {
			stock := Amount{cost - 1, PartsPerItem - short}
			world, account := advance(t, World{
				Stores: map[string]Store{"wood": {Limit: cost, Stock: stock}},
				Queue:  []Upgrade{{Name: "shed", Cost: Goods{"wood": cost}, Ticks: 60, Store: "wood", Limit: cost}},
			}, threeWeeks)

			got := []any{stock.Count(), account.Started, account.Goods["wood"].Spent, world.Stores["wood"].Stock}
			if isCovered {
				expectEqual(t, got, []any{cost, []Start{{"shed", 0}}, stock, Amount{}})
			} else {
				expectEqual(t, got, []any{cost - 1, []Start(nil), Amount{}, stock})
			}
		}
	}
}
