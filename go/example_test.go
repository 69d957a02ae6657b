package idle_test

import (
	"fmt"
	"log"

	"idle"
)

// This is README.md's example.
func ExampleAdvance() {
	world := idle.World{
		Stores: map[string]idle.Store{"apples": {Limit: 500}, "juice": {Limit: 2000}},
		Workshops: []idle.Workshop{
			{Name: "orchard", Outputs: idle.Goods{"apples": 1}, Speed: idle.Speed{Batches: 1, Ticks: 60}},
			{Name: "press", Inputs: idle.Goods{"apples": 3}, Outputs: idle.Goods{"juice": 1},
				Speed: idle.Speed{Batches: 1, Ticks: 600}},
		},
		Boosts: []idle.Boost{{Workshop: "press", ExtraPercent: 100, From: 0, Until: 3600}},
		Queue: []idle.Upgrade{
			{Name: "big tank", Cost: idle.Goods{"juice": 100}, Ticks: 7200, Store: "juice", Limit: 5000},
		},
	}

	world, account, err := idle.Advance(world, 21*86_400) // Three weeks, if a tick is a second.
	if err != nil {
		log.Fatal(err)
	}
	fmt.Println(world.Stores["juice"].Stock.Count(), account.Goods["apples"].Wasted.Count(), account.Started)
	// Output: 2930 20650 [{big tank 56400}]
}

// This is README.md's example of a reserve, and of saving up.
func ExampleAdvance_holdingGoodsBack() {
	world := idle.World{
		Stores: map[string]idle.Store{"wood": {Limit: 500, Reserve: 20}, "planks": {Limit: 100}},
		Workshops: []idle.Workshop{
			{Name: "copse", Outputs: idle.Goods{"wood": 1}, Speed: idle.Speed{Batches: 1, Ticks: 60}},
			{Name: "saw", Inputs: idle.Goods{"wood": 1}, Outputs: idle.Goods{"planks": 1},
				Speed: idle.Speed{Batches: 1, Ticks: 30}},
		},
		Queue: []idle.Upgrade{
			{Name: "shed", Cost: idle.Goods{"wood": 50}, SaveUp: true, Ticks: 60, Store: "planks", Limit: 1000},
		},
	}

	world, account, err := idle.Advance(world, 4800)
	if err != nil {
		log.Fatal(err)
	}
	fmt.Println(account.Started, world.Stores["wood"].Stock.Count(), account.Goods["wood"].TicksBelowFloor)
	// Output: [{shed 3000}] 20 4198
}

// This is README.md's example of renting room.
func ExampleAdvance_rentingRoom() {
	world := idle.World{
		Stores: map[string]idle.Store{"wood": {Limit: 40}},
		Workshops: []idle.Workshop{
			{Name: "copse", Outputs: idle.Goods{"wood": 1}, Speed: idle.Speed{Batches: 1, Ticks: 60}},
		},
		Boosts: []idle.Boost{{Store: "wood", ExtraRoom: 60, From: 0, Until: 12_000}},
	}

	world, _, err := idle.Advance(world, 9000)
	if err != nil {
		log.Fatal(err)
	}
	fmt.Println(world.Stores["wood"].Stock.Count(), world.Limits()["wood"], world.Stores["wood"].Limit)
	// Output: 100 100 40
}
