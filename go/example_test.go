package idle_test

import (
	"fmt"
	"log"

	"idle"
)

// This is README.md's example.
func ExampleAdvance() {
	world := idle.World{
		Stores: map[string]idle.Store{"apples": {Limit: 500}, "juice": {Limit: 2000}},
		Workshops: []idle.Workshop{
			{Name: "orchard", Outputs: idle.Goods{"apples": 1}, Speed: idle.Speed{Batches: 1, Ticks: 60}},
			{Name: "press", Inputs: idle.Goods{"apples": 3}, Outputs: idle.Goods{"juice": 1},
				Speed: idle.Speed{Batches: 1, Ticks: 600}},
		},
		Boosts: []idle.Boost{{Workshop: "press", ExtraPercent: 100, From: 0, Until: 3600}},
		Queue: []idle.Upgrade{
			{Name: "big tank", Cost: idle.Goods{"juice": 100}, Ticks: 7200, Store: "juice", Limit: 5000},
		},
	}

	world, account, err := idle.Advance(world, 21*86_400) // Three weeks, if a tick is a second.
	if err != nil {
		log.Fatal(err)
	}
	fmt.Println(world.Stores["juice"].Stock.Items, account.Goods["apples"].Wasted.Items, account.Started)
	// Output: 2930 20650 [{big tank 56400}]
}
