package idle

// The worlds and checks that the package's tests share.

import (
	"encoding/json"
	"reflect"
	"testing"
)

const threeWeeks = 21 * 86_400

// An orchard grows an apple in each tick, and a press makes a juice of three in every six ticks.
func farm() World {
	return World{
		Stores: map[string]Store{"apples": {Limit: 100}, "juice": {Limit: 1000}},
		Workshops: []Workshop{
			{Name: "orchard", Outputs: Goods{"apples": 1}, Speed: Speed{1, 1}},
			{Name: "press", Inputs: Goods{"apples": 3}, Outputs: Goods{"juice": 1}, Speed: Speed{1, 6}},
		},
	}
}

// The saw is twice as fast as the copse, so it takes any wood that isn't held back.
func yard(wood Store, queue ...Upgrade) World {
	return World{
		Stores: map[string]Store{"wood": wood, "planks": {Limit: 100}},
		Workshops: []Workshop{
			{Name: "copse", Outputs: Goods{"wood": 1}, Speed: Speed{1, 60}},
			{Name: "saw", Inputs: Goods{"wood": 1}, Outputs: Goods{"planks": 1}, Speed: Speed{1, 30}},
		},
		Queue: queue,
	}
}

// The woodpile is small and there's no saw, so wood overflows unless there's extra room.
func smallYard(boosts ...Boost) World {
	world := yard(Store{Limit: 40})
	world.Workshops, world.Boosts = world.Workshops[:1], boosts
	return world
}

var barn = Boost{Store: "wood", ExtraRoom: 60, Until: 12_000}

func advance(t testing.TB, world World, until int64) (World, Account) {
	t.Helper()
	after, account, err := Advance(world, until)
	if err != nil {
		t.Fatal(err)
	}
	return after, account
}

// reloaded saves a world and reads it back, which also makes a copy that shares nothing.
func reloaded(world World) (copied World) {
	saved, err := json.Marshal(world)
	if err == nil {
		err = json.Unmarshal(saved, &copied)
	}
	if err != nil {
		panic(err)
	}
	return copied
}

func expectEqual(t *testing.T, got, want any) {
	t.Helper()
	if !reflect.DeepEqual(got, want) {
		t.Fatalf("got  %+v\nwant %+v", got, want)
	}
}

func expectStock(t *testing.T, world World, wood, planks int64) {
	t.Helper()
	expectEqual(t, world.Stores["wood"].Stock, Amount{Items: wood})
	expectEqual(t, world.Stores["planks"].Stock, Amount{Items: planks})
}
