package main

import (
	"io"
	"strings"
	"testing"
)

func TestAGameThatNamesSomethingTwiceIsRefusedAndKept(t *testing.T) {
	const stores = `"Stores": {"wood": {"Limit": 100}}`
	for game, name := range map[string]string{
		`{"Stores": {"wood": {"Limit": 100, "Stock": {"Items": 70}}, "wood": {"Limit": 100}}}`:                       "wood",
		`{` + stores + `, "Workshops": [{"Inputs": {"wood": 1, "wood": 2}, "Speed": {"Batches": 1, "Ticks": 1}}]}`:   "wood",
		`{` + stores + `, "Queue": [{"Cost": {"wood": 50, "wood": 0}, "Ticks": 1, "Store": "wood", "Limit": 1000}]}`: "wood",
		`{"Stores": {"wood": {"Limit": 100, "limit": 5}}}`:                                                           "limit",
		`{"Stores": {"Inputs": {"Limit": 100, "limit": 5}}}`:                                                         "limit",
	} {
		path := savedGame(t, game)
		err := welcome(io.Discard, path, day, path)
		if err == nil || !strings.Contains(err.Error(), `"`+name+`"`) || contents(t, path) != game {
			t.Errorf("%s: got %v, want an error that names %s and the file unchanged", game, err, name)
		}
	}
}

func TestStoresWhoseNamesDifferInCaseAreDifferent(t *testing.T) {
	path := savedGame(t, `{"stores": {"wood": {"Limit": 1}, "Wood": {"Limit": 2}, "limit": {"limit": 3}, "Limit": {"Limit": 4}}}`)
	must(t, welcome(io.Discard, path, day, path))
	world, err := load(path)
	must(t, err)
	for at, good := range []string{"wood", "Wood", "limit", "Limit"} {
		if limit := world.Stores[good].Limit; limit != int64(at+1) {
			t.Errorf("%s has a limit of %d", good, limit)
		}
	}
}
