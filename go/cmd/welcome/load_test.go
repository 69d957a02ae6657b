package main

import (
	"encoding/json"
	"fmt"
	"io"
	"regexp"
	"strings"
	"testing"

	"idle"
)

func TestAFileWithMoreAfterItsGameIsRefusedAndKept(t *testing.T) {
	game := contents(t, "orchard.json")
	for _, more := range []string{game, `, "Queue": []}`, "}", "null"} {
		path := savedGame(t, game+more)
		if err := welcome(io.Discard, path, day, path); err == nil || contents(t, path) != game+more {
			t.Errorf("with %.20q after the game: got %v, want an error and the file unchanged", more, err)
		}
	}
}

func TestAGameThatNamesSomethingTwiceIsRefusedAndKept(t *testing.T) {
	const stores = `"Stores": {"wood": {"Limit": 100}}`
	for game, name := range map[string]string{
		`{"Stores": {"wood": {"Limit": 100, "Stock": {"Items": 70}}, "wood": {"Limit": 100}}}`:                       "wood",
		`{` + stores + `, "Workshops": [{"Inputs": {"wood": 1, "wood": 2}, "Speed": {"Batches": 1, "Ticks": 1}}]}`:   "wood",
		`{` + stores + `, "Queue": [{"Cost": {"wood": 50, "wood": 0}, "Ticks": 1, "Store": "wood", "Limit": 1000}]}`: "wood",
		`{"Stores": {"wood": {"Limit": 100, "limit": 5}}}`:                                                           "limit",
		`{"Stores": {"Inputs": {"Limit": 100, "limit": 5}}}`:                                                         "limit",
	} {
		path := savedGame(t, game)
		err := welcome(io.Discard, path, day, path)
		if err == nil || !strings.Contains(err.Error(), `"`+name+`"`) || contents(t, path) != game {
			t.Errorf("%s: got %v, want an error that names %s and the file unchanged", game, err, name)
		}
	}
}

func TestStoresWhoseNamesDifferInCaseAreDifferent(t *testing.T) {
	path := savedGame(t, `{"stores": {"wood": {"Limit": 1}, "Wood": {"Limit": 2}, "limit": {"limit": 3}, "Limit": {"Limit": 4}}}`)
	must(t, welcome(io.Discard, path, day, path))
	world, err := load(path)
	must(t, err)
	for at, good := range []string{"wood", "Wood", "limit", "Limit"} {
		if limit := world.Stores[good].Limit; limit != int64(at+1) {
			t.Errorf("%s has a limit of %d", good, limit)
		}
	}
}

// Each name in a game is given again just ahead of itself, in several spellings. That has to be
// refused exactly when the two would be read as one.
func TestNothingThatAGameSaysIsOverwrittenAsItLoads(t *testing.T) {
	world, err := load("orchard.json")
	must(t, err)
	world.Stores["wood"], world.Queue[0].SaveUp = idle.Store{Limit: 500, Reserve: 20}, true
	world.Boosts = append(world.Boosts, idle.Boost{Store: "wood", ExtraRoom: 60})
	saved, err := json.Marshal(world)
	must(t, err)
	game := string(saved)

	// Go's decoder also reads a long s and a Kelvin sign as letters of a field's name.
	lookalikes := strings.NewReplacer("s", "\u017f", "S", "\u017f", "k", "\u212a")
	for _, at := range regexp.MustCompile(`"(\w+)":`).FindAllStringSubmatchIndex(game, -1) {
		name := game[at[2]:at[3]]
		_, isGood := world.Stores[name]
		escaped := fmt.Sprintf(`\u%04x%s`, name[0], name[1:])
		for _, spelling := range []string{name, escaped, strings.ToLower(name), strings.ToUpper(name), lookalikes.Replace(name)} {
			_, err := load(savedGame(t, game[:at[0]]+`"`+spelling+`":null,`+game[at[0]:]))
			isRepeat := !isGood || spelling == name || spelling == escaped
			isNamed := err != nil && strings.Contains(err.Error(), `"`+name+`"`)
			if isRepeat && !isNamed || !isRepeat && err != nil {
				t.Fatalf("with %s before the %s at byte %d: got %v", spelling, name, at[0], err)
			}
		}
	}
}
