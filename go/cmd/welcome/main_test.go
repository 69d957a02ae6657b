package main

import (
	"io"
	"math/rand"
	"testing"
	"time"
)

func TestAnAbsenceWithAPartSecondIsRefused(t *testing.T) {
	game := contents(t, "barn.json")
	path := savedGame(t, game)
	for _, away := range []time.Duration{900, 1500, -900} {
		if err := welcome(io.Discard, path, away*time.Millisecond, path); err == nil || contents(t, path) != game {
			t.Fatalf("%dms: got %v, want an error and the file unchanged", away, err)
		}
	}
	must(t, welcome(io.Discard, path, 2000*time.Millisecond, path))
	if world, err := load(path); err != nil || world.Tick != 2 {
		t.Fatalf("got tick %d, and %v", world.Tick, err)
	}
}

func TestTheGamesClockIsTheSumOfTheAbsencesThatWereAccepted(t *testing.T) {
	random, path := rand.New(rand.NewSource(1)), savedGame(t, contents(t, "barn.json"))
	units := []time.Duration{time.Nanosecond, time.Millisecond, time.Second / 2, time.Second, time.Hour}
	var total time.Duration
	for range 200 {
		away := time.Duration(random.Intn(3))*time.Second + time.Duration(random.Intn(9)-2)*units[random.Intn(len(units))]
		err := welcome(io.Discard, path, away, path)
		if err == nil {
			total += away
		} else if away >= 0 && away == away.Round(time.Second) {
			t.Fatalf("%v was refused: %v", away, err)
		}
		if world, err := load(path); err != nil || time.Duration(world.Tick)*time.Second != total {
			t.Fatalf("after %v in all: got tick %d, and %v", total, world.Tick, err)
		}
	}
}
