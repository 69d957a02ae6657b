package main

import (
	"io"
	"os"
	"path/filepath"
	"strings"
	"testing"
	"time"
)

const day = 24 * time.Hour

const threeWeeksLater = `Caught up 1814400 ticks in 24 jumps.

     good    made    used  spent  wasted  in store
   apples  182880  178310      0    4719    0/2000
  barrels     756     736      0      20      0/40
    cider     736       0    390       0  346/1000
    juice   50945   22080      0   28065   800/800
     wood    6048    3780    500    1268   500/500

Started iron press at tick 80000.
Started second vat at tick 480000.
Started deep cellar at tick 984000.
Upgrades: 3 finished, 1 still queued.
`

func TestThreeWeeks(t *testing.T) {
	var out strings.Builder
	if err := welcome(&out, "orchard.json", 21*day, ""); err != nil || out.String() != threeWeeksLater {
		t.Fatalf("got %v, and\n%s", err, out.String())
	}
}

func TestDailyVisitsSaveTheSameGame(t *testing.T) {
	visit := func(from string, away time.Duration, to string) string {
		if err := welcome(io.Discard, from, away, to); err != nil {
			t.Fatal(err)
		}
		saved, err := os.ReadFile(to)
		if err != nil {
			t.Fatal(err)
		}
		return string(saved)
	}

	path := filepath.Join(t.TempDir(), "game.json")
	once := visit("orchard.json", 21*day, path)
	daily := visit("orchard.json", 0, path)
	for range 21 {
		daily = visit(path, day, path)
	}
	if once != daily {
		t.Fatalf("one visit saved\n%s\nand daily ones saved\n%s", once, daily)
	}
}
