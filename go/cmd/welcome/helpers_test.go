package main

// What the demo's tests share.

import (
	"os"
	"path/filepath"
	"testing"
	"time"
)

const day = 24 * time.Hour

const threeWeeksLater = `Caught up 1814400 ticks in 24 jumps.

     good    made    used  spent  wasted  in store
   apples  182880  178310      0    4719    0/2000
  barrels     756     736      0      20      0/40
    cider     736       0    390       0  346/1000
    juice   50945   22080      0   28065   800/800
     wood    6048    3780    500    1268   500/500

Started iron press at tick 80000.
Started second vat at tick 480000.
Started deep cellar at tick 984000.
Upgrades: 3 finished, 1 still queued.
`

func must(t *testing.T, err error) {
	t.Helper()
	if err != nil {
		t.Fatal(err)
	}
}

func contents(t *testing.T, path string) string {
	t.Helper()
	text, err := os.ReadFile(path)
	if err != nil {
		t.Fatal(err)
	}
	return string(text)
}

// savedGame puts this text in a file that has a folder to itself, and returns its path.
func savedGame(t *testing.T, text string) string {
	t.Helper()
	path := filepath.Join(t.TempDir(), "game.json")
	if err := os.WriteFile(path, []byte(text), 0o600); err != nil {
		t.Fatal(err)
	}
	return path
}
