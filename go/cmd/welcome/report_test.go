package main

import (
	"strings"
	"testing"
	"time"
)

func TestThreeWeeks(t *testing.T) {
	var out strings.Builder
	if err := welcome(&out, "orchard.json", 21*day, ""); err != nil || out.String() != threeWeeksLater {
		t.Fatalf("got %v, and\n%s", err, out.String())
	}
}

const yardReport = `Caught up 4800 ticks in 7 jumps.

    good  made  used  spent  wasted  in store
  planks    10     0      0       0   10/1000
    wood    80    10     50       0    20/500

The store of wood was below its floor for 4198 of the ticks.
Started shed at tick 3000.
Upgrades: 1 finished, 0 still queued.
`

func TestOnlyStoresThatWereBelowTheirFloorsAreReported(t *testing.T) {
	var out strings.Builder
	if err := welcome(&out, "yard.json", 4800*time.Second, ""); err != nil || out.String() != yardReport {
		t.Fatalf("got %v, and\n%s", err, out.String())
	}
}

func TestTheBoostedLimitIsShownUntilTheBarnEnds(t *testing.T) {
	path := savedGame(t, contents(t, "barn.json"))
	for _, visit := range []struct {
		away time.Duration
		row  string
	}{
		{4800, "wood    80     0      0       0    80/100\n"},
		{4200, "wood    70     0      0      50   100/100\n"},
		{3000, "wood    50     0      0     110     40/40\n"},
		{60, "wood     1     0      0       1     40/40\n"},
	} {
		var out strings.Builder
		if err := welcome(&out, path, visit.away*time.Second, path); err != nil || !strings.Contains(out.String(), visit.row) {
			t.Fatalf("want %q, got %v, and\n%s", visit.row, err, out.String())
		}
	}
}

// A copse grows wood just as fast as a saw uses it, at speeds that don't divide an item's parts.
const balancedYard = `{
  "Stores": {"wood": {"Limit": 100, "Stock": {"Items": 100}}, "planks": {"Limit": 1000}},
  "Workshops": [
    {"Name": "copse", "Outputs": {"wood": 1}, "Speed": {"Batches": 5, "Ticks": 17}},
    {"Name": "saw", "Inputs": {"wood": 5}, "Outputs": {"planks": 1}, "Speed": {"Batches": 1, "Ticks": 17}}
  ],
  "Queue": [{"Name": "shed", "Cost": {"wood": 100, "planks": 10}, "Ticks": 60, "Store": "planks", "Limit": 2000}]
}`

func TestAnAmountThatIsASliverShortIsShownWhole(t *testing.T) {
	path := savedGame(t, balancedYard)
	for _, visit := range []struct {
		away time.Duration
		rows string
	}{
		{170, "wood    50    50      0       0   100/100\n\nUpgrades"},
		{1, "wood     0     0    100       0     0/100\n\nStarted shed at tick 170.\n"},
	} {
		var out strings.Builder
		if err := welcome(&out, path, visit.away*time.Second, path); err != nil || !strings.Contains(out.String(), visit.rows) {
			t.Errorf("want %q, got %v, and\n%s", visit.rows, err, out.String())
		}
	}
}
