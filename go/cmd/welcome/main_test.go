package main

import (
	"errors"
	"io"
	"math/rand"
	"os"
	"path/filepath"
	"strings"
	"sync"
	"testing"
	"time"
)

const day = 24 * time.Hour

const threeWeeksLater = `Caught up 1814400 ticks in 24 jumps.

     good    made    used  spent  wasted  in store
   apples  182880  178310      0    4719    0/2000
  barrels     756     736      0      20      0/40
    cider     736       0    390       0  346/1000
    juice   50945   22080      0   28065   800/800
     wood    6048    3780    500    1268   500/500

Started iron press at tick 80000.
Started second vat at tick 480000.
Started deep cellar at tick 984000.
Upgrades: 3 finished, 1 still queued.
`

func TestThreeWeeks(t *testing.T) {
	var out strings.Builder
	if err := welcome(&out, "orchard.json", 21*day, ""); err != nil || out.String() != threeWeeksLater {
		t.Fatalf("got %v, and\n%s", err, out.String())
	}
}

const yardReport = `Caught up 4800 ticks in 7 jumps.

    good  made  used  spent  wasted  in store
  planks    10     0      0       0   10/1000
    wood    80    10     50       0    20/500

The store of wood was below its floor for 4198 of the ticks.
Started shed at tick 3000.
Upgrades: 1 finished, 0 still queued.
`

func TestOnlyStoresThatWereBelowTheirFloorsAreReported(t *testing.T) {
	var out strings.Builder
	if err := welcome(&out, "yard.json", 4800*time.Second, ""); err != nil || out.String() != yardReport {
		t.Fatalf("got %v, and\n%s", err, out.String())
	}
}

func TestTheBoostedLimitIsShownUntilTheBarnEnds(t *testing.T) {
	path := savedGame(t, contents(t, "barn.json"))
	for _, visit := range []struct {
		away time.Duration
		row  string
	}{
		{4800, "wood    80     0      0       0    80/100\n"},
		{4200, "wood    70     0      0      50   100/100\n"},
		{3000, "wood    50     0      0     110     40/40\n"},
		{60, "wood     1     0      0       1     40/40\n"},
	} {
		var out strings.Builder
		if err := welcome(&out, path, visit.away*time.Second, path); err != nil || !strings.Contains(out.String(), visit.row) {
			t.Fatalf("want %q, got %v, and\n%s", visit.row, err, out.String())
		}
	}
}

func TestDailyVisitsSaveTheSameGame(t *testing.T) {
	visit := func(from string, away time.Duration, to string) string {
		if err := welcome(io.Discard, from, away, to); err != nil {
			t.Fatal(err)
		}
		saved, err := os.ReadFile(to)
		if err != nil {
			t.Fatal(err)
		}
		return string(saved)
	}

	path := filepath.Join(t.TempDir(), "game.json")
	once := visit("orchard.json", 21*day, path)
	daily := visit("orchard.json", 0, path)
	for range 21 {
		daily = visit(path, day, path)
	}
	if once != daily {
		t.Fatalf("one visit saved\n%s\nand daily ones saved\n%s", once, daily)
	}
}

func contents(t *testing.T, path string) string {
	t.Helper()
	text, err := os.ReadFile(path)
	if err != nil {
		t.Fatal(err)
	}
	return string(text)
}

// savedGame puts this text in a file that has a folder to itself, and returns its path.
func savedGame(t *testing.T, text string) string {
	t.Helper()
	path := filepath.Join(t.TempDir(), "game.json")
	if err := os.WriteFile(path, []byte(text), 0o600); err != nil {
		t.Fatal(err)
	}
	return path
}

// A flakyOutput loses the one write that would take it past so many bytes.
type flakyOutput struct {
	room   int
	text   []byte
	failed bool
}

func (out *flakyOutput) Write(text []byte) (int, error) {
	if !out.failed && len(out.text)+len(text) > out.room {
		out.failed = true
		return 0, io.ErrClosedPipe
	}
	out.text = append(out.text, text...)
	return len(text), nil
}

func TestRetryingAfterAClosedPipeCountsTheAbsenceOnce(t *testing.T) {
	path := savedGame(t, contents(t, "orchard.json"))
	if err := welcome(&flakyOutput{}, path, day, path); err == nil {
		t.Error("the lost report wasn't an error")
	}
	if err := welcome(io.Discard, path, day, path); err != nil {
		t.Fatal(err)
	}
	if world, err := load(path); err != nil || world.Tick != 86_400 {
		t.Fatalf("got tick %d, and %v", world.Tick, err)
	}
}

func TestAVisitIsReportedAndSavedOrElseChangesNothing(t *testing.T) {
	before := contents(t, "orchard.json")
	for room := range len(threeWeeksLater) + 1 {
		path, out := savedGame(t, before), flakyOutput{room: room}
		err := welcome(&out, path, 21*day, path)
		reported, saved := string(out.text) == threeWeeksLater, contents(t, path) != before
		if want := room == len(threeWeeksLater); (err == nil) != want || reported != want || saved != want {
			t.Fatalf("with room for %d bytes: reported is %v, saved is %v, and the error is %v", room, reported, saved, err)
		}
	}
}

func TestAFileWithMoreAfterItsGameIsRefusedAndKept(t *testing.T) {
	game := contents(t, "orchard.json")
	for _, more := range []string{game, `, "Queue": []}`, "}", "null"} {
		path := savedGame(t, game+more)
		if err := welcome(io.Discard, path, day, path); err == nil || contents(t, path) != game+more {
			t.Errorf("with %.20q after the game: got %v, want an error and the file unchanged", more, err)
		}
	}
}

func TestSavingKeepsTheFilesPermissions(t *testing.T) {
	for _, mode := range []os.FileMode{0o600, 0o644, 0o660} {
		path := savedGame(t, contents(t, "orchard.json"))
		if err := errors.Join(os.Chmod(path, mode), welcome(io.Discard, path, day, path)); err != nil {
			t.Fatal(err)
		}
		if info, err := os.Stat(path); err != nil {
			t.Error(err)
		} else if info.Mode() != mode {
			t.Errorf("got %v, want %v", info.Mode(), mode)
		}
	}
}

func TestAGameIsAlwaysWholeWhileSeveralVisitsSaveIt(t *testing.T) {
	path := savedGame(t, contents(t, "orchard.json"))
	var group sync.WaitGroup
	for range 8 {
		group.Add(1)
		go func() {
			defer group.Done()
			for range 20 {
				if err := welcome(io.Discard, path, day, path); err != nil {
					t.Error(err)
				}
			}
		}()
	}
	group.Wait()
	if files, err := os.ReadDir(filepath.Dir(path)); err != nil || len(files) != 1 {
		t.Errorf("got the files %v, and %v", files, err)
	}
}

// A copse grows wood just as fast as a saw uses it, at speeds that don't divide an item's parts.
const balancedYard = `{
  "Stores": {"wood": {"Limit": 100, "Stock": {"Items": 100}}, "planks": {"Limit": 1000}},
  "Workshops": [
    {"Name": "copse", "Outputs": {"wood": 1}, "Speed": {"Batches": 5, "Ticks": 17}},
    {"Name": "saw", "Inputs": {"wood": 5}, "Outputs": {"planks": 1}, "Speed": {"Batches": 1, "Ticks": 17}}
  ],
  "Queue": [{"Name": "shed", "Cost": {"wood": 100, "planks": 10}, "Ticks": 60, "Store": "planks", "Limit": 2000}]
}`

func TestAnAmountThatIsASliverShortIsShownWhole(t *testing.T) {
	path := savedGame(t, balancedYard)
	for _, visit := range []struct {
		away time.Duration
		rows string
	}{
		{170, "wood    50    50      0       0   100/100\n\nUpgrades"},
		{1, "wood     0     0    100       0     0/100\n\nStarted shed at tick 170.\n"},
	} {
		var out strings.Builder
		if err := welcome(&out, path, visit.away*time.Second, path); err != nil || !strings.Contains(out.String(), visit.rows) {
			t.Errorf("want %q, got %v, and\n%s", visit.rows, err, out.String())
		}
	}
}

func TestAnAbsenceWithAPartSecondIsRefused(t *testing.T) {
	game := contents(t, "barn.json")
	path := savedGame(t, game)
	for _, away := range []time.Duration{900, 1500, -900} {
		if err := welcome(io.Discard, path, away*time.Millisecond, path); err == nil || contents(t, path) != game {
			t.Fatalf("%dms: got %v, want an error and the file unchanged", away, err)
		}
	}
	must(t, welcome(io.Discard, path, 2000*time.Millisecond, path))
	if world, err := load(path); err != nil || world.Tick != 2 {
		t.Fatalf("got tick %d, and %v", world.Tick, err)
	}
}

func TestTheGamesClockIsTheSumOfTheAbsencesThatWereAccepted(t *testing.T) {
	random, path := rand.New(rand.NewSource(1)), savedGame(t, contents(t, "barn.json"))
	units := []time.Duration{time.Nanosecond, time.Millisecond, time.Second / 2, time.Second, time.Hour}
	var total time.Duration
	for range 200 {
		away := time.Duration(random.Intn(3))*time.Second + time.Duration(random.Intn(9)-2)*units[random.Intn(len(units))]
		err := welcome(io.Discard, path, away, path)
		if err == nil {
			total += away
		} else if away >= 0 && away == away.Round(time.Second) {
			t.Fatalf("%v was refused: %v", away, err)
		}
		if world, err := load(path); err != nil || time.Duration(world.Tick)*time.Second != total {
			t.Fatalf("after %v in all: got tick %d, and %v", total, world.Tick, err)
		}
	}
}
