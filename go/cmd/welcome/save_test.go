package main

import (
	"errors"
	"fmt"
	"io"
	"io/fs"
	"maps"
	"os"
	"path/filepath"
	"strings"
	"sync"
	"syscall"
	"testing"
	"time"
)

func modeOf(t *testing.T, path string) fs.FileMode {
	t.Helper()
	info, err := os.Lstat(path)
	must(t, err)
	return info.Mode()
}

// anHourLater makes a visit, and fails the test if that waits, as opening a pipe would.
func anHourLater(t *testing.T, from, to string) error {
	t.Helper()
	done := make(chan error, 1)
	go func() { done <- welcome(io.Discard, from, time.Hour, to) }()
	select {
	case err := <-done:
		return err
	case <-time.After(10 * time.Second):
		t.Fatal("the visit is still waiting")
		return nil
	}
}

// describe gives the kind and permissions of everything in a folder, and what each file or link holds.
func describe(t *testing.T, folder string) map[string]string {
	t.Helper()
	found := map[string]string{}
	must(t, filepath.WalkDir(folder, func(path string, entry fs.DirEntry, err error) error {
		if err != nil {
			return err
		}
		var holds string
		if entry.Type().IsRegular() {
			holds = contents(t, path)
		} else if entry.Type() == fs.ModeSymlink {
			holds, err = os.Readlink(path)
		}
		found[path] = fmt.Sprint(modeOf(t, path), holds)
		return err
	}))
	return found
}

// A flakyOutput loses the one write that would take it past so many bytes.
type flakyOutput struct {
	room   int
	text   []byte
	failed bool
}

func (out *flakyOutput) Write(text []byte) (int, error) {
	if !out.failed && len(out.text)+len(text) > out.room {
		out.failed = true
		return 0, io.ErrClosedPipe
	}
	out.text = append(out.text, text...)
	return len(text), nil
}

func TestDailyVisitsSaveTheSameGame(t *testing.T) {
	visit := func(from string, away time.Duration, to string) string {
		if err := welcome(io.Discard, from, away, to); err != nil {
			t.Fatal(err)
		}
		saved, err := os.ReadFile(to)
		if err != nil {
			t.Fatal(err)
		}
		return string(saved)
	}

	path := filepath.Join(t.TempDir(), "game.json")
	once := visit("orchard.json", 21*day, path)
	daily := visit("orchard.json", 0, path)
	for range 21 {
		daily = visit(path, day, path)
	}
	if once != daily {
		t.Fatalf("one visit saved\n%s\nand daily ones saved\n%s", once, daily)
	}
}

func TestSavingKeepsTheFilesPermissions(t *testing.T) {
	for _, mode := range []os.FileMode{0o600, 0o644, 0o660} {
		path := savedGame(t, contents(t, "orchard.json"))
		if err := errors.Join(os.Chmod(path, mode), welcome(io.Discard, path, day, path)); err != nil {
			t.Fatal(err)
		}
		if info, err := os.Stat(path); err != nil {
			t.Error(err)
		} else if info.Mode() != mode {
			t.Errorf("got %v, want %v", info.Mode(), mode)
		}
	}
}

func TestAGameIsAlwaysWholeWhileSeveralVisitsSaveIt(t *testing.T) {
	path := savedGame(t, contents(t, "orchard.json"))
	var group sync.WaitGroup
	for range 8 {
		group.Add(1)
		go func() {
			defer group.Done()
			for range 20 {
				if err := welcome(io.Discard, path, day, path); err != nil {
					t.Error(err)
				}
			}
		}()
	}
	group.Wait()
	if files, err := os.ReadDir(filepath.Dir(path)); err != nil || len(files) != 1 {
		t.Errorf("got the files %v, and %v", files, err)
	}
}

func TestSavingToALinkUpdatesTheGameThatItLeadsTo(t *testing.T) {
	game, link := savedGame(t, contents(t, "barn.json")), filepath.Join(t.TempDir(), "current.json")
	must(t, os.Chmod(game, 0o640))
	must(t, os.Symlink(game, link))
	must(t, anHourLater(t, link, link))

	world, err := load(game)
	must(t, err)
	if modeOf(t, link).Type() != fs.ModeSymlink || modeOf(t, game) != 0o640 || world.Tick != 3600 {
		t.Errorf("the link is %v, and the game is %v and at tick %d", modeOf(t, link), modeOf(t, game), world.Tick)
	}
}

func TestAPipeThatIsBothLoadedAndSavedIsRefusedWithoutWaiting(t *testing.T) {
	pipe := filepath.Join(t.TempDir(), "game.json")
	must(t, syscall.Mkfifo(pipe, 0o600))
	if err := anHourLater(t, pipe, pipe); err == nil || modeOf(t, pipe).Type() != fs.ModeNamedPipe {
		t.Errorf("got %v, and the pipe is %v", err, modeOf(t, pipe))
	}
}

// Whatever has the name and however it's reached, a save changes one plain file or nothing at all.
func TestASaveOnlyEverChangesThePlainFileThatItsNameLeadsTo(t *testing.T) {
	later := savedGame(t, "")
	must(t, anHourLater(t, "barn.json", later))

	kinds := map[string]func(path string) error{
		"a game":   func(path string) error { return os.WriteFile(path, []byte("{}"), 0o640) },
		"nothing":  func(path string) error { return nil },
		"a pipe":   func(path string) error { return syscall.Mkfifo(path, 0o600) },
		"a folder": func(path string) error { return os.Mkdir(path, 0o700) },
		"a loop":   func(path string) error { return os.Symlink(path, path) },
	}
	isLink := map[string]bool{
		"saves/alice/game":   false,
		"shortcut/game":      false,
		"absolute":           true,
		"relative":           true,
		"chained":            true,
		"shortcut/backwards": true,
	}
	for kind, create := range kinds {
		for name := range isLink {
			top := t.TempDir()
			game := filepath.Join(top, "saves/alice/game")
			must(t, os.MkdirAll(filepath.Dir(game), 0o700))
			must(t, create(game))
			for link, target := range map[string]string{
				"shortcut":              "saves/alice",
				"absolute":              game,
				"relative":              "saves/alice/game",
				"chained":               "relative",
				"saves/alice/backwards": "../alice/game",
			} {
				must(t, os.Symlink(target, filepath.Join(top, link)))
			}

			want, isSaved := describe(t, top), true
			switch {
			case kind == "a game":
				want[game] = fmt.Sprint(modeOf(t, game), contents(t, later))
			case kind == "nothing" && !isLink[name]:
				want[game] = fmt.Sprint(fs.FileMode(0o600), contents(t, later))
			default:
				isSaved = false
			}
			err := anHourLater(t, "barn.json", filepath.Join(top, name))
			if got := describe(t, top); (err == nil) != isSaved || !maps.Equal(got, want) {
				t.Errorf("%s leads to %s: got the error %v, and\n%q\nwant\n%q", name, kind, err, got, want)
			}
		}
	}
}

func TestAnotherHardLinkKeepsTheOldGame(t *testing.T) {
	before := contents(t, "barn.json")
	game, other := savedGame(t, before), filepath.Join(t.TempDir(), "other.json")
	must(t, os.Link(game, other))
	must(t, anHourLater(t, game, game))

	world, err := load(game)
	must(t, err)
	if world.Tick != 3600 || contents(t, other) != before {
		t.Errorf("the game is at tick %d, and its other name holds\n%s", world.Tick, contents(t, other))
	}
}

func TestRetryingAfterAClosedPipeCountsTheAbsenceOnce(t *testing.T) {
	path := savedGame(t, contents(t, "orchard.json"))
	if err := welcome(&flakyOutput{}, path, day, path); err == nil {
		t.Error("the lost report wasn't an error")
	}
	if err := welcome(io.Discard, path, day, path); err != nil {
		t.Fatal(err)
	}
	if world, err := load(path); err != nil || world.Tick != 86_400 {
		t.Fatalf("got tick %d, and %v", world.Tick, err)
	}
}

func TestAVisitIsReportedAndSavedOrElseChangesNothing(t *testing.T) {
	before := contents(t, "orchard.json")
	for room := range len(threeWeeksLater) + 1 {
		path, out := savedGame(t, before), flakyOutput{room: room}
		err := welcome(&out, path, 21*day, path)
		reported, saved := string(out.text) == threeWeeksLater, contents(t, path) != before
		if want := room == len(threeWeeksLater); (err == nil) != want || reported != want || saved != want {
			t.Fatalf("with room for %d bytes: reported is %v, saved is %v, and the error is %v", room, reported, saved, err)
		}
	}
}

func TestSavingIntoAMissingFolderReportsAndThenFailsAndCreatesNothing(t *testing.T) {
	var want, got strings.Builder
	must(t, welcome(&want, "barn.json", time.Hour, ""))

	top := t.TempDir()
	before := describe(t, top)
	err := welcome(&got, "barn.json", time.Hour, filepath.Join(top, "missing/game.json"))
	if after := describe(t, top); !errors.Is(err, fs.ErrNotExist) || got.String() != want.String() || !maps.Equal(after, before) {
		t.Errorf("got the error %v, the files %q, and\n%s", err, after, got.String())
	}
}
