package main

import (
	"io"
	"io/fs"
	"os"
	"path/filepath"
	"syscall"
	"testing"
	"time"
)

func must(t *testing.T, err error) {
	t.Helper()
	if err != nil {
		t.Fatal(err)
	}
}

func modeOf(t *testing.T, path string) fs.FileMode {
	t.Helper()
	info, err := os.Lstat(path)
	must(t, err)
	return info.Mode()
}

// anHourLater makes a visit, and fails the test if that waits, as opening a pipe would.
func anHourLater(t *testing.T, from, to string) error {
	t.Helper()
	done := make(chan error, 1)
	go func() { done <- welcome(io.Discard, from, time.Hour, to) }()
	select {
	case err := <-done:
		return err
	case <-time.After(10 * time.Second):
		t.Fatal("the visit is still waiting")
		return nil
	}
}

func TestSavingToALinkUpdatesTheGameThatItLeadsTo(t *testing.T) {
	game, link := savedGame(t, contents(t, "barn.json")), filepath.Join(t.TempDir(), "current.json")
	must(t, os.Chmod(game, 0o640))
	must(t, os.Symlink(game, link))
	must(t, anHourLater(t, link, link))

	world, err := load(game)
	must(t, err)
	if modeOf(t, link).Type() != fs.ModeSymlink || modeOf(t, game) != 0o640 || world.Tick != 3600 {
		t.Errorf("the link is %v, and the game is %v and at tick %d", modeOf(t, link), modeOf(t, game), world.Tick)
	}
}

func TestAPipeThatIsBothLoadedAndSavedIsRefusedWithoutWaiting(t *testing.T) {
	pipe := filepath.Join(t.TempDir(), "game.json")
	must(t, syscall.Mkfifo(pipe, 0o600))
	if err := anHourLater(t, pipe, pipe); err == nil || modeOf(t, pipe).Type() != fs.ModeNamedPipe {
		t.Errorf("got %v, and the pipe is %v", err, modeOf(t, pipe))
	}
}
