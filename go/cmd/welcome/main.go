// Welcome catches up a saved game, in which a tick is a second, and says what happened.
//
//	welcome [-away 504h] [-save after.json] saved.json
package main

import (
	"flag"
	"fmt"
	"io"
	"os"
	"time"

	"idle"
)

func main() {
	away := flag.Duration("away", 21*24*time.Hour, "how long the player was away, which must be a whole number of seconds")
	save := flag.String("save", "", "a file to write the new game to")
	flag.Parse()
	if flag.NArg() != 1 {
		fmt.Fprintln(os.Stderr, "usage: welcome [-away 504h] [-save after.json] saved.json")
		os.Exit(2)
	}
	if err := welcome(os.Stdout, flag.Arg(0), *away, *save); err != nil {
		fmt.Fprintln(os.Stderr, err)
		os.Exit(1)
	}
}

func welcome(out io.Writer, path string, away time.Duration, savePath string) error {
	if away%time.Second != 0 {
		return fmt.Errorf("an absence of %v isn't a whole number of seconds", away)
	}
	// The game is often saved where it's loaded from, and loading a pipe would wait.
	if savePath != "" {
		if _, _, err := destination(savePath); err != nil {
			return err
		}
	}
	before, err := load(path)
	if err != nil {
		return err
	}
	after, account, err := idle.Advance(before, before.Tick+int64(away/time.Second))
	if err != nil {
		return err
	}
	if err := report(out, before, after, account); err != nil {
		return err
	}
	if savePath == "" {
		return nil
	}
	// This comes last, so that a run that fails can be repeated without counting the absence twice.
	return save(savePath, after)
}
