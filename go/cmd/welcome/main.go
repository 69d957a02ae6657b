// Welcome catches up a saved game, in which a tick is a second, and says what happened.
//
//	welcome [-away 504h] [-save after.json] saved.json
package main

import (
	"bufio"
	"bytes"
	"encoding/json"
	"errors"
	"flag"
	"fmt"
	"io"
	"maps"
	"os"
	"path/filepath"
	"reflect"
	"slices"
	"strings"
	"text/tabwriter"
	"time"

	"idle"
)

func main() {
	away := flag.Duration("away", 21*24*time.Hour, "how long the player was away, which must be a whole number of seconds")
	save := flag.String("save", "", "a file to write the new game to")
	flag.Parse()
	if flag.NArg() != 1 {
		fmt.Fprintln(os.Stderr, "usage: welcome [-away 504h] [-save after.json] saved.json")
		os.Exit(2)
	}
	if err := welcome(os.Stdout, flag.Arg(0), *away, *save); err != nil {
		fmt.Fprintln(os.Stderr, err)
		os.Exit(1)
	}
}

func welcome(out io.Writer, path string, away time.Duration, savePath string) error {
	if away%time.Second != 0 {
		return fmt.Errorf("an absence of %v isn't a whole number of seconds", away)
	}
	// The game is often saved where it's loaded from, and loading a pipe would wait.
	if savePath != "" {
		if _, _, err := destination(savePath); err != nil {
			return err
		}
	}
	before, err := load(path)
	if err != nil {
		return err
	}
	after, account, err := idle.Advance(before, before.Tick+int64(away/time.Second))
	if err != nil {
		return err
	}
	if err := report(out, before, after, account); err != nil {
		return err
	}
	if savePath == "" {
		return nil
	}
	// This comes last, so that a run that fails can be repeated without counting the absence twice.
	return save(savePath, after)
}

func load(path string) (world idle.World, err error) {
	saved, err := os.ReadFile(path)
	if err != nil {
		return world, err
	}
	decoder := json.NewDecoder(bytes.NewReader(saved))
	decoder.DisallowUnknownFields()
	if err := decoder.Decode(&world); err != nil {
		return world, fmt.Errorf("%s: %w", path, err)
	}
	if _, err := decoder.Token(); err != io.EOF {
		return world, fmt.Errorf("%s: there's more after the end of the game", path)
	}
	if err := refuseRepeats(json.NewDecoder(bytes.NewReader(saved)), reflect.TypeOf(world), "World"); err != nil {
		return world, fmt.Errorf("%s: %w", path, err)
	}
	return world, nil
}

// refuseRepeats reads a value that's known to decode as this type, and fails if it gives a name twice
// in one place, since decoding lets the later one win. A field's name may be in any case, and a
// good's may not.
func refuseRepeats(decoder *json.Decoder, kind reflect.Type, place string) error {
	token, err := decoder.Token()
	if _, opens := token.(json.Delim); err != nil || !opens {
		return err
	}
	spellings := map[string]string{}
	for at := 0; decoder.More(); at++ {
		if kind.Kind() == reflect.Slice {
			if err := refuseRepeats(decoder, kind.Elem(), fmt.Sprintf("%s[%d]", place, at)); err != nil {
				return err
			}
			continue
		}
		if token, err = decoder.Token(); err != nil {
			return err
		}
		spelling := token.(string)
		name, inner := member(kind, spelling)
		if first, isRepeat := spellings[name]; isRepeat {
			return fmt.Errorf("%s gives %s twice, as %q and %q", place, name, first, spelling)
		}
		spellings[name] = spelling
		if err := refuseRepeats(decoder, inner, place+"."+name); err != nil {
			return err
		}
	}
	_, err = decoder.Token() // The closing bracket.
	return err
}

// member returns the name and type of what a key is read as, in a map or a struct that has it.
func member(kind reflect.Type, key string) (string, reflect.Type) {
	if kind.Kind() == reflect.Map {
		return key, kind.Elem()
	}
	field, _ := kind.FieldByNameFunc(func(name string) bool { return strings.EqualFold(name, key) })
	return field.Name, field.Type
}

// destination returns the plain file that a name leads to, or the name if nothing has it yet, and the
// permissions to save it with.
func destination(name string) (path string, mode os.FileMode, err error) {
	if _, err := os.Lstat(name); errors.Is(err, os.ErrNotExist) {
		return name, 0o600, nil
	}
	old, err := os.Stat(name)
	if err != nil {
		return "", 0, fmt.Errorf("can't save to %s: it doesn't lead to a plain file: %w", name, err)
	}
	if !old.Mode().IsRegular() {
		return "", 0, fmt.Errorf("can't save to %s: it isn't a plain file", name)
	}
	path, err = filepath.EvalSymlinks(name)
	return path, old.Mode().Perm(), err
}

// save writes beside the file and then renames, so that a failed write leaves the old game whole.
func save(path string, world idle.World) error {
	saved, err := json.MarshalIndent(world, "", "  ")
	if err != nil {
		return err
	}
	path, mode, err := destination(path)
	if err != nil {
		return err
	}
	file, err := os.CreateTemp(filepath.Dir(path), "welcome-*.new")
	if err != nil {
		return err
	}
	defer os.Remove(file.Name())
	_, err = file.Write(saved)
	if err := errors.Join(err, file.Chmod(mode), file.Sync(), file.Close()); err != nil {
		return err
	}
	return os.Rename(file.Name(), path)
}

func report(to io.Writer, before, after idle.World, account idle.Account) error {
	out := bufio.NewWriter(to) // Its Flush returns the error of any write.
	fmt.Fprintf(out, "Caught up %d ticks in %d jumps.\n\n", after.Tick-before.Tick, account.Jumps)

	goods, limits := slices.Sorted(maps.Keys(after.Stores)), after.Limits()
	table := tabwriter.NewWriter(out, 0, 0, 2, ' ', tabwriter.AlignRight)
	fmt.Fprintln(table, "good\tmade\tused\tspent\twasted\tin store\t")
	for _, good := range goods {
		totals, store := account.Goods[good], after.Stores[good]
		fmt.Fprintf(table, "%s\t%d\t%d\t%d\t%d\t%d/%d\t\n", good, totals.Made.Count(), totals.Used.Count(),
			totals.Spent.Count(), totals.Wasted.Count(), store.Stock.Count(), limits[good])
	}
	if err := table.Flush(); err != nil {
		return err
	}

	fmt.Fprintln(out)
	for _, good := range goods {
		if ticks := account.Goods[good].TicksBelowFloor; ticks > 0 {
			fmt.Fprintf(out, "The store of %s was below its floor for %d of the ticks.\n", good, ticks)
		}
	}
	for _, start := range account.Started {
		fmt.Fprintf(out, "Started %s at tick %d.\n", start.Upgrade, start.Tick)
	}
	fmt.Fprintf(out, "Upgrades: %d finished, %d still queued.\n", len(account.Finished), len(after.Queue))
	return out.Flush()
}
