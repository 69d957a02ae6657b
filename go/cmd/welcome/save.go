package main

import (
	"encoding/json"
	"errors"
	"fmt"
	"os"
	"path/filepath"

	"idle"
)

// save writes beside the file and then renames, so that a failed write leaves the old game whole.
func save(path string, world idle.World) error {
	saved, err := json.MarshalIndent(world, "", "  ")
	if err != nil {
		return err
	}
	path, mode, err := destination(path)
	if err != nil {
		return err
	}
	file, err := os.CreateTemp(filepath.Dir(path), "welcome-*.new")
	if err != nil {
		return err
	}
	defer os.Remove(file.Name())
	_, err = file.Write(saved)
	if err := errors.Join(err, file.Chmod(mode), file.Sync(), file.Close()); err != nil {
		return err
	}
	return os.Rename(file.Name(), path)
}

// destination returns the plain file that a name leads to, or the name if nothing has it yet, and the
// permissions to save it with.
func destination(name string) (path string, mode os.FileMode, err error) {
	if _, err := os.Lstat(name); errors.Is(err, os.ErrNotExist) {
		return name, 0o600, nil
	}
	old, err := os.Stat(name)
	if err != nil {
		return "", 0, fmt.Errorf("can't save to %s: it doesn't lead to a plain file: %w", name, err)
	}
	if !old.Mode().IsRegular() {
		return "", 0, fmt.Errorf("can't save to %s: it isn't a plain file", name)
	}
	path, err = filepath.EvalSymlinks(name)
	return path, old.Mode().Perm(), err
}
