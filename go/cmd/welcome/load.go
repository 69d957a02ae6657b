package main

import (
	"bytes"
	"encoding/json"
	"fmt"
	"io"
	"os"
	"reflect"
	"strings"

	"idle"
)

// load reads a game, and refuses a file that says anything which the game would leave out.
func load(path string) (world idle.World, err error) {
	saved, err := os.ReadFile(path)
	if err != nil {
		return world, err
	}
	decoder := json.NewDecoder(bytes.NewReader(saved))
	decoder.DisallowUnknownFields()
	if err := decoder.Decode(&world); err != nil {
		return world, fmt.Errorf("%s: %w", path, err)
	}
	if _, err := decoder.Token(); err != io.EOF {
		return world, fmt.Errorf("%s: there's more after the end of the game", path)
	}
	if err := refuseRepeats(json.NewDecoder(bytes.NewReader(saved)), reflect.TypeOf(world), "World"); err != nil {
		return world, fmt.Errorf("%s: %w", path, err)
	}
	return world, nil
}

// refuseRepeats reads a value that's known to decode as this type, and fails if it gives a name twice
// in one place, since decoding lets the later one win. A field's name may be in any case, and a
// good's may not.
func refuseRepeats(decoder *json.Decoder, kind reflect.Type, place string) error {
	token, err := decoder.Token()
	if _, opens := token.(json.Delim); err != nil || !opens {
		return err
	}
	spellings := map[string]string{}
	for at := 0; decoder.More(); at++ {
		if kind.Kind() == reflect.Slice {
			if err := refuseRepeats(decoder, kind.Elem(), fmt.Sprintf("%s[%d]", place, at)); err != nil {
				return err
			}
			continue
		}
		if token, err = decoder.Token(); err != nil {
			return err
		}
		spelling := token.(string)
		name, inner := member(kind, spelling)
		if first, isRepeat := spellings[name]; isRepeat {
			return fmt.Errorf("%s gives %s twice, as %q and %q", place, name, first, spelling)
		}
		spellings[name] = spelling
		if err := refuseRepeats(decoder, inner, place+"."+name); err != nil {
			return err
		}
	}
	_, err = decoder.Token() // The closing bracket.
	return err
}

// member returns the name and type of what a key is read as, in a map or a struct that has it.
func member(kind reflect.Type, key string) (string, reflect.Type) {
	if kind.Kind() == reflect.Map {
		return key, kind.Elem()
	}
	field, _ := kind.FieldByNameFunc(func(name string) bool { return strings.EqualFold(name, key) })
	return field.Name, field.Type
}
