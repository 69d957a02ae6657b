#!/bin/sh
# Builds the library for Go, and runs Go's tests. It runs in the package's folder.
set -eu

stet build --lib c idle.stet -o go/lib
cd go
go vet ./...
go test -count=1 ./...
