#!/bin/sh
# Runs each Go example in README.md as it tells a reader to, and checks that the example prints what
# its last comment shows. It runs in the package's folder.
set -eu

work=$(mktemp -d)
trap 'rm -rf "$work"' EXIT
mkdir "$work/idle" "$work/server"
cp go/go.mod go/*.go go/*.c "$work/idle"
stet build --lib c idle.stet -o "$work/idle/lib"
awk -v to="$work/example" '/^```/ { inside = $0 == "```go"; count += inside; next }
  inside { print > (to count) }' README.md

cd "$work/server"
go mod init server
go mod edit -require idle@v0.0.0 -replace "idle=$work/idle"
for example in "$work"/example*; do
  if grep -q '^package main' "$example"; then
    cp "$example" main.go
  else
    # It takes the place of the body of the first example's main.
    { sed '/^func main/q' "$work/example1"; cat "$example"; echo '}'; } > main.go
  fi
  go run . > printed.txt
  sed -n 's|.*// Output: ||p' main.go | diff - printed.txt
done
