#!/bin/sh
# Builds the demo as README.md tells a server to, in a module of its own, and with just what
# `go mod vendor` copies of the package. It runs in the package's folder.
set -eu

work=$(mktemp -d)
trap 'rm -rf "$work"' EXIT
mkdir "$work/idle" "$work/server"
cp go/go.mod go/*.go go/*.c "$work/idle"
stet build --lib c idle.stet -o "$work/idle/lib"
cp go/cmd/welcome/*.go go/cmd/welcome/orchard.json "$work/server"

cd "$work/server"
printf 'module server\ngo 1.23\nrequire idle v0.0.0\nreplace idle => ../idle\n' > go.mod
go mod vendor
go run -mod=vendor . orchard.json > report.txt
grep -q 'Started iron press at tick 80000' report.txt
