#!/bin/sh
# Builds the library for cgo, and runs the Go tests against it.
set -e

stet build --lib c minibus.stet -o hosts/go/minibus/lib
cd hosts/go
go vet ./...
go test -count=1 ./...
