#!/bin/sh
# Builds the library, and runs the Go tests against it.
set -e

stet build waves.stet --lib c -o hosts/go/lib
cd hosts/go

# An optional that's none has leftover bytes for its value. cgo would show some of those as pointers,
# and Go's collector ends the program on a bad one. A variant is safe, since cgo shows it as bytes.
if grep -n is_some lib/waves.h; then
  echo "Use a variant in place of each optional that reaches Go." >&2
  exit 1
fi

go vet ./...
go test -count=1 ./...
