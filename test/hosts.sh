#!/bin/sh
# Builds the library, and runs the Go tests against it.
set -e

stet build waves.stet --lib c -o hosts/go/lib
cd hosts/go

# An optional that's none has leftover bytes for its value. cgo would show some of those as pointers,
# and Go's collector ends the program on a bad one. A variant is safe, since cgo shows it as bytes.
if grep -n is_some lib/waves.h; then
  echo "Use a variant in place of each optional that reaches Go." >&2
  exit 1
fi

go vet ./...
go test -count=1 ./...

# The small caller takes two yeses, and then the end of its input for a no.
output=$(printf 'y\ny\n' | go run ./cmd/campus -confirm)
expect_lines() {
  count=$(echo "$output" | grep -cE "$2") || true
  if [ "$count" != "$1" ]; then
    echo "campus -confirm printed $count lines like '$2', and not $1." >&2
    exit 1
  fi
}
expect_lines 3 '^restart '
expect_lines 1 '^restart( [a-z0-9]+[,?]){7} \('
expect_lines 1 '^restart( [a-z0-9]+[,?]){268} \('
expect_lines 1 '^finished: 275 of 400$'
expect_lines 125 ' postponed: declined$'
