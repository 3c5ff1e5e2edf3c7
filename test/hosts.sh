#!/bin/sh
# Builds the library, and runs the Go package's tests against it. It runs in the project's folder.
set -eu

# The kernel has a version for AVX2, which a machine with AVX-512 would otherwise never run.
for flags in --no-avx512 ""; do
  stet build shards.stet --lib c -o go/lib $flags
  (cd go && go vet ./... && go test -count=1 ./...)
done
