#!/bin/sh
# Builds the library, and runs the Go package's tests against it. It runs in the project's folder.
set -eu

# The kernel has a version for AVX2, which a machine with AVX-512 would otherwise never run.
for flags in --no-avx512 ""; do
  stet build shards.stet --lib c -o go/lib $flags
  (cd go && go vet ./... && go test -count=1 ./...)
done

# The README's example has to work from another module. A vendored copy has only the files that Go
# knows the package needs, so it shows up any other that the build reads.
project=$PWD
daemon=$(mktemp -d)
trap 'rm -rf "$daemon"' EXIT
cd "$daemon"
printf 'module daemon\ngo 1.24\nrequire shards v0.0.0\nreplace shards => "%s/go"\n' "$project" > go.mod
awk '/^```/ { is_go = ($0 == "```go"); next } is_go' "$project/README.md" > main.go
go mod vendor
for mode in mod vendor; do
  echo "the README's example, with -mod=$mode"
  test "$(go run -mod=$mode .)" = "eFGh from [2 3 4]"
done
