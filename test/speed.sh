#!/bin/sh
# Runs the Go tests that time one call against another. It runs in the project's folder.
set -eu

if [ "$(uname)" != Linux ]; then
  echo "these tests need Linux's clock for a thread" > "$SKIP_FILE"
  exit 0
fi

# hosts.sh builds into go/lib while this runs, so it works in a copy.
copy=$(mktemp -d)
trap 'rm -rf "$copy"' EXIT
cp -R go/go.mod go/*.go go/*.c go/internal "$copy"
stet build shards.stet --lib c -o "$copy/lib"
cd "$copy"
go vet -tags speed .
go test -count=1 -tags speed -run Prompt .
