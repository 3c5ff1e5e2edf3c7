#!/bin/sh
# Runs the Go test of a write of over 4 GiB. It runs in the project's folder.
set -eu

if [ "$(uname)" != Linux ]; then
  echo "this test needs Linux's mappings" > "$SKIP_FILE"
  exit 0
fi

. test/copy_package.sh
cd "$scratch/go"
go vet -tags huge .
go test -count=1 -tags huge -run TestAQueuedWriteOfOver4GiB .
