#!/bin/sh
# Runs the Go tests that time one call against another. It runs in the project's folder.
set -eu

if [ "$(uname)" != Linux ]; then
  echo "these tests need Linux's clock for a thread" > "$SKIP_FILE"
  exit 0
fi

. test/copy_package.sh
cd "$scratch/go"
go vet -tags speed .
go test -count=1 -tags speed -run Prompt .
