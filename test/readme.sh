#!/bin/sh
# Runs each of README.md's examples from another module, and checks that it prints what README.md says.
# It runs in the project's folder.
set -eu

readme=$PWD/README.md
. test/copy_package.sh
mkdir "$scratch/daemon"
cd "$scratch/daemon"
printf 'module daemon\ngo 1.24\nrequire shards v0.0.0\nreplace shards => ../go\n' > go.mod

# Each block of Go is a program, and the next block of text is its output.
awk '
  $0 == "```go" { folder = "example" ++count; system("mkdir " folder); file = folder "/main.go"; next }
  $0 == "```text" { file = folder "/output"; next }
  $0 == "```" { file = "" }
  file { print > file }
' "$readme"

# A vendored copy has only the files that Go knows the package needs, so it shows up any other that
# the build reads.
go mod vendor
for mode in mod vendor; do
  for example in example*; do
    echo "$example, with -mod=$mode"
    go run -mod=$mode "./$example" > printed
    diff "$example/output" printed
  done
done
