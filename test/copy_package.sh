# Other scripts source this. hosts.sh builds into go/lib while they run, so each works in a copy of the
# Go package, at $scratch/go, with its own build of the library.
scratch=$(mktemp -d)
trap 'rm -rf "$scratch"' EXIT
mkdir "$scratch/go"
cp -R go/go.mod go/*.go go/*.c go/internal "$scratch/go"
stet build shards.stet --lib c -o "$scratch/go/lib"
