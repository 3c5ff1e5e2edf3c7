package shards

import (
	"errors"
	"math/rand/v2"
	"slices"
	"testing"
)

func TestRebuildFromOnlyTheChosenSurvivors(t *testing.T) {
	rng := rand.New(rand.NewPCG(1, 2))
	for _, shape := range shapes {
		code := newCode(t, shape.data, shape.parity)
		want := modelStripe(shape.data, shape.parity, shape.size)
		for _, losses := range []int{0, shape.parity / 2, shape.parity} {
			missing := rng.Perm(len(want))[:losses]
			costs := make([]uint64, len(want))
			for i := range costs {
				costs[i] = rng.Uint64()
			}
			chosen, err := code.Choose(missing, costs)
			must(t, err)

			needed := make([][]byte, len(want))
			for _, i := range slices.Concat(chosen, missing) {
				needed[i] = want[i]
			}
			stripe := clone(needed)
			for _, i := range missing {
				spoil(stripe[i])
			}
			must(t, code.Rebuild(stripe, missing, costs))
			wantEqual(t, stripe, needed)
		}
	}
}

func TestRebuildNeitherReadsNorWritesACostlySurvivor(t *testing.T) {
	code := newCode(t, 3, 2)
	missing, costs := []int{1, 1}, []uint64{9, 0, 7, 1, 2}
	chosen, err := code.Choose(missing, costs)
	if err != nil || !slices.Equal(chosen, []int{3, 4, 2}) {
		t.Fatal(chosen, err)
	}

	want := modelStripe(3, 2, 100)
	spoil(want[0])
	stripe := clone(want)
	spoil(stripe[1])
	must(t, code.Rebuild(stripe, missing, costs))
	wantEqual(t, stripe, want)
}

func TestRebuildRefusals(t *testing.T) {
	code := newCode(t, 3, 2)
	stripe := modelStripe(3, 2, 100)
	spoil(stripe[0], stripe[1])
	costs := []uint64{1, 1, 1, 1, 9}
	rebuild := func(missing ...int) func() error {
		return func() error { return code.Rebuild(stripe, missing, costs) }
	}

	wantRefused(t, stripe, ErrTooManyLosses, "too many losses: 2 left, and need 3", rebuild(0, 1, 4))
	wantRefused(t, stripe, ErrInvalidArgument, "there's no shard 256", rebuild(0, 256))
	stripe[1] = nil
	wantRefused(t, stripe, ErrInvalidArgument, "buffers 2 and 1 differ in size", rebuild(0, 1))

	// Shard 4 wouldn't be read, but writing shard 0 would destroy it.
	stripe[1], stripe[4] = make([]byte, 100), stripe[0]
	wantRefused(t, stripe, ErrOverlap, "buffers 0 and 4 overlap", rebuild(0))
	stripe[4], costs = nil, nil
	wantRefused(t, stripe, ErrInvalidArgument, "got 0 costs, and need 5", rebuild(0))

	if _, err := code.Choose([]int{0, 1, 2}, make([]uint64, 5)); !errors.Is(err, ErrTooManyLosses) {
		t.Fatal(err)
	}
}

func TestARebuildCountsItsLossesBeforeItLooksForBuffers(t *testing.T) {
	f := smallStripe(t)
	f.lose([]int{0, 1, 4})
	f.stripe[2] = nil
	wantRefused(t, f.stripe, ErrTooManyLosses, "too many losses: 2 left, and need 3", func() error {
		return f.code.Rebuild(f.stripe, f.missing, make([]uint64, 5))
	})
}
