package shards

import (
	"errors"
	"testing"
)

func TestVerifyNamesOneCorruptShard(t *testing.T) {
	for _, shape := range shapes {
		if shape.parity < 2 || shape.size == 0 {
			continue
		}
		code := newCode(t, shape.data, shape.parity)
		stripe := modelStripe(shape.data, shape.parity, shape.size)
		must(t, code.Verify(stripe, nil))

		for _, culprit := range []int{0, shape.data - 1, shape.data, len(stripe) - 1} {
			for _, at := range []int{0, shape.size - 1} {
				damaged := clone(stripe)
				damaged[culprit][at] ^= 0x10
				before := clone(damaged)
				err := code.Verify(damaged, nil)
				var corrupt *CorruptError
				if !errors.As(err, &corrupt) || corrupt.Shard != culprit || !errors.Is(err, ErrInconsistent) {
					t.Fatalf("%v, shard %d, offset %d: got %v", shape, culprit, at, err)
				}
				wantEqual(t, damaged, before)
			}
		}
	}
}

func TestVerifyAsSparesRunOut(t *testing.T) {
	code := newCode(t, 4, 3)
	stripe := modelStripe(4, 3, 100)
	spoil(stripe[2])
	verify := func(missing ...int) func() error {
		return func() error { return code.Verify(stripe, missing) }
	}

	stripe[0] = nil
	wantRefused(t, stripe, ErrInconsistent, "shard 2 is corrupt", verify(0))
	wantRefused(t, stripe, ErrInconsistent, "the shards disagree", verify(0, 5))
	wantRefused(t, stripe, ErrNoSpareParity, "there's no spare parity to check against", verify(0, 5, 6))
	wantRefused(t, stripe, ErrTooManyLosses, "too many losses: 3 left, and need 4", verify(0, 4, 5, 6))
	must(t, verify(0, 2)())

	stripe[2] = stripe[3]
	wantRefused(t, stripe, ErrOverlap, "buffers 2 and 3 overlap", verify(0))
}
