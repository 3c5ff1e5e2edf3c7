package shards

import (
	"bytes"
	"math/rand/v2"
	"testing"
)

func TestUpdateMatchesEncodingAgain(t *testing.T) {
	rng := rand.New(rand.NewPCG(3, 4))
	// An update has only two sources, so it takes a longer write to fill several tiles.
	for _, shape := range append(shapes, struct{ data, parity, size int }{2, 5, 900_001}) {
		code := newCode(t, shape.data, shape.parity)
		stripe := modelStripe(shape.data, shape.parity, shape.size)
		for write := range 10 {
			shard, start, end := shape.data-1, 0, shape.size
			if write > 0 {
				shard, start = rng.IntN(shape.data), rng.IntN(shape.size+1)
				end = start + rng.IntN(shape.size-start+1)
			}
			want := clone(stripe)
			for at := start; at < end; at++ {
				want[shard][at] = byte(rng.Uint32())
			}
			must(t, code.Encode(want))

			parity := partOf(stripe[shape.data:], start, end)
			before := bytes.Clone(stripe[shard][start:end])
			copy(stripe[shard][start:end], want[shard][start:end])
			must(t, code.Update(shard, before, stripe[shard][start:end], parity))
			wantEqual(t, stripe, want)
		}
	}
}

func TestUpdateRefusals(t *testing.T) {
	code := newCode(t, 3, 2)
	b := modelStripe(3, 2, 10)
	update := func(shard int, before, after []byte, parity ...[]byte) func() error {
		return func() error { return code.Update(shard, before, after, parity) }
	}

	wantRefused(t, b, ErrInvalidArgument, "3 isn't a data shard", update(3, b[0], b[1], b[3], b[4]))
	wantRefused(t, b, ErrInvalidArgument, "got 3 buffers, and need 4", update(0, b[0], b[1], b[3]))
	wantRefused(t, b, ErrInvalidArgument, "buffers 0 and 1 differ in size", update(0, b[0], b[1][1:], b[3], b[4]))
	wantRefused(t, b, ErrOverlap, "buffers 2 and 3 overlap", update(0, b[0], b[1], b[3], b[3]))

	// This caller has overwritten the old bytes, and accepting it would leave the parity stale.
	wantRefused(t, b, ErrOverlap, "buffers 0 and 1 overlap", update(0, b[0], b[0], b[3], b[4]))
}
