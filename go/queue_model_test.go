package shards

import (
	"math/rand/v2"
	"testing"
)

func TestAQueueMatchesEncodingAgain(t *testing.T) {
	rng := rand.New(rand.NewPCG(5, 6))
	for _, shape := range append(shapes, struct{ data, parity, size int }{2, 5, 900_001}) {
		code := newCode(t, shape.data, shape.parity)
		stripe := modelStripe(shape.data, shape.parity, shape.size)
		for count := range 12 {
			writes := randomWrites(rng, stripe[:shape.data], count*count/4, shape.size>>(count%4))
			wantFlushed(t, code, stripe, shape.data, writes)
		}
	}
}

// The shards are so short that writes meet in every way.
func TestCrowdedQueuesMatchEncodingAgain(t *testing.T) {
	rng := rand.New(rand.NewPCG(7, 8))
	code, stripe := newCode(t, 2, 2), modelStripe(2, 2, 12)
	for range 20_000 {
		wantFlushed(t, code, stripe, 2, randomWrites(rng, stripe[:2], rng.IntN(8), 12))
	}
}

// Each write's old bytes are those that the writes before it left, so Update is right for it too.
func TestAQueueMatchesItsUpdates(t *testing.T) {
	rng := rand.New(rand.NewPCG(9, 10))
	code, stripe := newCode(t, 3, 5), modelStripe(3, 5, 200)
	for range 2000 {
		writes := randomWrites(rng, stripe[:3], rng.IntN(10), 100)
		for _, write := range writes {
			copy(write.Before, stripe[write.Shard][write.Offset:])
			copy(stripe[write.Shard][write.Offset:], write.After)
		}
		want := clone(stripe[3:])
		must(t, updateEach(code, writes, want))
		must(t, code.UpdateQueue(writes, stripe[3:]))
		wantEqual(t, stripe[3:], want)
	}
}

// Trying every pair of these writes would take minutes.
func TestAVeryLongQueue(t *testing.T) {
	code, stripe := newCode(t, 3, 2), modelStripe(3, 2, 100_000)
	wantFlushed(t, code, stripe, 3, randomWrites(rand.New(rand.NewPCG(11, 12)), stripe[:3], 300_000, 16))
}
