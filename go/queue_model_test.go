package shards

import (
	"bytes"
	"math/rand/v2"
	"testing"
)

// randomWrites returns writes of up to `longest` bytes, whose old bytes are copied from the data.
func randomWrites(rng *rand.Rand, data [][]byte, count, longest int) []Write {
	writes := make([]Write, count)
	for i := range writes {
		shard := rng.IntN(len(data))
		offset := rng.IntN(len(data[shard]) + 1)
		after := make([]byte, rng.IntN(min(longest, len(data[shard])-offset)+1))
		for at := range after {
			after[at] = byte(rng.Uint32())
		}
		writes[i] = Write{shard, offset, bytes.Clone(data[shard][offset:][:len(after)]), after}
	}
	return writes
}

// wantFlushed updates the parity and then writes the data in order, as the daemon does. The stripe
// has to end up as encoding it again would leave it.
func wantFlushed(t *testing.T, code *Code, stripe [][]byte, data int, writes []Write) {
	t.Helper()
	must(t, code.UpdateQueue(writes, stripe[data:]))
	for _, write := range writes {
		copy(stripe[write.Shard][write.Offset:], write.After)
	}
	want := clone(stripe)
	must(t, code.Encode(want))
	wantEqual(t, stripe, want)
}

func TestAQueueMatchesEncodingAgain(t *testing.T) {
	rng := rand.New(rand.NewPCG(5, 6))
	for _, shape := range append(shapes, struct{ data, parity, size int }{2, 5, 900_001}) {
		code := newCode(t, shape.data, shape.parity)
		stripe := modelStripe(shape.data, shape.parity, shape.size)
		for count := range 12 {
			writes := randomWrites(rng, stripe[:shape.data], count*count/4, shape.size>>(count%4))
			wantFlushed(t, code, stripe, shape.data, writes)
		}
	}
}

// The shards are so short that writes meet in every way.
func TestCrowdedQueuesMatchEncodingAgain(t *testing.T) {
	rng := rand.New(rand.NewPCG(7, 8))
	code, stripe := newCode(t, 2, 2), modelStripe(2, 2, 12)
	for range 20_000 {
		wantFlushed(t, code, stripe, 2, randomWrites(rng, stripe[:2], rng.IntN(8), 12))
	}
}

// Each write's old bytes are those that the writes before it left, so Update is right for it too.
func TestAQueueMatchesItsUpdates(t *testing.T) {
	rng := rand.New(rand.NewPCG(9, 10))
	code, stripe := newCode(t, 3, 5), modelStripe(3, 5, 200)
	for range 2000 {
		writes := randomWrites(rng, stripe[:3], rng.IntN(10), 100)
		for _, write := range writes {
			copy(write.Before, stripe[write.Shard][write.Offset:])
			copy(stripe[write.Shard][write.Offset:], write.After)
		}
		want := clone(stripe[3:])
		must(t, updateEach(code, writes, want))
		must(t, code.UpdateQueue(writes, stripe[3:]))
		wantEqual(t, stripe[3:], want)
	}
}

// Trying every pair of these writes would take minutes.
func TestAVeryLongQueue(t *testing.T) {
	code, stripe := newCode(t, 3, 2), modelStripe(3, 2, 100_000)
	wantFlushed(t, code, stripe, 3, randomWrites(rand.New(rand.NewPCG(11, 12)), stripe[:3], 300_000, 16))
}
