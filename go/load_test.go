package shards

import (
	"fmt"
	"math/rand/v2"
	"runtime"
	"testing"
)

// roundTrip encodes, writes, loses as much as it may, rebuilds, repairs and verifies.
func roundTrip(t *testing.T, code *Code, data, parity, size int) {
	stripe := randomStripe(data, parity, size)
	must(t, code.Encode(stripe))
	after := make([]byte, size)
	must(t, code.Update(0, stripe[0], after, stripe[data:]))
	stripe[0] = after
	wantFlushed(t, code, stripe, data, randomWrites(rand.New(rand.NewPCG(1, 2)), stripe[:data], 20, 4096))

	want := clone(stripe[:parity])
	spoil(stripe[:parity]...)
	must(t, code.Rebuild(stripe, firstShards(parity), make([]uint64, len(stripe))))
	wantEqual(t, stripe[:parity], want)

	spoil(stripe[0], stripe[1][size/2:min(size/2+1, size)])
	_, err := code.Repair(stripe, 4096, []int{0}, nil)
	must(t, err)
	wantEqual(t, stripe[:parity], want)
	must(t, code.Verify(stripe, nil))
}

func TestLargeStripes(t *testing.T) {
	roundTrip(t, newCode(t, 10, 4), 10, 4, 16<<20+1)
	roundTrip(t, newCode(t, 200, 56), 200, 56, 1<<20+1)
}

func TestGoroutinesShareACode(t *testing.T) {
	code := newCode(t, 6, 5)
	for worker := range 8 {
		t.Run(fmt.Sprint(worker), func(t *testing.T) {
			t.Parallel()
			for round := range 50 {
				roundTrip(t, code, 6, 5, 1000*worker+round)
				runtime.GC()
			}
		})
	}
}

// The rates are in bytes of data shards, or for Update, bytes written.
func Benchmark(b *testing.B) {
	for _, shape := range []struct{ data, parity, size int }{
		{10, 4, 512}, {10, 4, 4 << 10}, {10, 4, 1 << 20}, {10, 4, 64 << 20}, {200, 56, 1 << 20}, {250, 4, 1 << 20},
	} {
		code := newCode(b, shape.data, shape.parity)
		stripe := randomStripe(shape.data, shape.parity, shape.size)
		must(b, code.Encode(stripe))
		missing, costs := firstShards(shape.parity), make([]uint64, len(stripe))
		measure := func(name string, shards int, job func() error) {
			b.Run(fmt.Sprintf("%s/%d+%d/%d", name, shape.data, shape.parity, shape.size), func(b *testing.B) {
				b.SetBytes(int64(shards * shape.size))
				for b.Loop() {
					if err := job(); err != nil {
						b.Fatal(err)
					}
				}
			})
		}

		measure("Encode", shape.data, func() error { return code.Encode(stripe) })
		measure("RebuildOne", shape.data, func() error { return code.Rebuild(stripe, missing[:1], costs) })
		measure("RebuildMost", shape.data, func() error { return code.Rebuild(stripe, missing, costs) })
		measure("Verify", shape.data, func() error { return code.Verify(stripe, nil) })
		measure("Repair", shape.data, func() error { // One shard is missing, and up to 8 sectors are corrupt.
			for at := 0; at < shape.size; at += max(shape.size/8, 4096) {
				stripe[shape.data-1][at] ^= 1
			}
			_, err := code.Repair(stripe, 4096, missing[:1], nil)
			return err
		})
		measure("Update", 1, func() error { return code.Update(0, stripe[0], stripe[1], stripe[shape.data:]) })
	}
}

// Each queue of 4 KiB writes is timed as one call, and as a call to Update for each write.
func BenchmarkQueue(b *testing.B) {
	for _, shape := range []struct{ data, parity, count, step int }{
		{10, 4, 1, 0}, {10, 4, 64, 4 << 10}, {10, 4, 64, 1 << 20}, {10, 4, 64, 100}, {10, 4, 10_000, 4 << 10},
		{250, 4, 64, 4 << 10}, {200, 56, 64, 4 << 10},
	} {
		code := newCode(b, shape.data, shape.parity)
		stripe := randomStripe(shape.data, shape.parity, shape.count*shape.step+4096)
		must(b, code.Encode(stripe))
		writes, parity := spacedWrites(stripe[:shape.data], shape.count, shape.step), stripe[shape.data:]
		measure := func(name string, job func() error) {
			b.Run(fmt.Sprintf("%s/%d+%d/%d/every%d", name, shape.data, shape.parity, shape.count, shape.step), func(b *testing.B) {
				for b.Loop() {
					must(b, job())
				}
			})
		}

		measure("Together", func() error { return code.UpdateQueue(writes, parity) })
		measure("Separately", func() error { return updateEach(code, writes, parity) })
	}
}
