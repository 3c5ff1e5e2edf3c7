package shards

import (
	"bytes"
	"errors"
	"math/rand/v2"
	"slices"
	"testing"
)

func multiply(a, b byte) (product byte) {
	for ; b != 0; b >>= 1 {
		product ^= a * (b & 1)
		a = a<<1 ^ 0x1d*(a>>7)
	}
	return product
}

// modelStripe makes a valid stripe without the library. At each offset, shard i holds the value at
// i of a random polynomial.
func modelStripe(data, parity, size int) [][]byte {
	rng := rand.New(rand.NewPCG(uint64(data<<8+parity), uint64(size)))
	stripe := blank(data+parity, size)
	for at := range size {
		for range data {
			coefficient := byte(rng.Uint32())
			for i, shard := range stripe {
				shard[at] = multiply(shard[at], byte(i)) ^ coefficient
			}
		}
	}
	return stripe
}

func blank(count, size int) [][]byte {
	buffers := make([][]byte, count)
	for i := range buffers {
		buffers[i] = make([]byte, size)
	}
	return buffers
}

func clone(buffers [][]byte) [][]byte {
	copies := make([][]byte, len(buffers))
	for i, buffer := range buffers {
		copies[i] = bytes.Clone(buffer)
	}
	return copies
}

// spoil changes every byte of the buffers.
func spoil(buffers ...[]byte) {
	for _, buffer := range buffers {
		for at := range buffer {
			buffer[at] ^= 0xa5
		}
	}
}

func newCode(t testing.TB, data, parity int) *Code {
	t.Helper()
	code, err := New(data, parity)
	must(t, err)
	return code
}

func must(t testing.TB, err error) {
	t.Helper()
	if err != nil {
		t.Fatal(err)
	}
}

func wantEqual(t testing.TB, got, want [][]byte) {
	t.Helper()
	if !slices.EqualFunc(got, want, bytes.Equal) {
		t.Fatalf("the %d buffers don't hold what they should", len(want))
	}
}

// wantRefused checks that a call gives this kind of error and message, and changes no buffer.
func wantRefused(t *testing.T, buffers [][]byte, kind error, message string, call func() error) {
	t.Helper()
	before := clone(buffers)
	if err := call(); !errors.Is(err, kind) || err.Error() != "shards: "+message {
		t.Fatalf("got %v, want %q", err, message)
	}
	wantEqual(t, buffers, before)
}

// The shapes cover each number of outputs in a pass, partial blocks, several tiles, and the most
// shards that a stripe can have.
var shapes = []struct{ data, parity, size int }{
	{1, 1, 1}, {3, 0, 10}, {4, 2, 0}, {4, 2, 63}, {6, 3, 64}, {10, 4, 4097},
	{17, 9, 70_001}, {1, 255, 100}, {255, 1, 100}, {128, 128, 4200},
}
