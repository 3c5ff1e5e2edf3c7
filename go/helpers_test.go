package shards

// Buffers, shard numbers and checks that several files of tests share.

import (
	"bytes"
	"errors"
	"math/rand/v2"
	"slices"
	"testing"
)

// The shapes cover each number of outputs in a pass, partial blocks, several tiles, and the most
// shards that a stripe can have.
var shapes = []struct{ data, parity, size int }{
	{1, 1, 1}, {3, 0, 10}, {4, 2, 0}, {4, 2, 63}, {6, 3, 64}, {10, 4, 4097},
	{17, 9, 70_001}, {1, 255, 100}, {255, 1, 100}, {128, 128, 4200},
}

func blank(count, size int) [][]byte {
	buffers := make([][]byte, count)
	for i := range buffers {
		buffers[i] = make([]byte, size)
	}
	return buffers
}

func shardsOf(texts ...string) (buffers [][]byte) {
	for _, text := range texts {
		buffers = append(buffers, []byte(text))
	}
	return buffers
}

// randomStripe is for sizes at which the model would be too slow. Its parity isn't filled in.
func randomStripe(data, parity, size int) [][]byte {
	stripe := blank(data+parity, size)
	source := rand.NewChaCha8([32]byte{})
	for _, shard := range stripe[:data] {
		source.Read(shard)
	}
	return stripe
}

func clone(buffers [][]byte) [][]byte {
	copies := make([][]byte, len(buffers))
	for i, buffer := range buffers {
		copies[i] = bytes.Clone(buffer)
	}
	return copies
}

// partOf returns the bytes from:to of each buffer.
func partOf(buffers [][]byte, from, to int) (parts [][]byte) {
	for _, buffer := range buffers {
		parts = append(parts, buffer[from:to])
	}
	return parts
}

// spoil changes every byte of the buffers.
func spoil(buffers ...[]byte) {
	for _, buffer := range buffers {
		for at := range buffer {
			buffer[at] ^= 0xa5
		}
	}
}

// firstShards returns the numbers 0 to count-1.
func firstShards(count int) []int {
	numbers := make([]int, count)
	for i := range numbers {
		numbers[i] = i
	}
	return numbers
}

func without(shards []int, left int) []int {
	return slices.DeleteFunc(slices.Clone(shards), func(shard int) bool { return shard == left })
}

func lost(shard, first, count, spares int) RebuiltRun {
	return RebuiltRun{Run{shard, first, count}, false, spares}
}

func corrupt(shard, first, count, spares int) RebuiltRun {
	return RebuiltRun{Run{shard, first, count}, true, spares}
}

func newCode(t testing.TB, data, parity int) *Code {
	t.Helper()
	code, err := New(data, parity)
	must(t, err)
	return code
}

func must(t testing.TB, err error) {
	t.Helper()
	if err != nil {
		t.Fatal(err)
	}
}

func wantEqual(t testing.TB, got, want [][]byte) {
	t.Helper()
	if !slices.EqualFunc(got, want, bytes.Equal) {
		t.Fatalf("the %d buffers don't hold what they should", len(want))
	}
}

// wantRefused checks that a call gives this kind of error and message, and changes no buffer.
func wantRefused(t *testing.T, buffers [][]byte, kind error, message string, call func() error) {
	t.Helper()
	before := clone(buffers)
	if err := call(); !errors.Is(err, kind) || err.Error() != "shards: "+message {
		t.Fatalf("got %v, want %q", err, message)
	}
	wantEqual(t, buffers, before)
}
