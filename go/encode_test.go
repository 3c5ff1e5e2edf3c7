package shards

import (
	"errors"
	"testing"
)

func TestEncodeMatchesTheModel(t *testing.T) {
	for _, shape := range shapes {
		want := modelStripe(shape.data, shape.parity, shape.size)
		stripe := clone(want)
		spoil(stripe[shape.data:]...)
		must(t, newCode(t, shape.data, shape.parity).Encode(stripe))
		wantEqual(t, stripe, want)
	}
}

// This is the worked example in Backblaze's description of its Reed-Solomon code.
func TestEncodeMatchesAPublishedExample(t *testing.T) {
	stripe := append([][]byte{[]byte("ABCD"), []byte("EFGH"), []byte("IJKL"), []byte("MNOP")}, blank(2, 4)...)
	must(t, newCode(t, 4, 2).Encode(stripe))
	wantEqual(t, stripe[4:], [][]byte{{0x51, 0x52, 0x53, 0x49}, {0x55, 0x56, 0x57, 0x25}})
}

func TestEncodeStaysInsideAdjacentBuffers(t *testing.T) {
	const size = 77
	memory := make([]byte, 8*size)
	parts := make([][]byte, 8)
	for i := range parts {
		parts[i] = memory[i*size : (i+1)*size]
	}
	want := modelStripe(4, 2, size)
	for i := range 4 {
		copy(parts[1+i], want[i])
	}
	must(t, newCode(t, 4, 2).Encode(parts[1:7]))
	wantEqual(t, parts[1:7], want)
	wantEqual(t, [][]byte{parts[0], parts[7]}, blank(2, size))
}

func TestEncodeRefusals(t *testing.T) {
	code := newCode(t, 2, 6)
	stripe := modelStripe(2, 6, 10)
	spoil(stripe[2:]...)
	encode := func() error { return code.Encode(stripe) }

	// The faults are in the last buffer, which the first pass wouldn't reach.
	shared := make([]byte, 19)
	stripe[0], stripe[7] = shared[:10], shared[9:]
	wantRefused(t, stripe, ErrOverlap, "buffers 0 and 7 overlap", encode)
	stripe[7] = stripe[2]
	wantRefused(t, stripe, ErrOverlap, "buffers 2 and 7 overlap", encode)
	stripe[7] = nil
	wantRefused(t, stripe, ErrInvalidArgument, "buffers 0 and 7 differ in size", encode)
	stripe = nil
	wantRefused(t, stripe, ErrInvalidArgument, "got 0 buffers, and need 8", encode)
}

func TestBadLayouts(t *testing.T) {
	for _, layout := range [][2]int{{0, 1}, {-1, 3}, {3, -1}, {256, 1}} {
		if _, err := New(layout[0], layout[1]); !errors.Is(err, ErrInvalidArgument) {
			t.Errorf("%v: got %v", layout, err)
		}
	}
	if err := new(Code).Encode(nil); !errors.Is(err, ErrInternal) {
		t.Errorf("a Code that didn't come from New: got %v", err)
	}
}
