// Package shards computes Reed-Solomon parity across buffers that the caller owns.
//
// A stripe is a set of equal shards, numbered from 0 with the data shards first. The package works
// in the caller's buffers, and keeps nothing between calls. Any number of goroutines may call at
// once, as long as none writes a buffer that another is using.
//
// A call that returns an error other than ErrInternal has changed no buffer.
package shards

// #cgo LDFLAGS: ${SRCDIR}/lib/libshards.a
// #include "lib/shards.h"
import "C"

import (
	_ "embed"
	"unsafe"
)

// Go's build cache doesn't look at an archive in LDFLAGS, so this makes it notice a new one.
//
//go:embed lib/libshards.a
var _ string

// A Code says how many data and parity shards a stripe has. Make one with New.
type Code struct{ layout C.shards_Layout }

// New returns the code for stripes of up to 256 shards, of which at least one is data.
func New(dataShards, parityShards int) (*Code, error) {
	var result C.shards_LayoutOrProblem
	err := call(func() status {
		return C.shards_try_Layout_new(nil, C.int64_t(dataShards), C.int64_t(parityShards), &result)
	})
	if err != nil {
		return nil, err
	}
	if result.kind == C.shards_LayoutOrProblem_failed {
		return nil, refusal(unsafe.Pointer(&result.anon0))
	}
	return &Code{*(*C.shards_Layout)(unsafe.Pointer(&result.anon0))}, nil
}

// Encode fills the parity shards from the data shards. It takes a buffer for every shard.
func (c *Code) Encode(shards [][]byte) error {
	return planAndRun(shards, func(spans C.shards_SpanSlice, plan *C.shards_PlanOrProblem) status {
		return C.shards_try_Plan_encode(nil, &c.layout, spans, plan)
	})
}
