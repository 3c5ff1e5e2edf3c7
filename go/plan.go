package shards

// #include "lib/shards.h"
import "C"

import (
	"runtime"
	"unsafe"
)

// planAndRun has the library plan a job from where the buffers lie, and runs it unless it's refused.
// This is the only way by which a buffer is written.
func planAndRun(buffers [][]byte, makePlan func(C.shards_SpanSlice, *C.shards_PlanOrProblem) status) error {
	var result C.shards_PlanOrProblem
	if err := call(func() status { return makePlan(spansOf(buffers), &result) }); err != nil {
		return err
	}
	if result.kind == C.shards_PlanOrProblem_failed {
		return refusal(unsafe.Pointer(&result.anon0))
	}
	plan := (*C.shards_Plan)(unsafe.Pointer(&result.anon0))
	defer C.shards_drop_Plan(plan)
	return run(plan, buffers)
}

// run lends the library the plan's targets, a tile at a time and four at a time.
func run(plan *C.shards_Plan, buffers [][]byte) error {
	var pinner runtime.Pinner
	defer pinner.Unpin()
	sources := make([]C.shards_Bytes, plan.sources.size)
	for i, position := range unsafe.Slice(plan.sources.data, plan.sources.size) {
		sources[i] = pinned(&pinner, buffers[position])
	}
	sourceSlice := C.shards_BytesSlice{data: unsafe.SliceData(sources), size: C.size_t(len(sources))}
	targets := unsafe.Slice(plan.targets.data, plan.targets.size)

	for start := C.int64_t(0); start < plan.size; start += plan.tile_size {
		end := min(start+plan.tile_size, plan.size)
		for first := 0; first < len(targets); first += C.shards_outputs_per_pass {
			var out [C.shards_outputs_per_pass]C.shards_MutableBytes
			for i, position := range targets[first:min(first+len(out), len(targets))] {
				tile := buffers[position][start:end]
				out[i] = C.shards_MutableBytes{data: dataOf(tile), size: C.size_t(len(tile))}
			}
			err := call(func() status {
				return C.shards_try_Plan_run(nil, plan, sourceSlice, C.int64_t(first), start,
					out[0], out[1], out[2], out[3])
			})
			if err != nil {
				return err
			}
		}
	}
	return nil
}

// spansOf gives the buffers' addresses. They can't go stale, since a buffer that may be passed to C
// is never on a goroutine's stack, and Go moves nothing else.
func spansOf(buffers [][]byte) C.shards_SpanSlice {
	spans := make([]C.shards_Span, len(buffers))
	for i, buffer := range buffers {
		address := uintptr(unsafe.Pointer(dataOf(buffer)))
		spans[i] = C.shards_Span{address: C.uint64_t(address), size: C.int64_t(len(buffer))}
	}
	return C.shards_SpanSlice{data: unsafe.SliceData(spans), size: C.size_t(len(spans))}
}

// pinned lends a buffer in a form that can be put in a list for C.
func pinned(pinner *runtime.Pinner, buffer []byte) C.shards_Bytes {
	if len(buffer) == 0 {
		return C.shards_Bytes{}
	}
	pinner.Pin(&buffer[0])
	return C.shards_Bytes{data: dataOf(buffer), size: C.size_t(len(buffer))}
}

func dataOf(buffer []byte) *C.uint8_t { return (*C.uint8_t)(unsafe.SliceData(buffer)) }
