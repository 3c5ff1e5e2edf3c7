// Package shards computes Reed-Solomon parity across buffers that the caller owns.
//
// A stripe is a set of equal shards, numbered from 0 with the data shards first. The package works
// in the caller's buffers, and keeps nothing between calls. Any number of goroutines may call at
// once, as long as none writes a buffer that another is using.
//
// A call that returns an error other than ErrInternal has changed no buffer.
//
// Some harm can't be seen from a call's arguments, so the caller has to prevent it, as README.md explains:
//
//   - After a crash, finish or undo the interrupted writes before you verify, rebuild or repair.
//   - Check each disk's identity, since a shard is known only by its place in the list.
//   - Check the old bytes before an update, since they must be those that the parity was computed from.
//   - Read a disk that may fail into your own memory. A read error in a mapping of it ends the process.
package shards

// All use of C stays in this file. Several of the header's types are also macros, and cgo calls
// those inconsistent if two files see them.

// #cgo LDFLAGS: ${SRCDIR}/lib/libshards.a
// #include <stdlib.h>
// #include "lib/shards.h"
//
// // The library keeps pointers to a heap, so it has to be in C's memory.
// static shards_Heap *new_heap(void) { return calloc(1, sizeof(shards_Heap)); }
// static void delete_heap(shards_Heap *heap) { shards_free_heap(heap), free(heap); }
import "C"

import (
	"embed"
	"fmt"
	"runtime"
	"unsafe"
)

// Go's tools know of a file in a subfolder only if it's embedded. This makes the build cache notice
// a new library, and `go mod vendor` copy all of it. The linker leaves the unused copy out.
//
//go:embed lib
var _ embed.FS

// A Code says how many data and parity shards a stripe has. Make one with New.
type Code struct{ layout C.shards_Layout }

// New returns the code for stripes of up to 256 shards, of which at least one is data.
func New(dataShards, parityShards int) (*Code, error) {
	heap := newHeap()
	defer heap.free()
	var result C.shards_LayoutOrProblem
	layout, err := answer[C.shards_Layout](heap, &result, heap.call(func() status {
		return C.shards_try_Layout_new(heap.c, C.int64_t(dataShards), C.int64_t(parityShards), &result)
	}))
	if err != nil {
		return nil, err
	}
	return &Code{*layout}, nil
}

// Encode fills the parity shards from the data shards. It takes a buffer for every shard.
func (c *Code) Encode(shards [][]byte) error {
	return planAndRun(shards, func(heap heap, spans C.shards_SpanSlice, plan *C.shards_PlanOrProblem) status {
		return C.shards_try_Plan_encode(heap.c, &c.layout, spans, plan)
	})
}

// Choose returns the survivors that Rebuild will read, cheapest first, so that the caller can fetch
// just those. It takes a cost for every shard, and ignores those of the missing ones.
func (c *Code) Choose(missing []int, costs []uint64) ([]int, error) {
	heap := newHeap()
	defer heap.free()
	var result C.shards_U8ListOrProblem
	list, err := answer[C.shards_U8List](heap, &result, heap.call(func() status {
		return C.shards_try_choose(heap.c, &c.layout, intSlice(missing), u64Slice(costs), &result)
	}))
	if err != nil {
		return nil, err
	}
	chosen := make([]int, list.size)
	for i, number := range unsafe.Slice(list.data, list.size) {
		chosen[i] = int(number)
	}
	return chosen, nil
}

// Rebuild fills the missing shards' buffers from the survivors that Choose names. Those and the
// missing shards need buffers of one size. The others aren't read, and may be nil.
//
// Rebuild makes the choice again, so pass the costs that Choose was given. Leave a survivor that
// wasn't fetched nil: if it's chosen after all, the call is then refused, whereas a buffer of the
// right size would be trusted, and give wrong bytes.
func (c *Code) Rebuild(shards [][]byte, missing []int, costs []uint64) error {
	return planAndRun(shards, func(heap heap, spans C.shards_SpanSlice, plan *C.shards_PlanOrProblem) status {
		return C.shards_try_Plan_rebuild(heap.c, &c.layout, spans, intSlice(missing), u64Slice(costs), plan)
	})
}

// Update brings parity up to date after a write to part of one data shard, without reading the
// other data shards. It takes that part's bytes before and after the write, and the same part of
// every parity shard, and changes only the parity. In an error, the buffers are numbered in that order.
//
// The old bytes must be those that the parity was computed from, or the parity goes wrong with no
// error. So a second update of the same bytes takes the first one's new bytes as its old ones.
func (c *Code) Update(shard int, before, after []byte, parity [][]byte) error {
	parts := append([][]byte{before, after}, parity...)
	return planAndRun(parts, func(heap heap, spans C.shards_SpanSlice, plan *C.shards_PlanOrProblem) status {
		return C.shards_try_Plan_update(heap.c, &c.layout, C.int64_t(shard), spans, plan)
	})
}

// A Write changes part of one data shard.
type Write struct {
	// Offset counts from the start of the parity buffers that are passed with the write.
	Shard, Offset int
	// Before is the old bytes, which must be those that the parity was computed from. After is the new.
	Before, After []byte
}

// UpdateQueue brings parity up to date for a queue of writes, oldest first. It takes the same part of
// every parity shard, or all of it, and changes only the parity at the offsets that the writes cover.
// If any write is refused, none is applied.
//
// Writes may cover the same bytes of a shard, though they can't share memory. The parity is then
// that of the newest write's bytes, and only the oldest write's Before is read there.
//
// In an error, writes are numbered from 0. Buffers are numbered as each write's Before and After in
// turn, and then the parity.
func (c *Code) UpdateQueue(writes []Write, parity [][]byte) error {
	heap := newHeap()
	defer heap.free()
	var result C.shards_StretchUpdateListListOrProblem
	lists, err := answer[C.shards_StretchUpdateListList](heap, &result, heap.call(func() status {
		return C.shards_try_plan_queue(heap.c, &c.layout, writeSlice(writes), spansOf(parity), &result)
	}))
	if err != nil {
		return err
	}

	parts := make([][]byte, 2+len(parity))
	for _, list := range unsafe.Slice(lists.data, lists.size) {
		steps := unsafe.Slice(list.data, list.size)
		for i := range steps {
			start, end, update := int(steps[i].start), int(steps[i].end), &steps[i].value
			oldest, newest := writes[update.deciders.oldest], writes[update.deciders.newest]
			parts[0] = oldest.Before[start-oldest.Offset : end-oldest.Offset]
			parts[1] = newest.After[start-newest.Offset : end-newest.Offset]
			for t, buffer := range parity {
				parts[2+t] = buffer[start:end]
			}
			if err := run(heap, &update.plan, parts, 0, update.plan.size); err != nil {
				return err
			}
		}
	}
	return nil
}

// Verify checks the shards that aren't missing against each other, and returns nil if they agree.
// It writes nothing, and the missing shards' buffers may be nil.
//
// Each missing shard uses up one parity shard, and the rest are spare. With two or more spare, one
// corrupt shard gives a *CorruptError. With one spare, it gives only ErrInconsistent.
func (c *Code) Verify(shards [][]byte, missing []int) error {
	var pinner runtime.Pinner
	defer pinner.Unpin()
	contents, addresses := lend(&pinner, shards)

	heap := newHeap()
	defer heap.free()
	var result C.shards_VerdictOrProblem
	verdict, err := answer[C.shards_Verdict](heap, &result, heap.call(func() status {
		return C.shards_try_verify(heap.c, &c.layout, contents, addresses, intSlice(missing), &result)
	}))
	if err != nil {
		return err
	}
	switch verdict.kind {
	case C.shards_Verdict_consistent:
		return nil
	case C.shards_Verdict_corrupt: // This case holds the culprit's number, as one byte.
		return &CorruptError{Shard: int(*held[C.uint8_t](&verdict.anon0))}
	default:
		return ErrInconsistent
	}
}

// A Run is Count sectors of one shard, starting with the one numbered First.
type Run struct{ Shard, First, Count int }

// A RebuiltRun is a run of sectors that Repair wrote, and that the caller should write back.
type RebuiltRun struct {
	Run
	// Corrupt says that the sectors were read, and found to be wrong. Otherwise they were lost. If a
	// corrupt sector is in doubt, so are the lost ones in its row.
	Corrupt bool
	// Spares is the number of parity shards less the lost sectors, in each of the run's rows. With
	// none, nothing was checked. README.md says how far to trust the others.
	Spares int
}

// Repair mends a stripe in place, sector by sector, and returns what it rebuilt, ordered by shard and
// then by sector. It takes a buffer for every shard, all of one size. The last sector may be short.
//
// A sector is lost, and isn't read, if its shard is missing or an unreadable run covers it. Each row
// of sectors is judged by itself. Its lost sectors are rebuilt, and so is one corrupt sector if the
// row has two or more spares. If any row can't be mended, Repair writes nothing, and returns an
// *UnmendableError.
func (c *Code) Repair(shards [][]byte, sectorSize int, missing []int, unreadable []Run) ([]RebuiltRun, error) {
	var pinner runtime.Pinner
	defer pinner.Unpin()
	contents, addresses := lend(&pinner, shards)

	heap := newHeap()
	defer heap.free()
	var result C.shards_OutcomeOrProblem
	outcome, err := answer[C.shards_Outcome](heap, &result, heap.call(func() status {
		return C.shards_try_plan_repair(heap.c, &c.layout, contents, addresses, C.int64_t(sectorSize),
			intSlice(missing), runSlice(unreadable), &result)
	}))
	if err != nil {
		return nil, err
	}
	if outcome.kind == C.shards_Outcome_refuse {
		return nil, unmendable(held[C.shards_StretchReasonList](&outcome.anon0))
	}

	mending := held[C.shards_Mending](&outcome.anon0)
	steps := unsafe.Slice(mending.steps.data, mending.steps.size)
	for i := range steps {
		if err := run(heap, &steps[i].value, shards, steps[i].start, steps[i].end); err != nil {
			return nil, err
		}
	}
	return reportOf(mending), nil
}

func reportOf(mending *C.shards_Mending) (report []RebuiltRun) {
	for shard, list := range unsafe.Slice(mending.report.data, mending.report.size) {
		for _, sectors := range unsafe.Slice(list.data, list.size) {
			report = append(report, RebuiltRun{
				Run:     Run{Shard: shard, First: int(sectors.start), Count: int(sectors.end - sectors.start)},
				Corrupt: sectors.value.cause == C.shards_Cause_corrupt,
				Spares:  int(sectors.value.spares),
			})
		}
	}
	return report
}

func unmendable(list *C.shards_StretchReasonList) error {
	entries := make([]BadRows, list.size)
	for i, rows := range unsafe.Slice(list.data, list.size) {
		entries[i] = BadRows{First: int(rows.start), Count: int(rows.end - rows.start), Reason: ErrInconsistent}
		if rows.value == C.shards_Reason_too_many_losses {
			entries[i].Reason = ErrTooManyLosses
		}
	}
	return &UnmendableError{Rows: entries}
}

// planAndRun has the library plan a job from where the buffers lie, and runs it unless it's refused.
func planAndRun(buffers [][]byte, makePlan func(heap, C.shards_SpanSlice, *C.shards_PlanOrProblem) status) error {
	heap := newHeap()
	defer heap.free()
	var result C.shards_PlanOrProblem
	plan, err := answer[C.shards_Plan](heap, &result, heap.call(func() status { return makePlan(heap, spansOf(buffers), &result) }))
	if err != nil {
		return err
	}
	return run(heap, plan, buffers, 0, plan.size)
}

// run lends the library the bytes from:to of the plan's targets, a tile at a time and four at a time.
// This is the only way by which a buffer is written.
func run(heap heap, plan *C.shards_Plan, buffers [][]byte, from, to C.int64_t) error {
	var pinner runtime.Pinner
	defer pinner.Unpin()
	sources := make([]C.shards_Bytes, plan.sources.size)
	for i, position := range unsafe.Slice(plan.sources.data, plan.sources.size) {
		sources[i] = pinned(&pinner, buffers[position])
	}
	targets := unsafe.Slice(plan.targets.data, plan.targets.size)

	for start := from; start < to; start += plan.tile_size {
		end := min(start+plan.tile_size, to)
		for first := 0; first < len(targets); first += C.shards_outputs_per_pass {
			var out [C.shards_outputs_per_pass]C.shards_MutableBytes
			for i, position := range targets[first:min(first+len(out), len(targets))] {
				tile := buffers[position][start:end]
				out[i] = C.shards_MutableBytes{data: dataOf(tile), size: C.size_t(len(tile))}
			}
			err := heap.call(func() status {
				return C.shards_try_Plan_run(heap.c, plan, bytesSlice(sources), C.int64_t(first), start,
					out[0], out[1], out[2], out[3])
			})
			if err != nil {
				return err
			}
		}
	}
	return nil
}

// answer returns the value that a call has put in its result, which lasts as long as the heap. If the
// call stopped or was refused, it returns that error instead.
//
// Result must be the header's type for a Value or a Problem, as shards_PlanOrProblem is for shards_Plan.
// The caller owns the heap and makes the call, since each frame around a call into C slows a small job.
func answer[Value, Result any](heap heap, result *Result, stopped error) (*Value, error) {
	if stopped != nil {
		return nil, stopped
	}

	// Every such type has the same two kinds, and its union in the same place, so the smallest can stand
	// for them all.
	either := (*C.shards_LayoutOrProblem)(unsafe.Pointer(result))
	if either.kind == C.shards_LayoutOrProblem_failed {
		return nil, refusal(heap, held[C.shards_Problem](&either.anon0))
	}
	return held[Value](&either.anon0), nil
}

// held returns what a variant's case holds. In C, a variant is a kind and a nameless union, which cgo
// shows as an array of bytes called anon0. The kind says which type those bytes have.
func held[T, Union any](union *Union) *T { return (*T)(unsafe.Pointer(union)) }

func refusal(heap heap, problem *C.shards_Problem) error {
	var text C.shards_Text
	if err := heap.call(func() status { return C.shards_try_describe(heap.c, problem, &text) }); err != nil {
		return err
	}

	kind := ErrInvalidArgument
	switch problem.kind {
	case C.shards_Problem_overlap:
		kind = ErrOverlap
	case C.shards_Problem_too_few_survivors:
		kind = ErrTooManyLosses
	case C.shards_Problem_no_spare_parity:
		kind = ErrNoSpareParity
	}
	return &refusalError{kind, C.GoStringN(text.data, C.int(text.size))}
}

type status = C.shards_TryStatus

// A heap holds all that the library allocates for one of this package's calls, results included.
// Freeing it frees them all, even if the library stopped halfway.
type heap struct{ c *C.shards_Heap }

// If there's no memory for the heap itself, its first call says so.
func newHeap() heap { return heap{C.new_heap()} }

func (h heap) free() {
	if h.c != nil {
		C.delete_heap(h.c)
	}
}

// call makes one call to the library, which must be given this heap. It returns ErrInternal if the
// call stopped.
func (h heap) call(try func() status) error {
	if h.c == nil {
		return fmt.Errorf("%w: out of memory", ErrInternal)
	}

	// The reason for a stop is kept for each thread.
	runtime.LockOSThread()
	defer runtime.UnlockOSThread()

	if try() != C.shards_RETURNED {
		return fmt.Errorf("%w: %s", ErrInternal, C.GoString(C.shards_stopped()))
	}
	return nil
}

// An address can't go stale, since a buffer that may be passed to C is never on a goroutine's
// stack, and Go moves nothing else.
func addressOf(buffer []byte) uint64 { return uint64(uintptr(unsafe.Pointer(dataOf(buffer)))) }

func spanOf(buffer []byte) C.shards_Span {
	return C.shards_Span{address: C.uint64_t(addressOf(buffer)), size: C.int64_t(len(buffer))}
}

func spansOf(buffers [][]byte) C.shards_SpanSlice {
	spans := make([]C.shards_Span, len(buffers))
	for i, buffer := range buffers {
		spans[i] = spanOf(buffer)
	}
	return C.shards_SpanSlice{data: unsafe.SliceData(spans), size: C.size_t(len(spans))}
}

// lend returns the buffers for the library to read, and their addresses.
func lend(pinner *runtime.Pinner, buffers [][]byte) (C.shards_BytesSlice, C.shards_U64Slice) {
	contents := make([]C.shards_Bytes, len(buffers))
	addresses := make([]uint64, len(buffers))
	for i, buffer := range buffers {
		contents[i], addresses[i] = pinned(pinner, buffer), addressOf(buffer)
	}
	return bytesSlice(contents), u64Slice(addresses)
}

// pinned lends a buffer in a form that can be put in a list for C.
func pinned(pinner *runtime.Pinner, buffer []byte) C.shards_Bytes {
	if len(buffer) == 0 {
		return C.shards_Bytes{}
	}
	pinner.Pin(&buffer[0])
	return C.shards_Bytes{data: dataOf(buffer), size: C.size_t(len(buffer))}
}

func dataOf(buffer []byte) *C.uint8_t { return (*C.uint8_t)(unsafe.SliceData(buffer)) }

func bytesSlice(buffers []C.shards_Bytes) C.shards_BytesSlice {
	return C.shards_BytesSlice{data: unsafe.SliceData(buffers), size: C.size_t(len(buffers))}
}

func intSlice(shards []int) C.shards_IntSlice {
	numbers := make([]C.int64_t, len(shards))
	for i, number := range shards {
		numbers[i] = C.int64_t(number)
	}
	return C.shards_IntSlice{data: unsafe.SliceData(numbers), size: C.size_t(len(numbers))}
}

func runSlice(runs []Run) C.shards_RunSlice {
	list := make([]C.shards_Run, len(runs))
	for i, run := range runs {
		list[i] = C.shards_Run{shard: C.int64_t(run.Shard), first: C.int64_t(run.First), count: C.int64_t(run.Count)}
	}
	return C.shards_RunSlice{data: unsafe.SliceData(list), size: C.size_t(len(list))}
}

func writeSlice(writes []Write) C.shards_WriteSlice {
	list := make([]C.shards_Write, len(writes))
	for i, write := range writes {
		list[i] = C.shards_Write{
			shard: C.int64_t(write.Shard), offset: C.int64_t(write.Offset),
			before: spanOf(write.Before), after: spanOf(write.After),
		}
	}
	return C.shards_WriteSlice{data: unsafe.SliceData(list), size: C.size_t(len(list))}
}

func u64Slice(values []uint64) C.shards_U64Slice {
	return C.shards_U64Slice{data: (*C.uint64_t)(unsafe.SliceData(values)), size: C.size_t(len(values))}
}
