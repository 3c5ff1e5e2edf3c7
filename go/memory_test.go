package shards

import (
	"bytes"
	"errors"
	"slices"
	"testing"

	"shards/internal/allocator"
)

func init() { allocator.Install() }

type trial struct {
	name string
	want error
	call func() error
}

// everyOutcome returns a call for each way that a function can end. They share one stripe, which
// none of them changes.
func everyOutcome(t *testing.T) []trial {
	code := newCode(t, 4, 6)
	stripe, costs := modelStripe(4, 6, 100), make([]uint64, 10)
	oneBad, twoBad, overlapping := clone(stripe), clone(stripe), clone(stripe)
	spoil(oneBad[3], twoBad[3], twoBad[4])
	overlapping[9] = overlapping[0]
	same := clone(stripe)[0]
	choose := func(missing []int) error {
		_, err := code.Choose(missing, costs)
		return err
	}
	repair := func(stripe [][]byte, unreadable ...Run) error {
		_, err := code.Repair(clone(stripe), 16, []int{0}, unreadable)
		return err
	}

	return []trial{
		{"New refused", ErrInvalidArgument, func() error { _, err := New(0, 0); return err }},
		{"Encode", nil, func() error { return code.Encode(stripe) }},
		{"Encode refused", ErrOverlap, func() error { return code.Encode(overlapping) }},
		{"Choose", nil, func() error { return choose(firstShards(2)) }},
		{"Choose refused", ErrTooManyLosses, func() error { return choose(firstShards(7)) }},
		{"Rebuild", nil, func() error { return code.Rebuild(stripe, firstShards(6), costs) }},
		{"Rebuild nothing", nil, func() error { return code.Rebuild(stripe, nil, costs) }},
		{"Rebuild refused", ErrTooManyLosses, func() error { return code.Rebuild(stripe, firstShards(7), costs) }},
		{"Update", nil, func() error { return code.Update(0, stripe[0], same, stripe[4:]) }},
		{"Update refused", ErrInvalidArgument, func() error { return code.Update(0, stripe[0], nil, stripe[4:]) }},
		{"UpdateQueue", nil, func() error { return code.UpdateQueue(twoWrites(), clone(stripe[4:])) }},
		{"UpdateQueue refused", ErrInvalidArgument, func() error { return code.UpdateQueue([]Write{{Shard: 4}}, stripe[4:]) }},
		{"Verify", nil, func() error { return code.Verify(stripe, nil) }},
		{"Verify one bad", ErrInconsistent, func() error { return code.Verify(oneBad, nil) }},
		{"Verify two bad", ErrInconsistent, func() error { return code.Verify(twoBad, nil) }},
		{"Verify refused", ErrNoSpareParity, func() error { return code.Verify(stripe, firstShards(6)) }},
		{"Repair", nil, func() error { return repair(oneBad, Run{5, 1, 2}) }},
		{"Repair unmendable", ErrInconsistent, func() error { return repair(twoBad) }},
		{"Repair refused", ErrInvalidArgument, func() error { return repair(stripe, Run{}) }},
	}
}

func TestNoCallKeepsMemory(t *testing.T) {
	for _, trial := range everyOutcome(t) {
		kept := allocator.BlocksKept(func() {
			if err := trial.call(); !errors.Is(err, trial.want) {
				t.Errorf("%s: got %v, want %v", trial.name, err, trial.want)
			}
		})
		if kept != 0 {
			t.Errorf("%s kept %d blocks", trial.name, kept)
		}
	}
}

// Memory runs out at each of a call's requests in turn, until there's enough for it to finish.
// However far the call got, it keeps none.
func TestRunningOutOfMemoryEndsOnlyTheCall(t *testing.T) {
	for _, trial := range everyOutcome(t) {
		attempt := func(requests int) (err error) {
			kept := allocator.BlocksKept(func() { err = allocator.WithLimit(requests, trial.call) })
			if kept != 0 {
				t.Errorf("%s, with %d requests granted: kept %d blocks", trial.name, requests, kept)
			}
			return err
		}

		requests := 0
		err := attempt(requests)
		for errors.Is(err, ErrInternal) && requests < 1000 {
			requests++
			err = attempt(requests)
		}
		if !errors.Is(err, trial.want) {
			t.Errorf("%s, with %d requests granted: got %v, want %v", trial.name, requests, err, trial.want)
		}
		if requests == 0 {
			t.Errorf("%s asked for no memory, so is the allocator installed?", trial.name)
		}
	}
}

// wantAllOrNothing has memory run out at each of a call's requests in turn, and checks that no byte
// changes until there's enough for it to succeed.
func wantAllOrNothing(t *testing.T, stripe [][]byte, call func() error) {
	t.Helper()
	before := clone(stripe)
	err := allocator.WithLimit(0, call)
	for requests := 1; errors.Is(err, ErrInternal) && requests < 1000; requests++ {
		wantEqual(t, stripe, before)
		err = allocator.WithLimit(requests, call)
	}
	must(t, err)
	if slices.EqualFunc(stripe, before, bytes.Equal) {
		t.Fatal("the call has nothing to change, so this tests nothing")
	}
}

// Each call has two passes over more than one tile, so there's somewhere for it to stop halfway.
func TestRunningOutOfMemoryChangesNoByte(t *testing.T) {
	const size = 300_000
	code, costs := newCode(t, 4, 6), make([]uint64, 10)
	for name, write := range map[string]func(stripe [][]byte) error{
		"Encode":  code.Encode,
		"Rebuild": func(stripe [][]byte) error { return code.Rebuild(stripe, firstShards(6), costs) },
		"Update":  func(stripe [][]byte) error { return code.Update(0, stripe[0], stripe[1], stripe[4:]) },
		"UpdateQueue": func(stripe [][]byte) error {
			return code.UpdateQueue(append(twoWrites(), Write{0, 0, stripe[0], stripe[1]}), stripe[4:])
		},
	} {
		t.Run(name, func(t *testing.T) {
			stripe := randomStripe(4, 6, size)
			wantAllOrNothing(t, stripe, func() error { return write(stripe) })
		})
	}
}

// The repair has several steps, and so could stop between them.
func TestARepairThatRunsOutOfMemoryChangesNoByte(t *testing.T) {
	f := smallStripe(t)
	f.lose(nil, Run{0, 0, 1}, Run{4, 0, 2})
	f.stripe[1][9] = 'T'
	wantAllOrNothing(t, f.stripe, func() error { _, err := f.repair(); return err })
	wantEqual(t, f.stripe, f.original)
}

// Memory runs out partway through making the plan.
func TestAWideEncodeThatRunsOutOfMemoryKeepsNone(t *testing.T) {
	code, stripe := newCode(t, 200, 56), blank(256, 1)
	var err error
	kept := allocator.BlocksKept(func() {
		err = allocator.WithLimit(2, func() error { return code.Encode(stripe) })
	})
	if !errors.Is(err, ErrInternal) || kept != 0 {
		t.Fatalf("got %v, and kept %d blocks", err, kept)
	}
}
