package shards

import (
	"errors"
	"math/rand/v2"
	"slices"
	"testing"
)

// A fixture is an encoded stripe for a test to update, damage and repair. All its methods are in this file.
type fixture struct {
	code         *Code
	data, parity int      // How many shards of each kind there are.
	stripe       [][]byte // The buffers that calls are given.
	original     [][]byte // A copy of the stripe as it was encoded. No test changes it.

	// Repair's other arguments.
	sectorSize int
	missing    []int
	unreadable []Run
}

// encoded fills in the parity of a stripe whose first shards are its data.
func encoded(t testing.TB, stripe [][]byte, data, sectorSize int) *fixture {
	parity := len(stripe) - data
	code := newCode(t, data, parity)
	must(t, code.Encode(stripe))
	return &fixture{code: code, data: data, parity: parity, stripe: stripe, original: clone(stripe), sectorSize: sectorSize}
}

func largeStripe(t testing.TB) *fixture { return encoded(t, randomStripe(10, 4, 1<<20), 10, 4096) }

func smallStripe(t testing.TB) *fixture {
	return encoded(t, append(shardsOf("abcdefghij", "klmnopqrst", "uvwxyz0123"), blank(2, 10)...), 3, 4)
}

// sectors returns a run's part of a stripe.
func (f *fixture) sectors(stripe [][]byte, run Run) []byte {
	shard := stripe[run.Shard]
	return shard[run.First*f.sectorSize : min((run.First+run.Count)*f.sectorSize, len(shard))]
}

// lose marks shards as missing and runs as unreadable, and makes each of their bytes wrong.
func (f *fixture) lose(missing []int, unreadable ...Run) {
	f.missing, f.unreadable = missing, unreadable
	junk := func(buffer, original []byte) {
		copy(buffer, original)
		spoil(buffer)
	}
	for _, shard := range missing {
		junk(f.stripe[shard], f.original[shard])
	}
	for _, run := range unreadable {
		junk(f.sectors(f.stripe, run), f.sectors(f.original, run))
	}
}

func (f *fixture) swap(a, b int) { f.stripe[a], f.stripe[b] = f.stripe[b], f.stripe[a] }

// crash writes the start of a data shard, but the write reaches only the first few parity shards. It
// returns the stripe as the whole write would have left it.
func (f *fixture) crash(t *testing.T, shard int, after []byte, reached int) (finished [][]byte) {
	finished = clone(f.stripe)
	must(t, f.code.Update(shard, finished[shard][:len(after)], after, partOf(finished[f.data:], 0, len(after))))
	copy(finished[shard], after)
	copy(f.stripe[:f.data+reached], clone(finished))
	return finished
}

// damageAtRandom loses and corrupts sectors at random, and often more of them than can be mended.
func (f *fixture) damageAtRandom(rng *rand.Rand) {
	total, size := len(f.stripe), len(f.stripe[0])
	rows := (size + f.sectorSize - 1) / f.sectorSize
	randomRun := func() Run {
		first := rng.IntN(rows)
		return Run{rng.IntN(total), first, 1 + rng.IntN(min(rows-first, 1<<rng.IntN(6)))}
	}

	missing, unreadable := make([]int, rng.IntN(f.parity/2+2)), make([]Run, rng.IntN(6))
	for i := range missing {
		missing[i] = rng.IntN(total)
	}
	for i := range unreadable {
		unreadable[i] = randomRun()
	}
	f.lose(missing, unreadable...)
	for range rng.IntN(5) {
		rotten := f.sectors(f.stripe, randomRun())
		for range 1 << rng.IntN(5) {
			rotten[rng.IntN(len(rotten))] ^= byte(rng.Uint32())
		}
	}
}

// heal puts the stripe back as it was encoded.
func (f *fixture) heal() {
	f.missing, f.unreadable = nil, nil
	for shard := range f.stripe {
		copy(f.stripe[shard], f.original[shard])
	}
}

func (f *fixture) repair() ([]RebuiltRun, error) {
	return f.code.Repair(f.stripe, f.sectorSize, f.missing, f.unreadable)
}

// wantMended checks that a repair gives this report, and the original stripe.
func (f *fixture) wantMended(t testing.TB, want ...RebuiltRun) {
	t.Helper()
	f.wantRepairedTo(t, f.original, want...)
}

// wantRepairedTo checks that a repair gives this report, and leaves the stripe with these bytes.
func (f *fixture) wantRepairedTo(t testing.TB, stripe [][]byte, want ...RebuiltRun) {
	t.Helper()
	if report, err := f.repair(); err != nil || !slices.Equal(report, want) {
		t.Fatalf("got %v and %v, want %v", report, err, want)
	}
	wantEqual(t, f.stripe, stripe)
}

// wantBlamed checks that a repair rewrites just this shard, as corrupt, and that all then agree.
func (f *fixture) wantBlamed(t *testing.T, shard, rows int) {
	t.Helper()
	before := clone(f.stripe)
	if report, err := f.repair(); err != nil || !slices.Equal(report, []RebuiltRun{corrupt(shard, 0, rows, 2)}) {
		t.Fatalf("got %v and %v, want shard %d rewritten", report, err, shard)
	}
	before[shard] = f.stripe[shard]
	wantEqual(t, f.stripe, before)
	must(t, f.code.Verify(f.stripe, nil))
}

// wantUnmendable checks the error's rows and kinds, and that no byte changed.
func (f *fixture) wantUnmendable(t testing.TB, want ...BadRows) error {
	t.Helper()
	before := clone(f.stripe)
	report, err := f.repair()
	var refused *UnmendableError
	if report != nil || !errors.As(err, &refused) || !slices.Equal(refused.Rows, want) {
		t.Fatalf("got %v and %v, want %v", report, err, want)
	}
	for _, kind := range []error{ErrTooManyLosses, ErrInconsistent, ErrInvalidArgument, ErrNoSpareParity} {
		if errors.Is(err, kind) != slices.ContainsFunc(want, func(rows BadRows) bool { return rows.Reason == kind }) {
			t.Fatalf("%q is wrong about whether it counts as %q", err, kind)
		}
	}
	wantEqual(t, f.stripe, before)
	return err
}

// wantRefused checks that a repair gives this kind of error and message, and changes no buffer.
func (f *fixture) wantRefused(t *testing.T, kind error, message string) {
	t.Helper()
	wantRefused(t, f.stripe, kind, message, func() error { _, err := f.repair(); return err })
}
