package shards

// These tests show the limits that README.md warns of. In each, the library can't tell from its
// arguments that anything is amiss, so it's the daemon's rule that prevents the harm.

import (
	"bytes"
	"errors"
	"testing"
)

func TestAnInterruptedWriteFoolsARepair(t *testing.T) {
	f := encoded(t, append(shardsOf("abcd", "efgh", "ijkl", "mnop", "qrst"), blank(3, 4)...), 5, 4)
	finished := f.crash(t, 4, []byte("QRST"), 1)
	f.wantUnmendable(t, BadRows{0, 1, ErrInconsistent})

	f.lose([]int{0})
	wantRefused(t, f.stripe, ErrInconsistent, "shard 1 is corrupt", func() error { return f.code.Verify(f.stripe, f.missing) })
	spoiled := append(shardsOf("ABCD", "EFGH"), clone(f.stripe[2:])...)
	f.wantRepairedTo(t, spoiled, lost(0, 0, 1, 2), corrupt(1, 0, 1, 2))
	must(t, f.code.Verify(f.stripe, nil))

	// The daemon finishes the write first.
	f.stripe = clone(finished)
	f.lose([]int{0})
	f.wantRepairedTo(t, finished, lost(0, 0, 1, 2))
	wantEqual(t, f.stripe[:2], shardsOf("abcd", "efgh"))
}

func TestHowOftenAnInterruptedWriteFoolsARepair(t *testing.T) {
	tried, fooled := 0, 0
	for written := range 10 {
		others := without(firstShards(10), written)
		for i, first := range others {
			for _, second := range others[:i] {
				for reached := 1; reached < 4; reached++ {
					f := encoded(t, randomStripe(10, 4, 4096), 10, 4096)
					finished := f.crash(t, written, make([]byte, 4096), reached)
					f.lose([]int{first, second})
					tried++
					if _, err := f.repair(); err == nil && !bytes.Equal(f.stripe[first], finished[first]) {
						fooled++
					}
				}
			}
		}
	}
	if tried != 1080 || fooled != 49 {
		t.Fatalf("%d of %d were fooled, which isn't what README.md says", fooled, tried)
	}
}

func TestARepairUndoesAWriteThatReachedNoParity(t *testing.T) {
	f := largeStripe(t)
	f.crash(t, 3, []byte("new"), 0)
	f.wantMended(t, corrupt(3, 0, 1, 4))
}

func TestAnInterruptedWriteSpoilsARebuild(t *testing.T) {
	f := smallStripe(t)
	f.crash(t, 0, []byte("AB"), 0)
	must(t, f.code.Rebuild(f.stripe, []int{1}, make([]uint64, 5)))
	wantEqual(t, f.stripe[1:2], shardsOf("KLmnopqrst"))
}

// So a daemon can't finish a write just by updating again.
func TestUpdatingTwiceTakesAWriteOutOfTheParity(t *testing.T) {
	f := smallStripe(t)
	for range 2 {
		must(t, updateEach(f.code, []Write{write(0, 0, "ab", "AB")}, f.stripe[3:]))
	}
	wantEqual(t, f.stripe, f.original)
}

func TestSwappedDisksGetAHealthyShardRewritten(t *testing.T) {
	f := smallStripe(t)
	f.swap(0, 1)
	wantRefused(t, f.stripe, ErrInconsistent, "shard 4 is corrupt", func() error { return f.code.Verify(f.stripe, nil) })
	f.wantBlamed(t, 4, 3)

	f = encoded(t, append(clone(f.original[:3]), blank(3, 10)...), 3, 4)
	f.swap(0, 1)
	f.wantUnmendable(t, BadRows{0, 3, ErrInconsistent})
}

func TestEverySwapFoolsAStripeOfFiveAndTwo(t *testing.T) {
	for a := range 7 {
		for b := range a {
			f := encoded(t, randomStripe(5, 2, 4*4096), 5, 4096)
			f.swap(a, b)
			var blamed *CorruptError
			if err := f.code.Verify(f.stripe, nil); !errors.As(err, &blamed) || blamed.Shard == a || blamed.Shard == b {
				t.Fatalf("swapping %d and %d: got %v", a, b, err)
			}
			f.wantBlamed(t, blamed.Shard, 4)
		}
	}
}

func TestASwapCanPassWithOneSpare(t *testing.T) {
	f := encoded(t, randomStripe(3, 1, 4096), 3, 4096)
	f.swap(0, 1)
	swapped := clone(f.stripe)
	must(t, f.code.Verify(f.stripe, nil))
	f.wantRepairedTo(t, swapped)
}

func TestASwapSpoilsARebuild(t *testing.T) {
	f := smallStripe(t)
	f.swap(0, 4)
	must(t, f.code.Rebuild(f.stripe, []int{1}, make([]uint64, 5)))
	if bytes.Equal(f.stripe[1], f.original[1]) {
		t.Fatal("the shard was rebuilt rightly, which isn't what README.md says")
	}
}

// eachWayToUpdate runs a test with Update, and again with UpdateQueue, on a new small stripe. The
// function that it's given writes the start of shard 0, and is a separate call each time.
func eachWayToUpdate(t *testing.T, test func(t *testing.T, f *fixture, put func(before, after string))) {
	for name, update := range map[string]func(*Code, []Write, [][]byte) error{
		"Update": updateEach, "UpdateQueue": (*Code).UpdateQueue,
	} {
		t.Run(name, func(t *testing.T) {
			f := smallStripe(t)
			test(t, f, func(before, after string) {
				must(t, update(f.code, []Write{write(0, 0, before, after)}, f.stripe[3:]))
				copy(f.stripe[0], after)
			})
		})
	}
}

func TestRottenOldBytesSpoilANewWrite(t *testing.T) {
	for _, c := range []struct {
		before, want string
		report       []RebuiltRun
	}{{"Xb", "xBcdefghij", []RebuiltRun{corrupt(0, 0, 1, 2)}}, {"ab", "ABcdefghij", nil}} {
		eachWayToUpdate(t, func(t *testing.T, f *fixture, put func(before, after string)) {
			put(c.before, "AB")
			f.wantRepairedTo(t, append(shardsOf(c.want), clone(f.stripe[1:])...), c.report...)
		})
	}
}

func TestASecondUpdateStartsFromTheFirstOnesBytes(t *testing.T) {
	for before, want := range map[string]string{"AB": "klmnopqrst", "ab": "KLmnopqrst"} {
		eachWayToUpdate(t, func(t *testing.T, f *fixture, put func(before, after string)) {
			put("ab", "AB")
			put(before, "XY")
			spoil(f.stripe[1])
			must(t, f.code.Rebuild(f.stripe, []int{1}, make([]uint64, 5)))
			wantEqual(t, f.stripe[1:2], shardsOf(want))
		})
	}
}
