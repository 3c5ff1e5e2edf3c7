package shards

// These tests show the limits that README.md warns of. In each, the library can't tell from its
// arguments that anything is amiss, so it's the daemon's rule that prevents the harm.

import (
	"bytes"
	"errors"
	"slices"
	"testing"
)

// crash writes the start of a data shard, but the write reaches only the first few parity shards. It
// returns the stripe as the whole write would have left it.
func (p *patient) crash(t *testing.T, data, shard int, after []byte, reached int) (finished [][]byte) {
	finished = clone(p.stripe)
	must(t, p.code.Update(shard, finished[shard][:len(after)], after, partOf(finished[data:], 0, len(after))))
	copy(finished[shard], after)
	copy(p.stripe[:data+reached], clone(finished))
	return finished
}

func TestAnInterruptedWriteFoolsARepair(t *testing.T) {
	p := encoded(t, append(shardsOf("abcd", "efgh", "ijkl", "mnop", "qrst"), blank(3, 4)...), 5, 4)
	finished := p.crash(t, 5, 4, []byte("QRST"), 1)
	p.wantUnmendable(t, BadRows{0, 1, ErrInconsistent})

	p.lose([]int{0})
	wantRefused(t, p.stripe, ErrInconsistent, "shard 1 is corrupt", func() error { return p.code.Verify(p.stripe, p.missing) })
	p.original = append(shardsOf("ABCD", "EFGH"), clone(p.stripe[2:])...)
	p.wantMended(t, lost(0, 0, 1, 2), corrupt(1, 0, 1, 2))
	must(t, p.code.Verify(p.stripe, nil))

	// The daemon finishes the write first.
	p.stripe, p.original = finished, clone(finished)
	p.lose([]int{0})
	p.wantMended(t, lost(0, 0, 1, 2))
	wantEqual(t, p.stripe[:2], shardsOf("abcd", "efgh"))
}

func TestHowOftenAnInterruptedWriteFoolsARepair(t *testing.T) {
	tried, fooled := 0, 0
	for written := range 10 {
		others := without(firstShards(10), written)
		for i, first := range others {
			for _, second := range others[:i] {
				for reached := 1; reached < 4; reached++ {
					p := encoded(t, randomStripe(10, 4, 4096), 10, 4096)
					finished := p.crash(t, 10, written, make([]byte, 4096), reached)
					p.lose([]int{first, second})
					tried++
					if _, err := p.repair(); err == nil && !bytes.Equal(p.stripe[first], finished[first]) {
						fooled++
					}
				}
			}
		}
	}
	if tried != 1080 || fooled != 49 {
		t.Fatalf("%d of %d were fooled, which isn't what README.md says", fooled, tried)
	}
}

func TestARepairUndoesAWriteThatReachedNoParity(t *testing.T) {
	p := largeStripe(t)
	p.crash(t, 10, 3, []byte("new"), 0)
	p.wantMended(t, corrupt(3, 0, 1, 4))
}

func TestAnInterruptedWriteSpoilsARebuild(t *testing.T) {
	p := smallStripe(t)
	p.crash(t, 3, 0, []byte("AB"), 0)
	must(t, p.code.Rebuild(p.stripe, []int{1}, make([]uint64, 5)))
	wantEqual(t, p.stripe[1:2], shardsOf("KLmnopqrst"))
}

// So a daemon can't finish a write just by updating again.
func TestUpdatingTwiceTakesAWriteOutOfTheParity(t *testing.T) {
	p := smallStripe(t)
	for range 2 {
		must(t, updateEach(p.code, []Write{write(0, 0, "ab", "AB")}, p.stripe[3:]))
	}
	wantEqual(t, p.stripe, p.original)
}

func (p *patient) swap(a, b int) { p.stripe[a], p.stripe[b] = p.stripe[b], p.stripe[a] }

// wantBlamed checks that a repair rewrites just this shard, as corrupt, and that all then agree.
func (p *patient) wantBlamed(t *testing.T, shard, rows int) {
	t.Helper()
	before := clone(p.stripe)
	if report, err := p.repair(); err != nil || !slices.Equal(report, []RebuiltRun{corrupt(shard, 0, rows, 2)}) {
		t.Fatalf("got %v and %v, want shard %d rewritten", report, err, shard)
	}
	before[shard] = p.stripe[shard]
	wantEqual(t, p.stripe, before)
	must(t, p.code.Verify(p.stripe, nil))
}

func TestSwappedDisksGetAHealthyShardRewritten(t *testing.T) {
	p := smallStripe(t)
	p.swap(0, 1)
	wantRefused(t, p.stripe, ErrInconsistent, "shard 4 is corrupt", func() error { return p.code.Verify(p.stripe, nil) })
	p.wantBlamed(t, 4, 3)

	p = encoded(t, append(p.original[:3], blank(3, 10)...), 3, 4)
	p.swap(0, 1)
	p.wantUnmendable(t, BadRows{0, 3, ErrInconsistent})
}

func TestEverySwapFoolsAStripeOfFiveAndTwo(t *testing.T) {
	for a := range 7 {
		for b := range a {
			p := encoded(t, randomStripe(5, 2, 4*4096), 5, 4096)
			p.swap(a, b)
			var blamed *CorruptError
			if err := p.code.Verify(p.stripe, nil); !errors.As(err, &blamed) || blamed.Shard == a || blamed.Shard == b {
				t.Fatalf("swapping %d and %d: got %v", a, b, err)
			}
			p.wantBlamed(t, blamed.Shard, 4)
		}
	}
}

func TestASwapCanPassWithOneSpare(t *testing.T) {
	p := encoded(t, randomStripe(3, 1, 4096), 3, 4096)
	p.swap(0, 1)
	p.original = clone(p.stripe)
	must(t, p.code.Verify(p.stripe, nil))
	p.wantMended(t)
}

func TestASwapSpoilsARebuild(t *testing.T) {
	p := smallStripe(t)
	p.swap(0, 4)
	must(t, p.code.Rebuild(p.stripe, []int{1}, make([]uint64, 5)))
	if bytes.Equal(p.stripe[1], p.original[1]) {
		t.Fatal("the shard was rebuilt rightly, which isn't what README.md says")
	}
}

// eachWayToUpdate runs a test with Update, and again with UpdateQueue, on a new small stripe. The
// function that it's given writes the start of shard 0, and is a separate call each time.
func eachWayToUpdate(t *testing.T, test func(t *testing.T, p *patient, put func(before, after string))) {
	for name, update := range map[string]func(*Code, []Write, [][]byte) error{
		"Update": updateEach, "UpdateQueue": (*Code).UpdateQueue,
	} {
		t.Run(name, func(t *testing.T) {
			p := smallStripe(t)
			test(t, p, func(before, after string) {
				must(t, update(p.code, []Write{write(0, 0, before, after)}, p.stripe[3:]))
				copy(p.stripe[0], after)
			})
		})
	}
}

func TestRottenOldBytesSpoilANewWrite(t *testing.T) {
	for _, c := range []struct {
		before, want string
		report       []RebuiltRun
	}{{"Xb", "xBcdefghij", []RebuiltRun{corrupt(0, 0, 1, 2)}}, {"ab", "ABcdefghij", nil}} {
		eachWayToUpdate(t, func(t *testing.T, p *patient, put func(before, after string)) {
			put(c.before, "AB")
			p.original = append(shardsOf(c.want), clone(p.stripe[1:])...)
			p.wantMended(t, c.report...)
		})
	}
}

func TestASecondUpdateStartsFromTheFirstOnesBytes(t *testing.T) {
	for before, want := range map[string]string{"AB": "klmnopqrst", "ab": "KLmnopqrst"} {
		eachWayToUpdate(t, func(t *testing.T, p *patient, put func(before, after string)) {
			put("ab", "AB")
			put(before, "XY")
			spoil(p.stripe[1])
			must(t, p.code.Rebuild(p.stripe, []int{1}, make([]uint64, 5)))
			wantEqual(t, p.stripe[1:2], shardsOf(want))
		})
	}
}
