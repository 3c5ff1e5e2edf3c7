package shards

// A slow, plain repair, written from the rules a sector at a time. It calls none of the library.

import (
	"bytes"
	"math/rand/v2"
	"slices"
	"testing"
)

var inverses = func() (table [256]byte) {
	for a := range 256 {
		for b := range 256 {
			if multiply(byte(a), byte(b)) == 1 {
				table[a] = byte(b)
			}
		}
	}
	return table
}()

// predict returns the sector that the `known` ones in a row give the target, by Lagrange's formula.
func predict(row [][]byte, known []int, target int) []byte {
	sector := make([]byte, len(row[0]))
	for _, i := range known {
		weight := byte(1)
		for _, j := range without(known, i) {
			weight = multiply(weight, multiply(byte(target^j), inverses[i^j]))
		}
		for at, value := range row[i] {
			sector[at] ^= multiply(weight, value)
		}
	}
	return sector
}

func agree(row [][]byte, data int, shards []int) bool {
	return !slices.ContainsFunc(shards[data:], func(spare int) bool {
		return !bytes.Equal(row[spare], predict(row, shards[:data], spare))
	})
}

// trusted returns the shards to rebuild the rest of a row from, or the reason that it can't be.
func trusted(row [][]byte, data int, present []int) ([]int, error) {
	if len(present) < data {
		return nil, ErrTooManyLosses
	}
	if agree(row, data, present) {
		return present, nil
	}
	for _, suspect := range present {
		if rest := without(present, suspect); len(present)-data >= 2 && agree(row, data, rest) {
			return rest, nil
		}
	}
	return nil, ErrInconsistent
}

// presentIn returns the shards whose sectors in this row aren't lost.
func presentIn(f *fixture, row int) []int {
	return slices.DeleteFunc(firstShards(len(f.stripe)), func(shard int) bool {
		return slices.Contains(f.missing, shard) || slices.ContainsFunc(f.unreadable, func(run Run) bool {
			return run.Shard == shard && run.First <= row && row < run.First+run.Count
		})
	})
}

// modelRepair returns the stripe and the report that a repair should give, unless there are bad rows.
func modelRepair(f *fixture) (stripe [][]byte, report []RebuiltRun, bad []BadRows) {
	stripe = clone(f.stripe)
	byShard := make([][]RebuiltRun, len(stripe))
	for number := 0; number*f.sectorSize < len(stripe[0]); number++ {
		row, present := make([][]byte, len(stripe)), presentIn(f, number)
		for shard := range row {
			row[shard] = f.sectors(stripe, Run{shard, number, 1})
		}

		kept, reason := trusted(row, f.data, present)
		if reason != nil {
			if n := len(bad) - 1; n >= 0 && bad[n].First+bad[n].Count == number && bad[n].Reason == reason {
				bad[n].Count++
			} else {
				bad = append(bad, BadRows{number, 1, reason})
			}
			continue
		}

		for shard, runs := range byShard {
			if slices.Contains(kept, shard) {
				continue
			}
			copy(row[shard], predict(row, kept[:f.data], shard))
			next := RebuiltRun{Run{shard, number, 1}, slices.Contains(present, shard), len(present) - f.data}
			if n := len(runs) - 1; n >= 0 && runs[n].First+runs[n].Count == number &&
				runs[n].Corrupt == next.Corrupt && runs[n].Spares == next.Spares {
				runs[n].Count++
			} else {
				byShard[shard] = append(runs, next)
			}
		}
	}
	return stripe, slices.Concat(byShard...), bad
}

func TestRepairMatchesAPlainVersion(t *testing.T) {
	rng := rand.New(rand.NewPCG(3, 4))
	mended, refused := 0, 0
	for range 4000 {
		data, parity := 1+rng.IntN(6), rng.IntN(8)
		size, sectorSize := 1+rng.IntN(40), 1+rng.IntN(9)
		if rng.IntN(20) == 0 { // These rows straddle the windows in which the library checks them.
			size, sectorSize = 1+rng.IntN(15_000), 100+rng.IntN(6000)
		}
		f := encoded(t, randomStripe(data, parity, size), data, sectorSize)
		f.damageAtRandom(rng)

		stripe, report, bad := modelRepair(f)
		if bad != nil {
			f.wantUnmendable(t, bad...)
			refused++
			continue
		}
		f.wantRepairedTo(t, stripe, report...)
		must(t, f.code.Encode(stripe))
		wantEqual(t, f.stripe, stripe)
		mended++
	}
	if min(mended, refused) < 1000 {
		t.Fatalf("%d mended and %d refused is too uneven a test", mended, refused)
	}
}

// Damage that makes a row look like another stripe's, but for one sector, gets that sector blamed.
func TestRepairIsFooledByAsManyCorruptSectorsAsSpares(t *testing.T) {
	f := smallStripe(t)
	other := clone(f.stripe)
	other[0][0] ^= 1
	must(t, f.code.Encode(other))
	f.stripe[3][0], f.stripe[4][0] = other[3][0], other[4][0]
	f.wantRepairedTo(t, other, corrupt(0, 0, 1, 2))
}
