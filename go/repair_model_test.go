package shards

// A slow, plain repair, written from the rules a sector at a time. It calls none of the library.

import (
	"bytes"
	"math/rand/v2"
	"slices"
	"testing"
)

var inverses = func() (table [256]byte) {
	for a := range 256 {
		for b := range 256 {
			if multiply(byte(a), byte(b)) == 1 {
				table[a] = byte(b)
			}
		}
	}
	return table
}()

// predict returns the sector that the `known` ones in a row give the target, by Lagrange's formula.
func predict(row [][]byte, known []int, target int) []byte {
	sector := make([]byte, len(row[0]))
	for _, i := range known {
		weight := byte(1)
		for _, j := range without(known, i) {
			weight = multiply(weight, multiply(byte(target^j), inverses[i^j]))
		}
		for at, value := range row[i] {
			sector[at] ^= multiply(weight, value)
		}
	}
	return sector
}

func agree(row [][]byte, data int, shards []int) bool {
	return !slices.ContainsFunc(shards[data:], func(spare int) bool {
		return !bytes.Equal(row[spare], predict(row, shards[:data], spare))
	})
}

// trusted returns the shards to rebuild the rest of a row from, or the reason that it can't be.
func trusted(row [][]byte, data int, present []int) ([]int, error) {
	if len(present) < data {
		return nil, ErrTooManyLosses
	}
	if agree(row, data, present) {
		return present, nil
	}
	for _, suspect := range present {
		if rest := without(present, suspect); len(present)-data >= 2 && agree(row, data, rest) {
			return rest, nil
		}
	}
	return nil, ErrInconsistent
}

func (p *patient) present(row int) []int {
	return slices.DeleteFunc(firstShards(len(p.stripe)), func(shard int) bool {
		return slices.Contains(p.missing, shard) || slices.ContainsFunc(p.unreadable, func(run Run) bool {
			return run.Shard == shard && run.First <= row && row < run.First+run.Count
		})
	})
}

// modelRepair returns the stripe and the report that a repair should give, unless there are bad rows.
func (p *patient) modelRepair(data int) (stripe [][]byte, report []RebuiltRun, bad []BadRows) {
	stripe = clone(p.stripe)
	byShard := make([][]RebuiltRun, len(stripe))
	for number := 0; number*p.sectorSize < len(stripe[0]); number++ {
		row, present := make([][]byte, len(stripe)), p.present(number)
		for shard := range row {
			row[shard] = p.sectors(stripe, Run{shard, number, 1})
		}

		kept, reason := trusted(row, data, present)
		if reason != nil {
			if n := len(bad) - 1; n >= 0 && bad[n].First+bad[n].Count == number && bad[n].Reason == reason {
				bad[n].Count++
			} else {
				bad = append(bad, BadRows{number, 1, reason})
			}
			continue
		}

		for shard, runs := range byShard {
			if slices.Contains(kept, shard) {
				continue
			}
			copy(row[shard], predict(row, kept[:data], shard))
			next := RebuiltRun{Run{shard, number, 1}, slices.Contains(present, shard), len(present) - data}
			if n := len(runs) - 1; n >= 0 && runs[n].First+runs[n].Count == number &&
				runs[n].Corrupt == next.Corrupt && runs[n].Spares == next.Spares {
				runs[n].Count++
			} else {
				byShard[shard] = append(runs, next)
			}
		}
	}
	return stripe, slices.Concat(byShard...), bad
}

// harm loses and corrupts sectors at random, and often more of them than can be mended.
func (p *patient) harm(rng *rand.Rand, parity int) {
	total, size := len(p.stripe), len(p.stripe[0])
	rows := (size + p.sectorSize - 1) / p.sectorSize
	randomRun := func() Run {
		first := rng.IntN(rows)
		return Run{rng.IntN(total), first, 1 + rng.IntN(min(rows-first, 1<<rng.IntN(6)))}
	}

	missing, unreadable := make([]int, rng.IntN(parity/2+2)), make([]Run, rng.IntN(6))
	for i := range missing {
		missing[i] = rng.IntN(total)
	}
	for i := range unreadable {
		unreadable[i] = randomRun()
	}
	p.lose(missing, unreadable...)
	for range rng.IntN(5) {
		rotten := p.sectors(p.stripe, randomRun())
		for range 1 << rng.IntN(5) {
			rotten[rng.IntN(len(rotten))] ^= byte(rng.Uint32())
		}
	}
}

func TestRepairMatchesAPlainVersion(t *testing.T) {
	rng := rand.New(rand.NewPCG(3, 4))
	mended, refused := 0, 0
	for range 4000 {
		data, parity := 1+rng.IntN(6), rng.IntN(8)
		size, sectorSize := 1+rng.IntN(40), 1+rng.IntN(9)
		if rng.IntN(20) == 0 { // These rows straddle the tiles in which the library checks them.
			size, sectorSize = 1+rng.IntN(15_000), 100+rng.IntN(6000)
		}
		p := encoded(t, randomStripe(data, parity, size), data, sectorSize)
		p.harm(rng, parity)

		stripe, report, bad := p.modelRepair(data)
		if bad != nil {
			p.wantUnmendable(t, bad...)
			refused++
			continue
		}
		p.original = stripe
		p.wantMended(t, report...)
		must(t, p.code.Encode(stripe))
		wantEqual(t, p.stripe, stripe)
		mended++
	}
	if min(mended, refused) < 1000 {
		t.Fatalf("%d mended and %d refused is too uneven a test", mended, refused)
	}
}

// Damage that makes a row look like another stripe's, but for one sector, gets that sector blamed.
func TestRepairIsFooledByAsManyCorruptSectorsAsSpares(t *testing.T) {
	p := smallStripe(t)
	p.original[0][0] ^= 1
	must(t, p.code.Encode(p.original))
	p.stripe[3][0], p.stripe[4][0] = p.original[3][0], p.original[4][0]
	p.wantMended(t, corrupt(0, 0, 1, 2))
}
