//go:build speed

package shards

// Refusing a repair takes at most a few times as long as mending a corrupt sector in each of the same
// rows. test/speed.sh runs these tests.

import (
	"bytes"
	"errors"
	"fmt"
	"math/rand/v2"
	"runtime"
	"syscall"
	"testing"
	"time"
	"unsafe"
)

const aFew = 4

// busyTime is how long a job keeps its thread busy. It leaves out the time that other programs take.
func busyTime(job func()) time.Duration {
	runtime.LockOSThread()
	defer runtime.UnlockOSThread()
	now := func() time.Duration {
		const threadClock = 3 // CLOCK_THREAD_CPUTIME_ID
		var spec syscall.Timespec
		if _, _, errno := syscall.Syscall(syscall.SYS_CLOCK_GETTIME, threadClock, uintptr(unsafe.Pointer(&spec)), 0); errno != 0 {
			panic(errno)
		}
		return time.Duration(spec.Nano())
	}
	start := now()
	job()
	return now() - start
}

func repairTime(f *fixture) time.Duration { return busyTime(func() { f.repair() }) }

// wantPrompt times a repair that's refused. Noise only adds time, so it has three tries.
func wantPrompt(t *testing.T, f *fixture, mending time.Duration) {
	t.Helper()
	refusing := repairTime(f)
	for try := 1; try < 3 && refusing > aFew*mending; try++ {
		refusing = min(refusing, repairTime(f))
	}
	t.Logf("refusing took %v, which is %.1f times as long as mending", refusing, float64(refusing)/float64(mending))
	if refusing > aFew*mending {
		t.FailNow()
	}
}

// pagedStripe has random data, except that each sector begins with the same header.
func pagedStripe(data, parity, size, sectorSize int) [][]byte {
	stripe := randomStripe(data, parity, size)
	for _, shard := range stripe[:data] {
		for at := 0; at < size; at += sectorSize {
			copy(shard[at:min(at+sectorSize, size)], "PAGE")
		}
	}
	return stripe
}

func fill(buffers [][]byte, value byte) {
	for _, buffer := range buffers {
		copy(buffer, bytes.Repeat([]byte{value}, len(buffer)))
	}
}

// mendingTime fills shard 0 with a value, and times the repair that mends all its 2048 sectors.
func mendingTime(t *testing.T, f *fixture, value byte) time.Duration {
	fill(f.stripe[:1], value)
	f.wantMended(t, corrupt(0, 0, 2048, f.parity))
	fill(f.stripe[:1], value)
	return repairTime(f)
}

var everyRow = BadRows{0, 2048, ErrInconsistent}

func TestPromptRefusalOfBlankShards(t *testing.T) {
	f := encoded(t, pagedStripe(200, 20, 1<<20, 512), 200, 512)
	mending := mendingTime(t, f, 0)
	for name, try := range map[string]struct {
		from, to int
		missing  []int
	}{"0 to 3": {0, 4, nil}, "4 to 7": {4, 8, nil}, "0 to 7": {0, 8, nil}, "0 to 3 with 9 missing": {0, 4, []int{9}}} {
		t.Run(name, func(t *testing.T) {
			f.heal()
			f.lose(try.missing)
			fill(f.stripe[try.from:try.to], 0)
			f.wantUnmendable(t, everyRow)
			wantPrompt(t, f, mending)
		})
	}
}

func TestPromptRefusalOfFilledShards(t *testing.T) {
	f := encoded(t, blank(256, 1<<20), 128, 512)
	mending := mendingTime(t, f, 0xff)
	fill(f.stripe[:4], 0xff)
	f.wantUnmendable(t, everyRow)
	wantPrompt(t, f, mending)
}

func TestPromptRefusalWhenEachSpareGoesWrongEarlier(t *testing.T) {
	f := encoded(t, pagedStripe(128, 128, 1<<20, 512), 128, 512)
	mending := mendingTime(t, f, 0)
	for i, shard := range f.stripe[128:] {
		for at := 511 - i; at < len(shard); at += 512 {
			shard[at] ^= 1
		}
	}
	f.wantUnmendable(t, everyRow)
	wantPrompt(t, f, mending)
}

func pick[T any](rng *rand.Rand, choices ...T) T { return choices[rng.IntN(len(choices))] }

// A harm damages a row's sectors of a stripe with this many data shards.
type harm func(t *testing.T, rng *rand.Rand, row [][]byte, data int)

// someOf returns two or more of the sectors: neighbours, the first or last few, or any.
func someOf(rng *rand.Rand, row [][]byte, data int) (sectors [][]byte) {
	count := min(len(row), pick(rng, 2, 4, 8, len(row)-data, 2+rng.IntN(len(row))))
	for _, shard := range rng.Perm(len(row))[:count] {
		sectors = append(sectors, row[shard])
	}
	first := rng.IntN(len(row) - count + 1)
	return pick(rng, sectors, row[:count], row[len(row)-count:], row[first:first+count], row[first&^7:][:count])
}

// flips makes a harm that changes one byte in each of some sectors, at a place given for the i-th.
func flips(place func(rng *rand.Rand, i, size int) int) harm {
	return func(_ *testing.T, rng *rand.Rand, row [][]byte, data int) {
		for i, sector := range someOf(rng, row, data) {
			sector[place(rng, i, len(sector))] ^= 1
		}
	}
}

var harms = []struct {
	name string
	do   harm
}{
	{"filled", func(_ *testing.T, rng *rand.Rand, row [][]byte, data int) {
		fill(someOf(rng, row, data), pick[byte](rng, 0, 0xff))
	}},
	{"first bytes", flips(func(_ *rand.Rand, _, _ int) int { return 0 })},
	{"last bytes", flips(func(_ *rand.Rand, _, size int) int { return size - 1 })},
	{"any bytes", flips(func(rng *rand.Rand, _, size int) int { return rng.IntN(size) })},
	{"ever later bytes", flips(func(_ *rand.Rand, i, size int) int { return i % size })},
	{"ever earlier bytes", flips(func(_ *rand.Rand, i, size int) int { return size - 1 - i%size })},

	// The row then passes some of the checks that the parity allows, and fails the rest.
	{"a weaker code's row", func(t *testing.T, rng *rand.Rand, row [][]byte, data int) {
		wider := data + 1 + rng.IntN(len(row)-data-1)
		spoil(row[wider-1])
		must(t, newCode(t, wider, len(row)-wider).Encode(row))
	}},
}

// This draws the stripe, what it holds, the damaged rows, the shards and their damage.
func TestPromptRefusalOfAnyDamage(t *testing.T) {
	const draws = 400
	refused := 0
	for draw := range uint64(draws) {
		rng := rand.New(rand.NewPCG(7, draw))
		shape := pick(rng, [][2]int{{3, 2}, {10, 4}, {60, 4}, {252, 4}, {200, 20}, {128, 128}, {16, 240}, {1, 255}}...)
		data, parity := shape[0], shape[1]
		sectorSize, step := pick(rng, 1, 7, 64, 512, 520, 4096, 10_000), pick(rng, 1, 1, 2, 3, 9)
		harm := pick(rng, harms...)

		// There's room to look past the damaged rows, and a narrow stripe has enough of them to time.
		count := max(8, min(200, (1<<20)/((data+parity)*max(sectorSize, 512))))
		size := count*step*sectorSize + 4096
		stripe := pick(rng, randomStripe(data, parity, size), pagedStripe(data, parity, size, sectorSize), blank(data+parity, size))
		f := encoded(t, stripe, data, sectorSize)
		eachRow := func(damage func(row [][]byte)) {
			for i := range count {
				damage(partOf(f.stripe, i*step*sectorSize, (i*step+1)*sectorSize))
			}
		}

		t.Run(fmt.Sprintf("%d+%d,%d-byte sectors,1 row in %d,%s", data, parity, sectorSize, step, harm.name), func(t *testing.T) {
			culprit, at := rng.IntN(data+parity), pick(rng, 0, sectorSize-1)
			mending := time.Hour
			for range 2 {
				eachRow(func(row [][]byte) { row[culprit][at] ^= 1 })
				mending = min(mending, repairTime(f))
			}
			wantEqual(t, f.stripe, f.original)

			seed := rng.Uint64()
			eachRow(func(row [][]byte) { harm.do(t, rand.New(rand.NewPCG(seed, 0)), row, data) })
			f.missing = rng.Perm(data + parity)[:pick(rng, 0, 0, 0, 1, rng.IntN(parity+2))]

			// Some damage changes nothing, or passes for one corrupt sector.
			if _, err := f.repair(); errors.As(err, new(*UnmendableError)) {
				refused++
				wantPrompt(t, f, mending)
			}
		})
	}
	if refused < draws*3/4 {
		t.Fatalf("only %d of %d repairs were refused", refused, draws)
	}
}
