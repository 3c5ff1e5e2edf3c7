//go:build speed

package shards

// Refusing a repair takes at most a few times as long as mending a corrupt sector in each of the same
// rows. test/speed.sh runs these tests.

import (
	"bytes"
	"runtime"
	"syscall"
	"testing"
	"time"
	"unsafe"
)

const aFew = 4

// busyTime is how long a job keeps its thread busy. It leaves out the time that other programs take.
func busyTime(job func()) time.Duration {
	runtime.LockOSThread()
	defer runtime.UnlockOSThread()
	now := func() time.Duration {
		const threadClock = 3 // CLOCK_THREAD_CPUTIME_ID
		var spec syscall.Timespec
		if _, _, errno := syscall.Syscall(syscall.SYS_CLOCK_GETTIME, threadClock, uintptr(unsafe.Pointer(&spec)), 0); errno != 0 {
			panic(errno)
		}
		return time.Duration(spec.Nano())
	}
	start := now()
	job()
	return now() - start
}

func (p *patient) repairTime() time.Duration { return busyTime(func() { p.repair() }) }

// heal puts the stripe back as it was encoded.
func (p *patient) heal() {
	p.missing, p.unreadable = nil, nil
	for shard := range p.stripe {
		copy(p.stripe[shard], p.original[shard])
	}
}

// wantPrompt times a repair that's refused. Noise only adds time, so it has three tries.
func (p *patient) wantPrompt(t *testing.T, mending time.Duration) {
	t.Helper()
	refusing := p.repairTime()
	for try := 1; try < 3 && refusing > aFew*mending; try++ {
		refusing = min(refusing, p.repairTime())
	}
	t.Logf("refusing took %v, which is %.1f times as long as mending", refusing, float64(refusing)/float64(mending))
	if refusing > aFew*mending {
		t.FailNow()
	}
}

// pagedStripe has random data, except that each sector begins with the same header.
func pagedStripe(data, parity, size, sectorSize int) [][]byte {
	stripe := randomStripe(data, parity, size)
	for _, shard := range stripe[:data] {
		for at := 0; at < size; at += sectorSize {
			copy(shard[at:min(at+sectorSize, size)], "PAGE")
		}
	}
	return stripe
}

func fill(buffers [][]byte, value byte) {
	for _, buffer := range buffers {
		copy(buffer, bytes.Repeat([]byte{value}, len(buffer)))
	}
}

// mendingTime fills shard 0 with a value, and times the repair that mends all its 2048 sectors.
func (p *patient) mendingTime(t *testing.T, value byte, spares int) time.Duration {
	fill(p.stripe[:1], value)
	p.wantMended(t, corrupt(0, 0, 2048, spares))
	fill(p.stripe[:1], value)
	return p.repairTime()
}

var everyRow = BadRows{0, 2048, ErrInconsistent}

func TestPromptRefusalOfBlankShards(t *testing.T) {
	p := encoded(t, pagedStripe(200, 20, 1<<20, 512), 200, 512)
	mending := p.mendingTime(t, 0, 20)
	for name, try := range map[string]struct {
		from, to int
		missing  []int
	}{"0 to 3": {0, 4, nil}, "4 to 7": {4, 8, nil}, "0 to 7": {0, 8, nil}, "0 to 3 with 9 missing": {0, 4, []int{9}}} {
		t.Run(name, func(t *testing.T) {
			p.heal()
			p.lose(try.missing)
			fill(p.stripe[try.from:try.to], 0)
			p.wantUnmendable(t, everyRow)
			p.wantPrompt(t, mending)
		})
	}
}

func TestPromptRefusalOfFilledShards(t *testing.T) {
	p := encoded(t, blank(256, 1<<20), 128, 512)
	mending := p.mendingTime(t, 0xff, 128)
	fill(p.stripe[:4], 0xff)
	p.wantUnmendable(t, everyRow)
	p.wantPrompt(t, mending)
}

func TestPromptRefusalWhenEachSpareGoesWrongEarlier(t *testing.T) {
	p := encoded(t, pagedStripe(128, 128, 1<<20, 512), 128, 512)
	mending := p.mendingTime(t, 0, 128)
	for i, shard := range p.stripe[128:] {
		for at := 511 - i; at < len(shard); at += 512 {
			shard[at] ^= 1
		}
	}
	p.wantUnmendable(t, everyRow)
	p.wantPrompt(t, mending)
}
