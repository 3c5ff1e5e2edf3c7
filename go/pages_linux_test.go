package shards

// These tests put buffers in pages that can't be read, or can't be written. They catch what
// comparing bytes can't: a stray read, or a write of the same value. Either ends the run with a fault.

import (
	"bytes"
	"errors"
	"os"
	"os/exec"
	"runtime/debug"
	"slices"
	"syscall"
	"testing"
)

const (
	noAccess  = syscall.PROT_NONE
	readOnly  = syscall.PROT_READ
	readWrite = syscall.PROT_READ | syscall.PROT_WRITE
)

// reserve returns zeros, which take up no memory until they're written.
func reserve(t *testing.T, size, access int) []byte {
	memory, err := syscall.Mmap(-1, 0, size, access, syscall.MAP_PRIVATE|syscall.MAP_ANON|syscall.MAP_NORESERVE)
	must(t, err)
	t.Cleanup(func() { must(t, syscall.Munmap(memory)) })
	return memory
}

// protected returns a copy of the shard with this access. The byte after it can't be touched.
func protected(t *testing.T, shard []byte, access int) []byte {
	page := os.Getpagesize()
	end := (len(shard)/page + 1) * page
	pages := reserve(t, end+page, noAccess)[:end]
	must(t, syscall.Mprotect(pages, readWrite))
	buffer := pages[end-len(shard):]
	copy(buffer, shard)
	must(t, syscall.Mprotect(pages, access))
	return buffer
}

// protectedStripe copies a stripe, so that only the sources and targets can be read, and only the
// targets written.
func protectedStripe(t *testing.T, stripe [][]byte, sources, targets []int) [][]byte {
	copies := make([][]byte, len(stripe))
	for i, shard := range stripe {
		access := noAccess
		if slices.Contains(targets, i) {
			access = readWrite
		} else if slices.Contains(sources, i) {
			access = readOnly
		}
		copies[i] = protected(t, shard, access)
	}
	return copies
}

func TestCallsTouchOnlyWhatTheyShould(t *testing.T) {
	for _, shape := range shapes {
		code := newCode(t, shape.data, shape.parity)
		want := modelStripe(shape.data, shape.parity, shape.size)
		all := firstShards(len(want))

		stripe := protectedStripe(t, want, all[:shape.data], all[shape.data:])
		spoil(stripe[shape.data:]...)
		must(t, code.Encode(stripe))
		must(t, code.Update(0, stripe[0], protected(t, want[0], readOnly), stripe[shape.data:]))
		wantEqual(t, stripe, want)

		if shape.parity < 2 {
			continue
		}
		missing, costs := all[:shape.parity/2], make([]uint64, len(want))
		must(t, code.Verify(protectedStripe(t, want, all[len(missing):], nil), missing))

		chosen, err := code.Choose(missing, costs)
		must(t, err)
		stripe = protectedStripe(t, want, chosen, missing)
		spoil(stripe[:len(missing)]...)
		must(t, code.Rebuild(stripe, missing, costs))
		wantEqual(t, stripe[:len(missing)], want[:len(missing)])
	}
}

func TestARefusedCallTouchesNothing(t *testing.T) {
	code := newCode(t, 3, 2)
	stripe, costs := protectedStripe(t, blank(5, 100), nil, nil), make([]uint64, 5)
	if err := code.Rebuild(stripe, firstShards(3), costs); !errors.Is(err, ErrTooManyLosses) {
		t.Errorf("got %v", err)
	}

	stripe[4] = stripe[3]
	for i, err := range []error{
		code.Encode(stripe),
		code.Rebuild(stripe, []int{0}, costs),
		code.Update(0, stripe[0], stripe[1], stripe[3:]),
		code.UpdateQueue([]Write{{0, 0, stripe[0], stripe[1]}}, stripe[3:]),
		code.Verify(stripe, nil),
	} {
		if !errors.Is(err, ErrOverlap) {
			t.Errorf("call %d: got %v", i, err)
		}
	}
}

// Each sector is a page. For the repair that's refused, none can be written, and the lost ones can't
// be read. For the others, only those in the report can be written.
func TestARepairTouchesOnlyWhatItShould(t *testing.T) {
	page := os.Getpagesize()
	f := encoded(t, randomStripe(4, 6, 5*page), 4, page)
	f.lose([]int{9}, Run{0, 1, 2}, Run{1, 2, 1}, Run{2, 2, 2}, Run{3, 2, 1}, Run{4, 2, 1})
	f.stripe[5][4*page] ^= 1
	f.stripe = protectedStripe(t, f.stripe, firstShards(9), nil)
	allow := func(run Run, access int) { must(t, syscall.Mprotect(f.sectors(f.stripe, run), access)) }
	for _, run := range f.unreadable {
		allow(run, noAccess)
	}

	f.unreadable = append(f.unreadable, Run{5, 2, 1})
	if _, err := f.repair(); !errors.Is(err, ErrTooManyLosses) {
		t.Fatalf("got %v", err)
	}

	f.unreadable = f.unreadable[:len(f.unreadable)-1]
	report := []RebuiltRun{
		lost(0, 1, 1, 4), lost(0, 2, 1, 0), lost(1, 2, 1, 0), lost(2, 2, 1, 0), lost(2, 3, 1, 4),
		lost(3, 2, 1, 0), lost(4, 2, 1, 0), corrupt(5, 4, 1, 5),
		lost(9, 0, 1, 5), lost(9, 1, 1, 4), lost(9, 2, 1, 0), lost(9, 3, 1, 4), lost(9, 4, 1, 5),
	}
	for _, rebuilt := range report {
		allow(rebuilt.Run, readWrite)
	}
	f.wantMended(t, report...)

	f.stripe, f.missing, f.unreadable = protectedStripe(t, f.stripe, firstShards(10), nil), nil, nil
	f.wantMended(t)
}

// Shard 0's first sector ends a page that can't be written, and its second begins one that can.
func TestARepairMendsTheWritablePartOfAShard(t *testing.T) {
	page := os.Getpagesize()
	f := encoded(t, randomStripe(3, 2, 200), 3, 100)
	pages := reserve(t, 2*page, readWrite)
	copy(pages[page-100:], f.stripe[0])
	f.stripe[0] = pages[page-100 : page+100]
	must(t, syscall.Mprotect(pages[:page], readOnly))

	f.lose(nil, Run{0, 1, 1})
	f.wantMended(t, lost(0, 1, 1, 1))
}

// The parity is 8 GiB. None of it can be touched while the last write is at fault, and after that only
// the pages that the writes cover. The writes' own bytes can only be read.
func TestAQueueTouchesOnlyWhatItShould(t *testing.T) {
	const size = 8 << 30
	page, code := os.Getpagesize(), newCode(t, 1, 2)
	parity := [][]byte{reserve(t, size, noAccess), reserve(t, size, noAccess)}
	filled := func(value byte, pages int) []byte {
		return protected(t, bytes.Repeat([]byte{value}, pages*page), readOnly)
	}
	writes := []Write{
		{0, size - page, filled(0, 1), filled(1, 1)},
		{0, page, filled(0, 2), filled(2, 2)},
		{0, 4 * page, filled(0, 1), filled(3, 1)},
		{0, 2 * page, filled(0, 1), filled(4, 1)},
		{0, 6 * page, nil, nil},
	}
	if err := code.UpdateQueue(append(writes, Write{Shard: 1}), parity); !errors.Is(err, ErrInvalidArgument) {
		t.Fatalf("got %v", err)
	}

	var covered, want [][]byte
	for offset, value := range map[int]byte{size - page: 1, page: 2, 4 * page: 3, 2 * page: 4} {
		for _, part := range partOf(parity, offset, offset+page) {
			must(t, syscall.Mprotect(part, readWrite))
			covered, want = append(covered, part), append(want, filled(value, 1)) // Parity copies a lone data shard.
		}
	}
	must(t, code.UpdateQueue(writes, parity))
	wantEqual(t, covered, want)
}

func TestEveryBitOfAnAddressAndASizeCounts(t *testing.T) {
	const far = 1 << 32
	code := newCode(t, 1, 1)
	memory := reserve(t, far+10, readWrite)
	must(t, code.Encode([][]byte{memory[:10], memory[far:]}))

	if err := code.Encode([][]byte{memory, memory[far:]}); !errors.Is(err, ErrOverlap) {
		t.Errorf("a buffer at the far end of another: got %v", err)
	}
	if err := code.Encode([][]byte{memory, make([]byte, 10)}); !errors.Is(err, ErrInvalidArgument) {
		t.Errorf("sizes that differ by 4 GiB: got %v", err)
	}
}

// repeating returns a buffer in which every chunk but the last is the same memory, so it's cheap to
// write all of it.
func repeating(t *testing.T, chunkSize, chunks int) []byte {
	file, err := os.CreateTemp(t.TempDir(), "chunk")
	must(t, err)
	defer file.Close()
	must(t, file.Truncate(int64(chunkSize)))

	buffer := reserve(t, chunkSize*chunks, readWrite)
	for i := range chunks - 1 {
		_, _, errno := syscall.Syscall6(syscall.SYS_MMAP, uintptr(addressOf(buffer[i*chunkSize:])),
			uintptr(chunkSize), readWrite, syscall.MAP_SHARED|syscall.MAP_FIXED, file.Fd(), 0)
		if errno != 0 {
			t.Fatal(errno)
		}
	}
	return buffer
}

func TestShardsOfOver4GiB(t *testing.T) {
	const chunkSize, chunks = 4 << 20, 1025
	const last = chunkSize*chunks - 1
	code := newCode(t, 1, 1)
	stripe := [][]byte{reserve(t, last+1, readWrite), repeating(t, chunkSize, chunks)}
	stripe[0][last] = 7

	if err := code.Verify(stripe, nil); !errors.Is(err, ErrInconsistent) {
		t.Fatalf("got %v", err)
	}
	must(t, code.Encode(stripe))
	if stripe[1][last] != 7 || stripe[1][chunkSize-1] != 0 {
		t.Fatal("the parity of one data shard should be a copy of it")
	}

	// There are more rows than 32 bits can count, or than there's memory to list.
	stripe[1][last] = 0
	report, err := code.Repair(stripe, 1, nil, []Run{{1, last, 1}})
	if err != nil || !slices.Equal(report, []RebuiltRun{lost(1, last, 1, 0)}) || stripe[1][last] != 7 {
		t.Fatal(report, err)
	}
}

// Neither shard can be written, so the refusal changes no byte.
func TestARefusalNamesARowPast32Bits(t *testing.T) {
	const last = 1 << 32
	stripe := [][]byte{reserve(t, last+1, readOnly), reserve(t, last+1, readOnly)}
	report, err := newCode(t, 1, 1).Repair(stripe, 1, []int{0}, []Run{{1, last, 1}})
	var refused *UnmendableError
	if report != nil || !errors.As(err, &refused) || !slices.Equal(refused.Rows, []BadRows{{last, 1, ErrTooManyLosses}}) ||
		err.Error() != "shards: can't repair: too many losses in row 4294967296" {
		t.Fatal(report, err)
	}
}

// This is a limit that README.md warns of. The test runs itself again, as the process that dies.
func TestAReadErrorInAMappedShardEndsTheProcess(t *testing.T) {
	path := os.Getenv("SHARDS_MAPPED_FILE")
	if path == "" {
		child := exec.Command(os.Args[0], "-test.run=^"+t.Name()+"$")
		child.Env = append(os.Environ(), "SHARDS_MAPPED_FILE="+t.TempDir()+"/shard", "GOTRACEBACK=single")
		output, err := child.CombinedOutput()
		if err == nil || !bytes.HasPrefix(output, []byte("SIGBUS")) {
			t.Fatalf("got %v, after printing %s", err, output)
		}
		return
	}

	f := largeStripe(t)
	must(t, os.WriteFile(path, f.stripe[0], 0o600))
	file, err := os.Open(path)
	must(t, err)
	f.stripe[0], err = syscall.Mmap(int(file.Fd()), 0, len(f.stripe[0]), readOnly, syscall.MAP_SHARED)
	must(t, err)
	must(t, os.Truncate(path, 0))

	debug.SetPanicOnFault(true)
	defer func() { _ = recover() }()
	t.Log(f.code.Verify(f.stripe, nil))
}
