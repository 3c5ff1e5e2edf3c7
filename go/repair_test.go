package shards

import (
	"errors"
	"slices"
	"strings"
	"testing"
)

// A patient is a stripe to damage and repair, beside a copy of it as it was encoded.
type patient struct {
	code             *Code
	stripe, original [][]byte
	sectorSize       int
	missing          []int
	unreadable       []Run
}

func encoded(t testing.TB, stripe [][]byte, data, sectorSize int) *patient {
	code := newCode(t, data, len(stripe)-data)
	must(t, code.Encode(stripe))
	return &patient{code: code, stripe: stripe, original: clone(stripe), sectorSize: sectorSize}
}

func largeStripe(t testing.TB) *patient { return encoded(t, randomStripe(10, 4, 1<<20), 10, 4096) }

func smallStripe(t testing.TB) *patient {
	data := [][]byte{[]byte("abcdefghij"), []byte("klmnopqrst"), []byte("uvwxyz0123")}
	return encoded(t, append(data, blank(2, 10)...), 3, 4)
}

// sectors returns a run's part of a stripe.
func (p *patient) sectors(stripe [][]byte, run Run) []byte {
	shard := stripe[run.Shard]
	return shard[run.First*p.sectorSize : min((run.First+run.Count)*p.sectorSize, len(shard))]
}

// lose marks shards as missing and runs as unreadable, and makes each of their bytes wrong.
func (p *patient) lose(missing []int, unreadable ...Run) {
	p.missing, p.unreadable = missing, unreadable
	junk := func(buffer, original []byte) {
		copy(buffer, original)
		spoil(buffer)
	}
	for _, shard := range missing {
		junk(p.stripe[shard], p.original[shard])
	}
	for _, run := range unreadable {
		junk(p.sectors(p.stripe, run), p.sectors(p.original, run))
	}
}

func (p *patient) repair() ([]RebuiltRun, error) {
	return p.code.Repair(p.stripe, p.sectorSize, p.missing, p.unreadable)
}

func (p *patient) wantMended(t testing.TB, want ...RebuiltRun) {
	t.Helper()
	if report, err := p.repair(); err != nil || !slices.Equal(report, want) {
		t.Fatalf("got %v and %v, want %v", report, err, want)
	}
	wantEqual(t, p.stripe, p.original)
}

// wantUnmendable checks the error's rows and kinds, and that no byte changed.
func (p *patient) wantUnmendable(t testing.TB, want ...BadRows) error {
	t.Helper()
	before := clone(p.stripe)
	report, err := p.repair()
	var refused *UnmendableError
	if report != nil || !errors.As(err, &refused) || !slices.Equal(refused.Rows, want) {
		t.Fatalf("got %v and %v, want %v", report, err, want)
	}
	for _, kind := range []error{ErrTooManyLosses, ErrInconsistent, ErrInvalidArgument, ErrNoSpareParity} {
		if errors.Is(err, kind) != slices.ContainsFunc(want, func(rows BadRows) bool { return rows.Reason == kind }) {
			t.Fatalf("%q is wrong about whether it counts as %q", err, kind)
		}
	}
	wantEqual(t, p.stripe, before)
	return err
}

func (p *patient) wantRefused(t *testing.T, kind error, message string) {
	t.Helper()
	wantRefused(t, p.stripe, kind, message, func() error { _, err := p.repair(); return err })
}

func TestRepairASectorOnEachOfFiveDisks(t *testing.T) {
	p := largeStripe(t)
	p.lose(nil, Run{13, 50, 1}, Run{0, 10, 1}, Run{1, 20, 1}, Run{2, 30, 1}, Run{3, 40, 1})
	p.wantMended(t, lost(0, 10, 1, 3), lost(1, 20, 1, 3), lost(2, 30, 1, 3), lost(3, 40, 1, 3), lost(13, 50, 1, 3))
}

func TestRepairEveryKindOfDamageAtOnce(t *testing.T) {
	p := largeStripe(t)
	p.lose([]int{5}, Run{7, 101, 1}, Run{7, 100, 2}, Run{5, 0, 1})
	spoil(p.stripe[2][:1], p.stripe[12][1<<20-1:])
	p.wantMended(t, corrupt(2, 0, 1, 3), lost(5, 0, 100, 3), lost(5, 100, 2, 2), lost(5, 102, 154, 3),
		lost(7, 100, 2, 2), corrupt(12, 255, 1, 3))
}

func TestRepairARowWithNoSparesAndAShortSector(t *testing.T) {
	p := smallStripe(t)
	p.lose(nil, Run{0, 0, 1}, Run{4, 0, 1})
	p.stripe[1][9] = 'T'
	p.wantMended(t, lost(0, 0, 1, 0), corrupt(1, 2, 1, 2), lost(4, 0, 1, 0))
}

func TestRepairIsRefusedWholeAndForBothReasons(t *testing.T) {
	p := smallStripe(t)
	p.lose(nil, Run{0, 0, 3}, Run{1, 2, 1}, Run{2, 2, 1})
	p.stripe[2][4] = 'Y'
	p.wantUnmendable(t, BadRows{1, 1, ErrInconsistent}, BadRows{2, 1, ErrTooManyLosses})
	p.wantRefused(t, ErrInconsistent, "can't repair: disagreement in row 1, too many losses in row 2")
}

func TestRepairTwoCorruptSectorsOnlyInDifferentRows(t *testing.T) {
	p := largeStripe(t)
	spoil(p.stripe[1][100:101], p.stripe[2][200:201])
	p.wantUnmendable(t, BadRows{0, 1, ErrInconsistent})
	p.sectorSize = 128
	p.wantMended(t, corrupt(1, 0, 1, 4), corrupt(2, 1, 1, 4))
}

func TestRepairJoinsRowsThatLostDifferentShards(t *testing.T) {
	p := largeStripe(t)
	p.lose([]int{0, 1, 2, 3}, Run{4, 7, 2}, Run{9, 9, 1})
	p.wantUnmendable(t, BadRows{7, 3, ErrTooManyLosses})
	p.wantRefused(t, ErrTooManyLosses, "can't repair: too many losses in rows 7 to 9")
}

func TestRepairWithAnySectorSize(t *testing.T) {
	p := smallStripe(t)
	for _, p.sectorSize = range []int{1, 4, 1000} {
		p.wantMended(t)
	}
	p.lose(nil, Run{3, 0, 1})
	p.wantMended(t, lost(3, 0, 1, 1))

	// The sector now holds the right bytes, and is still reported.
	p.wantMended(t, lost(3, 0, 1, 1))
}

func TestRepairRefusesBadArguments(t *testing.T) {
	p := smallStripe(t)
	p.stripe[1][9] = 'T'

	p.sectorSize = 0
	p.wantRefused(t, ErrInvalidArgument, "a sector has 1 or more bytes, and not 0")
	p.sectorSize = 4
	for _, run := range []Run{{0, 2, 2}, {0, -1, 1}, {0, 0, 0}} {
		p.unreadable = []Run{run}
		p.wantRefused(t, ErrInvalidArgument, "unreadable run 0 is empty, or reaches outside the stripe")
	}
	p.unreadable = []Run{{5, 0, 1}}
	p.wantRefused(t, ErrInvalidArgument, "there's no shard 5")

	p.unreadable, p.missing, p.stripe[4] = nil, []int{4}, nil
	p.wantRefused(t, ErrInvalidArgument, "buffers 0 and 4 differ in size")
	p.missing, p.stripe[4] = nil, p.stripe[3]
	p.wantRefused(t, ErrOverlap, "buffers 3 and 4 overlap")
	p.stripe = p.stripe[:4]
	p.wantRefused(t, ErrInvalidArgument, "got 4 buffers, and need 5")
}

func TestALongRefusalHasEveryRowButAShortMessage(t *testing.T) {
	p := encoded(t, blank(2, 20), 1, 1)
	var want []BadRows
	for row := 0; row < 20; row += 2 {
		p.stripe[0][row] = 1
		want = append(want, BadRows{row, 1, ErrInconsistent})
	}
	if err := p.wantUnmendable(t, want...); !strings.HasSuffix(err.Error(), "in row 14, and 2 more") {
		t.Fatal(err)
	}
}

func TestARefusalCountsAsAReasonThatItsMessageLeavesOut(t *testing.T) {
	p := encoded(t, blank(2, 20), 1, 1)
	var want []BadRows
	for row := 0; row <= 14; row += 2 {
		p.stripe[0][row] = 1
		want = append(want, BadRows{row, 1, ErrInconsistent})
	}
	p.lose(nil, Run{0, 16, 1}, Run{1, 16, 1})
	err := p.wantUnmendable(t, append(want, BadRows{16, 1, ErrTooManyLosses})...)
	if !strings.HasSuffix(err.Error(), "disagreement in row 14, and 1 more") {
		t.Fatal(err)
	}
}

func TestRepairWithTheMostSpares(t *testing.T) {
	p := encoded(t, append(shardsOf("abcd"), blank(255, 4)...), 1, 4)
	copies := slices.Repeat(shardsOf("abcd"), 256)

	p.lose([]int{0})
	p.wantMended(t, lost(0, 0, 1, 254))
	wantEqual(t, p.stripe, copies)

	p.missing = nil
	copy(p.stripe[255], "Xbcd")
	p.wantMended(t, corrupt(255, 0, 1, 255))
	wantEqual(t, p.stripe, copies)
}
