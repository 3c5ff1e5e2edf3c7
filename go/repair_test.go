package shards

import (
	"slices"
	"strings"
	"testing"
)

func TestRepairASectorOnEachOfFiveDisks(t *testing.T) {
	f := largeStripe(t)
	f.lose(nil, Run{13, 50, 1}, Run{0, 10, 1}, Run{1, 20, 1}, Run{2, 30, 1}, Run{3, 40, 1})
	f.wantMended(t, lost(0, 10, 1, 3), lost(1, 20, 1, 3), lost(2, 30, 1, 3), lost(3, 40, 1, 3), lost(13, 50, 1, 3))
}

func TestRepairEveryKindOfDamageAtOnce(t *testing.T) {
	f := largeStripe(t)
	f.lose([]int{5}, Run{7, 101, 1}, Run{7, 100, 2}, Run{5, 0, 1})
	spoil(f.stripe[2][:1], f.stripe[12][1<<20-1:])
	f.wantMended(t, corrupt(2, 0, 1, 3), lost(5, 0, 100, 3), lost(5, 100, 2, 2), lost(5, 102, 154, 3),
		lost(7, 100, 2, 2), corrupt(12, 255, 1, 3))
}

func TestRepairARowWithNoSparesAndAShortSector(t *testing.T) {
	f := smallStripe(t)
	f.lose(nil, Run{0, 0, 1}, Run{4, 0, 1})
	f.stripe[1][9] = 'T'
	f.wantMended(t, lost(0, 0, 1, 0), corrupt(1, 2, 1, 2), lost(4, 0, 1, 0))
}

func TestRepairIsRefusedWholeAndForBothReasons(t *testing.T) {
	f := smallStripe(t)
	f.lose(nil, Run{0, 0, 3}, Run{1, 2, 1}, Run{2, 2, 1})
	f.stripe[2][4] = 'Y'
	f.wantUnmendable(t, BadRows{1, 1, ErrInconsistent}, BadRows{2, 1, ErrTooManyLosses})
	f.wantRefused(t, ErrInconsistent, "can't repair: disagreement in row 1, too many losses in row 2")
}

func TestRepairTwoCorruptSectorsOnlyInDifferentRows(t *testing.T) {
	f := largeStripe(t)
	spoil(f.stripe[1][100:101], f.stripe[2][200:201])
	f.wantUnmendable(t, BadRows{0, 1, ErrInconsistent})
	f.sectorSize = 128
	f.wantMended(t, corrupt(1, 0, 1, 4), corrupt(2, 1, 1, 4))
}

func TestRepairJoinsRowsThatLostDifferentShards(t *testing.T) {
	f := largeStripe(t)
	f.lose([]int{0, 1, 2, 3}, Run{4, 7, 2}, Run{9, 9, 1})
	f.wantUnmendable(t, BadRows{7, 3, ErrTooManyLosses})
	f.wantRefused(t, ErrTooManyLosses, "can't repair: too many losses in rows 7 to 9")
}

func TestRepairWithAnySectorSize(t *testing.T) {
	f := smallStripe(t)
	for _, f.sectorSize = range []int{1, 4, 1000} {
		f.wantMended(t)
	}
	f.lose(nil, Run{3, 0, 1})
	f.wantMended(t, lost(3, 0, 1, 1))

	// The sector now holds the right bytes, and is still reported.
	f.wantMended(t, lost(3, 0, 1, 1))
}

func TestRepairRefusesBadArguments(t *testing.T) {
	f := smallStripe(t)
	f.stripe[1][9] = 'T'

	f.sectorSize = 0
	f.wantRefused(t, ErrInvalidArgument, "a sector has 1 or more bytes, and not 0")
	f.sectorSize = 4
	for _, run := range []Run{{0, 2, 2}, {0, -1, 1}, {0, 0, 0}} {
		f.unreadable = []Run{run}
		f.wantRefused(t, ErrInvalidArgument, "unreadable run 0 is empty, or reaches outside the stripe")
	}
	f.unreadable = []Run{{5, 0, 1}}
	f.wantRefused(t, ErrInvalidArgument, "there's no shard 5")

	f.unreadable, f.missing, f.stripe[4] = nil, []int{4}, nil
	f.wantRefused(t, ErrInvalidArgument, "buffers 0 and 4 differ in size")
	f.missing, f.stripe[4] = nil, f.stripe[3]
	f.wantRefused(t, ErrOverlap, "buffers 3 and 4 overlap")
	f.stripe = f.stripe[:4]
	f.wantRefused(t, ErrInvalidArgument, "got 4 buffers, and need 5")
}

func TestALongRefusalHasEveryRowButAShortMessage(t *testing.T) {
	f := encoded(t, blank(2, 20), 1, 1)
	var want []BadRows
	for row := 0; row < 20; row += 2 {
		f.stripe[0][row] = 1
		want = append(want, BadRows{row, 1, ErrInconsistent})
	}
	if err := f.wantUnmendable(t, want...); !strings.HasSuffix(err.Error(), "in row 14, and 2 more") {
		t.Fatal(err)
	}
}

func TestARefusalCountsAsAReasonThatItsMessageLeavesOut(t *testing.T) {
	f := encoded(t, blank(2, 20), 1, 1)
	var want []BadRows
	for row := 0; row <= 14; row += 2 {
		f.stripe[0][row] = 1
		want = append(want, BadRows{row, 1, ErrInconsistent})
	}
	f.lose(nil, Run{0, 16, 1}, Run{1, 16, 1})
	err := f.wantUnmendable(t, append(want, BadRows{16, 1, ErrTooManyLosses})...)
	if !strings.HasSuffix(err.Error(), "disagreement in row 14, and 1 more") {
		t.Fatal(err)
	}
}

func TestRepairWithTheMostSpares(t *testing.T) {
	f := encoded(t, append(shardsOf("abcd"), blank(255, 4)...), 1, 4)
	copies := slices.Repeat(shardsOf("abcd"), 256)

	f.lose([]int{0})
	f.wantMended(t, lost(0, 0, 1, 254))
	wantEqual(t, f.stripe, copies)

	f.missing = nil
	copy(f.stripe[255], "Xbcd")
	f.wantMended(t, corrupt(255, 0, 1, 255))
	wantEqual(t, f.stripe, copies)
}
