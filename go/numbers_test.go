package shards

import (
	"errors"
	"fmt"
	"math"
	"slices"
	"testing"
)

// Each of these would be taken for 0 if it were cut to fewer bits on its way to the library.
var falseZeros = []int{1 << 8, 1 << 16, 1 << 32, -1 << 32, 1 << 62, math.MinInt}

func TestAHugeShardNumberIsRefused(t *testing.T) {
	code := newCode(t, 3, 2)
	stripe := modelStripe(3, 2, 10)
	spoil(stripe[0])
	costs := make([]uint64, 5)

	for _, number := range falseZeros {
		missing := []int{number}
		noSuchShard := fmt.Sprintf("there's no shard %d", number)
		wantRefused(t, stripe, ErrInvalidArgument, noSuchShard, func() error {
			return code.Rebuild(stripe, missing, costs)
		})
		wantRefused(t, stripe, ErrInvalidArgument, noSuchShard, func() error {
			return code.Verify(stripe, missing)
		})
		wantRefused(t, stripe, ErrInvalidArgument, noSuchShard, func() error {
			_, err := code.Choose(missing, costs)
			return err
		})
		wantRefused(t, stripe, ErrInvalidArgument, fmt.Sprintf("%d isn't a data shard", number), func() error {
			return code.Update(number, stripe[0], stripe[1], stripe[3:])
		})
	}
}

func TestEveryBitOfARepairsNumbersCounts(t *testing.T) {
	const badRun = "unreadable run 0 is empty, or reaches outside the stripe"
	f := smallStripe(t)
	for _, number := range falseZeros {
		noSuchShard := fmt.Sprintf("there's no shard %d", number)
		for run, message := range map[Run]string{
			{number, 0, 1}: noSuchShard, {0, number, 1}: badRun, {0, 0, number + 1}: badRun, {0, 1, math.MaxInt}: badRun,
		} {
			f.missing, f.unreadable = nil, []Run{run}
			f.wantRefused(t, ErrInvalidArgument, message)
		}
		f.missing, f.unreadable = []int{number}, nil
		f.wantRefused(t, ErrInvalidArgument, noSuchShard)
	}

	for _, f.sectorSize = range []int{1<<32 + 1, math.MaxInt} {
		f.lose([]int{0})
		f.wantMended(t, lost(0, 0, 1, 1))
	}
}

func TestEveryBitOfAWritesNumbersCounts(t *testing.T) {
	f := smallStripe(t)
	refused := func(message string, write Write) {
		t.Helper()
		wantRefused(t, f.stripe, ErrInvalidArgument, message, func() error {
			return f.code.UpdateQueue([]Write{write}, f.stripe[3:])
		})
	}
	for _, number := range append(falseZeros, math.MaxInt) {
		refused("write 0 isn't to a data shard", write(number, 0, "ab", "AB"))
		if number < 0 {
			refused("write 0 has a negative offset", write(0, number, "ab", "AB"))
		} else {
			refused("write 0 reaches past the end of the parity", write(0, number, "ab", "AB"))
		}
	}

	must(t, newCode(t, 3, 0).UpdateQueue([]Write{write(0, math.MaxInt, "ab", "AB")}, nil))
}

func TestAHugeLayoutIsRefused(t *testing.T) {
	for _, number := range falseZeros {
		for _, layout := range [][2]int{{number + 3, 2}, {3, number + 2}} {
			if _, err := New(layout[0], layout[1]); !errors.Is(err, ErrInvalidArgument) {
				t.Errorf("%v: got %v", layout, err)
			}
		}
	}
}

func TestEveryBitOfACostCounts(t *testing.T) {
	costs := []uint64{0, math.MaxUint64, math.MaxUint64 - 1, 1 << 63, 1 << 32, 1}
	chosen, err := newCode(t, 4, 2).Choose([]int{0}, costs)
	if err != nil || !slices.Equal(chosen, []int{5, 4, 3, 2}) {
		t.Fatal(chosen, err)
	}
}
