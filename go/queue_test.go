package shards

import (
	"fmt"
	"testing"
)

func TestSmallQueues(t *testing.T) {
	const unchanged = "[7f 78 79 72 73 6c 26 2b 28 2d 49 6a 6b 7c 7d 9e 38 73 7e 51]"
	for name, queue := range map[string]struct {
		from, to int
		writes   []Write
		want     string
	}{
		"apart": {0, 10, twoWrites(),
			"[5f 58 79 72 73 6c 26 2d 22 27 b4 97 6b 7c 7d 9e 38 67 42 6d]"},
		"two shards at one offset": {0, 10, []Write{write(0, 2, "cdef", "CDEF"), write(1, 4, "opq", "***")},
			"[7f 78 59 52 16 16 7d 2b 28 2d 49 6a 96 81 92 89 da 73 7e 51]"},
		"one shard": {0, 10, []Write{write(1, 6, "qr", "QR"), write(1, 0, "k", "K"), write(1, 3, "nop", "NOP")},
			"[5f 78 79 52 53 4c 06 0b 28 2d 54 6a 6b 61 60 83 25 6e 7e 51]"},
		"part of the parity": {4, 8, []Write{write(2, 1, "z0", "!?"), write(0, 3, "h", "H")},
			"[7f 78 79 72 73 37 29 0b 28 2d 49 6a 6b 7c 7d 59 1a 8e 7e 51]"},
		"no writes": {0, 10, nil, unchanged},
		"no bytes":  {0, 10, []Write{write(0, 10, "", "")}, unchanged},
	} {
		t.Run(name, func(t *testing.T) {
			f, given := smallStripe(t), clone(bytesOf(queue.writes))
			must(t, f.code.UpdateQueue(queue.writes, partOf(f.stripe[3:], queue.from, queue.to)))
			if got := fmt.Sprintf("[% x % x]", f.stripe[3], f.stripe[4]); got != queue.want {
				t.Fatalf("got %s, want %s", got, queue.want)
			}
			wantEqual(t, bytesOf(queue.writes), given)
		})
	}
}

func TestAQueueWithNoParity(t *testing.T) {
	must(t, newCode(t, 3, 0).UpdateQueue(twoWrites(), nil))
}

// A call to Update for each write would be wrong for all of these but the last.
func TestWritesToTheSameBytes(t *testing.T) {
	for after, writes := range map[string][]Write{
		"**mnopqrst": {write(1, 0, "kl", "KL"), write(1, 0, "kl", "**")},
		"klMN***rst": {write(1, 2, "mnop", "MNOP"), write(1, 4, "opq", "***")},
		"klMNOP*rst": {write(1, 4, "opq", "***"), write(1, 2, "mnop", "MNOP")},
		"kLM*-PQrst": {write(1, 1, "lmnopq", "LMNOPQ"), write(1, 3, "no", "**"), write(1, 4, "o", "-")},
		"klmnopqrst": {write(1, 9, "t", "T"), write(1, 9, "t", "t")},
		// The second write's old bytes are those that the first one left.
		"klmnopqR**": {write(1, 7, "rs", "RS"), write(1, 8, "St", "**")},
	} {
		t.Run(after, func(t *testing.T) {
			f := smallStripe(t)
			must(t, f.code.UpdateQueue(writes, f.stripe[3:]))
			copy(f.stripe[1], after)
			must(t, f.code.Verify(f.stripe, nil))
		})
	}
}

func TestQueueRefusals(t *testing.T) {
	f := smallStripe(t)
	parity := f.stripe[3:]
	refused := func(kind error, message string, writes []Write, parity ...[]byte) {
		t.Helper()
		wantRefused(t, append(bytesOf(writes), f.stripe...), kind, message, func() error {
			return f.code.UpdateQueue(writes, parity)
		})
	}

	for message, second := range map[string]Write{
		"write 1 isn't to a data shard":                     write(3, 0, "k", "K"),
		"write 1 has a negative offset":                     write(1, -1, "k", "K"),
		"write 1 reaches past the end of the parity":        write(1, 9, "tu", "TU"),
		"write 1 has old and new bytes that differ in size": write(1, 0, "kl", "K"),
	} {
		refused(ErrInvalidArgument, message, []Write{write(0, 0, "ab", "AB"), second}, parity...)
	}

	// These buffers have room after their ends, which isn't the library's to write.
	refused(ErrInvalidArgument, "write 0 reaches past the end of the parity", twoWrites(), partOf(parity, 0, 9)...)
	refused(ErrInvalidArgument, "write 0 reaches past the end of the parity", []Write{write(0, 11, "", "")}, parity...)

	refused(ErrInvalidArgument, "got 5 buffers, and need 6", twoWrites(), parity[0])
	refused(ErrInvalidArgument, "got 3 buffers, and need 2", nil, f.stripe[2:]...)
	refused(ErrInvalidArgument, "buffers 0 and 1 differ in size", nil, parity[0], parity[1][1:])
	refused(ErrOverlap, "buffers 0 and 1 overlap", nil, parity[0], parity[0])

	writes := twoWrites()
	writes[1].After = parity[0][8:]
	refused(ErrOverlap, "buffers 3 and 4 overlap", writes, parity...)
	writes[1].After = writes[0].After[1:]
	refused(ErrOverlap, "buffers 1 and 3 overlap", writes, parity...)
}

func TestAQueueWithNoParityBuffersIsStillChecked(t *testing.T) {
	refused := func(code *Code, message string, writes ...Write) {
		t.Helper()
		wantRefused(t, bytesOf(writes), ErrInvalidArgument, message, func() error { return code.UpdateQueue(writes, nil) })
	}
	refused(newCode(t, 3, 2), "got 2 buffers, and need 4", write(0, 0, "ab", "AB"))
	refused(newCode(t, 3, 0), "write 0 isn't to a data shard", write(3, 0, "ab", "AB"))
}

func TestAQueueOnLargeShardsMatchesItsUpdates(t *testing.T) {
	code, stripe := newCode(t, 10, 4), randomStripe(10, 4, 64<<20)
	must(t, code.Encode(stripe))
	writes, want := spacedWrites(stripe[:10], 64, 1<<20), clone(stripe[10:])
	must(t, updateEach(code, writes, want))
	must(t, code.UpdateQueue(writes, stripe[10:]))
	wantEqual(t, stripe[10:], want)
}
