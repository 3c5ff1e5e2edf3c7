package shards

// Writes, and ways to apply them, that several files of tests share.

import (
	"bytes"
	"math/rand/v2"
	"testing"
)

func write(shard, offset int, before, after string) Write {
	return Write{shard, offset, []byte(before), []byte(after)}
}

func twoWrites() []Write { return []Write{write(2, 7, "123", "789"), write(0, 0, "ab", "AB")} }

// spacedWrites puts 4096 random bytes in each data shard in turn, with this step between offsets.
func spacedWrites(data [][]byte, count, step int) []Write {
	source := rand.NewChaCha8([32]byte{1})
	writes := make([]Write, count)
	for i := range writes {
		shard, offset := i%len(data), i*step
		writes[i] = Write{shard, offset, bytes.Clone(data[shard][offset:][:4096]), make([]byte, 4096)}
		source.Read(writes[i].After)
	}
	return writes
}

// randomWrites returns writes of up to `longest` bytes, whose old bytes are copied from the data.
func randomWrites(rng *rand.Rand, data [][]byte, count, longest int) []Write {
	writes := make([]Write, count)
	for i := range writes {
		shard := rng.IntN(len(data))
		offset := rng.IntN(len(data[shard]) + 1)
		after := make([]byte, rng.IntN(min(longest, len(data[shard])-offset)+1))
		for at := range after {
			after[at] = byte(rng.Uint32())
		}
		writes[i] = Write{shard, offset, bytes.Clone(data[shard][offset:][:len(after)]), after}
	}
	return writes
}

// bytesOf returns the writes' old and new bytes.
func bytesOf(writes []Write) (buffers [][]byte) {
	for _, write := range writes {
		buffers = append(buffers, write.Before, write.After)
	}
	return buffers
}

// updateEach makes a call to Update for each write.
func updateEach(code *Code, writes []Write, parity [][]byte) error {
	parts := make([][]byte, len(parity))
	for _, write := range writes {
		for t, buffer := range parity {
			parts[t] = buffer[write.Offset:][:len(write.After)]
		}
		if err := code.Update(write.Shard, write.Before, write.After, parts); err != nil {
			return err
		}
	}
	return nil
}

// wantFlushed updates the parity and then writes the data in order, as the daemon does. The stripe
// has to end up as encoding it again would leave it.
func wantFlushed(t *testing.T, code *Code, stripe [][]byte, data int, writes []Write) {
	t.Helper()
	must(t, code.UpdateQueue(writes, stripe[data:]))
	for _, write := range writes {
		copy(stripe[write.Shard][write.Offset:], write.After)
	}
	want := clone(stripe)
	must(t, code.Encode(want))
	wantEqual(t, stripe, want)
}
