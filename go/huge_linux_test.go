//go:build huge

package shards

// This takes some seconds, so test/huge.sh runs it apart from the other tests.

import "testing"

func TestAQueuedWriteOfOver4GiB(t *testing.T) {
	const chunkSize, last = 4 << 20, 1 << 32
	before, after := reserve(t, last+1, readOnly), reserve(t, last+1, readWrite)
	after[last] = 7
	parity := repeating(t, chunkSize, last/chunkSize+1)[:last+1]

	must(t, newCode(t, 1, 1).UpdateQueue([]Write{{0, 0, before, after}}, [][]byte{parity}))
	wantEqual(t, [][]byte{parity[:chunkSize], parity[last:]}, [][]byte{make([]byte, chunkSize), {7}})
}
