package shards

// A slow, plain Reed-Solomon code for the tests to compare with. It calls none of the library.

import "math/rand/v2"

func multiply(a, b byte) (product byte) {
	for ; b != 0; b >>= 1 {
		product ^= a * (b & 1)
		a = a<<1 ^ 0x1d*(a>>7)
	}
	return product
}

// modelStripe makes a valid stripe without the library. At each offset, shard i holds the value at
// i of a random polynomial.
func modelStripe(data, parity, size int) [][]byte {
	rng := rand.New(rand.NewPCG(uint64(data<<8+parity), uint64(size)))
	stripe := blank(data+parity, size)
	for at := range size {
		for range data {
			coefficient := byte(rng.Uint32())
			for i, shard := range stripe {
				shard[at] = multiply(shard[at], byte(i)) ^ coefficient
			}
		}
	}
	return stripe
}
