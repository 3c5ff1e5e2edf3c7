// A slow, plain Reed-Solomon code for the tests to compare with. It calls none of the library.

import random

// Multiplies two polynomials over GF(2), and then takes the remainder by 0x11d.
pub fn product(a: u8, b: u8) -> u8 {
  var wide: u16 = 0
  for bit in 0..8 {
    if (b >> bit) & 1 == 1 { wide ^= u16(a) << bit }
  }

  for bit in reverse 8..15 {
    if (wide >> bit) & 1 == 1 { wide ^= u16(0x11d) << (bit - 8) }
  }

  u8(wide)
}

// The value at x of a polynomial, whose constant term comes first.
pub fn evaluate(coefficients: [u8], x: u8) -> u8 {
  var value: u8 = 0
  for coefficient in reverse coefficients { value = product(value, x) ^ coefficient }
  value
}

pub fn random_bytes(edit rng: random.Rng, size: Size) -> List<u8> {
  var bytes = List<u8>()
  for _ in 0..size { bytes.push(u8(rng.below(256))) }
  bytes
}

// Makes a valid stripe straight from the definition, with a random polynomial at each offset.
pub fn random_stripe(seed: Int, data_shards: Size, total: Size, size: Size) -> List<List<u8>> {
  var rng = random.new(seed)
  polynomials = List.filled_by(size, _ => random_bytes(edit rng, data_shards))
  List.filled_by(total, shard => polynomials.map(polynomial => evaluate(polynomial, u8(shard))))
}
