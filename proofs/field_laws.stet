// Proves that the tables in field.stet follow the laws of a field. None of this is compiled.

import /field

// `field.multiply`, with its tables hidden so that they don't slow other proofs down.
pub spec fn times(a: u8, b: u8) -> u8 {
  opaque

  claim (result == 0) == (a == 0 or b == 0)

  field.multiply(a, b)
}

// The same for `field.power`.
pub spec fn exp(n: Int) -> u8 {
  opaque

  claim result != 0

  field.power(n.floor_mod(255))
}

// The same for `field.logarithm`.
pub spec fn log(a: u8) -> Int {
  opaque

  claim 0 <= result < 255
  claim if a == 0 { result == 0 } else { exp(result) == a }

  field.logarithm(a)
}

pub proof fn exp_adds(m: Int, n: Int) {
  claim times(exp(m), exp(n)) == exp(m + n)

  // A product adds its factors' logarithms, which here are m and n.
  log_undoes_exp(m)
  log_undoes_exp(n)
}

proof fn log_undoes_exp(n: Int) { claim log(exp(n)) == n.floor_mod(255) }

pub proof fn one_is_neutral(a: u8) { claim exp(0) == 1 and times(a, 1) == a }

// The two outer factors can change places.
pub proof fn swaps(a: u8, b: u8, c: u8) {
  claim times(a, times(b, c)) == times(b, times(a, c))

  // Both sides are the power of the sum of all three logarithms.
  exp_adds(log(b), log(c))
  exp_adds(log(a), log(b) + log(c))
  exp_adds(log(a), log(c))
  exp_adds(log(b), log(a) + log(c))
}

pub proof fn distributes(a: u8, b: u8, c: u8) {
  claim times(a ^ b, c) == times(a, c) ^ times(b, c)
  claim times(c, a ^ b) == times(c, a) ^ times(c, b)

  prove long_product(a ^ b, c) == long_product(a, c) ^ long_product(b, c) by bits

  // That carries over to the tables, since they give the same products.
  times_is_long_product(a ^ b, c)
  times_is_long_product(a, c)
  times_is_long_product(b, c)
}

proof fn times_is_long_product(a: u8, b: u8) {
  claim times(a, b) == long_product(a, b)

  prove are_products_right
}

// Multiplies a bit at a time, which plainly distributes over `^`.
fn long_product(a: u8, b: u8) -> u8 {
  var product: u8 = 0, shifted = a
  for bit in 0..8 {
    if (b >> bit) & 1 == 1 { product ^= shifted }
    shifted = (shifted <<% 1) ^ (if shifted >= 0x80 { u8(0x1d) } else { 0 })
  }

  product
}

// The compiler works this out, by trying every pair of bytes.
const are_products_right: Bool = check_products()

fn check_products() -> Bool {
  for a in 0..256 {
    for b in 0..256 {
      if field.multiply(u8(a), u8(b)) != long_product(u8(a), u8(b)) { return false }
    }
  }

  true
}
