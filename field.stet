// Arithmetic on bytes, in the field GF(256). Adding and subtracting are both `^`.

// What x^8 reduces to. The modulus is x^8 + x^4 + x^3 + x^2 + 1, or 0x11d.
const reduction: u8 = 0x1d

// The powers of 2 repeat after this many, and take in every byte but 0.
const period = 255

const powers = make_powers()
const logarithms = make_logarithms()

fn double(a: u8) -> u8 {
  (a <<% 1) ^ (if a >= 0x80 { reduction } else { 0 })
}

fn make_powers() -> [u8; period] {
  var table = [u8(1); period]
  for n in 1..period { table[n] = double(table[n - 1]) }
  table
}

fn make_logarithms() -> [u8; 256] {
  var table = [u8(0); 256]
  for n in 0..period { table[powers[n]] = u8(n) }
  table
}

// Returns 2 to the power n. A negative n divides.
pub fn power(n: Int) -> u8 { powers[n.floor_mod(period)] }

// Undoes `power`. 0 has no logarithm, and gives 0, so a sum of logarithms skips a factor that's 0.
pub fn logarithm(a: u8) -> u8 { logarithms[a] }

pub fn multiply(a: u8, b: u8) -> u8 {
  if a == 0 or b == 0 { 0 } else { power(Int(logarithm(a)) + logarithm(b)) }
}
