import ./model

test "every product agrees with long multiplication" {
  for a in 0..256 {
    for b in 0..256 { expect multiply(u8(a), u8(b)) == model.product(u8(a), u8(b)) }
  }
}

test "a negative power is an inverse" {
  for a in 1..256 { expect multiply(u8(a), power(-Int(logarithm(u8(a))))) == 1 }
}
