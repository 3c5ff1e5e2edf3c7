// The rules for `Verify`.

part of proved

// Damage isn't missed at an offset that has no more wrong bytes than there are spares. If it has
// fewer, and a shard is blamed, then no other shard is wrong there.
pub proof fn verify_misses_no_damage(
  layout: Layout,
  encoded: [Span],
  original: [[u8]],
  shards: [[u8]],
  addresses: [u64],
  missing: [Int],
  at: Size,
) {
  require original.size == layout.total(), addresses.size == shards.size
  claim if Plan.encode(layout, encoded) returns encoding
      and survivors.remaining(layout, missing) returns present
      and was_encoded(encoding, original, shards, present)
      and verify(layout, shards, addresses, missing) returns verdict
      and at < encoding.size {
    spec wrong = wrong_count(column_at(shards, at), column_at(original, at), present)
    spec spare = present.size - layout.data_shards
    match verdict {
      :consistent => wrong == 0 or wrong > spare
      :corrupt(blamed) => wrong >= spare or every number in present {
        number == blamed or shards[number][at] == original[number][at]
      }
      :inconsistent => true
    }
  }

  if Plan.encode(layout, encoded) returns encoding
      and survivors.remaining(layout, missing) returns present
      and was_encoded(encoding, original, shards, present)
      and verify(layout, shards, addresses, missing) returns verdict
      and at < encoding.size {
    (column, right) = (column_at(shards, at), column_at(original, at))
    encoding_follows_a_polynomial(layout, encoded, right)
    p = through(layout.data_numbers(), right[..layout.data_shards])
    few_wrong_bytes_show(layout, column, right, present, p)
    if verdict is :corrupt(blamed) {
      one_is_left_out(present, blamed)
      fewer_are_wrong(column, right, present, blamed)
      few_wrong_bytes_show(layout, column, right, all_but(present, blamed), p)
    }
  }
}

// Only `suspect` may have changed since the stripe was encoded. If it hasn't, or it's missing, the
// stripe passes. Otherwise two spares name it, and one says just that something is wrong.
pub proof fn verify_names_the_corrupt_shard(
  layout: Layout,
  encoded: [Span],
  original: [[u8]],
  shards: [[u8]],
  addresses: [u64],
  missing: [Int],
  suspect: u8,
) {
  require original.size == layout.total(), addresses.size == shards.size
  claim if Plan.encode(layout, encoded) returns encoding
      and survivors.remaining(layout, missing) returns present
      and was_encoded(encoding, original, shards, present)
      and verify(layout, shards, addresses, missing) returns verdict
      and (every number in present { number == suspect or shards[number] == original[number] }) {
    if not present.has(suspect) or shards[suspect] == original[suspect] {
      verdict is :consistent
    } else if present.size - layout.data_shards >= 2 {
      verdict is :corrupt(blamed) and blamed == suspect
    } else {
      verdict is :inconsistent
    }
  }

  if Plan.encode(layout, encoded) returns encoding
      and survivors.remaining(layout, missing) returns present
      and was_encoded(encoding, original, shards, present)
      and verify(layout, shards, addresses, missing) returns verdict
      and (every number in present { number == suspect or shards[number] == original[number] }) {
    if not present.has(suspect) or shards[suspect] == original[suspect] {
      intact_shards_agree(layout, encoded, original, shards, present)
    } else {
      one_is_left_out(present, suspect)
      intact_shards_agree(layout, encoded, original, shards, all_but(present, suspect))
      prove every at in 0..encoding.size {
        if shards[suspect][at] != original[suspect][at] {
          verdict is not :consistent and (if verdict is :corrupt(blamed) { blamed == suspect })
        }
      } by {
        fewer_are_wrong(column_at(shards, at), column_at(original, at), present, suspect)
        prove wrong_count(column_at(shards, at), column_at(original, at), present) == 1
        verify_misses_no_damage(layout, encoded, original, shards, addresses, missing, at)
      }
    }
  }
}
