// The terms and lemmas for the proof of `find_mismatch`. None of this is compiled.

part of corruption

// At each offset in start..end, the first `count` spares have the bytes that the basis gives them.
spec fn spares_match(
  shards: [[u8]],
  basis: [u8],
  spares: [u8],
  count: Int,
  start: Int,
  end: Int,
) -> Bool {
  every i, spare in spares {
    every at in start..end {
      i >= count or is_predicted(column_at(shards, at), basis, spare)
    }
  }
}

// The kernel's output for a spare is right just where that spare has the byte that it should.
proof fn sum_predicts(shards: [[u8]], basis: [u8], sources: [[u8]], spare: u8, row: [u8], at: Int) {
  require basis.all_distinct(number => number), not basis.has(spare), is_row(row, basis, spare)
  require spare < shards.size, sources.size == basis.size
  require every j, number in basis { number < shards.size and sources[j] == shards[number] }
  claim is_predicted(column_at(shards, at), basis, spare)
    == (weighted_sum(row, column_at(sources, at)) == byte_at(shards[spare], at))

  prove column_at(sources, at) == bytes_of(column_at(shards, at), basis)

  sum_is_value(basis, column_at(sources, at), spare, row)
}

// Leaving out one shard leaves each of the others, once.
pub proof fn one_is_left_out(numbers: [u8], left_out: u8) {
  require numbers.all_distinct(number => number)
  claim all_but(numbers, left_out).size == numbers.size - if numbers.has(left_out) { 1 } else { 0 }
  claim all_but(numbers, left_out).all_distinct(number => number)
  claim every number: u8 {
    all_but(numbers, left_out).has(number) == (numbers.has(number) and number != left_out)
  }

  if numbers.last() is some(last) {
    earlier = numbers[..numbers.size - 1]
    prove numbers == earlier + [last]
    one_is_left_out(earlier, left_out)
  }
}
