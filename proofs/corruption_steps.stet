// The terms and lemmas for the proofs about `verify`. None of this is compiled.

part of corruption

// At each offset in start..end, the first `count` spares have the bytes that the basis gives them.
spec fn spares_match(
  shards: [[u8]],
  basis: [u8],
  spares: [u8],
  count: Int,
  start: Int,
  end: Int,
) -> Bool {
  every i, spare in spares {
    every at in start..end {
      i >= count or is_predicted(column_at(shards, at), basis, spare)
    }
  }
}

// The kernel's output for a spare is right just where that spare has the byte that it should.
proof fn sum_predicts(shards: [[u8]], basis: [u8], sources: [[u8]], spare: u8, row: [u8], at: Int) {
  require basis.all_distinct(number => number), not basis.has(spare), is_row(row, basis, spare)
  require spare < shards.size, sources.size == basis.size
  require every j, number in basis { number < shards.size and sources[j] == shards[number] }
  claim is_predicted(column_at(shards, at), basis, spare)
    == (weighted_sum(row, column_at(sources, at)) == byte_at(shards[spare], at))

  prove column_at(sources, at) == bytes_of(column_at(shards, at), basis)

  sum_is_value(basis, column_at(sources, at), spare, row)
}

// Leaving out one shard leaves each of the others, once.
pub proof fn one_is_left_out(numbers: [u8], left_out: u8) {
  require numbers.all_distinct(number => number)
  claim all_but(numbers, left_out).size == numbers.size - if numbers.has(left_out) { 1 } else { 0 }
  claim all_but(numbers, left_out).all_distinct(number => number)
  claim every number: u8 {
    all_but(numbers, left_out).has(number) == (numbers.has(number) and number != left_out)
  }

  if numbers.last() is some(last) {
    earlier = numbers[..numbers.size - 1]
    one_is_left_out(earlier, left_out)
  }
}

// Leaving out a shard takes its byte out of the count, if that's wrong.
pub proof fn fewer_are_wrong(column: [u8], right: [u8], numbers: [u8], left_out: u8) {
  require numbers.all_distinct(number => number)
  claim wrong_count(column, right, numbers)
    == wrong_count(column, right, all_but(numbers, left_out))
      + if numbers.has(left_out) and byte_at(column, left_out) != byte_at(right, left_out) {
        1
      } else {
        0
      }

  if numbers.last() is some(last) {
    earlier = numbers[..numbers.size - 1]
    fewer_are_wrong(column, right, earlier, left_out)
  }
}

// Shards that lie on any one polynomial agree.
pub proof fn agrees_if_right(layout: Layout, column: [u8], numbers: [u8], p: [u8]) {
  require p.size <= layout.data_shards <= numbers.size, numbers.all_distinct(number => number)
  require every number in numbers { byte_at(column, number) == value_at(p, number) }
  claim agree_in(layout, column, numbers)

  basis = numbers[..layout.data_shards]
  basis_is_predicted(column, basis)
  prove every spare in numbers { is_predicted(column, basis, spare) } by {
    points_decide(p, through(basis, bytes_of(column, basis)), basis, spare)
  }
}

// If the shards agree and `data_shards` of them are right, those fix the polynomial, so all are
// right.
pub proof fn few_wrong_bytes_show(
  layout: Layout,
  column: [u8],
  right: [u8],
  numbers: [u8],
  p: [u8],
) {
  require p.size <= layout.data_shards, numbers.all_distinct(number => number)
  require every number in numbers { byte_at(right, number) == value_at(p, number) }
  claim if agree_in(layout, column, numbers)
      and wrong_count(column, right, numbers) <= numbers.size - layout.data_shards {
    every number in numbers { byte_at(column, number) == byte_at(right, number) }
  }

  if agree_in(layout, column, numbers)
      and wrong_count(column, right, numbers) <= numbers.size - layout.data_shards {
    basis = numbers[..layout.data_shards]
    q = through(basis, bytes_of(column, basis))
    intact = numbers.filter(number => byte_at(column, number) == byte_at(right, number))
    basis_is_predicted(column, basis)

    // The intact shards lie on both p and q, and there are enough of them to make those the same.
    prove intact.size >= layout.data_shards
    prove every number in numbers { value_at(p, number) == value_at(q, number) } by {
      points_decide(p, q, intact, number)
    }
  }
}

proof fn basis_is_predicted(column: [u8], basis: [u8]) {
  require basis.all_distinct(number => number)
  claim every number in basis { is_predicted(column, basis, number) }

  prove every i, number in basis { is_predicted(column, basis, number) } by {
    passes_through(basis, bytes_of(column, basis), i)
  }
}
