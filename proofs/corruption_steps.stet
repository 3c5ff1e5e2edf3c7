// The terms and lemmas for the proofs about `verify`. None of this is compiled.

part of corruption

// The search's parts belong together, and its shards can be read up to `end`.
spec fn Search.is_ready(self, end: Int) -> Bool {
  @basis.size >= 1
    and are_readable(@shards, @basis, end)
    and are_readable(@shards, @spares, end)
    and @sources == @basis.map(number => @shards[number])
    and @weights.size == @spares.size
    and every i, spare in @spares {
      not @basis.has(spare) and are_weights(@weights[i], @basis, spare)
    }
}

// There's a buffer of at least this size for each of the kernel's outputs.
spec fn has_room(scratch: [List<u8>], size: Int) -> Bool {
  scratch.size == outputs_per_pass and every buffer in scratch { buffer.size >= size }
}

// At each offset in start..end, the first `count` spares have the bytes that the basis gives them.
spec fn Search.spares_match(self, count: Int, start: Int, end: Int) -> Bool {
  every i, spare in @spares {
    every at in start..end {
      i >= count or is_predicted(column_at(@shards, at), @basis, spare)
    }
  }
}

spec fn Search.has_mismatch(self, at: Int) -> Bool {
  any spare in @spares { not is_predicted(column_at(@shards, at), @basis, spare) }
}

// In start..end, each of one pass's spares is right just where it has its buffer's byte.
spec fn Search.are_predictions(
  self,
  first: Size,
  start: Size,
  end: Size,
  scratch: [List<u8>],
) -> Bool {
  has_room(scratch, end - start)
    and every i, spare in @spares[min(first, @spares.size)..].first_items(outputs_per_pass) {
      every at in start..end {
        is_predicted(column_at(@shards, at), @basis, spare)
          == (scratch[i][at - start] == byte_at(column_at(@shards, at), spare))
      }
    }
}

// The kernel's output for a spare is right just where that spare has the byte that it should.
proof fn sum_predicts(
  shards: [[u8]],
  basis: [u8],
  sources: [[u8]],
  spare: u8,
  weights: [u8],
  at: Int,
) {
  require basis.all_distinct(number => number),
    not basis.has(spare),
    are_weights(weights, basis, spare)
  require spare < shards.size, sources.size == basis.size
  require every j, number in basis { number < shards.size and sources[j] == shards[number] }
  claim is_predicted(column_at(shards, at), basis, spare)
    == (weighted_sum(weights, column_at(sources, at)) == byte_at(shards[spare], at))

  prove column_at(sources, at) == bytes_of(column_at(shards, at), basis)

  sum_is_value(basis, column_at(sources, at), spare, weights)
}

// Leaving out one shard leaves each of the others, once.
pub proof fn one_is_left_out(numbers: [u8], left_out: u8) {
  require numbers.all_distinct(number => number)
  claim all_but(numbers, left_out).size == numbers.size - if numbers.has(left_out) { 1 } else { 0 }
  claim all_but(numbers, left_out).all_distinct(number => number)
  claim every number: u8 {
    all_but(numbers, left_out).has(number) == (numbers.has(number) and number != left_out)
  }

  if numbers.last() is some(last) {
    earlier = numbers[..numbers.size - 1]
    one_is_left_out(earlier, left_out)
  }
}

// Leaving out a shard takes its byte out of the count, if that's wrong.
pub proof fn fewer_are_wrong(column: [u8], right: [u8], numbers: [u8], left_out: u8) {
  require numbers.all_distinct(number => number)
  claim wrong_count(column, right, numbers)
    == wrong_count(column, right, all_but(numbers, left_out))
      + if numbers.has(left_out) and byte_at(column, left_out) != byte_at(right, left_out) {
        1
      } else {
        0
      }

  if numbers.last() is some(last) {
    earlier = numbers[..numbers.size - 1]
    fewer_are_wrong(column, right, earlier, left_out)
  }
}

// Shards that lie on any one polynomial agree.
pub proof fn agrees_if_right(layout: Layout, column: [u8], numbers: [u8], p: [u8]) {
  require p.size <= layout.data_shards <= numbers.size, numbers.all_distinct(number => number)
  require every number in numbers { byte_at(column, number) == value_at(p, number) }
  claim agree_in(layout, column, numbers)

  basis = numbers[..layout.data_shards]
  basis_is_predicted(column, basis)
  prove every spare in numbers { is_predicted(column, basis, spare) } by {
    points_decide(p, through(basis, bytes_of(column, basis)), basis, spare)
  }
}

// If the shards agree and `data_shards` of them are right, those fix the polynomial, so all are
// right.
pub proof fn few_wrong_bytes_show(
  layout: Layout,
  column: [u8],
  right: [u8],
  numbers: [u8],
  p: [u8],
) {
  require p.size <= layout.data_shards, numbers.all_distinct(number => number)
  require every number in numbers { byte_at(right, number) == value_at(p, number) }
  claim if agree_in(layout, column, numbers)
      and wrong_count(column, right, numbers) <= numbers.size - layout.data_shards {
    every number in numbers { byte_at(column, number) == byte_at(right, number) }
  }

  if agree_in(layout, column, numbers)
      and wrong_count(column, right, numbers) <= numbers.size - layout.data_shards {
    basis = numbers[..layout.data_shards]
    q = through(basis, bytes_of(column, basis))
    intact = numbers.filter(number => byte_at(column, number) == byte_at(right, number))
    basis_is_predicted(column, basis)

    // The intact shards lie on both p and q, and there are enough of them to make those the same.
    prove intact.size >= layout.data_shards
    prove every number in numbers { value_at(p, number) == value_at(q, number) } by {
      points_decide(p, q, intact, number)
    }
  }
}

proof fn basis_is_predicted(column: [u8], basis: [u8]) {
  require basis.all_distinct(number => number)
  claim every number in basis { is_predicted(column, basis, number) }

  prove every i, number in basis { is_predicted(column, basis, number) } by {
    passes_through(basis, bytes_of(column, basis), i)
  }
}

// How far the last value is from the one that the others give it.
spec fn syndrome(numbers: [u8], values: [u8]) -> u8 {
  last = numbers.size - 1
  if last < 0 or values.size != numbers.size { return 0 }
  values[last] ^ weighted_sum(weights_for(numbers[..last], numbers[last]), values[..last])
}

spec fn weights_for(sources: [u8], target: u8) -> [u8] {
  sources.map(source => weight_of(sources, source, target))
}

// Each shard's byte, times its number's difference from `root`.
spec fn scaled_bytes_of(column: [u8], numbers: [u8], root: u8) -> [u8] {
  numbers.map(number => times(number ^ root, byte_at(column, number)))
}

// Say that all but the culprit lie on p. Scaled, they all lie on (x - culprit) p, and so does the
// culprit, whose byte becomes 0. With two spares, that polynomial is short enough to have no
// syndrome.
proof fn syndromes_name_the_culprit(layout: Layout, column: [u8], numbers: [u8], culprit: u8) {
  require numbers.size >= layout.data_shards + 2, numbers.all_distinct(number => number)
  claim if agree_in(layout, column, all_but(numbers, culprit)) {
    times(culprit, syndrome(numbers, bytes_of(column, numbers)))
      == syndrome(numbers, scaled_bytes_of(column, numbers, 0))
  }

  if agree_in(layout, column, all_but(numbers, culprit)) {
    one_is_left_out(numbers, culprit)
    agreeing_shards_lie_on_it(layout, column, all_but(numbers, culprit))
    p = polynomial_of(layout, column, all_but(numbers, culprit))
    prove every number in all_but(numbers, culprit) {
      byte_at(column, number) == value_at(p, number)
    }

    q = add_multiple([0] + p, culprit, p)
    values = scaled_bytes_of(column, numbers, culprit)
    prove every j, number in numbers { values[j] == value_at(q, number) } by {
      values_add([0] + p, culprit, p, number)
      prove ([u8(0)] + p)[1..] == p
      distributes(number, culprit, value_at(p, number))
    }

    last = numbers.size - 1
    weights = weights_for(numbers[..last], numbers[last])
    recovers(q, numbers[..last], values[..last], numbers[last], weights)
    scaling_distributes(weights, column, numbers, culprit, last)
    (byte, sum) =
      (byte_at(column, numbers[last]), weighted_sum(weights, bytes_of(column, numbers)[..last]))
    (own, others) = (
      times(numbers[last], byte),
      weighted_sum(weights, scaled_bytes_of(column, numbers, 0)[..last]),
    )
    distributes(numbers[last], culprit, byte)
    prove own ^ times(culprit, byte) == others ^ times(culprit, sum)
    distributes(byte, sum, culprit)
    changes_sides(own, times(culprit, byte), others, times(culprit, sum))
  }
}

// Say that all but the culprit lie on p. If there's no syndrome, all the shards lie on the
// polynomial through all but the last, which the others make the same as p.
proof fn one_wrong_byte_shows(layout: Layout, column: [u8], numbers: [u8], culprit: u8) {
  require numbers.size > layout.data_shards, numbers.all_distinct(number => number)
  claim if agree_in(layout, column, all_but(numbers, culprit))
      and syndrome(numbers, bytes_of(column, numbers)) == 0 {
    agree_in(layout, column, numbers)
  }

  others = all_but(numbers, culprit)
  if agree_in(layout, column, others) and syndrome(numbers, bytes_of(column, numbers)) == 0 {
    last = numbers.size - 1
    basis = numbers[..last]
    (p, q) = (polynomial_of(layout, column, others), through(basis, bytes_of(column, basis)))
    one_is_left_out(numbers, culprit)
    agreeing_shards_lie_on_it(layout, column, others)
    basis_is_predicted(column, basis)
    prove bytes_of(column, numbers)[..last] == bytes_of(column, basis)
    sum_is_value(basis, bytes_of(column, basis), numbers[last], weights_for(basis, numbers[last]))
    prove every number in numbers { byte_at(column, number) == value_at(q, number) }
    points_decide(p, q, others, culprit)
    agrees_if_right(layout, column, numbers, p)
  }
}

// Shards that agree still do when a spare one is left out.
proof fn the_rest_agree(layout: Layout, column: [u8], numbers: [u8], left_out: u8) {
  require numbers.size > layout.data_shards, numbers.all_distinct(number => number)
  require agree_in(layout, column, numbers)
  claim agree_in(layout, column, all_but(numbers, left_out))

  one_is_left_out(numbers, left_out)
  agreeing_shards_lie_on_it(layout, column, numbers)
  agrees_if_right(
    layout,
    column,
    all_but(numbers, left_out),
    polynomial_of(layout, column, numbers),
  )
}

proof fn changes_sides(a: u8, b: u8, c: u8, d: u8) {
  claim (a ^ b == c ^ d) == (a ^ c == b ^ d) by bits
}

proof fn scaling_distributes(weights: [u8], column: [u8], numbers: [u8], root: u8, count: Int) {
  require 0 <= count <= numbers.size, count <= weights.size
  claim weighted_sum(weights, scaled_bytes_of(column, numbers, root)[..count])
    == weighted_sum(weights, scaled_bytes_of(column, numbers, 0)[..count])
      ^ times(root, weighted_sum(weights, bytes_of(column, numbers)[..count]))
  decreases count

  if count > 0 {
    j = count - 1
    (number, byte) = (numbers[j], byte_at(column, numbers[j]))
    (plain, scaled) = (
      weighted_sum(weights, bytes_of(column, numbers)[..j]),
      weighted_sum(weights, scaled_bytes_of(column, numbers, 0)[..j]),
    )
    scaling_distributes(weights, column, numbers, root, j)
    distributes(number, root, byte)
    distributes(times(number, byte), times(root, byte), weights[j])
    distributes(plain, times(weights[j], byte), root)
    swaps(weights[j], root, byte)
    regroups(
      scaled,
      times(root, plain),
      times(weights[j], times(number, byte)),
      times(root, times(weights[j], byte)),
    )
  }
}

// Shards that agree lie on one polynomial.
pub spec fn polynomial_of(layout: Layout, column: [u8], numbers: [u8]) -> [u8] {
  claim result.size <= layout.data_shards

  basis = numbers[..min(layout.data_shards, numbers.size)]
  through(basis, bytes_of(column, basis))
}

pub proof fn agreeing_shards_lie_on_it(layout: Layout, column: [u8], numbers: [u8]) {
  require agree_in(layout, column, numbers), numbers.all_distinct(number => number)
  claim every number in numbers {
    byte_at(column, number) == value_at(polynomial_of(layout, column, numbers), number)
  }

  basis_is_predicted(column, numbers[..layout.data_shards])
}

// With two spares, no two shards can each explain a disagreement, since the rest fix the
// polynomial.
pub proof fn one_verdict_is_true(
  layout: Layout,
  shards: [[u8]],
  present: [u8],
  start: Int,
  end: Int,
  first: Verdict,
  second: Verdict,
) {
  require present.all_distinct(number => number),
    is_verdict(layout, shards, present, start, end, first)
  claim is_verdict(layout, shards, present, start, end, second) == (first == second)

  if first is :corrupt(a)
      and second is :corrupt(b)
      and a != b
      and is_verdict(layout, shards, present, start, end, second) {
    prove every at in start..end { agree_in(layout, column_at(shards, at), present) } by {
      two_culprits_are_none(layout, column_at(shards, at), present, a, b)
    }
  }
}

proof fn two_culprits_are_none(layout: Layout, column: [u8], numbers: [u8], a: u8, b: u8) {
  require numbers.size >= layout.data_shards + 2, numbers.all_distinct(number => number), a != b
  require agree_in(layout, column, all_but(numbers, a)),
    agree_in(layout, column, all_but(numbers, b))
  claim agree_in(layout, column, numbers)

  one_is_left_out(numbers, a)
  one_is_left_out(numbers, b)
  one_is_left_out(all_but(numbers, a), b)
  agreeing_shards_lie_on_it(layout, column, all_but(numbers, a))
  agreeing_shards_lie_on_it(layout, column, all_but(numbers, b))
  (p, q) = (
    polynomial_of(layout, column, all_but(numbers, a)),
    polynomial_of(layout, column, all_but(numbers, b)),
  )
  points_decide(p, q, all_but(all_but(numbers, a), b), a)
  agrees_if_right(layout, column, numbers, p)
}
