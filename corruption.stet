// Uses spare parity to find a shard whose bytes are wrong. Nothing here writes to a shard.

part proofs/corruption_steps

import ./buffers { are_apart, spans_of }
import ./field
import ./interpolation
import ./kernel { block_size, byte_at, column_at, outputs_per_pass }
import ./layout { Layout, positions }
import ./problem { Problem }
import ./proofs/field_laws { distributes, swaps, times }
import ./proofs/lagrange {
  are_weights, passes_through, recovers, sum_is_value, through, weight_of, weighted_sum,
}
import ./proofs/polynomials { add_multiple, points_decide, regroups, value_at, values_add }
import ./survivors

// A search for a mismatch works out the spare shards' bytes a window of offsets at a time. One of
// this size keeps the scratch space in cache.
const max_window_size = 4096

pub type Verdict =
  | consistent
  // The shards disagree, and all agree once this one is left out.
  | corrupt(u8)
  // The shards disagree, and either there's only one spare, or no single shard explains it.
  | inconsistent

// The verdict is the true one for the bytes in start..end of the shards that are present.
pub spec fn is_verdict(
  layout: Layout,
  shards: [[u8]],
  present: [u8],
  start: Int,
  end: Int,
  verdict: Verdict,
) -> Bool {
  can_blame = present.size >= layout.data_shards + 2
  match verdict {
    :consistent => agree(layout, shards, present, start, end)
    :corrupt(culprit) => not agree(layout, shards, present, start, end)
      and can_blame
      and present.has(culprit)
      and agree(layout, shards, all_but(present, culprit), start, end)
    :inconsistent => not agree(layout, shards, present, start, end) and every suspect in present {
      not (can_blame and agree(layout, shards, all_but(present, suspect), start, end))
    }
  }
}

// These are different shards, and each has at least `size` bytes.
pub spec fn are_readable(shards: [[u8]], numbers: [u8], size: Int) -> Bool {
  numbers.all_distinct(number => number)
    and every number in numbers { number < shards.size and size <= shards[number].size }
}

// The shards with these numbers agree at each offset in start..end.
pub spec fn agree(layout: Layout, shards: [[u8]], numbers: [u8], start: Int, end: Int) -> Bool {
  every at in start..end { agree_in(layout, column_at(shards, at), numbers) }
}

// In this column, the shards with these numbers all lie on the polynomial through the first
// `data_shards` of them.
pub spec fn agree_in(layout: Layout, column: [u8], numbers: [u8]) -> Bool {
  numbers.size >= layout.data_shards and every spare in numbers[layout.data_shards..] {
    is_predicted(column, numbers[..layout.data_shards], spare)
  }
}

spec fn is_predicted(column: [u8], basis: [u8], number: u8) -> Bool {
  byte_at(column, number) == value_at(through(basis, bytes_of(column, basis)), number)
}

spec fn bytes_of(column: [u8], numbers: [u8]) -> [u8] {
  numbers.map(number => byte_at(column, number))
}

pub spec fn all_but(numbers: [u8], left_out: u8) -> [u8] {
  numbers.filter(number => number != left_out)
}

// How many of these shards have a byte in `column` that isn't the one in `right`.
pub spec fn wrong_count(column: [u8], right: [u8], numbers: [u8]) -> Int {
  numbers.count(number => byte_at(column, number) != byte_at(right, number))
}

// Checks the shards that aren't missing against each other. There's a buffer and its address for
// each shard, and those of the missing ones may have any size. proved.stet says what the verdict
// means for a stripe that was encoded and then damaged.
export fn verify(layout: Layout, shards: [[u8]], addresses: [u64], missing: [Int]) -> Verdict
    fails Problem {
  require addresses.size == shards.size
  claim succeeds
    == (shards.size == layout.total()
      and are_apart(spans_of(shards, addresses))
      and survivors.remaining(layout, missing) returns present
      and present.size > layout.data_shards
      and every number in present { shards[number].size == shards[present[0]].size })
  claim if fails Problem(problem) {
    buffers.have_problem(spans_of(shards, addresses), layout.total(), problem)
      or survivors.has_problem(layout, missing, problem)
      or (problem is :no_spare_parity
        and survivors.lost_count(layout, missing) == layout.parity_shards)
  }

  claim if succeeds and survivors.remaining(layout, missing) returns present {
    is_verdict(layout, shards, present, 0, shards[present[0]].size, result)
  }

  claim never panics
  claim terminates

  // A buffer that's passed for two shards would get a healthy one blamed.
  spans = spans_of(shards, addresses)
  buffers.check(spans, layout.total())
  present = survivors.remaining(layout, missing)
  if present.size == layout.data_shards { fail :no_spare_parity }
  size = buffers.common_size(spans, positions(present))

  offset = first_mismatch(layout, shards, present, 0, size) else return :consistent
  blame(layout, shards, present, 0, size, offset)
}

// Gives the verdict on the bytes in start..end, where the shards first disagree at `offset`.
pub fn blame(
  layout: Layout,
  shards: [[u8]],
  present: [u8],
  start: Size,
  end: Size,
  offset: Size,
) -> Verdict {
  proved require are_readable(shards, present, end), start <= offset < end
  proved require agree(layout, shards, present, start, offset)
  proved require not agree_in(layout, column_at(shards, offset), present)
  claim is_verdict(layout, shards, present, start, end, result)

  // A search is the costly part, and a refusal may make no more of them than naming a shard needs.
  claim first_mismatch.calls.size <= 1
  claim never panics
  claim terminates

  // With one spare, leaving out any shard at all makes the rest agree.
  if present.size < layout.data_shards + 2 { return :inconsistent }

  // The syndromes leave at most one suspect. One wrong byte never makes the first of them 0.
  (plain, scaled) = syndromes(shards, present, offset)
  spec column = column_at(shards, offset)
  prove every number in present {
    if agree_in(layout, column, all_but(present, number)) {
      plain != 0 and times(number, plain) == scaled
    }
  } by {
    syndromes_name_the_culprit(layout, column, present, number)
    one_wrong_byte_shows(layout, column, present, number)
  }

  if plain == 0 { return :inconsistent }
  suspect =
    present.first_where(number => field.multiply(number, plain) == scaled) else return :inconsistent
  prove every number in present { number == suspect or times(number, plain) != scaled } by {
    distributes(number, suspect, plain)
  }

  others = present.filter(number => number != suspect)
  proof one_is_left_out(present, suspect)

  // All the shards agree before `offset`, so the others do too.
  prove every at in start..offset { agree_in(layout, column_at(shards, at), others) } by {
    the_rest_agree(layout, column_at(shards, at), present, suspect)
  }

  if first_mismatch(layout, shards, others, offset, end) is none { return :corrupt(suspect) }
  :inconsistent
}

// Returns two sums of the bytes at an offset, which are both 0 if the shards agree. The second has
// each byte times its shard's number, so if just one byte is wrong, it's the first times that
// number. That clears the other shards far faster than leaving each out in turn.
fn syndromes(shards: [[u8]], present: [u8], offset: Size) -> (u8, u8) {
  proved require are_readable(shards, present, offset + 1), present.size >= 1
  claim result.0 == syndrome(present, bytes_of(column_at(shards, offset), present))
  claim result.1 == syndrome(present, scaled_bytes_of(column_at(shards, offset), present, 0))
  claim never panics

  bytes = present.map(number => shards[number][offset])
  scaled = present.map(number => field.multiply(number, shards[number][offset]))
  prove bytes == bytes_of(column_at(shards, offset), present)
  prove scaled == scaled_bytes_of(column_at(shards, offset), present, 0)

  last = present.size - 1
  weights = interpolation.weights(present[..last], [present[last]])[0]
  prove weights == weights_for(present[..last], present[last])
  (bytes[last] ^ weigh(weights, bytes[..last]), scaled[last] ^ weigh(weights, scaled[..last]))
}

fn weigh(weights: [u8], values: [u8]) -> u8 {
  require weights.size == values.size
  claim result == weighted_sum(weights, values)

  var sum: u8 = 0
  for j, value in values { sum ^= field.multiply(weights[j], value) }

  sum
}

// Returns the first offset in start..end at which the shards with these numbers disagree. It works
// out the spare ones from the first `data_shards` of them, and compares.
//
// Work past the mismatch is wasted. So it begins with about `first_size` bytes, and after that
// looks no further ahead than it has already come.
pub fn first_mismatch(
  layout: Layout,
  shards: [[u8]],
  numbers: [u8],
  start: Size,
  end: Size,
  first_size: Int = max_window_size,
) -> Size? {
  proved require numbers.size >= layout.data_shards,
    are_readable(shards, numbers, end),
    start <= end
  claim agree(layout, shards, numbers, start, result else end)
  claim if result is some(at) {
    start <= at < end and not agree_in(layout, column_at(shards, at), numbers)
  }

  claim never panics
  claim terminates

  (basis, spares) = (numbers[..layout.data_shards], numbers[layout.data_shards..])
  sources = basis.map(number => shards[number])
  weights = interpolation.weights(basis, spares)
  var expected =
    List.filled(outputs_per_pass, List.filled(min(max_window_size, end - start), u8(0)))

  var at = start
  while at < end {
    invariant every window in expected { window.size == min(max_window_size, end - start) }
    invariant start <= at <= end and spares_match(shards, basis, spares, spares.size, start, at)
    decreases end - at

    // A window ends where one of the kernel's blocks does, so that the next is aligned.
    ahead = max(first_size, at - start).clamp(block_size, max_window_size)
    whole = min(ahead - (at + ahead) % block_size, end - at)

    // Each mismatch cuts the window short, so the later spares are only compared before it.
    var size = whole
    for first in 0..spares.size by outputs_per_pass {
      invariant every window in expected { window.size == min(max_window_size, end - start) }
      invariant 0 <= size <= whole and spares_match(shards, basis, spares, first, at, at + size)

      // If the window has been cut short, it ends at a mismatch.
      invariant size == whole or not agree_in(layout, column_at(shards, at + size), numbers)

      if size == 0 { return at }

      // allow(slow-guard): it checks the size of each source once for a window.
      kernel.combine(
        sources,
        at,
        weights[first..].first_items(outputs_per_pass),
        :replace,
        edit expected[0][..size],
        edit expected[1][..size],
        edit expected[2][..size],
        edit expected[3][..size],
      )

      spec combined = size
      for i, spare in spares[first..].first_items(outputs_per_pass) {
        invariant 0 <= size <= combined
        invariant spares_match(shards, basis, spares, first + i, at, at + size)
        invariant size == whole or not agree_in(layout, column_at(shards, at + size), numbers)

        // The kernel has written the bytes that this spare should have.
        prove every k in 0..size {
          expected[i][k] == weighted_sum(weights[first + i], column_at(sources, at + k))
        }

        prove every k in at..at + size {
          is_predicted(column_at(shards, k), basis, spare)
            == (expected[i][k - at] == shards[spare][k])
        } by {
          sum_predicts(shards, basis, sources, spare, weights[first + i], k)
        }

        size = first_difference(expected[i][..size], shards[spare][at..at + size]) else size
      }
    }

    if size < whole { return at + size }
    at += whole
  }

  none
}

fn first_difference(a: [u8], b: [u8]) -> Size? {
  require a.size == b.size
  claim if result is some(at) { at < a.size and a[at] != b[at] } else { a == b }
  claim every at in 0..(result else a.size) { a[at] == b[at] }

  // Nearly every window matches, and comparing it whole is the fastest way to see that.
  if a == b { none } else { a.common_prefix(b).size }
}
