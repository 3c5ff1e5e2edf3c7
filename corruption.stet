// Uses spare parity to find a shard whose bytes are wrong. Nothing here writes to a shard.

part proofs/corruption_steps

import ./buffers { are_apart, spans_of }
import ./field
import ./interpolation
import ./kernel { block_size, byte_at, column_at, outputs_per_pass }
import ./layout { Layout, positions }
import ./problem { Problem }
import ./proofs/field_laws { distributes, swaps, times }
import ./proofs/lagrange {
  are_weights, passes_through, recovers, sum_is_value, through, weight_of, weighted_sum,
}
import ./proofs/polynomials { add_multiple, points_decide, regroups, value_at, values_add }
import ./survivors

// A search for a mismatch works out the spare shards' bytes a window of offsets at a time. One of
// this size keeps the scratch space in cache.
const max_window_size = 4096

pub type Verdict =
  | consistent
  // The shards disagree, and all agree once this one is left out.
  | corrupt(u8)
  // The shards disagree, and either there's only one spare, or no single shard explains it.
  | inconsistent

// The verdict is the true one for the bytes in start..end of the shards that are present.
pub spec fn is_verdict(
  layout: Layout,
  shards: [[u8]],
  present: [u8],
  start: Int,
  end: Int,
  verdict: Verdict,
) -> Bool {
  can_blame = present.size >= layout.data_shards + 2
  match verdict {
    :consistent => agree(layout, shards, present, start, end)
    :corrupt(culprit) => not agree(layout, shards, present, start, end)
      and can_blame
      and present.has(culprit)
      and agree(layout, shards, all_but(present, culprit), start, end)
    :inconsistent => not agree(layout, shards, present, start, end) and every suspect in present {
      not (can_blame and agree(layout, shards, all_but(present, suspect), start, end))
    }
  }
}

// These are different shards, and each has at least `size` bytes.
pub spec fn are_readable(shards: [[u8]], numbers: [u8], size: Int) -> Bool {
  numbers.all_distinct(number => number)
    and every number in numbers { number < shards.size and size <= shards[number].size }
}

// The shards with these numbers agree at each offset in start..end.
pub spec fn agree(layout: Layout, shards: [[u8]], numbers: [u8], start: Int, end: Int) -> Bool {
  every at in start..end { agree_in(layout, column_at(shards, at), numbers) }
}

// In this column, the shards with these numbers all lie on the polynomial through the first
// `data_shards` of them.
pub spec fn agree_in(layout: Layout, column: [u8], numbers: [u8]) -> Bool {
  numbers.size >= layout.data_shards and every spare in numbers[layout.data_shards..] {
    is_predicted(column, numbers[..layout.data_shards], spare)
  }
}

spec fn is_predicted(column: [u8], basis: [u8], number: u8) -> Bool {
  byte_at(column, number) == value_at(through(basis, bytes_of(column, basis)), number)
}

spec fn bytes_of(column: [u8], numbers: [u8]) -> [u8] {
  numbers.map(number => byte_at(column, number))
}

pub spec fn all_but(numbers: [u8], left_out: u8) -> [u8] {
  numbers.filter(number => number != left_out)
}

// How many of these shards have a byte in `column` that isn't the one in `right`.
pub spec fn wrong_count(column: [u8], right: [u8], numbers: [u8]) -> Int {
  numbers.count(number => byte_at(column, number) != byte_at(right, number))
}

// Checks the shards that aren't missing against each other. There's a buffer and its address for
// each shard, and those of the missing ones may have any size. rules/verify.stet says what the
// verdict means for a stripe that was encoded and then damaged.
export fn verify(layout: Layout, shards: [[u8]], addresses: [u64], missing: [Int]) -> Verdict
    fails Problem {
  require addresses.size == shards.size
  claim succeeds
    == (shards.size == layout.total()
      and are_apart(spans_of(shards, addresses))
      and survivors.remaining(layout, missing) returns present
      and present.size > layout.data_shards
      and every number in present { shards[number].size == shards[present[0]].size })
  claim if fails Problem(problem) {
    buffers.have_problem(spans_of(shards, addresses), layout.total(), problem)
      or survivors.has_problem(layout, missing, problem)
      or (problem is :no_spare_parity
        and survivors.lost_count(layout, missing) == layout.parity_shards)
  }

  claim if succeeds and survivors.remaining(layout, missing) returns present {
    is_verdict(layout, shards, present, 0, shards[present[0]].size, result)
  }

  claim never panics
  claim terminates

  // A buffer that's passed for two shards would get a healthy one blamed.
  spans = spans_of(shards, addresses)
  buffers.check(spans, layout.total())
  present = survivors.remaining(layout, missing)
  if present.size == layout.data_shards { fail :no_spare_parity }
  size = buffers.common_size(spans, positions(present))

  offset = first_mismatch(layout, shards, present, 0, size) else return :consistent
  blame(layout, shards, present, 0, size, offset)
}

// Gives the verdict on the bytes in start..end, where the shards first disagree at `offset`.
pub fn blame(
  layout: Layout,
  shards: [[u8]],
  present: [u8],
  start: Size,
  end: Size,
  offset: Size,
) -> Verdict {
  proved require are_readable(shards, present, end), start <= offset < end
  proved require agree(layout, shards, present, start, offset)
  proved require not agree_in(layout, column_at(shards, offset), present)
  claim is_verdict(layout, shards, present, start, end, result)

  // A search is the costly part, and a refusal may make no more of them than naming a shard needs.
  claim first_mismatch.calls.size <= 1
  claim never panics
  claim terminates

  // With one spare, leaving out any shard at all makes the rest agree.
  if present.size < layout.data_shards + 2 { return :inconsistent }

  // The syndromes leave at most one suspect. One wrong byte never makes the first of them 0.
  (plain, scaled) = syndromes(shards, present, offset)
  spec column = column_at(shards, offset)
  prove every number in present {
    if agree_in(layout, column, all_but(present, number)) {
      plain != 0 and times(number, plain) == scaled
    }
  } by {
    syndromes_name_the_culprit(layout, column, present, number)
    one_wrong_byte_shows(layout, column, present, number)
  }

  if plain == 0 { return :inconsistent }
  suspect =
    present.first_where(number => field.multiply(number, plain) == scaled) else return :inconsistent
  prove every number in present { number == suspect or times(number, plain) != scaled } by {
    distributes(number, suspect, plain)
  }

  others = present.filter(number => number != suspect)
  proof one_is_left_out(present, suspect)

  // All the shards agree before `offset`, so the others do too.
  prove every at in start..offset { agree_in(layout, column_at(shards, at), others) } by {
    the_rest_agree(layout, column_at(shards, at), present, suspect)
  }

  if first_mismatch(layout, shards, others, offset, end) is none { return :corrupt(suspect) }
  :inconsistent
}

// Returns two sums of the bytes at an offset, which are both 0 if the shards agree. The second has
// each byte times its shard's number, so if just one byte is wrong, it's the first times that
// number. That clears the other shards far faster than leaving each out in turn.
fn syndromes(shards: [[u8]], present: [u8], offset: Size) -> (u8, u8) {
  proved require are_readable(shards, present, offset + 1), present.size >= 1
  claim result.0 == syndrome(present, bytes_of(column_at(shards, offset), present))
  claim result.1 == syndrome(present, scaled_bytes_of(column_at(shards, offset), present, 0))
  claim never panics

  bytes = present.map(number => shards[number][offset])
  scaled = present.map(number => field.multiply(number, shards[number][offset]))
  prove bytes == bytes_of(column_at(shards, offset), present)
  prove scaled == scaled_bytes_of(column_at(shards, offset), present, 0)

  last = present.size - 1
  weights = interpolation.weights(present[..last], [present[last]])[0]
  prove weights == weights_for(present[..last], present[last])
  (bytes[last] ^ weigh(weights, bytes[..last]), scaled[last] ^ weigh(weights, scaled[..last]))
}

fn weigh(weights: [u8], values: [u8]) -> u8 {
  require weights.size == values.size
  claim result == weighted_sum(weights, values)

  var sum: u8 = 0
  for j, value in values { sum ^= field.multiply(weights[j], value) }

  sum
}

// Returns the first offset in start..end at which the shards with these numbers disagree. It works
// out the spare ones from the first `data_shards` of them, and compares.
//
// Work past the mismatch is wasted. So it begins with about `first_size` bytes, and after that
// looks no further ahead than it has already come.
pub fn first_mismatch(
  layout: Layout,
  shards: [[u8]],
  numbers: [u8],
  start: Size,
  end: Size,
  first_size: Int = max_window_size,
) -> Size? {
  proved require numbers.size >= layout.data_shards,
    are_readable(shards, numbers, end),
    start <= end
  claim agree(layout, shards, numbers, start, result else end)
  claim if result is some(at) {
    start <= at < end and not agree_in(layout, column_at(shards, at), numbers)
  }

  claim never panics
  claim terminates

  (basis, spares) = (numbers[..layout.data_shards], numbers[layout.data_shards..])
  sources = basis.map(number => shards[number])
  search = Search { shards, basis, spares, sources, weights: interpolation.weights(basis, spares) }
  scratch_size = min(max_window_size, end - start)
  var scratch = List.filled(outputs_per_pass, List.filled(scratch_size, u8(0)))

  var at = start
  while at < end {
    invariant has_room(scratch, scratch_size)

    // Every spare matches in the windows so far.
    invariant start <= at <= end and search.spares_match(spares.size, start, at)
    decreases end - at

    window_end = min(end_of_window(at, max(first_size, at - start)), end)
    matching_end = search.check_window(at, window_end, edit scratch)
    if matching_end < window_end { return matching_end }
    at = window_end
  }

  none
}

// A window has about the size that's wanted, within limits. It ends where one of the kernel's
// blocks does, so that the next is aligned.
fn end_of_window(start: Size, wanted_size: Int) -> Int {
  claim start < result <= start + max_window_size

  unaligned_end = start + wanted_size.clamp(block_size, max_window_size)
  unaligned_end - unaligned_end % block_size
}

// What it takes to work out the spare shards' bytes from those of the first `data_shards`, which
// are the basis. Its methods are inline, since a repair of small sectors makes many short searches.
type Search {
  shards: [[u8]],
  basis: [u8],
  spares: [u8],
  // The bytes of each shard in the basis.
  sources: List<[u8]>,
  // A list for each spare, with a weight for each source.
  weights: List<List<u8>>,
}

// Returns the first offset in start..end at which a spare doesn't match, or `end` if there's none.
inline fn Search.check_window(self, start: Size, end: Size, edit scratch: [List<u8>]) -> Size {
  proved require @is_ready(end), start <= end, has_room(scratch, end - start)
  claim start <= result <= end and @spares_match(@spares.size, start, result)
  claim result == end or @has_mismatch(result)
  claim every i, buffer in scratch { buffer.size == (old scratch)[i].size }

  // Each mismatch cuts the window short, so the later spares are only compared before it.
  var matching_end = end
  for first in 0..@spares.size by outputs_per_pass {
    // The spares so far match up to `matching_end`, which is a mismatch unless it's the end.
    invariant start <= matching_end <= end and @spares_match(first, start, matching_end)
    invariant matching_end == end or @has_mismatch(matching_end)

    if matching_end == start { return start }
    @predict(first, start, matching_end, edit scratch)
    matching_end = @compare(first, start, matching_end, scratch)
  }

  matching_end
}

// Works out what one pass's spares, from `spares[first]` on, should have in start..end.
inline fn Search.predict(self, first: Size, start: Size, end: Size, edit scratch: [List<u8>]) {
  proved require @is_ready(end), first < @spares.size, start <= end, has_room(scratch, end - start)
  claim @are_predictions(first, start, end, scratch)
  claim every i, buffer in scratch { buffer.size == (old scratch)[i].size }

  size = end - start

  // allow(slow-guard): it checks the size of each source once for a window.
  kernel.combine(
    @sources,
    start,
    @weights[first..].first_items(outputs_per_pass),
    :replace,
    edit scratch[0][..size],
    edit scratch[1][..size],
    edit scratch[2][..size],
    edit scratch[3][..size],
  )

  prove every i, spare in @spares[first..].first_items(outputs_per_pass) {
    every at in start..end {
      is_predicted(column_at(@shards, at), @basis, spare)
        == (scratch[i][at - start] == @shards[spare][at])
    }
  } by {
    sum_predicts(@shards, @basis, @sources, spare, @weights[first + i], at)
  }
}

// Returns the first offset in start..end at which one of that pass's spares isn't as predicted, or
// `end` if there's none.
inline fn Search.compare(
  self,
  first: Size,
  start: Size,
  end: Size,
  predictions: [List<u8>],
) -> Size {
  proved require @is_ready(end), first < @spares.size, start <= end
  proved require @are_predictions(first, start, end, predictions), @spares_match(first, start, end)
  claim start <= result <= end and @spares_match(first + outputs_per_pass, start, result)
  claim result == end or @has_mismatch(result)

  var matching_size = end - start
  for i, spare in @spares[first..].first_items(outputs_per_pass) {
    invariant 0 <= matching_size <= end - start
    invariant @spares_match(first + i, start, start + matching_size)
    invariant start + matching_size == end or @has_mismatch(start + matching_size)

    actual = @shards[spare][start..start + matching_size]
    matching_size = first_difference(predictions[i][..matching_size], actual) else matching_size
  }

  start + matching_size
}

fn first_difference(a: [u8], b: [u8]) -> Size? {
  require a.size == b.size
  claim if result is some(at) { at < a.size and a[at] != b[at] } else { a == b }
  claim every at in 0..(result else a.size) { a[at] == b[at] }

  // Nearly every window matches, and comparing it whole is the fastest way to see that.
  if a == b { none } else { a.common_prefix(b).size }
}
