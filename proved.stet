// Proves that the calls write the right bytes, and that `verify` tells the truth. Each offset in a
// stripe is independent of the others, so these speak of a column: one byte from each buffer, all
// at the same offset.

import ./buffers { Span }
import ./corruption {
  agree, agree_in, agrees_if_right, all_but, few_wrong_bytes_show, fewer_are_wrong, one_is_left_out,
  verify, wrong_count,
}
import ./kernel { byte_at, column_at }
import ./layout { Layout }
import ./plan { Plan }
import ./proofs/lagrange {
  one_term_changes, passes_through, recovers, sum_is_value, sum_of_two, through, weighted_sum,
}
import ./proofs/polynomials { value_at }
import ./survivors

// The byte that running a plan writes to its target t, as `run_writes_the_plan` proves.
pub spec fn written(job: Plan, column: [u8], t: Int) -> u8 {
  if not (0 <= t < job.rows.size and t < job.targets.size) { return 0 }
  sum = weighted_sum(job.rows[t], picked(column, job.sources))
  match job.mode {
    :replace => sum
    :add => byte_at(column, job.targets[t]) ^ sum
  }
}

spec fn picked(column: [u8], positions: [Size]) -> [u8] { positions.map(at => byte_at(column, at)) }

// One call of `Plan.run`, with the arguments that the Go package lends it from a call's buffers. It
// doesn't panic, and each byte that it's lent becomes the one that `written` says.
pub fn run_writes_the_plan(
  job: Plan,
  spans: [Span],
  buffers: [[u8]],
  sources: [[u8]],
  first: Size,
  offset: Size,
  edit a: [u8],
  edit b: [u8],
  edit c: [u8],
  edit d: [u8],
) {
  proved require job.fits(spans), first < job.targets.size, offset + a.size <= job.size
  proved require buffers.size == spans.size, every i, span in spans { buffers[i].size == span.size }
  proved require sources.size == job.sources.size,
    every j, at in job.sources { sources[j] == buffers[at] }
  proved require is_lent(job, buffers, first, offset, a.size, a)
  proved require is_lent(job, buffers, first + 1, offset, a.size, b)
  proved require is_lent(job, buffers, first + 2, offset, a.size, c)
  proved require is_lent(job, buffers, first + 3, offset, a.size, d)
  claim is_written(job, buffers, first, offset, old a, a)
  claim is_written(job, buffers, first + 1, offset, old b, b)
  claim is_written(job, buffers, first + 2, offset, old c, c)
  claim is_written(job, buffers, first + 3, offset, old d, d)
  claim never panics
  claim terminates

  prove every k in 0..a.size {
    column_at(sources, offset + k) == picked(column_at(buffers, offset + k), job.sources)
  }

  job.run(sources, first, offset, edit a, edit b, edit c, edit d)
}

// If there's a target t, the tile is `size` of its bytes from `offset` on.
spec fn is_lent(job: Plan, buffers: [[u8]], t: Int, offset: Int, size: Int, tile: [u8]) -> Bool {
  if not (0 <= t < job.targets.size) { return true }
  tile.size == size and every k in 0..size {
    tile[k] == byte_at(column_at(buffers, offset + k), job.targets[t])
  }
}

// If there's a target t, the tile now has the plan's bytes for it. If not, it's as it was.
spec fn is_written(
  job: Plan,
  buffers: [[u8]],
  t: Int,
  offset: Int,
  before: [u8],
  tile: [u8],
) -> Bool {
  if not (0 <= t < job.targets.size) { return tile == before }
  tile.size == before.size
    and every k in 0..tile.size { tile[k] == written(job, column_at(buffers, offset + k), t) }
}

// Running the plan on `column` gives each of its targets the byte that it has in `expected`.
pub spec fn gives(job: Plan, column: [u8], expected: [u8]) -> Bool {
  every t, target in job.targets { written(job, column, t) == byte_at(expected, target) }
}

// The column's parity is what encoding its data gives.
pub spec fn is_encoded(encoding: Plan, column: [u8]) -> Bool { gives(encoding, column, column) }

// Whatever the parity buffers held, encoding leaves a column that the rules below apply to.
pub proof fn encoding_gives_an_encoded_column(
  layout: Layout,
  encoded: [Span],
  before: [u8],
  after: [u8],
) {
  require before.size == layout.total(), after.size == layout.total()
  require after[..layout.data_shards] == before[..layout.data_shards]
  claim if Plan.encode(layout, encoded) returns encoding and gives(encoding, before, after) {
    is_encoded(encoding, after)
  }

  if Plan.encode(layout, encoded) returns encoding {
    prove picked(before, encoding.sources) == picked(after, encoding.sources)
  }
}

// Shard i's byte is the value at i of the polynomial through the data shards' bytes.
spec fn is_on_polynomial(layout: Layout, column: [u8]) -> Bool {
  column.size == layout.total() and every i, byte in column {
    byte == value_at(through(layout.data_numbers(), column[..layout.data_shards]), u8(i))
  }
}

// This is the format of the parity on disk, which can never change.
pub proof fn encoding_follows_a_polynomial(layout: Layout, encoded: [Span], column: [u8]) {
  require column.size == layout.total()
  claim if Plan.encode(layout, encoded) returns encoding and is_encoded(encoding, column) {
    is_on_polynomial(layout, column)
  }

  if Plan.encode(layout, encoded) returns encoding and is_encoded(encoding, column) {
    points = layout.data_numbers()
    values = column[..layout.data_shards]
    prove picked(column, encoding.sources) == values
    prove every i in 0..layout.total() {
      column[i] == value_at(through(points, values), u8(i))
    } by {
      if i < layout.data_shards {
        passes_through(points, values, i)
      } else {
        prove encoding.targets[i - layout.data_shards] == i
        sum_is_value(points, values, u8(i), encoding.rows[i - layout.data_shards])
      }
    }
  }
}

// Whatever the missing shards' buffers hold, a rebuild gives each of them its original byte. Only
// the chosen survivors have to be intact.
pub proof fn rebuild_restores_every_byte(
  layout: Layout,
  encoded: [Span],
  rebuilt: [Span],
  missing: [Int],
  costs: [u64],
  original: [u8],
  damaged: [u8],
) {
  require original.size == layout.total(), damaged.size == layout.total()
  claim if Plan.encode(layout, encoded) returns encoding
      and Plan.rebuild(layout, rebuilt, missing, costs) returns rebuilding
      and is_encoded(encoding, original)
      and picked(damaged, rebuilding.sources) == picked(original, rebuilding.sources) {
    gives(rebuilding, damaged, original)
  }

  if Plan.encode(layout, encoded) returns encoding
      and Plan.rebuild(layout, rebuilt, missing, costs) returns rebuilding
      and is_encoded(encoding, original) {
    encoding_follows_a_polynomial(layout, encoded, original)
    p = through(layout.data_numbers(), original[..layout.data_shards])
    if survivors.choose(layout, missing, costs) returns chosen {
      prove every t, target in rebuilding.targets {
        weighted_sum(rebuilding.rows[t], picked(original, rebuilding.sources)) == original[target]
      } by {
        prove missing.has(target)
        recovers(p, chosen, picked(original, rebuilding.sources), u8(target), rebuilding.rows[t])
      }
    }
  }
}

// If the parity was right before a write, an update gives the bytes that encoding afterward would.
pub proof fn update_equals_encoding(
  layout: Layout,
  encoded: [Span],
  updated: [Span],
  column: [u8],
  shard: Int,
  byte: u8,
  t: Int,
) {
  require column.size == layout.total()
  require 0 <= shard < layout.data_shards, 0 <= t < layout.parity_shards
  claim if Plan.encode(layout, encoded) returns encoding
      and Plan.update(layout, shard, updated) returns updating
      and is_encoded(encoding, column) {
    written(updating, [column[shard], byte] + column[layout.data_shards..], t)
      == written(encoding, column.with_item_at(shard, byte), t)
  }

  if Plan.encode(layout, encoded) returns encoding
      and Plan.update(layout, shard, updated) returns updating
      and is_encoded(encoding, column) {
    values = column[..layout.data_shards]
    parts = [column[shard], byte] + column[layout.data_shards..]
    weight = encoding.rows[t][shard]
    prove picked(column, encoding.sources) == values
    prove picked(column.with_item_at(shard, byte), encoding.sources)
      == values.with_item_at(shard, byte)
    prove picked(parts, updating.sources) == [column[shard], byte]
    prove updating.rows[t] == [weight, weight]
    prove encoding.targets[t] == layout.data_shards + t
    prove byte_at(parts, updating.targets[t]) == weighted_sum(encoding.rows[t], values)
    sum_of_two(weight, column[shard], byte)
    one_term_changes(encoding.rows[t], values, shard, byte)
  }
}

// `original` is a stripe as it was encoded, and the shards that are present still have its size.
pub spec fn was_encoded(encoding: Plan, original: [[u8]], shards: [[u8]], present: [u8]) -> Bool {
  (every at in 0..encoding.size { is_encoded(encoding, column_at(original, at)) })
    and every number in present {
      number < shards.size
        and number < original.size
        and shards[number].size == encoding.size
        and original[number].size == encoding.size
    }
}

// Damage isn't missed at an offset that has no more wrong bytes than there are spares. If it has
// fewer, and a shard is blamed, then no other shard is wrong there.
pub proof fn verify_misses_no_damage(
  layout: Layout,
  encoded: [Span],
  original: [[u8]],
  shards: [[u8]],
  addresses: [u64],
  missing: [Int],
  at: Size,
) {
  require original.size == layout.total(), addresses.size == shards.size
  claim if Plan.encode(layout, encoded) returns encoding
      and survivors.remaining(layout, missing) returns present
      and was_encoded(encoding, original, shards, present)
      and verify(layout, shards, addresses, missing) returns verdict
      and at < encoding.size {
    spec wrong = wrong_count(column_at(shards, at), column_at(original, at), present)
    spec spare = present.size - layout.data_shards
    match verdict {
      :consistent => wrong == 0 or wrong > spare
      :corrupt(blamed) => wrong >= spare or every number in present {
        number == blamed or shards[number][at] == original[number][at]
      }
      :inconsistent => true
    }
  }

  if Plan.encode(layout, encoded) returns encoding
      and survivors.remaining(layout, missing) returns present
      and was_encoded(encoding, original, shards, present)
      and verify(layout, shards, addresses, missing) returns verdict
      and at < encoding.size {
    (column, right) = (column_at(shards, at), column_at(original, at))
    encoding_follows_a_polynomial(layout, encoded, right)
    p = through(layout.data_numbers(), right[..layout.data_shards])
    few_wrong_bytes_show(layout, column, right, present, p)
    if verdict is :corrupt(blamed) {
      one_is_left_out(present, blamed)
      fewer_are_wrong(column, right, present, blamed)
      few_wrong_bytes_show(layout, column, right, all_but(present, blamed), p)
    }
  }
}

// Only `suspect` may have changed since the stripe was encoded. If it hasn't, or it's missing, the
// stripe passes. Otherwise two spares name it, and one says just that something is wrong.
pub proof fn verify_names_the_corrupt_shard(
  layout: Layout,
  encoded: [Span],
  original: [[u8]],
  shards: [[u8]],
  addresses: [u64],
  missing: [Int],
  suspect: u8,
) {
  require original.size == layout.total(), addresses.size == shards.size
  claim if Plan.encode(layout, encoded) returns encoding
      and survivors.remaining(layout, missing) returns present
      and was_encoded(encoding, original, shards, present)
      and verify(layout, shards, addresses, missing) returns verdict
      and (every number in present { number == suspect or shards[number] == original[number] }) {
    if not present.has(suspect) or shards[suspect] == original[suspect] {
      verdict is :consistent
    } else if present.size - layout.data_shards >= 2 {
      verdict is :corrupt(blamed) and blamed == suspect
    } else {
      verdict is :inconsistent
    }
  }

  if Plan.encode(layout, encoded) returns encoding
      and survivors.remaining(layout, missing) returns present
      and was_encoded(encoding, original, shards, present)
      and verify(layout, shards, addresses, missing) returns verdict
      and (every number in present { number == suspect or shards[number] == original[number] }) {
    if not present.has(suspect) or shards[suspect] == original[suspect] {
      intact_shards_agree(layout, encoded, original, shards, present)
    } else {
      one_is_left_out(present, suspect)
      intact_shards_agree(layout, encoded, original, shards, all_but(present, suspect))
      prove every at in 0..encoding.size {
        if shards[suspect][at] != original[suspect][at] {
          verdict is not :consistent and (if verdict is :corrupt(blamed) { blamed == suspect })
        }
      } by {
        fewer_are_wrong(column_at(shards, at), column_at(original, at), present, suspect)
        prove wrong_count(column_at(shards, at), column_at(original, at), present) == 1
        verify_misses_no_damage(layout, encoded, original, shards, addresses, missing, at)
      }
    }
  }
}

proof fn intact_shards_agree(
  layout: Layout,
  encoded: [Span],
  original: [[u8]],
  shards: [[u8]],
  numbers: [u8],
) {
  require original.size == layout.total(),
    numbers.size >= layout.data_shards,
    numbers.all_distinct(number => number)
  require every number in numbers {
    number < shards.size and number < original.size and shards[number] == original[number]
  }

  claim if Plan.encode(layout, encoded) returns encoding
      and was_encoded(encoding, original, shards, numbers) {
    agree(layout, shards, numbers, 0, encoding.size)
  }

  if Plan.encode(layout, encoded) returns encoding
      and was_encoded(encoding, original, shards, numbers) {
    prove every at in 0..encoding.size { agree_in(layout, column_at(shards, at), numbers) } by {
      right = column_at(original, at)
      encoding_follows_a_polynomial(layout, encoded, right)
      agrees_if_right(
        layout,
        column_at(shards, at),
        numbers,
        through(layout.data_numbers(), right[..layout.data_shards]),
      )
    }
  }
}
