// Proves that the plans give the right bytes. Each offset in a stripe is independent of the others,
// so these speak of a column: one byte from each buffer, all at the same offset.

import ./buffers { Span }
import ./kernel { byte_at, column_at }
import ./layout { Layout }
import ./plan { Plan }
import ./proofs/lagrange {
  one_term_changes, passes_through, recovers, sum_is_value, sum_of_two, through, weighted_sum,
}
import ./proofs/polynomials { value_at }
import ./survivors

// The byte that running a plan writes to its target t, as `run_writes_the_plan` proves.
pub spec fn written(job: Plan, column: [u8], t: Int) -> u8 {
  if not (0 <= t < job.rows.size and t < job.targets.size) { return 0 }
  sum = weighted_sum(job.rows[t], picked(column, job.sources))
  match job.mode {
    :replace => sum
    :add => byte_at(column, job.targets[t]) ^ sum
  }
}

spec fn picked(column: [u8], positions: [Size]) -> [u8] { positions.map(at => byte_at(column, at)) }

// One call of `Plan.run`, with the arguments that the Go package lends it from a call's buffers. It
// doesn't panic, and each byte that it's lent becomes the one that `written` says.
pub fn run_writes_the_plan(
  job: Plan,
  spans: [Span],
  buffers: [[u8]],
  sources: [[u8]],
  first: Size,
  offset: Size,
  edit a: [u8],
  edit b: [u8],
  edit c: [u8],
  edit d: [u8],
) {
  proved require job.fits(spans), first < job.targets.size, offset + a.size <= job.size
  proved require buffers.size == spans.size, every i, span in spans { buffers[i].size == span.size }
  proved require sources.size == job.sources.size,
    every j, at in job.sources { sources[j] == buffers[at] }
  proved require is_lent(job, buffers, first, offset, a.size, a)
  proved require is_lent(job, buffers, first + 1, offset, a.size, b)
  proved require is_lent(job, buffers, first + 2, offset, a.size, c)
  proved require is_lent(job, buffers, first + 3, offset, a.size, d)
  claim is_written(job, buffers, first, offset, old a, a)
  claim is_written(job, buffers, first + 1, offset, old b, b)
  claim is_written(job, buffers, first + 2, offset, old c, c)
  claim is_written(job, buffers, first + 3, offset, old d, d)
  claim never panics
  claim terminates

  prove every k in 0..a.size {
    column_at(sources, offset + k) == picked(column_at(buffers, offset + k), job.sources)
  }

  job.run(sources, first, offset, edit a, edit b, edit c, edit d)
}

// If there's a target t, the tile is `size` of its bytes from `offset` on.
spec fn is_lent(job: Plan, buffers: [[u8]], t: Int, offset: Int, size: Int, tile: [u8]) -> Bool {
  if not (0 <= t < job.targets.size) { return true }
  tile.size == size and every k in 0..size {
    tile[k] == byte_at(column_at(buffers, offset + k), job.targets[t])
  }
}

// If there's a target t, the tile now has the plan's bytes for it. If not, it's as it was.
spec fn is_written(
  job: Plan,
  buffers: [[u8]],
  t: Int,
  offset: Int,
  before: [u8],
  tile: [u8],
) -> Bool {
  if not (0 <= t < job.targets.size) { return tile == before }
  tile.size == before.size
    and every k in 0..tile.size { tile[k] == written(job, column_at(buffers, offset + k), t) }
}

// Running the plan on `column` gives each of its targets the byte that it has in `expected`.
pub spec fn gives(job: Plan, column: [u8], expected: [u8]) -> Bool {
  every t, target in job.targets { written(job, column, t) == byte_at(expected, target) }
}

// The column's parity is what encoding its data gives.
pub spec fn is_encoded(encoding: Plan, column: [u8]) -> Bool { gives(encoding, column, column) }

// Whatever the missing shards' buffers hold, a rebuild gives each of them its original byte. Only
// the chosen survivors have to be intact.
pub proof fn rebuild_restores_every_byte(
  layout: Layout,
  encoded: [Span],
  rebuilt: [Span],
  missing: [Int],
  costs: [u64],
  original: [u8],
  damaged: [u8],
) {
  require original.size == layout.total(), damaged.size == layout.total()
  claim if Plan.encode(layout, encoded) returns encoding
      and Plan.rebuild(layout, rebuilt, missing, costs) returns rebuilding
      and is_encoded(encoding, original)
      and picked(damaged, rebuilding.sources) == picked(original, rebuilding.sources) {
    gives(rebuilding, damaged, original)
  }

  if Plan.encode(layout, encoded) returns encoding
      and Plan.rebuild(layout, rebuilt, missing, costs) returns rebuilding
      and is_encoded(encoding, original) {
    points = layout.data_numbers()
    values = original[..layout.data_shards]
    p = through(points, values)
    prove picked(original, encoding.sources) == values
    prove every i in 0..layout.total() { original[i] == value_at(p, u8(i)) } by {
      if i < layout.data_shards {
        passes_through(points, values, i)
      } else {
        prove encoding.targets[i - layout.data_shards] == i
        sum_is_value(points, values, u8(i), encoding.rows[i - layout.data_shards])
      }
    }

    if survivors.choose(layout, missing, costs) returns chosen {
      prove every t, target in rebuilding.targets {
        weighted_sum(rebuilding.rows[t], picked(original, rebuilding.sources)) == original[target]
      } by {
        prove missing.has(target)
        recovers(p, chosen, picked(original, rebuilding.sources), u8(target), rebuilding.rows[t])
      }
    }
  }
}

// If the parity was right before a write, an update gives the bytes that encoding afterward would.
pub proof fn update_equals_encoding(
  layout: Layout,
  encoded: [Span],
  updated: [Span],
  column: [u8],
  shard: Int,
  byte: u8,
  t: Int,
) {
  require column.size == layout.total()
  require 0 <= shard < layout.data_shards, 0 <= t < layout.parity_shards
  claim if Plan.encode(layout, encoded) returns encoding
      and Plan.update(layout, shard, updated) returns updating
      and is_encoded(encoding, column) {
    written(updating, [column[shard], byte] + column[layout.data_shards..], t)
      == written(encoding, column.with_item_at(shard, byte), t)
  }

  if Plan.encode(layout, encoded) returns encoding
      and Plan.update(layout, shard, updated) returns updating
      and is_encoded(encoding, column) {
    values = column[..layout.data_shards]
    parts = [column[shard], byte] + column[layout.data_shards..]
    weight = encoding.rows[t][shard]
    prove picked(column, encoding.sources) == values
    prove picked(column.with_item_at(shard, byte), encoding.sources)
      == values.with_item_at(shard, byte)
    prove picked(parts, updating.sources) == [column[shard], byte]
    prove updating.rows[t] == [weight, weight]
    prove encoding.targets[t] == layout.data_shards + t
    prove byte_at(parts, updating.targets[t]) == weighted_sum(encoding.rows[t], values)
    sum_of_two(weight, column[shard], byte)
    one_term_changes(encoding.rows[t], values, shard, byte)
  }
}
