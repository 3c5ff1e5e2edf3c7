// Proves that the plans give the right bytes. Each offset in a stripe is independent of the others,
// so these speak of a column: one byte from each buffer, all at the same offset.

import ./buffers { Span }
import ./kernel { byte_at }
import ./layout { Layout }
import ./plan { Plan }
import ./proofs/lagrange {
  one_term_changes, passes_through, recovers, sum_is_value, sum_of_two, through, weighted_sum,
}
import ./proofs/polynomials { value_at }
import ./survivors

// The byte that running a plan writes to its target t. That the kernel does this is only tested.
pub spec fn written(job: Plan, column: [u8], t: Int) -> u8 {
  if not (0 <= t < job.rows.size and t < job.targets.size) { return 0 }
  sum = weighted_sum(job.rows[t], picked(column, job.sources))
  match job.mode {
    :replace => sum
    :add => byte_at(column, job.targets[t]) ^ sum
  }
}

spec fn picked(column: [u8], positions: [Size]) -> [u8] { positions.map(at => byte_at(column, at)) }

// Running the plan on `column` gives each of its targets the byte that it has in `expected`.
pub spec fn gives(job: Plan, column: [u8], expected: [u8]) -> Bool {
  every t, target in job.targets { written(job, column, t) == byte_at(expected, target) }
}

// The column's parity is what encoding its data gives.
pub spec fn is_encoded(encoding: Plan, column: [u8]) -> Bool { gives(encoding, column, column) }

// Whatever the missing shards' buffers hold, a rebuild gives each of them its original byte. Only
// the chosen survivors have to be intact.
pub proof fn rebuild_restores_every_byte(
  layout: Layout,
  encoded: [Span],
  rebuilt: [Span],
  missing: [Int],
  costs: [u64],
  original: [u8],
  damaged: [u8],
) {
  require original.size == layout.total(), damaged.size == layout.total()
  claim if Plan.encode(layout, encoded) returns encoding
      and Plan.rebuild(layout, rebuilt, missing, costs) returns rebuilding
      and is_encoded(encoding, original)
      and picked(damaged, rebuilding.sources) == picked(original, rebuilding.sources) {
    gives(rebuilding, damaged, original)
  }

  if Plan.encode(layout, encoded) returns encoding
      and Plan.rebuild(layout, rebuilt, missing, costs) returns rebuilding
      and is_encoded(encoding, original) {
    points = layout.data_numbers()
    values = original[..layout.data_shards]
    p = through(points, values)
    prove picked(original, encoding.sources) == values
    prove every i in 0..layout.total() { original[i] == value_at(p, u8(i)) } by {
      if i < layout.data_shards {
        passes_through(points, values, i)
      } else {
        prove encoding.targets[i - layout.data_shards] == i
        sum_is_value(points, values, u8(i), encoding.rows[i - layout.data_shards])
      }
    }

    if survivors.choose(layout, missing, costs) returns chosen {
      prove every t, target in rebuilding.targets {
        weighted_sum(rebuilding.rows[t], picked(original, rebuilding.sources)) == original[target]
      } by {
        prove missing.has(target)
        recovers(p, chosen, picked(original, rebuilding.sources), u8(target), rebuilding.rows[t])
      }
    }
  }
}

// If the parity was right before a write, an update gives the bytes that encoding afterward would.
pub proof fn update_equals_encoding(
  layout: Layout,
  encoded: [Span],
  updated: [Span],
  column: [u8],
  shard: Int,
  byte: u8,
  t: Int,
) {
  require column.size == layout.total()
  require 0 <= shard < layout.data_shards, 0 <= t < layout.parity_shards
  claim if Plan.encode(layout, encoded) returns encoding
      and Plan.update(layout, shard, updated) returns updating
      and is_encoded(encoding, column) {
    written(updating, [column[shard], byte] + column[layout.data_shards..], t)
      == written(encoding, column.with_item_at(shard, byte), t)
  }

  if Plan.encode(layout, encoded) returns encoding
      and Plan.update(layout, shard, updated) returns updating
      and is_encoded(encoding, column) {
    values = column[..layout.data_shards]
    parts = [column[shard], byte] + column[layout.data_shards..]
    weight = encoding.rows[t][shard]
    prove picked(column, encoding.sources) == values
    prove picked(column.with_item_at(shard, byte), encoding.sources)
      == values.with_item_at(shard, byte)
    prove picked(parts, updating.sources) == [column[shard], byte]
    prove updating.rows[t] == [weight, weight]
    prove encoding.targets[t] == layout.data_shards + t
    prove byte_at(parts, updating.targets[t]) == weighted_sum(encoding.rows[t], values)
    sum_of_two(weight, column[shard], byte)
    one_term_changes(encoding.rows[t], values, shard, byte)
  }
}
