// The rules for `Encode`.

part of proved

// Whatever the parity buffers held, encoding leaves a column that the rules below apply to.
pub proof fn encoding_gives_an_encoded_column(
  layout: Layout,
  encoded: [Span],
  before: [u8],
  after: [u8],
) {
  require before.size == layout.total(), after.size == layout.total()
  require after[..layout.data_shards] == before[..layout.data_shards]
  claim if Plan.encode(layout, encoded) returns encoding and gives(encoding, before, after) {
    is_encoded(encoding, after)
  }

  if Plan.encode(layout, encoded) returns encoding {
    prove picked(before, encoding.sources) == picked(after, encoding.sources)
  }
}

// Shard i's byte is the value at i of the polynomial through the data shards' bytes.
spec fn is_on_polynomial(layout: Layout, column: [u8]) -> Bool {
  column.size == layout.total() and every i, byte in column {
    byte == value_at(through(layout.data_numbers(), column[..layout.data_shards]), u8(i))
  }
}

// This is the format of the parity on disk, which can never change.
pub proof fn encoding_follows_a_polynomial(layout: Layout, encoded: [Span], column: [u8]) {
  require column.size == layout.total()
  claim if Plan.encode(layout, encoded) returns encoding and is_encoded(encoding, column) {
    is_on_polynomial(layout, column)
  }

  if Plan.encode(layout, encoded) returns encoding and is_encoded(encoding, column) {
    points = layout.data_numbers()
    values = column[..layout.data_shards]
    prove picked(column, encoding.sources) == values
    prove every i in 0..layout.total() {
      column[i] == value_at(through(points, values), u8(i))
    } by {
      if i < layout.data_shards {
        passes_through(points, values, i)
      } else {
        prove encoding.targets[i - layout.data_shards] == i
        sum_is_value(points, values, u8(i), encoding.weights[i - layout.data_shards])
      }
    }
  }
}
