import random
import ./model

// This is the matrix in Backblaze's description of its Reed-Solomon code.
expect weights([0, 1, 2, 3], [4, 5]) == [[0x1b, 0x1c, 0x12, 0x14], [0x1c, 0x1b, 0x14, 0x12]]

// With one data shard, each parity shard is a copy.
expect weights([0], [1, 255]) == [[1], [1]]

test "any sources give a polynomial's other values" (seed: u32, count: u8) {
  var rng = random.new(seed), points = List.filled_by(256, i => u8(i))
  rng.shuffle(edit points)
  sources = points[..count]
  targets = points[count..].first_items(3)
  polynomial = List.filled_by(count, _ => u8(rng.below(256)))
  values = sources.map(source => model.evaluate(polynomial, source))

  for t, list in weights(sources, targets) {
    var sum: u8 = 0
    for j, factor in list { sum ^= model.product(factor, values[j]) }
    expect sum == model.evaluate(polynomial, targets[t])
  }
}
