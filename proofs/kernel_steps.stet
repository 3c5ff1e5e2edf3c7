// The terms and lemmas for the proof of the vector loop. None of this is compiled.

part of kernel

// The two halves of a byte give its product with a weight.
fn looked_up(weight: u8, byte: u8) -> u8 {
  products[weight].low[byte & 15] ^ products[weight].high[(byte >> 4) & 15]
}

proof fn lookup_multiplies(weight: u8, byte: u8) {
  claim looked_up(weight, byte) == times(weight, byte)

  prove are_lookups_right
}

// The compiler works this out, by trying every weight with every byte.
const are_lookups_right: Bool = check_lookups()

fn check_lookups() -> Bool {
  for weight in 0..256 {
    for byte in 0..256 {
      if looked_up(u8(weight), u8(byte)) != field.multiply(u8(weight), u8(byte)) { return false }
    }
  }

  true
}

// The sum for one output and offset, over the first `count` sources of a batch.
spec fn batch_sum(batch: [[u8]], weights: [u8], first_source: Int, at: Int, count: Int) -> u8 {
  decreases count

  if not (0 < count <= batch.size) { return 0 }
  batch_sum(batch, weights, first_source, at, count - 1)
    ^ times(byte_at(weights, first_source + count - 1), byte_at(batch[count - 1], at))
}

// A batch's sum carries on from the sum of the sources before it.
proof fn batch_carries_on(
  sources: [[u8]],
  batch: [[u8]],
  weights: [u8],
  first: Int,
  at: Int,
  count: Int,
) {
  require 0 <= first, 0 <= count <= batch.size, first + batch.size <= sources.size
  require weights.size == sources.size, batch == sources[first..first + batch.size]
  claim weighted_sum(weights, column_at(sources, at)[..first + count])
    == weighted_sum(weights, column_at(sources, at)[..first])
      ^ batch_sum(batch, weights, first, at, count)
  decreases count

  if count > 0 {
    column = column_at(sources, at)
    last = first + count - 1
    batch_carries_on(sources, batch, weights, first, at, count - 1)
    associates(
      weighted_sum(weights, column[..first]),
      batch_sum(batch, weights, first, at, count - 1),
      times(weights[last], column[last]),
    )
  }
}

proof fn associates(a: u8, b: u8, c: u8) { claim (a ^ b) ^ c == a ^ (b ^ c) by bits }

// Output i has its sum stored in the `count` bytes from `at`, and is otherwise as it was.
spec fn has_block(
  sums: [Block],
  mode: Mode,
  at: Int,
  count: Int,
  i: Int,
  before: [u8],
  after: [u8],
) -> Bool {
  after.size == before.size and every k in 0..after.size {
    after[k]
      == if 0 <= i < sums.size and at <= k < at + count {
        stored(mode, before[k], byte_at(sums[i], k - at))
      } else {
        before[k]
      }
  }
}

// Output i has a batch's sums stored in its bytes up to `end`, and is otherwise as it was.
spec fn has_batch(
  batch: [[u8]],
  offset: Int,
  weights: [List<u8>],
  first_source: Int,
  mode: Mode,
  end: Int,
  i: Int,
  before: [u8],
  after: [u8],
) -> Bool {
  after.size == before.size and every k in 0..after.size {
    after[k]
      == if 0 <= i < weights.size and k < end {
        stored(mode, before[k], batch_sum(batch, weights[i], first_source, offset + k, batch.size))
      } else {
        before[k]
      }
  }
}

// Output i has the sums over the first `count` sources stored in it, unless there are none yet.
spec fn has_sources(
  sources: [[u8]],
  offset: Int,
  weights: [List<u8>],
  mode: Mode,
  count: Int,
  i: Int,
  before: [u8],
  after: [u8],
) -> Bool {
  after.size == before.size and every k in 0..after.size {
    after[k]
      == if 0 <= i < weights.size and 0 < count <= sources.size {
        stored(mode, before[k], weighted_sum(weights[i], column_at(sources, offset + k)[..count]))
      } else {
        before[k]
      }
  }
}

// The first batch is stored as the mode says, and each later one is added.
proof fn one_more_batch(
  sources: [[u8]],
  offset: Int,
  weights: [List<u8>],
  mode: Mode,
  first: Int,
  batch: [[u8]],
  size: Int,
  i: Int,
  start: [u8],
  before: [u8],
  after: [u8],
) {
  require 0 <= first, batch.size > 0, first + batch.size <= sources.size
  require batch == sources[first..first + batch.size],
    every list in weights { list.size == sources.size }
  require i >= weights.size or start.size == size
  require has_sources(sources, offset, weights, mode, first, i, start, before)
  require has_batch(
    batch,
    offset,
    weights,
    first,
    if first == 0 { mode } else { :add },
    size,
    i,
    before,
    after,
  )
  claim has_sources(sources, offset, weights, mode, first + batch.size, i, start, after)

  if 0 <= i < weights.size {
    prove every k in 0..size {
      after[k] == stored(
        mode,
        start[k],
        weighted_sum(weights[i], column_at(sources, offset + k)[..first + batch.size]),
      )
    } by {
      batch_carries_on(sources, batch, weights[i], first, offset + k, batch.size)
      associates(
        start[k],
        weighted_sum(weights[i], column_at(sources, offset + k)[..first]),
        batch_sum(batch, weights[i], first, offset + k, batch.size),
      )
    }
  }
}
