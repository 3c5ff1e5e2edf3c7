// The vector loop that every shard's bytes go through.

part proofs/kernel_steps

import ./field
import ./proofs/field_laws { times }
import ./proofs/lagrange { weighted_sum }

// One pass over the sources writes this many outputs. More wouldn't fit in AVX2's registers.
export const outputs_per_pass = 4

pub const block_size = 64

// Buffers for disks start on a page, so their blocks compete for the same few places in the cache.
// A wide stripe is therefore read this many sources at a time.
const batch_size = 16

// How far ahead of the loop each source is fetched, in bytes.
const prefetch_distance = 256

type Block = [u8; block_size]

// Whether a sum replaces an output's bytes, or is added to them.
pub type Mode = replace | add

// What an output's byte becomes.
pub spec fn stored(mode: Mode, before: u8, sum: u8) -> u8 {
  match mode {
    :replace => sum
    :add => before ^ sum
  }
}

// A byte from each buffer, all at the same offset.
pub spec fn column_at(buffers: [[u8]], at: Int) -> [u8] {
  buffers.map(buffer => byte_at(buffer, at))
}

pub spec fn byte_at(bytes: [u8], at: Int) -> u8 { bytes.get(at) else 0 }

// A weight's products with each value of a byte's low half, and of its high half. A lookup in 16
// bytes is one instruction for a whole vector.
data Products { low: [u8; 16], high: [u8; 16] }

const products = make_products()

fn make_products() -> [Products; 256] {
  var table = [Products { low: [0; 16], high: [0; 16] }; 256]
  for weight in 0..256 {
    for half in 0..16 {
      table[weight].low[half] = field.multiply(u8(weight), u8(half))
      table[weight].high[half] = field.multiply(u8(weight), u8(half << 4))
    }
  }

  table
}

// What `combine` does to output i, said a byte at a time.
pub spec fn is_combined(
  sources: [[u8]],
  offset: Int,
  weights: [List<u8>],
  mode: Mode,
  i: Int,
  before: [u8],
  after: [u8],
) -> Bool {
  if not (0 <= i < weights.size) { return after == before }
  after.size == before.size and every k in 0..after.size {
    after[k] == stored(mode, before[k], weighted_sum(weights[i], column_at(sources, offset + k)))
  }
}

// Writes a weighted sum of the sources to each of a, b, c and d in turn. `weights[i][j]` is source
// j's weight in output i. The sources are read from `offset` on. Outputs that have no weights are
// left alone.
//
// The outputs are separate parameters because a list can't hold slices that are to be edited.
pub fn combine(
  sources: [[u8]],
  offset: Size,
  weights: [List<u8>],
  mode: Mode,
  edit a: [u8],
  edit b: [u8],
  edit c: [u8],
  edit d: [u8],
) {
  require 1 <= weights.size <= outputs_per_pass, sources.size >= 1
  require weights.all(list => list.size == sources.size)
  require sources.all(source => offset + a.size <= source.size)
  require weights.size < 2 or b.size == a.size
  require weights.size < 3 or c.size == a.size
  require weights.size < 4 or d.size == a.size
  claim is_combined(sources, offset, weights, mode, 0, old a, a)
  claim is_combined(sources, offset, weights, mode, 1, old b, b)
  claim is_combined(sources, offset, weights, mode, 2, old c, c)
  claim is_combined(sources, offset, weights, mode, 3, old d, d)
  claim never panics
  claim terminates

  for first in 0..sources.size by batch_size {
    invariant has_sources(sources, offset, weights, mode, first, 0, old a, a)
    invariant has_sources(sources, offset, weights, mode, first, 1, old b, b)
    invariant has_sources(sources, offset, weights, mode, first, 2, old c, c)
    invariant has_sources(sources, offset, weights, mode, first, 3, old d, d)

    spec was = (a, b, c, d)
    batch = sources[first..].first_items(batch_size)
    how: Mode = if first == 0 { mode } else { :add }
    match weights.size {
      1 => combine_batch<1>(batch, offset, weights, first, how, edit a, edit b, edit c, edit d)
      2 => combine_batch<2>(batch, offset, weights, first, how, edit a, edit b, edit c, edit d)
      3 => combine_batch<3>(batch, offset, weights, first, how, edit a, edit b, edit c, edit d)
      else => combine_batch<4>(batch, offset, weights, first, how, edit a, edit b, edit c, edit d)
    }

    proof one_more_batch(sources, offset, weights, mode, first, batch, a.size, 0, old a, was.0, a)
    proof one_more_batch(sources, offset, weights, mode, first, batch, a.size, 1, old b, was.1, b)
    proof one_more_batch(sources, offset, weights, mode, first, batch, a.size, 2, old c, was.2, c)
    proof one_more_batch(sources, offset, weights, mode, first, batch, a.size, 3, old d, was.3, d)
  }
}

// Writes n outputs from a batch of the sources, which begins with the one at `first_source`.
simd fn combine_batch<n>(
  sources: [[u8]],
  offset: Size,
  weights: [List<u8>],
  first_source: Size,
  mode: Mode,
  edit a: [u8],
  edit b: [u8],
  edit c: [u8],
  edit d: [u8],
) {
  require sources.size <= batch_size
  proved require weights.size == n,
    every list in weights { first_source + sources.size <= list.size }
  proved require n < 2 or b.size == a.size, n < 3 or c.size == a.size, n < 4 or d.size == a.size
  claim has_batch(sources, offset, weights, first_source, mode, a.size, 0, old a, a)
  claim has_batch(sources, offset, weights, first_source, mode, a.size, 1, old b, b)
  claim has_batch(sources, offset, weights, first_source, mode, a.size, 2, old c, c)
  claim has_batch(sources, offset, weights, first_source, mode, a.size, 3, old d, d)

  // The inner loop wants each source's weights side by side.
  var by_source = [[u8(0); n]; batch_size]
  for j in 0..sources.size {
    invariant every i in 0..j {
      every output in 0..n { by_source[i][output] == weights[output][first_source + i] }
    }

    for output in 0..n { by_source[j][output] = weights[output][first_source + j] }
  }

  var at: Size = 0
  while at + block_size <= a.size {
    invariant at <= a.size
    invariant has_batch(sources, offset, weights, first_source, mode, at, 0, old a, a)
    invariant has_batch(sources, offset, weights, first_source, mode, at, 1, old b, b)
    invariant has_batch(sources, offset, weights, first_source, mode, at, 2, old c, c)
    invariant has_batch(sources, offset, weights, first_source, mode, at, 3, old d, d)

    var sums = [[u8(0); block_size]; n]
    for j, source in sources {
      invariant every output in 0..n {
        every k in 0..block_size {
          sums[output][k] == batch_sum(sources, weights[output], first_source, offset + at + k, j)
        }
      }

      source.prefetch(offset + at + prefetch_distance)
      add_products<n>(edit sums, source[offset + at..offset + at + block_size], by_source[j])
    }

    store_all<n>(sums, mode, at, block_size, edit a, edit b, edit c, edit d)
    at += block_size
  }

  if at == a.size { return }

  // What's left is padded to a whole block.
  rest = a.size - at
  var sums = [[u8(0); block_size]; n], padded: Block = [0; block_size]
  for j, source in sources {
    invariant every output in 0..n {
      every k in 0..rest {
        sums[output][k] == batch_sum(sources, weights[output], first_source, offset + at + k, j)
      }
    }

    padded[..rest].copy_from(source[offset + at..offset + a.size])
    add_products<n>(edit sums, padded, by_source[j])
  }

  store_all<n>(sums, mode, at, rest, edit a, edit b, edit c, edit d)
}

inline fn add_products<n>(edit sums: [Block; n], bytes: [u8], weights: [u8; n]) {
  require bytes.size == block_size
  claim every output in 0..n {
    every k in 0..block_size {
      sums[output][k] == (old sums)[output][k] ^ times(weights[output], bytes[k])
    }
  }

  // A lookup masks its index anyway, so the low halves aren't masked here too.
  var lows: Block = [0; block_size], highs: Block = [0; block_size]
  for k in 0..block_size {
    lows[k] = bytes[k]
    highs[k] = bytes[k] >> 4
  }

  for output in 0..n {
    invariant every other in 0..n {
      every k in 0..block_size {
        sums[other][k]
          == if other < output {
            (old sums)[other][k] ^ times(weights[other], bytes[k])
          } else {
            (old sums)[other][k]
          }
      }
    }

    spec before = sums
    low = products[weights[output]].low
    high = products[weights[output]].high
    for k in 0..block_size {
      invariant every i in 0..k {
        sums[output][i] == before[output][i] ^ times(weights[output], bytes[i])
      }

      invariant every i in k..block_size { sums[output][i] == before[output][i] }

      proof lookup_multiplies(weights[output], bytes[k])
      sums[output][k] ^= low[lows[k] & 15] ^ high[highs[k] & 15]
    }
  }
}

inline fn store_all<n>(
  sums: [Block; n],
  mode: Mode,
  at: Size,
  count: Size,
  edit a: [u8],
  edit b: [u8],
  edit c: [u8],
  edit d: [u8],
) {
  claim has_block(sums, mode, at, count, 0, old a, a)
  claim has_block(sums, mode, at, count, 1, old b, b)
  claim has_block(sums, mode, at, count, 2, old c, c)
  claim has_block(sums, mode, at, count, 3, old d, d)

  for output in 0..n {
    match output {
      0 => store(sums[output], mode, edit a[at..at + count])
      1 => store(sums[output], mode, edit b[at..at + count])
      2 => store(sums[output], mode, edit c[at..at + count])
      else => store(sums[output], mode, edit d[at..at + count])
    }
  }
}

inline fn store(sum: Block, mode: Mode, edit out: [u8]) {
  require out.size <= block_size
  claim every k in 0..out.size { out[k] == stored(mode, (old out)[k], sum[k]) }

  match mode {
    :replace => for k in 0..out.size { out[k] = sum[k] }
    :add => for k in 0..out.size { out[k] ^= sum[k] }
  }
}
