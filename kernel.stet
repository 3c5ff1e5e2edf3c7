// The vector loop that every shard's bytes go through.

import ./field

// One pass over the sources writes this many outputs. More wouldn't fit in AVX2's registers.
export const outputs_per_pass = 4

const block_size = 64

// Buffers for disks start on a page, so their blocks compete for the same few places in the cache.
// A wide stripe is therefore read this many sources at a time.
const batch_size = 16

// How far ahead of the loop each source is fetched, in bytes.
const prefetch_distance = 256

type Block = [u8; block_size]

// Whether a sum replaces an output's bytes, or is added to them.
pub type Mode = replace | add

// A weight's products with each value of a byte's low half, and of its high half. A lookup in 16
// bytes is one instruction for a whole vector.
data Products { low: [u8; 16], high: [u8; 16] }

const products = make_products()

fn make_products() -> [Products; 256] {
  var table = [Products { low: [0; 16], high: [0; 16] }; 256]
  for weight in 0..256 {
    for half in 0..16 {
      table[weight].low[half] = field.multiply(u8(weight), u8(half))
      table[weight].high[half] = field.multiply(u8(weight), u8(half << 4))
    }
  }

  table
}

// For each row of weights, writes the weighted sum of the sources to the next of a, b, c and d. The
// sources are read from `offset` on. Outputs that have no row are left alone.
//
// The outputs are separate parameters because a list can't hold slices that are to be edited.
pub fn combine(
  sources: [[u8]],
  offset: Size,
  rows: [List<u8>],
  mode: Mode,
  edit a: [u8],
  edit b: [u8],
  edit c: [u8],
  edit d: [u8],
) {
  require 1 <= rows.size <= outputs_per_pass, sources.size >= 1
  require rows.all(row => row.size == sources.size)
  require sources.all(source => offset + a.size <= source.size)
  require rows.size < 2 or b.size == a.size
  require rows.size < 3 or c.size == a.size
  require rows.size < 4 or d.size == a.size

  for first in 0..sources.size by batch_size {
    batch = sources[first..].first_items(batch_size)
    how: Mode = if first == 0 { mode } else { :add }
    match rows.size {
      1 => combine_batch<1>(batch, offset, rows, first, how, edit a, edit b, edit c, edit d)
      2 => combine_batch<2>(batch, offset, rows, first, how, edit a, edit b, edit c, edit d)
      3 => combine_batch<3>(batch, offset, rows, first, how, edit a, edit b, edit c, edit d)
      else => combine_batch<4>(batch, offset, rows, first, how, edit a, edit b, edit c, edit d)
    }
  }
}

// There are n rows, and these sources' weights start at `first_column`.
simd fn combine_batch<n>(
  sources: [[u8]],
  offset: Size,
  rows: [List<u8>],
  first_column: Size,
  mode: Mode,
  edit a: [u8],
  edit b: [u8],
  edit c: [u8],
  edit d: [u8],
) {
  require sources.size <= batch_size

  // The inner loop wants each source's weights side by side.
  var columns = [[u8(0); n]; batch_size]
  for j in 0..sources.size {
    for row in 0..n { columns[j][row] = rows[row][first_column + j] }
  }

  var at: Size = 0
  while at + block_size <= a.size {
    var sums = [[u8(0); block_size]; n]
    for j, source in sources {
      source.prefetch(offset + at + prefetch_distance)
      add_products<n>(edit sums, source[offset + at..offset + at + block_size], columns[j])
    }

    store_all<n>(sums, mode, at, block_size, edit a, edit b, edit c, edit d)
    at += block_size
  }

  if at == a.size { return }

  // What's left is padded to a whole block.
  rest = a.size - at
  var sums = [[u8(0); block_size]; n], padded: Block = [0; block_size]
  for j, source in sources {
    padded[..rest].copy_from(source[offset + at..offset + a.size])
    add_products<n>(edit sums, padded, columns[j])
  }

  store_all<n>(sums, mode, at, rest, edit a, edit b, edit c, edit d)
}

inline fn add_products<n>(edit sums: [Block; n], bytes: [u8], weights: [u8; n]) {
  require bytes.size == block_size

  // A lookup masks its index anyway, so the low halves aren't masked here too.
  var lows: Block = [0; block_size], highs: Block = [0; block_size]
  for k in 0..block_size {
    lows[k] = bytes[k]
    highs[k] = bytes[k] >> 4
  }

  for row in 0..n {
    low = products[weights[row]].low
    high = products[weights[row]].high
    for k in 0..block_size { sums[row][k] ^= low[lows[k] & 15] ^ high[highs[k] & 15] }
  }
}

inline fn store_all<n>(
  sums: [Block; n],
  mode: Mode,
  at: Size,
  count: Size,
  edit a: [u8],
  edit b: [u8],
  edit c: [u8],
  edit d: [u8],
) {
  for row in 0..n {
    match row {
      0 => store(sums[row], mode, edit a[at..at + count])
      1 => store(sums[row], mode, edit b[at..at + count])
      2 => store(sums[row], mode, edit c[at..at + count])
      else => store(sums[row], mode, edit d[at..at + count])
    }
  }
}

inline fn store(sum: Block, mode: Mode, edit out: [u8]) {
  require out.size <= block_size

  match mode {
    :replace => for k in 0..out.size { out[k] = sum[k] }
    :add => for k in 0..out.size { out[k] ^= sum[k] }
  }
}
