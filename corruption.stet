// Uses spare parity to find a shard whose bytes are wrong. Nothing here writes to a shard.

import ./buffers { Span }
import ./interpolation
import ./kernel { outputs_per_pass }
import ./layout { Layout, positions }
import ./problem { Problem }
import ./survivors

// How many bytes of each spare shard are worked out at a time. The scratch space stays in cache.
const tile_size = 4096

pub type Verdict =
  | consistent
  // The shards disagree, and all agree once this one is left out.
  | corrupt(u8)
  // The shards disagree, and either there's only one spare, or no single shard explains it.
  | inconsistent

// Checks the shards that aren't missing against each other. There's a buffer and its address for
// each shard, and those of the missing ones may have any size.
export fn verify(layout: Layout, shards: [[u8]], addresses: [u64], missing: [Int]) -> Verdict
    fails Problem {
  require addresses.size == shards.size

  // A buffer that's passed for two shards would get a healthy one blamed.
  spans = List.filled_by(shards.size, i => Span { address: addresses[i], size: shards[i].size })
  buffers.check(spans, layout.total())
  present = survivors.remaining(layout, missing)
  spare = present.size - layout.data_shards
  if spare == 0 { fail :no_spare_parity }
  size = buffers.common_size(spans, positions(present))

  offset = find_mismatch(layout, shards, present, 0, size) else return :consistent

  // With one spare, leaving out any shard at all makes the rest agree.
  if spare == 1 { return :inconsistent }

  for suspect in present {
    others = present.filter(number => number != suspect)

    // The byte that's known to be wrong clears an innocent shard quickly.
    if find_mismatch(layout, shards, others, offset, offset + 1) is not none { continue }
    if find_mismatch(layout, shards, others, 0, size) is none { return :corrupt(suspect) }
  }

  :inconsistent
}

// Returns an offset in start..end at which the shards with these numbers disagree, if there is one.
// It works out the spare ones from the first `data_shards` of them, and compares.
fn find_mismatch(layout: Layout, shards: [[u8]], numbers: [u8], start: Size, end: Size) -> Size? {
  (basis, spares) = (numbers[..layout.data_shards], numbers[layout.data_shards..])
  sources = basis.map(number => shards[number])
  rows = interpolation.weights(basis, spares)
  var expected = List.filled(outputs_per_pass, List.filled(min(tile_size, end - start), u8(0)))

  for at in start..end by tile_size {
    size = min(tile_size, end - at)
    for first in 0..spares.size by outputs_per_pass {
      // allow(slow-guard): it checks the size of each source once for a tile.
      kernel.combine(
        sources,
        at,
        rows[first..].first_items(outputs_per_pass),
        :replace,
        edit expected[0][..size],
        edit expected[1][..size],
        edit expected[2][..size],
        edit expected[3][..size],
      )

      for i, spare in spares[first..].first_items(outputs_per_pass) {
        difference = first_difference(expected[i][..size], shards[spare][at..at + size])
        if difference is some(position) { return at + position }
      }
    }
  }

  none
}

fn first_difference(a: [u8], b: [u8]) -> Size? {
  require a.size == b.size

  // Nearly every tile matches, and comparing it whole is much faster than the loop.
  if a == b { return none }
  for at, byte in a {
    if byte != b[at] { return at }
  }

  none
}
