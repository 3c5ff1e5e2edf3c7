// Judges each row of sectors by itself. Nothing here writes to a shard.

import ./corruption { Verdict }
import ./layout { Layout }
import ./sectors { Grid }
import ./stretches { Stretch }

pub data Finding {
  // The shards whose sectors in this row aren't lost.
  present: List<u8>,
  // What checking those sectors showed, or none if they're too few to rebuild the others.
  verdict: Verdict?,
}

// Returns a finding for each row, given the shards that are present in it.
pub fn judge(
  layout: Layout,
  shards: [[u8]],
  grid: Grid,
  bands: [Stretch<List<u8>>],
) -> List<Stretch<Finding>> {
  var findings = List<Stretch<Finding>>()
  for band in bands {
    var row = band.start
    while row < band.end {
      (end, verdict) = judge_next(layout, shards, grid, band.value, row, band.end)
      stretches.add(edit findings, row, end, Finding { present: band.value, verdict })
      row = end
    }
  }

  findings
}

// Returns the verdict on row `first`, and a row up to which that's known to hold, which is at most
// `limit`. Rows that agree are checked together, so they cost what verifying them would.
fn judge_next(
  layout: Layout,
  shards: [[u8]],
  grid: Grid,
  present: [u8],
  first: Size,
  limit: Size,
) -> (Size, Verdict?) {
  if present.size < layout.data_shards { return (limit, none) }

  start = grid.offset_of(first)
  offset = corruption.first_mismatch(layout, shards, present, start, grid.offset_of(limit))
    else return (limit, some(:consistent))

  if grid.row_of(offset) > first { return (grid.row_of(offset), some(:consistent)) }
  (
    first + 1,
    some(corruption.blame(layout, shards, present, start, grid.offset_of(first + 1), offset)),
  )
}
