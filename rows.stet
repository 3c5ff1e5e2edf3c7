// Judges each row of sectors by itself. The rows come in bands, which are neighbouring rows that
// have the same shards present. Nothing here writes to a shard.

import ./corruption { Verdict, are_readable, is_verdict }
import ./layout { Layout }
import ./sectors { Band, Grid }
import ./stretches { Stretch, are_joined, are_ordered, end_of, every_later_is_none, lookup }

pub data Finding {
  // The shards whose sectors in this row aren't lost.
  present: List<u8>,
  // What checking those sectors showed, or none if they're too few to rebuild the others.
  verdict: Verdict?,
}

// The verdict is the true one for this row.
pub spec fn is_judged(
  layout: Layout,
  shards: [[u8]],
  grid: Grid,
  present: [u8],
  row: Int,
  verdict: Verdict?,
) -> Bool {
  if not (0 <= row < grid.row_count()) { return false }
  match verdict {
    none => present.size < layout.data_shards
    some(it) => present.size >= layout.data_shards
      and is_verdict(layout, shards, present, grid.offset_of(row), grid.offset_of(row + 1), it)
  }
}

// If some band has this row, then so does a finding, with the same shards and the true verdict.
pub spec fn is_found(
  layout: Layout,
  shards: [[u8]],
  grid: Grid,
  bands: [Band],
  findings: [Stretch<Finding>],
  row: Int,
) -> Bool {
  present = lookup(bands, row) else return true
  lookup(findings, row) is some(finding)
    and finding.present == present
    and is_judged(layout, shards, grid, present, row, finding.verdict)
}

// Returns a finding for each row, given the shards that are present in it.
pub fn judge(layout: Layout, shards: [[u8]], grid: Grid, bands: [Band]) -> List<Stretch<Finding>> {
  proved require are_ordered(bands, grid.row_count())
  proved require every band in bands { are_readable(shards, band.value, grid.size) }
  claim are_joined(result, grid.row_count())
  claim every row in 0..grid.row_count() { is_found(layout, shards, grid, bands, result, row) }
  claim never panics
  claim terminates

  var findings = List<Stretch<Finding>>()
  for i, band in bands {
    invariant are_joined(findings, end_of(bands[..i]))
    invariant every done in 0..grid.row_count() {
      is_found(layout, shards, grid, bands[..i], findings, done)
    }

    proof every_later_is_none(bands[..i], band.start)
    var row = band.start
    while row < band.end {
      invariant band.start <= row <= band.end and are_joined(findings, row)
      invariant every done in 0..row {
        is_found(layout, shards, grid, bands[..i + 1], findings, done)
      }

      decreases band.end - row

      (end, verdict) = judge_next(layout, shards, grid, band.value, row, band.end)
      stretches.add(edit findings, row, end, Finding { present: band.value, verdict })
      row = end
    }
  }

  findings
}

// Returns the verdict on row `first`, and a row up to which that's known to hold, which is at most
// `limit`. Rows that agree are checked together, so they cost what verifying them would.
fn judge_next(
  layout: Layout,
  shards: [[u8]],
  grid: Grid,
  present: [u8],
  first: Size,
  limit: Size,
) -> (Size, Verdict?) {
  proved require first < limit <= grid.row_count(), are_readable(shards, present, grid.size)
  claim first < result.0 <= limit
  claim every row in first..result.0 { is_judged(layout, shards, grid, present, row, result.1) }

  // One search finds the first row that disagrees, and at most one more tries a suspect.
  claim corruption.first_mismatch.calls.size <= 2
  claim never panics
  claim terminates

  if present.size < layout.data_shards { return (limit, none) }

  (start, end) = (grid.offset_of(first), grid.offset_of(limit))
  offset = corruption.first_mismatch(layout, shards, present, start, end, grid.sector_size)
    else return (limit, some(:consistent))

  if grid.row_of(offset) > first { return (grid.row_of(offset), some(:consistent)) }
  (
    first + 1,
    some(corruption.blame(layout, shards, present, start, grid.offset_of(first + 1), offset)),
  )
}
