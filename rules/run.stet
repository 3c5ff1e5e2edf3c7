// The rule for `Plan.run`, by which every call writes.

part of proved

// One call of `Plan.run`, with the arguments that the Go package lends it from a call's buffers. It
// doesn't panic, and each byte that it's lent becomes the one that `planned_byte` says.
pub fn run_writes_the_plan(
  job: Plan,
  spans: [Span],
  buffers: [[u8]],
  sources: [[u8]],
  first: Size,
  offset: Size,
  edit a: [u8],
  edit b: [u8],
  edit c: [u8],
  edit d: [u8],
) {
  proved require job.fits(spans), first < job.targets.size, offset + a.size <= job.size
  proved require buffers.size == spans.size, every i, span in spans { buffers[i].size == span.size }
  proved require sources.size == job.sources.size,
    every j, at in job.sources { sources[j] == buffers[at] }
  proved require is_lent(job, buffers, first, offset, a.size, a)
  proved require is_lent(job, buffers, first + 1, offset, a.size, b)
  proved require is_lent(job, buffers, first + 2, offset, a.size, c)
  proved require is_lent(job, buffers, first + 3, offset, a.size, d)
  claim is_written(job, buffers, first, offset, old a, a)
  claim is_written(job, buffers, first + 1, offset, old b, b)
  claim is_written(job, buffers, first + 2, offset, old c, c)
  claim is_written(job, buffers, first + 3, offset, old d, d)
  claim never panics
  claim terminates

  prove every k in 0..a.size {
    column_at(sources, offset + k) == picked(column_at(buffers, offset + k), job.sources)
  }

  job.run(sources, first, offset, edit a, edit b, edit c, edit d)
}

// If there's a target t, the tile is `size` of its bytes from `offset` on.
spec fn is_lent(job: Plan, buffers: [[u8]], t: Int, offset: Int, size: Int, tile: [u8]) -> Bool {
  if not (0 <= t < job.targets.size) { return true }
  tile.size == size and every k in 0..size {
    tile[k] == byte_at(column_at(buffers, offset + k), job.targets[t])
  }
}

// If there's a target t, the tile now has the plan's bytes for it. If not, it's as it was.
spec fn is_written(
  job: Plan,
  buffers: [[u8]],
  t: Int,
  offset: Int,
  before: [u8],
  tile: [u8],
) -> Bool {
  if not (0 <= t < job.targets.size) { return tile == before }
  tile.size == before.size and every k in 0..tile.size {
    tile[k] == planned_byte(job, column_at(buffers, offset + k), t)
  }
}
