// Cuts a stripe into rows of sectors, and works out which sectors each row has lost.

import ./layout { Layout }
import ./problem { Problem }
import ./stretches { Stretch }

// Sectors of one shard that couldn't be read, as the caller gave them.
pub data Run { shard: Int, first: Int, count: Int }

// How a shard of `size` bytes is cut into sectors. The last may be short.
pub data Grid { size: Size, sector_size: Int } where sector_size >= 1

pub fn Grid.new(size: Size, sector_size: Int) -> Grid fails Problem {
  if sector_size < 1 { fail :bad_sector_size(sector_size) }
  Grid { size, sector_size }
}

pub fn Grid.row_count(self) -> Size {
  if @size == 0 { 0 } else { @row_of(@size - 1) + 1 }
}

pub fn Grid.row_of(self, offset: Size) -> Size { offset / @sector_size }

// Where a row starts, which is also where the one before it ends.
pub fn Grid.offset_of(self, row: Size) -> Size {
  if row < @row_count() { row * @sector_size } else { @size }
}

// Returns, for each row, the shards whose sector there isn't lost, in order. Its time goes by the
// number of runs, however many rows there are.
pub fn present(
  layout: Layout,
  row_count: Size,
  missing: [Int],
  unreadable: [Run],
) -> List<Stretch<List<u8>>> fails Problem {
  check(layout, row_count, missing, unreadable)
  runs = unreadable.sorted_by(run => run.first)

  // For each shard, the row at which the losses that have begun so far end.
  var lost_until =
    List.filled_by(layout.total(), shard => if missing.has(shard) { row_count } else { 0 })
  var rows = List<Stretch<List<u8>>>(), row: Size = 0, next: Size = 0
  while row < row_count {
    while next < runs.size and runs[next].first <= row {
      run = runs[next]
      lost_until[run.shard] = max(lost_until[run.shard], run.first + run.count)
      next += 1
    }

    // Nothing changes until another loss begins, or one of these ends.
    var end = if next < runs.size { runs[next].first } else { row_count }
    for until in lost_until {
      if until > row { end = min(end, until) }
    }

    stretches.add(edit rows, row, end, layout.numbers().filter(shard => lost_until[shard] <= row))
    row = end
  }

  rows
}

fn check(layout: Layout, row_count: Size, missing: [Int], unreadable: [Run]) fails Problem {
  for shard in missing {
    if not (0 <= shard < layout.total()) { fail :no_such_shard(shard) }
  }

  for at, run in unreadable {
    if not (0 <= run.shard < layout.total()) { fail :no_such_shard(run.shard) }
    if run.first < 0 or run.count < 1 or run.count > row_count - run.first { fail :bad_run(at) }
  }
}
