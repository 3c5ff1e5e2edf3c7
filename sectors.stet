// Cuts a stripe into rows of sectors, and works out which sectors each row has lost.

import ./layout { Layout }
import ./problem { Problem }
import ./stretches { Stretch, are_joined, lookup }

// Sectors of one shard that couldn't be read, as the caller gave them.
pub data Run { shard: Int, first: Int, count: Int }

// A band is a stretch of neighbouring rows that have lost the same shards' sectors. Its value is
// the other shards, which are present in those rows, in order.
pub type Band = Stretch<List<u8>>

// How a shard of `size` bytes is cut into sectors. The last may be short.
pub data Grid { size: Size, sector_size: Int } where sector_size >= 1

pub fn Grid.new(size: Size, sector_size: Int) -> Grid fails Problem {
  claim succeeds == (sector_size >= 1)
  claim if succeeds {
    result.size == size and result.sector_size == sector_size
  } else {
    fails :bad_sector_size(_)
  }

  if sector_size < 1 { fail :bad_sector_size(sector_size) }
  Grid { size, sector_size }
}

pub fn Grid.row_count(self) -> Size {
  if @size == 0 { 0 } else { @row_of(@size - 1) + 1 }
}

pub fn Grid.row_of(self, offset: Size) -> Size { offset / @sector_size }

// Where a row starts, which is also where the one before it ends.
pub fn Grid.offset_of(self, row: Size) -> Size {
  if row < @row_count() { row * @sector_size } else { @size }
}

// Each byte is in just the row that `row_of` gives, and no row is empty.
pub proof fn rows_cover_the_bytes(grid: Grid, row: Size) {
  claim grid.offset_of(row) <= grid.size
  claim if row < grid.row_count() { grid.offset_of(row) < grid.offset_of(row + 1) }
  claim every at in 0..grid.size { (grid.offset_of(row) <= at) == (row <= grid.row_of(at)) }
}

pub spec fn is_lost(missing: [Int], unreadable: [Run], shard: Int, row: Int) -> Bool {
  missing.has(shard) or any run in unreadable { covers(run, shard, row) }
}

spec fn covers(run: Run, shard: Int, row: Int) -> Bool {
  run.shard == shard and run.first <= row < run.first + run.count
}

// These are the shards whose sector in this row isn't lost, in order.
pub spec fn present_in(layout: Layout, missing: [Int], unreadable: [Run], row: Int) -> [u8] {
  layout.numbers().filter(shard => not is_lost(missing, unreadable, shard, row))
}

// Every shard that's named exists, and every run has some sectors and stays in the stripe.
pub spec fn are_valid(layout: Layout, row_count: Int, missing: [Int], unreadable: [Run]) -> Bool {
  (every shard in missing { 0 <= shard < layout.total() }) and every run in unreadable {
    0 <= run.shard < layout.total() and is_inside(run, row_count)
  }
}

spec fn is_inside(run: Run, row_count: Int) -> Bool {
  0 <= run.first < run.first + run.count <= row_count
}

// The problem is one that these losses really have.
pub spec fn has_problem(
  layout: Layout,
  row_count: Int,
  missing: [Int],
  unreadable: [Run],
  problem: Problem,
) -> Bool {
  match problem {
    :no_such_shard(shard) => not (0 <= shard < layout.total())
      and (missing.has(shard) or any run in unreadable { run.shard == shard })
    :bad_run(at) => 0 <= at < unreadable.size and not is_inside(unreadable[at], row_count)
    else => false
  }
}

// Cuts all the rows into bands, which say what's present in each. Its time goes by the number of
// runs, however many rows there are.
pub fn present(layout: Layout, row_count: Size, missing: [Int], unreadable: [Run]) -> List<Band>
    fails Problem {
  claim succeeds == are_valid(layout, row_count, missing, unreadable)
  claim if fails Problem(problem) { has_problem(layout, row_count, missing, unreadable, problem) }
  claim if succeeds { are_joined(result, row_count) }
  claim if succeeds {
    every row in 0..row_count {
      lookup(result, row) == some(present_in(layout, missing, unreadable, row))
    }
  }

  claim never panics
  claim terminates

  check(layout, row_count, missing, unreadable)
  runs = unreadable.sorted_by(run => run.first)

  // For each shard, the row at which the losses that have begun so far end.
  var lost_until =
    List.filled_by(layout.total(), shard => if missing.has(shard) { row_count } else { 0 })
  var bands = List<Band>(), row: Size = 0, next: Size = 0
  while row < row_count {
    // The runs before `next` have all begun, so one number for each shard says what they still
    // cover.
    invariant every shard, until in lost_until {
      every later in row..row_count {
        (later < until) == is_lost(missing, runs[..next], shard, later)
      }
    }

    decreases row_count - row

    while next < runs.size and runs[next].first <= row {
      invariant next <= runs.size and lost_until.size == layout.total()
      invariant every run in runs[..next] { run.first <= row }
      invariant every shard, until in lost_until {
        every later in row..row_count {
          (later < until) == is_lost(missing, runs[..next], shard, later)
        }
      }

      run = runs[next]
      lost_until[run.shard] = max(lost_until[run.shard], run.first + run.count)
      next += 1
    }

    // Nothing changes until another loss begins, or one of these ends.
    var end = if next < runs.size { runs[next].first } else { row_count }
    for i, until in lost_until {
      invariant row < end <= row_count and (next == runs.size or end <= runs[next].first)
      invariant every earlier in lost_until[..i] { earlier <= row or end <= earlier }

      if until > row { end = min(end, until) }
    }

    numbers = layout.numbers().filter(shard => lost_until[shard] <= row)
    prove every later in row..end { numbers == present_in(layout, missing, unreadable, later) } by {
      prove every shard in layout.numbers() {
        (lost_until[shard] <= row) == not is_lost(missing, unreadable, shard, later)
      }
    }

    stretches.add(edit bands, row, end, numbers)
    row = end
  }

  bands
}

fn check(layout: Layout, row_count: Size, missing: [Int], unreadable: [Run]) fails Problem {
  claim succeeds == are_valid(layout, row_count, missing, unreadable)
  claim if fails Problem(problem) { has_problem(layout, row_count, missing, unreadable, problem) }

  for shard in missing {
    if not (0 <= shard < layout.total()) { fail :no_such_shard(shard) }
  }

  for at, run in unreadable {
    if not (0 <= run.shard < layout.total()) { fail :no_such_shard(run.shard) }
    if run.first < 0 or run.count < 1 or run.count > row_count - run.first { fail :bad_run(at) }
  }
}
