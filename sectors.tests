const small = Layout { data_shards: 2, parity_shards: 1 }

fn run(shard: Int, first: Int, count: Int) -> Run { Run { shard, first, count } }

// Where each row starts, and then where the last one ends.
fn edges(size: Size, sector_size: Int) -> List<Size> {
  grid = Grid.new(size, sector_size)
  List.filled_by(grid.row_count() + 1, row => grid.offset_of(row))
}

expect edges(10, 4) == [0, 4, 8, 10]
expect edges(8, 4) == [0, 4, 8]
expect edges(0, 4) == [0]
expect edges(10, Int.max_value()) == [0, 10]
expect edges(10, each(0, -1, Int.min_value())) fails :bad_sector_size(_)

test "a sector is lost if its shard is missing or a run covers it" (
  is_missing: Bool,
  drawn: List<(u8, u8, u8)>,
) {
  missing: List<Int> = if is_missing { [1, 1] } else { [] }
  runs = drawn.map(((shard, first, count)) => {
    run(shard % 3, first % 20, min(1 + count % 5, 20 - first % 20))
  })

  var expected = List<Band>()
  for row in 0..20 {
    lost = missing + runs.filter(it => it.first <= row < it.first + it.count).map(it => it.shard)
    stretches.add(edit expected, row, row + 1, small.numbers().filter(shard => not lost.has(shard)))
  }

  expect present(small, 20, missing, runs) == expected
}

test "the number of rows costs nothing" {
  bands = present(small, 1 << 56, [0], [run(2, 5, 1 << 55)])
  expect bands.map(it => it.end) == [5, 5 + (1 << 55), 1 << 56]
}

test "a run that's empty or reaches outside the stripe is refused" {
  most = Int.max_value()
  (first, count) =
    each((2, 2), (3, 1), (-1, 2), (0, 0), (1, -1), (1, most), (most, most), (-most, 1))
  expect present(small, 3, [], [run(0, 0, 3), run(0, first, count)]) fails :bad_run(1)
}

expect present(small, 3, [], [run(each(-1, 3), 0, 1)]) fails :no_such_shard(_)
expect present(small, 0, [each(-1, 3)], []) fails :no_such_shard(_)
