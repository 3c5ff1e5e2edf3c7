import ./model { random_stripe }
import ./sectors { Run }

// For a stripe with two data shards, returns each verdict, and the row at which it stops holding.
fn verdicts(stripe: [List<u8>], sector_size: Int, unreadable: [Run]) -> List<(Size, Verdict?)> {
  layout = Layout.new(2, stripe.size - 2)
  grid = Grid.new(stripe[0].size, sector_size)
  bands = sectors.present(layout, grid.row_count(), [], unreadable)
  judge(layout, stripe.map(shard => shard[..]), grid, bands).map(it => (it.end, it.value.verdict))
}

test "each row has its own corrupt shard, and neighbours that are alike are joined" {
  var stripe = random_stripe(1, 2, 4, 18)
  for at in [4, 11] { stripe[0][at] ^= 1 }
  stripe[3][17] ^= 1
  expect verdicts(stripe, 4, []) == [
    (1, some(:consistent)),
    (3, some(:corrupt(0))),
    (4, some(:consistent)),
    (5, some(:corrupt(3))),
  ]
}

// The first spare is compared first, so the mismatch that's found first isn't the earliest.
test "a corrupt row before the first mismatch found is noticed" {
  var stripe = random_stripe(2, 2, 5, 3)
  for row in 0..3 { stripe[4 - row][row] ^= 1 }
  expect verdicts(stripe, 1, [])
    == [(1, some(:corrupt(4))), (2, some(:corrupt(3))), (3, some(:corrupt(2)))]
}

test "a row's lost sectors decide what can be said of a corrupt one" {
  var stripe = random_stripe(3, 2, 4, 4)
  for edit byte in stripe[0] { byte ^= 1 }
  unreadable = [1, 2, 3].map(shard => Run { shard, first: shard, count: 4 - shard })
  expect verdicts(stripe, 1, unreadable)
    == [(1, some(:corrupt(0))), (2, some(:inconsistent)), (3, some(:consistent)), (4, none)]
}
