import ./host { addresses_of }
import ./model { random_stripe }

fn verdict(data_shards: Int, stripe: [List<u8>], missing: [Int]) -> Verdict {
  layout = Layout.new(data_shards, stripe.size - data_shards)
  verify(layout, stripe.map(shard => shard[..]), addresses_of(stripe), missing)
}

test "a valid stripe is consistent, whatever its missing shards hold" {
  var stripe = random_stripe(1, 3, 6, each(0, 1, 70))
  expect verdict(3, stripe, []) == :consistent
  stripe[1] = [9]
  stripe[4] = []
  expect verdict(3, stripe, [1, 4]) == :consistent
}

test "one corrupt shard is named" (seed: u32, data: u8, parity: u8, shard: u8, at: u8, flip: u8) {
  data_shards = Int(1 + data % 9)
  var stripe = random_stripe(seed, data_shards, data_shards + 2 + parity % 8, 70)
  culprit = u8(shard % stripe.size)
  stripe[culprit][at % 70] ^= flip
  expect verdict(data_shards, stripe, []) == if flip == 0 { :consistent } else { :corrupt(culprit) }
}

test "a corrupt shard is named beside a missing one" {
  var stripe = random_stripe(2, 3, 6, 10)
  culprit = u8(each(0, 2, 3, 4, 5))
  stripe[1] = []
  stripe[culprit].fill(0)
  expect verdict(3, stripe, [1]) == :corrupt(culprit)
}

test "with one spare, damage is noticed and no shard is blamed" {
  var stripe = random_stripe(3, 3, 5, 10)
  stripe[each(0..4)][9] ^= 1
  expect verdict(3, stripe, [4]) == :inconsistent
}

test "a second corrupt shard in another window is noticed" {
  var stripe = random_stripe(4, 2, 4, max_window_size + 1)
  stripe[0][0] ^= 1
  stripe[each(1..4)][max_window_size] ^= 1
  expect verdict(2, stripe, []) == :inconsistent
}

// The first spare is compared first, so the mismatch that's met first isn't the earliest.
test "a second corrupt shard before the first mismatch found is noticed" {
  var stripe = random_stripe(7, 4, 6, 101)
  stripe[4][100] ^= 1
  stripe[5][5] ^= 1
  expect verdict(4, stripe, []) == :inconsistent
}

test "the first mismatch is found when each spare goes wrong earlier than the last" {
  var stripe = random_stripe(9, 2, 11, 100)
  for spare in 2..11 { stripe[spare][100 - 9 * spare] ^= 1 }
  layout = Layout.new(2, 9)
  expect first_mismatch(layout, stripe.map(shard => shard[..]), layout.numbers(), 0, 100) == 10
}

test "a mismatch is found at any offset, however the search is cut into windows" {
  layout = Layout.new(1, 1)
  (start, first_size) = (each(0, 1, 64), each(1, 100, 512, Int.max_value()))
  var stripe = List.filled(2, List.filled(2 * max_window_size + 200, u8(7)))
  size = stripe[0].size
  for at in 0..size {
    stripe[1][at] ^= 1
    found = first_mismatch(layout, stripe.map(shard => shard[..]), [0, 1], start, size, first_size)
    expect found == if at < start { none } else { some(at) }
    stripe[1][at] ^= 1
  }
}

test "with three spares, two corrupt shards never pass for one" {
  var stripe = random_stripe(5, 3, 6, 1)
  stripe[0][0] ^= 1
  stripe[each(1..6)][0] ^= u8(each(1..256))
  expect verdict(3, stripe, []) == :inconsistent
}

// The syndromes use just two spares, so a valid 3+2 stripe passes them even when it's taken as 1+4.
test "damage that leaves both syndromes 0 blames nobody" {
  stripe = random_stripe(8, 3, 5, 1)
  expect syndromes(stripe.map(shard => shard[..]), [0, 1, 2, 3, 4], 0) == (0, 0)
  expect verdict(1, stripe, []) == :inconsistent
}

test "a stripe that can't be checked is refused" {
  var stripe = random_stripe(6, 3, 5, 10)
  expect verdict(3, stripe, [0, 1]) fails :no_spare_parity
  expect verdict(3, stripe, [0, 1, 2]) fails :too_few_survivors(_)
  stripe[4].push(0)
  expect verdict(3, stripe, []) fails :sizes_differ(_)
}
