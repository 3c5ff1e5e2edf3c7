const three_and_two = Layout { data_shards: 3, parity_shards: 2 }

test choose {
  three_and_two, [1], [9, 0, 7, 1, 2]       => [3, 4, 2]
  three_and_two, [1], [5, 5, 5, 5, 5]       => [0, 2, 3]
  three_and_two, [4, 0, 4], [0, 3, 2, 1, 0] => [3, 2, 1]
  three_and_two, [], [1, 1, 1, 1, 1]        => []
}

expect choose(three_and_two, [0], [0, u64.max_value(), 1 << 63, 1 << 32, 1]) == [4, 3, 2]
expect choose(three_and_two, [5], [0; 5]) fails :no_such_shard(5)
expect choose(three_and_two, [-1], [0; 5]) fails :no_such_shard(-1)
expect choose(three_and_two, [0], [0; 4]) fails :wrong_cost_count(Count { given: 4, needed: 5 })

expect choose(three_and_two, [0, 1, 4], [0; 5]) fails :too_few_survivors(Count {
  given: 2,
  needed: 3,
})

test "no other set of enough survivors is cheaper" (prices: [u8; 7], gone: [u8; 3]) {
  missing = gone.map(number => Int(number % 7))
  chosen = choose(Layout.new(4, 3), missing, prices.map(price => u64(price)))
  expect Set.of(chosen).size == 4 and not chosen.any(number => missing.has(number))

  for mask in 0..128 {
    other = List.filled_by(7, i => i).filter(i => (mask >> i) & 1 == 1 and not missing.has(i))
    if other.size >= 4 {
      expect chosen.sum(i => Int(prices[i])) <= other.sum(i => Int(prices[i]))
    }
  }
}

test "ties go to the lower numbers in the widest stripe too" {
  costs = List.filled_by(256, i => u64(i % 2))
  evens = List.filled_by(127, i => u8(2 + 2 * i))
  expect choose(Layout.new(130, 126), [0], costs) == evens + [1, 3, 5]
}
