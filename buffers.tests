fn span(address: u64, size: Size) -> Span { Span { address, size } }

test "two buffers are refused just when some byte is in both" {
  (a, b) = (span(u64(each(0..4)), each(0..4)), span(u64(each(0..4)), each(0..4)))
  holders = List.filled_by(8, byte => [a, b].count(it => 0 <= byte - Int(it.address) < it.size))
  if holders.has(2) {
    expect check([a, b], 2) fails :overlap(Pair { first: 0, second: 1 })
  } else {
    expect check([a, b], 2) succeeds
  }
}

expect check([span(90, 11), span(0, 10), span(100, 10)], 3) fails :overlap(Pair {
  first: 0,
  second: 2,
})

expect check([span(u64.max_value(), 1), span(0, 1)], 2) succeeds
expect check([span(0, 1)], 2) fails :wrong_buffer_count(Count { given: 1, needed: 2 })

test "many buffers are refused just when some byte is in two, and the two are named" (
  drawn: List<(u8, u8)>,
) {
  spans = drawn.map(((address, size)) => span(address, size % 8))
  holders = List.filled_by(264, byte => {
    List
      .filled_by(spans.size, i => i)
      .filter(i => 0 <= byte - Int(spans[i].address) < spans[i].size)
  })

  check_many(spans, spans.size) catch problem {
    expect problem is :overlap(pair)
      and pair.first < pair.second
      and holders.any(it => it.has(pair.first) and it.has(pair.second))
    return
  }

  expect holders.all(it => it.size < 2)
}

// A buffer of no bytes lies between the two that overlap.
expect check_many([span(105, 1), span(102, 0), span(100, 10)], 3) fails :overlap(Pair {
  first: 0,
  second: 2,
})

expect check_many([span(u64.max_value(), 1), span(1, 1), span(0, 1)], 3) succeeds
expect check_many([span(0, 1)], 2) fails :wrong_buffer_count(Count { given: 1, needed: 2 })

expect common_size([span(0, 5), span(0, 0), span(9, 5)], [2, 0]) == 5

expect common_size([span(0, 5), span(9, 4)], [0, 1]) fails :sizes_differ(Pair {
  first: 0,
  second: 1,
})
