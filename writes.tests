const small = Layout { data_shards: 3, parity_shards: 2 }

fn write(shard: Int, offset: Int, size: Size) -> Write {
  Write { shard, offset, before: Span { address: 0, size }, after: Span { address: 0, size } }
}

fn decided(start: Size, end: Size, oldest: Size, newest: Size) -> Stretch<Deciders> {
  Stretch { start, end, value: Deciders { oldest, newest } }
}

test "the first invalid write is named, with its fault" {
  (bad, fault) = each(
    (write(3, 0, 1), Fault.not_a_data_shard),
    (write(-1, 0, 0), Fault.not_a_data_shard),
    (Write { ..write(1, 0, 2), after: Span { address: 0, size: 1 } }, Fault.sizes_differ),
    (write(1, -1, 1), Fault.negative_offset),
    (write(1, 9, 2), Fault.past_the_end),
    (write(1, 11, 0), Fault.past_the_end),
    (write(1, Int.max_value(), 2), Fault.past_the_end),
  )
  queue = [write(0, 0, 10), bad, write(9, 0, 1)]
  expect check(small, 10, queue) fails :bad_write(BadWrite { at: 1, fault })
}

expect check(small, 10, [write(2, 10, 0), write(0, 9, 1)]) succeeds

test "with no parity, there's no end to reach past" {
  layout = Layout.new(3, 0)
  expect check(layout, 0, [write(0, Int.max_value(), 2)]) succeeds
  expect check(layout, 0, [write(0, -1, 2)]) fails :bad_write(_)
}

test "each byte is decided by the oldest and the newest write that cover it" (
  drawn: List<(Bool, u8, u8)>,
) {
  queue = drawn.map(((is_ours, offset, size)) => {
    write(if is_ours { 1 } else { 0 }, offset % 21, min(size % 9, 20 - offset % 21))
  })

  var expected = List<Stretch<Deciders>>()
  for at in 0..20 {
    covers = queue.map(it => it.shard == 1 and 0 <= at - it.offset < it.after.size)
    if covers.find(true) is some(oldest) and covers.find_last_where(it => it) is some(newest) {
      stretches.add(edit expected, at, at + 1, Deciders { oldest, newest })
    }
  }

  expect deciders(queue, 1, 20) == expected
}

test "the size of the parity costs nothing" {
  far = 1 << 55
  expect deciders([write(0, far + 2, 2), write(0, far, 9), write(0, 1, 1)], 0, 1 << 56) == [
    decided(1, 2, 2, 2),
    decided(far, far + 2, 1, 1),
    decided(far + 2, far + 4, 0, 1),
    decided(far + 4, far + 9, 1, 1),
  ]
}
