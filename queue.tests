import ./host { end_to_end, placed, run_whole }
import ./model { random_stripe }
import ./problem { Count, Pair }

// The write's old and new bytes are at the first two spans.
fn write(shard: Int, offset: Int, spans: [Span]) -> Write {
  Write { shard, offset, before: spans[0], after: spans[1] }
}

data Queued { shard: Size, offset: Size, before: List<u8>, after: List<u8> }

// Updates the parity as the Go package does.
fn flush(layout: Layout, queued: [Queued], edit parity: [List<u8>]) {
  var contents = List<List<u8>>()
  for it in queued { contents.extend([it.before, it.after]) }
  contents.extend(parity)
  spans = placed(contents)
  queue = List.filled_by(queued.size, i => write(queued[i].shard, queued[i].offset, spans[2 * i..]))

  for list in plan_queue(layout, queue, spans[2 * queue.size..]) {
    for step in list {
      (oldest, newest) = (queued[step.value.deciders.oldest], queued[step.value.deciders.newest])
      var parts = [
        copy oldest.before[step.start - oldest.offset..step.end - oldest.offset],
        copy newest.after[step.start - newest.offset..step.end - newest.offset],
      ] + parity.map(bytes => copy bytes[step.start..step.end])

      run_whole(step.value.plan, edit parts)
      for i, part in parts[2..] { parity[i][step.start..step.end].copy_from(part) }
    }
  }
}

data Drawn { shard: u8, offset: u8, bytes: List<u8> }

// The queue goes from one valid stripe's data to another's, by way of writes that are overwritten.
test "a queue gives the parity of the data that it leaves" (parity: u8, drawn: List<Drawn>) {
  layout = Layout.new(3, parity % 7)
  (disk, goal) = (random_stripe(1, 3, layout.total(), 30), random_stripe(2, 3, layout.total(), 30))
  var queued = drawn.map(it => {
    (shard, offset) = (Size(it.shard % 3), Size(it.offset % 31))
    after = copy it.bytes.first_items(30 - offset)
    Queued { shard, offset, before: copy disk[shard][offset..offset + after.size], after }
  })

  for shard in 0..3 {
    queued.push(Queued { shard, offset: 0, before: disk[shard], after: goal[shard] })
  }

  var updated = copy disk[3..]
  flush(layout, queued, edit updated)
  expect updated == goal[3..]
}

test "a queue's buffers are numbered write by write, and then the parity" {
  spans = end_to_end([3, 3, 2, 2, 10, 11])
  (layout, queue) = (Layout.new(3, 2), [write(2, 7, spans[0..2]), write(0, 0, spans[2..4])])
  expect plan_queue(layout, queue, [spans[4]]) fails :wrong_buffer_count(Count {
    given: 5,
    needed: 6,
  })

  expect plan_queue(layout, queue, [spans[4], spans[5]]) fails :sizes_differ(Pair {
    first: 4,
    second: 5,
  })

  parity = [Span { ..spans[3], size: 10 }, Span { ..spans[5], size: 10 }]
  expect plan_queue(layout, queue, parity) fails :overlap(Pair { first: 3, second: 4 })
}

test "with no parity, there's nothing to run however far a write reaches" {
  queue = [write(1, Int.max_value(), end_to_end([2, 2]))]
  expect plan_queue(Layout.new(2, 0), queue, []) == [[], []]
}
