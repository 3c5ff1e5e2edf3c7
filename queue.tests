import ./kernel { outputs_per_pass }
import ./model { random_stripe }
import ./problem { Count, Pair }

// Each slot is far from every other.
fn span(slot: Size, size: Size) -> Span { Span { address: u64(slot) << 32, size } }

fn write(slot: Size, shard: Int, offset: Int, size: Size) -> Write {
  Write { shard, offset, before: span(slot, size), after: span(slot + 1, size) }
}

data Queued { shard: Size, offset: Size, before: List<u8>, after: List<u8> }

// Updates the parity as the Go package does.
fn flush(layout: Layout, queued: [Queued], edit parity: [List<u8>]) {
  queue = List.filled_by(queued.size, i => {
    write(2 * i, queued[i].shard, queued[i].offset, queued[i].after.size)
  })

  spans = List.filled_by(parity.size, i => span(2 * queue.size + i, parity[i].size))
  for list in plan_queue(layout, queue, spans) {
    for step in list {
      (oldest, newest) = (queued[step.value.deciders.oldest], queued[step.value.deciders.newest])
      sources = [
        oldest.before[step.start - oldest.offset..step.end - oldest.offset],
        newest.after[step.start - newest.offset..step.end - newest.offset],
      ]

      for first in 0..parity.size by outputs_per_pass {
        var out = List.filled_by(outputs_per_pass, i => {
          if parity.get(first + i) is some(bytes) {
            copy bytes[step.start..step.end]
          } else {
            List<u8>()
          }
        })

        step.value.plan.run(sources, first, 0, edit out[0], edit out[1], edit out[2], edit out[3])
        for i in first..min(first + outputs_per_pass, parity.size) {
          parity[i][step.start..step.end].copy_from(out[i - first])
        }
      }
    }
  }
}

data Drawn { shard: u8, offset: u8, bytes: List<u8> }

// The queue goes from one valid stripe's data to another's, by way of writes that are overwritten.
test "a queue gives the parity of the data that it leaves" (parity: u8, drawn: List<Drawn>) {
  layout = Layout.new(3, parity % 7)
  (disk, goal) = (random_stripe(1, 3, layout.total(), 30), random_stripe(2, 3, layout.total(), 30))
  var queued = drawn.map(it => {
    (shard, offset) = (Size(it.shard % 3), Size(it.offset % 31))
    after = copy it.bytes.first_items(30 - offset)
    Queued { shard, offset, before: copy disk[shard][offset..offset + after.size], after }
  })

  for shard in 0..3 {
    queued.push(Queued { shard, offset: 0, before: disk[shard], after: goal[shard] })
  }

  var updated = copy disk[3..]
  flush(layout, queued, edit updated)
  expect updated == goal[3..]
}

test "a queue's buffers are numbered write by write, and then the parity" {
  (layout, queue) = (Layout.new(3, 2), [write(0, 2, 7, 3), write(2, 0, 0, 2)])
  expect plan_queue(layout, queue, [span(4, 10)]) fails :wrong_buffer_count(Count {
    given: 5,
    needed: 6,
  })

  expect plan_queue(layout, queue, [span(4, 10), span(5, 11)]) fails :sizes_differ(Pair {
    first: 4,
    second: 5,
  })

  expect plan_queue(layout, queue, [span(3, 10), span(5, 10)]) fails :overlap(Pair {
    first: 3,
    second: 4,
  })
}

test "with no parity, there's nothing to run however far a write reaches" {
  expect plan_queue(Layout.new(2, 0), [write(0, 1, Int.max_value(), 2)], []) == [[], []]
}
