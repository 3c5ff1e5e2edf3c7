// Plans to update parity for a queue of writes. Every write is checked, and all memory is
// allocated, before anything is written. The Go package then runs each plan on its own part of the
// parity.

import ./buffers { Span }
import ./layout { Layout }
import ./plan { Plan }
import ./problem { Problem }
import ./stretches { Stretch }
import ./writes { Deciders, Write }

// The update for a stretch of one shard. Its buffers are that stretch of the oldest write's old
// bytes, of the newest write's new bytes, and then of each parity buffer.
pub data Update { deciders: Deciders, plan: Plan }

// Returns the updates for each data shard. The queue has its oldest write first. In a refusal, the
// buffers are numbered as each write's old and new bytes in turn, and then the parity.
export fn plan_queue(layout: Layout, queue: [Write], parity: [Span]) -> List<List<Stretch<Update>>>
    fails Problem {
  spans = buffers_of(queue, parity)
  buffers.check_many(spans, 2 * queue.size + layout.parity_shards)
  size = buffers.common_size(spans, List.filled_by(parity.size, i => Size(2 * queue.size + i)))
  writes.check(layout, size, queue)
  if parity.is_empty() { return List.filled(layout.data_shards, []) }

  List.filled_by(layout.data_shards, shard => updates(layout, queue, shard, size))
}

fn buffers_of(queue: [Write], parity: [Span]) -> List<Span> {
  List.filled_by(2 * queue.size, i => if i % 2 == 0 {
    queue[i / 2].before
  } else {
    queue[i / 2].after
  }) + parity
}

fn updates(layout: Layout, queue: [Write], shard: Size, size: Size) -> List<Stretch<Update>> {
  writes.deciders(queue, shard, size).map(stretch => {
    job = plan.updating(layout, shard, stretch.end - stretch.start)
    Stretch {
      start: stretch.start,
      end: stretch.end,
      value: Update { deciders: stretch.value, plan: job },
    }
  })
}
