// Plans to update parity for a queue of writes. Every write is checked, and all memory is
// allocated, before anything is written. The Go package then runs each plan on its own part of the
// parity.

import ./buffers { Span, are_apart, have_one_size }
import ./layout { Layout }
import ./plan { Plan }
import ./problem { Problem }
import ./stretches { Stretch, are_ordered, each_found_is_listed, each_is_found }
import ./writes { Deciders, Write, decide }

// The update for a stretch of one shard. Its buffers are that stretch of the oldest write's old
// bytes, of the newest write's new bytes, and then of each parity buffer.
pub data Update { deciders: Deciders, plan: Plan }

// The list has one update for each byte of this shard that a write covers, and none for any other.
pub spec fn are_updates_for(
  list: [Stretch<Update>],
  layout: Layout,
  queue: [Write],
  shard: Int,
  size: Int,
) -> Bool {
  are_ordered(list, size)
    and (every step in list { is_right(step, layout, queue, shard) })
    and every at in 0..size {
      decide(none, queue, shard, at) or any step in list { step.start <= at < step.end }
    }
}

// Both deciders cover the whole stretch, so the Go package can cut its part from each.
spec fn is_right(step: Stretch<Update>, layout: Layout, queue: [Write], shard: Int) -> Bool {
  step.value.plan.updates(layout, shard)
    and step.value.plan.size == step.end - step.start
    and every at in step.start..step.end { decide(some(step.value.deciders), queue, shard, at) }
}

// Returns the updates for each data shard. The queue has its oldest write first. In a refusal, the
// buffers are numbered as each write's old and new bytes in turn, and then the parity.
export fn plan_queue(layout: Layout, queue: [Write], parity: [Span]) -> List<List<Stretch<Update>>>
    fails Problem {
  spec parity_size = if parity.first() is some(first) { first.size } else { 0 }

  claim succeeds
    == (parity.size == layout.parity_shards
      and are_apart(buffers_of(queue, parity))
      and have_one_size(parity)
      and every write in queue { write.is_valid(layout, parity_size) })
  claim if fails Problem(problem) {
    buffers.have_problem(buffers_of(queue, parity), 2 * queue.size + layout.parity_shards, problem)
      or writes.has_problem(layout, parity_size, queue, problem)
  }

  claim if succeeds {
    result.size == layout.data_shards
      and every shard, list in result { are_updates_for(list, layout, queue, shard, parity_size) }
  }

  claim never panics
  claim terminates

  spans = buffers_of(queue, parity)
  buffers.check_many(spans, 2 * queue.size + layout.parity_shards)
  size = buffers.common_size(spans, List.filled_by(parity.size, i => Size(2 * queue.size + i)))
  writes.check(layout, size, queue)
  if parity.is_empty() { return List.filled(layout.data_shards, []) }

  List.filled_by(layout.data_shards, shard => updates(layout, queue, shard, size))
}

fn buffers_of(queue: [Write], parity: [Span]) -> List<Span> {
  claim result.size == 2 * queue.size + parity.size
  claim every i, write in queue {
    result[2 * i] == write.before and result[2 * i + 1] == write.after
  }

  claim every i, span in parity { result[2 * queue.size + i] == span }

  var spans = List<Span>()
  for write in queue { spans.extend([write.before, write.after]) }
  spans + parity
}

fn updates(layout: Layout, queue: [Write], shard: Size, size: Size) -> List<Stretch<Update>> {
  proved require shard < layout.data_shards, layout.parity_shards > 0
  proved require every write in queue { write.is_valid(layout, size) }
  claim are_updates_for(result, layout, queue, shard, size)
  claim never panics
  claim terminates

  decided = writes.deciders(queue, shard, size)
  proof each_is_found(decided, size)
  proof each_found_is_listed(decided)
  decided.map(it => {
    job = plan.updating(layout, shard, it.end - it.start)
    Stretch { start: it.start, end: it.end, value: Update { deciders: it.value, plan: job } }
  })
}
