// Checks a queue's writes, and works out which of them decide each byte of a shard.

import ./buffers { Span }
import ./layout { Layout }
import ./problem { BadWrite, Fault, Problem }
import ./stretches { Stretch, are_joined, lookup }

// A write to part of a data shard, as the caller gave it, with where its old and new bytes are.
pub data Write { shard: Int, offset: Int, before: Span, after: Span }

fn Write.end(self) -> Int { @offset + @after.size }

// Of the writes that cover a byte, the oldest knows what the parity was computed from, and the
// newest says what the byte becomes. Any others leave no trace. These are positions in the queue.
pub data Deciders { oldest: Size, newest: Size }

pub spec fn Write.covers(self, shard: Int, at: Int) -> Bool {
  @shard == shard and @offset <= at < @offset + @after.size
}

// There are deciders just when a write covers this byte, and they're the first and last that do.
pub spec fn decide(deciders: Deciders?, queue: [Write], shard: Int, at: Int) -> Bool {
  some(it) = deciders else return every write in queue { not write.covers(shard, at) }
  it.oldest < queue.size
    and it.newest < queue.size
    and queue[it.oldest].covers(shard, at)
    and queue[it.newest].covers(shard, at)
    and every i, write in queue {
      if write.covers(shard, at) { it.oldest <= i <= it.newest }
    }
}

pub spec fn Write.is_valid(self, layout: Layout, size: Int) -> Bool {
  0 <= @shard < layout.data_shards
    and @before.size == @after.size
    and @offset >= 0
    and (layout.parity_shards == 0 or @offset + @after.size <= size)
}

// The problem names the first write that's invalid, and a fault that it really has.
pub spec fn has_problem(layout: Layout, size: Int, queue: [Write], problem: Problem) -> Bool {
  :bad_write(bad) = problem else return false
  if not (0 <= bad.at < queue.size) { return false }
  write = queue[bad.at]
  (every i in 0..bad.at { queue[i].is_valid(layout, size) }) and match bad.fault {
    :not_a_data_shard => write.shard < 0 or write.shard >= layout.data_shards
    :sizes_differ => write.before.size != write.after.size
    :negative_offset => write.offset < 0
    :past_the_end => layout.parity_shards > 0 and write.offset + write.after.size > size
  }
}

// Fails at the first write that's invalid. `size` is that of each parity buffer, if there are any.
pub fn check(layout: Layout, size: Size, queue: [Write]) fails Problem {
  claim succeeds == every write in queue { write.is_valid(layout, size) }
  claim if fails Problem(problem) { has_problem(layout, size, queue, problem) }

  for at, write in queue {
    if fault_of(layout, size, write) is some(fault) { fail :bad_write(BadWrite { at, fault }) }
  }
}

fn fault_of(layout: Layout, size: Size, write: Write) -> Fault? {
  if not (0 <= write.shard < layout.data_shards) { return :not_a_data_shard }
  if write.before.size != write.after.size { return :sizes_differ }
  if write.offset < 0 { return :negative_offset }
  if layout.parity_shards > 0 and write.offset > size - write.after.size { return :past_the_end }
  none
}

// Returns the deciders of each byte of this shard that a write covers. Its time goes by the writes,
// however large the size is.
pub fn deciders(queue: [Write], shard: Size, size: Size) -> List<Stretch<Deciders>> {
  proved require every write in queue {
    0 <= write.offset and write.offset + write.after.size <= size
  }

  claim are_joined(result, size)
  claim every at in 0..size { decide(lookup(result, at), queue, shard, at) }
  claim never panics
  claim terminates

  waiting = List
    .filled_by(queue.size, i => Size(i))
    .filter(i => queue[i].shard == shard)
    .sorted_by(i => queue[i].offset)
  prove every i, write in queue { waiting.has(i) == (write.shard == shard) }

  var list = List<Stretch<Deciders>>(), covering = List<Size>(), at: Size = 0, next: Size = 0
  while at < size {
    invariant at <= size and next <= waiting.size and are_joined(list, at)
    invariant every done in 0..at { decide(lookup(list, done), queue, shard, done) }
    invariant every i in covering {
      i < queue.size and queue[i].shard == shard and queue[i].offset <= at
    }

    invariant every i in waiting[..next] { covering.has(i) or queue[i].end() <= at }
    decreases size - at

    while next < waiting.size and queue[waiting[next]].offset <= at {
      invariant next <= waiting.size
      invariant every i in covering {
        i < queue.size and queue[i].shard == shard and queue[i].offset <= at
      }

      invariant every i in waiting[..next] { covering.has(i) or queue[i].end() <= at }

      covering.push(waiting[next])
      next += 1
    }

    covering.retain(i => queue[i].end() > at)

    // Nothing changes until another write begins, or one of these ends.
    var end = if next < waiting.size { queue[waiting[next]].offset } else { size }
    for i in covering { end = min(end, queue[i].end()) }
    prove every i in covering { end <= queue[i].end() }
    prove every i in waiting[next..] { end <= queue[i].offset }
    prove every i in waiting {
      covering.has(i) or queue[i].end() <= at or end <= queue[i].offset
    }

    prove every later in at..end {
      every i, write in queue { write.covers(shard, later) == covering.has(i) }
    }

    proof stretches.every_later_is_none(list, at)

    if covering.min() is some(oldest) and covering.max() is some(newest) {
      stretches.add(edit list, at, end, Deciders { oldest, newest })
    }

    at = end
  }

  list
}
