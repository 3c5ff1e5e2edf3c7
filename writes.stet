// Checks a queue's writes, and works out which of them decide each byte of a shard.

import ./buffers { Span }
import ./layout { Layout }
import ./problem { BadWrite, Fault, Problem }
import ./stretches { Stretch }

// A write to part of a data shard, as the caller gave it, with where its old and new bytes are.
pub data Write { shard: Int, offset: Int, before: Span, after: Span }

fn Write.end(self) -> Int { @offset + @after.size }

// Of the writes that cover a byte, the oldest knows what the parity was computed from, and the
// newest says what the byte becomes. Any others leave no trace. These are positions in the queue.
pub data Deciders { oldest: Size, newest: Size }

// Fails at the first write that's invalid. `size` is that of each parity buffer, if there are any.
pub fn check(layout: Layout, size: Size, queue: [Write]) fails Problem {
  for at, write in queue {
    if fault_of(layout, size, write) is some(fault) { fail :bad_write(BadWrite { at, fault }) }
  }
}

fn fault_of(layout: Layout, size: Size, write: Write) -> Fault? {
  if not (0 <= write.shard < layout.data_shards) { return :not_a_data_shard }
  if write.before.size != write.after.size { return :sizes_differ }
  if write.offset < 0 { return :negative_offset }
  if layout.parity_shards > 0 and write.offset > size - write.after.size { return :past_the_end }
  none
}

// Returns the deciders of each byte of this shard that a write covers. Every write has to be within
// 0..size. Its time goes by the writes, however large the size is.
pub fn deciders(queue: [Write], shard: Size, size: Size) -> List<Stretch<Deciders>> {
  waiting = List
    .filled_by(queue.size, i => Size(i))
    .filter(i => queue[i].shard == shard)
    .sorted_by(i => queue[i].offset)

  var list = List<Stretch<Deciders>>(), covering = List<Size>(), at: Size = 0, next: Size = 0
  while at < size {
    while next < waiting.size and queue[waiting[next]].offset <= at {
      covering.push(waiting[next])
      next += 1
    }

    covering.retain(i => queue[i].end() > at)

    // Nothing changes until another write begins, or one of these ends.
    var end = if next < waiting.size { queue[waiting[next]].offset } else { size }
    for i in covering { end = min(end, queue[i].end()) }

    if covering.min() is some(oldest) and covering.max() is some(newest) {
      stretches.add(edit list, at, end, Deciders { oldest, newest })
    }

    at = end
  }

  list
}
