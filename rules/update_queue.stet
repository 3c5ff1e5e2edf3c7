// The rules for `UpdateQueue`.

part of proved

// A queue as the caller holds it, with each write's old and new bytes.
pub spec data Queued { writes: [Write], befores: [[u8]], afters: [[u8]] }

// The byte at this offset of the parity, among write i's old bytes or its new ones.
spec fn Queued.byte(self, contents: [[u8]], i: Int, at: Int) -> u8 {
  if 0 <= i < @writes.size and i < contents.size {
    byte_at(contents[i], at - @writes[i].offset)
  } else {
    0
  }
}

// A data shard's byte, once the first `count` writes have been put on disk in order.
pub spec fn Queued.on_disk(self, count: Int, shard: Int, at: Int, original: u8) -> u8 {
  decreases count

  if not (0 < count <= @writes.size) { return original }
  if @writes[count - 1].covers(shard, at) { return @byte(@afters, count - 1, at) }
  @on_disk(count - 1, shard, at, original)
}

// Each write's old byte is the one on disk. If an earlier write covers it too, it may be anything.
pub spec fn Queued.was_read_from(self, column: [u8], at: Int) -> Bool {
  every i, write in @writes {
    if write.covers(write.shard, at)
        and every j in 0..i { not @writes[j].covers(write.shard, at) } {
      @byte(@befores, i, at) == byte_at(column, write.shard)
    }
  }
}

// The parity's bytes, once these shards' updates have been run. No two of a shard's share an
// offset.
pub spec fn Queued.updated(self, lists: [List<Stretch<Update>>], at: Int, parity: [u8]) -> [u8] {
  claim result.size == parity.size

  last = lists.last() else return parity
  so_far = @updated(lists[..lists.size - 1], at, parity)
  update = lookup(last, at) else return so_far
  parts = [@byte(@befores, update.deciders.oldest, at), @byte(@afters, update.deciders.newest, at)]
    + so_far
  range_list(0, parity.size).map(t => planned_byte(update.plan, parts, t))
}

// The column once each data shard that has a list has been written, and its updates have been run.
pub spec fn Queued.flushed(
  self,
  layout: Layout,
  lists: [List<Stretch<Update>>],
  at: Int,
  column: [u8],
) -> [u8] {
  range_list(0, layout.data_shards).map(shard => {
    if shard < lists.size {
      @on_disk(@writes.size, shard, at, byte_at(column, shard))
    } else {
      byte_at(column, shard)
    }
  }) + @updated(lists, at, column[min(layout.data_shards, column.size)..])
}

// If the parity was right before a queue, its updates give the bytes that encoding would once all
// its writes are on disk, however they overlap.
pub proof fn queue_equals_encoding(
  layout: Layout,
  encoded: [Span],
  queued: Queued,
  parity: [Span],
  column: [u8],
  at: Size,
) {
  require column.size == layout.total(), parity.size > 0, at < parity[0].size
  require queued.writes.size <= Size.max_items(), queued.was_read_from(column, at)
  claim if Plan.encode(layout, encoded) returns encoding
      and plan_queue(layout, queued.writes, parity) returns lists
      and is_encoded(encoding, column) {
    is_encoded(encoding, queued.flushed(layout, lists, at, column))
  }

  if Plan.encode(layout, encoded) returns encoding
      and plan_queue(layout, queued.writes, parity) returns lists
      and is_encoded(encoding, column) {
    each_shard_keeps_it_encoded(layout, encoded, queued, lists, parity[0].size, column, at)
  }
}

// A byte of the parity is written just when a write covers its offset. An update is run on parts of
// its own size, where `run_writes_the_plan` applies, and its targets are the parity's parts alone.
pub proof fn queue_writes_only_what_it_covers(
  layout: Layout,
  writes: [Write],
  parity: [Span],
  at: Int,
) {
  require parity.size > 0
  claim if plan_queue(layout, writes, parity) returns lists {
    (any list in lists {
      any step in list { step.start <= at < step.end }
    }) == any write in writes { write.offset <= at < write.offset + write.after.size }
  }

  if plan_queue(layout, writes, parity) returns lists {
    prove every write in writes {
      if write.covers(write.shard, at) {
        any step in lists[write.shard] { step.start <= at < step.end }
      }
    }
  }
}

// `run_writes_the_plan` needs a plan that fits its buffers. `plan_queue` doesn't claim that, since
// the Go package cuts each update's parts afterward. This says that any parts of its size will do.
pub proof fn update_fits_its_parts(layout: Layout, job: Plan, shard: Int, parts: [Span]) {
  require job.updates(layout, shard), parts.size == 2 + layout.parity_shards
  require every part in parts { part.size == job.size }
  claim job.fits(parts)
}
