// The lemmas for the rules that proved.stet gathers. None of this is compiled.

part of proved

// This is `update_equals_encoding` for any plan that updates the shard, since a queue's plans don't
// come from `Plan.update`.
proof fn any_plan_for_an_update_is_right(
  layout: Layout,
  encoded: [Span],
  updating: Plan,
  column: [u8],
  shard: Int,
  byte: u8,
  t: Int,
) {
  require column.size == layout.total(),
    updating.updates(layout, shard),
    0 <= t < layout.parity_shards
  claim if Plan.encode(layout, encoded) returns encoding and is_encoded(encoding, column) {
    planned_byte(updating, [column[shard], byte] + column[layout.data_shards..], t)
      == planned_byte(encoding, column.with_item_at(shard, byte), t)
  }

  if Plan.encode(layout, encoded) returns encoding and is_encoded(encoding, column) {
    values = column[..layout.data_shards]
    parts = [column[shard], byte] + column[layout.data_shards..]
    weight = encoding.weights[t][shard]
    prove picked(column, encoding.sources) == values
    prove picked(column.with_item_at(shard, byte), encoding.sources)
      == values.with_item_at(shard, byte)
    prove picked(parts, updating.sources) == [column[shard], byte]
    prove updating.weights[t] == [weight, weight]
    prove encoding.targets[t] == layout.data_shards + t
    prove byte_at(parts, updating.targets[t]) == weighted_sum(encoding.weights[t], values)
    sum_of_two(weight, column[shard], byte)
    one_term_changes(encoding.weights[t], values, shard, byte)
  }
}

// A queue's column stays encoded as each data shard's writes and updates are applied in turn.
proof fn each_shard_keeps_it_encoded(
  layout: Layout,
  encoded: [Span],
  queued: Queued,
  lists: [List<Stretch<Update>>],
  size: Size,
  column: [u8],
  at: Size,
) {
  require column.size == layout.total(), lists.size <= layout.data_shards, at < size
  require queued.was_read_from(column, at)
  require every shard, list in lists { are_updates_for(list, layout, queued.writes, shard, size) }
  claim if Plan.encode(layout, encoded) returns encoding and is_encoded(encoding, column) {
    is_encoded(encoding, queued.flushed(layout, lists, at, column))
  }

  if lists.size > 0 {
    shard = lists.size - 1
    each_shard_keeps_it_encoded(layout, encoded, queued, lists[..shard], size, column, at)
    before = queued.flushed(layout, lists[..shard], at, column)
    after = queued.flushed(layout, lists, at, column)
    update_is_found(lists[shard], layout, queued.writes, shard, size, at)
    if lookup(lists[shard], at) is some(update) {
      newest_wins(queued, queued.writes.size, shard, at, column[shard], some(update.deciders))
      byte = queued.byte(queued.afters, update.deciders.newest, at)
      prove queued.byte(queued.befores, update.deciders.oldest, at) == before[shard]
      prove before[layout.data_shards..]
        == queued.updated(lists[..shard], at, column[layout.data_shards..])
      prove every t in 0..layout.parity_shards {
        after[layout.data_shards + t]
          == planned_byte(update.plan, [before[shard], byte] + before[layout.data_shards..], t)
      }

      update_keeps_it_encoded(layout, encoded, update.plan, shard, byte, before, after)
    } else {
      // No write covers this byte of the shard, so neither it nor the parity changes.
      newest_wins(queued, queued.writes.size, shard, at, column[shard], none)
      prove after == before
    }
  }
}

// A byte has an update just if a write covers it, and that has the right deciders and plan.
proof fn update_is_found(
  list: [Stretch<Update>],
  layout: Layout,
  writes: [Write],
  shard: Int,
  size: Size,
  at: Size,
) {
  require are_updates_for(list, layout, writes, shard, size), at < size
  claim match lookup(list, at) {
    none => decide(none, writes, shard, at)
    some(it) => decide(some(it.deciders), writes, shard, at) and it.plan.updates(layout, shard)
  }
}

// A byte ends up as the newest write that covers it says, or else as it was.
proof fn newest_wins(
  queued: Queued,
  count: Int,
  shard: Int,
  at: Int,
  original: u8,
  deciders: Deciders?,
) {
  require decide(deciders, queued.writes, shard, at), 0 <= count <= queued.writes.size
  require if deciders is some(it) { it.newest < count }
  claim queued.on_disk(count, shard, at, original)
    == if deciders is some(it) { queued.byte(queued.afters, it.newest, at) } else { original }

  if count > 0 and not queued.writes[count - 1].covers(shard, at) {
    newest_wins(queued, count - 1, shard, at, original, deciders)
  }
}

proof fn update_keeps_it_encoded(
  layout: Layout,
  encoded: [Span],
  job: Plan,
  shard: Int,
  byte: u8,
  before: [u8],
  after: [u8],
) {
  require job.updates(layout, shard), before.size == layout.total(), after.size == layout.total()
  require after[..layout.data_shards] == before[..layout.data_shards].with_item_at(shard, byte)
  require every t in 0..layout.parity_shards {
    after[layout.data_shards + t]
      == planned_byte(job, [before[shard], byte] + before[layout.data_shards..], t)
  }

  claim if Plan.encode(layout, encoded) returns encoding and is_encoded(encoding, before) {
    is_encoded(encoding, after)
  }

  if Plan.encode(layout, encoded) returns encoding and is_encoded(encoding, before) {
    prove picked(after, encoding.sources)
      == picked(before.with_item_at(shard, byte), encoding.sources)
    prove every t in 0..layout.parity_shards {
      planned_byte(encoding, after, t) == after[layout.data_shards + t]
    } by {
      any_plan_for_an_update_is_right(layout, encoded, job, before, shard, byte, t)
    }
  }
}

proof fn intact_shards_agree(
  layout: Layout,
  encoded: [Span],
  original: [[u8]],
  shards: [[u8]],
  numbers: [u8],
) {
  require original.size == layout.total(),
    numbers.size >= layout.data_shards,
    numbers.all_distinct(number => number)
  require every number in numbers {
    number < shards.size and number < original.size and shards[number] == original[number]
  }

  claim if Plan.encode(layout, encoded) returns encoding
      and was_encoded(encoding, original, shards, numbers) {
    agree(layout, shards, numbers, 0, encoding.size)
  }

  if Plan.encode(layout, encoded) returns encoding
      and was_encoded(encoding, original, shards, numbers) {
    prove every at in 0..encoding.size { agree_in(layout, column_at(shards, at), numbers) } by {
      right = column_at(original, at)
      encoding_follows_a_polynomial(layout, encoded, right)
      agrees_if_right(
        layout,
        column_at(shards, at),
        numbers,
        through(layout.data_numbers(), right[..layout.data_shards]),
      )
    }
  }
}

proof fn at_most_one_is_wrong(
  layout: Layout,
  original: [[u8]],
  shards: [[u8]],
  present: [u8],
  suspect: u8,
  at: Int,
) {
  require is_within_spares(layout, original, shards, present, suspect, at),
    present.all_distinct(number => number)
  claim wrong_count(column_at(shards, at), column_at(original, at), present)
    <= if present.size >= layout.data_shards + 2 { 1 } else { 0 }
}

proof fn can_be_mended(stripe: Damaged, original: [[u8]], row: Size, suspect: u8) {
  require row < stripe.grid.row_count()
  require every at in stripe.grid.offset_of(row)..stripe.grid.offset_of(row + 1) {
    is_on_polynomial(stripe.layout, column_at(original, at))
      and is_within_spares(stripe.layout, original, stripe.shards, stripe.present(row), suspect, at)
  }

  claim stripe.reason(row) is none

  (layout, present) = (stripe.layout, stripe.present(row))
  (start, end) = (stripe.grid.offset_of(row), stripe.grid.offset_of(row + 1))
  present_are_not_lost(stripe, row)
  one_is_left_out(present, suspect)
  prove is_within_spares(layout, original, stripe.shards, present, suspect, start)
  intact = if present.has(suspect) and present.size >= layout.data_shards + 2 {
    all_but(present, suspect)
  } else {
    present
  }

  prove every at in start..end { agree_in(layout, column_at(stripe.shards, at), intact) } by {
    p = through(layout.data_numbers(), column_at(original, at)[..layout.data_shards])
    agrees_if_right(layout, column_at(stripe.shards, at), intact, p)
  }
}

proof fn is_in_its_row(grid: Grid, at: Size) {
  require at < grid.size
  claim grid.row_of(at) < grid.row_count()
  claim grid.offset_of(grid.row_of(at)) <= at < grid.offset_of(grid.row_of(at) + 1)
}

// If the shards that are kept lie on a polynomial, then so do those that are filled in.
proof fn filling_in_follows(layout: Layout, kept: [u8], job: Plan?, column: [u8], p: [u8]) {
  require fills_in(layout, kept, job),
    kept.all_distinct(number => number),
    p.size <= layout.data_shards
  require every number in kept { byte_at(column, number) == value_at(p, number) }
  claim every shard in layout.numbers() {
    byte_after(job, column, shard) == value_at(p, shard)
  } by {
    if job is some(it) and it.targets.find(shard) is some(t) {
      recovers(p, kept[..layout.data_shards], picked(column, it.sources), shard, it.weights[t])
    }
  }
}
