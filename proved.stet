// Proves that the calls write the right bytes, and that `verify` tells the truth. Each offset in a
// stripe is independent of the others, so these speak of a column: one byte from each buffer, all
// at the same offset.

part proofs/proved_steps

import ./buffers { Span }
import ./corruption {
  agree, agree_in, agreeing_shards_lie_on_it, agrees_if_right, all_but, few_wrong_bytes_show,
  fewer_are_wrong, one_is_left_out, polynomial_of, verify, wrong_count,
}
import ./kernel { byte_at, column_at }
import ./layout { Layout }
import ./plan { Plan }
import ./proofs/lagrange {
  one_term_changes, passes_through, recovers, sum_is_value, sum_of_two, through, weighted_sum,
}
import ./proofs/polynomials { value_at }
import ./queue { Update, are_updates_for, plan_queue }
import ./repair { Damaged, Mending, fills_in, kept_shards_agree, plan_repair, present_are_not_lost }
import ./sectors { Grid, Run, present_in, rows_cover_the_bytes }
import ./stretches { Stretch, each_is_found, lookup }
import ./survivors
import ./writes { Deciders, Write, decide }

// The byte that running a plan writes to its target t, as `run_writes_the_plan` proves.
pub spec fn written(job: Plan, column: [u8], t: Int) -> u8 {
  if not (0 <= t < job.weights.size and t < job.targets.size) { return 0 }
  sum = weighted_sum(job.weights[t], picked(column, job.sources))
  match job.mode {
    :replace => sum
    :add => byte_at(column, job.targets[t]) ^ sum
  }
}

spec fn picked(column: [u8], positions: [Size]) -> [u8] { positions.map(at => byte_at(column, at)) }

// One call of `Plan.run`, with the arguments that the Go package lends it from a call's buffers. It
// doesn't panic, and each byte that it's lent becomes the one that `written` says.
pub fn run_writes_the_plan(
  job: Plan,
  spans: [Span],
  buffers: [[u8]],
  sources: [[u8]],
  first: Size,
  offset: Size,
  edit a: [u8],
  edit b: [u8],
  edit c: [u8],
  edit d: [u8],
) {
  proved require job.fits(spans), first < job.targets.size, offset + a.size <= job.size
  proved require buffers.size == spans.size, every i, span in spans { buffers[i].size == span.size }
  proved require sources.size == job.sources.size,
    every j, at in job.sources { sources[j] == buffers[at] }
  proved require is_lent(job, buffers, first, offset, a.size, a)
  proved require is_lent(job, buffers, first + 1, offset, a.size, b)
  proved require is_lent(job, buffers, first + 2, offset, a.size, c)
  proved require is_lent(job, buffers, first + 3, offset, a.size, d)
  claim is_written(job, buffers, first, offset, old a, a)
  claim is_written(job, buffers, first + 1, offset, old b, b)
  claim is_written(job, buffers, first + 2, offset, old c, c)
  claim is_written(job, buffers, first + 3, offset, old d, d)
  claim never panics
  claim terminates

  prove every k in 0..a.size {
    column_at(sources, offset + k) == picked(column_at(buffers, offset + k), job.sources)
  }

  job.run(sources, first, offset, edit a, edit b, edit c, edit d)
}

// If there's a target t, the tile is `size` of its bytes from `offset` on.
spec fn is_lent(job: Plan, buffers: [[u8]], t: Int, offset: Int, size: Int, tile: [u8]) -> Bool {
  if not (0 <= t < job.targets.size) { return true }
  tile.size == size and every k in 0..size {
    tile[k] == byte_at(column_at(buffers, offset + k), job.targets[t])
  }
}

// If there's a target t, the tile now has the plan's bytes for it. If not, it's as it was.
spec fn is_written(
  job: Plan,
  buffers: [[u8]],
  t: Int,
  offset: Int,
  before: [u8],
  tile: [u8],
) -> Bool {
  if not (0 <= t < job.targets.size) { return tile == before }
  tile.size == before.size
    and every k in 0..tile.size { tile[k] == written(job, column_at(buffers, offset + k), t) }
}

// Running the plan on `column` gives each of its targets the byte that it has in `expected`.
pub spec fn gives(job: Plan, column: [u8], expected: [u8]) -> Bool {
  every t, target in job.targets { written(job, column, t) == byte_at(expected, target) }
}

// The column's parity is what encoding its data gives.
pub spec fn is_encoded(encoding: Plan, column: [u8]) -> Bool { gives(encoding, column, column) }

// Whatever the parity buffers held, encoding leaves a column that the rules below apply to.
pub proof fn encoding_gives_an_encoded_column(
  layout: Layout,
  encoded: [Span],
  before: [u8],
  after: [u8],
) {
  require before.size == layout.total(), after.size == layout.total()
  require after[..layout.data_shards] == before[..layout.data_shards]
  claim if Plan.encode(layout, encoded) returns encoding and gives(encoding, before, after) {
    is_encoded(encoding, after)
  }

  if Plan.encode(layout, encoded) returns encoding {
    prove picked(before, encoding.sources) == picked(after, encoding.sources)
  }
}

// Shard i's byte is the value at i of the polynomial through the data shards' bytes.
spec fn is_on_polynomial(layout: Layout, column: [u8]) -> Bool {
  column.size == layout.total() and every i, byte in column {
    byte == value_at(through(layout.data_numbers(), column[..layout.data_shards]), u8(i))
  }
}

// This is the format of the parity on disk, which can never change.
pub proof fn encoding_follows_a_polynomial(layout: Layout, encoded: [Span], column: [u8]) {
  require column.size == layout.total()
  claim if Plan.encode(layout, encoded) returns encoding and is_encoded(encoding, column) {
    is_on_polynomial(layout, column)
  }

  if Plan.encode(layout, encoded) returns encoding and is_encoded(encoding, column) {
    points = layout.data_numbers()
    values = column[..layout.data_shards]
    prove picked(column, encoding.sources) == values
    prove every i in 0..layout.total() {
      column[i] == value_at(through(points, values), u8(i))
    } by {
      if i < layout.data_shards {
        passes_through(points, values, i)
      } else {
        prove encoding.targets[i - layout.data_shards] == i
        sum_is_value(points, values, u8(i), encoding.weights[i - layout.data_shards])
      }
    }
  }
}

// Whatever the missing shards' buffers hold, a rebuild gives each of them its original byte. Only
// the chosen survivors have to be intact.
pub proof fn rebuild_restores_every_byte(
  layout: Layout,
  encoded: [Span],
  rebuilt: [Span],
  missing: [Int],
  costs: [u64],
  original: [u8],
  damaged: [u8],
) {
  require original.size == layout.total(), damaged.size == layout.total()
  claim if Plan.encode(layout, encoded) returns encoding
      and Plan.rebuild(layout, rebuilt, missing, costs) returns rebuilding
      and is_encoded(encoding, original)
      and picked(damaged, rebuilding.sources) == picked(original, rebuilding.sources) {
    gives(rebuilding, damaged, original)
  }

  if Plan.encode(layout, encoded) returns encoding
      and Plan.rebuild(layout, rebuilt, missing, costs) returns rebuilding
      and is_encoded(encoding, original) {
    encoding_follows_a_polynomial(layout, encoded, original)
    p = through(layout.data_numbers(), original[..layout.data_shards])
    if survivors.choose(layout, missing, costs) returns chosen {
      prove every t, target in rebuilding.targets {
        weighted_sum(rebuilding.weights[t], picked(original, rebuilding.sources))
          == original[target]
      } by {
        prove missing.has(target)
        recovers(p, chosen, picked(original, rebuilding.sources), u8(target), rebuilding.weights[t])
      }
    }
  }
}

// If the parity was right before a write, an update gives the bytes that encoding afterward would.
pub proof fn update_equals_encoding(
  layout: Layout,
  encoded: [Span],
  updated: [Span],
  column: [u8],
  shard: Int,
  byte: u8,
  t: Int,
) {
  require column.size == layout.total()
  require 0 <= shard < layout.data_shards, 0 <= t < layout.parity_shards
  claim if Plan.encode(layout, encoded) returns encoding
      and Plan.update(layout, shard, updated) returns updating
      and is_encoded(encoding, column) {
    written(updating, [column[shard], byte] + column[layout.data_shards..], t)
      == written(encoding, column.with_item_at(shard, byte), t)
  }

  if Plan.update(layout, shard, updated) returns updating {
    updating_equals_encoding(layout, encoded, updating, column, shard, byte, t)
  }
}

// A queue as the caller holds it, with each write's old and new bytes.
pub spec data Queued { writes: [Write], befores: [[u8]], afters: [[u8]] }

// The byte at this offset of the parity, among write i's old bytes or its new ones.
spec fn Queued.byte(self, contents: [[u8]], i: Int, at: Int) -> u8 {
  if 0 <= i < @writes.size and i < contents.size {
    byte_at(contents[i], at - @writes[i].offset)
  } else {
    0
  }
}

// A data shard's byte, once the first `count` writes have been put on disk in order.
pub spec fn Queued.written(self, count: Int, shard: Int, at: Int, original: u8) -> u8 {
  decreases count

  if not (0 < count <= @writes.size) { return original }
  if @writes[count - 1].covers(shard, at) { return @byte(@afters, count - 1, at) }
  @written(count - 1, shard, at, original)
}

// Each write's old byte is the one on disk. If an earlier write covers it too, it may be anything.
pub spec fn Queued.was_read_from(self, column: [u8], at: Int) -> Bool {
  every i, write in @writes {
    if write.covers(write.shard, at)
        and every j in 0..i { not @writes[j].covers(write.shard, at) } {
      @byte(@befores, i, at) == byte_at(column, write.shard)
    }
  }
}

// The parity's bytes, once these shards' updates have been run. No two of a shard's share an
// offset.
pub spec fn Queued.updated(self, lists: [List<Stretch<Update>>], at: Int, parity: [u8]) -> [u8] {
  claim result.size == parity.size

  last = lists.last() else return parity
  so_far = @updated(lists[..lists.size - 1], at, parity)
  update = lookup(last, at) else return so_far
  parts = [@byte(@befores, update.deciders.oldest, at), @byte(@afters, update.deciders.newest, at)]
    + so_far
  range_list(0, parity.size).map(t => written(update.plan, parts, t))
}

// The column once each data shard that has a list has been written, and its updates have been run.
pub spec fn Queued.flushed(
  self,
  layout: Layout,
  lists: [List<Stretch<Update>>],
  at: Int,
  column: [u8],
) -> [u8] {
  range_list(0, layout.data_shards).map(shard => {
    if shard < lists.size {
      @written(@writes.size, shard, at, byte_at(column, shard))
    } else {
      byte_at(column, shard)
    }
  }) + @updated(lists, at, column[min(layout.data_shards, column.size)..])
}

// If the parity was right before a queue, its updates give the bytes that encoding would once all
// its writes are on disk, however they overlap.
pub proof fn queue_equals_encoding(
  layout: Layout,
  encoded: [Span],
  queued: Queued,
  parity: [Span],
  column: [u8],
  at: Size,
) {
  require column.size == layout.total(), parity.size > 0, at < parity[0].size
  require queued.writes.size <= Size.max_items(), queued.was_read_from(column, at)
  claim if Plan.encode(layout, encoded) returns encoding
      and plan_queue(layout, queued.writes, parity) returns lists
      and is_encoded(encoding, column) {
    is_encoded(encoding, queued.flushed(layout, lists, at, column))
  }

  if Plan.encode(layout, encoded) returns encoding
      and plan_queue(layout, queued.writes, parity) returns lists
      and is_encoded(encoding, column) {
    each_shard_keeps_it_encoded(layout, encoded, queued, lists, parity[0].size, column, at)
  }
}

// A byte of the parity is written just when a write covers its offset. An update is run on parts of
// its own size, where `run_writes_the_plan` applies, and its targets are the parity's parts alone.
pub proof fn queue_writes_only_what_it_covers(
  layout: Layout,
  writes: [Write],
  parity: [Span],
  at: Int,
) {
  require parity.size > 0
  claim if plan_queue(layout, writes, parity) returns lists {
    (any list in lists {
      any step in list { step.start <= at < step.end }
    }) == any write in writes { write.offset <= at < write.offset + write.after.size }
  }

  if plan_queue(layout, writes, parity) returns lists {
    prove every write in writes {
      if write.covers(write.shard, at) {
        any step in lists[write.shard] { step.start <= at < step.end }
      }
    }
  }
}

pub proof fn update_fits_its_parts(layout: Layout, job: Plan, shard: Int, parts: [Span]) {
  require job.updates(layout, shard), parts.size == 2 + layout.parity_shards
  require every part in parts { part.size == job.size }
  claim job.fits(parts)
}

// `original` is a stripe as it was encoded, and the shards that are present still have its size.
pub spec fn was_encoded(encoding: Plan, original: [[u8]], shards: [[u8]], present: [u8]) -> Bool {
  (every at in 0..encoding.size { is_encoded(encoding, column_at(original, at)) })
    and every number in present {
      number < shards.size
        and number < original.size
        and shards[number].size == encoding.size
        and original[number].size == encoding.size
    }
}

// Damage isn't missed at an offset that has no more wrong bytes than there are spares. If it has
// fewer, and a shard is blamed, then no other shard is wrong there.
pub proof fn verify_misses_no_damage(
  layout: Layout,
  encoded: [Span],
  original: [[u8]],
  shards: [[u8]],
  addresses: [u64],
  missing: [Int],
  at: Size,
) {
  require original.size == layout.total(), addresses.size == shards.size
  claim if Plan.encode(layout, encoded) returns encoding
      and survivors.remaining(layout, missing) returns present
      and was_encoded(encoding, original, shards, present)
      and verify(layout, shards, addresses, missing) returns verdict
      and at < encoding.size {
    spec wrong = wrong_count(column_at(shards, at), column_at(original, at), present)
    spec spare = present.size - layout.data_shards
    match verdict {
      :consistent => wrong == 0 or wrong > spare
      :corrupt(blamed) => wrong >= spare or every number in present {
        number == blamed or shards[number][at] == original[number][at]
      }
      :inconsistent => true
    }
  }

  if Plan.encode(layout, encoded) returns encoding
      and survivors.remaining(layout, missing) returns present
      and was_encoded(encoding, original, shards, present)
      and verify(layout, shards, addresses, missing) returns verdict
      and at < encoding.size {
    (column, right) = (column_at(shards, at), column_at(original, at))
    encoding_follows_a_polynomial(layout, encoded, right)
    p = through(layout.data_numbers(), right[..layout.data_shards])
    few_wrong_bytes_show(layout, column, right, present, p)
    if verdict is :corrupt(blamed) {
      one_is_left_out(present, blamed)
      fewer_are_wrong(column, right, present, blamed)
      few_wrong_bytes_show(layout, column, right, all_but(present, blamed), p)
    }
  }
}

// Only `suspect` may have changed since the stripe was encoded. If it hasn't, or it's missing, the
// stripe passes. Otherwise two spares name it, and one says just that something is wrong.
pub proof fn verify_names_the_corrupt_shard(
  layout: Layout,
  encoded: [Span],
  original: [[u8]],
  shards: [[u8]],
  addresses: [u64],
  missing: [Int],
  suspect: u8,
) {
  require original.size == layout.total(), addresses.size == shards.size
  claim if Plan.encode(layout, encoded) returns encoding
      and survivors.remaining(layout, missing) returns present
      and was_encoded(encoding, original, shards, present)
      and verify(layout, shards, addresses, missing) returns verdict
      and (every number in present { number == suspect or shards[number] == original[number] }) {
    if not present.has(suspect) or shards[suspect] == original[suspect] {
      verdict is :consistent
    } else if present.size - layout.data_shards >= 2 {
      verdict is :corrupt(blamed) and blamed == suspect
    } else {
      verdict is :inconsistent
    }
  }

  if Plan.encode(layout, encoded) returns encoding
      and survivors.remaining(layout, missing) returns present
      and was_encoded(encoding, original, shards, present)
      and verify(layout, shards, addresses, missing) returns verdict
      and (every number in present { number == suspect or shards[number] == original[number] }) {
    if not present.has(suspect) or shards[suspect] == original[suspect] {
      intact_shards_agree(layout, encoded, original, shards, present)
    } else {
      one_is_left_out(present, suspect)
      intact_shards_agree(layout, encoded, original, shards, all_but(present, suspect))
      prove every at in 0..encoding.size {
        if shards[suspect][at] != original[suspect][at] {
          verdict is not :consistent and (if verdict is :corrupt(blamed) { blamed == suspect })
        }
      } by {
        fewer_are_wrong(column_at(shards, at), column_at(original, at), present, suspect)
        prove wrong_count(column_at(shards, at), column_at(original, at), present) == 1
        verify_misses_no_damage(layout, encoded, original, shards, addresses, missing, at)
      }
    }
  }
}

// The column at this offset, once a repair's steps have been run. No two steps share an offset.
pub spec fn repaired(layout: Layout, mending: Mending, shards: [[u8]], at: Int) -> [u8] {
  layout.numbers().map(shard => byte_after(lookup(mending.steps, at), column_at(shards, at), shard))
}

spec fn byte_after(job: Plan?, column: [u8], shard: u8) -> u8 {
  if job is some(it) and it.targets.find(shard) is some(t) {
    written(it, column, t)
  } else {
    byte_at(column, shard)
  }
}

// A byte is written just when its sector is in the report.
pub proof fn repair_writes_what_it_reports(
  layout: Layout,
  shards: [[u8]],
  addresses: [u64],
  sector_size: Int,
  missing: [Int],
  unreadable: [Run],
  shard: u8,
  at: Size,
) {
  require addresses.size == shards.size, sector_size >= 1, shard < shards.size, at < shards[0].size
  claim if plan_repair(layout, shards, addresses, sector_size, missing, unreadable) returns :mend(
    mending
  ) {
    (lookup(mending.steps, at) is some(job) and job.targets.has(shard))
      == (lookup(mending.report[shard], at / sector_size) is not none)
  }

  if plan_repair(layout, shards, addresses, sector_size, missing, unreadable) returns :mend(mending)
      and Grid.new(shards[0].size, sector_size) returns grid {
    stripe = Damaged { layout, shards, grid, missing, unreadable }
    prove layout.numbers().has(shard) and stripe.is_reported_by(shard, mending.report[shard])
    prove stripe.kept(grid.row_of(at)).has(shard) == (stripe.cause(shard, grid.row_of(at)) is none)
  }
}

// After a repair, all the shards agree, whatever they held.
pub proof fn repair_leaves_shards_that_agree(
  layout: Layout,
  shards: [[u8]],
  addresses: [u64],
  sector_size: Int,
  missing: [Int],
  unreadable: [Run],
  at: Size,
) {
  require addresses.size == shards.size, shards.size > 0, at < shards[0].size
  claim if plan_repair(layout, shards, addresses, sector_size, missing, unreadable) returns :mend(
    mending
  ) {
    agree_in(layout, repaired(layout, mending, shards, at), layout.numbers())
  }

  if plan_repair(layout, shards, addresses, sector_size, missing, unreadable) returns :mend(mending)
      and Grid.new(shards[0].size, sector_size) returns grid {
    stripe = Damaged { layout, shards, grid, missing, unreadable }
    (row, column) = (grid.row_of(at), column_at(shards, at))
    kept_shards_agree(stripe, row)
    agreeing_shards_lie_on_it(layout, column, stripe.kept(row))
    p = polynomial_of(layout, column, stripe.kept(row))
    filling_in_follows(layout, stripe.kept(row), lookup(mending.steps, at), column, p)
    agrees_if_right(layout, repaired(layout, mending, shards, at), layout.numbers(), p)
  }
}

// `original` is a stripe as it was encoded, and `shards` still have its size.
pub spec fn came_from(layout: Layout, encoding: Plan, original: [[u8]], shards: [[u8]]) -> Bool {
  original.size == layout.total() and was_encoded(encoding, original, shards, layout.numbers())
}

// A repair isn't fooled at an offset that has fewer wrong bytes than its row has spares, or that
// has no more of them than a single spare. If it succeeds, every shard has its original byte there.
pub proof fn repair_is_not_fooled(
  layout: Layout,
  encoded: [Span],
  original: [[u8]],
  shards: [[u8]],
  addresses: [u64],
  sector_size: Int,
  missing: [Int],
  unreadable: [Run],
  at: Size,
) {
  require addresses.size == shards.size, sector_size >= 1
  claim if Plan.encode(layout, encoded) returns encoding
      and came_from(layout, encoding, original, shards)
      and at < encoding.size
      and plan_repair(layout, shards, addresses, sector_size, missing, unreadable) returns :mend(
        mending
      ) {
    spec present = present_in(layout, missing, unreadable, at / sector_size)
    spec wrong = wrong_count(column_at(shards, at), column_at(original, at), present)
    spec spare = present.size - layout.data_shards
    if wrong < spare or wrong <= spare <= 1 {
      repaired(layout, mending, shards, at) == column_at(original, at)
    }
  }

  if Plan.encode(layout, encoded) returns encoding
      and came_from(layout, encoding, original, shards)
      and at < encoding.size
      and plan_repair(layout, shards, addresses, sector_size, missing, unreadable) returns :mend(
        mending
      )
      and Grid.new(shards[0].size, sector_size) returns grid {
    stripe = Damaged { layout, shards, grid, missing, unreadable }
    (row, column, right) = (grid.row_of(at), column_at(shards, at), column_at(original, at))
    (present, kept) = (stripe.present(row), stripe.kept(row))
    (wrong, spare) = (wrong_count(column, right, present), present.size - layout.data_shards)
    prove layout.numbers().has(0) and grid.size == encoding.size
    is_in_its_row(grid, at)
    kept_shards_agree(stripe, row)
    present_are_not_lost(stripe, row)
    if wrong < spare or wrong <= spare <= 1 {
      if present.first_where(culprit => kept == all_but(present, culprit)) is some(culprit) {
        one_is_left_out(present, culprit)
        fewer_are_wrong(column, right, present, culprit)
      }

      prove wrong_count(column, right, kept) <= kept.size - layout.data_shards
      encoding_follows_a_polynomial(layout, encoded, right)
      p = through(layout.data_numbers(), right[..layout.data_shards])
      few_wrong_bytes_show(layout, column, right, kept, p)
      filling_in_follows(layout, kept, lookup(mending.steps, at), column, p)
    }
  }
}

// At this offset, enough shards are present, and they're all right, except that with two or more
// spares, the suspect may be wrong.
pub spec fn is_within_spares(
  layout: Layout,
  original: [[u8]],
  shards: [[u8]],
  present: [u8],
  suspect: u8,
  at: Int,
) -> Bool {
  present.size >= layout.data_shards and every number in present {
    byte_at(column_at(shards, at), number) == byte_at(column_at(original, at), number)
      or (number == suspect and present.size >= layout.data_shards + 2)
  }
}

// If each row has nothing corrupt and few enough losses, or one corrupt sector and two spares, a
// repair with valid arguments isn't refused, and gives back the whole stripe. Each row has its own
// suspect.
pub proof fn repair_restores_every_byte(
  layout: Layout,
  encoded: [Span],
  original: [[u8]],
  shards: [[u8]],
  addresses: [u64],
  sector_size: Int,
  missing: [Int],
  unreadable: [Run],
  suspects: [u8],
) {
  require addresses.size == shards.size, sector_size >= 1
  claim if Plan.encode(layout, encoded) returns encoding
      and came_from(layout, encoding, original, shards)
      and (every at in 0..encoding.size {
        is_within_spares(
          layout,
          original,
          shards,
          present_in(layout, missing, unreadable, at / sector_size),
          byte_at(suspects, at / sector_size),
          at,
        )
      })
      and plan_repair(layout, shards, addresses, sector_size, missing, unreadable) returns outcome {
    outcome is :mend(mending) and every at in 0..encoding.size {
      repaired(layout, mending, shards, at) == column_at(original, at)
    }
  }

  if Plan.encode(layout, encoded) returns encoding
      and came_from(layout, encoding, original, shards)
      and (every at in 0..encoding.size {
        is_within_spares(
          layout,
          original,
          shards,
          present_in(layout, missing, unreadable, at / sector_size),
          byte_at(suspects, at / sector_size),
          at,
        )
      })
      and plan_repair(layout, shards, addresses, sector_size, missing, unreadable) returns outcome
      and Grid.new(shards[0].size, sector_size) returns grid {
    stripe = Damaged { layout, shards, grid, missing, unreadable }
    prove layout.numbers().has(0) and grid.size == encoding.size
    match outcome {
      :refuse(list) => {
        row = list[0].start
        each_is_found(list, grid.row_count())
        rows_cover_the_bytes(grid, row)
        rows_cover_the_bytes(grid, row + 1)
        prove every at in grid.offset_of(row)..grid.offset_of(row + 1) {
          is_on_polynomial(layout, column_at(original, at))
        } by {
          encoding_follows_a_polynomial(layout, encoded, column_at(original, at))
        }

        can_be_mended(stripe, original, row, byte_at(suspects, row))
      }
      :mend(mending) => {
        prove every at in 0..encoding.size {
          repaired(layout, mending, shards, at) == column_at(original, at)
        } by {
          present_are_not_lost(stripe, at / sector_size)
          at_most_one_is_wrong(
            layout,
            original,
            shards,
            stripe.present(at / sector_size),
            byte_at(suspects, at / sector_size),
            at,
          )
          repair_is_not_fooled(
            layout, encoded, original, shards, addresses, sector_size, missing, unreadable, at,
          )
        }
      }
    }
  }
}
