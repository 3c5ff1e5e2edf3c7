// The rules for `Repair`.

part of proved

// The column at this offset, once a repair's steps have been run. No two steps share an offset.
pub spec fn repaired(layout: Layout, mending: Mending, shards: [[u8]], at: Int) -> [u8] {
  layout.numbers().map(shard => byte_after(lookup(mending.steps, at), column_at(shards, at), shard))
}

spec fn byte_after(job: Plan?, column: [u8], shard: u8) -> u8 {
  if job is some(it) and it.targets.find(shard) is some(t) {
    planned_byte(it, column, t)
  } else {
    byte_at(column, shard)
  }
}

// A byte is written just when its sector is in the report.
pub proof fn repair_writes_what_it_reports(
  layout: Layout,
  shards: [[u8]],
  addresses: [u64],
  sector_size: Int,
  missing: [Int],
  unreadable: [Run],
  shard: u8,
  at: Size,
) {
  require addresses.size == shards.size, sector_size >= 1, shard < shards.size, at < shards[0].size
  claim if plan_repair(layout, shards, addresses, sector_size, missing, unreadable) returns :mend(
    mending
  ) {
    (lookup(mending.steps, at) is some(job) and job.targets.has(shard))
      == (lookup(mending.report[shard], at / sector_size) is not none)
  }

  if plan_repair(layout, shards, addresses, sector_size, missing, unreadable) returns :mend(mending)
      and Grid.new(shards[0].size, sector_size) returns grid {
    stripe = Damaged { layout, shards, grid, missing, unreadable }
    prove layout.numbers().has(shard) and stripe.is_reported_by(shard, mending.report[shard])
    prove stripe.kept(grid.row_of(at)).has(shard) == (stripe.cause(shard, grid.row_of(at)) is none)
  }
}

// After a repair, all the shards agree, whatever they held.
pub proof fn repair_leaves_shards_that_agree(
  layout: Layout,
  shards: [[u8]],
  addresses: [u64],
  sector_size: Int,
  missing: [Int],
  unreadable: [Run],
  at: Size,
) {
  require addresses.size == shards.size, shards.size > 0, at < shards[0].size
  claim if plan_repair(layout, shards, addresses, sector_size, missing, unreadable) returns :mend(
    mending
  ) {
    agree_in(layout, repaired(layout, mending, shards, at), layout.numbers())
  }

  if plan_repair(layout, shards, addresses, sector_size, missing, unreadable) returns :mend(mending)
      and Grid.new(shards[0].size, sector_size) returns grid {
    stripe = Damaged { layout, shards, grid, missing, unreadable }
    (row, column) = (grid.row_of(at), column_at(shards, at))
    kept_shards_agree(stripe, row)
    agreeing_shards_lie_on_it(layout, column, stripe.kept(row))
    p = polynomial_of(layout, column, stripe.kept(row))
    filling_in_follows(layout, stripe.kept(row), lookup(mending.steps, at), column, p)
    agrees_if_right(layout, repaired(layout, mending, shards, at), layout.numbers(), p)
  }
}

// `original` is a stripe as it was encoded, and `shards` still have its size.
pub spec fn came_from(layout: Layout, encoding: Plan, original: [[u8]], shards: [[u8]]) -> Bool {
  original.size == layout.total() and was_encoded(encoding, original, shards, layout.numbers())
}

// A repair isn't fooled at an offset that has fewer wrong bytes than its row has spares, or that
// has no more of them than a single spare. If it succeeds, every shard has its original byte there.
pub proof fn repair_is_not_fooled(
  layout: Layout,
  encoded: [Span],
  original: [[u8]],
  shards: [[u8]],
  addresses: [u64],
  sector_size: Int,
  missing: [Int],
  unreadable: [Run],
  at: Size,
) {
  require addresses.size == shards.size, sector_size >= 1
  claim if Plan.encode(layout, encoded) returns encoding
      and came_from(layout, encoding, original, shards)
      and at < encoding.size
      and plan_repair(layout, shards, addresses, sector_size, missing, unreadable) returns :mend(
        mending
      ) {
    spec present = present_in(layout, missing, unreadable, at / sector_size)
    spec wrong = wrong_count(column_at(shards, at), column_at(original, at), present)
    spec spare = present.size - layout.data_shards
    if wrong < spare or wrong <= spare <= 1 {
      repaired(layout, mending, shards, at) == column_at(original, at)
    }
  }

  if Plan.encode(layout, encoded) returns encoding
      and came_from(layout, encoding, original, shards)
      and at < encoding.size
      and plan_repair(layout, shards, addresses, sector_size, missing, unreadable) returns :mend(
        mending
      )
      and Grid.new(shards[0].size, sector_size) returns grid {
    stripe = Damaged { layout, shards, grid, missing, unreadable }
    (row, column, right) = (grid.row_of(at), column_at(shards, at), column_at(original, at))
    (present, kept) = (stripe.present(row), stripe.kept(row))
    (wrong, spare) = (wrong_count(column, right, present), present.size - layout.data_shards)
    prove layout.numbers().has(0) and grid.size == encoding.size
    is_in_its_row(grid, at)
    kept_shards_agree(stripe, row)
    present_are_not_lost(stripe, row)
    if wrong < spare or wrong <= spare <= 1 {
      if present.first_where(culprit => kept == all_but(present, culprit)) is some(culprit) {
        one_is_left_out(present, culprit)
        fewer_are_wrong(column, right, present, culprit)
      }

      prove wrong_count(column, right, kept) <= kept.size - layout.data_shards
      encoding_follows_a_polynomial(layout, encoded, right)
      p = through(layout.data_numbers(), right[..layout.data_shards])
      few_wrong_bytes_show(layout, column, right, kept, p)
      filling_in_follows(layout, kept, lookup(mending.steps, at), column, p)
    }
  }
}

// At this offset, enough shards are present, and they're all right, except that with two or more
// spares, the suspect may be wrong.
pub spec fn is_within_spares(
  layout: Layout,
  original: [[u8]],
  shards: [[u8]],
  present: [u8],
  suspect: u8,
  at: Int,
) -> Bool {
  present.size >= layout.data_shards and every number in present {
    byte_at(column_at(shards, at), number) == byte_at(column_at(original, at), number)
      or (number == suspect and present.size >= layout.data_shards + 2)
  }
}

// If each row has nothing corrupt and few enough losses, or one corrupt sector and two spares, a
// repair with valid arguments isn't refused, and gives back the whole stripe. Each row has its own
// suspect.
pub proof fn repair_restores_every_byte(
  layout: Layout,
  encoded: [Span],
  original: [[u8]],
  shards: [[u8]],
  addresses: [u64],
  sector_size: Int,
  missing: [Int],
  unreadable: [Run],
  suspects: [u8],
) {
  require addresses.size == shards.size, sector_size >= 1

  spec is_each_row_within_spares = shards.size > 0 and every at in 0..shards[0].size {
    present = present_in(layout, missing, unreadable, at / sector_size)
    is_within_spares(layout, original, shards, present, byte_at(suspects, at / sector_size), at)
  }

  claim if Plan.encode(layout, encoded) returns encoding
      and came_from(layout, encoding, original, shards)
      and is_each_row_within_spares
      and plan_repair(layout, shards, addresses, sector_size, missing, unreadable) returns outcome {
    outcome is :mend(mending) and every at in 0..encoding.size {
      repaired(layout, mending, shards, at) == column_at(original, at)
    }
  }

  if Plan.encode(layout, encoded) returns encoding
      and came_from(layout, encoding, original, shards)
      and is_each_row_within_spares
      and plan_repair(layout, shards, addresses, sector_size, missing, unreadable) returns outcome
      and Grid.new(shards[0].size, sector_size) returns grid {
    stripe = Damaged { layout, shards, grid, missing, unreadable }
    prove layout.numbers().has(0) and grid.size == encoding.size
    match outcome {
      :refuse(list) => {
        row = list[0].start
        each_is_found(list, grid.row_count())
        rows_cover_the_bytes(grid, row)
        rows_cover_the_bytes(grid, row + 1)
        prove every at in grid.offset_of(row)..grid.offset_of(row + 1) {
          is_on_polynomial(layout, column_at(original, at))
        } by {
          encoding_follows_a_polynomial(layout, encoded, column_at(original, at))
        }

        can_be_mended(stripe, original, row, byte_at(suspects, row))
      }
      :mend(mending) => {
        prove every at in 0..encoding.size {
          repaired(layout, mending, shards, at) == column_at(original, at)
        } by {
          present_are_not_lost(stripe, at / sector_size)
          at_most_one_is_wrong(
            layout,
            original,
            shards,
            stripe.present(at / sector_size),
            byte_at(suspects, at / sector_size),
            at,
          )
          repair_is_not_fooled(
            layout, encoded, original, shards, addresses, sector_size, missing, unreadable, at,
          )
        }
      }
    }
  }
}
