// The terms and lemmas for the proofs about `plan_repair`. None of this is compiled.

part of repair

spec fn kept_by(layout: Layout, finding: Finding) -> [u8] {
  layout.numbers().filter(shard => rebuilt(layout, finding, shard) is none)
}

// There's a plan only where there's a finding, and it's the right one for that.
spec fn suits_finding(layout: Layout, finding: Finding?, job: Plan?) -> Bool {
  if finding is some(it) { fills_in(layout, kept_by(layout, it), job) } else { job is none }
}

// Every row has a finding, and it's the true one.
spec fn are_true(stripe: Damaged, findings: [Stretch<Finding>]) -> Bool {
  every row in 0..stripe.grid.row_count() {
    lookup(findings, row) is some(finding) and is_true(stripe, row, finding)
  }
}

spec fn is_true(stripe: Damaged, row: Int, finding: Finding) -> Bool {
  finding.present == stripe.present(row)
    and is_judged(
      stripe.layout,
      stripe.shards,
      stripe.grid,
      stripe.present(row),
      row,
      finding.verdict,
    )
}

// What the code makes of a finding is what the rules say of its row.
spec fn follows_the_rules(stripe: Damaged, row: Int, finding: Finding) -> Bool {
  reason_to_refuse(finding) == stripe.reason(row)
    and kept_by(stripe.layout, finding) == stripe.kept(row)
    and every shard in stripe.layout.numbers() {
      match rebuilt(stripe.layout, finding, shard) {
        none => stripe.cause(shard, row) is none
        some(it) => stripe.cause(shard, row) == some(it.cause)
          and it.spares == stripe.present(row).size - stripe.layout.data_shards
      }
    }
}

proof fn findings_follow_the_rules(stripe: Damaged, findings: [Stretch<Finding>]) {
  require are_true(stripe, findings)
  claim every row in 0..stripe.grid.row_count() {
    lookup(findings, row) is some(finding) and follows_the_rules(stripe, row, finding)
  } by {
    if lookup(findings, row) is some(finding) { one_follows_the_rules(stripe, row, finding) }
  }
}

proof fn one_follows_the_rules(stripe: Damaged, row: Int, finding: Finding) {
  require is_true(stripe, row, finding)
  claim follows_the_rules(stripe, row, finding)

  (start, end) = (stripe.grid.offset_of(row), stripe.grid.offset_of(row + 1))
  prove every shard: u8 {
    stripe.has_verdict(row, :corrupt(shard)) == (finding.verdict == some(:corrupt(shard)))
  } by {
    if finding.verdict is some(verdict) {
      one_verdict_is_true(
        stripe.layout,
        stripe.shards,
        stripe.present(row),
        start,
        end,
        verdict,
        :corrupt(shard),
      )
    }
  }

  prove every shard in stripe.layout.numbers() {
    (rebuilt(stripe.layout, finding, shard) is none) == (stripe.cause(shard, row) is none)
  }
}

pub proof fn present_are_not_lost(stripe: Damaged, row: Int) {
  claim stripe.present(row).all_distinct(number => number)
  claim every shard: u8 {
    stripe.present(row).has(shard)
      == (shard < stripe.layout.total()
        and not is_lost(stripe.missing, stripe.unreadable, shard, row))
  }
}

proof fn bands_are_readable(stripe: Damaged, bands: [Band]) {
  require stripe.shards.size == stripe.layout.total(),
    every shard in stripe.shards { shard.size == stripe.grid.size }
  require are_ordered(bands, stripe.grid.row_count())
  require every row in 0..stripe.grid.row_count() {
    lookup(bands, row) == some(stripe.present(row))
  }

  claim every band in bands { are_readable(stripe.shards, band.value, stripe.grid.size) } by {
    each_is_found(bands, stripe.grid.row_count())
    prove lookup(bands, band.start) == some(band.value)
  }
}

proof fn enough_are_kept(stripe: Damaged, findings: [Stretch<Finding>]) {
  require are_true(stripe, findings), are_ordered(findings, stripe.grid.row_count())
  require every row in 0..stripe.grid.row_count() { stripe.reason(row) is none }
  claim every stretch in findings {
    kept_by(stripe.layout, stretch.value).size >= stripe.layout.data_shards
  } by {
    each_is_found(findings, stripe.grid.row_count())
    one_follows_the_rules(stripe, stretch.start, stretch.value)
    kept_shards_agree(stripe, stretch.start)
  }
}

// In a row that can be mended, the sectors that are kept are enough, and agree.
pub proof fn kept_shards_agree(stripe: Damaged, row: Size) {
  require row < stripe.grid.row_count(), stripe.reason(row) is none
  claim stripe.kept(row).size >= stripe.layout.data_shards
  claim stripe.kept(row).all_distinct(number => number)
  claim stripe.kept(row) == stripe.present(row)
    or (stripe.present(row).size >= stripe.layout.data_shards + 2
      and any culprit in stripe.present(row) {
        stripe.kept(row) == all_but(stripe.present(row), culprit)
      })

  claim agree(
    stripe.layout,
    stripe.shards,
    stripe.kept(row),
    stripe.grid.offset_of(row),
    stripe.grid.offset_of(row + 1),
  )

  (layout, present) = (stripe.layout, stripe.present(row))
  (start, end) = (stripe.grid.offset_of(row), stripe.grid.offset_of(row + 1))
  present_are_not_lost(stripe, row)
  if present.first_where(shard => stripe.has_verdict(row, :corrupt(shard))) is some(culprit) {
    one_is_left_out(present, culprit)
    prove every shard: u8 {
      stripe.has_verdict(row, :corrupt(shard)) == (shard == culprit)
    } by {
      one_verdict_is_true(
        layout,
        stripe.shards,
        present,
        start,
        end,
        :corrupt(culprit),
        :corrupt(shard),
      )
    }

    all_but_the_culprit_are_kept(stripe, row, culprit, layout.numbers())
  } else {
    prove stripe.kept(row) == present
  }
}

proof fn all_but_the_culprit_are_kept(stripe: Damaged, row: Size, culprit: u8, numbers: [u8]) {
  require every shard: u8 {
    stripe.has_verdict(row, :corrupt(shard)) == (shard == culprit)
  }

  claim numbers.filter(shard => stripe.cause(shard, row) is none) == all_but(
    numbers.filter(shard => not is_lost(stripe.missing, stripe.unreadable, shard, row)),
    culprit,
  )

  if numbers.last() is some(last) {
    prove stripe.has_verdict(row, :corrupt(last)) == (last == culprit)
    all_but_the_culprit_are_kept(stripe, row, culprit, numbers[..numbers.size - 1])
  }
}
