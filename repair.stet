// Plans to mend a stripe sector by sector. Every row is judged, and all memory is allocated, before
// anything is written. The Go package then runs each plan on its own part of the stripe.

part proofs/repair_steps

import ./buffers { Span, are_apart, have_one_size, spans_of }
import ./corruption { Verdict, agree, all_but, are_readable, one_is_left_out, one_verdict_is_true }
import ./layout { Layout, positions }
import ./plan { Plan }
import ./problem { Problem }
import ./rows { Finding, is_judged }
import ./sectors { Band, Grid, Run, is_lost, present_in }
import ./stretches {
  Stretch, are_joined, are_ordered, each_is_found, end_of, every_later_is_none, lookup,
}

pub type Outcome =
  | mend(Mending)
  // The rows that can't be mended.
  | refuse(List<Stretch<Reason>>)

pub type Reason = too_many_losses | disagreement

pub data Mending {
  // Each plan is to be run on a stretch of bytes.
  steps: List<Stretch<Plan>>,
  // For each shard, the sectors that those plans write.
  report: List<List<Stretch<Rebuilt>>>,
}

pub data Rebuilt { cause: Cause, spares: Int }
pub type Cause = lost | corrupt

// What a repair is given. Its methods are the rules by which each row is judged.
pub spec data Damaged {
  layout: Layout,
  shards: [[u8]],
  grid: Grid,
  missing: [Int],
  unreadable: [Run],
}

pub spec fn Damaged.present(self, row: Int) -> [u8] {
  present_in(@layout, @missing, @unreadable, row)
}

pub spec fn Damaged.has_verdict(self, row: Int, verdict: Verdict) -> Bool {
  is_judged(@layout, @shards, @grid, @present(row), row, some(verdict))
}

// Why this row can't be mended, if it can't.
pub spec fn Damaged.reason(self, row: Int) -> Reason? {
  if @present(row).size < @layout.data_shards { return :too_many_losses }
  if @has_verdict(row, :inconsistent) { :disagreement } else { none }
}

// Why this sector is to be rebuilt, if it is.
pub spec fn Damaged.cause(self, shard: u8, row: Int) -> Cause? {
  if is_lost(@missing, @unreadable, shard, row) { return :lost }
  if @has_verdict(row, :corrupt(shard)) { :corrupt } else { none }
}

// The list gives every row that can't be mended and no other, with its reason.
pub spec fn Damaged.is_refused_by(self, list: [Stretch<Reason>]) -> Bool {
  not list.is_empty()
    and are_joined(list, @grid.row_count())
    and every row in 0..@grid.row_count() { lookup(list, row) == @reason(row) }
}

// The list gives every sector of this shard that's to be rebuilt and no other, with its cause and
// its row's spares.
pub spec fn Damaged.is_reported_by(self, shard: u8, list: [Stretch<Rebuilt>]) -> Bool {
  are_joined(list, @grid.row_count()) and every row in 0..@grid.row_count() {
    match lookup(list, row) {
      none => @cause(shard, row) is none
      some(it) => @cause(shard, row) == some(it.cause)
        and it.spares == @present(row).size - @layout.data_shards
    }
  }
}

// The shards whose sectors in this row are neither lost nor corrupt.
pub spec fn Damaged.kept(self, row: Int) -> [u8] {
  @layout.numbers().filter(shard => @cause(shard, row) is none)
}

// The plan, if there is one, works out all the shards that aren't kept from the first that are.
pub spec fn fills_in(layout: Layout, kept: [u8], job: Plan?) -> Bool {
  kept.size >= layout.data_shards and match job {
    none => every shard in layout.numbers() { kept.has(shard) }
    some(it) => it.interpolates(kept[..layout.data_shards])
      and every shard in layout.numbers() { it.targets.has(shard) == not kept.has(shard) }
  }
}

// There's a buffer and its address for each shard. Lost sectors aren't read. rules/repair.stet says
// what the stripe holds once the steps have been run.
export fn plan_repair(
  layout: Layout,
  shards: [[u8]],
  addresses: [u64],
  sector_size: Int,
  missing: [Int],
  unreadable: [Run],
) -> Outcome fails Problem {
  require addresses.size == shards.size
  claim succeeds
    == (shards.size == layout.total()
      and are_apart(spans_of(shards, addresses))
      and have_one_size(spans_of(shards, addresses))
      and Grid.new(shards[0].size, sector_size) returns grid
      and sectors.are_valid(layout, grid.row_count(), missing, unreadable))
  claim if fails Problem(problem) {
    buffers.have_problem(spans_of(shards, addresses), layout.total(), problem)
      or (problem is :bad_sector_size(_) and sector_size < 1)
      or (shards.size > 0
        and Grid.new(shards[0].size, sector_size) returns grid
        and sectors.has_problem(layout, grid.row_count(), missing, unreadable, problem))
  }

  claim if succeeds
      and result is :refuse(list)
      and Grid.new(shards[0].size, sector_size) returns grid {
    Damaged { layout, shards, grid, missing, unreadable }.is_refused_by(list)
  }

  claim if succeeds
      and result is :mend(mending)
      and Grid.new(shards[0].size, sector_size) returns grid {
    spec stripe = Damaged { layout, shards, grid, missing, unreadable }
    (every row in 0..grid.row_count() { stripe.reason(row) is none })
      and mending.report.size == layout.total()
      and (every shard in layout.numbers() { stripe.is_reported_by(shard, mending.report[shard]) })
      and are_ordered(mending.steps, grid.size)
      and (every step in mending.steps {
        step.value.size == grid.size and step.value.fits(spans_of(shards, addresses))
      })
      and every at in 0..grid.size {
        fills_in(layout, stripe.kept(grid.row_of(at)), lookup(mending.steps, at))
      }
  }

  claim never panics
  claim terminates

  spans = spans_of(shards, addresses)
  buffers.check(spans, layout.total())
  grid = Grid.new(buffers.common_size(spans, positions(layout.numbers())), sector_size)
  bands = sectors.present(layout, grid.row_count(), missing, unreadable)
  spec stripe = Damaged { layout, shards, grid, missing, unreadable }
  proof bands_are_readable(stripe, bands)
  findings = rows.judge(layout, shards, grid, bands)
  proof findings_follow_the_rules(stripe, findings)

  unmendable = stretches.select(findings, reason_to_refuse)
  if not unmendable.is_empty() { return :refuse(unmendable) }

  proof enough_are_kept(stripe, findings)
  report = layout.numbers()
    .map(shard => stretches.select(findings, finding => rebuilt(layout, finding, shard)))
  prove every shard in layout.numbers() { stripe.is_reported_by(shard, report[shard]) }
  list = steps(layout, spans, grid, findings)
  prove every at in 0..grid.size {
    fills_in(layout, stripe.kept(grid.row_of(at)), lookup(list, at))
  }

  :mend(Mending { steps: list, report })
}

fn reason_to_refuse(finding: Finding) -> Reason? {
  match finding.verdict {
    none => :too_many_losses
    some(:inconsistent) => :disagreement
    some(:consistent | :corrupt(_)) => none
  }
}

// Says why a shard's sector is rebuilt in a row that can be mended, or returns none if it's kept.
fn rebuilt(layout: Layout, finding: Finding, shard: u8) -> Rebuilt? {
  spares = finding.present.size - layout.data_shards
  if not finding.present.has(shard) { return Rebuilt { cause: :lost, spares } }
  if finding.verdict == some(:corrupt(shard)) { return Rebuilt { cause: :corrupt, spares } }
  none
}

fn steps(
  layout: Layout,
  spans: [Span],
  grid: Grid,
  findings: [Stretch<Finding>],
) -> List<Stretch<Plan>> fails Problem {
  proved require spans.size == layout.total(), every span in spans { span.size == grid.size }
  proved require are_ordered(findings, grid.row_count())
  proved require every stretch in findings {
    kept_by(layout, stretch.value).size >= layout.data_shards
  }

  claim succeeds and are_ordered(result, grid.size)
  claim succeeds
    and every step in result { step.value.size == grid.size and step.value.fits(spans) }
  claim succeeds and every at in 0..grid.size {
    suits_finding(layout, lookup(findings, grid.row_of(at)), lookup(result, at))
  }

  claim never panics
  claim terminates

  var list = List<Stretch<Plan>>()
  for i, stretch in findings {
    invariant are_ordered(list, grid.offset_of(end_of(findings[..i])))

    // Each byte of the rows so far has its row's plan, and no other byte has one.
    invariant every at in 0..grid.size {
      suits_finding(layout, lookup(findings[..i], grid.row_of(at)), lookup(list, at))
    }

    (start, end) = (grid.offset_of(stretch.start), grid.offset_of(stretch.end))
    proof every_later_is_none(list, start)
    job = plan_for(layout, spans, stretch.value)
    if job is some(value) { list.push(Stretch { start, end, value }) }
  }

  list
}

// Returns the plan for a row that can be mended, or none if there's nothing to rebuild.
fn plan_for(layout: Layout, spans: [Span], finding: Finding) -> Plan? fails Problem {
  proved require spans.size == layout.total(), have_one_size(spans)
  proved require kept_by(layout, finding).size >= layout.data_shards
  claim succeeds and fills_in(layout, kept_by(layout, finding), result)
  claim if succeeds and result is some(job) { job.size == spans[0].size and job.fits(spans) }
  claim never panics
  claim terminates

  kept = layout.numbers().filter(shard => rebuilt(layout, finding, shard) is none)
  if kept.size == layout.total() { return none }
  targets = layout.numbers().filter(shard => not kept.has(shard))
  plan.interpolating(spans, kept[..layout.data_shards], targets)
}
