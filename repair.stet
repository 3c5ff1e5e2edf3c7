// Plans to mend a stripe sector by sector. Every row is judged, and all memory is allocated, before
// anything is written. The Go package then runs each plan on its own part of the stripe.

import ./buffers { Span }
import ./corruption { spans_of }
import ./layout { Layout, positions }
import ./plan { Plan }
import ./problem { Problem }
import ./rows { Finding }
import ./sectors { Grid, Run }
import ./stretches { Stretch }

pub type Outcome =
  | mend(Mending)
  // The rows that can't be mended.
  | refuse(List<Stretch<Reason>>)

pub type Reason = too_many_losses | disagreement

pub data Mending {
  // Each plan is to be run on a stretch of bytes.
  steps: List<Stretch<Plan>>,
  // For each shard, the sectors that those plans write.
  report: List<List<Stretch<Rebuilt>>>,
}

pub data Rebuilt { cause: Cause, spares: Int }
pub type Cause = lost | corrupt

// There's a buffer and its address for each shard. Lost sectors aren't read.
export fn plan_repair(
  layout: Layout,
  shards: [[u8]],
  addresses: [u64],
  sector_size: Int,
  missing: [Int],
  unreadable: [Run],
) -> Outcome fails Problem {
  require addresses.size == shards.size

  spans = spans_of(shards, addresses)
  buffers.check(spans, layout.total())
  grid = Grid.new(buffers.common_size(spans, positions(layout.numbers())), sector_size)
  bands = sectors.present(layout, grid.row_count(), missing, unreadable)
  findings = rows.judge(layout, shards, grid, bands)

  unmendable = stretches.select(findings, reason_to_refuse)
  if not unmendable.is_empty() { return :refuse(unmendable) }

  report = layout.numbers()
    .map(shard => stretches.select(findings, finding => rebuilt(layout, finding, shard)))
  :mend(Mending { steps: steps(layout, spans, grid, findings), report })
}

fn reason_to_refuse(finding: Finding) -> Reason? {
  match finding.verdict {
    none => :too_many_losses
    some(:inconsistent) => :disagreement
    some(:consistent | :corrupt(_)) => none
  }
}

// Says why a shard's sector is rebuilt in a row that can be mended, or returns none if it's kept.
fn rebuilt(layout: Layout, finding: Finding, shard: u8) -> Rebuilt? {
  spares = finding.present.size - layout.data_shards
  if not finding.present.has(shard) { return Rebuilt { cause: :lost, spares } }
  if finding.verdict == some(:corrupt(shard)) { return Rebuilt { cause: :corrupt, spares } }
  none
}

fn steps(
  layout: Layout,
  spans: [Span],
  grid: Grid,
  findings: [Stretch<Finding>],
) -> List<Stretch<Plan>> fails Problem {
  var list = List<Stretch<Plan>>()
  for stretch in findings {
    finding = stretch.value
    targets = layout.numbers().filter(shard => rebuilt(layout, finding, shard) is not none)
    if targets.is_empty() { continue }
    kept = finding.present.filter(shard => rebuilt(layout, finding, shard) is none)
    value = plan.interpolating(spans, kept[..layout.data_shards], targets)
    list.push(Stretch {
      start: grid.offset_of(stretch.start),
      end: grid.offset_of(stretch.end),
      value,
    })
  }

  list
}
