import ./host { addresses_of, run_part }
import ./model { random_stripe }

// Repairs a stripe as the Go package does.
fn mend(
  layout: Layout,
  edit stripe: List<List<u8>>,
  sector_size: Int,
  missing: [Int],
  unreadable: [Run],
) -> Outcome {
  shards = stripe.map(shard => shard[..])
  outcome = plan_repair(layout, shards, addresses_of(stripe), sector_size, missing, unreadable)
  :mend(mending) = outcome else return outcome
  for step in mending.steps { run_part(step.value, edit stripe, step.start, step.end) }
  outcome
}

// What happens to one row. A shard's sector is lost if its bit is set.
data Damage { lost: u8, corrupt: u8, flip: u8 }

test "rows that are within their spares come back whole, and each change is reported" (
  seed: u32,
  data: u8,
  damage: List<Damage>,
) {
  layout = Layout.new(1 + data % 4, 5)
  original = random_stripe(seed, layout.data_shards, layout.total(), max(3 * damage.size - 1, 0))
  var stripe = copy original, unreadable = List<Run>()
  var report = List.filled(layout.total(), List<Stretch<Rebuilt>>())
  for row, harm in damage {
    lost = layout.numbers().filter(shard => shard < 8 and (harm.lost >> shard) & 1 == 1)
    spares = max(5 - lost.size, 0)
    for shard in lost.first_items(5) {
      unreadable.insert(0, Run { shard, first: row, count: 1 })
      stripe[shard][3 * row] ^= harm.flip
      stretches.add(edit report[shard], row, row + 1, Rebuilt { cause: :lost, spares })
    }

    culprit = u8(harm.corrupt % layout.total())
    if spares >= 2 and harm.flip != 0 and not lost.has(culprit) {
      stripe[culprit][3 * row + 1] ^= harm.flip
      stretches.add(edit report[culprit], row, row + 1, Rebuilt { cause: :corrupt, spares })
    }
  }

  outcome = mend(layout, edit stripe, 3, [], unreadable)
  expect outcome is :mend(mending) and mending.report == report
  expect stripe == original
}

test "every row that can't be mended is listed with its reason" {
  var stripe = random_stripe(1, 3, 5, 6)
  for row in [1, 2, 5] { stripe[4][row] ^= 1 }
  unreadable = [Run { shard: 1, first: 3, count: 2 }, Run { shard: 2, first: 3, count: 2 }]
  expect mend(Layout.new(3, 2), edit stripe, 1, [0], unreadable) == :refuse([
    Stretch { start: 1, end: 3, value: :disagreement },
    Stretch { start: 3, end: 5, value: :too_many_losses },
    Stretch { start: 5, end: 6, value: :disagreement },
  ])
}

test "too many missing shards are refused by their rows, if there are any" {
  var stripe = random_stripe(2, 3, 5, 10)
  expect mend(Layout.new(3, 2), edit stripe, 4, [0, 1, 2], [])
    == :refuse([Stretch { start: 0, end: 3, value: :too_many_losses }])

  stripe = random_stripe(2, 3, 5, 0)
  expect mend(Layout.new(3, 2), edit stripe, 4, [0, 1, 2], []) is :mend(Mending { steps: [], .. })
}

test "a missing shard needs a whole buffer" {
  var stripe = random_stripe(3, 3, 5, 10)
  stripe[1] = []
  expect mend(Layout.new(3, 2), edit stripe, 4, [1], []) fails :sizes_differ(_)
}
