// Decides which shards a rebuild reads.

import ./layout { Layout }
import ./problem { Count, Problem }

// Returns the survivors to read, cheapest first, or none at all if nothing is missing. Of two that
// cost the same, the lower number comes first. There's a cost for each shard, and those of the
// missing ones are ignored.
//
// Any `data_shards` survivors are enough, and fewer never are, so the cheapest ones make the
// cheapest set.
export fn choose(layout: Layout, missing: [Int], costs: [u64]) -> List<u8> fails Problem {
  if costs.size != layout.total() {
    fail :wrong_cost_count(Count { given: costs.size, needed: layout.total() })
  }

  var candidates = remaining(layout, missing)
  if missing.is_empty() { return [] }
  candidates.sort_by(number => costs[number])
  candidates.truncate(layout.data_shards)
  candidates
}

// Returns the shards that aren't missing, in order. Fails if they're too few to rebuild the rest.
pub fn remaining(layout: Layout, missing: [Int]) -> List<u8> fails Problem {
  if missing.first_where(number => not (0 <= number < layout.total())) is some(number) {
    fail :no_such_shard(number)
  }

  numbers = layout.numbers().filter(number => not missing.has(number))
  if numbers.size < layout.data_shards {
    fail :too_few_survivors(Count { given: numbers.size, needed: layout.data_shards })
  }

  numbers
}

// Returns the missing shards in order, and each only once.
pub fn lost(layout: Layout, missing: [Int]) -> List<u8> {
  layout.numbers().filter(number => missing.has(number))
}
