// Decides which shards a rebuild reads.

import ./layout { Layout }
import ./problem { Count, Problem }

pub spec fn is_survivor(layout: Layout, missing: [Int], number: Int) -> Bool {
  0 <= number < layout.total() and not missing.has(number)
}

// Every missing shard exists, and there are no more of them than there are parity shards.
pub spec fn is_recoverable(layout: Layout, missing: [Int]) -> Bool {
  (every number in missing { 0 <= number < layout.total() })
    and lost_count(layout, missing) <= layout.parity_shards
}

// A shard that's listed twice counts once.
pub spec fn lost_count(layout: Layout, missing: [Int]) -> Int {
  layout.numbers().count(number => missing.has(number))
}

// The problem is one that this list of missing shards really has.
pub spec fn has_problem(layout: Layout, missing: [Int], problem: Problem) -> Bool {
  match problem {
    :no_such_shard(number) => missing.has(number) and not (0 <= number < layout.total())
    :too_few_survivors(_) => lost_count(layout, missing) > layout.parity_shards
    else => false
  }
}

// These are enough survivors to rebuild from, with none to spare.
pub spec fn is_sufficient(layout: Layout, missing: [Int], numbers: [u8]) -> Bool {
  numbers.size == layout.data_shards
    and numbers.all_distinct(number => number)
    and every number in numbers { is_survivor(layout, missing, number) }
}

// Shard a costs less than shard b, or it costs the same and has the lower number.
spec fn is_preferred(costs: [u64], a: u8, b: u8) -> Bool {
  cost_of(costs, a) < cost_of(costs, b) or (cost_of(costs, a) == cost_of(costs, b) and a < b)
}

// Returns the survivors to read, cheapest first, or none at all if nothing is missing. Of two that
// cost the same, the lower number comes first. There's a cost for each shard, and those of the
// missing ones are ignored.
//
// Any `data_shards` survivors are enough, and fewer never are, so the cheapest ones make the
// cheapest set.
export fn choose(layout: Layout, missing: [Int], costs: [u64]) -> List<u8> fails Problem {
  claim succeeds == (costs.size == layout.total() and is_recoverable(layout, missing))
  claim if fails Problem(problem) {
    has_problem(layout, missing, problem)
      or (problem is :wrong_cost_count(_) and costs.size != layout.total())
  }

  claim if succeeds and missing.is_empty() { result.is_empty() }
  claim if succeeds and not missing.is_empty() { is_sufficient(layout, missing, result) }
  claim if succeeds {
    every other: u8 {
      if is_survivor(layout, missing, other) and not result.has(other) {
        every number in result { is_preferred(costs, number, other) }
      }
    }
  }

  claim if succeeds {
    every j in 0..result.size {
      every i in 0..j { is_preferred(costs, result[i], result[j]) }
    }
  }

  claim never panics

  if costs.size != layout.total() {
    fail :wrong_cost_count(Count { given: costs.size, needed: layout.total() })
  }

  var candidates = remaining(layout, missing)
  if missing.is_empty() { return [] }
  candidates.sort_by(number => costs[number])
  candidates.truncate(layout.data_shards)
  candidates
}

// Returns the shards that aren't missing, in order. Fails if they're too few to rebuild the rest.
pub fn remaining(layout: Layout, missing: [Int]) -> List<u8> fails Problem {
  claim succeeds == is_recoverable(layout, missing)
  claim if fails Problem(problem) { has_problem(layout, missing, problem) }
  claim if succeeds { result.size == layout.total() - lost_count(layout, missing) }
  claim if succeeds {
    result.size >= layout.data_shards and result.all_distinct(number => number)
  }

  claim if succeeds {
    every j in 0..result.size {
      every i in 0..j { result[i] < result[j] }
    }
  }

  claim if succeeds {
    every number: u8 { result.has(number) == is_survivor(layout, missing, number) }
  }

  if missing.first_where(number => not (0 <= number < layout.total())) is some(number) {
    fail :no_such_shard(number)
  }

  numbers = layout.numbers().filter(number => not missing.has(number))
  if numbers.size < layout.data_shards {
    fail :too_few_survivors(Count { given: numbers.size, needed: layout.data_shards })
  }

  numbers
}

// Returns the missing shards in order, and each only once.
pub fn lost(layout: Layout, missing: [Int]) -> List<u8> {
  claim every number: u8 {
    result.has(number) == (number < layout.total() and missing.has(number))
  }

  claim result.all_distinct(number => number)

  layout.numbers().filter(number => missing.has(number))
}

// No set of survivors that's enough costs less in total than the chosen one.
pub proof fn none_is_cheaper(layout: Layout, missing: [Int], costs: [u64], others: [u8]) {
  require is_sufficient(layout, missing, others), costs.size == layout.total()
  claim if choose(layout, missing, costs) returns chosen {
    total_cost(costs, chosen) <= total_cost(costs, others)
  }

  if choose(layout, missing, costs) returns chosen and not missing.is_empty() {
    pair_off(costs, chosen, others)
  }
}

pub spec fn total_cost(costs: [u64], numbers: [u8]) -> Int {
  numbers.sum(number => cost_of(costs, number))
}

spec fn cost_of(costs: [u64], number: u8) -> Int { costs.get(number) else 0 }

// Matches each of the others with itself if it was chosen, or else with the costliest that was.
proof fn pair_off(costs: [u64], chosen: [u8], others: [u8]) {
  require chosen.size == others.size, others.all_distinct(number => number)
  require every other in others {
    chosen.has(other) or every number in chosen { cost_of(costs, number) <= cost_of(costs, other) }
  }

  claim total_cost(costs, chosen) <= total_cost(costs, others)
  decreases others.size

  if others.last() is some(other) {
    at = chosen.find(other) else costliest(costs, chosen)
    pair_off(costs, chosen.without(at), others[..others.size - 1])
  }
}

spec fn costliest(costs: [u64], numbers: [u8]) -> Int {
  claim if numbers.size > 0 {
    0 <= result < numbers.size
      and every number in numbers { cost_of(costs, number) <= cost_of(costs, numbers[result]) }
  }

  if numbers.size <= 1 { return 0 }
  last = numbers.size - 1
  best = costliest(costs, numbers[..last])
  if cost_of(costs, numbers[best]) < cost_of(costs, numbers[last]) { last } else { best }
}
