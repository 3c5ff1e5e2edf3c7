// Proves that Lagrange's weights give a polynomial's value at one point from its values at others.
// None of this is compiled.

import ./field_laws { exp, exp_adds, log, one_is_neutral, times }
import ./polynomials {
  add_multiple, log_distance, points_decide, regroups, value_at, value_with_roots, values_add,
  with_roots,
}

// The sum of each value times its weight. This is what the kernel works out at each offset.
pub spec fn weighted_sum(weights: [u8], values: [u8]) -> u8 {
  decreases values.size

  last = values.size - 1
  if last < 0 or last >= weights.size { return 0 }
  weighted_sum(weights, values[..last]) ^ times(weights[last], values[last])
}

pub spec fn weight_of(sources: [u8], source: u8, target: u8) -> u8 {
  exp(log_distance(sources, target) - log(target ^ source) - log_distance(sources, source))
}

pub spec fn are_weights(weights: [u8], sources: [u8], target: u8) -> Bool {
  weights.size == sources.size
    and every j in 0..sources.size { weights[j] == weight_of(sources, sources[j], target) }
}

// The polynomial that's 1 at source j, and 0 at the other sources.
spec fn basis(sources: [u8], j: Int) -> [u8] {
  claim result.size <= sources.size

  if not (0 <= j < sources.size) { return [] }
  add_multiple([], exp(-log_distance(sources, sources[j])), with_roots(sources.without(j)))
}

proof fn value_of_basis(sources: [u8], j: Int, x: u8) {
  require 0 <= j < sources.size, sources.all_distinct(source => source)
  claim if x == sources[j] { value_at(basis(sources, j), x) == 1 }
  claim if x != sources[j] and sources.has(x) { value_at(basis(sources, j), x) == 0 }
  claim if not sources.has(x) {
    value_at(basis(sources, j), x) == weight_of(sources, sources[j], x)
  }

  others = sources.without(j)
  scale = -log_distance(sources, sources[j])
  values_add([], exp(scale), with_roots(others), x)
  value_with_roots(others, x)
  prove others.has(x) == (x != sources[j] and sources.has(x))
  prove log_distance(others, x) == log_distance(sources, x) - log(x ^ sources[j])
  exp_adds(scale, log_distance(others, x))
  one_is_neutral(1)
}

// The polynomial that has these values at the first sources, and is 0 at the rest.
pub spec fn through(sources: [u8], values: [u8]) -> [u8] {
  claim result.size <= sources.size

  last = values.size - 1
  if last < 0 { return [] }
  add_multiple(through(sources, values[..last]), values[last], basis(sources, last))
}

pub proof fn passes_through(sources: [u8], values: [u8], i: Int) {
  require 0 <= i < sources.size, values.size <= sources.size, sources.all_distinct(source => source)
  claim value_at(through(sources, values), sources[i])
    == if i < values.size { values[i] } else { 0 }

  last = values.size - 1
  if last >= 0 {
    passes_through(sources, values[..last], i)
    values_add(through(sources, values[..last]), values[last], basis(sources, last), sources[i])
    value_of_basis(sources, last, sources[i])
    one_is_neutral(values[last])
  }
}

pub proof fn sum_is_value(sources: [u8], values: [u8], target: u8, weights: [u8]) {
  require values.size <= sources.size, sources.all_distinct(source => source)
  require not sources.has(target), are_weights(weights, sources, target)
  claim weighted_sum(weights, values) == value_at(through(sources, values), target)

  last = values.size - 1
  if last >= 0 {
    sum_is_value(sources, values[..last], target, weights)
    values_add(through(sources, values[..last]), values[last], basis(sources, last), target)
    value_of_basis(sources, last, target)
  }
}

// It doesn't matter which sources the values are taken at.
pub proof fn recovers(p: [u8], sources: [u8], values: [u8], target: u8, weights: [u8]) {
  require p.size <= sources.size, values.size == sources.size
  require sources.all_distinct(source => source), not sources.has(target)
  require every j in 0..sources.size { values[j] == value_at(p, sources[j]) }
  require are_weights(weights, sources, target)
  claim weighted_sum(weights, values) == value_at(p, target)

  q = through(sources, values)
  prove every j in 0..sources.size { value_at(q, sources[j]) == values[j] } by {
    passes_through(sources, values, j)
  }

  points_decide(p, q, sources, target)
  sum_is_value(sources, values, target, weights)
}

pub proof fn sum_of_two(weight: u8, a: u8, b: u8) {
  claim weighted_sum([weight, weight], [a, b]) == times(weight, a) ^ times(weight, b)
}

pub proof fn one_term_changes(weights: [u8], values: [u8], j: Int, byte: u8) {
  require 0 <= j < values.size <= weights.size
  claim weighted_sum(weights, values.with_item_at(j, byte))
    == weighted_sum(weights, values) ^ (times(weights[j], values[j]) ^ times(weights[j], byte))

  last = values.size - 1
  earlier = weighted_sum(weights, values[..last])
  (term, removed, added) =
    (times(weights[last], values[last]), times(weights[j], values[j]), times(weights[j], byte))
  if j == last {
    prove values.with_item_at(j, byte)[..last] == values[..last]
    regroups(earlier, removed, added, removed)
    regroups(earlier, removed, removed, added)
  } else {
    one_term_changes(weights, values[..last], j, byte)
    prove values.with_item_at(j, byte)[..last] == values[..last].with_item_at(j, byte)
    regroups(earlier, removed ^ added, term, 0)
    regroups(earlier, term, removed ^ added, 0)
  }
}
