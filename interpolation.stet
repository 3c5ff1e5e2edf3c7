// Works out one shard from others. At each offset in a stripe, shard i holds the value at i of a
// polynomial that has as many coefficients as there are data shards. Any that many values fix the
// polynomial, so computing parity and rebuilding are the same job, and need no matrix inversion.

import ./field
import ./proofs/field_laws { exp, log }
import ./proofs/lagrange { are_weights, weight_of }
import ./proofs/polynomials { log_distance }

// Returns a list for each target, with a weight for each source. A polynomial's value at the target
// is the sum of its values at the sources, each times its weight. The sources must all differ, and
// none may be a target.
pub fn weights(sources: [u8], targets: [u8]) -> List<List<u8>> {
  claim result.size == targets.size
  claim every t, list in result { are_weights(list, sources, targets[t]) }

  denominators = sources.map(source => log_of_differences(sources, source))
  targets.map(target => {
    numerator = log_of_differences(sources, target)
    List.filled_by(sources.size, j => weight(sources[j], target, numerator, denominators[j]))
  })
}

// Returns just source j's weight for each target, which is much less work.
pub fn weights_of_source(sources: [u8], j: Size, targets: [u8]) -> List<u8> {
  require j < sources.size
  claim result.size == targets.size
  claim every t, target in targets { result[t] == weight_of(sources, sources[j], target) }

  denominator = log_of_differences(sources, sources[j])
  targets.map(
    target => weight(sources[j], target, log_of_differences(sources, target), denominator)
  )
}

// Lagrange's formula, in logarithms. All of a target's weights share the numerator, so it still has
// this source's own factor in it.
fn weight(source: u8, target: u8, numerator: Int, denominator: Int) -> u8 {
  claim result == exp(numerator - log(target ^ source) - denominator)

  field.power(numerator - field.logarithm(target ^ source) - denominator)
}

// The logarithm of the product of x's differences from the points, apart from x itself.
fn log_of_differences(points: [u8], x: u8) -> Int {
  claim result == log_distance(points, x)

  points.sum(point => Int(field.logarithm(x ^ point)))
}
