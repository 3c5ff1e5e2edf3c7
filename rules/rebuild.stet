// The rule for `Rebuild`. survivors.stet has those for choosing what it reads.

part of proved

// Whatever the missing shards' buffers hold, a rebuild gives each of them its original byte. Only
// the chosen survivors have to be intact.
pub proof fn rebuild_restores_every_byte(
  layout: Layout,
  encoded: [Span],
  rebuilt: [Span],
  missing: [Int],
  costs: [u64],
  original: [u8],
  damaged: [u8],
) {
  require original.size == layout.total(), damaged.size == layout.total()
  claim if Plan.encode(layout, encoded) returns encoding
      and Plan.rebuild(layout, rebuilt, missing, costs) returns rebuilding
      and is_encoded(encoding, original)
      and picked(damaged, rebuilding.sources) == picked(original, rebuilding.sources) {
    gives(rebuilding, damaged, original)
  }

  if Plan.encode(layout, encoded) returns encoding
      and Plan.rebuild(layout, rebuilt, missing, costs) returns rebuilding
      and is_encoded(encoding, original) {
    encoding_follows_a_polynomial(layout, encoded, original)
    p = through(layout.data_numbers(), original[..layout.data_shards])
    if survivors.choose(layout, missing, costs) returns chosen {
      prove every t, target in rebuilding.targets {
        weighted_sum(rebuilding.weights[t], picked(original, rebuilding.sources))
          == original[target]
      } by {
        prove missing.has(target)
        recovers(p, chosen, picked(original, rebuilding.sources), u8(target), rebuilding.weights[t])
      }
    }
  }
}
