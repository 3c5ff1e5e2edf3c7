// A call that writes has two stages. Making a Plan does all the checking, and is given only the
// buffers' addresses and sizes, so a refusal can't change a byte. Running the plan can't fail.

import ./buffers { Span, are_apart, have_one_size }
import ./interpolation
import ./kernel { Mode, outputs_per_pass }
import ./layout { Layout, positions }
import ./problem { Problem }
import ./proofs/lagrange { are_weights, weight_of }
import ./survivors

// About how many bytes of the sources stay in a core's cache from one pass to the next.
const cache_size = 512 * 1024
const page_size = 4096

// What to read and what to write. Sources and targets are positions among the call's buffers.
pub data Plan {
  sources: List<Size>,
  targets: List<Size>,
  // A list for each target, with a weight for each source.
  weights: List<List<u8>>,
  mode: Mode,
  // The size of each source and target.
  size: Size,
  // It's fastest to finish this many bytes of every target before going on to the next bytes.
  tile_size: Size,
}

// What the Go package's loop takes for granted of a plan for these buffers.
pub spec fn Plan.fits(self, spans: [Span]) -> Bool {
  @tile_size > 0
    and @weights.size == @targets.size
    and (every list in @weights { list.size == @sources.size and list.size > 0 })
    and (every at in @sources + @targets { at < spans.size and spans[at].size == @size })
    // Each target is written once, and writing it changes nothing that's still to be read.
    and @targets.all_distinct(at => at)
    and every at in @targets { not @sources.has(at) }
}

// The plan gives each target the value of the polynomial through the `known` shards.
pub spec fn Plan.interpolates(self, known: [u8]) -> Bool {
  @mode is :replace
    and @sources.size == known.size
    and (every j, number in known { @sources[j] == number })
    and @weights.size == @targets.size
    and every t, at in @targets { at < 256 and are_weights(@weights[t], known, u8(at)) }
}

// The plan adds the change in one data shard to each parity shard. Its buffers are the old bytes,
// the new bytes and then the parity.
pub spec fn Plan.updates(self, layout: Layout, shard: Int) -> Bool {
  @mode is :add
    and @sources == [0, 1]
    and @targets == range_list(2, 2 + layout.parity_shards)
    and @tile_size > 0
    and @weights.size == layout.parity_shards
    and 0 <= shard < layout.data_shards
    and every t, list in @weights {
      weight = weight_of(layout.data_numbers(), u8(shard), u8(layout.data_shards + t))
      list == [weight, weight]
    }
}

// Plans to compute the parity shards from the data shards. There's a buffer for each shard.
export fn Plan.encode(layout: Layout, shards: [Span]) -> Plan fails Problem {
  claim succeeds == (shards.size == layout.total() and are_apart(shards) and have_one_size(shards))
  claim if fails Problem(problem) { buffers.have_problem(shards, layout.total(), problem) }
  claim if succeeds { result.sources == range_list(0, layout.data_shards) }
  claim if succeeds {
    result.targets == range_list(layout.data_shards, layout.total())
  }

  claim if succeeds { result.fits(shards) }
  claim never panics

  buffers.check(shards, layout.total())
  interpolating(shards, layout.data_numbers(), layout.parity_numbers())
}

// Plans to rebuild the missing shards from the cheapest survivors. There's a buffer and a cost for
// each shard. The survivors that aren't chosen aren't read, so their buffers may have any size.
export fn Plan.rebuild(layout: Layout, shards: [Span], missing: [Int], costs: [u64]) -> Plan
    fails Problem {
  spec is_valid = shards.size == layout.total()
    and costs.size == layout.total()
    and are_apart(shards)
    and survivors.is_recoverable(layout, missing)

  claim if succeeds { is_valid }
  claim if is_valid and have_one_size(shards) { succeeds }

  // Only the chosen and the missing need buffers of one size, so the other survivors' may be nil.
  claim if is_valid and survivors.choose(layout, missing, costs) returns chosen {
    spec are_alike = (every at in chosen { shards[at].size == shards[missing[0]].size })
      and every at in missing { shards[at].size == shards[missing[0]].size }
    if are_alike { succeeds }
  }

  claim if fails Problem(problem) {
    buffers.have_problem(shards, layout.total(), problem)
      or survivors.has_problem(layout, missing, problem)
      or (problem is :wrong_cost_count(_) and costs.size != layout.total())
  }

  claim if succeeds {
    result.sources == positions(survivors.choose(layout, missing, costs))
  }

  claim if succeeds {
    every at: Size { result.targets.has(at) == missing.has(at) }
  }

  claim if succeeds { result.fits(shards) }
  claim never panics

  buffers.check(shards, layout.total())
  chosen = survivors.choose(layout, missing, costs)
  interpolating(shards, chosen, survivors.lost(layout, missing))
}

// Plans to bring parity up to date after a write to part of one data shard. The buffers are that
// part's old bytes, its new bytes, and then the same part of each parity shard.
export fn Plan.update(layout: Layout, shard: Int, parts: [Span]) -> Plan fails Problem {
  claim succeeds
    == (0 <= shard < layout.data_shards
      and parts.size == 2 + layout.parity_shards
      and are_apart(parts)
      and have_one_size(parts))
  claim if fails Problem(problem) {
    buffers.have_problem(parts, 2 + layout.parity_shards, problem)
      or (problem == :not_a_data_shard(shard) and not (0 <= shard < layout.data_shards))
  }

  claim if succeeds {
    result.sources == [0, 1] and result.targets == range_list(2, parts.size)
  }

  claim if succeeds { result.fits(parts) }
  claim never panics

  if not (0 <= shard < layout.data_shards) { fail :not_a_data_shard(shard) }
  buffers.check(parts, 2 + layout.parity_shards)
  updating(layout, shard, buffers.common_size(parts, List.filled_by(parts.size, at => Size(at))))
}

// Plans an update of `size` bytes, whose buffers are in the order that `Plan.update` takes them.
pub fn updating(layout: Layout, shard: Size, size: Size) -> Plan {
  proved require shard < layout.data_shards
  claim result.size == size and result.updates(layout, shard)

  sources: List<Size> = [0, 1]
  targets = List.filled_by(layout.parity_shards, i => Size(2 + i))

  // Adding the old bytes' share a second time takes it out.
  shares = interpolation.weights_of_source(layout.data_numbers(), shard, layout.parity_numbers())
  weights: List<List<u8>> = shares.map(share => [share, share])
  Plan { sources, targets, weights, mode: :add, size, tile_size: tile_size_for(sources.size) }
}

// Plans to work out the `unknown` shards from the `known` ones.
pub fn interpolating(shards: [Span], known: [u8], unknown: [u8]) -> Plan fails Problem {
  proved require every number in known + unknown { number < shards.size }

  (sources, targets) = (positions(known), positions(unknown))
  size = buffers.common_size(shards, sources + targets)
  weights = interpolation.weights(known, unknown)
  Plan { sources, targets, weights, mode: :replace, size, tile_size: tile_size_for(known.size) }
}

fn tile_size_for(source_count: Size) -> Size {
  (cache_size / max(source_count, 1)).round_up(page_size)
}

// Writes a part of up to four targets, starting with `targets[first_target]`. `sources` are the
// plan's sources, whole and in order. a, b, c and d are the targets' bytes from `offset` on, and
// all have one size. Any that are left over may be empty. rules/run.stet says what's written.
export fn Plan.run(
  self,
  sources: [[u8]],
  first_target: Size,
  offset: Size,
  edit a: [u8],
  edit b: [u8],
  edit c: [u8],
  edit d: [u8],
) {
  require first_target < @weights.size

  // So running out of memory can't leave the targets half written.
  claim never allocates

  weights = @weights[first_target..].first_items(outputs_per_pass)

  // allow(slow-guard): it checks the size of each source that the host passed, once for a tile.
  kernel.combine(sources, offset, weights, @mode, edit a, edit b, edit c, edit d)
}
