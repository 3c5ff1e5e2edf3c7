import ./model { random_stripe }
import ./problem { Count, Pair }

// Lays the buffers end to end.
fn spans_of(contents: [List<u8>]) -> List<Span> {
  List.filled_by(contents.size, i => {
    Span { address: u64(contents[..i].sum(bytes => bytes.size)), size: contents[i].size }
  })
}

// Runs a plan as the Go package does, in a single tile.
fn Plan.apply(self, edit contents: List<List<u8>>) {
  inputs = @sources.map(at => copy contents[at])
  sources = inputs.map(input => input[..])
  for first in 0..@targets.size by outputs_per_pass {
    group = @targets[first..].first_items(outputs_per_pass)
    var out = List.filled(outputs_per_pass, List<u8>())
    for i, at in group { out[i] = contents[at] }
    @run(sources, first, 0, edit out[0], edit out[1], edit out[2], edit out[3])
    for i, at in group { contents[at] = out[i] }
  }
}

fn encode(layout: Layout, edit shards: List<List<u8>>) {
  Plan.encode(layout, spans_of(shards)).apply(edit shards)
}

test "encoding gives a valid stripe's parity" (seed: u32, data: u8, parity: u8, size: u8) {
  layout = Layout.new(1 + data % 12, parity % 10)
  stripe = random_stripe(seed, layout.data_shards, layout.total(), size)
  var shards = copy stripe
  for edit shard in shards[layout.data_shards..] { shard.fill(0xee) }
  encode(layout, edit shards)
  expect shards == stripe
}

test "encoding needs a whole buffer for each shard" {
  layout = Layout.new(2, 1)
  expect Plan.encode(layout, spans_of([[1], [2]])) fails :wrong_buffer_count(Count {
    given: 2,
    needed: 3,
  })

  expect Plan.encode(layout, spans_of([[1], [2], []])) fails :sizes_differ(Pair {
    first: 0,
    second: 2,
  })
}
