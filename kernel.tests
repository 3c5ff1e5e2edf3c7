import random
import ./model { random_bytes }

fn plain_combine(sources: [[u8]], offset: Size, weights: [u8], mode: Mode, edit out: [u8]) {
  for at in 0..out.size {
    if mode is :replace { out[at] = 0 }
    for j, source in sources { out[at] ^= model.product(weights[j], source[offset + at]) }
  }
}

fn agrees_with_plain(
  seed: Int,
  source_count: Size,
  output_count: Size,
  offset: Size,
  size: Size,
  mode: Mode,
) -> Bool {
  var rng = random.new(seed)
  shards = List.filled_by(source_count, _ => random_bytes(edit rng, offset + size))
  sources = shards.map(shard => shard[..])
  weights = List.filled_by(output_count, _ => random_bytes(edit rng, source_count))
  var out = List.filled_by(4, _ => random_bytes(edit rng, size)), expected = copy out

  for i, list in weights { plain_combine(sources, offset, list, mode, edit expected[i]) }
  combine(sources, offset, weights, mode, edit out[0], edit out[1], edit out[2], edit out[3])
  out == expected
}

test "sizes around the end of a block" {
  size = each(0, 1, 63, 64, 65, 127, 128, 129)
  expect agrees_with_plain(1, 3, each(1..=4), each(0, 5), size, each(Mode.all))
}

test "sources around the end of a batch, and the most there can be" {
  expect agrees_with_plain(2, each(15, 16, 17, 33, 256), 4, 0, 65, each(Mode.all))
}

test "any shape" (seed: u32, sources: u8, outputs: u8, offset: u8, size: u8, mode: Mode) {
  expect agrees_with_plain(seed, 1 + sources % 40, 1 + outputs % 4, offset, size, mode)
}

test "every weight times every byte" {
  bytes = List.filled_by(256, i => u8(i))
  var out = List.filled(4, bytes)
  for weight in bytes {
    combine(
      [bytes[..]],
      0,
      [[weight]],
      :replace,
      edit out[0],
      edit out[1],
      edit out[2],
      edit out[3],
    )
    expect out[0] == bytes.map(byte => model.product(weight, byte))
  }
}
