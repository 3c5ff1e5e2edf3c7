import ./host { placed, run_whole }
import ./model { random_stripe }
import ./problem { Count, Pair }

fn encode(layout: Layout, edit shards: List<List<u8>>) {
  run_whole(Plan.encode(layout, placed(shards)), edit shards)
}

test "encoding gives a valid stripe's parity" (seed: u32, data: u8, parity: u8, size: u8) {
  layout = Layout.new(1 + data % 12, parity % 10)
  stripe = random_stripe(seed, layout.data_shards, layout.total(), size)
  var shards = copy stripe
  for edit shard in shards[layout.data_shards..] { shard.fill(0xee) }
  encode(layout, edit shards)
  expect shards == stripe
}

test "encoding needs a whole buffer for each shard" {
  layout = Layout.new(2, 1)
  expect Plan.encode(layout, placed([[1], [2]])) fails :wrong_buffer_count(Count {
    given: 2,
    needed: 3,
  })

  expect Plan.encode(layout, placed([[1], [2], []])) fails :sizes_differ(Pair {
    first: 0,
    second: 2,
  })
}

test "every loss in a small stripe is rebuilt, or refused if it's too large" {
  layout = Layout.new(3, 5)
  stripe = random_stripe(1, 3, 8, 9)
  for mask in 0..256 {
    missing = List.filled_by(8, i => i).filter(i => (mask >> i) & 1 == 1)
    costs = List.filled_by(8, i => u64((i * 5 + mask) % 8))
    var shards = copy stripe
    for at in missing { shards[at].fill(0xee) }

    if missing.size > 5 {
      expect Plan.rebuild(layout, placed(shards), missing, costs) fails :too_few_survivors(_)
    } else {
      run_whole(Plan.rebuild(layout, placed(shards), missing, costs), edit shards)
      expect shards == stripe
    }
  }
}

test "a rebuild needs buffers only for the chosen and the missing" {
  layout = Layout.new(2, 2)
  stripe = random_stripe(2, 2, 4, 3)
  var shards: List<List<u8>> = [[0, 0, 0], [], stripe[2], stripe[3]]
  expect Plan.rebuild(layout, placed(shards), [0], [0, 1, 1, 9]) fails :sizes_differ(_)

  run_whole(Plan.rebuild(layout, placed(shards), [0], [0, 9, 1, 1]), edit shards)
  expect shards == [stripe[0], [], stripe[2], stripe[3]]
}

data Write { shard: u8, offset: u8, bytes: List<u8> }

test "updating after each write is the same as encoding again" (parity: u8, writes: List<Write>) {
  layout = Layout.new(5, parity % 7)
  var shards = random_stripe(3, 5, layout.total(), 100)
  for write in writes {
    (shard, start) = (Int(write.shard % 5), Int(write.offset % 100))
    after = copy write.bytes.first_items(100 - start)
    end = start + after.size

    var parts = [copy shards[shard][start..end], after] + shards[5..].map(it => copy it[start..end])
    run_whole(Plan.update(layout, shard, placed(parts)), edit parts)
    shards[shard][start..end].copy_from(after)
    for i, part in parts[2..] { shards[5 + i][start..end].copy_from(part) }

    var again = copy shards
    encode(layout, edit again)
    expect shards == again
  }
}

test "only a data shard can be updated" {
  shard = each(-1, 2, 3)
  expect Plan.update(Layout.new(2, 1), shard, placed([[1], [2], [3]])) fails :not_a_data_shard(_)
}
