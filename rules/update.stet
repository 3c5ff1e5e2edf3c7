// The rule for `Update`.

part of proved

// If the parity was right before a write, an update gives the bytes that encoding afterward would.
pub proof fn update_equals_encoding(
  layout: Layout,
  encoded: [Span],
  updated: [Span],
  column: [u8],
  shard: Int,
  byte: u8,
  t: Int,
) {
  require column.size == layout.total()
  require 0 <= shard < layout.data_shards, 0 <= t < layout.parity_shards
  claim if Plan.encode(layout, encoded) returns encoding
      and Plan.update(layout, shard, updated) returns updating
      and is_encoded(encoding, column) {
    planned_byte(updating, [column[shard], byte] + column[layout.data_shards..], t)
      == planned_byte(encoding, column.with_item_at(shard, byte), t)
  }

  if Plan.update(layout, shard, updated) returns updating {
    any_plan_for_an_update_is_right(layout, encoded, updating, column, shard, byte, t)
  }
}
