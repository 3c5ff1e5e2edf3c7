// Why a call is refused. Buffers are numbered by their position in the call.
pub type Problem =
  | bad_layout
  | no_such_shard(Int)
  | not_a_data_shard(Int)
  | wrong_buffer_count(Count)
  | wrong_cost_count(Count)
  | sizes_differ(Pair)
  | overlap(Pair)
  | too_few_survivors(Count)
  | no_spare_parity
  | bad_sector_size(Int)
  // The unreadable run at this position in its list.
  | bad_run(Int)
  | bad_write(BadWrite)

pub data Count { given: Int, needed: Int }
pub data Pair { first: Int, second: Int }

// The write at this position in its queue.
pub data BadWrite { at: Int, fault: Fault }

pub table Fault    | phrase: Str {
  not_a_data_shard | "isn't to a data shard"
  sizes_differ     | "has old and new bytes that differ in size"
  negative_offset  | "has a negative offset"
  past_the_end     | "reaches past the end of the parity"
}

Problem is Shown {
  fn text(self) -> Text {
    match self {
      :bad_layout => "a stripe has 1 or more data shards, 0 or more parity, and at most 256 in all"
      :no_such_shard(number) => "there's no shard {number}"
      :not_a_data_shard(number) => "{number} isn't a data shard"
      :wrong_buffer_count(count) => "got {count.given} buffers, and need {count.needed}"
      :wrong_cost_count(count) => "got {count.given} costs, and need {count.needed}"
      :sizes_differ(pair) => "buffers {pair.first} and {pair.second} differ in size"
      :overlap(pair) => "buffers {pair.first} and {pair.second} overlap"
      :too_few_survivors(count) => "too many losses: {count.given} left, and need {count.needed}"
      :no_spare_parity => "there's no spare parity to check against"
      :bad_sector_size(size) => "a sector has 1 or more bytes, and not {size}"
      :bad_run(at) => "unreadable run {at} is empty, or reaches outside the stripe"
      :bad_write(write) => "write {write.at} {write.fault.phrase}"
    }
  }
}

// Describes a problem for a log.
export fn describe(problem: Problem) -> Text { "{problem}" }
