// Why a call is refused. Buffers are numbered by their position in the call.
pub type Problem = bad_layout | wrong_buffer_count(Count) | sizes_differ(Pair) | overlap(Pair)

pub data Count { given: Int, needed: Int }
pub data Pair { first: Int, second: Int }

Problem is Shown {
  fn text(self) -> Text {
    match self {
      :bad_layout => "a stripe has 1 or more data shards, 0 or more parity, and at most 256 in all"
      :wrong_buffer_count(count) => "got {count.given} buffers, and need {count.needed}"
      :sizes_differ(pair) => "buffers {pair.first} and {pair.second} differ in size"
      :overlap(pair) => "buffers {pair.first} and {pair.second} overlap"
    }
  }
}

// Describes a problem for a log.
export fn describe(problem: Problem) -> Text { "{problem}" }
