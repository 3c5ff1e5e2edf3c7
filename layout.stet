import ./problem { Problem }

// Each shard needs a byte of its own as its point in the field.
pub const max_shards = 256

// How many shards of each kind a stripe has. They're numbered from 0, with the data shards first.
pub data Layout { data_shards: Size, parity_shards: Size }
  where data_shards >= 1, data_shards + parity_shards <= max_shards

export fn Layout.new(data_shards: Int, parity_shards: Int) -> Layout fails Problem {
  claim succeeds == (data_shards >= 1 and parity_shards >= 0 and data_shards + parity_shards <= 256)
  claim if fails { fails :bad_layout }
  claim if succeeds {
    result.data_shards == data_shards and result.parity_shards == parity_shards
  }

  if data_shards < 1 or parity_shards < 0 or parity_shards > max_shards - data_shards {
    fail :bad_layout
  }

  Layout { data_shards, parity_shards }
}

pub fn Layout.total(self) -> Size {
  claim result == @data_shards + @parity_shards

  @data_shards + @parity_shards
}

pub fn Layout.numbers(self) -> List<u8> {
  claim result.size == @data_shards + @parity_shards
  claim every i, number in result { number == i }
  claim every number: u8 { result.has(number) == (number < @total()) }

  List.filled_by(@total(), i => u8(i))
}

pub fn Layout.data_numbers(self) -> List<u8> { List.filled_by(@data_shards, i => u8(i)) }

pub fn Layout.parity_numbers(self) -> List<u8> {
  List.filled_by(@parity_shards, i => u8(@data_shards + i))
}

// Shard numbers, as positions in a list of buffers.
pub fn positions(numbers: [u8]) -> List<Size> {
  claim result.size == numbers.size and every i, number in numbers { result[i] == number }

  numbers.map(number => Size(number))
}
