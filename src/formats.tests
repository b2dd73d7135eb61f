import ./layouts { Layout }

// Returns what a cell holds before the first byte of a write, and after each.
fn stages(
  number_type: NumberType,
  before: Int,
  after: Int,
  is_high_first: Bool = false,
) -> List<Int> {
  format = Format { number_type, is_high_first }
  List.filled_by(number_type.size + 1, count => format.partly_written(before, after, count))
}

test "bytes are written lowest first, or highest first" {
  expect stages(:u16, 255, 256) == [255, 0, 256]
  expect stages(:u16, 255, 256, is_high_first: true) == [255, 511, 256]
  expect stages(:u32, 0x11223344, 0xaabbccdd)
    == [0x11223344, 0x112233dd, 0x1122ccdd, 0x11bbccdd, 0xaabbccdd]
}

test "the sign changes with the highest byte" {
  expect stages(:i16, 1, -2) == [1, 254, -2]
  expect stages(:i16, 1, -2, is_high_first: true) == [1, -255, -2]
  expect stages(:i64, Int.max_value(), Int.min_value())[7] == 0x7f00_0000_0000_0000
  expect stages(:i64, Int.max_value(), Int.min_value(), is_high_first: true)[1]
    == -0x7f00_0000_0000_0001
}

test "a partly written number has the new bytes so far, and the old ones after them" (
  format: Format,
  one: u64,
  other: u64,
) {
  size = format.number_type.size
  layout = Layout {
    size,
    is_signed: format.number_type.name.starts_with("i"),
    is_high_first: format.is_high_first,
  }

  (before, after) = (one.le_bytes()[..size], other.le_bytes()[..size])
  for count in 0..=size {
    expect format.partly_written(layout.number(before), layout.number(after), count)
      == layout.number(after[..count] + before[count..])
  }
}
