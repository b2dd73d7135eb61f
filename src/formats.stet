// How a typed cell stores its number as bytes.

// The signed types are in two's complement.
pub table NumberType | size: Int | lowest: Int                | highest: Int {
  u8                 | 1         | 0                          | 255
  u16                | 2         | 0                          | 65_535
  u32                | 4         | 0                          | 4_294_967_295
  i8                 | 1         | -128                       | 127
  i16                | 2         | -32_768                    | 32_767
  i32                | 4         | -2_147_483_648             | 2_147_483_647
  i64                | 8         | -9_223_372_036_854_775_808 | 9_223_372_036_854_775_807
}

pub data Format { number_type: NumberType, is_high_first: Bool = false }

pub fn Format.can_hold(self, number: Int) -> Bool {
  @number_type.lowest <= number <= @number_type.highest
}

// Returns what a cell holds when so many bytes of the number `after` have been written over
// `before`.
pub fn Format.partly_written(self, before: Int, after: Int, count: Int) -> Int {
  if count <= 0 { return before }
  if count >= @number_type.size { return after }

  // The sign is in the highest byte, so it comes with the high part.
  (low, high, low_bytes) = if @is_high_first {
    (before, after, @number_type.size - count)
  } else {
    (after, before, count)
  }

  unit = 1 << (8 * low_bytes)
  high - high.floor_mod(unit) + low.floor_mod(unit)
}
