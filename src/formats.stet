// How a typed cell stores its number as bytes.

// The signed types are in two's complement.
pub table NumberType | size: Int | lowest: Int                | highest: Int {
  u8                 | 1         | 0                          | 255
  u16                | 2         | 0                          | 65_535
  u32                | 4         | 0                          | 4_294_967_295
  i8                 | 1         | -128                       | 127
  i16                | 2         | -32_768                    | 32_767
  i32                | 4         | -2_147_483_648             | 2_147_483_647
  i64                | 8         | -9_223_372_036_854_775_808 | 9_223_372_036_854_775_807
}

pub data Format { number_type: NumberType, is_high_first: Bool = false }

pub fn Format.can_hold(self, number: Int) -> Bool {
  // It holds just the numbers that its bytes can make.
  claim result
    == if @number_type is :u8 | :u16 | :u32 {
      0 <= number < place_value(@number_type.size)
    } else {
      -place_value(@number_type.size) <= 2 * number < place_value(@number_type.size)
    }

  @number_type.lowest <= number <= @number_type.highest
}

// Returns what a cell holds when so many bytes of the number `after` have been written over
// `before`.
pub fn Format.partly_written(self, before: Int, after: Int, count: Int) -> Int {
  claim if @can_hold(before) and @can_hold(after) { @can_hold(result) }
  claim @has_bytes_of(result, before, after, count)

  if count <= 0 { return before }
  if count >= @number_type.size { return after }

  // The sign is in the highest byte, so it comes with the high part.
  (low, high, low_bytes) = if @is_high_first {
    (before, after, @number_type.size - count)
  } else {
    (after, before, count)
  }

  unit = 1 << (8 * low_bytes)
  prove unit == place_value(low_bytes)
  proof joins_by_remainders(low, high, low_bytes)
  high - high.floor_mod(unit) + low.floor_mod(unit)
}

// Whether the first `count` of a number's bytes, in the order that they're written, are those of
// `after`, and the rest are those of `before`.
pub spec fn Format.has_bytes_of(self, number: Int, before: Int, after: Int, count: Int) -> Bool {
  size = @number_type.size
  every place in 0..size {
    turn = if @is_high_first { size - 1 - place } else { place }
    byte_of(number, place) == byte_of(if turn < count { after } else { before }, place)
  }
}

// Place 0 is the lowest. Rounding down gives a negative number its two's complement.
spec fn byte_of(number: Int, place: Int) -> Int {
  if place <= 0 { number.floor_mod(256) } else { byte_of(number.floor_div(256), place - 1) }
}

spec fn place_value(place: Int) -> Int {
  claim result >= 1

  if place <= 0 { 1 } else { 256 * place_value(place - 1) }
}

// The number that has so many low bytes of `low`, and the other bytes of `high`.
spec fn joined(low: Int, high: Int, low_bytes: Int) -> Int {
  claim every place in 0..8 {
    byte_of(result, place) == byte_of(if place < low_bytes { low } else { high }, place)
  }

  if low_bytes <= 0 { return high }
  256 * joined(low.floor_div(256), high.floor_div(256), low_bytes - 1) + low.floor_mod(256)
}

proof fn joins_by_remainders(low: Int, high: Int, low_bytes: Int) {
  require 0 <= low_bytes <= 7

  spec unit = place_value(low_bytes)
  claim joined(low, high, low_bytes) == high - high.floor_mod(unit) + low.floor_mod(unit)

  if low_bytes > 0 {
    joins_by_remainders(low.floor_div(256), high.floor_div(256), low_bytes - 1)
  }
}
