// The typed cells of model.tests. This follows README.md, and uses nothing of formats.stet.
import random

pub data Layout { size: Int, is_signed: Bool, is_high_first: Bool }

pub fn random_layout(edit rng: random.Rng) -> Layout {
  size = [1, 2, 2, 2, 2, 2, 2, 4, 4, 8][rng.below(10)]
  Layout { size, is_signed: size == 8 or rng.below(2) == 0, is_high_first: rng.below(2) == 0 }
}

pub fn Layout.source(self) -> Text {
  ": {if @is_signed { "i" } else { "u" }}{8 * @size}{if @is_high_first { " high first" } else { "" }}"
}

// Returns a number's bytes in the order that they're written, leaving out any that don't fit.
pub fn Layout.bytes(self, number: Int) -> List<u8> {
  lowest_first = copy u64.wrap(number).le_bytes()[..@size]
  if @is_high_first { lowest_first.reversed() } else { lowest_first }
}

pub fn Layout.number(self, bytes: [u8]) -> Int {
  highest_first = if @is_high_first { copy bytes } else { bytes.reversed() }
  var number = if @is_signed and highest_first[0] >= 128 { -1 } else { 0 }
  for byte in highest_first { number = number * 256 + Int(byte) }
  number
}

pub fn Layout.holds(self, number: Int) -> Bool { @number(@bytes(number)) == number }
