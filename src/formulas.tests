// The expressions of model.tests: how they're drawn, written and worked out. All of it follows
// README.md and NOTES.md, and none of it uses the real parser or machine.
import random

// The cells are a, b, spare, w, log[0], log[1], buffer[0] and buffer[1].
const plain_names: List<Text> = ["a", "b", "spare", "w"]
pub const plain_count = 4
pub const a = 0
pub const b = 1
pub const spare = 2
pub const w = 3
pub const log_start = 4
const buffer_start = 6
pub const working_cells: List<Int> = [w, buffer_start, buffer_start + 1]

pub type Target = plain(cell: Int) | log(index: Formula) | buffer(index: Formula)

pub type Formula =
  | number(Int)
  | truth(Bool)
  | read(Target)
  | negative(Formula)
  | opposite(Formula)
  | binary(left: Formula, symbol: Text, right: Formula)

pub type Trouble =
  | broken_assertion
  | out_of_range
  | division_by_zero
  | overflow
  | does_not_fit
  | out_of_steps

const symbols: List<Text> = ["or", "and", "==", "!=", "<", "<=", ">", ">=", "+", "-", "*", "/", "%"]

pub fn random_target(edit rng: random.Rng, depth: Int) -> Target {
  if rng.below(3) > 0 { return :plain(rng.below(plain_count)) }
  index: Formula = if depth > 0 and rng.below(2) == 0 {
    random_formula(edit rng, depth - 1)
  } else {
    :number(rng.below(2))
  }

  if rng.below(2) == 0 { :log(index) } else { :buffer(index) }
}

pub fn random_formula(edit rng: random.Rng, depth: Int) -> Formula {
  if depth == 0 {
    return match rng.below(40) {
      0 => :number([Int.min_value(), Int.max_value(), -1][rng.below(3)])
      1 | 2 => :truth(rng.below(2) == 0)
      3..=16 => :number(rng.below(3))
      else => :read(random_target(edit rng, 0))
    }
  }

  first = random_formula(edit rng, depth - 1)
  match rng.below(12) {
    0 => :negative(first)
    1 => :opposite(first)
    2 => :read(random_target(edit rng, depth))
    else =>
      :binary(first, symbols[rng.below(symbols.size)], random_formula(edit rng, rng.below(depth)))
  }
}

pub fn Target.source(self) -> Text {
  match self {
    :plain(cell) => plain_names[cell]
    :log(index) => "log[{index.source()}]"
    :buffer(index) => "buffer[{index.source()}]"
  }
}

const comparing = 4

fn Formula.tightness(self) -> Int {
  match self {
    :binary(_, "or", _) => 1
    :binary(_, "and", _) => 2
    :opposite(_) => 3
    :binary(_, "+" | "-", _) => 5
    :binary(_, "*" | "/" | "%", _) => 6
    :binary(_, _, _) => comparing
    :number(_) | :truth(_) | :read(_) | :negative(_) => 7
  }
}

// Brackets are only written where they're needed, so that the parser has to get precedence right.
pub fn Formula.source(self, at_least: Int = 0) -> Text {
  own = @tightness()
  text = match self {
    :number(number) => "{number}"
    :truth(holds) => "{holds}"
    :read(target) => target.source()
    :negative(inner) => "-{inner.source(own)}"
    :opposite(inner) => "not {inner.source(own)}"
    :binary(left, symbol, right) =>
      "{left.source(if own == comparing { own + 1 } else { own })} {symbol} {right.source(own + 1)}"
  }

  if own < at_least { "({text})" } else { text }
}

// Returns the same formula for a script that counts in steps of `unit`.
pub fn Formula.scaled(self, unit: Int) -> Formula {
  match self {
    :number(number) => :number(number * unit)
    :binary(left, symbol, right) => :binary(left.scaled(unit), symbol, right.scaled(unit))
    else => self
  }
}

pub fn Target.scaled(self, unit: Int) -> Target {
  if self is :log(index) { :log(:binary(index, "/", :number(unit))) } else { self }
}

pub fn Target.cell(self, cells: [Int]) -> Int {
  (start, index) = match self {
    :plain(cell) => return cell
    :log(index) => (log_start, index.value(cells))
    :buffer(index) => (buffer_start, index.value(cells))
  }

  if index is not 0 | 1 { fail Trouble.out_of_range }
  start + index
}

pub fn Formula.value(self, cells: [Int]) -> Int {
  match self {
    :number(number) => number
    :truth(holds) => Int(holds)
    :read(target) => cells[target.cell(cells)]
    :negative(inner) => combine(0, "-", inner.value(cells))
    :opposite(inner) => Int(inner.value(cells) == 0)
    :binary(left, "or", right) => Int(left.value(cells) != 0 or right.value(cells) != 0)
    :binary(left, "and", right) => Int(left.value(cells) != 0 and right.value(cells) != 0)
    :binary(left, symbol, right) => combine(left.value(cells), symbol, right.value(cells))
  }
}

// Works with room to spare, and only then sees whether the answer fits.
fn combine(left: i128, symbol: Str, right: i128) -> Int {
  if symbol is "/" | "%" and right == 0 { fail Trouble.division_by_zero }
  exact: i128 = match symbol {
    "==" => Int(left == right)
    "!=" => Int(left != right)
    "<" => Int(left < right)
    "<=" => Int(left <= right)
    ">" => Int(left > right)
    ">=" => Int(left >= right)
    "+" => left + right
    "-" => left - right
    "*" => left * right
    "/" => left / right
    "%" => left - left / right * right
    else => panic("no such operator")
  }

  Int.of(exact) else fail Trouble.overflow
}
