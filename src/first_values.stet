// Gives lasting cells other first values than a script declares, as `--set` asks.
import ./memory { Cell }
import ./scripts { Script, Variable }
import ./semantics { first_value }

// `NAME=N`, or `NAME[I]=N`.
data Setting { name: Text, index: Int?, value: Int }

pub data BadSetting { text: Text, reason: Text }

type Problem { reason: Text }

// Applies the settings in order, so the last one for a cell wins.
pub fn apply_all(edit script: Script, texts: [Text]) {
  // Only first values change, and with no settings, nothing does.
  claim is_alike_but_for_first_values(script, old script)
  claim if texts.is_empty() { succeeds and identical(script, old script) }

  for text in texts {
    apply(edit script, parse(text)) catch Problem { reason } { fail BadSetting { text, reason } }
  }
}

const wrong_form = "expected NAME=N or NAME[I]=N, with whole decimal numbers and no spaces"

fn parse(text: Str) -> Setting {
  (target, some(number)) = text.cut('=') else fail Problem { reason: wrong_form }
  (name, bracketed) = target.cut('[')
  if name.is_empty() or name.contains(" ") { fail Problem { reason: wrong_form } }

  var index: Int? = none
  if bracketed is some(rest) {
    digits = rest.strip_suffix("]") else fail Problem { reason: wrong_form }
    if digits.starts_with("-") { fail Problem { reason: "an index can't be negative" } }
    index = whole_number(digits)
  }

  Setting { name, index, value: whole_number(number) }
}

fn whole_number(text: Str) -> Int {
  digits = text.trim_prefix("-")
  if digits.is_empty() or not digits.bytes.all(byte => byte.is_digit()) {
    fail Problem { reason: wrong_form }
  }

  text.to_int() else fail Problem { reason: "{text} doesn't fit in 64 bits" }
}

fn apply(edit script: Script, setting: Setting) {
  spec id = (old script).variables.find_where(declared => declared.name == setting.name)

  // It's refused just if it doesn't name one lasting cell, or its value doesn't fit there.
  claim succeeds == (id is some(at) and setting.suits((old script).variables[at]))

  // It changes the first value of its own cell, and nothing else in the script.
  claim is_alike_but_for_first_values(script, old script)
  claim every cell: Cell {
    first_value(script, cell)
      == if succeeds and id == Int(cell.variable) and cell.index == (setting.index else 0) {
        setting.value
      } else {
        first_value(old script, cell)
      }
  }

  Setting { name, index, value } = setting
  edit variable = script.variables.first_where(declared => declared.name == name)
    else fail Problem { reason: "the script doesn't declare `{name}`" }
  if not variable.is_lasting { fail Problem { reason: "`{name}` isn't a lasting variable" } }

  match (variable.array_size, index) {
    (none, some(_)) => fail Problem { reason: "`{name}` isn't an array" }
    (some(_), none) => fail Problem { reason: "`{name}` is an array, so it needs an index" }
    (some(size), some(at)) if not 0 <= at < size => fail Problem {
      reason: "the index is out of range, as `{name}` has {size.with_noun("cell")}",
    }
    else => {}
  }

  variable.set_first_value(index else 0, value) catch misfit {
    fail Problem { reason: misfit.message }
  }
}

spec fn Setting.suits(self, variable: Variable) -> Bool {
  is_one_cell = if variable.array_size is some(size) {
    @index is some(index) and 0 <= index < size
  } else {
    @index is none
  }

  variable.is_lasting and is_one_cell and scripts.fits(variable.format, @value)
}

spec fn is_alike_but_for_first_values(one: Script, other: Script) -> Bool {
  identical(one, Script { ..other, variables: one.variables })
    and one.variables.size == other.variables.size
    and every id, variable in one.variables { variable.is_declared_like(other.variables[id]) }
}
