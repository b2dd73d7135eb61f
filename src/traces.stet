// Shows a run as text, one step on each line.
import ./machines { Effect }
import ./memory { Cell, Entry }
import ./runs { Run }
import ./scripts { Script }

pub fn cell_text(script: Script, cell: Cell) -> Text {
  variable = script.variables[cell.variable]
  if variable.array_size is none { variable.name } else { "{variable.name}[{cell.index}]" }
}

pub fn entry_text(script: Script, entry: Entry) -> Text {
  "{cell_text(script, entry.cell)} = {entry.value}"
}

fn effect_text(script: Script, effect: Effect) -> Text {
  match effect {
    :wrote_lasting(entry) => "{entry_text(script, entry)} (lasting)"
    :wrote_working(entry) => entry_text(script, entry)
    :tested(holds) => "{holds}"
    :held(entry) => "{entry_text(script, entry)} (held until the commit)"
    :began_task => "begun"
    :committed => "committed"
    :checkpointed => "restart point saved"
  }
}

fn row(step: Str, line: Str, statement: Str, effect: Str, width: Int) -> Text {
  "{step.pad_start(4)}  {line.pad_start(4)}  {statement.pad_end(width)}  {effect}\n"
}

// A longer statement sticks out, so that it doesn't widen every row.
const widest_aligned = 40

pub fn trace(script: Script, run: Run) -> Text {
  sizes = script.statements.map(statement => statement.text.size)
  width = sizes.filter(size => size <= widest_aligned).max() else 0
  aligned = max(width, "statement".size)

  var text = row("step", "line", "statement", "effect", aligned)
  for at, step in run.steps {
    statement = script.statements[step.statement]
    effect = effect_text(script, step.effect)
    text += row("{at + 1}", "{statement.line}", statement.text, effect, aligned)
  }

  if run.stop is some(stop) {
    statement = script.statements[stop.statement]
    text += row("", "{statement.line}", statement.text, "STOPPED", aligned)
  }

  entries = run.machine.lasting.entries().map(entry => entry_text(script, entry))
  text + "\nLasting memory: {if entries.is_empty() { "all 0" } else { entries.join(", ") }}\n"
}
