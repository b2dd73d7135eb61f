// Shows a run as text, one step on each line.
import ./memory { Cell, Entry }
import ./runs { Run, Step }
import ./scripts { Script, StatementId }

pub fn cell_text(script: Script, cell: Cell) -> Text {
  variable = script.variables[cell.variable]
  if variable.array_size is none { variable.name } else { "{variable.name}[{cell.index}]" }
}

pub fn entry_text(script: Script, entry: Entry) -> Text {
  "{cell_text(script, entry.cell)} = {entry.value}"
}

pub fn statement_text(script: Script, id: StatementId) -> Text {
  "line {script.statements[id].line}, `{script.statements[id].text}`"
}

const most_listed = 6

// Joins the first few items, and says how many more there are.
pub fn shorten(items: [Text], separator: Str) -> Text {
  listed = items.first_items(most_listed).join(separator)
  if items.size > most_listed {
    "{listed} and {(items.size - most_listed).with_commas()} more"
  } else {
    listed
  }
}

// Says where one of a run's cuts fell, what it erased and where the script goes on.
pub fn cut_text(script: Script, run: Run, index: Int) -> Text {
  cut = run.cuts[index]
  var text = if run.cuts.size == 1 { "power cut" } else { "power cut {index + 1}" }
  text += if run.steps.last_where(step => step.cuts_before == index) is some(last) {
    " after step {last.number} (line {script.statements[last.statement].line})"
  } else {
    " before step 1"
  }

  if not cut.erased.is_empty() {
    text += "; erased {shorten(cut.erased.map(entry => entry_text(script, entry)), ", ")}"
  }

  text += if script.recovery is none { "; " } else { "; recover, then " }
  restart_point = cut.restart_point else return text + "nothing is left to do"
  text + "restart at line {script.statements[restart_point].line}"
}

fn effect_text(script: Script, step: Step) -> Text {
  match step.effect {
    :wrote_lasting(entry)
      if script.variables[entry.cell.variable].format?.number_type.size is some(size)
        and size > 1 => "{entry_text(script, entry)} (lasting, byte {step.byte} of {size})"
    :wrote_lasting(entry) => "{entry_text(script, entry)} (lasting)"
    :wrote_working(entry) => entry_text(script, entry)
    :tested(holds) => "{holds}"
    :held(entry) => "{entry_text(script, entry)} (held until the commit)"
    :began_task => "begun"
    :committed => "committed"
    :checkpointed => "restart point saved"
  }
}

fn row(step: Str, line: Str, statement: Str, effect: Str, width: Int) -> Text {
  "{step.pad_start(4)}  {line.pad_start(4)}  {statement.pad_end(width)}  {effect}\n"
}

// A longer statement sticks out, so that it doesn't widen every row.
const widest_aligned = 40

pub fn trace(script: Script, run: Run) -> Text {
  sizes = script.statements.map(statement => statement.text.size)
  width = sizes.filter(size => size <= widest_aligned).max() else 0
  aligned = max(width, "statement".size)

  var text = row("step", "line", "statement", "effect", aligned)
  var steps = run.steps[..]
  for cuts_before in 0..=run.cuts.size {
    while steps.first() is some(step) and step.cuts_before == cuts_before {
      statement = script.statements[step.statement]
      effect = effect_text(script, step)
      text += row("{step.number}", "{statement.line}", statement.text, effect, aligned)
      steps = steps[1..]
    }

    if cuts_before < run.cuts.size { text += "----  {cut_text(script, run, cuts_before)}\n" }
  }

  if run.stop is some(stop) {
    statement = script.statements[stop.statement]
    text += row("", "{statement.line}", statement.text, "STOPPED", aligned)
  }

  entries = run.machine.lasting.entries().map(entry => entry_text(script, entry))
  text + "\nLasting memory: {if entries.is_empty() { "all 0" } else { entries.join(", ") }}\n"
}
