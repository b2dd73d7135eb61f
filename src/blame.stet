// Finds the lasting writes that explain a failure, by comparing the run with one that passes.
//
// Two runs can't be compared step by step, since a restart does some steps again. But a restart
// never goes back past a restart point, so they're compared a section at a time, and the blame
// falls in the first section where they disagree. A write that's made again with the same cell and
// value is harmless, unless it undoes a later one.
import ./memory { Cell, Entry }
import ./runs { Run, Step }
import ./scripts { StatementId, VariableId }
import ./suspects { suspects }
import ./verdicts { Baseline, Symptom }

// `position` is the step's index in its run.
pub data Write { position: Int, step: Step, entry: Entry }

// Each `expected` is a write of the passing run, and the others are the failing run's.
pub type Blame =
  | repeated(first: Write, again: Write)
  | missed(expected: Write)
  | changed(expected: Write, actual: Write)
  | extra(actual: Write)

// `reference_cuts` is how many of the run's cuts the passing run shares with it. There are no
// blames if lasting memory had no part in the failure.
pub data Diagnosis { reference_cuts: Int, blames: List<Blame> }

pub fn Blame.statement(self) -> StatementId {
  match self {
    :repeated(write, _) | :missed(write) | :changed(_, write) | :extra(write) =>
      write.step.statement
  }
}

pub fn diagnose(baseline: Baseline, run: Run, symptom: Symptom) -> Diagnosis {
  reference = closest_passing_run(baseline, run)
  variables = suspects(baseline.script, run, symptom)
  expected = writes_by_section(reference, variables)
  actual = writes_by_section(run, variables)
  reference_cuts = reference.cuts.size
  for section in run.cuts[reference_cuts].section..max(expected.size, actual.size) {
    blames = compare(expected.get(section) else [], actual.get(section) else [], reference_cuts)
    if not blames.is_empty() { return Diagnosis { reference_cuts, blames } }
  }

  Diagnosis { reference_cuts, blames: [] }
}

// Leaves off a run's last cuts until it passes. What recovery did right after the earlier cuts is
// then in both runs, and isn't blamed.
fn closest_passing_run(baseline: Baseline, run: Run) -> Run {
  cuts = run.cut_positions()
  for count in reverse 1..cuts.size {
    shorter = baseline.run(cuts[..count])
    if baseline.symptom(shorter) is none { return shorter }
  }

  baseline.normal
}

// Returns the lasting writes to these variables, apart from those of tasks that a cut abandoned.
fn writes_by_section(run: Run, variables: Set<VariableId>) -> List<List<Write>> {
  var sections = List.filled(run.section + 1, List<Write>()), held = List<Write>()
  for position, step in run.steps {
    match step.effect {
      :wrote_lasting(entry) if variables.has(entry.cell.variable) =>
        sections[step.section].push(Write { position, step, entry })
      :held(entry) if variables.has(entry.cell.variable) =>
        held.push(Write { position, step, entry })
      :began_task => held.clear()
      :committed => sections[step.section].append(replace(edit held, []))
      else => {}
    }
  }

  sections
}

// Compares one section's writes. There's at most one blame for each statement, in the script's
// order.
fn compare(expected: [Write], actual: [Write], reference_cuts: Int) -> List<Blame> {
  expected_by_statement = expected.group_by(write => write.step.statement)
  actual_by_statement = actual.group_by(write => write.step.statement)
  statements = Set.of(expected_by_statement.keys() + actual_by_statement.keys())
    .keys()
    .sorted_by(id => Int(id))
  blames = statements.filter_map(statement => {
    compare_statement(
      expected_by_statement.get(statement) else [],
      actual_by_statement.get(statement) else [],
      reference_cuts,
    )
  })

  if blames.is_empty() and overwritten(expected, actual) is some(blame) { return [blame] }

  // A value that changes after a write too many is likely to be that write's doing.
  blames.filter(blame => {
    :changed(_, effect) = blame else return true
    not blames.any(other => {
      other is :repeated(_, cause) | :extra(cause) and cause.position < effect.position
    })
  })
}

// Returns the writes whose cell and value aren't those of any of the others.
fn unmatched(writes: [Write], others: [Write]) -> List<Write> {
  entries = Set.of(others.map(write => write.entry))
  writes.filter(write => not entries.has(write.entry))
}

fn compare_statement(expected: [Write], actual: [Write], reference_cuts: Int) -> Blame? {
  surplus = unmatched(actual, expected)
  lacking = unmatched(expected, actual)
  if surplus.size < lacking.size { return :missed(lacking[0]) }

  wrong = try surplus.first()
  if surplus.size == lacking.size { return :changed(lacking[0], wrong) }

  before_cut = actual.filter(write => write.step.cuts_before <= reference_cuts)
  first = before_cut.last() else return :extra(wrong)

  // A counter that's doubled early in a loop has no surplus value until the loop's end, but the
  // repeat is the write that follows the cut.
  next = actual[before_cut.size]
  :repeated(first, if before_cut.any(write => write.entry == next.entry) { wrong } else { next })
}

// Finds a cell that two runs leave different, though they made the same writes.
fn overwritten(expected: [Write], actual: [Write]) -> Blame? {
  last_expected = Map.of(expected, write => (write.entry.cell, write))
  for cell, last in Map.of(actual, write => (write.entry.cell, write)) {
    wanted = last_expected[cell]
    if wanted.entry == last.entry { continue }

    first = actual.first_where(write => {
      write.step.statement == last.step.statement
        and write.entry == last.entry
        and write.step.cuts_before < last.step.cuts_before
    })

    return if first is some(earlier) { :repeated(earlier, last) } else { :changed(wanted, last) }
  }

  none
}
