// Tries out whether some variables have a bearing on a failure. A run is made again, but whenever
// it reads one of them, it gets the value that the other run had at the same place.
import ./machines { Machine }
import ./memory { Cell, Memory }
import ./runs { Run, StepLimit }
import ./scripts { Action, Expression, Operation, Place, Script, StatementId, VariableId }
import ./verdicts { Baseline, Symptom }
import ./writes { Write, writes_by_section }

// Returns whether the failing run ends otherwise with the passing run's values of `variables`, or
// the passing run with the failing one's. It takes both, since a failure may have two causes that
// are each enough, or two that only work together.
pub fn have_bearing(
  baseline: Baseline,
  passing: Run,
  failing: Run,
  symptom: Symptom,
  variables: Set<VariableId>,
  suspects: Set<VariableId>,
) -> Bool {
  // Mixed values may well break other assertions, which says nothing about this failure.
  script = baseline.script.without_assertions(except: failing.stop?.statement)
  trial = Trial { script, max_steps: baseline.max_steps, symptom, shared_cuts: passing.cuts.size }
  mend = Loan(script, passing, variables)
  if not trial.end_alike(failing, trial.mix(failing, mend, :matched)) { return true }
  harm = Loan(script, failing, variables)
  if not trial.end_alike(passing, trial.mix(passing, harm, :matched)) { return true }

  // Perhaps it's enough to take back the section's writes before the cut, or just the last.
  section = failing.cuts[passing.cuts.size].section
  cut = failing.steps.partition_point(step => step.cuts_before <= passing.cuts.size)
  positions = writes_by_section(passing, variables)[section].map(write => write.position)
  made = positions.filter(position => position < cut)
  for position in Set.of(made.first_items(1) + made.last_items(1)) {
    if not trial.end_alike(failing, trial.mix(failing, mend, :back(position))) { return true }
  }

  if mend.matches_every_read(failing, passing.cuts.size) { return false }

  // The passing run doesn't recover from this cut, so it's open which of its later values recovery
  // should see. And one field of a torn record may only matter once the others are mended.
  var later = Set.of([end_of(passing, section), passing.steps.size])
  if positions.get(made.size) is some(next) { later.add(next + 1) }
  lasting = suspects.filter(variable => script.variables[variable].is_lasting)
  mend_all = Loan(script, passing, lasting)
  mend_others = Loan(script, passing, lasting.difference(variables))
  later.any(position => {
    timing = Timing.ahead(position)
    not trial.end_alike(failing, trial.mix(failing, mend, timing))
      or not trial.end_alike(
        trial.mix(failing, mend_all, timing),
        trial.mix(failing, mend_others, timing),
      )
  })
}

// Which of the lender's values a statement reads.
type Timing =
  | matched     // Those at the same statement.
  | back(Int)   // Those at this position, until they're written again.
  | ahead(Int)  // The same, but only for a statement that the lender never ran.

fn end_of(run: Run, section: Int) -> Int {
  run.steps.partition_point(step => step.section <= section)
}

type Trial { script: read Script, max_steps: StepLimit, symptom: read Symptom, shared_cuts: Int }

// Returns whether two runs agree on whatever the symptom is about.
fn Trial.end_alike(self, one: Run, other: Run) -> Bool {
  match @symptom {
    :stopped(stop) if stop.fault == :out_of_steps =>
      (one.stop?.fault == :out_of_steps) == (other.stop?.fault == :out_of_steps)
    :stopped(stop) =>
      (one.stop?.statement == stop.statement) == (other.stop?.statement == stop.statement)
    :differs(differences) => differences.all(difference => {
      one.machine.lasting.get(difference.cell) == other.machine.lasting.get(difference.cell)
    })
  }
}

// Makes a run again with borrowed values.
fn Trial.mix(self, borrower: Run, loan: Loan, timing: Timing) -> Run {
  // The runs are alike until the first cut that they don't share.
  alike = min(@shared_cuts + 1, borrower.cuts.size)
  var cuts = copy borrower.cut_positions()[..alike], mixed = @run(cuts, alike, loan, timing)
  for index in alike..borrower.cuts.size {
    cuts.push(same_place(borrower, mixed, index))
    mixed = @run(cuts, alike, loan, timing)
  }

  mixed
}

// Runs the script, with borrowed values once `alike` of the cuts have been made.
fn Trial.run(self, cuts: [Int], alike: Int, loan: Loan, timing: Timing) -> Run {
  var script = copy @script, run = Run { machine: Machine(@script) }
  var turns = Turns(), rewritten = Set<Cell>()
  loop {
    if run.steps_since_cut == 0 { turns.clear() }
    if run.cuts.size >= alike and run.machine.next is some(id) and loan.is_read_by[Int(id)] {
      action = @script.statements[id].action
      reader = Reader { script: @script, machine: run.machine, variables: loan.variables }
      fixed: Int? = match timing {
        :back(position) => position
        :ahead(position) if not loan.matches(id) => position
        else => none
      }

      script.statements[id].action = if fixed is some(position) {
        reader.fill_action(action, cell => {
          if rewritten.has(cell) {
            run.machine.load(@script, cell)
          } else {
            loan.value(cell, position)
          }
        })
      } else if loan.position(run, id, edit turns) is some(position) {
        reader.fill_action(action, cell => loan.value(cell, position))
      } else {
        action
      }
    }

    if not run.advance(script, cuts, @max_steps) { return run }
    if timing is not :matched
        and run.steps.last() is some(step)
        and step.cuts_before >= alike
        and step.effect is :wrote_lasting(entry) | :held(entry) {
      rewritten.add(entry.cell)
    }
  }
}

// Other values may take more steps or fewer. So this finds the last step before one of `original`'s
// cuts that `mixed` takes too, and returns its number there.
fn same_place(original: Run, mixed: Run, cut: Int) -> Int {
  numbers = step_numbers(mixed, cut)
  shared = step_numbers(original, cut).keys().last_where(place => numbers.has(place)) else return 0
  numbers[shared]
}

// Returns the number of each step after so many cuts, by its statement and how often that has run.
fn step_numbers(run: Run, cuts_before: Int) -> Map<(StatementId, Int), Int> {
  var numbers = Map<(StatementId, Int), Int>(), counts = Map<StatementId, Int>()
  for step in run.steps {
    if step.cuts_before != cuts_before { continue }
    counts.increment(step.statement)
    numbers[(step.statement, counts[step.statement])] = step.number
  }

  numbers
}

// What some variables held at each point of a run. A position is the index of the step that's next.
type Loan {
  lender: read Run,
  variables: read Set<VariableId>,
  initial: Memory,
  writes: Map<Cell, List<Write>>,
  is_read_by: List<Bool>,
  // When each statement outside `recover` ran, apart from the times that a restart went back on.
  visits: Map<StatementId, List<Visit>>,
}

type Visit { position: Int, section: Int, cuts_before: Int }

fn Loan.new(script: Script, lender: Run, variables: Set<VariableId>) -> Loan {
  is_read_by = script.statements.map(statement => statement.action.loaded().has_any(variables))
  var visits = Map<StatementId, List<Visit>>()
  for position, step in lender.steps {
    if is_read_by[Int(step.statement)] and not step.is_recovering {
      visit = Visit { position, section: step.section, cuts_before: step.cuts_before }
      add_visit(edit visits.get_or_insert(step.statement, []), visit)
    }
  }

  if lender.stop is some(stop) and not lender.machine.is_recovering {
    visit = Visit {
      position: lender.steps.size,
      section: lender.section,
      cuts_before: lender.cuts.size,
    }

    add_visit(edit visits.get_or_insert(stop.statement, []), visit)
  }

  writes = writes_by_section(lender, variables).join([]).group_by(write => write.entry.cell)
  initial = Machine(script).lasting
  Loan { lender, variables, initial, writes, is_read_by, visits }
}

fn add_visit(edit visits: List<Visit>, visit: Visit) {
  while visits.last() is some(last)
      and last.section == visit.section
      and last.cuts_before < visit.cuts_before {
    _ = visits.pop()
  }

  visits.push(visit)
}

// Returns whether the lender, too, runs each statement that reads the variables after so many cuts.
fn Loan.matches_every_read(self, borrower: Run, cuts: Int) -> Bool {
  if borrower.stop is some(stop) and not @matches(stop.statement) { return false }
  borrower.steps.all(step => step.cuts_before <= cuts or @matches(step.statement))
}

fn Loan.matches(self, statement: StatementId) -> Bool {
  not @is_read_by[Int(statement)] or @visits.has(statement)
}

// The index of the visit that each statement last borrowed from, and the section that it was in.
type Turns = Map<StatementId, (Int, Int)>

// Returns the position that matches the borrower's next step, or none if the lender stopped first.
// For a statement that the lender never ran, it's the end of the section.
fn Loan.position(self, borrower: Run, statement: StatementId, edit turns: Turns) -> Int? {
  section = borrower.section
  has_stopped = @lender.stop is not none and @lender.section <= section
  visits = @visits.get(statement) else {
    if has_stopped and not borrower.machine.is_recovering { return none }
    return end_of(@lender, section)
  }

  // A loop's turns are matched in order. If the section has too few, the nearest one will do.
  first = visits.partition_point(visit => visit.section < section)
  last = max(visits.partition_point(visit => visit.section <= section) - 1, first)
  previous = turns.get(statement)
  next = if previous is some((turn, within)) and within == section { turn + 1 } else { first }
  index = min(min(next, last), visits.size - 1)
  if has_stopped and previous?.0 == index { return none }
  turns[statement] = (index, section)
  visits[index].position
}

fn Loan.value(self, cell: Cell, position: Int) -> Int {
  writes = @writes.get(cell) else return @initial.get(cell)
  made = writes.partition_point(write => write.position < position)
  if made == 0 { @initial.get(cell) } else { writes[made - 1].entry.value }
}

// Puts values into a statement, in place of its reads of some variables.
type Reader { script: read Script, machine: read Machine, variables: read Set<VariableId> }

fn Reader.fill_action(self, action: Action, value_of: fn(Cell) -> Int) -> Action {
  match action {
    :assign(place, value) => :assign(@fill_place(place, value_of), @fill(value, value_of))
    :assert(condition) => :assert(@fill(condition, value_of))
    :branch(condition) => :branch(@fill(condition, value_of))
    :checkpoint | :begin_task | :commit_task => action
  }
}

fn Reader.fill_place(self, place: Place, value_of: fn(Cell) -> Int) -> Place {
  Place { variable: place.variable, index: @fill(place.index, value_of) }
}

fn Reader.fill(self, expression: Expression, value_of: fn(Cell) -> Int) -> Expression {
  match expression {
    :number(_) => expression
    :load(unfilled) => {
      place = @fill_place(unfilled, value_of)
      if not @variables.has(place.variable) { return :load(place) }

      // A read that's at fault is left for the machine, which may never get to it.
      cell = @machine.locate(@script, place) catch _ { return :load(place) }
      :number(value_of(cell))
    }
    :chain(first, rest) => {
      operations = rest.map(operation => Operation {
        ..operation,
        operand: @fill(operation.operand, value_of),
      })

      :chain(@fill(first, value_of), operations)
    }
  }
}
