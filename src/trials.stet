// Tries out whether some variables have a bearing on a failure. A run is made again, but whenever
// it reads one of them, it gets the value that the other run had at the same place.
import ./loans { Loan, Turns }
import ./machines { Machine }
import ./memory { Cell }
import ./runs { Cut, Run, StepLimit }
import ./scripts { Action, Expression, Operation, Place, Script, StatementId, VariableId }
import ./verdicts { Baseline, Symptom }
import ./writes { Progress, Tear, progress_at, progress_of, writes_by_section }

pub type Trials {
  script: Script,
  max_steps: StepLimit,
  passing: read Run,
  failing: read Run,
  symptom: read Symptom,
  lasting_suspects: Set<VariableId>,
  // The first cut that the runs don't share: its section, and its position in both of them. A cut
  // inside a task leaves none of its writes, so it counts as coming before the task. One
  // inside a write that's already made counts as coming after the write.
  section: Int,
  cut: Int,
}

// Returns the limit for a run that's only made to explain a failure. Such a run may take one run's
// long way at one test and the other's at the next, so it has room for the steps of both. But if
// the failure is that the steps ran out, the limit is what's being tried.
pub fn step_limit(baseline: Baseline, symptom: Symptom) -> StepLimit {
  if symptom is :stopped(stop) and stop.fault == :out_of_steps { return baseline.max_steps }
  baseline.max_steps.saturating_mul(2)
}

// Mixed values may well break other assertions, which says nothing about this failure.
fn trial_script(baseline: Baseline, failing: Run) -> Script {
  baseline.script.without_assertions(except: failing.stop?.statement)
}

pub fn Trials.new(
  baseline: Baseline,
  passing: Run,
  failing: Run,
  symptom: Symptom,
  suspects: Set<VariableId>,
) -> Trials {
  Trials {
    script: trial_script(baseline, failing),
    max_steps: step_limit(baseline, symptom),
    passing,
    failing,
    symptom,
    lasting_suspects: suspects.filter(variable => baseline.script.variables[variable].is_lasting),
    section: failing.cuts[passing.cuts.size].section,
    cut: kept_steps(failing, passing.cuts.size) + idle_bytes(failing.cuts[passing.cuts.size]),
  }
}

// Returns how many of a run's steps come before a cut, apart from those of a task that it abandons.
fn kept_steps(run: Run, cut: Int) -> Int {
  var kept = 0, is_in_task = false
  for position, step in run.steps {
    if step.cuts_before > cut { break }
    if step.number == 1 or step.effect is :committed { is_in_task = false }
    if step.effect is :began_task { is_in_task = true }
    if not is_in_task { kept = position + 1 }
  }

  kept
}

// Returns how many bytes a write still had to go at a cut, if none of them would change its cell.
fn idle_bytes(cut: Cut) -> Int {
  if cut.interrupted is some(write) and progress_of(write) == :made {
    write.bytes_left()
  } else {
    0
  }
}

// Returns whether the failing run ends otherwise with the passing run's values of these variables,
// or the passing run with the failing one's. It takes both, since a failure may have two causes
// that are each enough, or two that only work together.
pub fn Trials.have_bearing(self, variables: Set<VariableId>) -> Bool {
  mend = Loan(@script, @passing, variables)
  @changes(@failing, mend, :matched)
    or @changes(@passing, Loan(@script, @failing, variables), :matched)
    or @changes_if_taken_back(mend)
}

// Returns whether the failing run ends otherwise without the writes to these variables that the cut
// left. This only uses the steps that both runs share, so the other run needn't pass.
pub fn Trials.were_left_too_soon(self, variables: Set<VariableId>) -> Bool {
  @changes_if_taken_back(Loan(@script, @passing, variables))
}

// Takes back the section's writes before the cut, and then just the last of them.
fn Trials.changes_if_taken_back(self, mend: Loan) -> Bool {
  made = @write_positions(mend.variables).filter(position => position < @cut)
  Set.of(made.first_items(1) + made.last_items(1))
    .any(position => @changes(@failing, mend, :at(position)))
}

// Returns whether the failing run ends otherwise if writes to these variables that were still to
// come at the cut have been made.
pub fn Trials.are_awaited(self, variables: Set<VariableId>) -> Bool {
  mend = Loan(@script, @passing, variables)
  mend_all = Loan(@script, @passing, @lasting_suspects)
  mend_others = Loan(@script, @passing, @lasting_suspects.difference(variables))

  // A statement that the passing run gets past can only be waiting for them if it sees others.
  is_torn = @changes(@failing, mend_all, :at(@passing.section_end(@section - 1)))

  var later = Set.of([@passing.section_end(@section), @passing.steps.size])
  if @write_positions(variables).first_where(position => position >= @cut) is some(next) {
    later.add(next + 1)
  }

  // One field of a torn record may only make a difference once the others are mended.
  later.any(position => {
    timing: Timing = if is_torn { :at(position) } else { :unmatched_at(position) }
    @changes(@failing, mend, timing)
      or not end_alike(
        @symptom,
        @mix(@failing, mend_all, timing),
        @mix(@failing, mend_others, timing),
      )
  })
}

// Returns whether a tear at the cut makes a difference once the section's writes to other variables
// are taken back, as it does in the middle of a record. `untorn` is the failing run without it.
pub fn Trials.is_enough(self, tear: Tear, untorn: Run) -> Bool {
  others = @lasting_suspects.difference(Set.of([tear.write.entry.cell.variable]))
  if others.is_empty() { return false }

  mend = Loan(@script, @passing, others)
  timing = Timing.at(@passing.section_end(@section - 1))
  not end_alike(@symptom, @mix(@failing, mend, timing), @mix(untorn, mend, timing))
}

// Returns where the passing run writes these variables in the cut's section.
fn Trials.write_positions(self, variables: Set<VariableId>) -> List<Int> {
  writes_by_section(@passing, variables)[@section].map(write => write.position)
}

fn Trials.changes(self, borrower: Run, loan: Loan, timing: Timing) -> Bool {
  not end_alike(@symptom, borrower, @mix(borrower, loan, timing))
}

// Which of the lender's values a statement reads.
type Timing =
  | matched            // Those at the same statement.
  | at(Int)            // Those at this position, until they're written again.
  | unmatched_at(Int)  // The same, but only for a statement that the lender never ran.

// Returns whether two runs agree on whatever the symptom is about.
pub fn end_alike(symptom: Symptom, one: Run, other: Run) -> Bool {
  match symptom {
    :stopped(stop) if stop.fault == :out_of_steps =>
      (one.stop?.fault == :out_of_steps) == (other.stop?.fault == :out_of_steps)
    :stopped(stop) =>
      (one.stop?.statement == stop.statement) == (other.stop?.statement == stop.statement)
    :differs(differences) => differences.all(difference => {
      one.machine.lasting.get(difference.cell) == other.machine.lasting.get(difference.cell)
    })
  }
}

// Makes a run again with borrowed values.
fn Trials.mix(self, borrower: Run, loan: Loan, timing: Timing) -> Run {
  // The runs are alike until the first cut that they don't share.
  alike = min(@passing.cuts.size + 1, borrower.cuts.size)
  var cuts = copy borrower.cut_positions()[..alike], mixed = @run(cuts, alike, loan, timing)
  for index in alike..borrower.cuts.size {
    cuts.push(same_place(@script, borrower, mixed, index))
    mixed = @run(cuts, alike, loan, timing)
  }

  mixed
}

// Runs the script, with borrowed values once `alike` of the cuts have been made.
fn Trials.run(self, cuts: [Int], alike: Int, loan: Loan, timing: Timing) -> Run {
  var script = copy @script, run = Run { machine: Machine(@script) }
  var turns = Turns(), rewritten = Set<Cell>()
  loop {
    if run.steps_since_cut == 0 { turns.clear() }
    if run.cuts.size >= alike
        and run.machine.next is some(id)
        and loan.is_read_by[Int(id)]
        and run.machine.writing is none {
      action = @script.statements[id].action
      reader = Reader { script: @script, machine: run.machine, variables: loan.variables }
      fixed: Int? = match timing {
        :at(position) => position
        :unmatched_at(position) if not loan.matches(id) => position
        else => none
      }

      script.statements[id].action = if fixed is some(position) {
        reader.fill_action(action, cell => {
          if rewritten.has(cell) {
            run.machine.load(@script, cell)
          } else {
            loan.value(cell, position)
          }
        })
      } else if loan.position(run, id, edit turns) is some(position) {
        reader.fill_action(action, cell => loan.value(cell, position))
      } else {
        action
      }
    }

    if not run.advance(script, cuts, @max_steps) { return run }
    if timing is not :matched
        and run.steps.last() is some(step)
        and step.cuts_before >= alike
        and step.effect is :wrote_lasting(entry) | :held(entry) {
      rewritten.add(entry.cell)
    }
  }
}

// Makes a failing run again, with these tears' cuts moved so that their writes get this far.
pub fn without_tears(
  baseline: Baseline,
  failing: Run,
  symptom: Symptom,
  tears: [Tear],
  progress: Progress,
) -> Run {
  script = trial_script(baseline, failing)
  max_steps = step_limit(baseline, symptom)
  var cuts = copy failing.cut_positions()[..tears[0].cut], run = runs.run(script, cuts, max_steps)
  for index in tears[0].cut..failing.cuts.size {
    is_moved = tears.any(tear => tear.cut == index)
    cuts.push(same_place(script, failing, run, index, if is_moved { progress } else { :torn }))
    run = runs.run(script, cuts, max_steps)
  }

  run
}

// Other values may take more steps or fewer. So this finds the last step before one of `original`'s
// cuts that `mixed` takes too, and returns its number there. If the cut tore a write, `progress`
// says whether to go back to its start, stay at the same byte or go on to its end.
fn same_place(
  script: Script,
  original: Run,
  mixed: Run,
  cut: Int,
  progress: Progress = :torn,
) -> Int {
  numbers = step_numbers(script, mixed, cut)
  places = step_numbers(script, original, cut).keys()
  shared = places.find_last_where(place => numbers.has(place)) else return 0
  number = numbers[places[shared]]
  write = original.cuts[cut].interrupted else return number
  if shared < places.size - 1 or progress_of(write) != :torn { return number }

  match progress {
    :not_made => number - write.format.number_type.size
    :torn => number - write.bytes_left()
    :made => number
  }
}

// A statement, and which turn it's in of each test that leads to it, outermost first. Counting how
// often it has run wouldn't do, since an `if` may skip it in some turns of a loop.
type Occurrence { statement: StatementId, outer_turns: List<Int>, turn: Int }

// Returns the number of each statement's last step, after so many cuts.
fn step_numbers(script: Script, run: Run, cuts_before: Int) -> Map<Occurrence, Int> {
  var numbers = Map<Occurrence, Int>(), latest = Map<StatementId, Occurrence>()
  for step in run.steps {
    if step.cuts_before != cuts_before or progress_at(run, step) == :not_made { continue }

    var occurrence = Occurrence { statement: step.statement, outer_turns: [], turn: 1 }
    if script.statements[step.statement].guard is some(guard) and latest.get(guard) is some(outer) {
      occurrence.outer_turns = outer.outer_turns + [outer.turn]
    }

    if latest.get(step.statement) is some(last) and last.outer_turns == occurrence.outer_turns {
      occurrence.turn = last.turn + 1
    }

    numbers[occurrence] = step.number
    latest[step.statement] = occurrence
  }

  numbers
}

// Puts values into a statement, in place of its reads of some variables.
type Reader { script: read Script, machine: read Machine, variables: read Set<VariableId> }

fn Reader.fill_action(self, action: Action, value_of: fn(Cell) -> Int) -> Action {
  match action {
    :assign(place, value) => :assign(@fill_place(place, value_of), @fill(value, value_of))
    :assert(condition) => :assert(@fill(condition, value_of))
    :branch(condition) => :branch(@fill(condition, value_of))
    :checkpoint | :begin_task | :commit_task => action
  }
}

fn Reader.fill_place(self, place: Place, value_of: fn(Cell) -> Int) -> Place {
  Place { variable: place.variable, index: @fill(place.index, value_of) }
}

fn Reader.fill(self, expression: Expression, value_of: fn(Cell) -> Int) -> Expression {
  match expression {
    :number(_) => expression
    :load(unfilled) => {
      place = @fill_place(unfilled, value_of)
      if not @variables.has(place.variable) { return :load(place) }

      // A read that's at fault is left for the machine, which may never get to it.
      cell = @machine.locate(@script, place) catch _ { return :load(place) }
      :number(value_of(cell))
    }
    :chain(first, rest) => {
      operations = rest.map(operation => Operation {
        ..operation,
        operand: @fill(operation.operand, value_of),
      })

      :chain(@fill(first, value_of), operations)
    }
  }
}
