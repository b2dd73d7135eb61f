// Tries out whether some variables have a bearing on a failure. A run is made again, but whenever
// it reads one of them, it gets the value that the other run had at the same place. A failure may
// have many suspects that it never even reads, so a trial is left out if it can't show anything.
import ./failures { Failure }
import ./loans { Loan }
import ./reruns { Reruns, Timing }
import ./runs { Cut, Run }
import ./scripts { Script, VariableId }
import ./writes { Tear, Write, progress_of, writes_by_section }

pub type Trials {
  passing: read Run,
  failure: read Failure,
  lasting_suspects: Set<VariableId>,
  // The first cut that the runs don't share: its section, and its position in both of them. A cut
  // inside a task leaves none of its writes, so it counts as coming before the task. One
  // inside a write that's already made counts as coming after the write.
  section: Int,
  cut: Int,

  reruns: Reruns,
  // The variables that the failing run may read after that cut.
  read_after_cut: Set<VariableId>,
  // The passing run's values of the suspects, and its writes to them in the cut's section.
  mend: Loan,
  section_writes: List<Write>,
  // The trials that mend every suspect, which are the same whichever of them is being tried. One
  // that would be just like the failing run is none.
  all_mended: Map<Timing, Outcome?> = Map(),
}

// How a trial ended, without its steps, and the variables that may have had any part in that.
type Outcome { run: Run, inputs: Set<VariableId> }

pub fn Trials.new(failure: Failure, passing: Run) -> Trials {
  failing = failure.run
  reruns = Reruns(failure, passing.cuts.size)
  script = reruns.script
  lasting_suspects = failure.suspects.filter(variable => script.variables[variable].is_lasting)
  cut = failing.cuts[passing.cuts.size]
  Trials {
    passing,
    failure,
    lasting_suspects,
    section: cut.section,
    cut: failing.kept_steps(passing.cuts.size) + idle_bytes(cut),
    read_after_cut: read_after(script, failing, passing.cuts.size + 1),
    mend: Loan(script, passing, lasting_suspects),
    section_writes: writes_by_section(passing, lasting_suspects)[cut.section],
    reruns,
  }
}

// Returns how many bytes a write still had to go at a cut, if none of them would change its cell.
fn idle_bytes(cut: Cut) -> Int {
  if cut.interrupted is some(write) and progress_of(write) == :made {
    write.bytes_left()
  } else {
    0
  }
}

// Returns whether the failing run ends otherwise with the passing run's values of these variables,
// or the passing run with the failing one's. It takes both, since a failure may have two causes
// that are each enough, or two that only work together.
pub fn Trials.have_bearing(self, variables: Set<VariableId>) -> Bool {
  @changes_if_mended(variables, :matched)
    or @changes_if_spoiled(variables)
    or @were_left_too_soon(variables)
}

// Returns whether the failing run ends otherwise without the writes to these variables that the cut
// left. It takes back the section's writes before the cut, and then just the last of them. This
// only uses the steps that both runs share, so the other run needn't pass.
pub fn Trials.were_left_too_soon(self, variables: Set<VariableId>) -> Bool {
  made = @write_positions(variables).filter(position => position < @cut)
  Set.of(made.first_items(1) + made.last_items(1))
    .any(position => @changes_if_mended(variables, :at(position)))
}

// Returns whether the failing run ends otherwise if writes to these variables that were still to
// come at the cut have been made.
pub fn Trials.are_awaited(edit self, variables: Set<VariableId>) -> Bool {
  // A statement that the passing run gets past can only be waiting for them if it sees others.
  at_start = Timing.at(@passing.section_end(@section - 1))
  @mend_all(at_start)
  is_torn = @all_mended[at_start] is some(all) and not @failure.recurs_in(all.run)

  var later = Set.of([@passing.section_end(@section), @passing.steps.size])
  if @write_positions(variables).first_where(position => position >= @cut) is some(next) {
    later.add(next + 1)
  }

  for position in later {
    timing: Timing = if is_torn { :at(position) } else { :unmatched_at(position) }
    if @changes_if_mended(variables, timing) { return true }

    // One field of a torn record may only make a difference once the others are mended.
    if @changes_if_mended_last(variables, timing) { return true }
  }

  false
}

// Returns whether a tear at the cut makes a difference once the section's writes to other variables
// are taken back, as it does in the middle of a record. `untorn` is the failing run without it.
pub fn Trials.is_enough(self, tear: Tear, untorn: Run) -> Bool {
  others = @lasting_suspects.difference(Set.of([tear.write.entry.cell.variable]))
  if others.is_empty() { return false }

  timing = Timing.at(@passing.section_end(@section - 1))
  not @failure.end_alike(@mended(others, timing), @reruns.borrowing(untorn, @mend, others, timing))
}

// Returns where the passing run writes these variables in the cut's section.
fn Trials.write_positions(self, variables: Set<VariableId>) -> List<Int> {
  @section_writes
    .filter(write => variables.has(write.entry.cell.variable))
    .map(write => write.position)
}

// Returns the failing run, made with the passing run's values of these variables.
fn Trials.mended(self, variables: Set<VariableId>, timing: Timing) -> Run {
  @reruns.borrowing(@failure.run, @mend, variables, timing)
}

// Returns the passing run, made with the failing run's values of these variables.
fn Trials.spoiled(self, variables: Set<VariableId>) -> Run {
  @reruns.borrowing(@passing, Loan(@reruns.script, @failure.run, variables), variables, :matched)
}

fn Trials.changes_if_mended(self, variables: Set<VariableId>, timing: Timing) -> Bool {
  @would_notice(variables, timing) and not @failure.recurs_in(@mended(variables, timing))
}

fn Trials.changes_if_spoiled(self, variables: Set<VariableId>) -> Bool {
  @could_spoil(variables) and not @failure.end_alike(@passing, @spoiled(variables))
}

// Returns whether mending these variables makes a difference once the other suspects are mended.
fn Trials.changes_if_mended_last(edit self, variables: Set<VariableId>, timing: Timing) -> Bool {
  @mend_all(timing)
  all = @all_mended[timing] else return false
  others = @lasting_suspects.difference(variables)
  variables.has_any(all.inputs) and not @failure.end_alike(all.run, @mended(others, timing))
}

fn Trials.mend_all(edit self, timing: Timing) {
  if @all_mended.has(timing) { return }
  if not @would_notice(@lasting_suspects, timing) {
    @all_mended[timing] = none
    return
  }

  // A later cut is placed by a run that goes on past it, and may read more than this one does.
  run = @mended(@lasting_suspects, timing)
  inputs = if @is_last_cut() {
    read_after(@reruns.script, run, @failure.run.cuts.size)
  } else {
    @lasting_suspects
  }

  @all_mended[timing] = Outcome { run: Run { ..run, steps: [] }, inputs }
}

fn Trials.is_last_cut(self) -> Bool { @failure.run.cuts.size == @passing.cuts.size + 1 }

// Returns false if the failing run would only borrow values that it has anyway.
fn Trials.would_notice(self, variables: Set<VariableId>, timing: Timing) -> Bool {
  borrowed = variables.intersection(@read_after_cut)
  if borrowed.is_empty() { return false }

  position = match timing {
    :at(position) => position
    // No statement of `recover` is matched.
    :unmatched_at(position) if @is_last_cut() and @failure.run.machine.is_recovering => position
    else => return true
  }

  interrupted = @failure.run.cuts[@passing.cuts.size].interrupted
  (interrupted is some(write) and borrowed.has(write.cell.variable))
    or any index, step in @passing.steps {
      min(position, @cut) <= index < max(position, @cut)
        and step.effect is :wrote_lasting(entry) | :held(entry)
        and borrowed.has(entry.cell.variable)
    }
}

// Returns false if the passing run would only borrow values that it has anyway. A run that stops in
// the cut's section lends only those that it read. Until the cut, they're the normal run's own,
// unless the cut abandoned a task.
fn Trials.could_spoil(self, variables: Set<VariableId>) -> Bool {
  is_stuck = @failure.run.stop is not none and @failure.run.section == @section
  has_normal_start = @passing.cuts.is_empty() and @cut >= @failure.run.cuts[0].after_steps
  variables.has_any(@read_after_cut) or not (is_stuck and has_normal_start)
}

// Returns the variables that may be read by the statements that a run tries after so many cuts.
fn read_after(script: Script, run: Run, cuts: Int) -> Set<VariableId> {
  var is_tried = List.filled(script.statements.size, false), found = Set<VariableId>()
  for step in run.steps {
    if step.cuts_before >= cuts { is_tried[Int(step.statement)] = true }
  }

  if run.stop is some(stop) { is_tried[Int(stop.statement)] = true }
  for index, statement in script.statements {
    if is_tried[index] { found.add_all(statement.action.loaded()) }
  }

  found
}
