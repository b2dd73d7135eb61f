// Tries out whether some variables have a bearing on a failure. A run is made again, but whenever
// it reads one of them, it gets the value that the other run had at the same place. The failing run
// is then said to be mended, and the passing one to be spoiled.
import ./failures { Failure }
import ./loans { Loan }
import ./reruns { Reruns, Timing }
import ./runs { Cut, Run }
import ./scripts { VariableId }
import ./shortcuts { Shortcuts }
import ./writes { Tear, Write, progress_of, writes_by_section }

pub type Trials {
  passing: read Run,
  failure: read Failure,
  lasting_suspects: Set<VariableId>,
  // The first cut that the runs don't share: its section, and its position in both of them. A cut
  // inside a task leaves none of its writes, so it counts as coming before the task. One
  // inside a write that's already made counts as coming after the write.
  section: Int,
  cut_position: Int,

  reruns: Reruns,
  shortcuts: Shortcuts,
  // The passing run's values of the suspects, and its writes to them in the cut's section.
  mend: Loan,
  section_writes: List<Write>,
  // The trials that mend every suspect, which are the same whichever of them is being tried. One
  // that would be just like the failing run is none.
  all_mended: Map<Timing, MendedRun?> = Map(),
}

// How such a trial ended, without its steps, and the variables that may have had any part in that.
type MendedRun { run: Run, inputs: Set<VariableId> }

pub fn Trials.new(failure: Failure, passing: Run) -> Trials {
  failing = failure.run
  reruns = Reruns(failure, passing.cuts.size)
  script = reruns.script
  lasting_suspects = failure.suspects.filter(variable => script.variables[variable].is_lasting)
  cut = failing.cuts[passing.cuts.size]
  cut_position = failing.kept_steps(passing.cuts.size) + idle_bytes(cut)
  Trials {
    passing,
    failure,
    lasting_suspects,
    section: cut.section,
    cut_position,
    shortcuts: Shortcuts(script, failing, passing, cut_position),
    mend: Loan(script, passing, lasting_suspects),
    section_writes: writes_by_section(passing, lasting_suspects)[cut.section],
    reruns,
  }
}

// Returns how many bytes a write still had to go at a cut, if none of them would change its cell.
fn idle_bytes(cut: Cut) -> Int {
  if cut.interrupted is some(write) and progress_of(write) == :made {
    write.bytes_left()
  } else {
    0
  }
}

// Returns whether the failing run ends otherwise with the passing run's values of these variables,
// or the passing run with the failing one's. It takes both, since a failure may have two causes
// that are each enough, or two that only work together.
pub fn Trials.have_bearing(self, variables: Set<VariableId>) -> Bool {
  @changes_if_mended(variables, :matched)
    or @changes_if_spoiled(variables)
    or @were_left_too_soon(variables)
}

// Returns whether the failing run ends otherwise without the writes to these variables that the cut
// left. It takes back the section's writes before the cut, and then just the last of them. This
// only uses the steps that both runs share, so the other run needn't pass.
pub fn Trials.were_left_too_soon(self, variables: Set<VariableId>) -> Bool {
  made = @write_positions(variables).filter(position => position < @cut_position)
  Set.of(made.first_items(1) + made.last_items(1))
    .any(position => @changes_if_mended(variables, :at(position)))
}

// Returns whether the failing run ends otherwise if writes to these variables that were still to
// come at the cut have been made.
pub fn Trials.have_bearing_once_made(edit self, variables: Set<VariableId>) -> Bool {
  // A statement that the passing run gets past can only be waiting for them if it sees others.
  at_start = Timing.at(@passing.section_end(@section - 1))
  @mend_all(at_start)
  sees_half_done_work = @all_mended[at_start] is some(all) and not @failure.recurs_in(all.run)

  var later = Set.of([@passing.section_end(@section), @passing.steps.size])
  if @write_positions(variables).first_where(position => position >= @cut_position) is some(next) {
    later.add(next + 1)
  }

  for position in later {
    timing: Timing = if sees_half_done_work { :at(position) } else { :unmatched_at(position) }
    if @changes_if_mended(variables, timing) { return true }

    // One field of a half-written record may only make a difference once the others are mended.
    if @changes_if_mended_last(variables, timing) { return true }
  }

  false
}

// Returns whether a tear at the cut makes a difference once the section's writes to other variables
// are taken back, as it does in the middle of a record. `untorn` is the failing run without it.
pub fn Trials.is_enough(self, tear: Tear, untorn: Run) -> Bool {
  others = @lasting_suspects.difference(Set.of([tear.write.entry.cell.variable]))
  if others.is_empty() { return false }

  timing = Timing.at(@passing.section_end(@section - 1))
  not @failure.end_alike(@mended(others, timing), @reruns.borrowing(untorn, @mend, others, timing))
}

// Returns where the passing run writes these variables in the cut's section.
fn Trials.write_positions(self, variables: Set<VariableId>) -> List<Int> {
  @section_writes
    .filter(write => variables.has(write.entry.cell.variable))
    .map(write => write.position)
}

// Returns the failing run, made with the passing run's values of these variables.
fn Trials.mended(self, variables: Set<VariableId>, timing: Timing) -> Run {
  @reruns.borrowing(@failure.run, @mend, variables, timing)
}

// Returns the passing run, made with the failing run's values of these variables.
fn Trials.spoiled(self, variables: Set<VariableId>) -> Run {
  @reruns.borrowing(@passing, Loan(@reruns.script, @failure.run, variables), variables, :matched)
}

fn Trials.changes_if_mended(self, variables: Set<VariableId>, timing: Timing) -> Bool {
  @shortcuts.would_notice(variables, timing) and not @failure.recurs_in(@mended(variables, timing))
}

fn Trials.changes_if_spoiled(self, variables: Set<VariableId>) -> Bool {
  @shortcuts.could_spoil(variables) and not @failure.end_alike(@passing, @spoiled(variables))
}

// Returns whether mending these variables makes a difference once the other suspects are mended.
fn Trials.changes_if_mended_last(edit self, variables: Set<VariableId>, timing: Timing) -> Bool {
  @mend_all(timing)
  all = @all_mended[timing] else return false
  others = @lasting_suspects.difference(variables)
  variables.has_any(all.inputs) and not @failure.end_alike(all.run, @mended(others, timing))
}

fn Trials.mend_all(edit self, timing: Timing) {
  if @all_mended.has(timing) { return }
  if not @shortcuts.would_notice(@lasting_suspects, timing) {
    @all_mended[timing] = none
    return
  }

  run = @mended(@lasting_suspects, timing)
  inputs = @shortcuts.inputs_of(@reruns.script, run) else @lasting_suspects
  @all_mended[timing] = MendedRun { run: Run { ..run, steps: [] }, inputs }
}
