// Finds the lasting writes that explain a failure, by comparing the run with one that passes.
//
// Two runs can't be compared step by step, since a restart does some steps again. But a restart
// never goes back past a restart point, so they're compared a stretch of sections at a time, and
// the blame falls in the first one where they disagree.
import ./failures { Failure }
import ./mismatches { Context, compare, is_just_early, outstanding }
import ./moved_cuts { without_tears }
import ./recoveries { Recoveries }
import ./runs { Run }
import ./scripts { StatementId, VariableId }
import ./stretches { Span, Stretch, stretches }
import ./tears { TornWrites, apart_from_tears, with_tears }
import ./trials { Trials }
import ./writes { Tear, Write, progress_at, writes_by_section }

// Each `expected` is a write of the passing run, and the others are the failing run's.
pub type Blame =
  | repeated(first: Write, again: Write)
  | retried(first: Write)  // The run stopped while it was making this write again.
  | missed(expected: Write)
  | changed(expected: Write, actual: Write)
  | extra(actual: Write)
  // The restart went back to code that doesn't expect this write yet.
  | surviving(actual: Write)
  | torn(Tear)

// `reference_cuts` is how many of the run's cuts the passing run shares with it. There are no
// blames if lasting memory had no part in the failure.
pub data Diagnosis { reference_cuts: Int, blames: List<Blame> }

// The runs end differently, and yet no stretch differs. Only a bug can bring that about, but it
// isn't a panic, since that would lose every failure that the search has found.
pub data Unexplained {}

// Returns the write that's at fault.
pub fn Blame.write(self) -> Write {
  match self {
    :repeated(_, write)
      | :retried(write)
      | :missed(write)
      | :changed(_, write)
      | :extra(write)
      | :surviving(write) => write
    :torn(tear) => tear.write
  }
}

fn Blame.variable(self) -> VariableId { @write().entry.cell.variable }

pub fn diagnose(failure: Failure, edit recoveries: Recoveries) -> Diagnosis {
  run = failure.run
  torn = TornWrites(failure)
  diagnosis = compare_with_passing(failure, torn)
  blames = torn.added_to(diagnosis.blames, run)
  if blames.is_empty() and run.machine.is_recovering {
    passing = longest_passing_start(failure)
    if recoveries.awaited_write(failure, passing) is some(write) {
      return Diagnosis { reference_cuts: passing.cuts.size, blames: [:missed(write)] }
    }
  }

  Diagnosis { ..diagnosis, blames }
}

// Returns the run that has as many of a failing run's first cuts as it can, and passes.
fn longest_passing_start(failure: Failure) -> Run {
  Failure { baseline, run, .. } = failure
  for count in reverse 1..run.cuts.size {
    shorter = failure.shorter_run(count)
    if baseline.symptom(shorter) is none { return shorter }
  }

  baseline.normal
}

fn compare_with_passing(failure: Failure, torn: TornWrites) -> Diagnosis {
  Failure { baseline, run, .. } = failure

  // Only the rest of a section shows whether a write in it was one too many.
  whole = if run.stop?.fault == :broken_assertion {
    runs.run(baseline.script.without_assertions(), run.cut_positions(), failure.trial_limit())
  } else {
    run
  }

  // The run's last cuts are left off until it passes. What recovery did right after the earlier
  // cuts is then in both runs, and is only blamed if nothing that came later is.
  for count in reverse 1..run.cuts.size {
    reference = failure.shorter_run(count)
    if baseline.symptom(reference) is not none { continue }
    blames = Comparison { failure, reference, whole, torn }.blames() catch Unexplained(_) {
      // That run may only pass thanks to a torn value, which isn't among the writes that are
      // compared.
      continue
    }

    if not blames.is_empty() { return Diagnosis { reference_cuts: count, blames } }
  }

  comparison = Comparison { failure, reference: baseline.normal, whole, torn }
  var blames = comparison.blames()
  if blames.is_empty() and left_by_later_cut(failure) is some(write) {
    blames.push(:surviving(write))
  }

  Diagnosis { reference_cuts: 0, blames }
}

// Someone may replay a failure with more cuts after it. No run that passes gets to those, so the
// comparisons don't see what they left. This returns the last such write that has a bearing.
fn left_by_later_cut(failure: Failure) -> Write? {
  Failure { baseline, run, .. } = failure
  for count in reverse 1..run.cuts.size {
    shorter = failure.shorter_run(count)
    if baseline.symptom(shorter) is none { continue }

    trials = Trials(failure, shorter)
    left = writes_by_section(run, failure.suspects)[run.cuts[count].section]
      .filter(write => write.step.cuts_before <= count)
    var tried = Set<VariableId>()
    for write in reverse left {
      variable = write.entry.cell.variable
      if tried.add(variable) and trials.were_left_too_soon(Set.of([variable])) { return write }
    }
  }

  none
}

// A run that fails, and the passing run that it's compared with. `whole` is the failing run, taken
// on past a broken assertion.
type Comparison {
  failure: read Failure,
  reference: read Run,
  whole: read Run,
  torn: read TornWrites,
}

// Returns the first wrong writes to variables that have a bearing on the failure. Finding that out
// takes further runs, so it's only done for a variable that's about to be blamed.
fn Comparison.blames(self) -> List<Blame> {
  first = @first_wrong_writes(@failure.suspects)
  if @in_doubt(first).is_empty() { return first }

  // A trial may take another path, and mustn't find a torn value there that the run never read.
  unread = @torn.erased_unread().filter(tear => tear.cut >= @reference.cuts.size)
  if unread.is_empty() { return @narrowed(first, Trials(@failure, @reference)) }

  untorn = @failure.with_run(without_tears(@failure, unread, :not_made))
  @narrowed(first, Trials(untorn, @reference))
}

// Returns the blamed variables whose bearing only a trial can show.
fn Comparison.in_doubt(self, blames: [Blame]) -> Set<VariableId> {
  var variables =
    Set.of(blames.filter(blame => blame is not :torn(_)).map(blame => blame.variable()))
  for blame in blames {
    if @is_the_symptom(blame) { variables.swap_remove(blame.variable()) }
  }

  variables
}

// Clears the blamed variables that have no bearing, and looks again without them.
fn Comparison.narrowed(self, take first: List<Blame>, take trials: Trials) -> List<Blame> {
  var blames = first, variables = copy @failure.suspects, cleared = Set<VariableId>()
  while not blames.is_empty() {
    var idle = @in_doubt(blames)
    idle.retain(variable => {
      alone = Set.of([variable])
      is_missed = blames.any(blame => blame is :missed(_) and blame.variable() == variable)
      not (trials.have_bearing(alone) or (is_missed and trials.are_awaited(alone)))
    })

    if idle.is_empty() { return blames }

    variables.remove_all(idle)
    cleared.add_all(idle)
    blames = @first_wrong_writes(variables)
  }

  // Several may have a bearing together, though none has alone. Then only those that it takes stay.
  if cleared.size < 2 or not trials.have_bearing(cleared) { return [] }
  for variable in cleared.keys() {
    cleared.swap_remove(variable)
    if not trials.have_bearing(cleared) { cleared.add(variable) }
  }

  @first_wrong_writes(cleared)
}

// Returns whether the failure is about what was written, whether or not anything reads it.
fn Comparison.is_the_symptom(self, blame: Blame) -> Bool {
  match @failure.symptom {
    :differs(differences) => differences.any(wrong => wrong.cell.variable == blame.variable())
    :stopped(stop) => blame.write().step.statement == stop.statement and not stop.is_out_of_steps()
  }
}

fn Comparison.first_wrong_writes(self, variables: Set<VariableId>) -> List<Blame> {
  Comparison { reference, whole, .. } = self
  run = @failure.run
  reference_cuts = reference.cuts.size
  all_expected = writes_by_section(reference, variables)
  all_actual = writes_by_section(whole, variables)
  for stretch in stretches(whole, reference, run.cuts[reference_cuts].section) {
    expected = writes_in(stretch.passing, all_expected)
    actual = writes_in(stretch.failing, all_actual)
    is_complete = whole.stop is none or stretch.failing.last < whole.section
    stopped_at = if run.section <= stretch.failing.last { run.stop?.statement } else { none }
    context = Context { reference_cuts, is_complete, stopped_at }

    // A repeat that skips a turn of a loop writes what the other run does in a later section.
    if stretch.passing.last > stretch.passing.first {
      early = @compare_until_stop(
        all_expected[stretch.passing.first],
        all_actual[stretch.failing.first],
        context,
      )

      repeats = early.filter(blame => blame is :repeated(_, _))
      if not repeats.is_empty() {
        return early.filter(blame => {
          blame is :repeated(_, _)
            or (blame.is_extra_before(repeats)
              and not is_just_early(blame.write(), expected, actual))
        })
      }
    }

    blames = @compare_until_stop(expected, actual, context)
    torn = @torn.with_bearing.filter(
      tear => tear.cut >= reference_cuts and tear.write.step.section <= stretch.failing.last
    )
    if not torn.is_empty() {
      others = apart_from_tears(blames, torn)
      are_effects =
        stopped_at is not none and @only_react_to_tear(others, torn.map(tear => tear.write))
      return earliest(with_tears(if are_effects { [] } else { others }, torn), stretch)
    }

    if stopped_at is some(statement) {
      // The run may just have seen the work half done. Then what recovery wrote is an effect of
      // that.
      may_be_torn = blames.is_empty() or @only_react_to_tear(blames, actual)
      made = actual.filter(write => write.position < run.steps.size)
      if may_be_torn
          and awaited(reference, stretch.passing, expected, made, statement) is some(write) {
        return [:missed(write)]
      }

      if blames.is_empty() { return @surviving(all_actual) }
    }

    if not blames.is_empty() { return earliest(blames, stretch) }
  }

  // A cell can't end up different unless some stretch leaves it so.
  fail Unexplained {}
}

// Leaves out the writes that were only made past a broken assertion.
fn Comparison.compare_until_stop(
  self,
  expected: [Write],
  actual: [Write],
  context: Context,
) -> List<Blame> {
  compare(expected, actual, context)
    .filter(blame => blame is :missed(_) or blame.write().position < @failure.run.steps.size)
}

fn writes_in(span: Span, sections: [List<Write>]) -> List<Write> {
  var writes = List<Write>()
  for section in span.first..=span.last { writes.extend(sections[section]) }
  writes
}

// Returns whether this is an extra write that came before one of the others' repeats. It may be
// what the failure is really due to, so a repeat is never blamed without it.
fn Blame.is_extra_before(self, others: [Blame]) -> Bool {
  :extra(write) = self else return false
  others.any(
    other => other is :retried(_)
      or (other is :repeated(_, again) and write.position < again.position)
  )
}

// Returns the blames in the first section of a stretch that has any, and the extra writes that came
// before a repeat among them.
fn earliest(blames: [Blame], stretch: Stretch) -> List<Blame> {
  first = blames.map(blame => blame.depth_in(stretch)).min()
  chosen = blames.filter(blame => blame.depth_in(stretch) == first)
  blames.filter(blame => blame.depth_in(stretch) == first or blame.is_extra_before(chosen))
}

fn Blame.depth_in(self, stretch: Stretch) -> Int {
  span = if self is :missed(_) { stretch.passing } else { stretch.failing }
  @write().step.section - span.first
}

// Returns whether recovery made all the blamed writes, after a cut that followed another write.
fn Comparison.only_react_to_tear(self, blames: [Blame], writes: [Write]) -> Bool {
  blames.all(blame => blame is not :missed(_) and blame.write().step.is_recovering)
    and writes.any(
      write => write.step.cuts_before == @failure.run.cuts.size - 1 and not write.step.is_recovering
    )
}

// Returns the next write that's due, if the run stopped at this statement for want of it.
fn awaited(
  reference: Run,
  span: Span,
  expected: [Write],
  made: [Write],
  stopped_at: StatementId,
) -> Write? {
  // A write that only stores what the cut left there can't be what another statement waits for.
  shared = made.filter(write => write.step.cuts_before <= reference.cuts.size)
  left = Map.of(shared, write => (write.entry.cell, write.entry))
  next = try outstanding(expected, made).first_where(write => {
    write.step.statement == stopped_at or left.get(write.entry.cell) != write.entry
  })

  // If the passing run gets past the same statement without this write, it isn't the cause.
  since = expected.last_where(write => write.position < next.position)?.position else 0
  is_needed = not reference.steps[since..next.position].any(step => {
    step.section >= span.first
      and step.statement == stopped_at
      and progress_at(reference, step) == :made
  })

  if is_needed { next } else { none }
}

// Blames the last write that a restart went back on.
fn Comparison.surviving(self, sections: [List<Write>]) -> List<Blame> {
  for index in @reference.cuts.size..@failure.run.cuts.size {
    left = sections[@failure.run.cuts[index].section].last_where(
      write => write.step.cuts_before <= index
    )
    if left is some(write) { return [:surviving(write)] }
  }

  []
}
