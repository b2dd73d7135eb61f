// Finds the first lasting writes that went wrong, by comparing a failing run with one that passes.
//
// Two runs can't be compared step by step, since a restart does some steps again. But a restart
// never goes back past a restart point, so they're compared a stretch of sections at a time, and
// the blame falls in the first one where they disagree.
import ./blame { Blame }
import ./failures { Failure }
import ./mismatches { Context, compare, is_just_early, outstanding }
import ./runs { Run }
import ./scripts { VariableId }
import ./stretches { Span, Stretch, stretches }
import ./tears { TornWrites, apart_from_tears, with_tears }
import ./writes { Write, progress_at, writes_by_section }

// A run that fails, and the passing run that it's compared with. `whole` is the failing run, taken
// on past a broken assertion.
pub data Comparison {
  failure: read Failure,
  reference: read Run,
  whole: read Run,
  torn: read TornWrites,
}

// The runs end differently, and yet no stretch differs. Only a bug can bring that about, but it
// isn't a panic, since that would lose every failure that the search has found.
pub data Unexplained {}

// Returns the blames for these variables, in the first stretch that has any or where the run stops.
pub fn Comparison.first_wrong_writes(self, variables: Set<VariableId>) -> List<Blame> {
  all_expected = writes_by_section(@reference, variables)
  all_actual = writes_by_section(@whole, variables)
  first_section = @failure.run.cuts[@reference.cuts.size].section
  for stretch in stretches(@whole, @reference, first_section) {
    writes = StretchWrites(self, stretch, all_expected, all_actual)
    if writes.blames() is some(blames) { return blames }
  }

  // A cell can't end up different unless some stretch leaves it so.
  fail Unexplained {}
}

// What both runs wrote in one stretch. `all_expected` and `all_actual` have every section's writes.
type StretchWrites {
  comparison: read Comparison,
  stretch: Stretch,
  context: Context,
  expected: List<Write>,
  actual: List<Write>,
  all_expected: [List<Write>],
  all_actual: [List<Write>],
}

fn StretchWrites.new(
  comparison: Comparison,
  stretch: Stretch,
  all_expected: [List<Write>],
  all_actual: [List<Write>],
) -> StretchWrites {
  Comparison { failure, reference, whole, .. } = comparison
  has_stopped = failure.run.section <= stretch.failing.last
  context = Context {
    reference_cuts: reference.cuts.size,
    is_complete: whole.stop is none or stretch.failing.last < whole.section,
    stopped_at: if has_stopped { failure.run.stop?.statement } else { none },
  }

  expected = writes_in(stretch.passing, all_expected)
  actual = writes_in(stretch.failing, all_actual)
  StretchWrites { comparison, stretch, context, expected, actual, all_expected, all_actual }
}

fn writes_in(span: Span, sections: [List<Write>]) -> List<Write> {
  var writes = List<Write>()
  for section in span.first..=span.last { writes.extend(sections[section]) }
  writes
}

// The first of these rules that applies decides. If none does, the next stretch has to be tried.
fn StretchWrites.blames(self) -> List<Blame>? {
  if @repeats_that_skip_a_turn() is some(repeats) { return repeats }

  mismatches = @compare_until_stop(@expected, @actual)
  if @tears_beside(mismatches) is some(blames) { return @earliest(blames) }
  if @rest_of_half_done_work(mismatches) is some(write) { return [:missed(write)] }
  if not mismatches.is_empty() { return @earliest(mismatches) }
  if @context.stopped_at is not none { return @surviving() }
  none
}

// A repeat that skips a turn of a loop writes what the other run does in a later section. So it
// only shows if the stretch's first sections are compared by themselves.
fn StretchWrites.repeats_that_skip_a_turn(self) -> List<Blame>? {
  Stretch { failing, passing } = @stretch
  if passing.last == passing.first { return none }

  mismatches = @compare_until_stop(@all_expected[passing.first], @all_actual[failing.first])
  if not mismatches.any(blame => blame is :repeated(_, _)) { return none }

  too_many = mismatches.filter(
    blame => not (blame is :extra(write) and is_just_early(write, @expected, @actual))
  )
  select(too_many, blame => blame is :repeated(_, _))
}

// Returns the tears that have a bearing and were left by the end of this stretch, if there are any,
// with the mismatches that aren't their doing.
fn StretchWrites.tears_beside(self, mismatches: [Blame]) -> List<Blame>? {
  torn = @comparison.torn.with_bearing.filter(tear => {
    tear.cut >= @context.reference_cuts and tear.write.step.section <= @stretch.failing.last
  })

  if torn.is_empty() { return none }

  others = apart_from_tears(mismatches, torn)
  are_effects =
    @context.stopped_at is not none and @are_reactions(others, torn.map(tear => tear.write))
  with_tears(if are_effects { [] } else { others }, torn)
}

// Returns the next write that's due, if the run stopped for want of it. It may just have seen the
// work half done, and then what recovery wrote is an effect of that.
fn StretchWrites.rest_of_half_done_work(self, mismatches: [Blame]) -> Write? {
  stopped_at = try @context.stopped_at
  if not (mismatches.is_empty() or @are_reactions(mismatches, @actual)) { return none }

  // A write that only stores what the cut left there can't be what another statement waits for.
  made = @actual.filter(write => @is_before_stop(write))
  shared = made.filter(write => @context.is_shared(write))
  left = Map.of(shared, write => (write.entry.cell, write.entry))
  next = try outstanding(@expected, made).first_where(write => {
    write.step.statement == stopped_at or left.get(write.entry.cell) != write.entry
  })

  // If the passing run gets past the same statement without this write, it isn't the cause.
  reference = @comparison.reference
  since = @expected.last_where(write => write.position < next.position)?.position else 0
  is_needed = not reference.steps[since..next.position].any(step => {
    step.section >= @stretch.passing.first
      and step.statement == stopped_at
      and progress_at(reference, step) == :made
  })

  if is_needed { next } else { none }
}

// Blames the last write that a restart went back on, if there is one.
fn StretchWrites.surviving(self) -> List<Blame> {
  cuts = @comparison.failure.run.cuts
  for index in @context.reference_cuts..cuts.size {
    left = @all_actual[cuts[index].section].last_where(write => write.step.cuts_before <= index)
    if left is some(write) { return [:surviving(write)] }
  }

  []
}

// Returns whether recovery made all the blamed writes, after a cut that followed one of `causes`.
fn StretchWrites.are_reactions(self, blames: [Blame], causes: [Write]) -> Bool {
  last_cut = @comparison.failure.run.cuts.size - 1
  blames.all(blame => blame is not :missed(_) and blame.write().step.is_recovering)
    and causes.any(write => write.step.cuts_before == last_cut and not write.step.is_recovering)
}

// Leaves out the writes that were only made past a broken assertion.
fn StretchWrites.compare_until_stop(self, expected: [Write], actual: [Write]) -> List<Blame> {
  compare(expected, actual, @context)
    .filter(blame => blame is :missed(_) or @is_before_stop(blame.write()))
}

fn StretchWrites.is_before_stop(self, write: Write) -> Bool {
  write.position < @comparison.failure.run.steps.size
}

// Selects the blames in the first section of the stretch that has any.
fn StretchWrites.earliest(self, blames: [Blame]) -> List<Blame> {
  first = blames.map(blame => @depth_of(blame)).min()
  select(blames, blame => @depth_of(blame) == first)
}

fn StretchWrites.depth_of(self, blame: Blame) -> Int {
  span = if blame is :missed(_) { @stretch.passing } else { @stretch.failing }
  blame.write().step.section - span.first
}

// Returns the chosen blames, and the extra writes that came before a repeat among them. Such a
// write may be what the failure is really due to, so every choice among mismatches has to be made
// here.
fn select(blames: [Blame], is_chosen: fn(Blame) -> Bool) -> List<Blame> {
  chosen = blames.filter(is_chosen)
  blames.filter(blame => is_chosen(blame) or is_extra_before_repeat(blame, chosen))
}

fn is_extra_before_repeat(blame: Blame, others: [Blame]) -> Bool {
  :extra(write) = blame else return false
  others.any(
    other => other is :retried(_)
      or (other is :repeated(_, again) and write.position < again.position)
  )
}
