// Decides which of a run's torn writes have a bearing on its failure. The run is made again with
// the cut moved to just before the write, and to just after it.
import ./blame { Blame }
import ./failures { Failure }
import ./machines { Machine }
import ./memory { Cell }
import ./moved_cuts { without_tears }
import ./runs { Run }
import ./scripts { Action, Expression, Script, StatementId }
import ./trials { Trials }
import ./verdicts { Baseline }
import ./writes { Tear, Write, cell_changes, tears_in }

// What became of a torn value: the statements that read it, and the write that replaced it.
type Fate { tear: Tear, readers: Set<StatementId>, replaced_by: Write? }

fn Fate.is_overwritten_unread(self) -> Bool { @replaced_by is not none and @readers.is_empty() }

// The torn values that a failing run's cuts left in its suspects.
pub type TornWrites { fates: List<Fate>, pub readonly with_bearing: List<Tear> }

pub fn TornWrites.new(failure: Failure) -> TornWrites {
  Failure { baseline, run, suspects, .. } = failure
  fates = tears_in(run, suspects).map(tear => fate_of(baseline, run, tear))
  bearing = tears_with_bearing(failure, fates)
  TornWrites { fates, with_bearing: bearing }
}

// Returns the tears that are overwritten before they're read, and not by a write that's torn too.
pub fn TornWrites.erased_unread(self) -> List<Tear> {
  @fates
    .filter(fate => fate.is_overwritten_unread())
    .filter(fate => not @fates.any(later => later.tear.write == fate.replaced_by))
    .map(fate => fate.tear)
}

// Returns these blames with each tear that has a bearing, or that one of them is due to.
pub fn TornWrites.added_to(self, blames: [Blame], run: Run) -> List<Blame> {
  var named = copy @with_bearing
  for fate in @fates {
    if blames.any(blame => is_due_to(blame, fate, run)) { named.push_unique(fate.tear) }
  }

  with_tears(blames, named)
}

// A failure may have another cause that's enough, so that undoing a tear doesn't help. But if the
// torn write is blamed anyway, and it or the statement that stopped the run read the torn value,
// then the tear is what's wrong with it.
fn is_due_to(blame: Blame, fate: Fate, run: Run) -> Bool {
  torn = fate.tear.write
  blame.write().step.statement == torn.step.statement
    and blame.write().entry.cell == torn.entry.cell
    and fate.readers.any(reader => reader == torn.step.statement or reader == run.stop?.statement)
}

// Names each of these tears, in place of any other blame for its statement, in the script's order.
pub fn with_tears(blames: [Blame], torn: [Tear]) -> List<Blame> {
  (apart_from_tears(blames, torn) + torn.map(tear => Blame.torn(tear))).sorted_by(
    blame => Int(blame.write().step.statement)
  )
}

// A value that changes after a tear is likely to be the tear's doing, so that's left out too.
pub fn apart_from_tears(blames: [Blame], torn: [Tear]) -> List<Blame> {
  blames.filter(blame => not torn.any(tear => {
    blame.write().step.statement == tear.write.step.statement
      or (blame is :changed(_, effect) and tear.write.position < effect.position)
  }))
}

fn fate_of(baseline: Baseline, run: Run, tear: Tear) -> Fate {
  script = baseline.script
  torn = tear.write.entry
  replaced_by = cell_changes(run, Set.of([torn.cell.variable]))[torn.cell]
    .first_where(write => write.position > tear.write.position)

  cuts = run.cut_positions()
  var replay = Run { machine: Machine(script) }, readers = Set<StatementId>()
  while replay.steps.size <= (replaced_by?.position else run.steps.size) {
    is_cut_due = cuts.get(replay.cuts.size) == replay.steps_since_cut
    if replay.cuts.size > tear.cut
        and not is_cut_due
        and replay.machine.writing is none
        and replay.machine.next is some(id)
        and replay.machine.load(script, torn.cell) == torn.value
        and is_read_by(script.statements[id].action, script, replay.machine, torn.cell) {
      readers.add(id)
    }

    if not replay.advance(script, cuts, baseline.max_steps) { break }
  }

  Fate { tear, readers, replaced_by }
}

// Returns whether the machine would read a cell if it did this action next.
fn is_read_by(action: Action, script: Script, machine: Machine, cell: Cell) -> Bool {
  {
    match action {
      :assign(place, value) =>
        is_read_in(place.index, script, machine, cell) or is_read_in(value, script, machine, cell)
      :assert(condition) | :branch(condition) => is_read_in(condition, script, machine, cell)
      :checkpoint | :begin_task | :commit_task => false
    }
  } catch _ {
    // A fault comes first.
    false
  }
}

fn is_read_in(expression: Expression, script: Script, machine: Machine, cell: Cell) -> Bool {
  match expression {
    :number(_) => false
    :load(place) =>
      is_read_in(place.index, script, machine, cell) or machine.locate(script, place) == cell
    :chain(first, rest) => {
      if is_read_in(first, script, machine, cell) { return true }

      // A chain that has an `and` or an `or` has no other operator, so one operand can decide it.
      for index, operation in rest {
        previous = if index == 0 { first } else { rest[index - 1].operand }
        if operation.operator == :both and machine.evaluate(script, previous) == 0 { break }
        if operation.operator == :either and machine.evaluate(script, previous) != 0 { break }
        if is_read_in(operation.operand, script, machine, cell) { return true }
      }

      false
    }
  }
}

fn tears_with_bearing(failure: Failure, fates: [Fate]) -> List<Tear> {
  exposed = fates.filter(fate => not fate.is_overwritten_unread()).map(fate => fate.tear)
  named = exposed.filter(tear => {
    matter(failure, [tear])
      or Trials(failure, failure.shorter_run(tear.cut))
        .is_enough(tear, without_tears(failure, [tear], :not_made))
  })

  if not named.is_empty() or fates.size < 2 { return named }

  // Several may have a bearing together, though none has alone. Then only those that it takes stay.
  var needed = fates.map(fate => fate.tear)
  if not matter(failure, needed) { return [] }
  for fate in fates {
    others = needed.filter(tear => tear != fate.tear)
    if not others.is_empty() and matter(failure, others) { needed = others }
  }

  // A torn value that's torn again before it's read is blamed through the one that replaces it.
  for fate in fates {
    if needed.has(fate.tear) and fate.is_overwritten_unread() {
      needed.extend(fates.map(later => later.tear).filter(tear => tear.write == fate.replaced_by))
    }
  }

  exposed.filter(tear => needed.has(tear))
}

// Returns whether the run ends otherwise if these cuts leave the old values, or the new ones.
fn matter(failure: Failure, tears: [Tear]) -> Bool {
  not failure.recurs_in(without_tears(failure, tears, :not_made))
    or not failure.recurs_in(without_tears(failure, tears, :made))
}
