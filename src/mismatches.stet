// Compares two lists of lasting writes: those that were expected, and those that a failing run
// made.
//
// A write that's made again with the same cell and value is harmless, unless it undoes a later one.
// But a loop may make the same write in many turns, so it also matters how often each list has it.
import ./blame { Blame }
import ./memory { Entry }
import ./scripts { StatementId }
import ./writes { Write }

// What's known of the two runs, besides the writes that are compared.
pub data Context {
  // How many of the failing run's cuts the passing run shares with it.
  reference_cuts: Int,
  // If the run stopped among these writes, a write that's lacking may just not have been reached.
  is_complete: Bool,
  stopped_at: StatementId?,
}

// Returns whether a write came before the first cut that the passing run doesn't have.
pub fn Context.is_shared(self, write: Write) -> Bool { write.step.cuts_before <= @reference_cuts }

// There's at most one blame for each statement, in the script's order.
pub fn compare(expected: [Write], actual: [Write], context: Context) -> List<Blame> {
  expected_by_statement = expected.group_by(write => write.step.statement)
  actual_by_statement = actual.group_by(write => write.step.statement)
  statements = Set.of(expected_by_statement.keys() + actual_by_statement.keys())
    .keys()
    .sorted_by(id => Int(id))
  blames = statements.filter_map(statement => {
    compare_statement(
      expected_by_statement.get(statement) else [],
      actual_by_statement.get(statement) else [],
      context,
    )
  })

  if blames.is_empty() and overwritten(expected, actual, context) is some(blame) { return [blame] }

  // A value that changes after a write too many is likely to be that write's doing.
  blames.filter(blame => {
    :changed(_, effect) = blame else return true
    not blames.any(other => {
      other is :repeated(_, cause) | :extra(cause) and cause.position < effect.position
    })
  })
}

// Returns the writes whose cell and value aren't those of any of the others.
fn unmatched(writes: [Write], others: [Write]) -> List<Write> {
  entries = Set.of(others.map(write => write.entry))
  writes.filter(write => not entries.has(write.entry))
}

// Returns the writes that are still due, if each one that was made stands for just one of them.
pub fn outstanding(expected: [Write], made: [Write]) -> List<Write> {
  var unused = Map<Entry, Int>(), due = List<Write>()
  for write in made { unused.increment(write.entry) }
  for write in expected {
    if edit unused.get(write.entry) is some(count) and count > 0 {
      count -= 1
    } else {
      due.push(write)
    }
  }

  due
}

fn compare_statement(expected: [Write], actual: [Write], context: Context) -> Blame? {
  surplus = unmatched(actual, expected)
  lacking = unmatched(expected, actual)
  if surplus.size < lacking.size and context.is_complete { return :missed(lacking[0]) }

  // A write that stopped the run counts as one more.
  before_cut = actual.filter(write => context.is_shared(write))
  retries = Int(before_cut.any(write => write.step.statement == context.stopped_at))
  is_one_too_many = surplus.size + retries > lacking.size and actual.size + retries > expected.size
  wrong = surplus.first() else {
    if is_one_too_many { return :retried(before_cut[before_cut.size - 1]) }
    return overwritten(expected, actual, context)
  }

  if not is_one_too_many { return :changed(outstanding(expected, actual)[0], wrong) }

  first = before_cut.last() else return :extra(wrong)

  // A counter that's doubled early in a loop has no surplus value until the loop's end, but the
  // repeat is the write that follows the cut.
  next = actual[before_cut.size]
  :repeated(first, if before_cut.any(write => write.entry == next.entry) { wrong } else { next })
}

// Finds a cell that two runs leave different, though they made the same writes, if not as often or
// in the same order.
fn overwritten(expected: [Write], actual: [Write], context: Context) -> Blame? {
  if not context.is_complete { return none }

  last_expected = Map.of(expected, write => (write.entry.cell, write))
  for cell, last in Map.of(actual, write => (write.entry.cell, write)) {
    wanted = last_expected[cell]
    if wanted.entry == last.entry { continue }

    statement = last.step.statement
    if context.is_shared(last) or excess(wanted.step.statement, expected, actual) < 0 {
      return :missed(wanted)
    }

    made = actual.filter(write => write.step.statement == statement)
    shared = made.filter(write => context.is_shared(write))
    if excess(statement, expected, actual) > 0
        and shared.last_where(write => write.entry.cell == cell) is some(first) {
      // Either the repeat put all the later turns out of step, or the last one undid another write.
      again = if wanted.step.statement == statement { made[shared.size] } else { last }
      return :repeated(first, again)
    }

    return :changed(wanted, last)
  }

  none
}

// Returns whether the passing run makes this write too, and its statement writes as often there.
pub fn is_just_early(write: Write, expected: [Write], actual: [Write]) -> Bool {
  statement = write.step.statement
  expected.any(other => other.step.statement == statement and other.entry == write.entry)
    and excess(statement, expected, actual) <= 0
}

// Returns how many more writes a statement made than it should have.
fn excess(statement: StatementId, expected: [Write], actual: [Write]) -> Int {
  actual.count(write => write.step.statement == statement)
    - expected.count(write => write.step.statement == statement)
}
