// What some variables held at each point of one run, the lender, for another run to borrow. A
// position is the index of the step that's next.
import ./machines { Machine }
import ./memory { Cell, Memory }
import ./runs { Run }
import ./scripts { Script, StatementId, VariableId }
import ./writes { Write, cell_changes, progress_at }

pub type Loan {
  lender: read Run,
  initial: Memory,
  writes: Map<Cell, List<Write>>,
  // When each statement outside `recover` ran, apart from the times that a restart went back on.
  visits: Map<StatementId, List<Visit>>,
}

type Visit { position: Int, section: Int, cuts_before: Int }

pub fn Loan.new(script: Script, lender: Run, variables: Set<VariableId>) -> Loan {
  from lender

  is_read_by = script.statements.map(statement => statement.action.loaded().has_any(variables))
  var visits = Map<StatementId, List<Visit>>()
  for position, step in lender.steps {
    if is_read_by[Int(step.statement)]
        and not step.is_recovering
        and progress_at(lender, step) == :made {
      visit = Visit { position, section: step.section, cuts_before: step.cuts_before }
      add_visit(edit visits.get_or_insert(step.statement, []), visit)
    }
  }

  if lender.stop is some(stop) and not lender.machine.is_recovering {
    visit = Visit {
      position: lender.steps.size,
      section: lender.section,
      cuts_before: lender.cuts.size,
    }

    add_visit(edit visits.get_or_insert(stop.statement, []), visit)
  }

  writes = cell_changes(lender, variables)
  initial = Machine(script).lasting
  Loan { lender, initial, writes, visits }
}

fn add_visit(edit visits: List<Visit>, visit: Visit) {
  while visits.last() is some(last)
      and last.section == visit.section
      and last.cuts_before < visit.cuts_before {
    _ = visits.pop()
  }

  visits.push(visit)
}

// Returns whether the lender ran this statement, outside `recover`.
pub fn Loan.matches(self, statement: StatementId) -> Bool { @visits.has(statement) }

// The index of the visit that each statement last borrowed from, and the section that it was in.
pub type Turns = Map<StatementId, (Int, Int)>

// Returns the position that matches the borrower's next step, or none if the lender stopped first.
// For a statement that the lender never ran, it's the end of the section.
pub fn Loan.position(self, borrower: Run, statement: StatementId, edit turns: Turns) -> Int? {
  section = borrower.section
  has_stopped = @lender.stop is not none and @lender.section <= section
  visits = @visits.get(statement) else {
    if has_stopped and not borrower.machine.is_recovering { return none }
    return @lender.section_end(section)
  }

  // A loop's turns are matched in order. If the section has too few, the nearest one will do.
  first = visits.partition_point(visit => visit.section < section)
  last = max(visits.partition_point(visit => visit.section <= section) - 1, first)
  previous = turns.get(statement)
  next = if previous is some((turn, within)) and within == section { turn + 1 } else { first }
  index = min(min(next, last), visits.size - 1)
  if has_stopped and previous?.0 == index { return none }
  turns[statement] = (index, section)
  visits[index].position
}

pub fn Loan.value(self, cell: Cell, position: Int) -> Int {
  writes = @writes.get(cell) else return @initial.get(cell)
  made = writes.partition_point(write => write.position < position)
  if made == 0 { @initial.get(cell) } else { writes[made - 1].entry.value }
}
