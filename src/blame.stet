// The ways in which a lasting write can go wrong.
import ./scripts { VariableId }
import ./writes { Tear, Write }

// Each `expected` is a write of the passing run, and the others are the failing run's.
pub type Blame =
  | repeated(first: Write, again: Write)
  | retried(first: Write)  // The run stopped while it was making this write again.
  | missed(expected: Write)
  | changed(expected: Write, actual: Write)
  | extra(actual: Write)
  // The restart went back to code that doesn't expect this write yet.
  | surviving(actual: Write)
  | torn(Tear)

// What a report calls a blame. A write that's retried counts as repeated.
pub type BlameKind = repeated | missed | changed | extra | surviving | torn

pub fn Blame.kind(self) -> BlameKind {
  match self {
    :repeated(_, _) | :retried(_) => :repeated
    :missed(_) => :missed
    :changed(_, _) => :changed
    :extra(_) => :extra
    :surviving(_) => :surviving
    :torn(_) => :torn
  }
}

// Returns the write that's at fault.
pub fn Blame.write(self) -> Write {
  match self {
    :repeated(_, write)
      | :retried(write)
      | :missed(write)
      | :changed(_, write)
      | :extra(write)
      | :surviving(write) => write
    :torn(tear) => tear.write
  }
}

pub fn Blame.variable(self) -> VariableId { @write().entry.cell.variable }
