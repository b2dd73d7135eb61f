// Lines up the sections of a failing run with those of a passing one. They go one to one until a
// test sends the runs past different restart points. Then a stretch lasts until they meet again.
import ./runs { Run }
import ./scripts { StatementId }

// A run's sections from `first` to `last`, which are both included.
pub data Span { first: Int, last: Int }
pub data Stretch { failing: Span, passing: Span }

spec fn Stretch.follows(self, earlier: Stretch) -> Bool {
  @failing.first == earlier.failing.last + 1 and @passing.first == earlier.passing.last + 1
}

spec fn Span.is_within(self, run: Run) -> Bool { 0 <= @first <= @last <= run.section }

// Returns the stretches from a section that both runs are in at once.
pub fn stretches(failing: Run, passing: Run, from: Int) -> List<Stretch> {
  // No section of either run is skipped or used twice.
  claim result.first() is some(first)
    and first.failing.first == from
    and first.passing.first == from
  claim every index in 1..result.size { result[index].follows(result[index - 1]) }

  // They reach the end of the failing run, and if that finished, of the passing one.
  claim result.last() is some(last)
    and last.failing.last == failing.section
    and (failing.stop is not none or last.passing.last == passing.section)

  // Each has a section or more of both runs, as `runs.run` numbers them.
  claim if failing.counts_sections() and passing.counts_sections() {
    every stretch in result {
      stretch.failing.is_within(failing) and stretch.passing.is_within(passing)
    }
  }

  failing_ends = section_ends(failing)
  passing_ends = section_ends(passing)
  var found = List<Stretch>(), here = from, there = from
  while meeting(failing_ends[here..], passing_ends[there..]) is some((more_here, more_there)) {
    found.push(Stretch {
      failing: Span { first: here, last: here + more_here },
      passing: Span { first: there, last: there + more_there },
    })

    here += more_here + 1
    there += more_there + 1
  }

  // If the failing run stops, the passing one is followed only as far as that statement.
  last = if failing.stop is some(stop) {
    passing.steps.first_where(
      step => step.section >= there and step.statement == stop.statement
    )?.section else if here == failing.section { there } else { passing.section }
  } else {
    passing.section
  }

  found.push(Stretch {
    failing: Span { first: here, last: failing.section },
    passing: Span { first: there, last },
  })

  found
}

// Returns the statement that ended each section but the last.
fn section_ends(run: Run) -> List<StatementId> {
  claim if run.counts_sections() { result.size == run.section }

  var ends = List<StatementId>()
  for position, step in run.steps {
    next_section = run.steps.get(position + 1)?.section else run.section
    if next_section > step.section { ends.push(step.statement) }
  }

  ends
}

// Returns where both lists have the same statement, as near as can be to their starts.
fn meeting(one: [StatementId], other: [StatementId]) -> (Int, Int)? {
  claim if result is some((here, there)) {
    0 <= here < one.size and 0 <= there < other.size and one[here] == other[there]
  }

  // Nearly all sections go one to one.
  if one.first() is some(statement) and other.first() == statement { return (0, 0) }

  var in_one = Map<StatementId, Int>(), in_other = Map<StatementId, Int>()
  for index in 0..max(one.size, other.size) {
    if one.get(index) is some(statement) and not in_one.has(statement) {
      if in_other.get(statement) is some(earlier) { return (index, earlier) }
      in_one[statement] = index
    }

    if other.get(index) is some(statement) and not in_other.has(statement) {
      if in_one.get(statement) is some(earlier) { return (earlier, index) }
      in_other[statement] = index
    }
  }

  none
}
