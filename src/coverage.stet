// Why the search may skip the states that it has seen, for proofs. If every step from a state that
// it has walked through leads to another such state, then so does every run, however long. So any
// further cut leads to a restart that it knows of.
import ./scripts { Script }
import ./semantics { State, first_state, state_at }

pub spec data Coverage {
  walked: List<State> = [],
  // The states that a cut has been found to restart the script in.
  restarts: List<State> = [],
}

// No step and no cut leads out of what's covered, apart from a step to `current`.
pub spec fn Coverage.is_closed(self, script: Script, current: State?) -> Bool {
  every state in @walked {
    @restarts.has(state.restarted(script))
      and if state.stepped(script) is some(next) { @walked.has(next) or next == current }
  }
}

// Whether these include every restart that up to so many cuts lead to.
pub spec fn has_restarts(script: Script, restarts: [State], most: Int) -> Bool {
  every cuts: List<Int> {
    if 1 <= cuts.size <= most and state_at(script, cuts, 0) is some(state) { restarts.has(state) }
  }
}

// Walking from each restart of `most` cuts finds those of one cut more.
pub proof fn covers_one_more_cut(script: Script, coverage: Coverage, earlier: [State], most: Int) {
  require coverage.is_closed(script, none), coverage.walked.has(first_state(script))
  require has_restarts(script, earlier, most), every state in earlier { coverage.walked.has(state) }
  claim has_restarts(script, coverage.restarts, most + 1)

  prove every cuts: List<Int> {
    if 1 <= cuts.size <= most + 1 and state_at(script, cuts, 0) is some(state) {
      coverage.restarts.has(state)
    }
  } by {
    stays_walked(script, coverage, cuts[..cuts.size - 1], cuts[cuts.size - 1])
  }
}

// Once it has walked from every restart that it knows of, no number of cuts leads to another.
pub proof fn covers_any_number(script: Script, coverage: Coverage, most: Int) {
  require coverage.is_closed(script, none), coverage.walked.has(first_state(script))
  require every state in coverage.restarts { coverage.walked.has(state) }
  claim has_restarts(script, coverage.restarts, most)

  if most > 0 {
    covers_any_number(script, coverage, most - 1)
    covers_one_more_cut(script, coverage, coverage.restarts, most - 1)
  }
}

proof fn stays_walked(script: Script, coverage: Coverage, cuts: [Int], steps: Int) {
  require coverage.is_closed(script, none)
  require if state_at(script, cuts, 0) is some(start) { coverage.walked.has(start) }
  claim if state_at(script, cuts, steps) is some(state) { coverage.walked.has(state) }

  if steps > 0 { stays_walked(script, coverage, cuts, steps - 1) }
}
