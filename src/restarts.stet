// Finds the states that one more cut can restart a script in, and remembers those that it has seen.
import ./contents { Contents }
import ./coverage { Coverage }
import ./machines { Machine, PartialWrite }
import ./memory { Entry }
import ./scripts { Script, StatementId }
import ./semantics { State, state_at }
import ./verdicts { Baseline, is_reached }

// All that survives a cut. The rest of a run depends on nothing else, so each is only tried once.
// The search goes breadth first, so that's with the fewest cuts, and the most left to follow.
type Remains { lasting: List<Entry>, restart_point: StatementId? }

// The rest of a machine, at a point where no task holds any writes.
type Volatile {
  working: List<Entry>,
  is_in_task: Bool,
  writing: PartialWrite?,
  next: StatementId?,
  is_recovering: Bool,
}

spec fn state_of(remains: Remains, volatile: Volatile) -> State {
  lasting = Contents.blank().set_all(remains.lasting)
  State {
    lasting,
    restart_point: remains.restart_point,
    working: Contents.blank().set_all(volatile.working),
    draft: if volatile.is_in_task { lasting } else { none },
    writing: volatile.writing,
    is_recovering: volatile.is_recovering,
    next: volatile.next,
  }
}

// The states that the search has been in. It only keeps those that follow a change to the remains.
pub type Seen {
  visits: Map<Remains, Set<Volatile>> = Map(),
  pub readonly covered: ProofOnly<Coverage> = proof_only(Coverage {}),
}

pub fn Seen.new() -> Seen { Seen {} }

pub spec fn Seen.is_sound(self, script: Script, current: State?) -> Bool {
  @covered.is_closed(script, current) and every remains, visits in @visits {
    every visit in visits { @covered.walked.has(state_of(remains, visit)) }
  }
}

// Some cuts, and the machine as the power comes on after them.
pub data PowerOn { cuts: List<Int>, machine: Machine }

pub spec fn PowerOn.is_after(self, baseline: Baseline, cut_count: Int) -> Bool {
  @cuts.size == cut_count
    and state_at(baseline.script, @cuts, 0) == @machine.state()
    and @machine.held is none
    and is_reached(baseline.script, baseline.max_steps, @cuts)
}

// Goes through a run that passes, and returns each further cut whose remains haven't been seen.
pub fn new_restarts(baseline: Baseline, from: PowerOn, edit seen: Seen) -> List<PowerOn> {
  spec script = baseline.script
  proved require not baseline.is_broken_by(from.cuts)
  proved require seen.is_sound(script, none), from.is_after(baseline, from.cuts.size)
  claim seen.is_sound(script, none) and seen.covered.walked.has(from.machine.state())
  claim every state in (old seen).covered.walked { seen.covered.walked.has(state) }
  claim seen.covered.restarts
    == (old seen).covered.restarts + result.map(restart => restart.machine.state())
  claim every restart in result { restart.is_after(baseline, from.cuts.size + 1) }

  var machine = copy from.machine, found = List<PowerOn>(), steps = 0, may_be_new = true
  loop {
    invariant steps >= 0 and state_at(script, from.cuts, steps) == machine.state()
    invariant seen.is_sound(script, machine.state())
    invariant steps == 0 or seen.covered.walked.has(from.machine.state())
    invariant every state in (old seen).covered.walked { seen.covered.walked.has(state) }
    invariant seen.covered.restarts
      == (old seen).covered.restarts + found.map(restart => restart.machine.state())
    invariant every restart in found { restart.is_after(baseline, from.cuts.size + 1) }

    // Either a visit says all that there is to this state, or a cut here is like one a step sooner.
    invariant if may_be_new {
      machine.state().draft is none or machine.state().draft == machine.state().lasting
    } else {
      seen.covered.restarts.has(machine.state().restarted(script))
    }

    if may_be_new {
      remains = Remains { lasting: machine.lasting.entries(), restart_point: machine.restart_point }
      edit visits = seen.visits.get_or_insert(remains, Set())
      if visits.is_empty() {
        var restarted = machine
        restarted.cut_power(baseline.script)
        seen.covered = proof_only(
          Coverage { ..seen.covered, restarts: seen.covered.restarts + [restarted.state()] }
        )
        found.push(PowerOn { cuts: from.cuts + [steps], machine: restarted })
      }

      // Any earlier visit had the same remains, so its restart is this one.
      prove seen.covered.restarts.has(machine.state().restarted(script)) by {
        if visits.keys().first() is some(visit) {
          prove seen.covered.walked.has(state_of(remains, visit))
          prove state_of(remains, visit).restarted(script) == machine.state().restarted(script)
        }
      }

      // From here on, this run is the same as one that has been gone through already.
      visit = Volatile {
        working: machine.working.entries(),
        is_in_task: machine.held is not none,
        writing: machine.writing,
        next: machine.next,
        is_recovering: machine.is_recovering,
      }

      prove state_of(remains, visit) == machine.state()
      if not visits.put(visit) { return found }
    }

    seen.covered =
      proof_only(Coverage { ..seen.covered, walked: seen.covered.walked + [machine.state()] })
    if machine.next is none { return found }

    effect = machine.step(baseline.script) catch _ { panic("a run that passes has no faults") }
    steps += 1
    may_be_new = match effect {
      :wrote_lasting(_) | :checkpointed | :began_task | :committed => true
      :wrote_working(_) | :held(_) | :tested(_) => false
    }
  }
}
