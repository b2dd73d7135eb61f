// Finds the states that one more cut can restart a script in, and remembers those that it has seen.
import ./catalogs { Catalog }
import ./contents { Contents }
import ./coverage { Coverage }
import ./machines { Machine }
import ./memory { Cell }
import ./scripts { Script, StatementId }
import ./semantics { State, first_state, state_at }
import ./verdicts { Baseline, is_reached }

// All that survives a cut. The rest of a run depends on nothing else, so each is only tried once.
// The search goes breadth first, so that's with the fewest cuts, and the most left to follow.
// `lasting` is the memory's number in the catalog.
type Remains { lasting: Int, restart_point: StatementId? }

spec fn restart_from(script: Script, lasting: Contents, restart_point: StatementId?) -> State {
  State { ..first_state(script), lasting, restart_point }.restarted(script)
}

// The restarts that the search has found.
pub type Seen {
  catalog: Catalog = Catalog(),
  remains: Set<Remains> = Set(),
  pub readonly covered: ProofOnly<Coverage> = proof_only(Coverage {}),
}

pub fn Seen.new() -> Seen { Seen {} }

pub spec fn Seen.is_sound(self, script: Script, current: State?) -> Bool {
  @covered.is_closed(script, current) and every remains in @remains {
    @catalog.legend.get(remains.lasting) is some(lasting)
      and @covered.restarts.has(restart_from(script, lasting, remains.restart_point))
  }
}

// Some cuts, and the state as the power comes on after them. A machine for each would take far
// more room than its cuts do, so it's only made again when it's needed.
pub data PowerOn { cuts: List<Int>, state: ProofOnly<State> }

pub spec fn PowerOn.is_after(self, baseline: Baseline, cut_count: Int) -> Bool {
  @cuts.size == cut_count
    and state_at(baseline.script, @cuts, 0) == @state
    and is_reached(baseline.script, baseline.max_steps, @cuts)
}

fn machine_after(script: Script, cuts: [Int]) -> Machine {
  proved require state_at(script, cuts, 0) is not none
  claim state_at(script, cuts, 0) == result.state() and result.held is none

  var machine = Machine(script)
  for index, steps in cuts {
    proof semantics.each_cut_was_reached(script, cuts, 0, index)
    for done in 0..steps {
      invariant state_at(script, cuts[..index], done) == machine.state()

      _ = machine.step(script) catch _ { panic("the run gets to these cuts") }
    }

    machine.cut_power(script)
  }

  machine
}

// Goes through a run that passes, and returns each further cut whose remains haven't been seen. No
// step that the search has taken before costs more for a large memory, or leaves anything behind.
pub fn new_restarts(baseline: Baseline, from: PowerOn, edit seen: Seen) -> List<PowerOn> {
  spec script = baseline.script
  proved require not baseline.is_broken_by(from.cuts)
  proved require seen.is_sound(script, none), from.is_after(baseline, from.cuts.size)
  claim seen.is_sound(script, none) and seen.covered.walked.has(from.state)
  claim every state in (old seen).covered.walked { seen.covered.walked.has(state) }
  claim seen.covered.restarts == (old seen).covered.restarts + result.map(restart => restart.state)
  claim every restart in result { restart.is_after(baseline, from.cuts.size + 1) }

  var machine = machine_after(baseline.script, from.cuts), found = List<PowerOn>()
  var steps = 0, may_be_new = true, written = List<Cell>()
  seen.catalog.start_at(machine.lasting)
  loop {
    invariant steps >= 0 and state_at(script, from.cuts, steps) == machine.state()
    invariant seen.is_sound(script, machine.state())
    invariant steps == 0 or seen.covered.walked.has(from.state)
    invariant every restart in found { restart.is_after(baseline, from.cuts.size + 1) }
    invariant seen.catalog.is_at(machine.lasting.contents())
    invariant every cell: Cell {
      written.has(cell) or machine.once_committed(cell) == machine.lasting.get(cell)
    }

    // Otherwise a cut here is like one a step sooner.
    invariant may_be_new or seen.covered.restarts.has(machine.state().restarted(script))

    remains = Remains { lasting: seen.catalog.number, restart_point: machine.restart_point }
    if may_be_new and seen.remains.add(remains) {
      spec restarted = machine.state().restarted(script)
      seen.covered =
        proof_only(Coverage { ..seen.covered, restarts: seen.covered.restarts + [restarted] })
      found.push(PowerOn { cuts: from.cuts + [steps], state: proof_only(restarted) })
    }

    seen.covered =
      proof_only(Coverage { ..seen.covered, walked: seen.covered.walked + [machine.state()] })
    if machine.next is none { return found }

    effect = machine.step(baseline.script) catch _ { panic("a run that passes has no faults") }
    steps += 1
    if effect is :wrote_lasting(entry) | :held(entry) { written.push(entry.cell) }
    if effect is :wrote_lasting(_) | :committed {
      seen.catalog.follow(machine.lasting, written)
      written.clear()
    }

    may_be_new = match effect {
      :wrote_lasting(_) | :checkpointed | :began_task | :committed => true
      :wrote_working(_) | :held(_) | :tested(_) => false
    }
  }
}
