// Runs a whole script with the given power cuts, and records what each step did.
import ./histories { is_done_with, is_in_task, is_past, lasting_value, written_in_task }
import ./machines { Effect, Fault, Machine, PartialWrite }
import ./memory { Cell, Entry }
import ./scripts { Script, StatementId }
import ./semantics { state_at }

// The most steps that a script may take each time the power comes on.
pub type StepLimit = Int where it >= 1

pub const default_step_limit = 10_000

// `cuts_before` is how many cuts came before this step, and `number` counts from 1 after each. A
// section is all that happens from one restart point being saved until the next is, counted from 0.
pub data Step {
  cuts_before: Int,
  number: Int,
  section: Int,
  is_recovering: Bool,
  statement: StatementId,
  effect: Effect,
  // A write to a typed cell may take several steps. This counts them from 1, and is 1 for any
  // other.
  byte: u8,
  ends_statement: Bool,
}

pub data Cut {
  after_steps: Int,
  section: Int,
  erased: List<Entry>,
  restart_point: StatementId?,
  // The write that this cut fell inside, if any.
  interrupted: PartialWrite?,
}

// The statement that a run couldn't get past.
pub data Stop { statement: StatementId, fault: Fault }

// Returns whether the run used up its steps. Its statement is then only where it happened to be.
pub fn Stop.is_out_of_steps(self) -> Bool { @fault is :out_of_steps }

pub data Run {
  machine: Machine,
  steps: List<Step> = [],
  cuts: List<Cut> = [],
  steps_since_cut: Int = 0,
  section: Int = 0,
  // This is none if the script finished.
  stop: Stop? = none,
}

// Each cut is given as the number of steps that are completed between the power coming on and going
// off. A cut may follow the last step, since nothing has recorded yet that the script is done. If
// the run ends before a cut is due, that cut and the later ones don't happen.
pub fn run(script: Script, cuts: [Int], max_steps: StepLimit) -> Run {
  // Each cut falls after just the number of steps that was asked for, and is only left out if the
  // run ends before it's due.
  claim result.has_cut_as_asked(cuts)
  claim if cuts.get(result.cuts.size) is some(due) { not 0 <= due <= result.steps_since_cut }

  // The steps are those of the script, and leave the machine as the language's rules say.
  claim result.follows(script, cuts)

  // The run goes on until the script finishes, is at fault or has used up its steps.
  claim 0 <= result.steps_since_cut <= max_steps
  claim result.stop?.statement == result.machine.next
  claim result.steps_since_cut == max_steps or result.machine.state().stepped(script) is none

  // Lasting memory has every write that was made outside a task, all those of each task that
  // committed, and none of any other task's.
  claim every cell: Cell {
    result.machine.lasting.get(cell) == lasting_value(script, result.steps, cell)
  }

  // Once a task has committed, only a loop in the script can lead back to it, and never a restart.
  claim histories.repeats_no_task(script, result.steps)

  // Blame lines two runs up by these.
  claim result.counts_sections()

  var run = Run { machine: Machine(script) }
  loop {
    invariant run.has_cut_as_asked(cuts) and run.follows(script, cuts)
    invariant if cuts.get(run.cuts.size) is some(due) { not 0 <= due < run.steps_since_cut }
    invariant 0 <= run.steps_since_cut <= max_steps and run.stop is none
    invariant run.machine.is_at_its_write(script)
    invariant run.keeps_tasks_whole(script)
      and run.stays_past_tasks(script)
      and run.counts_sections()

    if not run.advance(script, cuts, max_steps) { return run }
  }
}

pub spec fn Run.has_cut_as_asked(self, cuts: [Int]) -> Bool {
  @cuts.size <= cuts.size
    and (every index, cut in @cuts { cut.after_steps == cuts[index] })
    and @steps.size == cuts[..@cuts.size].sum() + @steps_since_cut
    and every position, step in @steps {
      0 <= step.cuts_before <= @cuts.size
        and 1
          <= step.number
          <= (if step.cuts_before < @cuts.size { cuts[step.cuts_before] } else { @steps_since_cut })
        and position + 1 == cuts[..step.cuts_before].sum() + step.number
    }
}

pub spec fn Run.follows(self, script: Script, cuts: [Int]) -> Bool {
  @cuts.size <= cuts.size
    and state_at(script, cuts[..@cuts.size], @steps_since_cut) == @machine.state()
    and every step in @steps {
      0 <= step.cuts_before <= cuts.size
        and state_at(script, cuts[..step.cuts_before], step.number - 1) is some(before)
        and before.next == step.statement
        and before.is_recovering == step.is_recovering
    }
}

// The sections count up from 0, and each but the last has a step that ends it.
pub spec fn Run.counts_sections(self) -> Bool {
  @section_at(0) == 0
    and (every step in @steps { 0 <= step.section <= @section })
    and every position, step in @steps {
      step.section <= @section_at(position + 1) <= step.section + 1
    }
}

pub spec fn Run.section_at(self, position: Int) -> Int {
  @steps.get(position)?.section else @section
}

spec fn Run.keeps_tasks_whole(self, script: Script) -> Bool {
  (@machine.held is not none) == is_in_task(@steps, @cuts.size)
    and (every cell: Cell {
      @machine.lasting.get(cell) == lasting_value(script, @steps, cell)
    })
    and if @machine.held is some(held) {
      every cell: Cell { held.written.get(cell) == written_in_task(@steps, cell) }
    }
}

spec fn Run.stays_past_tasks(self, script: Script) -> Bool {
  histories.repeats_no_task(script, @steps) and every task_end: StatementId {
    if is_done_with(script, @steps, task_end) {
      is_past(@machine.restart_point, task_end)
        and (@machine.is_recovering or is_past(@machine.next, task_end))
    }
  }
}

// Makes the cut that's due, or else tries the next step. Returns false if the run has ended.
pub fn Run.advance(edit self, script: Script, cuts: [Int], max_steps: StepLimit) -> Bool {
  if cuts.get(@cuts.size) == @steps_since_cut {
    @cut_power(script)
  } else {
    statement = @machine.next else return false
    @step(script, statement, max_steps) catch fault { @stop = Stop { statement, fault } }
  }

  @stop is none
}

pub fn Run.is_out_of_steps(self) -> Bool { @stop is some(stop) and stop.is_out_of_steps() }

pub fn Run.cut_positions(self) -> List<Int> { @cuts.map(cut => cut.after_steps) }

// Returns how many steps the run takes until a section is over.
pub fn Run.section_end(self, section: Int) -> Int {
  @steps.partition_point(step => step.section <= section)
}

// Returns how many of a run's steps come before a cut, apart from those of a task that it abandons.
pub fn Run.kept_steps(self, cut: Int) -> Int {
  var kept = 0, is_in_task = false
  for position, step in @steps {
    if step.cuts_before > cut { break }
    if step.number == 1 or step.effect is :committed { is_in_task = false }
    if step.effect is :began_task { is_in_task = true }
    if not is_in_task { kept = position + 1 }
  }

  kept
}

fn Run.step(edit self, script: Script, statement: StatementId, max_steps: StepLimit) {
  if @steps_since_cut == max_steps { fail Fault.out_of_steps }
  restart_point = @machine.restart_point
  is_recovering = @machine.is_recovering
  byte = u8((@machine.writing?.bytes_done else 0) + 1)
  effect = @machine.step(script)
  @steps_since_cut += 1
  @steps.push(Step {
    cuts_before: @cuts.size,
    number: @steps_since_cut,
    section: @section,
    is_recovering,
    statement,
    effect,
    byte,
    ends_statement: @machine.writing is none,
  })

  // A checkpoint in a loop saves the same place again. A task that's restarted saves nothing new.
  if effect is :checkpointed or @machine.restart_point != restart_point { @section += 1 }
}

fn Run.cut_power(edit self, script: Script) {
  @cuts.push(Cut {
    after_steps: @steps_since_cut,
    section: @section,
    erased: @machine.working.entries(),
    restart_point: @machine.restart_point,
    interrupted: @machine.writing,
  })

  @machine.cut_power(script)
  @steps_since_cut = 0
}
