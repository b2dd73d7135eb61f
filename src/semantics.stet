// What a script means, for proofs: the rules of README.md, written as plainly as can be. None of it
// runs. The machine, the runs and the search are each proved against it.
import ./contents { Contents }
import ./formats { Format }
import ./machines { Fault, PartialWrite }
import ./memory { Cell, Entry }
import ./scripts {
  Expression, Operation, Operator, Place, Script, StatementId, Variable, VariableId,
}

pub spec data State {
  lasting: Contents,
  restart_point: StatementId?,
  working: Contents,
  // Inside a task, this is the copy of lasting memory that it works on. Otherwise it's none.
  draft: Contents?,
  // The write that's under way, if some of its bytes have been written and some haven't.
  writing: PartialWrite?,
  is_recovering: Bool,
  next: StatementId?,
}

// The state after these cuts, and then so many more steps. It's none if no run gets there.
pub spec fn state_at(script: Script, cuts: [Int], steps: Int) -> State? {
  decreases (cuts.size, max(steps, 0))

  if steps < 0 { return none }
  if steps > 0 {
    return (try state_at(script, cuts, steps - 1)).stepped(script)
  }

  last = cuts.last() else return first_state(script)
  (try state_at(script, cuts[..cuts.size - 1], last)).restarted(script)
}

// The state that the script finishes in, or none if it's at fault or needs more steps than this.
pub spec fn ending(script: Script, state: State, steps_left: Int) -> State? {
  if state.next is none { return state }
  if steps_left <= 0 { return none }
  ending(script, try state.stepped(script), steps_left - 1)
}

pub proof fn steps_keep_the_ending(script: Script, cuts: [Int], steps: Int, max_steps: Int) {
  require steps <= max_steps, state_at(script, cuts, steps) is not none
  claim state_at(script, cuts, 0) is some(start)
    and state_at(script, cuts, steps) is some(state)
    and ending(script, start, max_steps) == ending(script, state, max_steps - steps)

  if steps > 0 { steps_keep_the_ending(script, cuts, steps - 1, max_steps) }
}

pub proof fn no_step_follows_the_last(script: Script, cuts: [Int], last: Int, steps: Int) {
  require state_at(script, cuts, last) is some(state) and state.next is none
  claim if state_at(script, cuts, steps) is not none { 0 <= steps <= last }

  if steps > last { no_step_follows_the_last(script, cuts, last, steps - 1) }
}

pub proof fn each_cut_was_reached(script: Script, cuts: [Int], steps: Int, index: Int) {
  require state_at(script, cuts, steps) is not none, 0 <= index < cuts.size
  claim state_at(script, cuts[..index], cuts[index]) is not none
  decreases (cuts.size, max(steps, 0))

  if steps > 0 {
    each_cut_was_reached(script, cuts, steps - 1, index)
  } else if index < cuts.size - 1 {
    each_cut_was_reached(script, cuts[..cuts.size - 1], cuts[cuts.size - 1], index)
  }
}

// A cut that falls so many bytes into a write leaves those bytes over the old value's others, and
// every other lasting cell as it was before the write.
pub proof fn cut_leaves_the_bytes_so_far(
  script: Script,
  cuts: [Int],
  steps: Int,
  write: PartialWrite,
  count: Int,
) {
  require state_at(script, cuts, steps) is some(start) and start.begins(script, write)
  require 1 <= count <= write.format.number_type.size
  claim state_at(script, cuts, steps) is some(start)
    and state_at(script, cuts + [steps + count], 0) is some(restart)
    and write.format.has_bytes_of(restart.lasting.get(write.cell), write.before, write.after, count)
    and (not write.format.can_hold(write.before)
      or write.format.can_hold(restart.lasting.get(write.cell)))
    and every cell: Cell {
      cell == write.cell or restart.lasting.get(cell) == start.lasting.get(cell)
    }

  each_byte_is_a_step(script, cuts, steps, write, count)
}

// Whether the next step is the first of this write to a typed lasting cell, outside a task.
spec fn State.begins(self, script: Script, write: PartialWrite) -> Bool {
  id = @next else return false
  statement = script.statements.get(Int(id)) else return false
  :assign(place, expression) = statement.action else return false
  cell = @cell_of(script, place) catch _ { return false }
  value = @value_of(script, expression) catch _ { return false }
  @writing is none
    and @draft is none
    and is_lasting(script, cell)
    and format_of(script, cell) is some(format)
    and format.can_hold(value)
    and write == PartialWrite { cell, format, before: @lasting.get(cell), after: value }
}

proof fn each_byte_is_a_step(
  script: Script,
  cuts: [Int],
  steps: Int,
  write: PartialWrite,
  count: Int,
) {
  require state_at(script, cuts, steps) is some(start) and start.begins(script, write)
  require 1 <= count <= write.format.number_type.size

  spec so_far = PartialWrite { ..write, bytes_done: count }
  claim state_at(script, cuts, steps) is some(start)
    and state_at(script, cuts, steps + count) is some(state)
    and (count == write.format.number_type.size
      or (state.writing == so_far and state.next == start.next and state.draft is none))
    and every cell: Cell {
      state.lasting.get(cell)
        == if cell == write.cell { so_far.value_so_far() } else { start.lasting.get(cell) }
    }

  if count > 1 { each_byte_is_a_step(script, cuts, steps, write, count - 1) }
}

pub spec fn first_state(script: Script) -> State {
  State {
    lasting: first_contents(script, script.variables.size),
    restart_point: script.start,
    working: Contents.blank(),
    draft: none,
    writing: none,
    is_recovering: false,
    next: script.start,
  }
}

pub spec fn first_value(script: Script, cell: Cell) -> Int {
  variable = script.variables.get(Int(cell.variable)) else return 0
  variable.initial.get(cell.index) else 0
}

// Holds the first values of so many of the script's variables.
spec fn first_contents(script: Script, count: Int) -> Contents {
  opaque

  claim every cell: Cell {
    result.get(cell) == if Int(cell.variable) < count { first_value(script, cell) } else { 0 }
  }

  if count <= 0 { return Contents.blank() }
  earlier = first_contents(script, count - 1)
  id = u32.of(count - 1) else return earlier
  declared = script.variables.get(id) else return earlier
  with_first_cells(earlier, VariableId(id), declared)
}

spec fn with_first_cells(base: Contents, variable: VariableId, declared: Variable) -> Contents {
  claim every cell: Cell {
    result.get(cell)
      == if cell.variable == variable and declared.initial.has(cell.index) {
        declared.initial[cell.index]
      } else {
        base.get(cell)
      }
  }

  base.set_all(declared.initial.entry_list().map(item => {
    Entry { cell: Cell { variable, index: item.key }, value: item.value }
  }))
}

// The state when the power is back after a cut.
pub spec fn State.restarted(self, script: Script) -> State {
  State {
    lasting: @lasting,
    restart_point: @restart_point,
    working: Contents.blank(),
    draft: none,
    writing: none,
    is_recovering: script.recovery is not none,
    next: if script.recovery is none { @restart_point } else { script.recovery },
  }
}

// The state one step later, or none if the script has finished or the step is at fault.
pub spec fn State.stepped(self, script: Script) -> State? {
  opaque

  statement = try script.statements.get(Int(try @next))
  match statement.action {
    :assign(place, expression) => {
      if @writing is some(write) { return @with_next_byte(script, write, statement.next) }

      cell = @cell_of(script, place) catch _ { return none }
      value = @value_of(script, expression) catch _ { return none }
      if format_of(script, cell) is some(format) {
        if not format.can_hold(value) { return none }
        write = PartialWrite { cell, format, before: @read(script, cell), after: value }
        if @draft is none { return @with_next_byte(script, write, statement.next) }
      }

      @written(script, Entry { cell, value }).moved_to(statement.next)
    }
    :assert(condition) => {
      value = @value_of(script, condition) catch _ { return none }
      if value == 0 { none } else { @moved_to(statement.next) }
    }
    :branch(condition) => {
      value = @value_of(script, condition) catch _ { return none }
      @moved_to(if value == 0 { statement.otherwise } else { statement.next })
    }
    :checkpoint => @saving(statement.next).moved_to(statement.next)
    :begin_task => State { ..self, draft: @lasting }.saving(@next).moved_to(statement.next)
    :commit_task => State { ..self, lasting: try @draft, draft: none }.saving(statement.next)
      .moved_to(statement.next)
  }
}

// The script only goes on to the next statement with the write's last byte.
spec fn State.with_next_byte(
  self,
  script: Script,
  write: PartialWrite,
  next: StatementId?,
) -> State {
  if write.bytes_done + 1 >= write.format.number_type.size {
    entry = Entry { cell: write.cell, value: write.after }
    return State { ..self, writing: none }.written(script, entry).moved_to(next)
  }

  writing = PartialWrite { ..write, bytes_done: write.bytes_done + 1 }
  State { ..self, writing }.written(script, Entry {
    cell: write.cell,
    value: writing.value_so_far(),
  })
}

spec fn State.saving(self, restart_point: StatementId?) -> State {
  if @is_recovering { self } else { State { ..self, restart_point } }
}

spec fn State.moved_to(self, next: StatementId?) -> State {
  if next is none and @is_recovering {
    State { ..self, is_recovering: false, next: @restart_point }
  } else {
    State { ..self, next }
  }
}

spec fn is_lasting(script: Script, cell: Cell) -> Bool {
  script.variables.get(Int(cell.variable)) is some(variable) and variable.is_lasting
}

spec fn format_of(script: Script, cell: Cell) -> Format? {
  (try script.variables.get(Int(cell.variable))).format
}

pub spec fn State.written(self, script: Script, entry: Entry) -> State {
  if not is_lasting(script, entry.cell) { return State { ..self, working: @working.set(entry) } }
  if @draft is some(draft) { return State { ..self, draft: draft.set(entry) } }
  State { ..self, lasting: @lasting.set(entry) }
}

pub spec fn State.read(self, script: Script, cell: Cell) -> Int {
  if is_lasting(script, cell) { (@draft else @lasting).get(cell) } else { @working.get(cell) }
}

// Expressions

spec fn fits(number: Int) -> Bool { Int.min_value() <= number <= Int.max_value() }

pub spec fn State.cell_of(self, script: Script, place: Place) -> Cell fails Fault {
  size = script.variables.get(Int(place.variable))?.array_size
    else return Cell { variable: place.variable, index: 0 }
  cell = Cell { variable: place.variable, index: @value_of(script, place.index) }
  if not 0 <= cell.index < size { fail :out_of_range(cell) }
  cell
}

pub spec fn State.value_of(self, script: Script, expression: Expression) -> Int fails Fault {
  claim if succeeds { fits(result) }

  match expression {
    :number(number) => number
    :load(place) => @read(script, @cell_of(script, place))
    :chain(first, rest) => @chained(script, @value_of(script, first), rest)
  }
}

pub spec fn State.chained(self, script: Script, left: Int, rest: [Operation]) -> Int fails Fault {
  claim if succeeds and fits(left) { fits(result) }

  operation = rest.first() else return left
  value = match operation.operator {
    :both if left == 0 => 0
    :either if left != 0 => 1
    else => combined(left, operation.operator, @value_of(script, operation.operand))
  }

  @chained(script, value, rest[1..])
}

// A proof's arithmetic is exact, and its `/` and `%` round toward 0.
pub spec fn combined(left: Int, operator: Operator, right: Int) -> Int fails Fault {
  opaque

  claim if succeeds { fits(result) }

  exact = match operator {
    :either => Int(left != 0 or right != 0)
    :both => Int(left != 0 and right != 0)
    :equal => Int(left == right)
    :unequal => Int(left != right)
    :less => Int(left < right)
    :at_most => Int(left <= right)
    :greater => Int(left > right)
    :at_least => Int(left >= right)
    :plus => left + right
    :minus => left - right
    :times => left * right
    :divide | :remainder if right == 0 => fail :division_by_zero
    :divide => left / right
    :remainder => left % right
  }

  if not fits(exact) { fail :overflow }
  exact
}
