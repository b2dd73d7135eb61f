// The device that a script runs on, one step at a time.
import ./contents { Contents }
import ./formats { Format }
import ./memory { Cell, Entry, Memory }
import ./scripts { Expression, Operator, Place, Script, StatementId, VariableId }
import ./semantics { State, first_value }

pub type Machine {
  // These two survive a power cut. A restart point of none is the end of the script.
  pub readonly lasting: Memory,
  pub readonly restart_point: StatementId?,

  pub readonly working: Memory = Memory(),
  // Inside a task, this holds its lasting writes until it commits. Otherwise it's none.
  pub readonly held: Memory? = none,
  // Between the bytes of a write, this is that write, and its statement is still the next one.
  pub readonly writing: PartialWrite? = none,
  pub readonly is_recovering: Bool = false,
  // This is none once the script has finished.
  pub readonly next: StatementId?,
}

// A write that takes a cell from the value `before` to `after`, a byte at a time.
pub data PartialWrite { cell: Cell, format: Format, before: Int, after: Int, bytes_done: Int = 0 }

pub fn PartialWrite.value_so_far(self) -> Int {
  @format.partly_written(@before, @after, @bytes_done)
}

pub fn PartialWrite.bytes_left(self) -> Int { @format.number_type.size - @bytes_done }

pub spec fn Machine.state(self) -> State {
  State {
    lasting: @lasting.contents(),
    restart_point: @restart_point,
    working: @working.contents(),
    draft: if @held is some(held) { held.laid_over(@lasting.contents()) } else { none },
    writing: @writing,
    is_recovering: @is_recovering,
    next: @next,
  }
}

// What a step did. For a byte of a write, the entry is what the cell holds after that byte.
pub type Effect =
  | wrote_lasting(Entry)
  | wrote_working(Entry)
  | held(Entry)
  | tested(Bool)
  | checkpointed
  | began_task
  | committed

// Why a statement couldn't be completed.
pub type Fault =
  | broken_assertion
  | out_of_range(Cell)
  | division_by_zero
  | overflow
  | does_not_fit(Entry)  // The cell's type can't hold the value.
  | out_of_steps

pub fn Machine.new(script: Script) -> Machine {
  claim result.state() == semantics.first_state(script) by {
    contents.same_if_read_alike(result.state().lasting, semantics.first_state(script).lasting)
    contents.same_if_read_alike(result.state().working, Contents.blank())
  }

  // No run begins with a value that doesn't fit its cell's type.
  claim every cell: Cell {
    scripts.fits(script.variables.get(Int(cell.variable))?.format, result.lasting.get(cell))
  }

  var lasting = Memory()
  for variable: VariableId, declared in script.variables {
    for index, value in declared.initial {
      invariant every cell: Cell {
        lasting.get(cell)
          == if Int(cell.variable) < Int(variable)
              or (Int(cell.variable) == Int(variable) and not _rest.has(cell.index)) {
                first_value(script, cell)
              } else {
                0
              }
      }

      lasting.set(Cell { variable, index }, value)
    }
  }

  Machine { lasting, restart_point: script.start, next: script.start }
}

// Returns a machine that a cut has left with this memory, and with nothing to do but recover.
pub fn Machine.restarted_with(script: Script, take lasting: Memory) -> Machine {
  var machine = Machine { lasting, restart_point: none, next: none }
  machine.cut_power(script)
  machine
}

// The power goes, and comes back.
pub fn Machine.cut_power(edit self, script: Script) {
  // All working memory is erased, along with the writes of a task that hasn't committed.
  claim every cell: Cell { @working.get(cell) == 0 }
  claim @held is none and @writing is none

  // No completed lasting write is lost, and the script recovers or goes on from its restart point.
  claim identical(@lasting, old @lasting) and @restart_point == old @restart_point
  claim @next == if script.recovery is none { @restart_point } else { script.recovery }
  claim @state() == (old self).state().restarted(script)

  @working = Memory()
  @held = none
  @writing = none
  @is_recovering = true
  @go_to(script.recovery)
}

// At the end of the `recover` block, the script goes on from its restart point.
fn Machine.go_to(edit self, link: StatementId?) {
  if link is none and @is_recovering {
    @is_recovering = false
    @next = @restart_point
  } else {
    @next = link
  }
}

// What a lasting cell would hold if the task that's under way, if any, were to commit.
pub spec fn Machine.once_committed(self, cell: Cell) -> Int {
  if @held is some(held) and held.written.has(cell) {
    held.written[cell]
  } else {
    @lasting.get(cell)
  }
}

// Whether the next statement is a write, if one is under way.
pub spec fn Machine.is_at_its_write(self, script: Script) -> Bool {
  @writing is none
    or (@next is some(id) and script.statements.get(Int(id))?.action is some(:assign(_, _)))
}

// Runs the next statement, or writes the next byte of it, or fails with a Fault.
pub fn Machine.step(edit self, script: Script) -> Effect {
  // It does what the language's rules say, and fails just when they do.
  claim (old self).state().stepped(script) == if succeeds { @state() } else { none }
  claim if fails { identical(self, old self) }

  // A task is under way from its first step, and commits at its last and no other.
  claim if succeeds and old @next is some(id) {
    (result is :committed) == (script.statements[id].action is :commit_task)
      and if script.statements[id].action is :begin_task { @held is not none }
  }

  // The script stays at a write until its last byte.
  claim if (old self).is_at_its_write(script) and @writing is not none {
    @is_at_its_write(script) and @next == old @next and @is_recovering == old @is_recovering
  }

  // Inside a task, lasting memory doesn't change until the commit.
  claim if succeeds and (old @held) is not none and result is not :committed {
    identical(@lasting, old @lasting) and @held is not none
  }

  // The commit makes all of the task's writes, and in the same step moves the restart point past
  // it.
  claim if succeeds and result is :committed {
    @held is none
      and (every cell: Cell { @lasting.get(cell) == (old self).once_committed(cell) })
      and (old @is_recovering or @restart_point == @next)
  }

  // A write changes its own cell and no other, whether it's made at once or held.
  claim if succeeds and result is :wrote_lasting(entry) | :held(entry) {
    every cell: Cell {
      @once_committed(cell)
        == if cell == entry.cell { entry.value } else { (old self).once_committed(cell) }
    }
  }

  // Nothing else changes lasting memory, or what a task holds.
  claim if succeeds and result is :wrote_working(_) | :tested(_) | :checkpointed {
    identical(@held, old @held)
  }

  claim if succeeds and result is not :wrote_lasting(_) | :committed {
    identical(@lasting, old @lasting)
  }

  // A task's start puts the restart point at that start, and a checkpoint or a commit puts it just
  // after itself. No other step moves it, and nor does any step of `recover`.
  claim if succeeds and old @next is some(id) {
    @restart_point == match script.statements[id].action {
      _ if old @is_recovering => old @restart_point
      :checkpoint | :commit_task => script.statements[id].next
      :begin_task => id
      :assign(_, _) | :assert(_) | :branch(_) => old @restart_point
    }
  }

  statement = script.statements[@next else panic("a finished script has no next step")]
  effect: Effect = match statement.action {
    :assign(place, expression) => {
      stored = @assign(script, place, expression)
      if @writing is not none { return stored }
      stored
    }
    :assert(condition) => {
      if @evaluate(script, condition) == 0 { fail Fault.broken_assertion }
      :tested(true)
    }
    :branch(condition) => :tested(@evaluate(script, condition) != 0)
    :checkpoint => {
      if @held is not none or @is_recovering { panic("no task or `recover` holds a checkpoint") }
      @restart_point = statement.next
      :checkpointed
    }
    // A task in the `recover` block leaves the restart point where the script will need it.
    :begin_task => {
      if @held is not none { panic("tasks don't nest") }
      @held = Memory()
      proof contents.same_if_read_alike(@state().draft else never, @lasting.contents())
      if not @is_recovering { @restart_point = @next }
      :began_task
    }
    :commit_task => {
      @lasting.set_all(@held.take() else panic("a task's end is only reached from its start"))
      proof contents.same_if_read_alike(@lasting.contents(), (old self).state().draft else never)
      if not @is_recovering { @restart_point = statement.next }
      :committed
    }
  }

  @go_to(if effect is :tested(false) { statement.otherwise } else { statement.next })
  effect
}

// Takes one step of a write. Its cell and value are only worked out in the first.
fn Machine.assign(edit self, script: Script, place: Place, expression: Expression) -> Effect {
  if @writing is some(write) { return @write_byte(script, write) }

  entry = Entry { cell: @locate(script, place), value: @evaluate(script, expression) }
  format = script.variables[place.variable].format else return @store(script, entry)
  if not format.can_hold(entry.value) { fail Fault.does_not_fit(entry) }
  if @held is not none { return @store(script, entry) }

  before = @load(script, entry.cell)
  @write_byte(script, PartialWrite { cell: entry.cell, format, before, after: entry.value })
}

fn Machine.write_byte(edit self, script: Script, earlier: PartialWrite) -> Effect {
  write = PartialWrite { ..earlier, bytes_done: earlier.bytes_done + 1 }
  @writing = if write.bytes_done < write.format.number_type.size { write } else { none }
  @store(script, Entry { cell: write.cell, value: write.value_so_far() })
}

fn Machine.store(edit self, script: Script, entry: Entry) -> Effect {
  claim @state() == (old self).state().written(script, entry) by {
    wanted = (old self).state().written(script, entry)
    contents.same_if_read_alike(@state().lasting, wanted.lasting)
    contents.same_if_read_alike(@state().working, wanted.working)
    contents.same_if_read_alike(
      @state().draft else wanted.lasting,
      wanted.draft else wanted.lasting,
    )
  }

  if not script.variables[entry.cell.variable].is_lasting {
    @working.set(entry.cell, entry.value)
    return :wrote_working(entry)
  }

  if edit @held is some(held) {
    held.set(entry.cell, entry.value)
    return :held(entry)
  }

  @lasting.set(entry.cell, entry.value)
  :wrote_lasting(entry)
}

// Returns the value that the script would read from a cell.
pub fn Machine.load(self, script: Script, cell: Cell) -> Int {
  claim result == @state().read(script, cell)

  if not script.variables[cell.variable].is_lasting { return @working.get(cell) }
  if @held is some(held) and held.written.get(cell) is some(value) { return value }
  @lasting.get(cell)
}

// Returns the cell that a place stands for, or fails with a Fault.
pub fn Machine.locate(self, script: Script, place: Place) -> Cell {
  claim if succeeds { result == @state().cell_of(script, place) }
  claim if fails fault { @state().cell_of(script, place) fails fault }

  size = script.variables[place.variable].array_size
    else return Cell { variable: place.variable, index: 0 }
  cell = Cell { variable: place.variable, index: @evaluate(script, place.index) }
  if not 0 <= cell.index < size { fail Fault.out_of_range(cell) }
  cell
}

// Returns an expression's value, or fails with a Fault.
pub fn Machine.evaluate(self, script: Script, expression: Expression) -> Int {
  claim if succeeds { result == @state().value_of(script, expression) }
  claim if fails fault { @state().value_of(script, expression) fails fault }

  match expression {
    :number(number) => number
    :load(place) => @load(script, @locate(script, place))
    :chain(first, rest) => {
      var value = @evaluate(script, first)
      for done, operation in rest {
        spec whole = @state().value_of(script, expression)
        spec remaining = @state().chained(script, value, rest[done..])

        invariant if remaining succeeds { whole == remaining }
        invariant if remaining fails fault { whole fails fault }

        value = match operation.operator {
          :both if value == 0 => 0
          :either if value != 0 => 1
          else => apply(value, operation.operator, @evaluate(script, operation.operand))
        }
      }

      value
    }
  }
}

fn apply(left: Int, operator: Operator, right: Int) -> Int {
  claim same as semantics.combined

  match operator {
    :either => truth(left != 0 or right != 0)
    :both => truth(left != 0 and right != 0)
    :equal => truth(left == right)
    :unequal => truth(left != right)
    :less => truth(left < right)
    :at_most => truth(left <= right)
    :greater => truth(left > right)
    :at_least => truth(left >= right)
    :plus => left.checked_add(right) else fail Fault.overflow
    :minus => left.checked_sub(right) else fail Fault.overflow
    :times => left.checked_mul(right) else fail Fault.overflow
    :divide | :remainder if right == 0 => fail Fault.division_by_zero
    :divide => left.checked_div(right) else fail Fault.overflow
    // The smallest number can't be divided by -1, but it does have a remainder.
    :remainder => if right == -1 { 0 } else { left % right }
  }
}

fn truth(holds: Bool) -> Int {
  if holds { 1 } else { 0 }
}
