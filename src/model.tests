// Random scripts, and a plain interpreter for them that shares nothing with the real one. It works
// on a list of the statements that are left to do, and undoes a task where the real one holds it.
import random

// The cells are a, b, spare, w, log[0] and log[1].
const names: List<Text> = ["a", "b", "spare", "w"]
const spare = 2
const working = 3
const log_start = 4

const declarations =
  "lasting a; lasting b = 1; lasting spare may differ; working w; lasting log[2]\n"

pub const max_steps = 30

type Line =
  | set(cell: Int, value: Int)
  | add(cell: Int, source: Int, amount: Int)
  | append(source: Int)
  | assert_below(cell: Int, bound: Int)
  | if_below(cell: Int, bound: Int, yes: List<Line>, no: List<Line>)
  | while_below(cell: Int, bound: Int, body: List<Line>)
  | checkpoint
  | task(body: List<Line>)
  | commit

pub type Sample { recovery: List<Line>, body: List<Line>, undoes_writes: Bool = false }

// Returns the same script on a device whose cuts undo every write since the restart point, so that
// none can be repeated and no record can be torn.
pub fn Sample.undoing_writes(self) -> Sample { Sample { ..self, undoes_writes: true } }

// Where a block is decides what it may hold.
type Setting = plain | recovery | task

fn random_block(edit rng: random.Rng, setting: Setting, depth: Int, most: Int) -> List<Line> {
  var lines = List<Line>()
  for _ in 0..1 + rng.below(most) {
    cell = rng.below(names.size)
    other = rng.below(names.size)
    lines.push(match rng.below(13) {
      0 | 1 if setting == :plain => :checkpoint
      2 | 3 | 4 if setting != :task and depth > 0 =>
        :task(random_block(edit rng, :task, depth - 1, 2))
      5 | 6 if depth > 0 => {
        yes = random_block(edit rng, setting, depth - 1, 2)
        no = random_block(edit rng, setting, depth - 1, 1)
        :if_below(cell, 1 + rng.below(2), yes, no)
      }
      7 if depth > 0 => {
        body = random_block(edit rng, setting, depth - 1, 2)
        :while_below(cell, 2, body + [Line.add(cell, cell, 1)])
      }
      8 => :assert_below(cell, 2 + rng.below(2))
      9 => :append(other)
      10 => :add(cell, cell, 1)
      11 => :add(cell, other, rng.below(3) - 1)
      else => :set(cell, rng.below(3))
    })
  }

  lines
}

pub fn sample(seed: u64) -> Sample {
  var rng = random.new(seed)
  repair = random_block(edit rng, :recovery, 1, 2)
  recovery: List<Line> = match rng.below(3) {
    0 => []
    1 => repair
    // Few scripts fail only after several cuts, unless they count them.
    else => [:add(spare, spare, 1), :if_below(spare, 2 + rng.below(2), [], repair)]
  }

  Sample { recovery, body: random_block(edit rng, :plain, 2, 4) }
}

// Returns a script that does more after a checkpoint, and ends in an assertion that it takes two
// variables to break. Few others stop long after a cut, or only after two.
pub fn longer_sample(seed: u64) -> Sample {
  var rng = random.new(seed)
  more = random_block(edit rng, :plain, 1, 2)
  assertion = Line.assert_below(rng.below(names.size), 2)
  last: Line = if rng.below(2) == 0 {
    :if_below(rng.below(names.size), 1, [assertion], [])
  } else {
    :if_below(rng.below(names.size), 2, [], [assertion])
  }

  start = sample(seed +% 1)
  Sample { ..start, body: start.body + [Line.checkpoint] + more + [last] }
}

fn block_text(lines: [Line]) -> Text {
  lines
    .map(line => match line {
      :set(cell, value) => "{names[cell]} = {value}\n"
      :add(cell, source, amount) => "{names[cell]} = {names[source]} + {amount}\n"
      :append(source) => "log[a] = {names[source]}\n"
      :assert_below(cell, bound) => "assert {names[cell]} < {bound}\n"
      :if_below(cell, bound, yes, no) =>
        "if {names[cell]} < {bound} \{\n{block_text(yes)}} else \{\n{block_text(no)}}\n"
      :while_below(cell, bound, body) => "while {names[cell]} < {bound} \{\n{block_text(body)}}\n"
      :checkpoint => "checkpoint\n"
      :task(body) => "task \{\n{block_text(body)}}\n"
      :commit => panic("only the interpreter adds a commit")
    })
    .join("")
}

pub fn Sample.source(self) -> Text {
  "{declarations}recover \{\n{block_text(@recovery)}}\n{block_text(@body)}"
}

// `steps` counts those since the last cut.
pub data Outcome { has_finished: Bool, steps: Int, cells: List<Int> }

const first_cells: List<Int> = [0, 1, 0, 0, 0, 0]

type Device {
  cells: List<Int> = first_cells,
  at_restart_point: List<Int> = first_cells,
  before_task: List<Int>? = none,
  saved: List<Line>,
  to_do: List<Line>,
  to_recover: List<Line> = [],
}

// Takes one step, and returns false if it can't be completed.
fn Device.step(edit self) -> Bool {
  is_recovering = not @to_recover.is_empty()
  edit to_do = if is_recovering { @to_recover } else { @to_do }
  line = to_do.remove(0)
  match line {
    :set(cell, value) => @cells[cell] = value
    :add(cell, source, amount) => @cells[cell] = @cells[source] + amount
    :append(source) => {
      if not 0 <= @cells[0] < 2 { return false }
      @cells[log_start + @cells[0]] = @cells[source]
    }
    :assert_below(cell, bound) => return @cells[cell] < bound
    :if_below(cell, bound, yes, no) => to_do = (if @cells[cell] < bound { yes } else { no }) + to_do
    :while_below(cell, bound, body) => if @cells[cell] < bound { to_do = body + [line] + to_do }
    :checkpoint => @saved = to_do
    :task(body) => {
      if not is_recovering { @saved = [line] + to_do }
      @before_task = @cells
      to_do = body + [Line.commit] + to_do
    }
    :commit => {
      if not is_recovering { @saved = to_do }
      @before_task = none
    }
  }

  if line is :checkpoint | :task(_) | :commit and not is_recovering { @at_restart_point = @cells }
  true
}

fn Device.lose_power(edit self) {
  if @before_task.take() is some(cells) { @cells = cells }
  @cells[working] = 0
}

// Every cut has to be one that the run gets to.
pub fn Sample.run(self, cuts: [Int]) -> Outcome {
  var device = Device { saved: @body, to_do: @body }
  for steps in cuts {
    for _ in 0..steps { expect device.step() }
    if @undoes_writes {
      device.before_task = none
      device.cells = device.at_restart_point
    }

    device.lose_power()
    device.to_do = device.saved
    device.to_recover = @recovery
  }

  var steps = 0, has_finished = true
  while has_finished and device.to_recover.size + device.to_do.size > 0 {
    if steps < max_steps and device.step() { steps += 1 } else { has_finished = false }
  }

  device.lose_power()
  Outcome { has_finished, steps, cells: device.cells }
}

pub fn Sample.fails_with(self, cuts: [Int]) -> Bool {
  normal = @run([])
  outcome = @run(cuts)
  not outcome.has_finished
    or [0, 1, 2, 3, 4, 5].any(cell => cell != spare and outcome.cells[cell] != normal.cells[cell])
}

// Tries every way of adding up to `more` cuts, with no shortcuts.
pub fn Sample.can_fail(self, cuts: [Int], more: Int) -> Bool {
  if @fails_with(cuts) { return true }
  if more == 0 { return false }
  for steps in 0..=@run(cuts).steps {
    if @can_fail(cuts + [steps], more - 1) { return true }
  }

  false
}
