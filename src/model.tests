// Random scripts, and a plain interpreter for them that shares nothing with the real one. It works
// on a list of the statements that are left to do, and undoes a task where the real one holds it.
import random
import ./formulas {
  Formula, Target, Trouble, a, b, log_start, random_formula, random_target, spare, w,
}
import ./layouts { Layout, random_layout }

pub const max_steps = 30

type Line =
  | set(Target, Formula)
  | update(Target, symbol: Text, Formula)  // With `+=` or `-=`.
  | assert(Formula)
  | choose(Formula, yes: List<Line>, no: List<Line>)
  | repeat(Formula, body: List<Line>)
  | checkpoint
  | task(body: List<Line>)
  | commit
  | store_byte(cell: Int, place: Int, byte: u8)

pub type Sample {
  recovery: List<Line>,
  body: List<Line>,
  undoes_writes: Bool = false,
  // The type of each cell that has one.
  layouts: Map<Int, Layout> = Map(),
  // Each cell that's given to `--set`, with its value, in order.
  settings: List<(Int, Int)> = [],
}

// Returns the same script with types for most of its lasting variables.
pub fn Sample.with_types(self, seed: u64) -> Sample {
  var rng = random.new(~seed), sample = self
  for cell in [a, b, spare, log_start] {
    if rng.below(6) > 0 { sample.layouts[cell] = random_layout(edit rng) }
  }

  if sample.layouts.get(log_start) is some(layout) { sample.layouts[log_start + 1] = layout }

  sample
}

// Returns the same script with a few settings that fit, of which some may be for one cell.
pub fn Sample.with_settings(self, seed: u64) -> Sample {
  var rng = random.new(seed +% 3), sample = self
  for _ in 0..1 + rng.below(4) {
    cell = [a, b, spare, log_start, log_start + 1][rng.below(5)]
    values = [0, 1, 2, -1, 127, -128, 255, 256, 65_535]
    fitting = values.filter(value => @layouts.get(cell)?.holds(value) else true)
    sample.settings.push((cell, fitting[rng.below(fitting.size)]))
  }

  sample
}

pub fn Sample.setting_texts(self) -> List<Text> {
  @settings.map(((cell, value)) => "{["a", "b", "spare", "w", "log[0]", "log[1]"][cell]}={value}")
}

// Returns the same script on a device whose cuts undo every write since the restart point, so that
// none can be repeated and no record can be left half written.
pub fn Sample.undoing_writes(self) -> Sample { Sample { ..self, undoes_writes: true } }

// Where a block is decides what it may hold.
type BlockKind = plain | recovery | task

fn value_of(cell: Int) -> Formula { :read(:plain(cell)) }

fn add(cell: Int, source: Int, amount: Int) -> Line {
  :set(:plain(cell), :binary(value_of(source), "+", :number(amount)))
}

fn below(cell: Int, bound: Int) -> Formula { :binary(value_of(cell), "<", :number(bound)) }

// These blocks only count and compare, so that most of them run to the end.
fn random_block(edit rng: random.Rng, kind: BlockKind, depth: Int, most: Int) -> List<Line> {
  var lines = List<Line>()
  for _ in 0..1 + rng.below(most) {
    cell = rng.below(formulas.plain_count)
    other = rng.below(formulas.plain_count)
    lines.push(match rng.below(13) {
      0 | 1 if kind == :plain => :checkpoint
      2 | 3 | 4 if kind != :task and depth > 0 => :task(random_block(edit rng, :task, depth - 1, 2))
      5 | 6 if depth > 0 => {
        yes = random_block(edit rng, kind, depth - 1, 2)
        no = random_block(edit rng, kind, depth - 1, 1)
        :choose(below(cell, 1 + rng.below(2)), yes, no)
      }
      7 if depth > 0 => {
        body = random_block(edit rng, kind, depth - 1, 2)
        :repeat(below(cell, 2), body + [add(cell, cell, 1)])
      }
      8 => :assert(below(cell, 2 + rng.below(2)))
      9 => :set(:log(value_of(a)), value_of(other))
      10 => add(cell, cell, 1)
      11 => add(cell, other, rng.below(3) - 1)
      else => :set(:plain(cell), :number(rng.below(3)))
    })
  }

  lines
}

// These blocks use every kind of statement, variable and operator.
fn varied_block(edit rng: random.Rng, kind: BlockKind, depth: Int, most: Int) -> List<Line> {
  var lines = List<Line>()
  for _ in 0..rng.below(most + 1) {
    formula = random_formula(edit rng, rng.below(3))
    lines.push(match rng.below(14) {
      0 | 1 if kind == :plain => :checkpoint
      2 | 3 if kind != :task and depth > 0 => :task(varied_block(edit rng, :task, depth - 1, 3))
      4 | 5 if depth > 0 => {
        yes = varied_block(edit rng, kind, depth - 1, 3)
        :choose(formula, yes, varied_block(edit rng, kind, depth - 1, 2))
      }
      6 if depth > 0 => {
        cell = rng.below(formulas.plain_count)
        body = varied_block(edit rng, kind, depth - 1, 3)
        :repeat(below(cell, 2), body + [Line.update(:plain(cell), "+", :number(1))])
      }
      7 => :assert(:binary(formula, "!=", :number(2)))
      8 | 9 => :update(random_target(edit rng, 1), ["+", "-"][rng.below(2)], formula)
      else => :set(random_target(edit rng, 1), formula)
    })
  }

  lines
}

// Returns a `recover` block that counts the cuts, and only runs these lines from the given one on.
fn after_boots(count: Int, take lines: List<Line>) -> List<Line> {
  [add(spare, spare, 1), :choose(below(spare, count), [], lines)]
}

pub fn sample(seed: u64) -> Sample {
  var rng = random.new(seed)
  repair = random_block(edit rng, :recovery, 1, 2)
  recovery: List<Line> = match rng.below(3) {
    0 => []
    1 => repair
    // Few scripts fail only after several cuts, unless they count them.
    else => after_boots(2 + rng.below(2), repair)
  }

  Sample { recovery, body: random_block(edit rng, :plain, 2, 4) }
}

// Returns a script that does more after a checkpoint, and ends in an assertion that it takes two
// variables to break. Few others stop long after a cut, or only after two.
pub fn longer_sample(seed: u64) -> Sample {
  var rng = random.new(seed)
  more = random_block(edit rng, :plain, 1, 2)
  assertion = Line.assert(below(rng.below(formulas.plain_count), 2))
  last: Line = if rng.below(2) == 0 {
    :choose(below(rng.below(formulas.plain_count), 1), [assertion], [])
  } else {
    :choose(below(rng.below(formulas.plain_count), 2), [], [assertion])
  }

  start = sample(seed +% 1)
  Sample { ..start, body: start.body + [Line.checkpoint] + more + [last] }
}

// Returns a script that may use any part of the language.
pub fn varied_sample(seed: u64) -> Sample {
  var rng = random.new(seed)
  recovery: List<Line> = if rng.below(2) == 0 {
    []
  } else {
    varied_block(edit rng, :recovery, 2, 2)
  }

  Sample { recovery, body: varied_block(edit rng, :plain, 2, 6) }
}

// Returns a script whose repair only starts after several cuts. Its count of them then stands
// still, so the script may well survive any number.
pub fn patient_sample(seed: u64) -> Sample {
  var rng = random.new(seed)
  count = add(spare, spare, 1)
  repair = random_block(edit rng, :recovery, 1, 2)
  Sample {
    recovery: [:choose(below(spare, 2 + rng.below(5)), [count], repair)],
    body: random_block(edit rng, :plain, 2, 3),
  }
}

// Returns a loop of several turns in which `a` keeps coming back to the same values. There's no
// restart point in it, and `recover` may insist that `a` isn't 1.
pub fn cycling_sample(seed: u64) -> Sample {
  var rng = random.new(seed), turn = List<Line>()
  for _ in 0..1 + rng.below(3) {
    turn.push(match rng.below(6) {
      0 | 1 => :set(
        :plain(a),
        :binary(:binary(value_of(a), "+", :number(1)), "%", :number(2 + rng.below(2))),
      )
      2 => :set(:plain(a), :number(rng.below(3)))
      3 => add(a, w, 0)
      4 => :set(:log(:binary(value_of(a), "%", :number(2))), value_of([a, b][rng.below(2)]))
      else => :choose(below(a, 1), [:set(:plain(a), :number(1))], [:set(:plain(a), :number(0))])
    })
  }

  turn.insert(rng.below(turn.size + 1), add(b, b, 1))
  Sample {
    recovery: if rng.below(3) == 0 {
      [:assert(:binary(value_of(a), "!=", :number(1)))]
    } else {
      []
    },
    body: [:set(:plain(w), :number(2)), :checkpoint, :repeat(below(b, 3 + rng.below(4)), turn)],
  }
}

// Returns a condition on one or two lasting cells, which holds at first.
fn random_rule(edit rng: random.Rng) -> Formula {
  slot = Formula.read(:log(:number(rng.below(2))))
  match rng.below(5) {
    0 => :opposite(value_of(a))
    1 => :binary(value_of(a), "<", value_of(b))
    2 => :binary(value_of(a), "==", slot)
    3 => :binary(:binary(slot, "+", :number(1)), "==", value_of(b))
    else => :opposite(:read(:log(:binary(value_of(a), "%", :number(2)))))
  }
}

// Returns a script whose `recover` insists on some rules, in any way that can stop it or hang. The
// writes that break and mend them may have any number of restart points between them.
pub fn guarded_sample(seed: u64) -> Sample {
  var rng = random.new(seed), recovery = List<Line>(), body = List<Line>()
  if rng.below(4) == 0 { recovery.push(add(spare, spare, 1)) }
  for _ in 0..1 + rng.below(2) {
    var rule = random_rule(edit rng)
    if rng.below(2) == 0 {
      rule = :binary(rule, ["and", "or"][rng.below(2)], random_rule(edit rng))
    }

    recovery.append(match rng.below(6) {
      0 => [:repeat(:opposite(rule), [])]
      1 => [:set(:plain(w), :binary(:number(1), "/", rule))]
      2 => [:choose(rule, [], [:assert(:truth(false))])]
      3 => [:set(:plain(w), rule), :assert(value_of(w))]
      else => [:assert(rule)]
    })
  }

  for _ in 0..3 + rng.below(4) {
    var writes = List<Line>()
    for _ in 0..1 + rng.below(2) {
      writes.push(match rng.below(6) {
        0 | 1 => :set(:plain(a), :number(rng.below(2)))
        2 => add(b, [a, b][rng.below(2)], 1)
        3 => :set(:log(:number(rng.below(2))), value_of(a))
        4 => :set(:log(:number(rng.below(2))), :number(rng.below(2)))
        else => add(spare, spare, 1)
      })
    }

    body.append(match rng.below(4) {
      0 => writes
      1 => writes + [Line.checkpoint]
      else => [:task(writes)]
    })
  }

  if rng.below(4) == 0 { body = [:repeat(below(w, 2), body[..3] + [add(w, w, 1)])] }
  Sample { recovery, body }
}

// Returns a script with types, that may use any part of the language.
pub fn typed_sample(seed: u64) -> Sample { varied_sample(seed).with_types(seed) }

// Returns a script with types that counts in large steps, so that most of its writes can be torn.
pub fn tearing_sample(seed: u64) -> Sample {
  var rng = random.new(seed +% 2)
  unit = [128, 200, 255, 257, 300][rng.below(5)]
  start = if rng.below(2) == 0 { sample(seed) } else { longer_sample(seed) }
  var recovery = scaled(start.recovery, unit)
  if rng.below(3) == 0 {
    rest = Formula.binary(value_of([a, b, spare][rng.below(3)]), "%", :number(unit))
    recovery.push(:assert(:binary(rest, "<=", :number(1))))
  }

  Sample { recovery, body: scaled(start.body, unit) }.with_types(seed)
}

fn scaled(lines: [Line], unit: Int) -> List<Line> {
  lines.map(line => match line {
    :set(target, value) => :set(target.scaled(unit), value.scaled(unit))
    :assert(condition) => :assert(condition.scaled(unit))
    :choose(condition, yes, no) =>
      :choose(condition.scaled(unit), scaled(yes, unit), scaled(no, unit))
    :repeat(condition, body) => :repeat(condition.scaled(unit), scaled(body, unit))
    :task(body) => :task(scaled(body, unit))
    else => line
  })
}

// Returns so many scripts of one kind, the same ones each time.
pub fn draw(count: Int, kind: fn(u64) -> Sample) -> List<Sample> {
  List.filled_by(count, seed => kind(u64(seed)))
}

fn block_text(lines: [Line]) -> Text {
  lines
    .map(line => match line {
      :set(target, value) => "{target.source()} = {value.source()}\n"
      :update(target, symbol, value) => "{target.source()} {symbol}= {value.source()}\n"
      :assert(condition) => "assert {condition.source()}\n"
      :choose(condition, yes, no) => {
        rest = if no is [:choose(_, _, _)] { block_text(no) } else { "\{\n{block_text(no)}}\n" }
        "if {condition.source()} \{\n{block_text(yes)}} else {rest}"
      }
      :repeat(condition, body) => "while {condition.source()} \{\n{block_text(body)}}\n"
      :checkpoint => "checkpoint\n"
      :task(body) => "task \{\n{block_text(body)}}\n"
      :commit | :store_byte(_, _, _) => panic("only the interpreter adds these")
    })
    .join("")
}

pub fn Sample.source(self) -> Text {
  "lasting a{@type_of(a)}; lasting b{@type_of(b)} = 1; lasting spare{@type_of(spare)} may differ; "
    + "working w; lasting log[2]{@type_of(log_start)}; working buffer[2]\n"
    + "recover \{\n{block_text(@recovery)}}\n{block_text(@body)}"
}

fn Sample.type_of(self, cell: Int) -> Text { @layouts.get(cell)?.source() else "" }

// `steps` counts those since the last cut.
pub data Outcome { trouble: Trouble?, steps: Int, cells: List<Int> }

const first_cells: List<Int> = [0, 1, 0, 0, 0, 0, 0, 0]

type Device {
  layouts: Map<Int, Layout>,
  cells: List<Int>,
  at_restart_point: List<Int>,
  before_task: List<Int>? = none,
  saved: List<Line>,
  to_do: List<Line>,
  to_recover: List<Line> = [],
}

// Takes one step, or fails with the Trouble that keeps it from being completed.
fn Device.step(edit self) {
  is_recovering = not @to_recover.is_empty()
  edit to_do = if is_recovering { @to_recover } else { @to_do }
  if to_do[0] is :update(target, symbol, value) {
    to_do[0] = :set(target, :binary(:read(target), symbol, value))
  }

  // Outside a task, a write to a typed cell is replaced by one for each of its bytes.
  if to_do[0] is :set(target, formula) and @layouts.get(target.cell(@cells)) is some(layout) {
    cell = target.cell(@cells)
    value = formula.value(@cells)
    if not layout.holds(value) { fail Trouble.does_not_fit }
    if @before_task is none {
      bytes = layout.bytes(value)
      to_do =
        List.filled_by(bytes.size, place => Line.store_byte(cell, place, bytes[place])) + to_do[1..]
    }
  }

  line = to_do.remove(0)
  match line {
    :set(target, value) => {
      cell = target.cell(@cells)
      @cells[cell] = value.value(@cells)
    }
    :update(_, _, _) => panic("it was turned into a plain write")
    :store_byte(cell, place, byte) => {
      var bytes = @layouts[cell].bytes(@cells[cell])
      bytes[place] = byte
      @cells[cell] = @layouts[cell].number(bytes)
    }
    :assert(condition) => if condition.value(@cells) == 0 { fail Trouble.broken_assertion }
    :choose(condition, yes, no) =>
      to_do = (if condition.value(@cells) != 0 { yes } else { no }) + to_do
    :repeat(condition, body) => if condition.value(@cells) != 0 { to_do = body + [line] + to_do }
    :checkpoint => @saved = to_do
    :task(body) => {
      if not is_recovering { @saved = [line] + to_do }
      @before_task = @cells
      to_do = body + [Line.commit] + to_do
    }
    :commit => {
      if not is_recovering { @saved = to_do }
      @before_task = none
    }
  }

  if line is :checkpoint | :task(_) | :commit and not is_recovering { @at_restart_point = @cells }
}

fn Device.lose_power(edit self) {
  if @before_task.take() is some(cells) { @cells = cells }
  for cell in formulas.working_cells { @cells[cell] = 0 }
}

// Returns the device as the power comes on after these cuts, which the run has to get to.
fn Sample.after(self, cuts: [Int]) -> Device {
  var cells = first_cells
  for (cell, value) in @settings { cells[cell] = value }

  var device = Device {
    layouts: @layouts,
    cells,
    at_restart_point: cells,
    saved: @body,
    to_do: @body,
  }

  for steps in cuts {
    for _ in 0..steps {
      device.step() catch _ { panic("the run stops before this cut") }
    }

    if @undoes_writes {
      device.before_task = none
      device.cells = device.at_restart_point
    }

    device.lose_power()
    device.to_do = device.saved
    device.to_recover = @recovery
  }

  device
}

pub fn Sample.cells_after(self, cuts: [Int]) -> List<Int> { @after(cuts).cells }

pub fn Sample.run(self, cuts: [Int]) -> Outcome {
  var device = @after(cuts)
  var steps = 0, trouble: Trouble? = none
  while trouble is none and device.to_recover.size + device.to_do.size > 0 {
    {
      if steps == max_steps { fail Trouble.out_of_steps }
      device.step()
      steps += 1
    } catch found {
      trouble = found
    }
  }

  device.lose_power()
  Outcome { trouble, steps, cells: device.cells }
}

// Returns whether `recover` gets to its end after the last of these cuts.
pub fn Sample.recovers(self, cuts: [Int]) -> Bool {
  var device = @after(cuts)
  for _ in 0..max_steps {
    if device.to_recover.is_empty() { break }
    device.step() catch _ { return false }
  }

  device.to_recover.is_empty()
}

pub fn Sample.fails_with(self, cuts: [Int]) -> Bool {
  normal = @run([])
  outcome = @run(cuts)
  outcome.trouble is not none
    or any cell, value in outcome.cells { cell != spare and value != normal.cells[cell] }
}

// Tries every way of adding up to `more` cuts, with no shortcuts.
pub fn Sample.can_fail(self, cuts: [Int], more: Int) -> Bool {
  if @fails_with(cuts) { return true }
  if more == 0 { return false }
  for steps in 0..=@run(cuts).steps {
    if @can_fail(cuts + [steps], more - 1) { return true }
  }

  false
}

pub type Fate = fails_after(cuts: Int) | survives_any_number | unsettled

// Tries a cut at every step, from every state that up to `most` cuts can restart the device in.
pub fn Sample.fate(self, most: Int) -> Fate {
  var known = Set<(List<Int>, Text)>(), latest: List<List<Int>> = [[]]
  for count in 1..=most {
    for earlier in replace(edit latest, []) {
      for steps in 0..=@run(earlier).steps {
        cuts = earlier + [steps]
        device = @after(cuts)
        if not known.add((device.cells, block_text(device.saved))) { continue }
        if @fails_with(cuts) { return :fails_after(count) }
        latest.push(cuts)
      }
    }

    if latest.is_empty() { return :survives_any_number }
  }

  :unsettled
}
