// A script that has been parsed: its variables, and its statements with the links between them.
import ./formats { Format }

pub type VariableId = index of Script.variables
pub type StatementId = index of Script.statements

pub data Script {
  variables: List<Variable> = [],
  statements: List<Statement> = [],
  start: StatementId? = none,
  // The first statement of the `recover` block.
  recovery: StatementId? = none,
}

pub type Variable {
  pub name: Text,
  pub is_lasting: Bool,
  pub array_size: Int?,
  // With no type, a cell has 64 bits, and a cut never splits a write to it.
  pub readonly format: Format?,
  // What some cells hold before the first run, by index. The rest hold 0, and take up no room.
  pub readonly initial: Map<Int, Int> = Map(),
  // Whether a run with cuts may leave other values here than the normal run does.
  pub may_differ: Bool = false,
}
  claim every _, value in @initial { fits(@format, value) }

pub fn Variable.new(name: Str, is_lasting: Bool, array_size: Int?, format: Format?) -> Variable {
  Variable { name, is_lasting, array_size, format }
}

// Whether two variables are the same, apart from their first values.
pub spec fn Variable.is_declared_like(self, other: Variable) -> Bool {
  @name == other.name
    and @is_lasting == other.is_lasting
    and @array_size == other.array_size
    and @format == other.format
    and @may_differ == other.may_differ
}

pub spec fn fits(format: Format?, value: Int) -> Bool {
  if format is some(typed) { typed.can_hold(value) } else { true }
}

// A first value is outside the range of its variable's type.
pub data Misfit { message: Text }

pub fn Variable.set_first_value(edit self, index: Int, value: Int) {
  if @format is some(format) and not format.can_hold(value) {
    fail Misfit { message: "{value} doesn't fit in {format.number_type.name}" }
  }

  @initial[index] = value
}

// Running a statement is one step. A link is none where the script or its `recover` block ends.
pub data Statement {
  line: Int,
  text: Text,
  action: Action,
  // What to say if this assertion breaks.
  message: Text? = none,
  next: StatementId? = none,
  // Where a branch goes when its condition is false.
  otherwise: StatementId? = none,
  // The nearest test that decides whether this statement runs.
  guard: StatementId? = none,
}

pub type Action =
  | assign(Place, Expression)
  | assert(Expression)
  | branch(Expression)  // The test of an `if` or a `while`.
  | checkpoint
  | begin_task
  | commit_task

// A variable that isn't an array has only the index 0.
pub data Place { variable: VariableId, index: Expression }

pub type Expression =
  | number(Int)
  | load(Place)
  // Applies each operator in turn, from the left. It's a list so that a long sum isn't a deep tree.
  | chain(first: Expression, rest: List<Operation>)

pub data Operation { operator: Operator, operand: Expression }

// An operator with a higher precedence binds more tightly.
pub table Operator | symbol: Str | precedence: Int {
  either           | "or"        | 1
  both             | "and"       | 2
  equal            | "=="        | 3
  unequal          | "!="        | 3
  less             | "<"         | 3
  at_most          | "<="        | 3
  greater          | ">"         | 3
  at_least         | ">="        | 3
  plus             | "+"         | 4
  minus            | "-"         | 4
  times            | "*"         | 5
  divide           | "/"         | 5
  remainder        | "%"         | 5
}

pub fn binary(take left: Expression, operator: Operator, take right: Expression) -> Expression {
  :chain(left, [Operation { operator, operand: right }])
}

// Returns the same script with assertions that always hold.
pub fn Script.without_assertions(self, except: StatementId? = none) -> Script {
  var script = self
  for id: StatementId, edit statement in script.statements {
    if statement.action is :assert(_) and id != except { statement.action = :assert(:number(1)) }
  }

  script
}

// Returns the variables that the `recover` block may read.
pub fn Script.loaded_in_recovery(self) -> Set<VariableId> {
  var found = Set<VariableId>()
  var reached = Set<StatementId>()
  var links: List<StatementId?> = [@recovery]
  while not links.is_empty() {
    if links.remove(links.size - 1) is some(id) and reached.add(id) {
      statement = @statements[id]
      found.add_all(statement.action.loaded())
      links.extend([statement.next, statement.otherwise])
    }
  }

  found
}

// Returns the variables that an action may read.
pub fn Action.loaded(self) -> Set<VariableId> {
  var found = Set<VariableId>()
  match self {
    :assign(place, value) => {
      add_loaded(edit found, place.index)
      add_loaded(edit found, value)
    }
    :assert(condition) | :branch(condition) => add_loaded(edit found, condition)
    :checkpoint | :begin_task | :commit_task => {}
  }

  found
}

fn add_loaded(edit found: Set<VariableId>, expression: Expression) {
  match expression {
    :number(_) => {}
    :load(place) => {
      found.add(place.variable)
      add_loaded(edit found, place.index)
    }
    :chain(first, rest) => {
      add_loaded(edit found, first)
      for operation in rest { add_loaded(edit found, operation.operand) }
    }
  }
}
