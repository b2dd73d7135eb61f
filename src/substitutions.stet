// Puts values into a statement, in place of its reads of some variables.
import ./machines { Machine }
import ./memory { Cell }
import ./scripts { Action, Expression, Operation, Place, Script, VariableId }

// `machine` is about to run the statement, and works out which cell each read is of.
pub data Substitution {
  script: read Script,
  machine: read Machine,
  variables: read Set<VariableId>,
}

// Returns the action with `value_of` each cell of the variables that it would read.
pub fn Substitution.in_action(self, action: Action, value_of: fn(Cell) -> Int) -> Action {
  match action {
    :assign(place, value) => :assign(@in_place(place, value_of), @in_expression(value, value_of))
    :assert(condition) => :assert(@in_expression(condition, value_of))
    :branch(condition) => :branch(@in_expression(condition, value_of))
    :checkpoint | :begin_task | :commit_task => action
  }
}

fn Substitution.in_place(self, place: Place, value_of: fn(Cell) -> Int) -> Place {
  Place { variable: place.variable, index: @in_expression(place.index, value_of) }
}

fn Substitution.in_expression(
  self,
  expression: Expression,
  value_of: fn(Cell) -> Int,
) -> Expression {
  match expression {
    :number(_) => expression
    :load(original) => {
      place = @in_place(original, value_of)
      if not @variables.has(place.variable) { return :load(place) }

      // A read that's at fault is left for the machine, which may never get to it.
      cell = @machine.locate(@script, place) catch _ { return :load(place) }
      :number(value_of(cell))
    }
    :chain(first, rest) => {
      operations = rest.map(operation => Operation {
        ..operation,
        operand: @in_expression(operation.operand, value_of),
      })

      :chain(@in_expression(first, value_of), operations)
    }
  }
}
