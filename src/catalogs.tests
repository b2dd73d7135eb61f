import ./scripts { VariableId }

type Small = Int where 0 <= it <= 2

// Some cells and their new values, and whether the catalog starts afresh after them.
type Turn { writes: List<(Small, Small)>, is_restart: Bool }

test "two memories have one number just if they read the same" (turns: List<Turn>) {
  var catalog = Catalog(), memory = Memory(), values = [0; 3]
  var numbered: List<([Int; 3], Int)> = [(values, catalog.number)]
  for turn in turns {
    var cells = List<Cell>()
    for (index, value) in turn.writes {
      cell = Cell { variable: VariableId(0), index }
      cells.push(cell)
      memory.set(cell, value)
      values[index] = value
    }

    if turn.is_restart { catalog.start_at(memory) } else { catalog.follow(memory, cells) }
    for (earlier, number) in numbered { expect (earlier == values) == (number == catalog.number) }
    numbered.push((values, catalog.number))
  }
}
