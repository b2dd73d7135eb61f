// A memory holds a number in each cell. Only cells that were written take up room, so the size of
// an array costs nothing.
import ./contents { Contents }
import ./scripts { VariableId }

pub data Cell { variable: VariableId, index: Int }
pub data Entry { cell: Cell, value: Int }

pub type Memory { pub readonly written: Map<Cell, Int> = Map() }

pub fn Memory.new() -> Memory { Memory {} }

pub fn Memory.get(self, cell: Cell) -> Int { @written.get(cell) else 0 }

pub fn Memory.set(edit self, cell: Cell, value: Int) { @written[cell] = value }

pub fn Memory.set_all(edit self, changes: Memory) {
  claim every cell: Cell {
    @get(cell)
      == if changes.written.has(cell) { changes.written[cell] } else { (old self).get(cell) }
  }

  for cell, value in changes.written { @written[cell] = value }
}

// Returns the cells that aren't 0, in the order of their declarations. Two memories that read the
// same have the same entries.
pub fn Memory.entries(self) -> List<Entry> {
  claim Contents.blank().set_all(result) == @contents()

  var entries =
    @written.filter_map((cell, value) => if value != 0 { Entry { cell, value } } else { none })
  entries.sort_by(entry => (Int(entry.cell.variable), entry.cell.index))
  proof contents.same_if_read_alike(Contents.blank().set_all(entries), @contents())
  entries
}

pub spec fn Memory.contents(self) -> Contents {
  opaque

  claim every cell: Cell { result.get(cell) == @get(cell) }

  @laid_over(Contents.blank())
}

// What another memory would read as, after this one's writes.
pub spec fn Memory.laid_over(self, base: Contents) -> Contents {
  opaque

  claim every cell: Cell { result.get(cell) == (@written.get(cell) else base.get(cell)) }

  base.set_all(@written.entry_list().map(item => Entry { cell: item.key, value: item.value }))
}
