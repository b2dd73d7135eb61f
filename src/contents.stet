// What a memory reads as, for proofs. It leaves out the order of the writes and any 0 that was
// written, so two memories that read the same have the very same Contents.
import ./memory { Cell, Entry }

pub spec type Contents { entries: List<Entry> }
  claim is_tidy(@entries)

pub spec fn Contents.blank() -> Contents {
  claim every cell: Cell { result.get(cell) == 0 }

  Contents { entries: [] }
}

pub spec fn Contents.get(self, cell: Cell) -> Int {
  claim Int.min_value() <= result <= Int.max_value()

  value_in(@entries, cell)
}

pub spec fn Contents.set(self, entry: Entry) -> Contents {
  opaque

  claim every cell: Cell {
    result.get(cell) == if cell == entry.cell { entry.value } else { @get(cell) }
  }

  Contents { entries: inserted(@entries, entry) }
}

pub spec fn Contents.set_all(self, entries: [Entry]) -> Contents {
  claim every cell: Cell {
    if entries.any(entry => entry.cell == cell) {
      entries.any(entry => entry.cell == cell and entry.value == result.get(cell))
    } else {
      result.get(cell) == @get(cell)
    }
  }

  last = entries.last() else return self
  @set_all(entries[..entries.size - 1]).set(last)
}

pub proof fn same_if_read_alike(one: Contents, other: Contents) {
  require every cell: Cell { one.get(cell) == other.get(cell) }
  claim one == other

  same_entries(one.entries, other.entries)
}

spec fn is_before(one: Cell, other: Cell) -> Bool {
  Int(one.variable) < Int(other.variable)
    or (one.variable == other.variable and one.index < other.index)
}

// The cells are in order, and none holds 0.
spec fn is_tidy(entries: [Entry]) -> Bool {
  first = entries.first() else return true
  first.value != 0 and starts_after(entries[1..], first.cell) and is_tidy(entries[1..])
}

spec fn starts_after(entries: [Entry], cell: Cell) -> Bool {
  entries.size == 0 or is_before(cell, entries[0].cell)
}

spec fn value_in(entries: [Entry], cell: Cell) -> Int {
  claim Int.min_value() <= result <= Int.max_value()
  claim if is_tidy(entries) and starts_after(entries, cell) { result == 0 }

  first = entries.first() else return 0
  if first.cell == cell { first.value } else { value_in(entries[1..], cell) }
}

spec fn inserted(entries: [Entry], entry: Entry) -> [Entry] {
  require is_tidy(entries)
  claim is_tidy(result)
  claim every cell: Cell {
    if starts_after(entries, cell) and is_before(cell, entry.cell) { starts_after(result, cell) }
  }

  claim every cell: Cell {
    value_in(result, cell) == if cell == entry.cell { entry.value } else { value_in(entries, cell) }
  }

  if entries.size > 0 and is_before(entries[0].cell, entry.cell) {
    return [entries[0]] + inserted(entries[1..], entry)
  }

  later = if starts_after(entries, entry.cell) { entries } else { entries[1..] }
  if entry.value == 0 { later } else { [entry] + later }
}

proof fn same_entries(one: [Entry], other: [Entry]) {
  require is_tidy(one), is_tidy(other)
  require every cell: Cell { value_in(one, cell) == value_in(other, cell) }
  claim one == other

  if one.size > 0 { prove value_in(other, one[0].cell) == one[0].value }
  if other.size > 0 { prove value_in(one, other[0].cell) == other[0].value }
  if one.size > 0 and other.size > 0 { same_entries(one[1..], other[1..]) }
}
