// Gives each lasting memory that the search comes across a number, so that two can be compared at
// once, however many cells they have. Restarts go over the same writes again and again, so the
// catalog remembers where each change leads, and only reads a whole memory if the change is new.
import ./contents { Contents }
import ./memory { Cell, Entry, Memory }

// What each number stands for.
pub spec data Legend { memories: List<Contents> }

pub spec fn Legend.get(self, number: Int) -> Contents? { @memories.get(number) }

pub type Catalog {
  // The memory that's being followed, and its number.
  memory: Memory = Memory(),
  pub readonly number: Int = 0,
  numbers: Map<List<Entry>, Int> = Map.of_pairs([([], 0)]),
  // The memory that some changes turn another into.
  successors: Map<(Int, List<Entry>), Int> = Map(),
  pub readonly legend: ProofOnly<Legend> = proof_only(Legend { memories: [Contents.blank()] }),
}
  claim @legend.memories.size == @numbers.size
  claim every entries, number in @numbers {
    @legend.get(number) == Contents.blank().set_all(entries)
  }
  claim every change, number in @successors {
    @legend.get(change.0) is some(before) and @legend.get(number) == before.set_all(change.1)
  }

pub fn Catalog.new() -> Catalog { Catalog {} }

pub spec fn Catalog.is_at(self, followed: Contents) -> Bool {
  @memory.contents() == followed and @legend.get(@number) == followed
}

pub spec fn Catalog.extends(self, earlier: Catalog) -> Bool {
  earlier.legend.memories.is_prefix_of(@legend.memories)
}

// Begins to follow another memory.
pub fn Catalog.start_at(edit self, memory: Memory) {
  claim @is_at(memory.contents()) and @extends(old self)

  @memory = memory
  @look_up()
}

// Catches up with the memory that's followed, which has only changed in these cells, if at all.
pub fn Catalog.follow(edit self, memory: Memory, cells: [Cell]) {
  proved require @legend.get(@number) is some(before)
    and @is_at(before)
    and every cell: Cell { cells.has(cell) or before.get(cell) == memory.get(cell) }
  claim @is_at(memory.contents()) and @extends(old self)

  spec before = @memory.contents()
  var changes = List<Entry>()
  for done, cell in cells {
    invariant every other: Cell {
      @memory.get(other) == before.set_all(changes).get(other)
        and (cells[done..].has(other) or @memory.get(other) == memory.get(other))
    }

    entry = Entry { cell, value: memory.get(cell) }
    if @memory.get(cell) != entry.value {
      @memory.set(cell, entry.value)
      changes.push(entry)
    }
  }

  proof contents.same_if_read_alike(@memory.contents(), memory.contents())
  proof contents.same_if_read_alike(@memory.contents(), before.set_all(changes))
  if changes.is_empty() { return }

  change = (@number, changes)
  if @successors.get(change) is some(number) {
    @number = number
  } else {
    @look_up()
    @successors[change] = @number
  }
}

fn Catalog.look_up(edit self) {
  count = @numbers.size
  @number = @numbers.get_or_insert(@memory.entries(), count)
  if @number == count {
    @legend = proof_only(Legend { memories: @legend.memories + [@memory.contents()] })
  }
}
