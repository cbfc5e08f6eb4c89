// A table under review, and which of its cells are hidden.
import ./survey { Cell, Table }

// The smallest count, apart from 0, that may be published.
pub type Threshold = Int where it >= 2, "has to be at least 2"

pub const default_threshold: Threshold = 5

// Small counts are always hidden. `chosen` has the other cells that are hidden to protect them.
pub data Draft { survey: Table, threshold: Threshold, chosen: Set<Cell> = Set() }

pub fn Draft.is_small(self, count: Int) -> Bool { 0 < count < @threshold }
pub fn Draft.is_sensitive(self, cell: Cell) -> Bool { @is_small(@survey.count(cell)) }
pub fn Draft.is_hidden(self, cell: Cell) -> Bool { @is_sensitive(cell) or @chosen.has(cell) }

pub fn Draft.sensitive_cells(self) -> List<Cell> {
  @survey.cells().filter(cell => @is_sensitive(cell))
}

pub fn Draft.hidden_cells(self) -> List<Cell> { @survey.cells().filter(cell => @is_hidden(cell)) }

pub fn Draft.with_hidden(take self, cells: [Cell]) -> Draft {
  @chosen.extend(cells)
  self
}
