// A table of survey counts, with a category for each row and each column.

pub type Count = Int where it >= 0
pub data Cell { row: Size, column: Size }
pub type Axis = row | column

// A whole row or a whole column.
pub data Line { axis: Axis, index: Size }

// `heading` is the text in the top left corner, which says what the rows are.
pub data Table {
  heading: Text,
  row_names: List<Text>,
  column_names: List<Text>,
  counts: List<List<Count>>,
} where counts.size == row_names.size, every row in counts { row.size == column_names.size }

pub fn Table.height(self) -> Size { @row_names.size }
pub fn Table.width(self) -> Size { @column_names.size }
pub fn Table.count(self, cell: Cell) -> Count { @counts[cell.row][cell.column] }

pub fn Table.row_total(self, row: Size) -> Int { @counts[row].sum() }
pub fn Table.column_total(self, column: Size) -> Int { @counts.sum(row => row[column]) }
pub fn Table.grand_total(self) -> Int { @counts.sum(row => row.sum()) }
