// A table of survey counts, with a category for each row and each column.
import json { Json }

pub type Count = Int where it >= 0
pub data Cell { row: Size, column: Size }
pub type Axis = row | column

// A whole row or a whole column.
pub data Line { axis: Axis, index: Size }

pub table Axis.other(self) -> Axis {
  :row    => :column
  :column => :row
}

// The row or the column that this cell is in.
pub fn Cell.line(self, axis: Axis) -> Line {
  Line { axis, index: if axis is :row { @row } else { @column } }
}

// `heading` is the text in the top left corner, which says what the rows are.
pub data Table {
  heading: Text,
  row_names: List<Text>,
  column_names: List<Text>,
  counts: List<List<Count>>,
} where counts.size == row_names.size, every row in counts { row.size == column_names.size }

pub Table is Json

pub fn Table.height(self) -> Size { @row_names.size }
pub fn Table.width(self) -> Size { @column_names.size }
pub fn Table.count(self, cell: Cell) -> Count { @counts[cell.row][cell.column] }

pub fn Table.row_total(self, row: Size) -> Int { @counts[row].sum() }
pub fn Table.column_total(self, column: Size) -> Int { @counts.sum(row => row[column]) }
pub fn Table.grand_total(self) -> Int { @counts.sum(row => row.sum()) }

pub fn Table.names(self, axis: Axis) -> [Text] {
  if axis is :row { @row_names } else { @column_names }
}

pub fn Table.total(self, line: Line) -> Int {
  if line.axis is :row { @row_total(line.index) } else { @column_total(line.index) }
}

pub fn Table.cells_in(self, line: Line) -> List<Cell> {
  match line.axis {
    :row => List.filled_by(@width(), column => Cell { row: line.index, column })
    :column => List.filled_by(@height(), row => Cell { row, column: line.index })
  }
}

pub fn Table.without(take self, line: Line) -> Table {
  var row_names = @row_names, column_names = @column_names, counts = @counts
  match line.axis {
    :row => {
      _ = row_names.remove(line.index)
      _ = counts.remove(line.index)
    }
    :column => {
      _ = column_names.remove(line.index)
      for edit row in counts { _ = row.remove(line.index) }
    }
  }

  Table { heading: @heading, row_names, column_names, counts }
}

// Every cell, in reading order.
pub fn Table.cells(self) -> List<Cell> {
  List.filled_by(@height() * @width(), at => Cell { row: at / @width(), column: at % @width() })
}

pub fn Table.has(self, cell: Cell) -> Bool { cell.row < @height() and cell.column < @width() }
pub fn Table.line_name(self, line: Line) -> Str { @names(line.axis)[line.index] }

pub fn Table.cell_name(self, cell: Cell) -> Text {
  "{@row_names[cell.row]} / {@column_names[cell.column]}"
}
