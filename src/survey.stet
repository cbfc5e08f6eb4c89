// A table of survey counts, with a category for each row and each column.
import json { Json }

pub type Count = Int where it >= 0
pub data Cell { row: Size, column: Size }
pub type Axis = row | column

// A whole row or a whole column.
pub data Line { axis: Axis, index: Size }

pub table Axis.other(self) -> Axis {
  :row    => :column
  :column => :row
}

// The row or the column that this cell is in.
pub fn Cell.line(self, axis: Axis) -> Line {
  Line { axis, index: if axis is :row { @row } else { @column } }
}

// In a table with districts, each district's neighborhoods are followed by a row of subtotals,
// which has the district's name. `sum_rows` has the row that each row is added into: its subtotal
// row, or for that one the row of totals, whose position is `sum_rows.size`.
pub data Districts { heading: Text, sum_rows: List<Size> }
  where every row in sum_rows {
    row == sum_rows.size or (row < sum_rows.size and sum_rows[row] == sum_rows.size)
  }

// `heading` is the text above the rows' names, which says what the rows are.
pub data Table {
  heading: Text,
  row_names: List<Text>,
  column_names: List<Text>,
  counts: List<List<Count>>,
  districts: Districts? = none,
}
  where counts.size == row_names.size,
    every row in counts { row.size == column_names.size },
    if districts is some(grouped) { grouped.sum_rows.size == row_names.size }

pub Table is Json

pub fn Table.height(self) -> Size { @row_names.size }
pub fn Table.width(self) -> Size { @column_names.size }
pub fn Table.count(self, cell: Cell) -> Count { @counts[cell.row][cell.column] }

pub fn Table.has_districts(self) -> Bool { @districts is not none }

// The published table's last row, which has the columns' totals. It isn't stored, but it has a
// position, just after the rows that are.
pub fn Table.totals_row(self) -> Size { @height() }

// The row that this one is added into: its district's subtotals, or else the totals.
pub fn Table.sum_row(self, row: Size) -> Size {
  if @districts is some(districts) { districts.sum_rows[row] } else { @totals_row() }
}

// The subtotal row of the district that this neighborhood is in. A subtotal row isn't in one.
pub fn Table.district_of(self, row: Size) -> Size? {
  if @sum_row(row) == @totals_row() { none } else { @sum_row(row) }
}

pub fn Table.is_subtotal(self, row: Size) -> Bool {
  @has_districts() and @sum_row(row) == @totals_row()
}

pub fn Table.is_district(self, line: Line) -> Bool {
  line.axis is :row and @is_subtotal(line.index)
}

// Whether the line at `index` is of this one's kind: a district, another row or a column.
pub fn Table.is_like(self, line: Line, index: Size) -> Bool {
  @is_district(Line { ..line, index }) == @is_district(line)
}

pub fn Table.rows(self) -> List<Size> { List.filled_by(@height(), row => row) }
pub fn Table.subtotal_rows(self) -> List<Size> { @rows().filter(row => @is_subtotal(row)) }
pub fn Table.neighborhoods(self) -> List<Size> { @rows().filter(row => not @is_subtotal(row)) }

// The rows that are added into this one. For the row of totals, that's the districts' subtotals if
// there are any, and otherwise every row.
pub fn Table.rows_added_into(self, sum_row: Size) -> List<Size> {
  @rows().filter(row => @sum_row(row) == sum_row)
}

// What those rows add up to in this column.
pub fn Table.sum_into(self, sum_row: Size, column: Size) -> Int {
  claim result == @sum_of_first(@height(), sum_row, column)

  var sum = 0
  for row, counts in @counts {
    if @sum_row(row) == sum_row { sum += counts[column] }
  }

  sum
}

pub spec fn Table.sum_of_first(self, rows: Int, sum_row: Int, column: Int) -> Int {
  range_list(0, rows).sum(row => {
    if @sum_row(row) == sum_row { @counts.get(row)?.get(column) else 0 } else { 0 }
  })
}

pub fn Table.row_total(self, row: Size) -> Int { @counts[row].sum() }
pub fn Table.column_total(self, column: Size) -> Int { @sum_into(@totals_row(), column) }

pub fn Table.grand_total(self) -> Int {
  claim result == range_list(0, @height()).sum(row => {
    if @sum_row(row) == @totals_row() { @row_total(row) } else { 0 }
  })

  @rows_added_into(@totals_row()).sum(row => @row_total(row))
}

// Each row's total, and then the grand total.
pub fn Table.total_column(self) -> List<Int> {
  claim result.size == @height() + 1 and every row, total in result { total == @total_at(row) }

  List.filled_by(@height(), row => @row_total(row)) + [@grand_total()]
}

pub spec fn Table.total_at(self, row: Int) -> Int {
  if row < @totals_row() { return @counts.get(row)?.sum() else 0 }
  range_list(0, @height()).sum(each => {
    if @sum_row(each) == @totals_row() { @counts.get(each)?.sum() else 0 } else { 0 }
  })
}

pub fn Table.names(self, axis: Axis) -> [Text] {
  if axis is :row { @row_names } else { @column_names }
}

pub fn Table.total(self, line: Line) -> Int {
  if line.axis is :row { @row_total(line.index) } else { @column_total(line.index) }
}

// The cells that add up to this line's total. With districts, a column's are its subtotals.
pub fn Table.cells_in(self, line: Line) -> List<Cell> {
  match line.axis {
    :row => List.filled_by(@width(), column => Cell { row: line.index, column })
    :column => @rows_added_into(@totals_row()).map(row => Cell { row, column: line.index })
  }
}

// Whether this line holds the totals of all the other rows, or of all the other columns.
pub fn Table.is_sum_of_others(self, line: Line) -> Bool {
  @cells_in(line).all(cell => 2 * @count(cell) == @total(cell.line(line.axis.other())))
}

pub fn Table.without(take self, line: Line) -> Table {
  require not @has_districts()

  var row_names = @row_names, column_names = @column_names, counts = @counts
  match line.axis {
    :row => {
      _ = row_names.remove(line.index)
      _ = counts.remove(line.index)
    }
    :column => {
      _ = column_names.remove(line.index)
      for edit row in counts { _ = row.remove(line.index) }
    }
  }

  Table { heading: @heading, row_names, column_names, counts }
}

// Every cell, in reading order.
pub fn Table.cells(self) -> List<Cell> {
  List.filled_by(@height() * @width(), at => Cell { row: at / @width(), column: at % @width() })
}

pub fn Table.has(self, cell: Cell) -> Bool { cell.row < @height() and cell.column < @width() }
pub fn Table.line_name(self, line: Line) -> Str { @names(line.axis)[line.index] }

pub fn Table.kind_name(self, line: Line) -> Str {
  if @is_district(line) { "district" } else { line.axis.name }
}

// What follows a line's name, so that a district's subtotals are called "North total".
pub fn Table.name_suffix(self, line: Line) -> Str {
  if @is_district(line) { " total" } else { "" }
}

pub fn Table.cell_name(self, cell: Cell) -> Text {
  "{@row_names[cell.row]}{@name_suffix(cell.line(:row))} / {@column_names[cell.column]}"
}
