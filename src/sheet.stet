// The table as it's published. Only `publish` can make a Sheet, so holding one means that it's
// safe.
import csv
import ./draft { Draft }
import ./loops { Move, Web }
import ./survey { Cell, Count, Line }

part proofs/sheet

// Every hidden cell has the same mark, whatever it was hidden for.
pub const hidden_mark = "x"

// A hidden cell is none.
pub type Sheet {
  pub readonly heading: Text,
  pub readonly row_names: List<Text>,
  pub readonly column_names: List<Text>,
  pub readonly cells: List<List<Count?>>,
  pub readonly row_totals: List<Int>,
  pub readonly column_totals: List<Int>,
  pub readonly grand_total: Int,
}

pub type Refusal = small_total(Line) | exposed(Cell)

// A way to fill in every cell of a table.
pub spec data Guess { counts: List<List<Int>> }

// Whether a reader of the sheet has to accept that this guess may be the true table.
pub spec fn fits(guess: Guess, sheet: Sheet) -> Bool {
  guess.counts.size == sheet.cells.size
    and sheet.row_totals.size == sheet.cells.size
    and every row, counts in guess.counts {
      counts.size == sheet.column_totals.size and counts.size == sheet.cells[row].size
    }
    and every row, counts in guess.counts {
      every column, count in counts {
        count >= 0 and (sheet.cells[row][column] else count) == count
      }
    }
    and every row, total in sheet.row_totals { guess.counts[row].sum() == total }
    and every column, total in sheet.column_totals {
      guess.counts.sum(counts => counts.get(column) else 0) == total
    }
    and sheet.row_totals.sum() == sheet.grand_total
}

// Whether some table that fits the sheet has another number than `count` in this cell.
pub spec fn is_in_doubt(sheet: Sheet, row: Int, column: Int, count: Int) -> Bool {
  any guess: Guess {
    fits(guess, sheet) and guess.counts.get(row)?.get(column) != count
  }
}

pub fn publish(draft: Draft) -> Sheet {
  // Every published number is true.
  claim if succeeds { fits(Guess { counts: draft.survey.counts }, result) }

  // No small count can be worked out.
  claim if succeeds {
    every row, counts in draft.survey.counts {
      every column, count in counts {
        if 1 <= count < draft.threshold { is_in_doubt(result, row, column, count) }
      }
    }
  }

  // No total is a small count.
  claim if succeeds {
    every total in result.row_totals + result.column_totals { not (1 <= total < draft.threshold) }
  }

  claim if succeeds { not (1 <= result.grand_total < draft.threshold) }

  sheet = lay_out(draft)
  for index, total in sheet.row_totals {
    if draft.is_small(total) { fail Refusal.small_total(Line { axis: :row, index }) }
  }

  for index, total in sheet.column_totals {
    if draft.is_small(total) { fail Refusal.small_total(Line { axis: :column, index }) }
  }

  web = Web.of(draft)
  for row, counts in draft.survey.counts {
    invariant every done in 0..row {
      every column, count in draft.survey.counts[done] {
        if 1 <= count < draft.threshold { is_in_doubt(sheet, done, column, count) }
      }
    }

    for column, count in counts {
      invariant every done in 0..column {
        if 1 <= counts[done] < draft.threshold { is_in_doubt(sheet, row, done, counts[done]) }
      }

      if not draft.is_small(count) { continue }
      cell = Cell { row, column }
      found = web.loop_through(cell) else fail Refusal.exposed(cell)
      if not casts_doubt(found.moves, cell, draft.survey.counts, sheet) {
        panic("the search returned moves that aren't a loop of hidden cells")
      }
    }
  }

  sheet
}

fn lay_out(draft: Draft) -> Sheet {
  claim fits(Guess { counts: draft.survey.counts }, result)

  survey = draft.survey
  row_totals = List.filled_by(survey.height(), row => survey.row_total(row))
  Sheet {
    heading: survey.heading,
    row_names: survey.row_names,
    column_names: survey.column_names,
    cells: List.filled_by(survey.height(), row => List.filled_by(survey.width(), column => {
      cell = Cell { row, column }
      if draft.is_hidden(cell) { none } else { some(survey.count(cell)) }
    })),
    row_totals,
    column_totals: List.filled_by(survey.width(), column => survey.column_total(column)),
    grand_total: row_totals.sum(),
  }
}

// Checks that the moves change this cell, and leave a table that fits the sheet. The proof rests on
// this check, and so needs to know nothing about the search.
fn casts_doubt(moves: [Move], cell: Cell, counts: [List<Count>], sheet: Sheet) -> Bool {
  proved require fits(Guess { counts }, sheet)
  proved require cell.row < counts.size and cell.column < counts[cell.row].size
  claim if result {
    is_in_doubt(sheet, cell.row, cell.column, counts[cell.row][cell.column])
  }

  for move in moves {
    (row, column) = (move.cell.row, move.cell.column)
    if row >= counts.size or column >= counts[row].size { return false }
    if sheet.cells[row][column] is not none { return false }
    if counts[row][column] + moves.sum(other => change_at(other, row, column)) < 0 { return false }
    if moves.sum(other => change_in_row(other, row)) != 0 { return false }
    if moves.sum(other => change_in_column(other, column)) != 0 { return false }
  }

  proof shifted_table_fits(moves, Guess { counts }, sheet, cell.row, cell.column)
  moves.sum(move => change_at(move, cell.row, cell.column)) != 0
}

fn change_at(move: Move, row: Int, column: Int) -> Int {
  if move.cell.row == row and move.cell.column == column { move.direction.change } else { 0 }
}

fn change_in_row(move: Move, row: Int) -> Int {
  if move.cell.row == row { move.direction.change } else { 0 }
}

fn change_in_column(move: Move, column: Int) -> Int {
  if move.cell.column == column { move.direction.change } else { 0 }
}

pub fn Sheet.to_csv(self) -> Text {
  var writer = csv.Writer.for_people(',')
  writer.write_row([@heading] + @column_names + ["Total"])
  for row, cells in @cells {
    writer.write_cell(@row_names[row])
    for cell in cells {
      writer.write_cell(if cell is some(count) { "{count}" } else { hidden_mark })
    }

    writer.write_cell("{@row_totals[row]}")
    writer.end_row()
  }

  writer.write_cell("Total")
  for total in @column_totals { writer.write_cell("{total}") }
  writer.write_cell("{@grand_total}")
  writer.take_text()
}
