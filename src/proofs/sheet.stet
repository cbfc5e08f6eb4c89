// Why moves that pass `casts_doubt` turn the true table into another that fits the sheet.
part of sheet

// What `casts_doubt` checks of each move.
spec fn is_sound(move: Move, moves: [Move], truth: Guess, sheet: Sheet) -> Bool {
  (row, column) = (move.cell.row, move.cell.column)
  row < truth.counts.size
    and column < truth.counts[row].size
    and row < sheet.cells.size
    and column < sheet.cells[row].size
    and sheet.cells[row][column] is none
    and truth.counts[row][column] + net(moves, row, column) >= 0
    and moves.sum(other => change_in_row(other, row)) == 0
    and is_balanced(moves, sheet, sheet.sum_row(row), column)
    and if sheet.is_subtotal(row) { is_balanced(moves, sheet, row, column) } else { true }
}

spec fn is_balanced(moves: [Move], sheet: Sheet, sum_row: Size, column: Size) -> Bool {
  moves.sum(move => change_into(move, sheet, sum_row, column)) == net(moves, sum_row, column)
}

spec fn net(moves: [Move], row: Size, column: Size) -> Int {
  moves.sum(move => change_at(move, row, column))
}

// The table after all of the moves.
spec fn shifted(truth: Guess, moves: [Move]) -> Guess {
  move = moves.last() else return truth
  before = shifted(truth, moves[..moves.size - 1])
  (row, column) = (move.cell.row, move.cell.column)
  if row >= before.counts.size or column >= before.counts[row].size { return before }
  counts = before.counts[row]
  after = counts.with_item_at(column, counts[column] + move.direction.change)
  Guess { counts: before.counts.with_item_at(row, after) }
}

spec fn is_inside(move: Move, truth: Guess) -> Bool {
  move.cell.row < truth.counts.size and move.cell.column < truth.counts[move.cell.row].size
}

proof fn shape_is_kept(truth: Guess, moves: [Move]) {
  claim shifted(truth, moves).counts.size == truth.counts.size
  claim every row, counts in truth.counts { shifted(truth, moves).counts[row].size == counts.size }

  if moves.size > 0 { shape_is_kept(truth, moves[..moves.size - 1]) }
}

proof fn cell_shifts(truth: Guess, moves: [Move], row: Size, column: Size) {
  require row < truth.counts.size and column < truth.counts[row].size
  claim shifted(truth, moves).counts.get(row)?.get(column)
    == truth.counts[row][column] + net(moves, row, column)
  claim if every move in moves { move.cell != Cell { row, column } } {
    net(moves, row, column) == 0
  }

  if moves.size > 0 { cell_shifts(truth, moves[..moves.size - 1], row, column) }
}

proof fn row_shifts(truth: Guess, moves: [Move], row: Size) {
  require row < truth.counts.size, every move in moves { is_inside(move, truth) }
  claim row < shifted(truth, moves).counts.size
    and shifted(truth, moves).counts[row].sum()
      == truth.counts[row].sum() + moves.sum(move => change_in_row(move, row))
  claim if every move in moves { move.cell.row != row } {
    moves.sum(move => change_in_row(move, row)) == 0
  }

  if moves.size > 0 {
    shape_is_kept(truth, moves[..moves.size - 1])
    row_shifts(truth, moves[..moves.size - 1], row)
  }
}

proof fn sum_shifts(truth: Guess, moves: [Move], sheet: Sheet, sum_row: Size, column: Size) {
  require truth.counts.size == sheet.row_names.size, every move in moves { is_inside(move, truth) }
  claim sum_into(shifted(truth, moves), sheet, sum_row, column)
    == sum_into(truth, sheet, sum_row, column)
      + moves.sum(move => change_into(move, sheet, sum_row, column))
  claim if every move in moves {
    sheet.sum_row(move.cell.row) != sum_row or move.cell.column != column
  } {
    moves.sum(move => change_into(move, sheet, sum_row, column)) == 0
  }

  if moves.size > 0 {
    shape_is_kept(truth, moves[..moves.size - 1])
    sum_shifts(truth, moves[..moves.size - 1], sheet, sum_row, column)
  }
}

proof fn shifted_table_fits(moves: [Move], truth: Guess, sheet: Sheet) {
  require fits(truth, sheet), every move in moves { is_sound(move, moves, truth, sheet) }
  claim fits(shifted(truth, moves), sheet)

  spec other = shifted(truth, moves)
  shape_is_kept(truth, moves)
  prove every r, counts in other.counts {
    every c, count in counts { count >= 0 and (sheet.cells[r][c] else count) == count }
  } by {
    cell_shifts(truth, moves, r, c)
  }

  prove every r, total in sheet.row_totals { other.counts[r].sum() == total } by {
    row_shifts(truth, moves, r)
  }

  prove every r, counts in other.counts {
    every c, count in counts {
      if sheet.is_subtotal(r) { sum_into(other, sheet, r, c) == count }
    }
  } by {
    cell_shifts(truth, moves, r, c)
    sum_shifts(truth, moves, sheet, r, c)
  }

  prove every c, total in sheet.column_totals {
    sum_into(other, sheet, sheet.totals_row(), c) == total
  } by {
    sum_shifts(truth, moves, sheet, sheet.totals_row(), c)
    prove net(moves, sheet.totals_row(), c) == 0  // No move is in the row of totals.
  }
}
