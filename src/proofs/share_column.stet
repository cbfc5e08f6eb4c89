// Why a shift that passes `covers` leads to another table that fits the sheet and its shares.
part of sheet

// What `keeps_part` checks of a cell.
spec fn part_is_kept(
  cell: Cell,
  shift: Shift,
  truth: Guess,
  named: Guess,
  makeups: [Makeup],
) -> Bool {
  makeups.get(cell.column) is some(makeup)
    and suits(
      makeup,
      named.at(cell.row, cell.column) + net(shift.named_moves, cell.row, cell.column),
      truth.at(cell.row, cell.column) + net(shift.moves, cell.row, cell.column),
    )
}

// What `keeps_subtotal` checks of each move.
spec fn subtotal_is_kept(move: Move, moves: [Move], sheet: Sheet) -> Bool {
  (row, column) = (move.cell.row, move.cell.column)
  sheet.districts is none
    or is_balanced(
      moves,
      sheet,
      if sheet.is_subtotal(row) { row } else { sheet.sum_row(row) },
      column,
    )
}

spec fn gain(moves: [Move], sheet: Sheet, row: Size) -> Int {
  if row < sheet.totals_row() {
    moves.sum(move => change_in_row(move, row))
  } else {
    moves.sum(move => change_in_all(move, sheet))
  }
}

// What `keeps_share` checks of a row.
spec fn share_is_kept(row: Size, moves: [Move], named: Guess, sheet: Sheet) -> Bool {
  sheet.share_column?.shares.get(row) is some(share)
    and share.stands_for(
      total_in(named, sheet, row) + gain(moves, sheet, row),
      sheet.row_totals.get(row) else sheet.grand_total,
    )
}

proof fn grand_total_shifts(truth: Guess, moves: [Move], sheet: Sheet) {
  require truth.counts.size == sheet.row_names.size, every move in moves { is_inside(move, truth) }
  claim total_in(shifted(truth, moves), sheet, sheet.totals_row())
    == total_in(truth, sheet, sheet.totals_row()) + moves.sum(move => change_in_all(move, sheet))

  if moves.size > 0 {
    shape_is_kept(truth, moves[..moves.size - 1])
    grand_total_shifts(truth, moves[..moves.size - 1], sheet)
  }
}

proof fn shifted_shares_fit(moves: [Move], named: Guess, sheet: Sheet) {
  require named.counts.size == sheet.row_names.size, shares_fit(named, sheet)
  require every move in moves {
    is_inside(move, named) and share_is_kept(move.cell.row, moves, named, sheet)
  }

  require share_is_kept(sheet.totals_row(), moves, named, sheet)
  claim shares_fit(shifted(named, moves), sheet)

  grand_total_shifts(named, moves, sheet)
  prove every row in 0..sheet.row_names.size {
    total_in(shifted(named, moves), sheet, row)
        == total_in(named, sheet, row) + gain(moves, sheet, row)
      and share_is_kept(row, moves, named, sheet)
  } by {
    row_shifts(named, moves, row)
  }
}

proof fn shifted_subtotals_fit(moves: [Move], named: Guess, sheet: Sheet) {
  require named.counts.size == sheet.row_names.size, subtotals_fit(named, sheet)
  require every parts in named.counts { parts.size == sheet.column_names.size }
  require every move in moves {
    is_inside(move, named) and subtotal_is_kept(move, moves, sheet)
  }

  claim subtotals_fit(shifted(named, moves), sheet)

  spec other = shifted(named, moves)
  shape_is_kept(named, moves)
  prove every r, counts in other.counts {
    every c, count in counts {
      if sheet.is_subtotal(r) { sum_into(other, sheet, r, c) == count }
    }
  } by {
    cell_shifts(named, moves, r, c)
    sum_shifts(named, moves, sheet, r, c)
  }
}

proof fn shifted_parts_fit(
  shift: Shift,
  truth: Guess,
  named: Guess,
  makeups: [Makeup],
  sheet: Sheet,
) {
  require truth.counts.size == sheet.row_names.size, are_parts_of(named, truth, makeups)
  require every move in shift.moves { part_is_kept(move.cell, shift, truth, named, makeups) }
  require every move in shift.named_moves { part_is_kept(move.cell, shift, truth, named, makeups) }
  claim are_parts_of(shifted(named, shift.named_moves), shifted(truth, shift.moves), makeups)

  spec other = shifted(truth, shift.moves)
  shape_is_kept(truth, shift.moves)
  shape_is_kept(named, shift.named_moves)
  prove every r, parts in shifted(named, shift.named_moves).counts {
    every c, part in parts { suits(makeups[c], part, other.at(r, c)) }
  } by {
    cell_shifts(truth, shift.moves, r, c)
    cell_shifts(named, shift.named_moves, r, c)
  }
}
