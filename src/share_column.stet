// The sheet's last column, and the check that it gives no small count away.
part of sheet

// `shares` has one for each row, and then one for the totals. A reader can tell the `makeups` from
// the columns' names.
pub data ShareColumn { heading: Text, makeups: List<Makeup>, shares: List<Percentage> }

// Only the choice of shares to hide is taken from the plan.
pub fn ShareColumn.of(survey: Table, split: Split, plan: Plan) -> ShareColumn {
  truth = split.percentages(survey)
  shares = List.filled_by(truth.size, row => {
    if plan.shares[row] is :hidden { Percentage.hidden } else { truth[row] }
  })

  ShareColumn { heading: split.heading, makeups: split.makeups, shares }
}

pub fn Sheet.hidden_shares(self) -> List<Size> {
  column = @share_column else return []
  List<Size>.filled_by(column.shares.size, row => row).filter(row => column.shares[row] is :hidden)
}

fn publish_with_shares(draft: Draft, split: Split) -> Sheet {
  if not subtotals_add_up(split.named) { panic("a subtotal isn't the sum of its district's rows") }
  plan = withholding.plan(draft, split)
  sheet = publish_counts(draft, ShareColumn.of(draft.survey, split, plan))

  named_totals = split.named.total_column()
  for secret in split.secrets(draft) {
    shift = plan.shifts.get(secret) else panic("a small count that has a loop has a shift")
    is_cover = keeps_counts(shift.moves, draft.survey.counts, sheet)
      and keeps_parts(shift, draft.survey, split, sheet)
      and keeps_shares(shift.named_moves, named_totals, sheet)
      and change_in(secret, shift, sheet) != 0
    if not is_cover { panic("the plan has a shift that a reader could rule out") }
  }

  sheet
}

// Whether each count's named part still suits its column, and the subtotals of those still add up.
// Their totals aren't published, so they may change.
fn keeps_parts(shift: Shift, survey: Table, split: Split, sheet: Sheet) -> Bool {
  shift.moves.all(move => keeps_part(shift, move.cell, survey, split))
    and shift.named_moves.all(move => {
      row = move.cell.row
      subtotal = if sheet.is_subtotal(row) { row } else { sheet.sum_row(row) }
      keeps_part(shift, move.cell, survey, split)
        and (sheet.districts is none
          or stays_a_sum(shift.named_moves, sheet, subtotal, move.cell.column))
    })
}

fn keeps_part(shift: Shift, cell: Cell, survey: Table, split: Split) -> Bool {
  split.makeups[cell.column].allows(
    split.named.count(cell) + shift.named_moves.sum(move => change_at(move, cell.row, cell.column)),
    survey.count(cell) + shift.moves.sum(move => change_at(move, cell.row, cell.column)),
  )
}

// Whether every share that's published would read the same after these moves of the named parts.
fn keeps_shares(moves: [Move], named_totals: [Int], sheet: Sheet) -> Bool {
  shares = sheet.share_column?.shares else return false
  last = sheet.row_names.size
  moves.all(move => {
    row = move.cell.row
    named = named_totals[row] + moves.sum(other => change_in_row(other, row))
    shares[row].allows(named, sheet.row_totals[row])
  })
    and shares[last].allows(
      named_totals[last] + moves.sum(move => change_in_all(move, sheet)),
      sheet.grand_total,
    )
}

fn change_in_all(move: Move, sheet: Sheet) -> Int {
  if sheet.sum_row(move.cell.row) == sheet.row_names.size { move.direction.change } else { 0 }
}

fn change_in(amount: Amount, shift: Shift, sheet: Sheet) -> Int {
  Cell { row, column } = amount.cell
  named = if row < sheet.row_names.size {
    shift.named_moves.sum(move => change_at(move, row, column))
  } else {
    shift.named_moves.sum(move => change_into(move, sheet, row, column))
  }

  amount.part.within(shift.moves.sum(move => change_at(move, row, column)), named)
}
