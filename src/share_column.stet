// The sheet's last column, and the check that it gives no small count away.
part of sheet

// `shares` has one for each row, and then one for the totals.
pub data ShareColumn { heading: Text, shares: List<Percentage> }

// What belongs on this line of the public file.
pub spec fn ShareColumn.text_at(self, line: Int) -> Text {
  share = @shares.get(line - 1) else return @heading
  match share {
    :tenths(tenths) => "{tenths / 10}.{tenths % 10}"
    :empty => ""
    :hidden => "x"
  }
}

// What a row of the guess adds up to. The row after its last is that of the totals.
pub spec fn total_in(guess: Guess, sheet: Sheet, row: Int) -> Int {
  if row < sheet.row_names.size { return guess.counts.get(row)?.sum() else 0 }
  range_list(0, sheet.row_names.size).sum(each => {
    if sheet.sum_row(each) == sheet.row_names.size {
      guess.counts.get(each)?.sum() else 0
    } else {
      0
    }
  })
}

// Whether each share that's published is right, if these are the named parts of the counts.
pub spec fn shares_fit(named: Guess, sheet: Sheet) -> Bool {
  sheet.share_column is some(column)
    and column.shares.size == sheet.row_names.size + 1
    and every row, share in column.shares {
      share.stands_for(
        total_in(named, sheet, row),
        sheet.row_totals.get(row) else sheet.grand_total,
      )
    }
}

// Whether the sheet has this split's shares, or has no such column if there's no split.
pub spec fn has_true_shares(sheet: Sheet, wanted: Split?) -> Bool {
  split = wanted else return sheet.share_column is none
  sheet.share_column?.heading == split.heading
    and shares_fit(Guess { counts: split.named.counts }, sheet)
}

// Only the choice of shares to hide is taken from the plan.
pub fn ShareColumn.of(survey: Table, split: Split, plan: Plan) -> ShareColumn {
  truth = split.percentages(survey)
  shares = List.filled_by(truth.size, row => {
    if plan.shares[row] is :hidden { Percentage.hidden } else { truth[row] }
  })

  ShareColumn { heading: split.heading, shares }
}

pub fn Sheet.hidden_shares(self) -> List<Size> {
  column = @share_column else return []
  List<Size>.filled_by(column.shares.size, row => row).filter(row => column.shares[row] is :hidden)
}

fn publish_with_shares(draft: Draft, split: Split) -> Sheet {
  require split.named.districts == draft.survey.districts,
    split.named.height() == draft.survey.height(),
    split.named.width() == draft.survey.width(),
    split.makeups.size == draft.survey.width()
  claim if succeeds {
    is_true_to(result, draft) and gives_nothing_away(result, draft)
  }

  claim if succeeds { has_true_shares(result, split) }

  if not subtotals_add_up(split.named) { panic("a subtotal isn't the sum of its district's rows") }
  plan = withholding.plan(draft, split)
  sheet = publish_counts(draft, ShareColumn.of(draft.survey, split, plan))
  spec named = Guess { counts: split.named.counts }
  prove every row in 0..=sheet.row_names.size {
    total_in(named, sheet, row) == split.named.total_at(row)
  }

  prove every row in 0..=sheet.row_names.size {
    (sheet.row_totals.get(row) else sheet.grand_total) == draft.survey.total_at(row)
  }

  prove shares_fit(named, sheet)

  named_totals = split.named.total_column()
  for secret in split.secrets(draft) {
    shift = plan.shifts.get(secret) else panic("a small count that has a loop has a shift")
    is_cover = keeps_counts(shift.moves, draft.survey.counts, sheet)
      and keeps_parts(shift, draft.survey, split, sheet)
      and keeps_shares(shift.named_moves, named_totals, sheet)
      and change_in(secret, shift, sheet) != 0
    if not is_cover { panic("the plan has a shift that a reader could rule out") }
  }

  sheet
}

// Whether each count's named part still suits its column, and the subtotals of those still add up.
// Their totals aren't published, so they may change.
fn keeps_parts(shift: Shift, survey: Table, split: Split, sheet: Sheet) -> Bool {
  shift.moves.all(move => keeps_part(shift, move.cell, survey, split))
    and shift.named_moves.all(move => {
      row = move.cell.row
      subtotal = if sheet.is_subtotal(row) { row } else { sheet.sum_row(row) }
      keeps_part(shift, move.cell, survey, split)
        and (sheet.districts is none
          or stays_a_sum(shift.named_moves, sheet, subtotal, move.cell.column))
    })
}

fn keeps_part(shift: Shift, cell: Cell, survey: Table, split: Split) -> Bool {
  split.makeups[cell.column].allows(
    split.named.count(cell) + shift.named_moves.sum(move => change_at(move, cell.row, cell.column)),
    survey.count(cell) + shift.moves.sum(move => change_at(move, cell.row, cell.column)),
  )
}

// Whether every share that's published would read the same after these moves of the named parts.
fn keeps_shares(moves: [Move], named_totals: [Int], sheet: Sheet) -> Bool {
  shares = sheet.share_column?.shares else return false
  last = sheet.row_names.size
  moves.all(move => {
    row = move.cell.row
    named = named_totals[row] + moves.sum(other => change_in_row(other, row))
    shares[row].allows(named, sheet.row_totals[row])
  })
    and shares[last].allows(
      named_totals[last] + moves.sum(move => change_in_all(move, sheet)),
      sheet.grand_total,
    )
}

fn change_in_all(move: Move, sheet: Sheet) -> Int {
  if sheet.sum_row(move.cell.row) == sheet.row_names.size { move.direction.change } else { 0 }
}

fn change_in(amount: Amount, shift: Shift, sheet: Sheet) -> Int {
  Cell { row, column } = amount.cell
  named = if row < sheet.row_names.size {
    shift.named_moves.sum(move => change_at(move, row, column))
  } else {
    shift.named_moves.sum(move => change_into(move, sheet, row, column))
  }

  amount.part.within(shift.moves.sum(move => change_at(move, row, column)), named)
}
