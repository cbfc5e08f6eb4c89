// The sheet's last column, and the check that it gives no small count away.
part of sheet

// `shares` has one for each row, and then one for the totals.
pub data ShareColumn { heading: Text, shares: List<Percentage> }

// What belongs on this line of the public file.
pub spec fn ShareColumn.text_at(self, line: Int) -> Text {
  share = @shares.get(line - 1) else return @heading
  match share {
    :tenths(tenths) => "{tenths / 10}.{tenths % 10}"
    :empty => ""
    :hidden => "x"
  }
}

// What a row of the guess adds up to, be it the row of totals or another.
pub spec fn total_in(guess: Guess, sheet: Sheet, row: Int) -> Int {
  if row < sheet.totals_row() { return guess.counts.get(row)?.sum() else 0 }
  range_list(0, sheet.row_names.size).sum(each => {
    if sheet.sum_row(each) == sheet.totals_row() { guess.counts.get(each)?.sum() else 0 } else { 0 }
  })
}

// Whether each share that's published is right, if these are the named parts of the counts.
pub spec fn shares_fit(named: Guess, sheet: Sheet) -> Bool {
  sheet.share_column is some(column)
    and column.shares.size == sheet.row_names.size + 1
    and every row, share in column.shares {
      share.stands_for(
        total_in(named, sheet, row),
        sheet.row_totals.get(row) else sheet.grand_total,
      )
    }
}

// Whether the sheet has this split's shares, or has no such column if there's no split.
pub spec fn has_true_shares(sheet: Sheet, wanted: Split?) -> Bool {
  split = wanted else return sheet.share_column is none
  sheet.share_column?.heading == split.heading
    and shares_fit(Guess { counts: split.named.counts }, sheet)
}

pub spec fn Guess.at(self, row: Int, column: Int) -> Int { @counts.get(row)?.get(column) else 0 }

pub spec fn suits(makeup: Makeup, named: Int, whole: Int) -> Bool {
  0 <= named <= whole
    and (makeup is not :all_named or named == whole)
    and (makeup is not :none_named or named == 0)
}

pub spec fn are_parts_of(named: Guess, guess: Guess, makeups: [Makeup]) -> Bool {
  named.counts.size == guess.counts.size
    and every row, parts in named.counts {
      parts.size == makeups.size and parts.size == guess.counts[row].size
    }
    and every row, parts in named.counts {
      every column, part in parts { suits(makeups[column], part, guess.at(row, column)) }
    }
}

pub spec fn subtotals_fit(guess: Guess, sheet: Sheet) -> Bool {
  every row, counts in guess.counts {
    every column, count in counts {
      if sheet.is_subtotal(row) { sum_into(guess, sheet, row, column) == count }
    }
  }
}

// Whether a reader has to accept that these may be the true counts and their named parts. The
// reader can tell the `makeups` from the columns' names.
pub spec fn fits_with_shares(guess: Guess, named: Guess, sheet: Sheet, makeups: [Makeup]) -> Bool {
  fits(guess, sheet)
    and are_parts_of(named, guess, makeups)
    and subtotals_fit(named, sheet)
    and shares_fit(named, sheet)
}

pub spec fn count_in(guess: Guess, sheet: Sheet, cell: Cell) -> Int {
  if cell.row < sheet.totals_row() {
    guess.at(cell.row, cell.column)
  } else {
    sum_into(guess, sheet, cell.row, cell.column)
  }
}

pub spec fn amount_in(amount: Amount, guess: Guess, named: Guess, sheet: Sheet) -> Int {
  amount.part.size_in(count_in(guess, sheet, amount.cell), count_in(named, sheet, amount.cell))
}

// Whether some table that fits the sheet and its shares has another number for this amount.
pub spec fn stays_in_doubt(amount: Amount, sheet: Sheet, survey: Table, split: Split) -> Bool {
  truth =
    amount_in(amount, Guess { counts: survey.counts }, Guess { counts: split.named.counts }, sheet)
  any guess: Guess {
    any named: Guess {
      fits_with_shares(guess, named, sheet, split.makeups)
        and amount_in(amount, guess, named, sheet) != truth
    }
  }
}

// Whether a reader who uses the shares too can't work out any small count, or any small part of a
// mixed column's counts or of its total.
pub spec fn shares_give_nothing_away(sheet: Sheet, draft: Draft, wanted: Split?) -> Bool {
  split = wanted else return true
  every amount: Amount {
    if split.is_secret(amount, draft) { stays_in_doubt(amount, sheet, draft.survey, split) }
  }
}

// Only the choice of shares to hide is taken from the plan.
pub fn ShareColumn.of(survey: Table, split: Split, plan: Plan) -> ShareColumn {
  truth = split.percentages(survey)
  shares = List.filled_by(truth.size, row => {
    if plan.shares[row] is :hidden { Percentage.hidden } else { truth[row] }
  })

  ShareColumn { heading: split.heading, shares }
}

pub fn Sheet.hidden_shares(self) -> List<Size> {
  column = @share_column else return []
  List<Size>.filled_by(column.shares.size, row => row).filter(row => column.shares[row] is :hidden)
}

fn publish_with_shares(draft: Draft, split: Split) -> Sheet {
  require split.named.districts == draft.survey.districts,
    split.named.height() == draft.survey.height(),
    split.named.width() == draft.survey.width(),
    split.makeups.size == draft.survey.width()
  claim if succeeds {
    is_true_to(result, draft) and gives_nothing_away(result, draft)
  }

  claim if succeeds { has_true_shares(result, split) }
  claim if succeeds { shares_give_nothing_away(result, draft, split) }

  if not subtotals_add_up(split.named) { panic("a subtotal isn't the sum of its district's rows") }
  if not parts_suit(draft.survey, split) { panic("a named part doesn't suit its count") }
  plan = withholding.plan(draft, split)
  sheet = publish_counts(draft, ShareColumn.of(draft.survey, split, plan))
  spec named = Guess { counts: split.named.counts }
  prove every row in 0..=sheet.totals_row() {
    total_in(named, sheet, row) == split.named.total_at(row)
  }

  prove every row in 0..=sheet.totals_row() {
    (sheet.row_totals.get(row) else sheet.grand_total) == draft.survey.total_at(row)
  }

  prove shares_fit(named, sheet)
  prove every row in 0..sheet.row_names.size {
    every column in 0..split.named.width() {
      sum_into(named, sheet, row, column)
        == split.named.sum_of_first(split.named.height(), row, column)
    }
  }

  prove fits_with_shares(Guess { counts: draft.survey.counts }, named, sheet, split.makeups)

  named_totals = split.named.total_column()
  secrets = split.secrets(draft)
  for done, secret in secrets {
    invariant every earlier in secrets[..done] {
      stays_in_doubt(earlier, sheet, draft.survey, split)
    }

    shift = plan.shifts.get(secret) else panic("a small count that has a loop has a shift")
    if not covers(shift, secret, sheet, draft.survey, split, named_totals) {
      panic("the plan has a shift that a reader could rule out")
    }
  }

  sheet
}

fn parts_suit(survey: Table, split: Split) -> Bool {
  claim if result {
    every row, parts in split.named.counts {
      every column, part in parts {
        split.makeups.get(column) is some(makeup)
          and suits(makeup, part, Guess { counts: survey.counts }.at(row, column))
      }
    }
  }

  for row, parts in split.named.counts {
    for column, part in parts {
      if not split.makeups[column].allows(part, survey.counts[row][column]) { return false }
    }
  }

  true
}

// Checks that the shift changes the secret, and nothing that's published. As with `casts_doubt`,
// the proof rests on this check, and needs to know nothing about the plan.
fn covers(
  shift: Shift,
  secret: Amount,
  sheet: Sheet,
  survey: Table,
  split: Split,
  named_totals: [Int],
) -> Bool {
  spec truth = Guess { counts: survey.counts }
  spec named = Guess { counts: split.named.counts }
  proved require fits_with_shares(truth, named, sheet, split.makeups)
  proved require every row, total in named_totals { total == total_in(named, sheet, row) }
  require secret.cell.row <= survey.totals_row(), secret.cell.column < survey.width()
  claim if result { stays_in_doubt(secret, sheet, survey, split) }

  Shift { moves, named_moves } = shift
  if not keeps_counts(moves, survey.counts, sheet) { return false }
  for move in moves {
    if not keeps_part(shift, move.cell, survey, split) { return false }
  }

  for move in named_moves {
    if not keeps_part(shift, move.cell, survey, split) { return false }
    if not keeps_subtotal(move, named_moves, sheet) { return false }
    if not keeps_share(move.cell.row, named_moves, named_totals, sheet) { return false }
  }

  if not keeps_share(survey.totals_row(), named_moves, named_totals, sheet) { return false }

  spec other = shifted(truth, moves)
  spec other_named = shifted(named, named_moves)
  prove fits_with_shares(other, other_named, sheet, split.makeups) by {
    shifted_table_fits(moves, truth, sheet)
    shifted_parts_fit(shift, truth, named, split.makeups, sheet)
    shifted_subtotals_fit(named_moves, named, sheet)
    shifted_shares_fit(named_moves, named, sheet)
  }

  change = change_in(secret, shift, sheet)
  prove amount_in(secret, other, other_named, sheet)
      == amount_in(secret, truth, named, sheet) + change by {
    if secret.cell.row < survey.totals_row() {
      cell_shifts(truth, moves, secret.cell.row, secret.cell.column)
      cell_shifts(named, named_moves, secret.cell.row, secret.cell.column)
    } else {
      sum_shifts(truth, moves, sheet, secret.cell.row, secret.cell.column)
      sum_shifts(named, named_moves, sheet, secret.cell.row, secret.cell.column)
    }
  }

  change != 0
}

// Whether the cell's named part still suits its column.
fn keeps_part(shift: Shift, cell: Cell, survey: Table, split: Split) -> Bool {
  split.makeups[cell.column].allows(
    split.named.count(cell) + shift.named_moves.sum(move => change_at(move, cell.row, cell.column)),
    survey.count(cell) + shift.moves.sum(move => change_at(move, cell.row, cell.column)),
  )
}

// The named parts have to add up to their subtotals. Their totals aren't published, and may change.
fn keeps_subtotal(move: Move, moves: [Move], sheet: Sheet) -> Bool {
  row = move.cell.row
  subtotal = if sheet.is_subtotal(row) { row } else { sheet.sum_row(row) }
  sheet.districts is none or stays_a_sum(moves, sheet, subtotal, move.cell.column)
}

// Whether the row's share is still right after these moves of the named parts.
fn keeps_share(row: Size, moves: [Move], named_totals: [Int], sheet: Sheet) -> Bool {
  share = sheet.share_column?.shares.get(row) else return false
  gained = if row < sheet.totals_row() {
    moves.sum(move => change_in_row(move, row))
  } else {
    moves.sum(move => change_in_all(move, sheet))
  }

  share.allows(named_totals[row] + gained, sheet.row_totals.get(row) else sheet.grand_total)
}

fn change_in_all(move: Move, sheet: Sheet) -> Int {
  if sheet.sum_row(move.cell.row) == sheet.totals_row() { move.direction.change } else { 0 }
}

fn change_in(amount: Amount, shift: Shift, sheet: Sheet) -> Int {
  amount.part.within(
    change_in_cell(amount.cell, shift.moves, sheet),
    change_in_cell(amount.cell, shift.named_moves, sheet),
  )
}

fn change_in_cell(cell: Cell, moves: [Move], sheet: Sheet) -> Int {
  if cell.row < sheet.totals_row() {
    moves.sum(move => change_at(move, cell.row, cell.column))
  } else {
    moves.sum(move => change_into(move, sheet, cell.row, cell.column))
  }
}
