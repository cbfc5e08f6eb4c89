// The table as it's published. Only `publish` can make a Sheet, so holding one means that it's
// safe.
import csv
import system
import ./draft { Draft }
import ./loops { Move, Web }
import ./share { Percentage }
import ./split { Amount, Makeup, Split }
import ./survey { Cell, Count, Districts, Line, Table }
import ./withholding { Plan, Shift }

part share_column, proofs/sheet, proofs/share_column

// Every hidden cell has the same mark, whatever it was hidden for.
pub const hidden_mark = "x"

// A hidden cell is none.
pub type Sheet {
  pub readonly heading: Text,
  pub readonly row_names: List<Text>,
  pub readonly column_names: List<Text>,
  pub readonly districts: Districts?,
  pub readonly cells: List<List<Count?>>,
  pub readonly row_totals: List<Int>,
  pub readonly column_totals: List<Int>,
  pub readonly grand_total: Int,
  pub readonly share_column: ShareColumn?,
}
  claim @cells.size == @row_names.size and @row_totals.size == @row_names.size
  claim @column_totals.size == @column_names.size
  claim every row in @cells { row.size == @column_names.size }
  claim if @districts is some(districts) { districts.sum_rows.size == @row_names.size }

// As in a Table, the columns' totals come just after the rows that have cells.
fn Sheet.totals_row(self) -> Size { @row_names.size }

// The row that a reader expects this one to be added into: its district's subtotals, or the totals.
fn Sheet.sum_row(self, row: Size) -> Size { @districts?.sum_rows.get(row) else @totals_row() }

fn Sheet.is_subtotal(self, row: Size) -> Bool {
  @districts is not none and @sum_row(row) == @totals_row()
}

pub type Refusal = small_total(Line) | exposed(Cell)

// A way to fill in every cell of a table.
pub spec data Guess { counts: List<List<Int>> }

// What the guess's rows that are added into `sum_row` come to in this column.
pub spec fn sum_into(guess: Guess, sheet: Sheet, sum_row: Int, column: Int) -> Int {
  range_list(0, sheet.row_names.size).sum(row => {
    if sheet.sum_row(row) == sum_row { guess.counts.get(row)?.get(column) else 0 } else { 0 }
  })
}

// Whether a reader of the sheet has to accept that this guess may be the true table.
pub spec fn fits(guess: Guess, sheet: Sheet) -> Bool {
  guess.counts.size == sheet.cells.size
    and sheet.row_totals.size == sheet.cells.size
    and every row, counts in guess.counts {
      counts.size == sheet.column_totals.size and counts.size == sheet.cells[row].size
    }
    and every row, counts in guess.counts {
      every column, count in counts {
        count >= 0 and (sheet.cells[row][column] else count) == count
      }
    }
    and every row, total in sheet.row_totals { guess.counts[row].sum() == total }
    and every row, counts in guess.counts {
      every column, count in counts {
        if sheet.is_subtotal(row) { sum_into(guess, sheet, row, column) == count }
      }
    }
    and every column, total in sheet.column_totals {
      sum_into(guess, sheet, sheet.totals_row(), column) == total
    }
    and sheet.grand_total == range_list(0, sheet.row_totals.size).sum(row => {
      if sheet.sum_row(row) == sheet.totals_row() { sheet.row_totals[row] } else { 0 }
    })
}

// Whether some table that fits the sheet has another number than `count` in this cell.
pub spec fn is_in_doubt(sheet: Sheet, row: Int, column: Int, count: Int) -> Bool {
  any guess: Guess {
    fits(guess, sheet) and guess.counts.get(row)?.get(column) != count
  }
}

// Whether every number on the sheet is true and stands under its own names, and the hidden cells
// are just the small ones and the chosen ones.
pub spec fn is_true_to(sheet: Sheet, draft: Draft) -> Bool {
  survey = draft.survey
  fits(Guess { counts: survey.counts }, sheet)
    and sheet.heading == survey.heading
    and sheet.row_names == survey.row_names
    and sheet.column_names == survey.column_names
    and sheet.districts == survey.districts
    and every row, counts in survey.counts {
      every column, count in counts {
        (sheet.cells[row][column] is none)
          == (1 <= count < draft.threshold or draft.chosen.has(Cell { row, column }))
      }
    }
}

// Whether no small count can be worked out, and no total is a small count.
pub spec fn gives_nothing_away(sheet: Sheet, draft: Draft) -> Bool {
  every row, counts in draft.survey.counts {
    every column, count in counts {
      if 1 <= count < draft.threshold { is_in_doubt(sheet, row, column, count) }
    }
  }
    and every total in sheet.row_totals + sheet.column_totals { not (1 <= total < draft.threshold) }
    and not (1 <= sheet.grand_total < draft.threshold)
}

// Whether this text, as a reader gets it, is a true and safe table of the draft.
pub spec fn is_publication_of(text: [u8], draft: Draft, split: Split?) -> Bool {
  any sheet: Sheet {
    reads_as(text, sheet)
      and is_true_to(sheet, draft)
      and gives_nothing_away(sheet, draft)
      and has_true_shares(sheet, split)
      and shares_give_nothing_away(sheet, draft, split)
  }
}

pub fn publish(draft: Draft, wanted: Split?) -> Sheet {
  claim if succeeds { is_true_to(result, draft) }
  claim if succeeds { gives_nothing_away(result, draft) }
  claim if succeeds { has_true_shares(result, wanted) }
  claim if succeeds { shares_give_nothing_away(result, draft, wanted) }

  if wanted is some(split) {
    publish_with_shares(draft, split)
  } else {
    publish_counts(draft, none)
  }
}

fn publish_counts(draft: Draft, share_column: ShareColumn?) -> Sheet {
  claim if succeeds { result.share_column == share_column }
  claim if succeeds { is_true_to(result, draft) }
  claim if succeeds { gives_nothing_away(result, draft) }

  sheet = lay_out(draft, share_column)
  for index, total in sheet.row_totals {
    if draft.is_small(total) { fail Refusal.small_total(Line { axis: :row, index }) }
  }

  for index, total in sheet.column_totals {
    if draft.is_small(total) { fail Refusal.small_total(Line { axis: :column, index }) }
  }

  web = Web.of(draft)
  for row, counts in draft.survey.counts {
    invariant every done in 0..row {
      every column, count in draft.survey.counts[done] {
        if 1 <= count < draft.threshold { is_in_doubt(sheet, done, column, count) }
      }
    }

    for column, count in counts {
      invariant every done in 0..column {
        if 1 <= counts[done] < draft.threshold { is_in_doubt(sheet, row, done, counts[done]) }
      }

      if not draft.is_small(count) { continue }
      cell = Cell { row, column }
      found = web.loop_through(cell) else fail Refusal.exposed(cell)
      if not casts_doubt(found.moves, cell, draft.survey.counts, sheet) {
        panic("the search returned moves that aren't a loop of hidden cells")
      }
    }
  }

  sheet
}

fn lay_out(draft: Draft, share_column: ShareColumn?) -> Sheet {
  claim is_true_to(result, draft)
  claim result.share_column == share_column

  survey = draft.survey
  if not subtotals_add_up(survey) { panic("a subtotal isn't the sum of its district's rows") }
  sheet = Sheet {
    heading: survey.heading,
    row_names: survey.row_names,
    column_names: survey.column_names,
    districts: survey.districts,
    cells: List.filled_by(survey.height(), row => List.filled_by(survey.width(), column => {
      cell = Cell { row, column }
      if draft.is_hidden(cell) { none } else { some(survey.count(cell)) }
    })),
    row_totals: List.filled_by(survey.height(), row => survey.row_total(row)),
    column_totals: List.filled_by(survey.width(), column => survey.column_total(column)),
    grand_total: survey.grand_total(),
    share_column,
  }

  prove every row in 0..=survey.totals_row() {
    every column in 0..survey.width() {
      sum_into(Guess { counts: survey.counts }, sheet, row, column)
        == survey.sum_of_first(survey.height(), row, column)
    }
  }

  prove sheet.grand_total == range_list(0, sheet.row_totals.size).sum(row => {
    if sheet.sum_row(row) == sheet.totals_row() { sheet.row_totals[row] } else { 0 }
  })

  sheet
}

fn subtotals_add_up(survey: Table) -> Bool {
  claim if result {
    every row, counts in survey.counts {
      every column, count in counts {
        if survey.is_subtotal(row) { survey.sum_of_first(survey.height(), row, column) == count }
      }
    }
  }

  for row, counts in survey.counts {
    if not survey.is_subtotal(row) { continue }
    for column, count in counts {
      if survey.sum_into(row, column) != count { return false }
    }
  }

  true
}

// Checks that the moves change this cell, and leave a table that fits the sheet. The proof rests on
// this check, and so needs to know nothing about the search.
fn casts_doubt(moves: [Move], cell: Cell, counts: [List<Count>], sheet: Sheet) -> Bool {
  proved require fits(Guess { counts }, sheet)
  proved require cell.row < counts.size and cell.column < counts[cell.row].size
  claim if result {
    is_in_doubt(sheet, cell.row, cell.column, counts[cell.row][cell.column])
  }

  if not keeps_counts(moves, counts, sheet) { return false }
  proof shifted_table_fits(moves, Guess { counts }, sheet)
  proof cell_shifts(Guess { counts }, moves, cell.row, cell.column)
  moves.sum(move => change_at(move, cell.row, cell.column)) != 0
}

// Whether the moves change only hidden cells, leave none negative, and keep every sum.
fn keeps_counts(moves: [Move], counts: [List<Count>], sheet: Sheet) -> Bool {
  claim if result {
    every move in moves { is_sound(move, moves, Guess { counts }, sheet) }
  }

  for move in moves {
    (row, column) = (move.cell.row, move.cell.column)
    if row >= counts.size or column >= counts[row].size { return false }
    if sheet.cells[row][column] is not none { return false }
    if counts[row][column] + moves.sum(other => change_at(other, row, column)) < 0 { return false }
    if moves.sum(other => change_in_row(other, row)) != 0 { return false }
    if not stays_a_sum(moves, sheet, sheet.sum_row(row), column) { return false }
    if sheet.is_subtotal(row) and not stays_a_sum(moves, sheet, row, column) { return false }
  }

  true
}

// Whether a subtotal, or a column's total, changes by as much as the cells that are added into it.
fn stays_a_sum(moves: [Move], sheet: Sheet, sum_row: Size, column: Size) -> Bool {
  moves.sum(move => change_into(move, sheet, sum_row, column))
    == moves.sum(move => change_at(move, sum_row, column))
}

fn change_at(move: Move, row: Int, column: Int) -> Int {
  if move.cell.row == row and move.cell.column == column { move.direction.change } else { 0 }
}

fn change_in_row(move: Move, row: Int) -> Int {
  if move.cell.row == row { move.direction.change } else { 0 }
}

fn change_into(move: Move, sheet: Sheet, sum_row: Int, column: Int) -> Int {
  is_part = sheet.sum_row(move.cell.row) == sum_row and move.cell.column == column
  if is_part { move.direction.change } else { 0 }
}

// How many of the public file's columns hold names.
pub spec fn Sheet.name_columns(self) -> Int {
  if @districts is none { 1 } else { 2 }
}

// How many come after the counts: the totals, and any shares.
pub spec fn Sheet.last_columns(self) -> Int {
  if @share_column is none { 1 } else { 2 }
}

// What belongs at this row and column of the public file, counting the names and the totals.
pub spec fn Sheet.text_at(self, row: Int, column: Int) -> Text {
  districts = @districts else return @text_without_districts_at(row, column)
  is_in_rows = 1 <= row <= @row_names.size
  if is_in_rows and @is_subtotal(row - 1) and column <= 1 {
    if column == 0 { @row_names[row - 1] } else { "Total" }
  } else if column > 0 {
    @text_without_districts_at(row, column - 1)
  } else if is_in_rows {
    @row_names[@sum_row(row - 1)]
  } else if row == 0 {
    districts.heading
  } else {
    "Total"
  }
}

spec fn Sheet.text_without_districts_at(self, row: Int, column: Int) -> Text {
  (height, width) = (@row_names.size, @column_names.size)
  (is_in_rows, is_in_columns) = (1 <= row <= height, 1 <= column <= width)
  if column == width + 2 and @share_column is some(last) {
    last.text_at(row)
  } else if row == 0 {
    if column == 0 { @heading } else if is_in_columns { @column_names[column - 1] } else { "Total" }
  } else if column == 0 {
    if is_in_rows { @row_names[row - 1] } else { "Total" }
  } else if is_in_rows and is_in_columns {
    if @cells[row - 1][column - 1] is some(count) { "{count}" } else { "x" }
  } else if is_in_rows {
    "{@row_totals[row - 1]}"
  } else if is_in_columns {
    "{@column_totals[column - 1]}"
  } else {
    "{@grand_total}"
  }
}

// Whether a CSV reader finds this sheet in the text, and nothing else. It takes off the ' that
// keeps a name from running as a formula.
pub spec fn reads_as(text: [u8], sheet: Sheet) -> Bool {
  found = csv.table_of(text, ',')
  csv.is_table(text, ',', system.no_limit)
    and found.size == sheet.row_names.size + 2
    and every row, cells in found {
      cells.size == sheet.name_columns() + sheet.column_names.size + sheet.last_columns()
        and every column, cell in cells {
          csv.reads_back_as(cell, sheet.text_at(row, column), true)
        }
    }
}

pub fn Sheet.to_csv(self) -> Text {
  claim reads_as(result, self)

  rows = @text_rows()
  var writer = csv.Writer.for_people(',')
  for done, row in rows {
    // The text so far reads back as the rows so far.
    invariant csv.is_written_table(writer.pending_text(), rows[..done], ',', true)

    spec before = writer.pending_text()
    writer.write_row(row)
    proof csv.written_table_grows(writer.pending_text(), before, rows, done, writer)
  }

  proof csv.written_table_reads_back(writer.pending_text(), rows, ',', true)
  text = writer.take_text()
  if @share_column is none { text } else { with_bare_header(text, rows[0]) }
}

// The writer quotes a whole row for the + in a share's heading, though a + between spaces can't
// start a formula. This leaves the quotes off if it has no other reason for them.
fn with_bare_header(text: Str, header: [Text]) -> Text {
  claim result == text or reads_like(result, text)

  stand_in = header.map(name => name.replace(" + ", " & "))
  var writer = csv.Writer.for_people(',')
  writer.write_row(stand_in)
  if writer.take_text() != "{stand_in.join(",")}\r\n" { return text }

  (_, some(body)) = text.cut('\n') else panic("the header ends in a line break")
  bare = "{header.join(",")}\r\n{body}"
  if have_same_cells(bare, text) { bare } else { text }
}

spec fn reads_like(one: [u8], other: [u8]) -> Bool {
  csv.is_table(one, ',', system.no_limit) and csv.table_of(one, ',') == csv.table_of(other, ',')
}

fn have_same_cells(one: Str, other: Str) -> Bool {
  claim if result { reads_like(one, other) }

  if one.starts_with("\u{feff}") or other.starts_with("\u{feff}") { return false }
  (csv.rows(one, ',') == csv.rows(other, ',')) catch _ { false }
}

fn Sheet.text_rows(self) -> List<List<Text>> {
  claim result.size == @row_names.size + 2
  claim every row, texts in result {
    texts.size == @name_columns() + @column_names.size + @last_columns()
      and every column, text in texts { text == @text_at(row, column) }
  }

  var headings: List<Text> = [@heading], last_names: List<Text> = ["Total"]
  if @districts is some(districts) {
    (headings, last_names) = ([districts.heading, @heading], ["Total", "Total"])
  }

  share_heading: List<Text> = if @share_column is some(column) { [column.heading] } else { [] }
  header = headings + @column_names + ["Total"] + share_heading
  body = List.filled_by(@cells.size, row => {
    @names_of(row) + @cells[row].map(cell_text) + ["{@row_totals[row]}"] + @share_of(row)
  })

  footer = last_names
    + @column_totals.map(total => "{total}")
    + ["{@grand_total}"]
    + @share_of(@totals_row())
  [header] + body + [footer]
}

fn Sheet.names_of(self, row: Size) -> List<Text> {
  if @districts is none { return [@row_names[row]] }
  if @is_subtotal(row) { return [@row_names[row], "Total"] }
  [@row_names[@sum_row(row)], @row_names[row]]
}

fn Sheet.share_of(self, row: Size) -> List<Text> {
  if @share_column is some(column) { [column.shares[row].text()] } else { [] }
}

fn cell_text(cell: Count?) -> Text {
  if cell is some(count) { "{count}" } else { hidden_mark }
}
