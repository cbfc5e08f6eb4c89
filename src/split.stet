// How much of each count in a merged table is under the names that --share gave.
import ./draft { Draft }
import ./lineage
import ./share { Percentage, Share }
import ./survey { Cell, Count, Table }

// Which of the survey's columns went into a column of the merged table.
pub type Makeup = all_named | none_named | mixed

// Whether such a column could have a count of `whole`, with this much of it named.
pub fn Makeup.allows(self, named: Int, whole: Int) -> Bool {
  0 <= named <= whole and match self {
    :all_named => named == whole
    :none_named => named == 0
    :mixed => true
  }
}

// `named` is laid out as the merged table is, and has the named part of each of its counts.
pub data Split { heading: Text, makeups: List<Makeup>, named: Table }

// Whether this has the survey's counts under the share's names, for these groups of categories.
pub spec fn Split.is_of(
  self,
  share: Share,
  source: Table,
  rows: [List<Int>],
  columns: [List<Int>],
) -> Bool {
  @heading == share.heading
    and @named.height() == rows.size
    and @named.width() == columns.size
    and @makeups.size == columns.size
    and every at, members in columns {
      match @makeups[at] {
        :all_named => every member in members { share.columns.has(member) }
        :none_named => every member in members { not share.columns.has(member) }
        :mixed => (any member in members { share.columns.has(member) })
          and any member in members { not share.columns.has(member) }
      }
    }
    and every row, counts in @named.counts {
      every at, count in counts {
        count == lineage.sum_of(
          source,
          rows[row],
          columns[at].filter(member => share.columns.has(member)),
        )
      }
    }
}

// `rows` and `columns` list the survey's categories that went into each of the merged table's.
pub fn Split.of(
  share: Share,
  source: Table,
  merged: Table,
  rows: [List<Int>],
  columns: [List<Int>],
) -> Split {
  require rows.size == merged.height(), columns.size == merged.width()
  claim result.is_of(share, source, rows, columns)

  named = columns.map(members => members.filter(member => share.columns.has(member)))
  counts = rows.map(members => named.map(wanted => add_up(source, members, wanted)))
  Split {
    heading: share.heading,
    makeups: columns.map(members => makeup_of(members, share)),
    named: Table { ..merged, counts },
  }
}

fn add_up(source: Table, rows: [Int], columns: [Int]) -> Count {
  claim result == lineage.sum_of(source, rows, columns)

  rows.sum(row => columns.sum(column => source.counts[row][column]))
}

fn makeup_of(members: [Int], share: Share) -> Makeup {
  if members.all(member => share.columns.has(member)) { return :all_named }
  if members.any(member => share.columns.has(member)) { :mixed } else { :none_named }
}

// The true share of each row of the merged table, and then of its totals.
pub fn Split.percentages(self, merged: Table) -> List<Percentage> {
  claim result.size == merged.height() + 1
    and every row, share in result { share.stands_for(@named.total_at(row), merged.total_at(row)) }

  (parts, totals) = (@named.total_column(), merged.total_column())
  List.filled_by(totals.size, row => Percentage.of(parts[row], totals[row]))
}

pub type Part = whole | named | other

pub spec fn Part.size_in(self, whole: Int, named: Int) -> Int {
  if self is :whole { whole } else if self is :named { named } else { whole - named }
}

pub fn Part.within(self, whole: Int, named: Int) -> Int {
  match self {
    :whole => whole
    :named => named
    :other => whole - named
  }
}

// A count, or one of its two parts. Its cell may be in the row of totals.
pub data Amount { cell: Cell, part: Part }

pub fn Split.size_of(self, amount: Amount, merged: Table) -> Int {
  amount.part.within(number_at(merged, amount.cell), number_at(@named, amount.cell))
}

fn number_at(survey: Table, cell: Cell) -> Int {
  claim result == count_or_total(survey, cell)

  if cell.row < survey.totals_row() { survey.count(cell) } else { survey.column_total(cell.column) }
}

// What the shares mustn't give away: the small counts, and the small parts of mixed columns, since
// a share can undo the merge that hid those.
pub spec fn Split.is_secret(self, amount: Amount, draft: Draft) -> Bool {
  (cell, survey) = (amount.cell, draft.survey)
  cell.row <= survey.totals_row()
    and cell.column < @makeups.size
    and (if amount.part is :whole {
      cell.row < survey.totals_row()
    } else {
      @makeups[cell.column] is :mixed
    })
    and 1
      <= amount.part.size_in(count_or_total(survey, cell), count_or_total(@named, cell))
      < draft.threshold
}

pub spec fn count_or_total(survey: Table, cell: Cell) -> Int {
  if cell.row < survey.totals_row() { return survey.counts[cell.row].get(cell.column) else 0 }
  survey.sum_of_first(survey.height(), survey.totals_row(), cell.column)
}

pub fn Split.secrets(self, draft: Draft) -> List<Amount> {
  claim every amount: Amount {
    if @is_secret(amount, draft) { result.has(amount) }
  }

  var secrets = List<Amount>()
  for row in 0..draft.survey.totals_row() + 1 {
    for column in 0..@makeups.size {
      invariant every amount: Amount {
        if @is_secret(amount, draft) and (amount.cell.row, amount.cell.column) < (row, column) {
          secrets.has(amount)
        }
      }

      secrets.append(@secrets_in(Cell { row, column }, draft))
    }
  }

  secrets
}

fn Split.secrets_in(self, cell: Cell, draft: Draft) -> List<Amount> {
  claim every amount: Amount {
    if amount.cell == cell and @is_secret(amount, draft) { result.has(amount) }
  }

  var amounts = List<Amount>()
  if cell.row < draft.survey.totals_row() { amounts.push(Amount { cell, part: :whole }) }
  if @makeups[cell.column] is :mixed {
    amounts.append([Amount { cell, part: :named }, Amount { cell, part: :other }])
  }

  amounts.filter(amount => draft.is_small(@size_of(amount, draft.survey)))
}
