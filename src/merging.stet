// Joins two categories into one.
import unicode
import ./draft { Draft }
import ./survey { Axis, Cell, Table }

// The joined category takes the place of `first`.
pub data Merge { axis: Axis, first: Size, second: Size } where first < second

pub fn Merge.between(axis: Axis, one: Size, other: Size) -> Merge {
  Merge { axis, first: min(one, other), second: max(one, other) }
}

pub fn Merge.joined_name(self, survey: Table) -> Text {
  "{survey.names(@axis)[@first]} & {survey.names(@axis)[@second]}"
}

// Returns the category that already has the joined name, by the rule that the survey is read by.
pub fn Merge.namesake(self, survey: Table) -> read Text? {
  key = unicode.name_key(@joined_name(survey))
  survey.names(@axis).first_where(name => unicode.name_key(name) == key)
}

// Where a cell's count is to be found after the merge.
pub fn Merge.destination(self, cell: Cell) -> Cell {
  index = cell.line(@axis).index
  moved = if index == @second { @first } else if index > @second { index - 1 } else { index }
  if @axis is :row { Cell { ..cell, row: moved } } else { Cell { ..cell, column: moved } }
}

// Whether `after` is `before` with these two categories joined.
pub spec fn are_names_merged(after: [Text], before: [Text], merge: Merge) -> Bool {
  merge.second < before.size and after.size == before.size - 1 and every at, name in after {
    if at == merge.first {
      name.bytes == before[merge.first].bytes + " & " + before[merge.second].bytes
    } else {
      name == before[if at < merge.second { at } else { at + 1 }]
    }
  }
}

// Whether the joined cells are exact sums, and every other count and name has only moved up.
pub spec fn is_merge_of(after: Table, before: Table, merge: Merge) -> Bool {
  (first, second) = (merge.first, merge.second)
  after.heading == before.heading
    and if merge.axis is :row {
      are_names_merged(after.row_names, before.row_names, merge)
        and after.column_names == before.column_names
        and every row, counts in after.counts {
          every column, count in counts {
            count
              == before.counts[if row < second { row } else { row + 1 }][column]
                + if row == first { before.counts[second][column] } else { 0 }
          }
        }
    } else {
      are_names_merged(after.column_names, before.column_names, merge)
        and after.row_names == before.row_names
        and every row, counts in after.counts {
          every column, count in counts {
            count
              == before.counts[row][if column < second { column } else { column + 1 }]
                + if column == first { before.counts[row][second] } else { 0 }
          }
        }
    }
}

// The joined cells start afresh, so they're hidden only if they're small. Other cells stay hidden.
pub fn Merge.apply(self, draft: Draft) -> Draft {
  claim is_merge_of(result.survey, draft.survey, self) and result.threshold == draft.threshold

  untouched =
    draft.chosen.keys().filter(cell => { not [@first, @second].has(cell.line(@axis).index) })
  Draft {
    survey: @apply_to_table(draft.survey),
    threshold: draft.threshold,
    chosen: Set.of(untouched.map(cell => @destination(cell))),
  }
}

fn Merge.apply_to_table(self, survey: Table) -> Table {
  require @second < survey.names(@axis).size

  // Each joined cell is the exact sum of two, and no other count changes.
  claim if @axis is :row {
    result.counts.size == survey.counts.size - 1
      and result.counts[..@first] == survey.counts[..@first]
      and result.counts[@first + 1..] == survey.counts.without(@second)[@first + 1..]
      and result.counts[@first].size == survey.counts[@first].size
      and every column, count in result.counts[@first] {
        count == survey.counts[@first][column] + survey.counts[@second][column]
      }
  }

  claim if @axis is :column {
    result.counts.size == survey.counts.size and every row, before in survey.counts {
      result.counts[row]
        == before.with_item_at(@first, before[@first] + before[@second]).without(@second)
    }
  }

  var names = copy survey.names(@axis)
  names[@first] = @joined_name(survey)
  _ = names.remove(@second)

  match @axis {
    :row => {
      var counts = survey.counts
      absorbed = counts.remove(@second)
      counts[@first] = List.filled_by(absorbed.size, at => survey.counts[@first][at] + absorbed[at])
      Table { ..survey, row_names: names, counts }
    }
    :column => {
      counts = survey.counts.map(row => {
        var joined = row
        joined[@first] += row[@second]
        _ = joined.remove(@second)
        joined
      })

      Table { ..survey, column_names: names, counts }
    }
  }
}
