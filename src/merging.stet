// Joins two categories into one. Two districts are joined by way of their subtotal rows.
import ./draft { Draft }
import ./survey { Axis, Cell, Districts, Line, Table }

// The joined category takes the place of `first`. If `second` is a district, its neighborhoods move
// up to stand just before that.
pub data Merge { axis: Axis, first: Size, second: Size } where first < second

pub fn Merge.between(axis: Axis, one: Size, other: Size) -> Merge {
  Merge { axis, first: min(one, other), second: max(one, other) }
}

pub fn Merge.line(self) -> Line { Line { axis: @axis, index: @first } }

// Two rows can be joined if they're added into the same one: two neighborhoods of one district, or
// two districts.
pub fn Merge.suits(self, survey: Table) -> Bool {
  @second < survey.names(@axis).size
    and (@axis is :column or survey.sum_row(@first) == survey.sum_row(@second))
}

pub fn Merge.joined_name(self, survey: Table) -> Text {
  "{survey.names(@axis)[@first]} & {survey.names(@axis)[@second]}"
}

// How many neighborhoods move up along with `second`.
pub fn Merge.carried(self, districts: Districts?) -> Size {
  claim @first + result < @second

  if @axis is :row and districts is some(grouped) and @second < grouped.sum_rows.size {
    grouped.sum_rows[@first + 1..@second].count(row => row == @second)
  } else {
    0
  }
}

// Where a row or a column is to be found after the merge.
fn Merge.place(self, index: Size, carried: Size) -> Size {
  if index < @first { return index }
  if index > @second { return index - 1 }
  if index == @second { return @first + carried }
  if index < @second - carried { index + carried } else { @first + index - (@second - carried) }
}

// Where a cell's count is to be found after the merge.
fn Merge.destination(self, cell: Cell, carried: Size) -> Cell {
  moved = @place(cell.line(@axis).index, carried)
  if @axis is :row { Cell { ..cell, row: moved } } else { Cell { ..cell, column: moved } }
}

// Drops `second`, and moves the carried items up to stand before `first`.
fn Merge.gather<T: Copy>(self, items: [T], carried: Size) -> List<T> {
  start = @second - carried
  items[..@first] + items[start..@second] + items[@first..start] + items[@second + 1..]
}

// Given what went into each category before the merge, returns what's in each one after it.
pub fn Merge.members_after(
  self,
  take members: List<List<Int>>,
  districts: Districts?,
) -> List<List<Int>> {
  absorbed = members[@second]
  members[@first].append(absorbed)
  @gather(members, @carried(districts))
}

pub fn Merge.districts_after(self, districts: Districts?) -> Districts? {
  before = try districts
  if @axis is :column or @second >= before.sum_rows.size { return before }
  carried = @carried(districts)
  sum_rows = @gather(before.sum_rows, carried).map(row => @place(row, carried))
  Districts { ..before, sum_rows }
}

// Where the row or the column that's here after the merge was before it. For the joined one, that's
// `first`.
pub spec fn Merge.origin(self, at: Int, carried: Int) -> Int {
  if at < @first {
    at
  } else if at < @first + carried {
    @second - carried + at - @first
  } else if at < @second {
    at - carried
  } else {
    at + 1
  }
}

// Whether `after` is `before` with these two categories joined.
pub spec fn are_names_merged(after: [Text], before: [Text], merge: Merge, carried: Size) -> Bool {
  merge.first + carried < merge.second < before.size
    and after.size == before.size - 1
    and every at, name in after {
      if at == merge.first + carried {
        name.bytes == before[merge.first].bytes + " & " + before[merge.second].bytes
      } else {
        name == before[merge.origin(at, carried)]
      }
    }
}

// Whether each row is added into the same one as before, or into the one that this became.
pub spec fn keeps_districts(after: Table, before: Table, merge: Merge, carried: Size) -> Bool {
  merge.suits(before) and every row in 0..after.height() {
    was = before.sum_row(merge.origin(row, carried))
    merge.origin(after.sum_row(row), carried) == if was == merge.second { merge.first } else { was }
  }
}

// Whether the joined cells are exact sums, and every other count and name has only moved.
pub spec fn is_merge_of(after: Table, before: Table, merge: Merge) -> Bool {
  (first, second, carried) = (merge.first, merge.second, merge.carried(before.districts))
  after.heading == before.heading
    and after.districts?.heading == before.districts?.heading
    and after.districts == merge.districts_after(before.districts)
    and if merge.axis is :row {
      are_names_merged(after.row_names, before.row_names, merge, carried)
        and keeps_districts(after, before, merge, carried)
        and after.column_names == before.column_names
        and every row, counts in after.counts {
          every column, count in counts {
            count
              == before.counts[merge.origin(row, carried)][column]
                + if row == first + carried { before.counts[second][column] } else { 0 }
          }
        }
    } else {
      are_names_merged(after.column_names, before.column_names, merge, 0)
        and after.districts == before.districts
        and after.row_names == before.row_names
        and every row, counts in after.counts {
          every column, count in counts {
            count
              == before.counts[row][if column < second { column } else { column + 1 }]
                + if column == first { before.counts[row][second] } else { 0 }
          }
        }
    }
}

// The joined cells start afresh, so they're hidden only if they're small. Other cells stay hidden.
pub fn Merge.apply(self, draft: Draft) -> Draft {
  claim is_merge_of(result.survey, draft.survey, self) and result.threshold == draft.threshold

  carried = @carried(draft.survey.districts)
  untouched =
    draft.chosen.keys().filter(cell => { not [@first, @second].has(cell.line(@axis).index) })
  Draft {
    survey: @apply_to_table(draft.survey),
    threshold: draft.threshold,
    chosen: Set.of(untouched.map(cell => @destination(cell, carried))),
  }
}

fn Merge.apply_to_table(self, survey: Table) -> Table {
  require @suits(survey)

  // Each joined cell is the exact sum of two, and no other count changes.
  claim if @axis is :row {
    moved = @carried(survey.districts)
    result.counts.size == survey.counts.size - 1
      and every row, counts in result.counts {
        if row != @first + moved { counts == survey.counts[@origin(row, moved)] }
      }
      and result.counts[@first + moved].size == survey.counts[@first].size
      and every column, count in result.counts[@first + moved] {
        count == survey.counts[@first][column] + survey.counts[@second][column]
      }
  }

  claim if @axis is :column {
    result.counts.size == survey.counts.size and every row, before in survey.counts {
      result.counts[row]
        == before.with_item_at(@first, before[@first] + before[@second]).without(@second)
    }
  }

  var names = copy survey.names(@axis)
  names[@first] = @joined_name(survey)
  carried = @carried(survey.districts)

  match @axis {
    :row => {
      var counts = survey.counts
      absorbed = survey.counts[@second]
      counts[@first] = List.filled_by(absorbed.size, at => survey.counts[@first][at] + absorbed[at])
      Table {
        ..survey,
        row_names: @gather(names, carried),
        counts: @gather(counts, carried),
        districts: @districts_after(survey.districts),
      }
    }
    :column => {
      counts = survey.counts.map(row => {
        var joined = row
        joined[@first] += row[@second]
        _ = joined.remove(@second)
        joined
      })

      Table { ..survey, column_names: @gather(names, carried), counts }
    }
  }
}
