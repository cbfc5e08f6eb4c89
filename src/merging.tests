import ./model { draft_of, random_drafts }

test "two rows or two columns become one, in the place of the earlier" {
  draft = draft_of([[1, 2, 3], [10, 20, 30], [100, 200, 300]])
  rows = Merge.between(:row, 2, 0).apply(draft).survey
  expect rows.row_names == ["A & C", "B"] and rows.counts == [[101, 202, 303], [10, 20, 30]]
  columns = Merge.between(:column, 0, 1).apply(draft).survey
  expect columns.column_names == ["a & b", "c"] and columns.counts == [[3, 3], [30, 30], [300, 300]]
}

test "joined cells are hidden only if they're small, and other hidden cells stay hidden" {
  draft = draft_of([[1, 2, 9], [1, 9, 9], [9, 9, 9]], chosen: [(0, 2), (1, 1), (2, 1)])
  after = Merge.between(:row, 0, 1).apply(draft)
  expect after.survey.cells().filter(cell => after.is_hidden(cell))
    == [Cell { row: 0, column: 0 }, Cell { row: 1, column: 1 }]
}

test "after any merges, a cell is the sum of the cells that its names list" (
  seed: u64,
  steps: List<(Axis, u8, u8)>,
) {
  source = random_drafts(seed, 1, side: 6)[0]
  var draft = copy source
  for (axis, one, other) in steps {
    size = draft.survey.names(axis).size
    if Int(one) % size == Int(other) % size { continue }
    draft = Merge.between(axis, Int(one) % size, Int(other) % size).apply(draft)
  }

  expect draft.survey.grand_total() == source.survey.grand_total()
  for cell in draft.survey.cells() {
    parts = source.survey.cells().filter(each => {
      draft.survey.row_names[cell.row].contains(source.survey.row_names[each.row])
        and draft.survey.column_names[cell.column].contains(source.survey.column_names[each.column])
    })

    expect draft.survey.count(cell) == parts.sum(each => source.survey.count(each))
  }
}
