import ./model { districts_of, draft_of, random_districts, random_drafts }
import ./survey { Count }

test "two rows or two columns become one, in the place of the earlier" {
  draft = draft_of([[1, 2, 3], [10, 20, 30], [100, 200, 300]])
  rows = Merge.between(:row, 2, 0).apply(draft).survey
  expect rows.row_names == ["A & C", "B"] and rows.counts == [[101, 202, 303], [10, 20, 30]]
  columns = Merge.between(:column, 0, 1).apply(draft).survey
  expect columns.column_names == ["a & b", "c"] and columns.counts == [[3, 3], [30, 30], [300, 300]]
}

test "joined cells are hidden only if they're small, and other hidden cells stay hidden" {
  draft = draft_of([[1, 2, 9], [1, 9, 9], [9, 9, 9]], chosen: [(0, 2), (1, 1), (2, 1)])
  after = Merge.between(:row, 0, 1).apply(draft)
  expect after.survey.cells().filter(cell => after.is_hidden(cell))
    == [Cell { row: 0, column: 0 }, Cell { row: 1, column: 1 }]
}

test "after any merges, a cell is the sum of the cells that its names list" (
  seed: u64,
  steps: List<(Axis, u8, u8)>,
) {
  source = random_drafts(seed, 1, side: 6)[0]
  var draft = copy source
  for (axis, one, other) in steps {
    size = draft.survey.names(axis).size
    if Int(one) % size == Int(other) % size { continue }
    draft = Merge.between(axis, Int(one) % size, Int(other) % size).apply(draft)
  }

  expect draft.survey.grand_total() == source.survey.grand_total()
  for cell in draft.survey.cells() {
    parts = source.survey.cells().filter(each => {
      draft.survey.row_names[cell.row].contains(source.survey.row_names[each.row])
        and draft.survey.column_names[cell.column].contains(source.survey.column_names[each.column])
    })

    expect draft.survey.count(cell) == parts.sum(each => source.survey.count(each))
  }
}

test "two districts become one, in the place of the earlier, and keep their neighborhoods" {
  (north, south, east): (List<List<Count>>, List<List<Count>>, List<List<Count>>) =
    ([[1, 2]], [[10, 20]], [[100, 200], [300, 400]])
  after = Merge.between(:row, 6, 1).apply(districts_of([north, south, east])).survey
  expect after.row_names == ["A", "C", "D", "North & East", "B", "South"]
  expected = districts_of([north + east, south]).survey
  expect after.counts == expected.counts and after.districts == expected.districts
}

test "merged districts' neighborhoods stay hidden, and their subtotals only if they're small" {
  draft = districts_of([[[9, 1]], [[9, 9]], [[9, 2], [9, 0]]], chosen: [
    (0, 0),
    (1, 0),
    (3, 0),
    (5, 1),
    (6, 0),
  ])
  after = Merge.between(:row, 1, 6).apply(draft)
  expect after.hidden_cells().map(cell => after.survey.cell_name(cell))
    == ["A / a", "A / b", "C / b", "D / b", "North & East total / b", "South total / a"]
}

test "a row merges only within its district, and a district only with another" {
  survey = districts_of([[[1], [2]], [[3]]]).survey
  second = each(1..6)
  first = each(0..second)
  expect Merge.between(:row, first, second).suits(survey) == [(0, 1), (2, 4)].has((first, second))
}

// A district's name, and those of its rows.
data Outline { name: Text, rows: List<Text> }

fn outline_of(survey: Table) -> List<Outline> {
  var outlines = List<Outline>(), start = 0
  for row, name in survey.row_names {
    if not survey.is_subtotal(row) { continue }
    for member in start..row { expect survey.sum_row(member) == row }
    outlines.push(Outline { name, rows: survey.row_names[start..row] })
    start = row + 1
  }

  expect start == survey.height()
  outlines
}

test "a merge takes the earlier row's or district's place, and other cells stay hidden" (
  seed: u64,
  steps: List<(u8, u8)>,
) {
  var draft = random_districts(seed, 1, height: 12)[0]
  for (one, other) in steps {
    survey = copy draft.survey
    own = Int(one) % survey.height()
    partners = survey.rows_added_into(survey.sum_row(own)).filter(row => row != own)
    if partners.is_empty() { continue }
    merge = Merge.between(:row, own, partners[Int(other) % partners.size])
    (first, second) = (survey.row_names[merge.first], survey.row_names[merge.second])

    var expected = outline_of(survey)
    if expected.find_where(district => district.name == second) is some(at) {
      later = expected.remove(at)
      edit earlier = expected.first_where(district => district.name == first) else panic("it's one")
      earlier = Outline { name: "{first} & {second}", rows: earlier.rows + later.rows }
    } else {
      for edit district in expected {
        district.rows = district.rows
          .filter(name => name != second)
          .map(name => if name == first { "{first} & {second}" } else { name })
      }
    }

    kept = draft.chosen.keys().filter(cell => not [merge.first, merge.second].has(cell.row))
    draft = merge.apply(draft)
    expect outline_of(draft.survey) == expected
    expect draft.chosen.map(cell => draft.survey.cell_name(cell))
      == kept.map(cell => survey.cell_name(cell))
  }
}
