import ./model { districts_of, draft_of, puzzle_of, random_districts, random_drafts, solved_cells }

const corner = Cell { row: 0, column: 0 }

test "a count is exposed until a loop of hidden cells closes" {
  expect exposed_cells(draft_of([[2, 10], [20, 30]])) == [corner]
  expect exposed_cells(draft_of([[2, 10], [20, 30]], chosen: [(0, 1), (1, 0)])) == [corner]
  expect exposed_cells(draft_of([[2, 10], [20, 30]], chosen: [(0, 1), (1, 0), (1, 1)])).is_empty()
}

test "a loop is no use if it would take a zero down whichever way it turns" {
  rest: [(Size, Size)] = [(0, 1), (1, 0), (1, 1)]
  expect exposed_cells(draft_of([[2, 0], [20, 0]], chosen: rest)) == [corner]
  expect exposed_cells(draft_of([[2, 0], [0, 30]], chosen: rest)).is_empty()
  expect exposed_cells(draft_of([[2, 10], [20, 0]], chosen: rest)).is_empty()
}

test "two hidden cells in every row and column aren't enough for the cell that joins two loops" {
  draft = draft_of([[1, 1, 3, 9], [1, 1, 9, 9], [9, 9, 1, 1], [9, 9, 1, 1]])
  expect exposed_cells(draft) == [Cell { row: 0, column: 2 }]
}

test "a loop may have more than four cells" {
  draft = draft_of([[1, 2, 9], [9, 3, 4], [2, 9, 1]])
  expect Web.of(draft).loop_through(corner) is some(found) and found.moves.size == 6
}

test "subtotals give away counts that would protect each other without them" {
  expect exposed_cells(draft_of([[2, 3], [20, 30], [4, 1], [9, 19]])).is_empty()
  districts: List<List<List<Count>>> = [[[2, 3], [20, 30]], [[4, 1], [9, 19]]]
  expect exposed_cells(districts_of(districts)).size == 4
  expect exposed_cells(districts_of(districts, chosen: [(2, 0), (2, 1), (5, 0)])).size == 4
  expect exposed_cells(districts_of(districts, chosen: [(2, 0), (2, 1), (5, 0), (5, 1)])).is_empty()
}

test "the exposed counts are the ones that a reader who tries everything works out" (seed: u64) {
  for draft in random_drafts(seed, 10) + random_districts(seed, 10) {
    expect exposed_cells(draft) == solved_cells(draft)
  }
}

test "the cells that are found to have no loop are those for which a search finds none" (
  seed: u64,
) {
  for draft in random_drafts(seed, 10, side: 9) + random_districts(seed, 10, height: 12, width: 6) {
    web = Web.of(draft)
    nonzero = draft.hidden_cells().filter(cell => draft.survey.count(cell) > 0)
    expect web.loopless_cells() == Set.of(nonzero.filter(cell => web.loop_through(cell) is none))
  }
}

test "a range ends where some other cell would go below zero" {
  draft = draft_of([[2, 10], [7, 1]], chosen: [(0, 1), (1, 0)])
  expect Web.of(draft).range(corner) == Range { low: 1, high: 9 }
}

test "a range is the least and the most of all the tables that fit" (seed: u64) {
  for draft in random_drafts(seed, 10) + random_districts(seed, 10) {
    (web, possible) = (Web.of(draft), puzzle_of(draft).possible_counts())
    hidden = draft.survey.cells().filter(cell => draft.is_hidden(cell))
    for at, range in web.ranges(hidden, 1000) {
      counts = possible[hidden[at]].keys()
      expect counts.min() == range.low and counts.max() == range.high
      expect web.range(hidden[at]) == range
    }

    small = draft.sensitive_cells()
    for at, range in web.ranges(small, 3) {
      counts = possible[small[at]].keys()
      expect counts.min() == range.low and counts.max().map(high => min(high, 3)) == range.high
    }
  }
}

test "the shortcuts find the loop that the search finds" (seed: u64) {
  for draft in random_drafts(seed, 10, side: 6) + random_districts(seed, 10, height: 8, width: 4) {
    web = Web.of(draft)
    for cell in draft.hidden_cells() {
      for direction in Direction.all {
        first = Move { cell, direction }
        if not web.allows(first) { continue }
        searched = if web.search(first) is :closed(found) { some(found) } else { none }
        expect web.loop_from(first) == searched
      }
    }
  }
}
