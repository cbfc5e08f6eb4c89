import ./model { Puzzle, draft_of, puzzle_of, random_drafts, small_cells, solved_cells }

const corner = Cell { row: 0, column: 0 }

fn row(index: Size) -> Line { Line { axis: :row, index } }
fn column(index: Size) -> Line { Line { axis: :column, index } }

test "a count that's alone in its row or its column takes one subtraction" {
  expect find_leak(draft_of([[2, 10], [20, 30]]), corner) is some(:exact(by_row))
    and by_row.outer == Group { axis: :row, lines: [row(0)], total: 12, visible: 10 }
    and by_row.inner.lines.is_empty()
  expect find_leak(draft_of([[2, 3], [20, 30]]), corner)?.lines() == [column(0)]
}

test "a count that joins two loops takes several totals" {
  draft = draft_of([[1, 1, 3, 9], [1, 1, 9, 9], [9, 9, 1, 1], [9, 9, 1, 1]])
  expect find_leak(draft, Cell { row: 0, column: 2 }) is some(:exact(difference))
    and difference.lines() == [row(0), row(1), column(0), column(1)]
    and (difference.outer.hidden(), difference.inner.hidden()) == (7, 4)
}

test "hidden zeros can squeeze a count from both sides" {
  draft = draft_of([[2, 0], [20, 0]], chosen: [(0, 1), (1, 0), (1, 1)])
  expect find_leak(draft, corner) is some(:squeezed(at_least, at_most))
    and (at_least.value(), at_most.value()) == (2, 2)
}

// Checks the sums against what's published, and returns how many times the difference counts each
// hidden cell but the exposed one.
fn other_weights(difference: Difference, puzzle: Puzzle, exposed: Cell) -> List<Int> {
  var weights = Map<Cell, Int>()
  for (lines, sign) in [(difference.outer, 1), (difference.inner, -1)] {
    totals = if lines.axis is :row { puzzle.row_totals } else { puzzle.column_totals }
    expect lines.total == lines.lines.sum(line => totals[line.index])
    var visible = 0
    for r, cells in puzzle.cells {
      for c, shown in cells {
        if not lines.lines.has(row(r)) and not lines.lines.has(column(c)) { continue }
        if shown is some(count) {
          visible += count
        } else {
          weights.get_or_insert(Cell { row: r, column: c }, 0) += sign
        }
      }
    }

    expect lines.visible == visible
  }

  expect weights.swap_remove(exposed) == 1
  weights.values()
}

test "each count that's given away has a valid argument, from published numbers" (seed: u64) {
  for draft in random_drafts(seed, 20) {
    (puzzle, solved) = (puzzle_of(draft), solved_cells(draft))
    for cell in small_cells(draft) {
      count = draft.survey.counts[cell.row][cell.column]
      leak = find_leak(draft, cell)
      expect (leak is not none) == solved.has(cell)
      match leak else continue {
        :exact(difference) => {
          expect difference.value() == count
          expect other_weights(difference, puzzle, cell).all(weight => weight == 0)
        }
        :squeezed(at_least, at_most) => {
          expect at_least.value() == count and at_most.value() == count
          expect other_weights(at_least, puzzle, cell).all(weight => weight <= 0)
          expect other_weights(at_most, puzzle, cell).all(weight => weight >= 0)
        }
      }
    }
  }
}
