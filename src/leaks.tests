import ./model {
  Puzzle, draft_of, puzzle_of, random_districts, random_drafts, small_cells, solved_cells,
}

const corner = Cell { row: 0, column: 0 }

fn row(index: Size) -> Sum { :total(Line { axis: :row, index }) }
fn column(index: Size) -> Sum { :total(Line { axis: :column, index }) }

test "a count that's alone in its row or its column takes one subtraction" {
  expect find_leak(draft_of([[2, 10], [20, 30]]), corner) is some(:exact(by_row))
    and by_row.outer == [Group { kind: :rows, sums: [row(0)], total: 12, visible: 10 }]
    and by_row.inner.is_empty()
  expect find_leak(draft_of([[2, 3], [20, 30]]), corner)?.sums() == [column(0)]
}

test "a count that joins two loops takes several totals" {
  draft = draft_of([[1, 1, 3, 9], [1, 1, 9, 9], [9, 9, 1, 1], [9, 9, 1, 1]])
  expect find_leak(draft, Cell { row: 0, column: 2 }) is some(:exact(difference))
    and difference.sums() == [row(0), row(1), column(0), column(1)]
    and (difference.outer + difference.inner).map(each => each.value()) == [7, 4]
}

test "hidden zeros can squeeze a count from both sides" {
  draft = draft_of([[2, 0], [20, 0]], chosen: [(0, 1), (1, 0), (1, 1)])
  expect find_leak(draft, corner) is some(:squeezed(at_least, at_most))
    and (at_least.value(), at_most.value()) == (2, 2)
}

// Checks the sums against what's published, and returns how many times the difference counts each
// hidden cell but the exposed one.
fn other_weights(difference: Difference, puzzle: Puzzle, exposed: Cell) -> List<Int> {
  var weights = Map<Cell, Int>()
  for (side, sign) in [(difference.outer, 1), (difference.inner, -1)] {
    for sums in side {
      var total = 0, visible = 0, value = 0
      for sum in sums.sums {
        (published, parts) = read_sum(puzzle, sum)

        // A hidden subtotal, less the hidden cells above it, comes to the visible ones.
        weight = if published is none { -1 } else { 1 }
        if published is none and sum is :subtotal(cell) { weights.get_or_insert(cell, 0) += sign }
        total += published else 0
        value += published else 0
        for part in parts {
          if puzzle.cells[part.row][part.column] is some(count) {
            visible += count
            value -= weight * count
          } else {
            weights.get_or_insert(part, 0) += weight * sign
          }
        }
      }

      expect (sums.total, sums.visible, sums.value()) == (total, visible, value)
    }
  }

  expect weights.swap_remove(exposed) == 1
  weights.values()
}

// What the file shows of a sum, and the cells that it adds up.
fn read_sum(puzzle: Puzzle, sum: Sum) -> (Int?, List<Cell>) {
  every_row = List<Size>.filled_by(puzzle.cells.size, index => index)
  match sum {
    :total(Line { axis: :row, index }) => (
      puzzle.row_totals[index],
      List.filled_by(puzzle.column_totals.size, at => Cell { row: index, column: at }),
    )
    :total(Line { axis: :column, index }) => {
      rows = if puzzle.subtotal_rows.is_empty() { every_row } else { puzzle.subtotal_rows }
      (puzzle.column_totals[index], rows.map(at => Cell { row: at, column: index }))
    }
    :subtotal(cell) => {
      expect puzzle.subtotal_rows.has(cell.row)
      above = every_row[..cell.row].split_where(at => puzzle.subtotal_rows.has(at))
      (
        puzzle.cells[cell.row][cell.column],
        above[above.size - 1].map(at => Cell { ..cell, row: at }),
      )
    }
  }
}

test "each count that's given away has a valid argument, from published numbers" (seed: u64) {
  for draft in random_drafts(seed, 20) + random_districts(seed, 20) {
    (puzzle, solved) = (puzzle_of(draft), solved_cells(draft))
    for cell in small_cells(draft) {
      count = draft.survey.counts[cell.row][cell.column]
      leak = find_leak(draft, cell)
      expect (leak is not none) == solved.has(cell)
      match leak else continue {
        :exact(difference) => {
          expect difference.value() == count
          expect other_weights(difference, puzzle, cell).all(weight => weight == 0)
        }
        :squeezed(at_least, at_most) => {
          expect at_least.value() == count and at_most.value() == count
          expect other_weights(at_least, puzzle, cell).all(weight => weight <= 0)
          expect other_weights(at_most, puzzle, cell).all(weight => weight >= 0)
        }
      }
    }
  }
}
