import ./model { draft_of }
import ./survey { Cell }

fn explained(draft: Draft, row: Size, column: Size) -> List<Text> {
  leak = leaks.find_leak(draft, Cell { row, column }) else panic("the cell is protected")
  explain(draft.survey, leak)
}

test "one subtraction" {
  expect explained(draft_of([[2, 10], [20, 30]]), 0, 0)
    == ["Row A: total 12 − visible 10 = 2 hidden.", "It's the only hidden cell there, so it's 2."]
}

test "several totals" {
  expect explained(draft_of([[1, 1, 3, 9], [1, 1, 9, 9], [9, 9, 1, 1], [9, 9, 1, 1]]), 0, 2) == [
    "Rows A, B: total 34 − visible 27 = 7 hidden.",
    "Columns a, b: total 40 − visible 36 = 4 hidden.",
    "Both have the same hidden cells but for this one, so it's 7 − 4 = 3.",
  ]
}

test "a bound from each side" {
  expect explained(draft_of([[2, 0], [20, 0]], chosen: [(0, 1), (1, 0), (1, 1)]), 0, 0) == [
    "Row A: total 2 − visible 0 = 2 hidden.",
    "Column b: total 0 − visible 0 = 0 hidden.",
    "Those columns hold the rest, so it's at least 2 − 0 = 2.",
    "Columns a, b: total 22 − visible 0 = 22 hidden.",
    "Row B: total 20 − visible 0 = 20 hidden.",
    "No count is negative, so it's also at most 22 − 20 = 2.",
  ]
}
