import ./model { districts_of, draft_of }
import ./survey { Cell }

fn explained(draft: Draft, row: Size, column: Size) -> List<Text> {
  leak = leaks.find_leak(draft, Cell { row, column }) else panic("the cell is protected")
  explain(draft, leak, names_all: draft.survey.has_districts())
}

test "a count that's alone in its row is explained by one subtraction" {
  expect explained(draft_of([[2, 10], [20, 30]]), 0, 0)
    == ["Row A: total 12 − visible 10 = 2 hidden.", "It's the only hidden cell there, so it's 2."]
}

test "a count that joins two loops is explained by several totals" {
  expect explained(draft_of([[1, 1, 3, 9], [1, 1, 9, 9], [9, 9, 1, 1], [9, 9, 1, 1]]), 0, 2) == [
    "Rows A, B: total 34 − visible 27 = 7 hidden.",
    "Columns a, b: total 40 − visible 36 = 4 hidden.",
    "Both have the same hidden cells but for this one, so it's 7 − 4 = 3.",
  ]
}

test "a count that's squeezed by zeros is explained by a bound from each side" {
  expect explained(draft_of([[2, 0], [20, 0]], chosen: [(0, 1), (1, 0), (1, 1)]), 0, 0) == [
    "Row A: total 2 − visible 0 = 2 hidden.",
    "Column b: total 0 − visible 0 = 0 hidden.",
    "Those columns hold the rest, so it's at least 2 − 0 = 2.",
    "Columns a, b: total 22 − visible 0 = 22 hidden.",
    "Row B: total 20 − visible 0 = 20 hidden.",
    "No count is negative, so it's also at most 22 − 20 = 2.",
  ]
}

test "a count that's alone under its district's subtotal is explained by that" {
  expect explained(districts_of([[[2, 3], [20, 30]], [[4, 1], [9, 19]]]), 0, 0) == [
    "North total / a: subtotal 22 − visible 20 = 2 hidden.",
    "It's the only hidden cell there, so it's 2.",
  ]
}

test "a small subtotal is explained by its own row, or by the other subtotals in its column" {
  expect explained(districts_of([[[10, 2], [20, 0]], [[8, 1], [9, 0]]]), 2, 1) == [
    "Row North total: total 32 − visible 30 = 2 hidden.",
    "It's the only hidden cell there, so it's 2.",
  ]
  expect explained(districts_of([[[4, 2]], [[8, 6]], [[9, 19]]]), 1, 1) == [
    "Column b: total 27 − visible 25 (South total / b, East total / b) = 2 hidden.",
    "It's the only hidden cell there, so it's 2.",
  ]
}

test "a neighborhood's count can be explained by way of a hidden subtotal" {
  draft = districts_of([[[2, 3], [20, 30]], [[8, 6], [9, 19]]], chosen: [(2, 0), (2, 1)])
  expect explained(draft, 0, 0) == [
    "Column a: total 39 − visible 17 (South total / a) = 22 hidden.",
    "North total / a: hidden subtotal = visible 20 + what's hidden above it.",
    "The other hidden cells cancel, so it's 22 − 20 = 2.",
  ]
}

test "the arithmetic names each subtotal that it uses" (seed: u64) {
  for draft in model.random_districts(seed, 20, height: 8, width: 4) {
    for cell in draft.sensitive_cells() {
      leak = leaks.find_leak(draft, cell) else continue
      text = explain(draft, leak, names_all: true).join("\n")
      expect text.ends_with(" {draft.survey.count(cell)}.") and not text.contains("more")
      for used in leak.sums() {
        for each in draft.survey.cells().filter(each => draft.survey.is_subtotal(each.row)) {
          is_in_column = used == :total(each.line(:column)) and not draft.is_hidden(each)
          if used == :subtotal(each) or is_in_column {
            expect text.contains(draft.survey.cell_name(each))
          }
        }
      }
    }
  }
}
