import ./merging { Merge }
import ./model { draft_of, review_of }
import ./review { Review }

// The loop that raises this part of the first cell, as in "+A/a named".
fn loop_in(current: Review, part: Part, hidden_shares: [Size] = []) -> List<Text>? {
  (survey, found) = (current.draft.survey, try current.split())
  var shares = found.percentages(survey)
  for row in hidden_shares { shares[row] = :hidden }
  amount = Amount { cell: Cell { row: 0, column: 0 }, part }
  web = SplitWeb.of(current.draft, found)
  changes = try web.loop_from(Change { amount, direction: :up }, amount, survey, shares)
  changes.reversed().map(change => {
    "{survey.cell_name(change.amount.cell)} {change.amount.part.name} {change.direction.name}"
  })
}

test "a loop stays among the named columns if it can" {
  current = review_of(draft_of([[2, 3, 4], [1, 2, 3]]), ["a", "c"])
  expect loop_in(current, :named)
    == ["A / a named up", "B / a named down", "B / c named up", "A / c named down"]
}

test "a loop that has to turn does so where the share is hidden, or rounds the same" {
  (last_total, hidden_shares) = each((9, List<Size>.filled(1, 2)), (90_000, List<Size>()))
  current = review_of(draft_of([[2, 3, 9], [1, 2, 9], [1, 2, last_total]]), ["a"])
  expect loop_in(current, :named, hidden_shares)
    == ["A / a named up", "C / a named down", "C / b other up", "A / b other down"]
}

test "the parts of a visible cell can trade, but a zero can't go down" {
  merges = [Merge.between(:column, 0, 1)]
  expect loop_in(review_of(draft_of([[2, 30]]), ["a"], merges), :named)
    == ["A / a & b named up", "A / a & b other down"]
  expect loop_in(review_of(draft_of([[9, 0]]), ["a"], merges), :named) is none
}
