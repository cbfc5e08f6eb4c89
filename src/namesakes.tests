import ./model { decision_to, districts_of, draft_of }
import ./review { Review }

test "a merge can't take the name of a neighborhood in any district, or of a district if it's one" {
  survey = districts_of([[[1], [2]], [[3]], [[4]]]).survey
  (rows, districts) = (Merge.between(:row, 0, 1), Merge.between(:row, 2, 4))
  alike = Table { ..survey, row_names: ["A", "B", "N", "a & b", "S", "D", "n & s"] }
  expect of_merge(rows, alike, none) == "a & b" and of_merge(districts, alike, none) == "n & s"
  unlike = Table { ..survey, row_names: ["A", "B", "N", "n & s", "S", "D", "a & b"] }
  expect of_merge(rows, unlike, none) is none and of_merge(districts, unlike, none) is none
}

test "a decision can't give a column the share's heading, though a row may have it" {
  names: List<Text> = ["A", "B %", "a & b"]
  survey = Table {
    ..draft_of([[9, 9, 9], [9, 9, 9], [9, 9, 9]]).survey,
    row_names: names,
    column_names: names,
  }

  start = Review.new(survey, 5, Share.of(survey, ["a & b"]))
  var current = copy start
  expect current.decide(
    decision_to(:merge(Merge.between(:column, 0, 1)))
  ) fails Repeat.merged_as_share("A & B %")
  expect current == start
  expect current.decide(decision_to(:merge(Merge.between(:row, 0, 1)))) succeeds
}

test "a merge that an older version let repeat a name can be made again, so its review resumes" {
  survey = Table { ..draft_of([[9, 9, 9]]).survey, column_names: ["Park", "Ride", "Park & Ride"] }
  var current = Review.new(survey, 5, Share.of(survey, ["Park"]))
  expect current.decide(decision_to(:merge(Merge.between(:column, 0, 1)))) succeeds
}
