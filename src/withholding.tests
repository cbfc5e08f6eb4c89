import ./merging { Merge }
import ./model { districts_of, draft_of, puzzle_of, review_of }
import ./review { Review }
import ./share_model { SharePuzzle, members_of, random_reviews, true_rows }
import ./sheet
import ./survey

const first_two: List<Merge> = [Merge.between(:column, 0, 1)]
const rest: [(Size, Size)] = [(0, 1), (1, 0), (1, 1)]

fn planned(current: Review) -> List<Text> {
  plan(current.draft, current.split() else panic("it has a share")).shares.map(each => each.text())
}

fn shares(draft: Draft, names: List<Text>, merges: [Merge] = []) -> Text {
  planned(review_of(draft, names, merges)).join(" ")
}

test "the shares that would break a loop are hidden, and no others" {
  draft = draft_of([[2, 18, 80], [20, 30, 50], [8, 12, 80]], chosen: rest)
  expect shares(draft, ["a"]) == "x x 8.0 10.0"
  expect shares(draft, ["b", "c"]) == "x x 92.0 90.0"
  expect shares(draft, ["a", "b"]) == "20.0 50.0 20.0 30.0"
  expect shares(draft, ["c"]) == "80.0 50.0 80.0 70.0"
}

test "a share is published if its rounding leaves the count in doubt" {
  draft = draft_of([[2, 18, 9980], [200, 30, 9770]], chosen: rest)
  expect shares(draft, ["a"]) == "0.0 2.0 1.0"
}

test "a share doesn't undo the merge that hid a small count" {
  expect shares(draft_of([[2, 98], [20, 80], [8, 92]]), ["a"], first_two) == "x x 8.0 10.0"
  expect shares(draft_of([[2, 98], [20, 80], [8, 92]]), ["b"], first_two) == "x x 92.0 90.0"
  expect shares(draft_of([[5, 95], [20, 80], [8, 92]]), ["a"], first_two) == "5.0 20.0 8.0 11.0"
}

test "rows with small counts cover for each other" {
  expect shares(draft_of([[2, 98], [25, 75], [3, 97]]), ["a"], first_two) == "x 25.0 x 10.0"
}

test "the last row's share is hidden if it would give away a small total" {
  expect shares(draft_of([[2, 98], [0, 100], [1, 99]]), ["a"], first_two) == "x 0.0 x x"
}

test "a district's share is hidden only if its neighborhoods can't cover for each other" {
  south: List<List<survey.Count>> = [[10, 90], [20, 80]]
  expect shares(districts_of([[[2, 98], [8, 92]], south]), ["a"], first_two)
    == "x x 5.0 10.0 20.0 15.0 10.0"
  expect shares(districts_of([[[2, 98], [0, 100]], south]), ["a"], first_two)
    == "x 0.0 x x 20.0 x 8.0"
}

test "no reader gets a small count from the shares, and none is hidden where all are safe" (
  seed: u64,
) {
  for current in random_reviews(seed, 6) {
    (source, draft) = (current.source, current.draft)
    truth = true_rows(source, draft.survey.row_names)
    reader = SharePuzzle {
      puzzle: puzzle_of(draft),
      members: draft.survey.column_names.map(name => members_of(name, " & ", source.column_names)),
      named: current.share?.columns.map(column => Size(column)) else [],
      shares: planned(current),
    }

    all = truth.map(counts => reader.share_of(counts))
    for row, text in reader.shares { expect text == "x" or text == all[row] }
    expect reader.count_solved(truth, draft.threshold) == 0

    // NOTES.md allows a share too many where a row's rounding meets districts or a mixed column.
    has_room = reader.puzzle.row_totals.any(total => total > 1000)
    is_plain = not source.has_districts() and current.split()?.makeups.has(:mixed) == false
    if reader.shares != all and (is_plain or not has_room) {
      expect SharePuzzle { ..reader, shares: all }.count_solved(truth, draft.threshold) > 0
    }
  }
}

test "shares never stop a review that's ready from being published" (seed: u64) {
  for current in random_reviews(seed, 6) {
    published = sheet.publish(current.draft, current.split())
    expect published.share_column?.shares.map(each => each.text()) == planned(current)
  }
}
