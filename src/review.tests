import ./model { decision_to, districts_of, draft_of, random_districts, random_drafts }
import ./offers
import ./sheet

fn cell(row: Size, column: Size) -> Cell { Cell { row, column } }

test "the queue has small totals, then exposed counts, then protected ones" {
  draft = draft_of([[3, 3, 9], [3, 3, 9], [0, 0, 4]])
  expect queue_of(draft) == [
    :small_total(Line { axis: :row, index: 2 }),
    :exposed(cell(2, 2)),
    :protected(cell(0, 0)),
    :protected(cell(0, 1)),
    :protected(cell(1, 0)),
    :protected(cell(1, 1)),
  ]
}

test "small subtotals join the queue in the published table's order" {
  draft = districts_of([[[10, 2], [20, 0]], [[1, 2]]])
  expect queue_of(draft) == [
    :small_total(Line { axis: :row, index: 3 }),
    :small_total(Line { axis: :row, index: 4 }),
    :small_total(Line { axis: :column, index: 1 }),
    :exposed(cell(0, 1)),
    :exposed(cell(2, 1)),
    :exposed(cell(3, 0)),
    :exposed(cell(3, 1)),
    :exposed(cell(4, 0)),
    :exposed(cell(4, 1)),
  ]
}

test "decisions keep the names of their time, and undo takes them back one by one" {
  start = Review.new(draft_of([[2, 10], [20, 30], [40, 50]]).survey, 5, none)
  var review = copy start
  review.decide(decision_to(:hide(Hiding {
    protects: cell(0, 0),
    cells: [cell(0, 1), cell(2, 0)],
  })))

  after_hiding = copy review
  review.decide(decision_to(:merge(Merge.between(:row, 0, 1))))
  expect review.history.map(entry => entry.summary)
    == ["Hide A / b (10), C / a (40) to protect A / a (2)", "Merge the rows A and B"]

  review.undo()
  expect review == after_hiding
  review.undo()
  expect review == start
}

test "a decision about a category that isn't there changes nothing" {
  start = Review.new(draft_of([[2, 10], [20, 30]]).survey, 5, none)
  var review = copy start
  action = each(
    Action.merge(Merge.between(:column, 0, 2)),
    Action.hide(Hiding { protects: cell(2, 0), cells: [] }),
    Action.hide(Hiding { protects: cell(0, 0), cells: [cell(0, 2)] }),
  )
  expect review.decide(decision_to(action)) fails OutOfRange {}
  expect review == start
}

fn can_publish(draft: Draft) -> Bool {
  _ = sheet.publish(draft, none) catch _ { return false }
  true
}

// The first two rows that can be merged, or else the first two columns.
fn some_merge(survey: Table) -> Merge {
  for row in 0..survey.height() {
    if survey.rows_added_into(survey.sum_row(row)) is [first, second, ..] {
      return Merge.between(:row, first, second)
    }
  }

  Merge.between(:column, 0, 1)
}

test "working through the queue ends in a table that can be published" (seed: u64) {
  for start in random_drafts(seed, 10, side: 6) + random_districts(seed, 10, height: 8, width: 4) {
    if start.survey.grand_total() is 1..=2 { continue }
    var review = Review.new(start.survey, start.threshold, none)
    while queue_of(review.draft).first_where(each => each.blocks_export()) is some(concern) {
      expect not can_publish(review.draft)
      var action = Action.merge(some_merge(review.draft.survey))
      if concern is :exposed(protects)
          and offers.find_offers(review.draft, protects, 1).first() is some(offer) {
        action = :hide(Hiding { protects, cells: offer.cells })
      }

      review.decide(decision_to(action))
    }

    expect can_publish(review.draft)
  }
}

fn shares_of(current: Review) -> List<Text> {
  found = current.split() else panic("the review has a share")
  found.percentages(current.draft.survey).map(percentage => percentage.text())
}

test "a share counts just its own columns, even once they're merged with others" {
  source = draft_of([[55, 15, 10, 20], [28, 12, 8, 12]]).survey
  var review = Review.new(source, 5, Share.of(source, ["c", "d"]))
  review.decide(decision_to(:merge(Merge.between(:column, 1, 3))))
  expect review.split()?.makeups == [:none_named, :mixed, :all_named]
  expect review.split()?.named.counts == [[0, 20, 10], [0, 12, 8]]
  expect shares_of(review) == ["30.0", "33.3", "31.3"]

  review.undo()
  review.decide(decision_to(:merge(Merge.between(:column, 2, 3))))
  expect review.split()?.makeups == [:none_named, :none_named, :all_named]
  expect shares_of(review) == ["30.0", "33.3", "31.3"]
}

test "shares follow their rows through a merge of districts" {
  source = districts_of([[[90, 10]], [[80, 20]], [[50, 50]]]).survey
  var review = Review.new(source, 5, Share.of(source, ["b"]))
  review.decide(decision_to(:merge(Merge.between(:row, 1, 5))))
  expect shares_of(review) == ["10.0", "50.0", "30.0", "20.0", "20.0", "26.7"]
  review.decide(decision_to(:merge(Merge.between(:row, 0, 1))))
  expect shares_of(review) == ["30.0", "30.0", "20.0", "20.0", "26.7"]
}
