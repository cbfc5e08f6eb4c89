import ./model { draft_of, random_drafts }
import ./offers
import ./sheet

fn cell(row: Size, column: Size) -> Cell { Cell { row, column } }
fn because(action: Action) -> Decision { Decision { action, reason: "why", at: Moment.epoch() } }

test "the queue has small totals, then exposed counts, then protected ones" {
  draft = draft_of([[3, 3, 9], [3, 3, 9], [0, 0, 4]])
  expect queue_of(draft) == [
    :small_total(Line { axis: :row, index: 2 }),
    :exposed(cell(2, 2)),
    :protected(cell(0, 0)),
    :protected(cell(0, 1)),
    :protected(cell(1, 0)),
    :protected(cell(1, 1)),
  ]
}

test "decisions keep the names of their time, and undo takes them back one by one" {
  start = Review.new(draft_of([[2, 10], [20, 30], [40, 50]]).survey, 5)
  var review = copy start
  review.decide(because(:hide(Hiding { protects: cell(0, 0), cells: [cell(0, 1), cell(2, 0)] })))
  after_hiding = copy review
  review.decide(because(:merge(Merge.between(:row, 0, 1))))
  expect review.history.map(entry => entry.summary)
    == ["Hide A / b (10), C / a (40) to protect A / a (2)", "Merge the rows A and B"]

  review.undo()
  expect review == after_hiding
  review.undo()
  expect review == start
}

test "a decision about a category that isn't there changes nothing" {
  start = Review.new(draft_of([[2, 10], [20, 30]]).survey, 5)
  var review = copy start
  action = each(
    Action.merge(Merge.between(:column, 0, 2)),
    Action.hide(Hiding { protects: cell(2, 0), cells: [] }),
    Action.hide(Hiding { protects: cell(0, 0), cells: [cell(0, 2)] }),
  )
  expect review.decide(because(action)) fails OutOfRange {}
  expect review == start
}

fn can_publish(draft: Draft) -> Bool {
  _ = sheet.publish(draft) catch _ { return false }
  true
}

test "working through the queue ends in a table that can be published" (seed: u64) {
  for start in random_drafts(seed, 10, side: 6) {
    if start.survey.grand_total() is 1..=2 { continue }
    var review = Review.new(start.survey, start.threshold)
    while queue_of(review.draft).first_where(each => each.blocks_export()) is some(concern) {
      expect not can_publish(review.draft)
      var action = Action.merge(
        Merge.between(if review.draft.survey.height() > 1 { :row } else { :column }, 0, 1)
      )
      if concern is :exposed(protects)
          and offers.find_offers(review.draft, protects, 1).first() is some(offer) {
        action = :hide(Hiding { protects, cells: offer.cells })
      }

      review.decide(because(action))
    }

    expect can_publish(review.draft)
  }
}
