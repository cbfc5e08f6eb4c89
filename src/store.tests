import system { FakeDisk }
import ./exporting { export }
import ./merging { Merge }
import ./model { districts_of, draft_of }
import ./places { prepared_places }
import ./review { Action, Hiding }
import ./survey { Axis, Cell }

with Fs, Disk, FileInfo, FileControl = FakeDisk.new()

pub const export_time = Moment.from_ms(1_800_000_060_500)

pub fn source() -> Table { draft_of([[1, 4, 10], [1, 6, 20], [30, 40, 50]]).survey }

// Merges A and B, and then protects the count that's still small.
pub fn finished_review() -> Review {
  var finished = Review.new(source(), 5, none)
  cells = [(0, 1), (1, 0), (1, 1)].map(((row, column)) => Cell { row, column })
  for (action, reason) in [
    (Action.merge(Merge.between(:row, 0, 1)), "They're neighbors"),
    (Action.hide(Hiding { protects: Cell { row: 0, column: 0 }, cells }), "Column c matters most"),
  ] {
    finished.decide(Decision { action, reason, at: Moment.from_ms(1_800_000_000_000) })
  }

  finished
}

pub type Step = hide(u8) | merge(Axis, u8, u8) | undo | restart

// Takes the step and saves the review.
pub fn take_step(edit current: Review, step: Step, places: Places) {
  survey = copy current.draft.survey
  match step {
    :hide(count) => {
      hiding = Hiding { protects: survey.cells()[0], cells: survey.cells().first_items(Int(count)) }
      current.decide(Decision { action: :hide(hiding), reason: "why", at: export_time })
    }
    :merge(axis, one, other) => {
      own = Int(one) % survey.names(axis).size
      alike = if axis is :row {
        survey.rows_added_into(survey.sum_row(own))
      } else {
        List<Size>.filled_by(survey.width(), column => column)
      }

      partner = alike[Int(other) % alike.size]
      if partner == own { return }
      merge = Merge.between(axis, own, partner)
      current.decide(Decision { action: :merge(merge), reason: "why", at: export_time })
    }
    :undo => current.undo()
    :restart => {
      resumed = resume(places, current.source, current.draft.threshold, current.share)
      expect resumed == current
      current = resumed
    }
  }

  save_decisions(places, current)
}

test "a review carries on where it stopped" {
  places = prepared_places()
  expect resume(places, source(), 5, none) == Review.new(source(), 5, none)
  save_decisions(places, finished_review())
  expect resume(places, source(), 5, none) == finished_review()
}

test "decisions aren't applied to another table, or under another threshold" {
  places = prepared_places()
  save_decisions(places, finished_review())
  var corrected = source()
  match each(0..4) {
    0 => corrected.counts[2][2] = 51
    1 => corrected.counts.swap(0, 2)
    2 => corrected.row_names.swap(0, 2)
    else => corrected.column_names.swap(0, 2)
  }

  expect resume(places, corrected, 5, none) fails CantResume.other_table
  expect resume(places, source(), 10, none) fails CantResume.other_threshold(5)
}

test "decisions aren't applied once a neighborhood is in another district" {
  places = prepared_places()
  survey = districts_of([[[10, 3], [20, 30]], [[8, 6], [9, 19]]]).survey
  var saved = Review.new(survey, 5, none)
  saved.decide(Decision {
    action: :merge(Merge.between(:row, 0, 1)),
    reason: "why",
    at: export_time,
  })

  save_decisions(places, saved)
  moved = districts_of([[[10, 3]], [[20, 30], [8, 6], [9, 19]]]).survey
  expect resume(places, moved, 5, none) fails CantResume.other_table

  // Nor can the file merge a neighborhood with its subtotals, or with one of another district.
  changed = io.read_text(places.decisions()).replace(`"second": 1`, "\"second\": {each(2, 3)}")
  io.save(places.decisions(), changed)
  expect resume(places, survey, 5, none) fails CantResume.damaged
}

test "a damaged file isn't taken for an empty one" {
  places = prepared_places()
  save_decisions(places, finished_review())
  (before, after) = each(
    (`{`, ""),
    (`"second": 1`, `"second": 3`),
    (`"second": 1`, `"second": 0`),
    (`"row": 1`, `"row": 2`),
    ("They're neighbors", " "),
  )
  io.save(places.decisions(), io.read_text(places.decisions()).replace(before, after))
  expect resume(places, source(), 5, none) fails CantResume.damaged
}

// One run of the program, on one of two surveys.
data Visit { is_corrected: Bool, is_strict: Bool, ending: Ending }
type Ending = quit | merge | undo | export

test "a folder is kept for one table and threshold just when it has a decision or an export" (
  visits: List<Visit>,
) {
  places = prepared_places()
  var kept_for: (Table, Threshold)? = none, is_exported = false
  for visit in visits.first_items(10) {
    survey = draft_of([[6, 7], [8, if visit.is_corrected { 9 } else { 6 }]]).survey
    threshold: Threshold = if visit.is_strict { 10 } else { 5 }
    if kept_for is some(kept) and kept != (survey, threshold) {
      expect resume(places, survey, threshold, none) fails CantResume.other_table
        | CantResume.other_threshold(_)
      continue
    }

    var current = resume(places, survey, threshold, none)
    match visit.ending {
      :quit => {}
      :merge => if current.history.is_empty() {
        merge = Merge.between(:row, 0, 1)
        current.decide(Decision { action: :merge(merge), reason: "why", at: export_time })
        save_decisions(places, current)
      }
      :undo => if not current.history.is_empty() {
        current.undo()
        save_decisions(places, current)
      }
      :export => {
        export(places, current, export_time)
        is_exported = true
      }
    }

    if is_exported or not current.history.is_empty() {
      kept_for = (survey, threshold)
    } else {
      kept_for = none
    }
  }
}
