import system { FakeDisk }
import ./merging { Merge }
import ./model { draft_of }
import ./review { Action, Hiding }
import ./survey { Cell }

with Fs, Disk, FileInfo, FileControl = FakeDisk.new()

fn prepared_places() -> Places {
  io.make_private_folders("private")
  Places { private_folder: "private" }
}

fn source() -> Table { draft_of([[1, 4, 10], [1, 6, 20], [30, 40, 50]]).survey }

// Merges A and B, and then protects the count that's still small.
fn finished_review() -> Review {
  var finished = Review.new(source(), 5)
  cells = [(0, 1), (1, 0), (1, 1)].map(((row, column)) => Cell { row, column })
  for (action, reason) in [
    (Action.merge(Merge.between(:row, 0, 1)), "They're neighbors"),
    (Action.hide(Hiding { protects: Cell { row: 0, column: 0 }, cells }), "Column c matters most"),
  ] {
    finished.decide(Decision { action, reason, at: Moment.from_ms(1_800_000_000_000) })
  }

  finished
}

test "a review carries on where it stopped" {
  places = prepared_places()
  expect resume(places, source(), 5) == Review.new(source(), 5)
  save_decisions(places, finished_review())
  expect resume(places, source(), 5) == finished_review()
}

test "decisions aren't applied to another table, or under another threshold" {
  places = prepared_places()
  save_decisions(places, finished_review())
  var corrected = source()
  corrected.counts[2][2] = 51
  expect resume(places, corrected, 5) fails CantResume.other_table
  expect resume(places, source(), 10) fails CantResume.other_threshold(5)
}

test "a damaged file isn't taken for an empty one" {
  places = prepared_places()
  save_decisions(places, finished_review())
  (before, after) = each(
    (`{`, ""),
    (`"second": 1`, `"second": 3`),
    (`"second": 1`, `"second": 0`),
    (`"row": 1`, `"row": 2`),
    ("They're neighbors", " "),
  )
  io.save(places.decisions(), io.read_text(places.decisions()).replace(before, after))
  expect resume(places, source(), 5) fails CantResume.damaged
}
