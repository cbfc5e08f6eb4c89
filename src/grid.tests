import random
import ./model { districts_of, draft_of, random_names, readings }
import ./offers

const corner = Cell { row: 0, column: 0 }

fn drawn(draft: Draft, marks: Marks, size: (Int, Int)) -> List<Text> {
  var frame = Frame.new(size)
  draw(edit frame, draft, marks)
  frame.text().trim_end().lines().map(line => Text(line.trim_end()))
}

fn first_offer(draft: Draft) -> Marks {
  moves = offers.find_offers(draft, corner, 1)[0].closes.moves
  Marks { cursor: corner, exposed: Set.of([corner]), moves }
}

test "a loop is drawn between its corners" {
  draft = draft_of([[2, 50, 10], [90, 90, 90], [20, 30, 40]], chosen: [(2, 2)])
  expect drawn(draft, first_offer(draft), (40, 6)) == [
    "          a      b      c   Total",
    " A      ![2]+───50─────10─−    62",
    " B       90 │   90     90 │   270",
    " C       20 −───30────[40]+    90",
    " Total  112    170    140     422",
  ]
}

test "a table that doesn't fit keeps the loop and the totals in view" {
  var counts = List.filled(20, List<survey.Count>.filled(20, 50))
  (counts[0][0], counts[0][15], counts[12][0], counts[12][15]) = (2, 5, 6, 7)
  draft = draft_of(counts)
  expect drawn(draft, first_offer(draft), (40, 5)) == [
    "          a       b  ⋯   p  ⋯ Total",
    " A      ![2]+────50──────5─−    907",
    " B       50 │    50     50 │   1000",
    "⋮M        6 −────50──────7─+    913",
    "⋮Total  908    1000    912    19820",
  ]
}

test "any size of screen can be drawn on" (width: u8, height: u8) {
  for draft in [draft_of([[2, 50, 10], [20, 30, 40]]), districts_of([[[2, 50]], [[20, 30]]])] {
    _ = drawn(draft, first_offer(draft), (width, height))
  }
}

test "whatever the names, each row and column is shown by one that can only be its own" (
  seed: u64,
) {
  var rng = random.new(seed)
  (row_names, column_names) = (random_names(edit rng, 7), random_names(edit rng, 4))
  plain = draft_of(List.filled(7, List<survey.Count>.filled(4, 77)))

  // The rows' names may take a third of the screen.
  width = 60 + rng.below(100)
  by_rows = Draft { ..plain, survey: Table { ..plain.survey, row_names } }
  for row, line in drawn(by_rows, Marks {}, (width, 9))[1..8] {
    label = line.cut_text(" 77").0.trim()
    expect readings(label, row_names) == [row_names[row]]
    if tui.display_width(row_names[row]) <= width / 3 { expect label == row_names[row] }
  }

  by_columns = Draft { ..plain, survey: Table { ..plain.survey, column_names } }
  header = drawn(by_columns, Marks {}, (100, 9))[0]
  labels = header.split_text("  ").map(label => label.trim()).filter(label => not label.is_empty())
  for column, name in column_names { expect readings(labels[column], column_names) == [name] }
}

test "districts have a column of their own, and a loop may pass through their subtotals" {
  draft = districts_of([[[2, 50]], [[20, 30], [90, 90]]])
  expect drawn(draft, first_offer(draft), (50, 7)) == [
    "                 a      b   Total",
    " North  A      ![2]+───50─−    52",
    " North  Total   [2]+   50 −    52",
    " South  B       20 −───30─+    50",
    " South  C       90 │   90 │   180",
    " South  Total  110 −  120 +   230",
    " Total  Total  112    170     282",
  ]
}

test "whatever the names, each row's district is shown by one that can only be its own" (
  seed: u64,
) {
  var rng = random.new(seed)
  names = random_names(edit rng, 4)
  var draft = districts_of(List.filled(4, List.filled(1, List<survey.Count>.filled(2, 77))))

  // Each district has the name of its neighborhood, which it needn't be told from.
  draft.survey.row_names = names.flat_map(name => [name, name])
  for row, line in drawn(draft, Marks {}, (80 + rng.below(80), 10))[1..9] {
    labels = line.split_text("  ").map(label => label.trim()).filter(label => not label.is_empty())
    expect readings(labels[0], names) == [names[row / 2]]
    expect if row % 2 == 0 {
      readings(labels[1], names) == [names[row / 2]]
    } else {
      labels[1] == "Total"
    }
  }
}
