import ./model { draft_of }
import ./offers

const corner = Cell { row: 0, column: 0 }

fn drawn(draft: Draft, marks: Marks, size: (Int, Int)) -> List<Text> {
  var frame = Frame.new(size)
  draw(edit frame, draft, marks)
  frame.text().trim_end().lines().map(line => Text(line.trim_end()))
}

fn first_offer(draft: Draft) -> Marks {
  moves = offers.find_offers(draft, corner, 1)[0].closes.moves
  Marks { cursor: corner, exposed: Set.of([corner]), moves }
}

test "a loop is drawn between its corners" {
  draft = draft_of([[2, 50, 10], [90, 90, 90], [20, 30, 40]], chosen: [(2, 2)])
  expect drawn(draft, first_offer(draft), (40, 6)) == [
    "          a      b      c   Total",
    " A      ![2]+───50─────10─−    62",
    " B       90 │   90     90 │   270",
    " C       20 −───30────[40]+    90",
    " Total  112    170    140     422",
  ]
}

test "a table that doesn't fit keeps the loop and the totals in view" {
  var counts = List.filled(20, List<survey.Count>.filled(20, 50))
  (counts[0][0], counts[0][15], counts[12][0], counts[12][15]) = (2, 5, 6, 7)
  draft = draft_of(counts)
  expect drawn(draft, first_offer(draft), (40, 5)) == [
    "          a       b  ⋯   p  ⋯ Total",
    " A      ![2]+────50──────5─−    907",
    " B       50 │    50     50 │   1000",
    "⋮M        6 −────50──────7─+    913",
    "⋮Total  908    1000    912    19820",
  ]
}

test "any size of screen can be drawn on" (width: u8, height: u8) {
  draft = draft_of([[2, 50, 10], [20, 30, 40]])
  _ = drawn(draft, first_offer(draft), (width, height))
}
