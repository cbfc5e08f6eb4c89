import io
import system { FakeDisk }
import ./loops
import ./model {
  districts_of, draft_of, puzzle_of, random_districts, random_drafts, read_back, review_of,
  solved_cells,
}
import ./reading
import ./rig { Rig, one_bare_row, one_exposed }
import ./screens { down, escape, expect_all, headline_of, left, offers_on, right, unwrapped }
import ./survey { Count }

with Fs, Disk, FileInfo, FileControl = FakeDisk.new()

test "an exposed count comes with its arithmetic and its offers" {
  var rig = Rig.on_counts(one_exposed)
  expect_all(rig.press(""), [
    "1 given away",
    "1 of 1: A / a is 2, and the totals give it away",
    "Row A: total 62 − visible 60 = 2 hidden.",
    "  73        1 0 to 12  A / c, B / a, B / c",
    " 103        1 0 to 22  A / b, B / a, B / b",
    "![2]+──50────10─−",
  ])
  expect rig.press(down).contains("![2]+──50─−  10")
}

test "the arrows go round the queue" {
  var rig = Rig.on_counts([[3, 3, 9], [3, 3, 9], [0, 0, 4]])
  expect_all(rig.press(""), ["1 of 6: C / Total is only 4", "Totals are always published"])
  expect rig.press(right).contains("2 of 6: C / c is 4")
  expect_all(rig.press(left + left), ["6 of 6: B / b is 3, and is protected", "is 0 to 6."])
}

test "a wide screen lists the queue" {
  var rig = Rig.on_counts([[3, 3, 9], [3, 3, 9], [0, 0, 4]], (120, 30))
  expect_all(rig.press(""), ["! C / Total", "! C / c", "✓ A / a"])
}

test "the screen says when there's nothing to do, or nothing that can be done" {
  var clean = Rig.on_counts([[0, 9]]), tiny = Rig.on_counts([[1, 2]])
  expect_all(clean.press(right), ["Ready to export", "no counts of 1 to 4"])
  expect tiny.press("").contains("no merge can make it safe")
  var one_column = Rig.on_counts([[2], [9]])
  expect one_column.press(right).contains("No loop can close")
}

test "where no loop can close, a merge of districts is suggested too" {
  var rig = Rig.on_table(districts_of([[[2], [9]], [[8]]]).survey)
  expect unwrapped(rig.press(right)).contains("Press m to merge its row, column or district.")
}

test "the screen, the reader's view and the record show districts and their subtotals" {
  var rig = Rig.on_table(districts_of([[[10, 2], [20, 0]], [[8, 6], [9, 19]]]).survey)
  expect headline_of(rig.press(right))
    == "2 of 2: North total / b is 2, and the totals give it away"
  expect offers_on(rig.press(""))[0].cells == "A / a, North total / a, C / a, C / b and 2 more"
  rig.press("\rwhy\r")
  rows = rig.press("v").lines()[2..9].map(line => unwrapped(line))
  expect rows == [
    "North A x x 12",
    "North B 20 0 20",
    "North Total x x 32",
    "South C x x 14",
    "South D 9 19 28",
    "South Total x x 42",
    "Total Total 47 27 74",
  ]
  expect rig.press(down + down).contains("North total / b")

  rig.press(escape)
  rig.press("ey")
  expect_all(io.read_text(rig.places.record()), [
    "from a table of 4 by 2 in 2 districts that adds up to 74.",
    "to protect North total / b (2).",
    "  North total / b (2): 0 to 5 or more",
    "  South total / a (17)",
  ])
}

test "the planner is told which shares were hidden, and that ranges leave shares out" {
  var rig = Rig.new(review_of(draft_of(one_bare_row), ["a"]))
  expect rig.press("").contains("Ranges leave out shares.")
  expect rig.press("\rwhy\r").contains("That leaves out the shares")
  expect rig.press("ey").contains("public.csv. 2 shares are hidden to protect small counts.")
  expect_all(io.read_text("private/record.txt"), [
    "Shares hidden to protect them\n  A (10.0%)\n  B (40.0%)\n",
    "The ranges above leave out the shares",
    "  A,x,x,20,x\n",
  ])
}

test "a short screen shows the cell and an offer" {
  var rig = Rig.on_counts(one_exposed, (60, 16))
  expect_all(rig.press(""), ["![2]", "A / c, B / a, B / c"])
}

test "a long argument leaves room for the offers" {
  var rig = Rig.new(review_of(draft_of([[2, 0, 9], [20, 0, 9]], chosen: [(0, 1), (1, 0), (1, 1)])))
  expect_all(rig.press(""), ["at least 2 − 0 = 2", "at most 22 − 20 = 2", "A / c, B / c"])
}

test "the long names of merged rows don't push the offers off the screen" {
  // Two blocks of ones, which are joined by a 3.
  var counts = List.filled_by(
    6,
    row => List<Count>.filled_by(6, column => if row / 3 == column / 3 { 1 } else { 9 }),
  )
  counts[0][3] = 3
  tract = "Census Tract 101.01, King County, Washington"
  row_names = List.filled_by(6, at => "Block Group {at}, {tract} & Block Group {at + 6}, {tract}")
  var rig = Rig.on_table(Table { ..draft_of(counts).survey, row_names })
  expect_all(rig.press(""), ["so it's 12 − 9 = 3.", "10        1 0 to 6"])
}

// Opens the draft at its first exposed count, with `filler` after each name.
fn open_at_exposed(draft: Draft, filler: Str) -> Rig {
  var named = copy draft
  named.survey.row_names = draft.survey.row_names.map(name => name + filler)
  named.survey.column_names = draft.survey.column_names.map(name => name + filler)
  var rig = Rig.new(review_of(named))
  first = loops.exposed_cells(draft)[0]
  rig.state.step(rig.state.queue.find(:exposed(first)) else panic("it's in the queue"))
  rig
}

test "an argument from both sides, with names that make it wrap, leaves room for an offer" {
  draft = draft_of([[1, 1, 4, 2], [0, 0, 2, 0], [0, 0, 1, 0], [3, 2, 0, 2]], 3, [
    (1, 1),
    (2, 1),
    (3, 0),
    (1, 3),
    (2, 3),
  ])
  var rig = open_at_exposed(draft, " Westminster")
  expect_all(rig.press(""), ["at most", " 0 to 2 "])
}

test "whatever the names, 80 by 24 shows all of the arithmetic and an offer" (
  seed: u64,
  size: u8,
  has_line_breaks: Bool,
) {
  filler = (if has_line_breaks { "\nWest" } else { " Westminster" }).repeat(Int(size) % 20)
  for draft in random_drafts(seed, 10) {
    if loops.exposed_cells(draft).is_empty() { continue }
    var rig = open_at_exposed(draft, filler)
    screen = rig.press("")
    :given_away(leak, _) = rig.state.finding else panic("it's exposed")
    steps = wording.explain(rig.state.review.draft, leak)
    expect screen.contains(steps[steps.size - 1])
    if rig.state.choice() is some(choice) {
      expect screen.contains(" {wording.range_text(choice.range)} ")
    }
  }
}

test "with districts, 80 by 24 shows an offer, and the arithmetic is all there or a key away" (
  seed: u64,
  size: u8,
) {
  for draft in random_districts(seed, 5, height: 8, width: 4) {
    if loops.exposed_cells(draft).is_empty() { continue }
    var rig = open_at_exposed(draft, " Westminster".repeat(Int(size) % 8))
    screen = rig.press("")
    :given_away(leak, _) = rig.state.finding else panic("it's exposed")
    steps = wording.explain(rig.state.review.draft, leak, names_all: true)
    expect screen.contains(steps[steps.size - 1])
    expect screen.contains(whole_hint) or unwrapped(screen).contains(steps.join(" "))
    if rig.state.choice() is some(choice) {
      expect screen.contains(" {wording.range_text(choice.range)} ")
    }
  }
}

test "the key a shows arithmetic that names too many subtotals for the panel" {
  // The first district's two small subtotals are given away by those of 99 others.
  var text = "District,Area,Car,Bus\nFirst,Hill,4,2\n"
  for at in 1..100 { text.add("District {at},Area {at},{50 + at},60\n") }
  var rig = Rig.on_table(reading.parse(text, reading.Options { districts: true, not_totals: true }))
  expect_all(unwrapped(rig.press(right + right)), [
    "First total / Car is 4",
    "(District 1 total / Car, District 2 total / Car and 97 more) = 4 hidden.",
    whole_hint,
  ])
  expect rig.press("a").contains("District 3 total / Car,")
  expect_all(unwrapped(rig.press("\x1b[6~".repeat(5))), ["District 99", "so it's 4."])
  rig.press(escape)
  expect rig.press("?").contains("a shows the whole arithmetic")
}

table Step | keys: Str {
  next     | right
  lower    | down
  accept   | "\rwhy\r"
  merge    | "m"
  undo     | "uy"
  export   | "ey"
  view     | "v"
  explain  | "a"
  back     | escape
}

fn press_anything(survey: Table, steps: [Step], size: (u8, u8)) {
  var rig = Rig.on_table(survey, (Int(size.0) % 130, Int(size.1) % 40))
  for step in steps.first_items(25) {
    rig.press(step.keys)
    expect rig.is_saved()
    if io.exists("public.csv") {
      expect solved_cells(rig.state.review.draft).is_empty()
      expect read_back(io.read_text("public.csv")) == puzzle_of(rig.state.review.draft)
      io.remove("public.csv")
    }
  }
}

test "whatever is pressed, the screen is what's saved, and an export defeats a reader" (
  seed: u64,
  steps: List<Step>,
  size: (u8, u8),
) {
  press_anything(random_drafts(seed, 1, side: 3)[0].survey, steps, size)
}

test "whatever is pressed with districts, the screen is what's saved, and an export is safe" (
  seed: u64,
  steps: List<Step>,
  size: (u8, u8),
) {
  press_anything(random_districts(seed, 1, height: 4, width: 2)[0].survey, steps, size)
}
