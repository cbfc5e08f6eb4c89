// A Session runs the view with no terminal.
import io
import random
import system { FakeDisk }
import unicode
import ./draft { Draft }
import ./loops
import ./model {
  districts_of, draft_of, puzzle_of, random_districts, random_drafts, random_names, read_back,
  readings, review_of, solved_cells,
}
import ./reading
import ./rig { Rig, one_exposed }
import ./screens { down, escape, expect_all, headline_of, left, offers_on, right, unwrapped, up }
import ./survey { Axis, Count, Line }

with Fs, Disk, FileInfo, FileControl = FakeDisk.new()

test "an exposed count comes with its arithmetic and its offers" {
  var rig = Rig.on_counts(one_exposed)
  expect_all(rig.press(""), [
    "1 given away",
    "1 of 1: A / a is 2, and the totals give it away",
    "Row A: total 62 − visible 60 = 2 hidden.",
    "  73        1 0 to 12  A / c, B / a, B / c",
    " 103        1 0 to 22  A / b, B / a, B / b",
    "![2]+──50────10─−",
  ])
  expect rig.press(down).contains("![2]+──50─−  10")
}

test "the arrows go round the queue" {
  var rig = Rig.on_counts([[3, 3, 9], [3, 3, 9], [0, 0, 4]])
  expect_all(rig.press(""), ["1 of 6: C / Total is only 4", "Totals are always published"])
  expect rig.press(right).contains("2 of 6: C / c is 4")
  expect_all(rig.press(left + left), ["6 of 6: B / b is 3, and is protected", "is 0 to 6."])
}

test "a wide screen lists the queue" {
  var rig = Rig.on_counts([[3, 3, 9], [3, 3, 9], [0, 0, 4]], (120, 30))
  expect_all(rig.press(""), ["! C / Total", "! C / c", "✓ A / a"])
}

test "it says so when there's nothing to do, or nothing that can be done" {
  var clean = Rig.on_counts([[0, 9]]), tiny = Rig.on_counts([[1, 2]])
  expect_all(clean.press(right), ["Ready to export", "no counts of 1 to 4"])
  expect tiny.press("").contains("no merge can make it safe")
  var one_column = Rig.on_counts([[2], [9]])
  expect one_column.press(right).contains("No loop can close")
}

test "the selected offer is hidden once there's a reason" {
  var rig = Rig.on_counts(one_exposed)
  expect rig.press("{down}\r").contains("Hide A / b (50), B / a (20), B / b (30) to protect")
  expect rig.press("  \r").contains("The record needs a reason.")
  expect_all(rig.press("quite unimportant\r"), ["Ready to export", "[50]", "[20]", "[30]"])
  expect rig.state.review.history.map(entry => entry.decision.reason) == ["quite unimportant"]
  expect rig.is_saved()
}

test "Escape leaves a decision unmade, and undo asks first" {
  var rig = Rig.on_counts(one_exposed)
  expect rig.press("\rhalf a reas{escape}").contains("1 given away")
  expect rig.press("\rwhy\ru").contains("Reason: why")
  expect rig.press(escape).contains("Ready to export")
  expect_all(rig.press("uy"), ["1 given away", "Taken back"])
  expect rig.is_saved()
}

test "a decision that can't be saved isn't made, and its reason is kept" {
  var rig = Rig.on_counts(one_exposed)
  Fs.free_bytes = 0
  expect_all(rig.press("\rmy reason\r"), ["couldn't be saved", "my reason", "1 given away"])
  Fs.free_bytes = 1 << 20
  expect rig.press("\r").contains("Ready to export") and rig.is_saved()
}

test "a merge is tried out, and then made with a reason" {
  var rig = Rig.on_counts([[20, 30], [2, 50], [1, 60]])
  expect_all(rig.press("m"), ["The row B", "The column a", "2 now, and 1 after this merge"])
  expect rig.press("{down}\r").contains("Merge the rows B and C.")
  expect_all(rig.press("One district\r"), ["B & C / a is 3", "1 given away"])

  expect rig.press("m{right}").contains("1 now, and 0 after this merge")
  expect_all(rig.press("\rOne mode\r"), ["a & b", "Ready to export"])
  expect rig.state.review.draft.survey.counts == [[50], [113]] and rig.is_saved()
}

test "a lone category can't be merged" {
  var rig = Rig.on_counts([[2]])
  expect rig.press("m").contains("no other category")
}

test "export is refused until every count is protected" {
  var rig = Rig.on_counts(one_exposed)
  expect rig.press("ey").contains("Export refused: 1 small count is given away")
  expect not io.exists("public.csv")
  expect not rig.press("\rwhy\re").contains("replaces a file") and not io.exists("public.csv")
  expect rig.press("y").contains("Exported to public.csv.")
  expect io.read_text("public.csv").contains("A,x,50,x,62")
  expect rig.press("e").contains("replaces a file")
}

test "an export that fails says so, and can be tried again" {
  var rig = Rig.on_counts([[5, 9]])
  Fs.free_bytes = 0
  expect rig.press("ey").contains("wasn't exported") and not io.exists("public.csv")
  Fs.free_bytes = 1 << 20
  expect rig.press("y").contains("Exported")
}

test "the reader's view has no hidden count, and reaches all of a large table" {
  var counts = List.filled(25, List<Count>.filled(20, 50))
  (counts[0][0], counts[24][19]) = (2, 777)
  var rig = Rig.on_counts(counts)
  screen = rig.press("v")
  expect screen.lines()[2].words().list()[..3] == ["A", "x", "50"] and not screen.contains("777")
  expect_all(rig.press(down.repeat(30) + right.repeat(30)), ["777", "Y / t"])
  expect rig.press(escape).contains("1 of 1: A / a is 2")
}

test "the reasons and the help can be read" {
  var rig = Rig.on_counts(one_exposed)
  expect rig.press("r").contains("None yet.")
  rig.press(escape)
  expect rig.press("\rmy reason\rr").contains("Reason: my reason")
  rig.press(escape)
  expect rig.press("?").contains("Take back the last decision")
}

table Step | keys: Str {
  next     | right
  lower    | down
  accept   | "\rwhy\r"
  merge    | "m"
  undo     | "uy"
  export   | "ey"
  view     | "v"
  explain  | "a"
  back     | escape
}

test "whatever is pressed, the screen is what's saved, and an export defeats a reader" (
  seed: u64,
  steps: List<Step>,
  size: (u8, u8),
) {
  press_anything(random_drafts(seed, 1, side: 3)[0].survey, steps, size)
}

test "that holds with districts too" (seed: u64, steps: List<Step>, size: (u8, u8)) {
  press_anything(random_districts(seed, 1, height: 4, width: 2)[0].survey, steps, size)
}

fn press_anything(survey: Table, steps: [Step], size: (u8, u8)) {
  var rig = Rig.on_table(survey, (Int(size.0) % 130, Int(size.1) % 40))
  for step in steps.first_items(25) {
    rig.press(step.keys)
    expect rig.is_saved()
    if io.exists("public.csv") {
      expect solved_cells(rig.state.review.draft).is_empty()
      expect read_back(io.read_text("public.csv")) == puzzle_of(rig.state.review.draft)
      io.remove("public.csv")
    }
  }
}

test "a short screen shows the cell and an offer" {
  var rig = Rig.on_counts(one_exposed, (60, 16))
  expect_all(rig.press(""), ["![2]", "A / c, B / a, B / c"])
}

test "a long argument leaves room for the offers" {
  var rig = Rig.new(review_of(draft_of([[2, 0, 9], [20, 0, 9]], chosen: [(0, 1), (1, 0), (1, 1)])))
  expect_all(rig.press(""), ["at least 2 − 0 = 2", "at most 22 − 20 = 2", "A / c, B / c"])
}

test "a second export warns of the first, even once that file has been taken away" {
  var rig = Rig.on_counts(one_exposed)
  rig.press("\rwhy\rey")
  io.rename("public.csv", "uploaded.csv")

  // The first shows A / b and the second shows A / c, so together they give away A / a.
  expect rig.press("uy{down}\rwhy\re").contains("compare the two")
}

type Between = nothing | remove_table | undo | merge | restart

test "whatever happens between exports, each one after the first has the warning" (
  steps: List<Between>,
) {
  var rig = Rig.on_counts([[3, 3, 20], [3, 3, 30], [10, 15, 40]])
  expect not rig.press("e").contains("compare the two")
  for step in steps.first_items(8) {
    expect rig.press("y").contains("Exported")
    match step {
      :nothing => {}
      :remove_table => io.remove("public.csv")
      :undo => rig.press("uy")
      :merge => rig.press("m\rwhy\r")
      :restart => rig.state = App.new(store.resume(rig.places, rig.state.review.source, 5, none))
    }

    expect rig.press("e").contains("compare the two")
  }
}

test "a merge can't take the name of another category" {
  survey = draft_of([[3, 20, 9], [14, 40, 8]]).survey
  var rig = Rig.on_table(Table { ..survey, column_names: ["Park", "Ride", "Park & Ride"] })
  expect rig.press("m{right}\r").contains("There's already a column called Park & Ride.")
  expect rig.press("{down}\rwhy\r").contains("Saved: Merge the columns Park and Park & Ride.")
}

test "any two categories can be merged, unless that would leave two of one name" {
  names: List<Text> = ["A", "B", "C", "a & b", "C & A", "B & C", "A & B & C"]
  (axis, second) = (each(Axis.all), each(1..names.size))
  first = each(0..second)
  (survey, to_picker) = if axis is :row {
    counts = List.filled(names.size, List<Count>.filled(2, 3))
    (Table { ..draft_of(counts).survey, row_names: names }, right.repeat(2 * second) + "m")
  } else {
    counts = List.filled(2, List<Count>.filled(names.size, 3))
    (Table { ..draft_of(counts).survey, column_names: names }, right.repeat(second) + "m{right}")
  }

  var rig = Rig.on_table(survey)
  rig.press(to_picker + up.repeat(second - 1 - first) + "\rwhy\r")
  keys = Set.of(rig.state.review.draft.survey.names(axis).map(name => name.lower_ascii()))
  expect keys.size == rig.state.review.draft.survey.names(axis).size
  expect keys.has("{names[first]} & {names[second]}".lower_ascii())
}

test "the long names of merged rows don't push the offers off the screen" {
  // Two blocks of ones, which are joined by a 3.
  var counts = List.filled_by(
    6,
    row => List<Count>.filled_by(6, column => if row / 3 == column / 3 { 1 } else { 9 }),
  )
  counts[0][3] = 3
  tract = "Census Tract 101.01, King County, Washington"
  row_names = List.filled_by(6, at => "Block Group {at}, {tract} & Block Group {at + 6}, {tract}")
  var rig = Rig.on_table(Table { ..draft_of(counts).survey, row_names })
  expect_all(rig.press(""), ["so it's 12 − 9 = 3.", "10        1 0 to 6"])
}

// Opens the draft at its first exposed count, with `filler` after each name.
fn open_at_exposed(draft: Draft, filler: Str) -> Rig {
  var named = copy draft
  named.survey.row_names = draft.survey.row_names.map(name => name + filler)
  named.survey.column_names = draft.survey.column_names.map(name => name + filler)
  var rig = Rig.new(review_of(named))
  first = loops.exposed_cells(draft)[0]
  rig.state.step(rig.state.queue.find(:exposed(first)) else panic("it's in the queue"))
  rig
}

test "an argument from both sides, with names that make it wrap, leaves room for an offer" {
  draft = draft_of([[1, 1, 4, 2], [0, 0, 2, 0], [0, 0, 1, 0], [3, 2, 0, 2]], 3, [
    (1, 1),
    (2, 1),
    (3, 0),
    (1, 3),
    (2, 3),
  ])
  var rig = open_at_exposed(draft, " Westminster")
  expect_all(rig.press(""), ["at most", " 0 to 2 "])
}

test "whatever the names, 80 by 24 shows all of the arithmetic and an offer" (
  seed: u64,
  size: u8,
  has_line_breaks: Bool,
) {
  filler = (if has_line_breaks { "\nWest" } else { " Westminster" }).repeat(Int(size) % 20)
  for draft in random_drafts(seed, 10) {
    if loops.exposed_cells(draft).is_empty() { continue }
    var rig = open_at_exposed(draft, filler)
    screen = rig.press("")
    :given_away(leak, _) = rig.state.finding else panic("it's exposed")
    steps = wording.explain(rig.state.review.draft, leak)
    expect screen.contains(steps[steps.size - 1])
    if rig.state.choice() is some(choice) {
      expect screen.contains(" {wording.range_text(choice.range)} ")
    }
  }
}

test "an export to a folder that has gone adds nothing to the record, and can be tried again" {
  var rig = Rig.on_counts([[10, 20], [30, 45]])
  rig.places.public_table = "site/public.csv"
  screen = rig.press("ey")
  expect not io.exists(rig.places.record()) and not io.exists("site")
  expect screen.contains("is in a folder that doesn't exist")

  io.make_folders("site")
  expect rig.press("y").contains("Exported to site/public.csv.")
  expect io.read_text(rig.places.record()).count("==== PRIVATE") == 1
}

const tracts: List<Text> = ["4012.01", "4012.02", "4013", "4014.01", "4014.02"]

// The part of each row's name that differs comes last, or else in the middle.
const tract_patterns: List<Text> = [
  "Block Group 1 of Census Tract #",
  "Census Tract #, Alameda County, California",
]

fn census_table(pattern: Str) -> Table {
  Table {
    heading: "Area",
    row_names: tracts.map(tract => pattern.replace("#", tract)),
    column_names: [
      "Drove alone",
      "Carpooled",
      "Public transportation (excluding taxicab)",
      "Worked from home",
    ],
    counts: [
      [164, 41, 3, 17],
      [301, 27, 19, 12],
      [275, 63, 48, 11],
      [188, 14, 9, 21],
      [143, 52, 26, 29],
    ],
  }
}

test "each row of a census table shows its tract" {
  var rig = Rig.on_table(census_table(each(tract_patterns)))
  lines = rig.press("").lines()
  for row, tract in tracts {
    expect lines[2 + row].contains(tract) and lines[2 + row].contains("…")
  }
}

test "the headline and the queue of a census table have the tract, and the count isn't cut off" {
  survey = census_table(each(tract_patterns))
  var rig = Rig.on_table(survey)
  headline = headline_of(rig.press(""))
  expect headline.contains("4012.01") and headline.ends_with("is 3, and the totals give it away")

  rig.session = ui.Session.new((120, 30))
  expect rig.press("").lines()[2].cut_text("│!").1?.contains("4012.01") == true
}

fn random_survey(seed: u64) -> Table {
  var rng = random.new(seed)
  plain = random_drafts(seed, 1)[0].survey
  Table {
    ..plain,
    row_names: random_names(edit rng, plain.height()),
    column_names: random_names(edit rng, plain.width()),
    counts: plain.counts.map(row => row.map(count => if count < 2 { count } else { 7 * count })),
  }
}

// Whether "A / b" can only be read as these lines.
fn names_only(label: Str, survey: Table, lines: [Line]) -> Bool {
  parts = label.split_text(" / ").list()
  parts.size == lines.size and List.filled_by(lines.size, at => at).all(at => {
    readings(parts[at], survey.names(lines[at].axis)) == [survey.line_name(lines[at])]
  })
}

test "whatever the names, the headline ends with its verdict, and it and the queue say where" (
  seed: u64,
  size: u8,
) {
  (survey, columns) = (random_survey(seed), 20 + Int(size) % 120)
  var rig = Rig.on_table(survey, (columns, 40))
  for position, concern in copy rig.state.queue {
    screen = rig.press(if position == 0 { "" } else { right })
    (lines, suffix, ending): (List<Line>, Text, Text) = match concern {
      :small_total(line) => ([line], " / Total", "is only {survey.total(line)}")
      :exposed(cell) =>
        ([cell.line(:row), cell.line(:column)], "", "is 1, and the totals give it away")
      :protected(cell) => ([cell.line(:row), cell.line(:column)], "", "is 1, and is protected")
    }

    headline = headline_of(screen)
    expect headline.ends_with(ending.last_bytes(columns - 5))
    if columns >= 80 {
      label = headline.trim_prefix("{position + 1} of {rig.state.queue.size}: ")
      expect names_only(label.trim_suffix("{suffix} {ending}"), survey, lines)
    }

    if columns >= columns_for_queue {
      cells = screen.lines()[2 + position].split_text("│").list()
      label = cells[cells.size - 2].trim().cut(' ').1 else ""
      expect names_only(label.trim_suffix(suffix), survey, lines)
    }
  }
}

test "no tab, line break or wide letter in a name pushes the verdict off the headline" (
  name: Text,
  size: u8,
) {
  plain = draft_of(one_exposed).survey
  var rig =
    Rig.on_table(Table { ..plain, row_names: ["A\t{name}\tend", "B"] }, (40 + Int(size) % 60, 24))
  expect headline_of(rig.press("")).ends_with("is 2, and the totals give it away")
}

test "the offers for a census table can be told apart, and only the screen has short names" {
  survey = census_table(each(tract_patterns))
  var rig = Rig.on_table(survey)
  offered = offers_on(rig.press(""))
  expect offered[0].figures.starts_with("50 ") and offered[0].cells.contains("4014.01")
  expect offered[1].figures.starts_with("51 ") and offered[1].cells.contains("4012.02")
  expect Set.of(offered.map(offer => offer.cells)).size == 5
  expect offered.all(offer => offer.cells.count(" / ") == 3)

  expect rig.press("\r").contains("Hide {survey.row_names[0]} / Worked from")
  expect rig.press("why\rey").contains("Exported")
  (published, record) = (io.read_text("public.csv"), io.read_text(rig.places.record()))
  expect_all(published, (survey.row_names + survey.column_names).map(name => name[..]))
  expect record.contains(
    "Hide {survey.row_names[0]} / Worked from home (17), {survey.row_names[3]}"
  )
  expect not published.contains("…") and not record.contains("…")
}

test "whatever the names, an offer says which each of its cells is, or counts those left out" (
  seed: u64,
  size: u8,
) {
  // These names have no comma, so that the cells can be split at one.
  drawn = random_survey(seed)
  survey = Table {
    ..drawn,
    row_names: drawn.row_names.map(name => name.replace(",", ";")),
    column_names: drawn.column_names.map(name => name.replace(",", ";")),
  }

  columns = 50 + Int(size) % 150
  var rig = Rig.on_table(survey, (columns, 40))
  for position in 0..rig.state.queue.size {
    offered = offers_on(rig.press(if position == 0 { "" } else { right }))
    :given_away(_, choices) = rig.state.finding else continue
    expect offered.size == choices.size
    for at, choice in choices {
      (cells, text) = (choice.offer.cells, offered[at].cells)
      shown = text.count(" / ")
      more = "{if shown == 0 { "" } else { " and " }}{cells.size - shown} more"
      expect text.ends_with(more) == (shown < cells.size)
      for index, label in text.trim_suffix(more).split_text(", ").list().first_items(shown) {
        expect names_only(label, survey, [cells[index].line(:row), cells[index].line(:column)])
      }

      // The other columns and the border take under 30, and none of these names needs over 13.
      room = columns - 30
      whole = cells.map(cell => survey.cell_name(cell)).join(", ")
      if tui.display_width(whole) <= room { expect text == whole }
      if cells.size * (13 + " / ".size + 13 + ", ".size) <= room { expect shown == cells.size }
    }
  }
}

test "the arithmetic, the merge dialog and the reader's view have the tract too" {
  pattern = "Households in the regional travel survey, Block Group 1 of Census Tract #"
  var rig = Rig.on_table(census_table(pattern))
  expect rig.press("").lines().any(line => line.contains("│ Row ") and line.contains("4012.01"))

  dialog = rig.press("m").lines().map(line => Text(line.cut_text("│").1 else ""))
  expect dialog.any(line => line.contains("The row") and line.contains("4012.01"))
  expect dialog.any(line => line.contains("4012.02") and line.contains(" 584 "))

  rig.press(escape)
  expect rig.press("v").lines().any(line => line.contains("arrows") and line.contains("4012.01"))
}

// The tabs of the merge dialog, and the names that it lists.
fn merges_on(screen: Str) -> (Text, List<Text>) {
  lines = screen.lines().map(line => {
    Text(unicode.graphemes(line.pad_end(80)).list()[5..75].join("").trim())
  })

  header = lines.find_where(line => line.contains("Joined total")) else panic("there's no dialog")
  listed = lines[header + 1..].split_where(line => line.is_empty())[0]
  (unwrapped(lines[header - 2]), listed.map(line => Text(line.cut_text("  ").0)))
}

test "a neighborhood is offered its own district's rows, and its district the others" {
  survey = districts_of([[[8, 6]], [[10, 3], [20, 30]], [[9, 19], [7, 7]]]).survey
  var rig = Rig.on_table(survey)
  expect merges_on(rig.press("m")) == ("The row B The column b The district South", ["C"])
  expect merges_on(rig.press(right + right)).1 == ["North", "East"]
  expect rig.press(down).contains("1 now, and 1 after this merge")
  expect rig.press("\r").contains("Merge the districts South and East.")
  rig.press("One board\r")
  expect rig.state.review.draft.survey.row_names
    == ["A", "North", "B", "C", "D", "E", "South & East"]
  expect rig.is_saved()
}

test "a subtotal or a total in a district offers that district too" {
  var rig = Rig.on_table(districts_of([[[10, 20]], [[2, 1], [0, 0]]]).survey)
  (position, tabs) = each(
    (0, "The row B The district South"),
    (1, "The district South"),
    (4, "The district South The column a"),
  )
  expect merges_on(rig.press(right.repeat(position) + "m")).0 == tabs
}

test "a merge of districts can't take the name of another district" {
  survey = districts_of([[[10, 3]], [[8, 6]], [[9, 19]]]).survey
  var rig = Rig.on_table(Table { ..survey, row_names: ["A", "N", "B", "S", "C", "N & S"] })
  expect rig.press("m{right}\r").contains("There's already a district called N & S.")
}

test "long names leave room for all three tabs" {
  plain = districts_of([[[10, 3], [20, 30]], [[8, 6]]]).survey
  survey = Table {
    ..plain,
    row_names: plain.row_names.map(name => "The streets and the squares of {name}"),
    column_names: plain.column_names.map(name => "Public transportation of kind {name}"),
  }

  var rig = Rig.on_table(survey)
  expect merges_on(rig.press("m")).0
    == "The row The str…A The column Public …b The district The…North"
}

test "the screen, the reader's view and the record show districts and their subtotals" {
  var rig = Rig.on_table(districts_of([[[10, 2], [20, 0]], [[8, 6], [9, 19]]]).survey)
  expect headline_of(rig.press(right))
    == "2 of 2: North total / b is 2, and the totals give it away"
  expect offers_on(rig.press(""))[0].cells == "A / a, North total / a, C / a, C / b and 2 more"
  rig.press("\rwhy\r")
  rows = rig.press("v").lines()[2..9].map(line => unwrapped(line))
  expect rows == [
    "North A x x 12",
    "North B 20 0 20",
    "North Total x x 32",
    "South C x x 14",
    "South D 9 19 28",
    "South Total x x 42",
    "Total Total 47 27 74",
  ]
  expect rig.press(down + down).contains("North total / b")

  rig.press(escape)
  rig.press("ey")
  expect_all(io.read_text(rig.places.record()), [
    "from a table of 4 by 2 in 2 districts that adds up to 74.",
    "to protect North total / b (2).",
    "  North total / b (2): 0 to 5 or more",
    "  South total / a (17)",
  ])
}

test "with districts, 80 by 24 shows an offer, and the arithmetic is all there or a key away" (
  seed: u64,
  size: u8,
) {
  for draft in random_districts(seed, 5, height: 8, width: 4) {
    if loops.exposed_cells(draft).is_empty() { continue }
    var rig = open_at_exposed(draft, " Westminster".repeat(Int(size) % 8))
    screen = rig.press("")
    :given_away(leak, _) = rig.state.finding else panic("it's exposed")
    steps = wording.explain(rig.state.review.draft, leak, names_all: true)
    expect screen.contains(steps[steps.size - 1])
    expect screen.contains(whole_hint) or unwrapped(screen).contains(steps.join(" "))
    if rig.state.choice() is some(choice) {
      expect screen.contains(" {wording.range_text(choice.range)} ")
    }
  }
}

test "a shows arithmetic that names too many subtotals for the panel" {
  // The first district's two small subtotals are given away by those of 99 others.
  var text = "District,Area,Car,Bus\nFirst,Hill,4,2\n"
  for at in 1..100 { text.add("District {at},Area {at},{50 + at},60\n") }
  var rig = Rig.on_table(reading.parse(text, reading.Options { districts: true, not_totals: true }))
  expect_all(unwrapped(rig.press(right + right)), [
    "First total / Car is 4",
    "(District 1 total / Car, District 2 total / Car and 97 more) = 4 hidden.",
    whole_hint,
  ])
  expect rig.press("a").contains("District 3 total / Car,")
  expect_all(unwrapped(rig.press("\x1b[6~".repeat(5))), ["District 99", "so it's 4."])
  rig.press(escape)
  expect rig.press("?").contains("a shows the whole arithmetic")
}

test "where no loop can close, a merge of districts is suggested too" {
  var rig = Rig.on_table(districts_of([[[2], [9]], [[8]]]).survey)
  expect unwrapped(rig.press(right)).contains("Press m to merge its row, column or district.")
}

const one_bare_row: List<List<Count>> = [[2, 18], [20, 30], [0, 0], [80, 220]]

test "the reader's view has the shares, and hides those that the file does" {
  var rig = Rig.new(review_of(draft_of(one_bare_row), ["a"]))
  expect not rig.press("").contains("a %")
  expect rig.press("\rwhy\rv{down}").lines()[1..7].map(line => line.trim_end()) == [
    "          a      b   Total     a %",
    " A        x      x      20       x",
    " B        x      x      50       x",
    " C        0      0       0",
    " D       80    220     300    26.7",
    " Total  102    268     370    27.6",
  ]
}

test "the shares stay in view beside a table that doesn't fit, on a screen of any size" {
  draft = draft_of(List.filled(25, List<Count>.filled(20, 50)))
  names = draft.survey.column_names[..10]
  var rig = Rig.new(review_of(draft, names))
  var tiny = Rig.new(review_of(draft, names), (each(1, 2, 9), 5))
  lines = rig.press("v").lines().map(line => line.trim_end())
  expect lines[1].ends_with("Total   a + b + c + d + e + f + g … %")
  expect lines[2..22].all(line => line.ends_with(" 50.0"))
  tiny.press("v")
}

test "the planner is told which shares were hidden, and that ranges leave shares out" {
  var rig = Rig.new(review_of(draft_of(one_bare_row), ["a"]))
  expect rig.press("").contains("Ranges leave out shares.")
  expect rig.press("\rwhy\r").contains("That leaves out the shares")
  expect rig.press("ey").contains("public.csv. 2 shares are hidden to protect small counts.")
  expect_all(io.read_text("private/record.txt"), [
    "Shares hidden to protect them\n  A (10.0%)\n  B (40.0%)\n",
    "The ranges above leave out the shares",
    "  A,x,x,20,x\n",
  ])
}

test "long names don't push the shares off the screen" {
  var draft = districts_of([[[5000, 5000, 10_000]]])
  draft.survey.row_names = draft.survey.row_names.map(name => name.repeat(40))
  draft.survey.column_names = draft.survey.column_names.map(name => name.repeat(40))
  var rig = Rig.new(review_of(draft, draft.survey.column_names[..1]), (each(60, 80, 120), 24))
  lines = rig.press("v").lines().map(line => line.trim_end())
  expect lines[1].ends_with("a… %") and lines[2..5].all(line => line.ends_with(" 25.0"))
}
