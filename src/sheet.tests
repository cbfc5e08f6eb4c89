import ./merging { Merge }
import ./model {
  districts_of, draft_of, puzzle_of, random_districts, random_drafts, read_back, review_of,
  solved_cells,
}

const corner = Cell { row: 0, column: 0 }
const rest: [(Size, Size)] = [(0, 1), (1, 0), (1, 1)]

test "every hidden cell has the same mark, and the totals include them" {
  sheet = publish(draft_of([[2, 10, 7], [20, 30, 0]], chosen: rest), none)
  expect sheet.to_csv() == ",a,b,c,Total\r\nA,x,x,7,19\r\nB,x,x,0,50\r\nTotal,22,40,7,69\r\n"
}

test "a table is refused for an exposed count, or for a small total" {
  expect publish(draft_of([[2, 10], [20, 30]]), none) fails Refusal.exposed(corner)
  expect publish(draft_of([[2, 2], [20, 30]], chosen: rest), none) fails Refusal.small_total(Line {
    axis: :row,
    index: 0,
  })

  expect publish(
    draft_of([[20, 1], [30, 0]], chosen: [(0, 0), (1, 0), (1, 1)]),
    none,
  ) fails Refusal.small_total(Line { axis: :column, index: 1 })
}

test "zero and the threshold itself are published" {
  expect publish(draft_of([[0, 5]]), none).cells == [[0, 5]]
}

test "a name can't run as a spreadsheet's formula" {
  var draft = draft_of([[9]])
  draft.survey.row_names[0] = "=1+1"
  expect publish(draft, none).to_csv().lines()[1] == `"'=1+1","9","9"`
}

test "an awkward name stays in its own cell, and puts no mark on a number" {
  name = each("Hill, East", `The "Flats"`, "Two\nlines", "a;b", "-5 to 5", "'t Zand", "x", "Århus")
  var draft = draft_of([[9, 0]])
  (draft.survey.heading, draft.survey.row_names[0]) = (name, name)
  draft.survey.column_names[0] = name
  rows = csv.rows(publish(draft, none).to_csv(), ',')
  expect rows[0].map(cell => csv.unescape_formula(cell)) == [name, name, "b", "Total"]
  expect csv.unescape_formula(rows[1][0]) == name and rows[1][1..] == ["9", "0", "9"]
  expect rows[2..] == [["Total", "9", "0", "9"]]
}

test "the check rejects moves that aren't a loop of hidden cells" {
  draft = draft_of([[2, 10, 9], [20, 0, 9]], chosen: rest)
  passes = [
    [(0, 0, true), (0, 1, false), (1, 1, true), (1, 0, false)],
    [(0, 0, false), (0, 1, true), (1, 1, false), (1, 0, true)],  // lowers a zero
    [(0, 0, true), (0, 2, false), (1, 2, true), (1, 0, false)],  // moves visible cells
    [(0, 0, true), (0, 1, false), (0, 1, true), (0, 0, false)],  // changes nothing
    [(0, 0, true), (0, 1, false), (1, 1, false), (1, 0, true)],  // changes the totals
    [(0, 0, true), (1, 0, false), (0, 1, true), (1, 1, false)],  // changes only the rows' totals
    [(0, 0, true), (0, 7, false), (1, 7, true), (1, 0, false)],  // leaves the table
  ].map(steps => {
    moves = steps.map(((row, column, is_up)) => {
      Move { cell: Cell { row, column }, direction: if is_up { :up } else { :down } }
    })

    casts_doubt(moves, corner, draft.survey.counts, lay_out(draft, none))
  })

  expect passes == [true, false, false, false, false, false, false]
}

test "each district is published with its subtotals, even if it has one neighborhood" {
  draft = districts_of([[[10, 3], [20, 30]], [[8, 6]]], chosen: [(0, 0), (1, 0), (1, 1)])
  expect publish(draft, none).to_csv().lines() == [
    ",,a,b,Total",
    "North,A,x,x,13",
    "North,B,x,x,50",
    "North,Total,30,33,63",
    "South,C,8,6,14",
    "South,Total,8,6,14",
    "Total,Total,38,39,77",
  ]
}

test "the check rejects a loop that would change what a subtotal adds up" {
  hidden = [0, 1, 2, 3, 5].flat_map(row => [(Size(row), Size(0)), (Size(row), Size(1))])
  draft = districts_of([[[2, 10], [20, 30]], [[8, 6], [9, 19]]], chosen: hidden)

  // Each of the rows that go up gains one in its first column and loses one in its second.
  tries: List<(List<Size>, List<Size>)> = [
    ([0], [1]),
    ([0, 2], [3, 5]),
    ([0], [3]),        // leaves the subtotals behind
    ([0, 2], [1, 5]),  // moves subtotals without their neighborhoods
    ([0, 2], []),      // changes the columns' totals
    ([0, 5], [3, 2]),  // moves the subtotals the wrong way
  ]
  passes = tries.map(((up, down)) => {
    raised = up.map(row => Cell { row, column: 0 }) + down.map(row => Cell { row, column: 1 })
    moves = raised.flat_map(cell => [
      Move { cell, direction: :up },
      Move { cell: Cell { ..cell, column: 1 - cell.column }, direction: :down },
    ])
    casts_doubt(moves, corner, draft.survey.counts, lay_out(draft, none))
  })

  expect passes == [true, true, false, false, false, false]
}

test "a table is refused just when a reader would learn a small count from the file" (seed: u64) {
  for draft in random_drafts(seed, 10) + random_districts(seed, 20) {
    expected = puzzle_of(draft)
    is_safe = solved_cells(draft).is_empty()
      and (expected.row_totals + expected.column_totals).all(total => total != 1 and total != 2)
    sheet = publish(draft, none) catch _ {
      expect not is_safe
      continue
    }

    expect is_safe and read_back(sheet.to_csv()) == expected
  }
}

test "the shares come last, and a hidden one has the mark of any other hidden cell" {
  current = review_of(draft_of([[2, 18], [20, 30], [0, 0], [8, 22]], chosen: rest), ["a"])
  expect publish(current.draft, current.split()).to_csv().lines() == [
    ",a,b,Total,a %",
    "A,x,x,20,x",
    "B,x,x,50,x",
    "C,0,0,0,",
    "D,8,22,30,26.7",
    "Total,30,70,100,30.0",
  ]
}

test "a share's heading can't run as a formula" {
  var draft = draft_of([[9]])
  draft.survey.column_names[0] = "=1"
  current = review_of(draft, ["=1"])
  expect publish(current.draft, current.split()).to_csv().lines()[0].ends_with(`"'=1 %"`)
}

test "the check rejects a shift that a share or a zero rules out" {
  draft = draft_of([[2, 98], [20, 80], [8, 92], [0, 100]])
  current = review_of(draft, ["a"], [Merge.between(:column, 0, 1)])
  found = current.split() else panic("it has a share")
  sheet = publish(current.draft, found)
  secret = Amount { cell: corner, part: :named }

  // The first row's named part goes up, and those of these rows go down.
  tries: List<List<Size>> = [
    [1],
    [2],  // changes a row's share that's published
    [],   // changes the last row's
    [3],  // lowers a zero
    [0],  // changes nothing
  ]
  passes = tries.map(rows => {
    lowered = rows.map(row => Move { cell: Cell { row, column: 0 }, direction: :down })
    shift = Shift { moves: [], named_moves: [Move { cell: corner, direction: :up }] + lowered }
    covers(shift, secret, sheet, current.draft.survey, found, found.named.total_column())
  })

  expect passes == [true, false, false, false, false]
}

test "the + in a share's heading needs no quotes, but an awkward name keeps its own" {
  (name, header) = each(
    ("Walk", ",a,Walk,Total,a + Walk %"),
    ("On foot, alone", `"","a","On foot, alone","Total","a + On foot, alone %"`),
    ("-5", `"","a","-5","Total","a + -5 %"`),
  )
  var draft = draft_of([[9, 7]])
  draft.survey.column_names[1] = name
  current = review_of(draft, ["a", name])
  expect publish(current.draft, current.split()).to_csv().lines()[0] == header
}

test "a table is published even if a small total is left in doubt only by hiding every share" {
  current = review_of(draft_of([[2, 98]]), ["a"], [Merge.between(:column, 0, 1)])
  expect publish(current.draft, current.split()).to_csv().lines()[1..]
    == ["A,100,100,x", "Total,100,100,x"]
}
