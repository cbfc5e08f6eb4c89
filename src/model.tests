// Small tables for the tests, and a reader who attacks one by trying every way to fill it in. The
// reader knows nothing of loops, and calls none of the program's code.
import random
import ./draft { Draft, Threshold }
import ./merging { Merge }
import ./offers
import ./review { Action, Decision, Hiding, Review }
import ./share { Share }
import ./survey { Cell, Count, Districts, Table }

// The rows are called A, B, C and so on, and the columns a, b, c.
pub fn draft_of(
  counts: List<List<Count>>,
  threshold: Threshold = 5,
  chosen: [(Size, Size)] = [],
) -> Draft {
  row_names = List.filled_by(counts.size, index => "{Char(u8(65 + index))}")
  column_names = List.filled_by(counts[0].size, index => "{Char(u8(97 + index))}")
  Draft {
    survey: Table { heading: "", row_names, column_names, counts },
    threshold,
    chosen: Set.of(chosen.map(((row, column)) => Cell { row, column })),
  }
}

const likely_counts: [Count] = [0, 0, 0, 1, 1, 2, 3, 4]

// Drafts of up to `side` rows and columns, in which 1 and 2 are small. Zeros are common, since they
// are the hard case.
pub fn random_drafts(seed: u64, how_many: Size, side: Size = 4) -> List<Draft> {
  var rng = random.new(seed)
  List.filled_by(how_many, _ => {
    (height, width) = (min(1 + rng.below(side + 2), side), min(1 + rng.below(side + 2), side))
    counts = List.filled_by(height, _ => List.filled_by(width, _ => likely_counts[rng.below(8)]))
    var chosen = List<(Size, Size)>()
    for at in 0..height * width {
      if rng.below(3) == 0 { chosen.push((at / width, at % width)) }
    }

    draft_of(counts, 3, chosen)
  })
}

// The districts are called North, South, East and West. Each is followed by its subtotal row, which
// `chosen` counts as a row.
pub fn districts_of(
  districts: List<List<List<Count>>>,
  threshold: Threshold = 5,
  chosen: [(Size, Size)] = [],
) -> Draft {
  plain = draft_of(districts.flatten(), threshold, chosen)
  var counts = copy plain.survey.counts, row_names = copy plain.survey.row_names
  var sum_rows = List<Size>()
  for at, rows in districts {
    place = sum_rows.size + rows.size
    counts.insert(place, List.filled_by(rows[0].size, column => rows.sum(row => row[column])))
    row_names.insert(place, ["North", "South", "East", "West"][at])
    sum_rows.grow_by(rows.size, place)
    sum_rows.push(plain.survey.counts.size + districts.size)
  }

  survey = Table {
    ..plain.survey,
    row_names,
    counts,
    districts: Districts { heading: "", sum_rows },
  }

  Draft { ..plain, survey }
}

// As `random_drafts`, with up to `height` neighborhoods in up to four districts.
pub fn random_districts(
  seed: u64,
  how_many: Size,
  height: Size = 5,
  width: Size = 3,
) -> List<Draft> {
  var rng = random.new(seed)
  List.filled_by(how_many, _ => {
    (rows, columns) = (min(1 + rng.below(height + 2), height), min(1 + rng.below(width + 2), width))
    var districts = List<List<List<Count>>>()
    for row in 0..rows {
      if row == 0 or (districts.size < 4 and rng.below(5) < 2) { districts.push([]) }
      districts[districts.size - 1].push(List.filled_by(columns, _ => likely_counts[rng.below(8)]))
    }

    var chosen = List<(Size, Size)>()
    odds = 2 + rng.below(3)
    for at in 0..(rows + districts.size) * columns {
      if rng.below(odds) == 0 { chosen.push((at / columns, at % columns)) }
    }

    districts_of(districts, 3, chosen)
  })
}

pub fn decision_to(action: Action) -> Decision {
  Decision { action, reason: "why", at: Moment.epoch() }
}

// A review that has hidden the draft's chosen cells, and then made these merges. Its share is of
// the columns with these `names`.
pub fn review_of(draft: Draft, names: List<Text> = [], merges: [Merge] = []) -> Review {
  var current = Review.new(draft.survey, draft.threshold, Share.of(draft.survey, names))
  hiding = Hiding { protects: Cell { row: 0, column: 0 }, cells: draft.chosen.keys() }
  for action in [Action.hide(hiding)] + merges.map(merge => Action.merge(merge)) {
    current.decide(decision_to(action))
  }

  current
}

// Returns false if that isn't enough, and the review needs a merge.
pub fn take_first_offers(edit current: Review) -> Bool {
  while review.queue_of(current.draft).first_where(each => each.blocks_export()) is some(concern) {
    :exposed(protects) = concern else return false
    [offer] = offers.find_offers(current.draft, protects, 1) else return false
    action = Action.hide(Hiding { protects, cells: offer.cells })
    current.decide(decision_to(action))
  }

  true
}

// What a reader is given. Each of `subtotal_rows` adds up the rows since the one before.
pub data Puzzle {
  cells: List<List<Int?>>,
  row_totals: List<Int>,
  column_totals: List<Int>,
  subtotal_rows: List<Size>,
}

pub fn small_cells(draft: Draft) -> List<Cell> {
  var cells = List<Cell>()
  for row, counts in draft.survey.counts {
    for column, count in counts {
      if 1 <= count < draft.threshold { cells.push(Cell { row, column }) }
    }
  }

  cells
}

pub fn puzzle_of(draft: Draft) -> Puzzle {
  counts = draft.survey.counts
  var cells = counts.map(row => row.map(count => some(Int(count))))
  for cell in small_cells(draft) + draft.chosen.keys() { cells[cell.row][cell.column] = none }
  var subtotal_rows = List<Size>(), neighborhoods = List<List<Count>>()
  for row in 0..counts.size {
    if draft.survey.districts?.sum_rows.get(row) == counts.size {
      subtotal_rows.push(row)
    } else {
      neighborhoods.push(counts[row])
    }
  }

  Puzzle {
    cells,
    row_totals: counts.map(row => row.sum()),
    column_totals: List.filled_by(counts[0].size, column => neighborhoods.sum(row => row[column])),
    subtotal_rows,
  }
}

// For each cell, every count that it has in some table that fits the puzzle.
pub fn Puzzle.possible_counts(self) -> Map<Cell, Set<Int>> {
  var possible = Map<Cell, Set<Int>>(), filled = List<Int>(), left = copy self
  left.fill(edit filled, edit possible)
  possible
}

// The totals count down as the cells are filled in.
fn Puzzle.fill(edit self, edit filled: List<Int>, edit possible: Map<Cell, Set<Int>>) {
  width = @column_totals.size
  (row, column) = (filled.size / width, filled.size % width)
  if column == 0 and row > 0 and @row_totals[row - 1] != 0 { return }
  if row == @cells.size {
    if @column_totals.any(total => total != 0) { return }
    for at, count in filled {
      _ = possible.get_or_insert(Cell { row: at / width, column: at % width }, Set()).add(count)
    }

    return
  }

  if @subtotal_rows.has(row) {
    first = @subtotal_rows.last_where(earlier => earlier < row).map(earlier => earlier + 1) else 0
    subtotal = List.filled_by(row - first, at => filled[(first + at) * width + column]).sum()
    if @cells[row][column] is some(visible) and visible != subtotal { return }
    @row_totals[row] -= subtotal
    filled.push(subtotal)
    @fill(edit filled, edit possible)
    _ = filled.pop()
    @row_totals[row] += subtotal
    return
  }

  for count in 0..=min(@row_totals[row], @column_totals[column]) {
    if @cells[row][column] is some(visible) and visible != count { continue }
    @row_totals[row] -= count
    @column_totals[column] -= count
    filled.push(count)
    @fill(edit filled, edit possible)
    _ = filled.pop()
    @row_totals[row] += count
    @column_totals[column] += count
  }
}

// The small counts that the reader works out.
pub fn solved_cells(draft: Draft) -> List<Cell> {
  possible = puzzle_of(draft).possible_counts()
  small_cells(draft).filter(cell => possible[cell].size == 1)
}

// Reads a published file, which has districts if its last row begins with Total twice.
pub fn read_back(text: Str) -> Puzzle {
  lines = text.lines()[1..].map(line => line.split(',').list())
  names = if lines[lines.size - 1][1] == "Total" { 2 } else { 1 }
  rows = lines.map(line => line[names..].map(cell => cell.to_int()))
  (body, footer) = (rows[..rows.size - 1], rows[rows.size - 1])
  Puzzle {
    cells: body.map(row => copy row[..row.size - 1]),
    row_totals: body.filter_map(row => row[row.size - 1]),
    column_totals: footer[..footer.size - 1].filter_map(total => total),
    subtotal_rows: List<Size>
      .filled_by(body.size, row => row)
      .filter(row => lines[row][1] == "Total"),
  }
}

// Each # stands for a place, and each @ for a group in it.
const name_patterns: List<Text> = [
  "#",
  "# and the streets around it, as far as the river",
  "Block Group 1 of Census Tract #",
  "Census Tract #, Alameda County, California",
  "Block Group @, Census Tract #, Alameda County, California",
  "household_travel_survey_zone_#_all_households",
  "東京都世田谷区の交通調査地区 # の周辺と近隣の地域",
]

const places: List<Text> = [
  "4012.01",
  "4012.02",
  "4013",
  "4013.01",
  "4113",
  "Northgate",
  "Northway",
  "Harbor",
  "Århus",
]

// Up to nine names that are much alike. Sometimes there's one that's like none of the others.
pub fn random_names(edit rng: random.Rng, how_many: Size) -> List<Text> {
  pattern = name_patterns[rng.below(name_patterns.size)]
  var names = List<Text>()
  if rng.below(3) == 0 { names.push("Elsewhere") }
  while names.size < how_many {
    place = places[rng.below(places.size)]
    _ = names.push_unique(pattern.replace("#", place).replace("@", "{1 + rng.below(3)}"))
  }

  rng.shuffle(edit names)
  names
}

// The names that a planner could take this label for, if each … stands for some text.
pub fn readings(label: Str, names: [Text]) -> List<Text> {
  names.filter(name => could_stand_for(label, name))
}

fn could_stand_for(label: Str, name: Str) -> Bool {
  (kept, some(later)) = label.cut_text("…") else return label == name
  rest = name.strip_prefix(kept) else return false
  for at in 1..=rest.size {
    if rest.slice(at, rest.size) is some(tail) and could_stand_for(later, tail) { return true }
  }

  false
}
