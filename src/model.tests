// Small tables for the tests, and a reader who attacks one by trying every way to fill it in. The
// reader knows nothing of loops, and calls none of the program's code.
import random
import ./draft { Draft, Threshold }
import ./survey { Cell, Count, Table }

// The rows are called A, B, C and so on, and the columns a, b, c.
pub fn draft_of(
  counts: List<List<Count>>,
  threshold: Threshold = 5,
  chosen: [(Size, Size)] = [],
) -> Draft {
  row_names = List.filled_by(counts.size, index => "{Char(u8(65 + index))}")
  column_names = List.filled_by(counts[0].size, index => "{Char(u8(97 + index))}")
  Draft {
    survey: Table { heading: "", row_names, column_names, counts },
    threshold,
    chosen: Set.of(chosen.map(((row, column)) => Cell { row, column })),
  }
}

// Drafts of up to `side` rows and columns, in which 1 and 2 are small. Zeros are common, since they
// are the hard case.
pub fn random_drafts(seed: u64, how_many: Size, side: Size = 4) -> List<Draft> {
  likely_counts: [Count] = [0, 0, 0, 1, 1, 2, 3, 4]
  var rng = random.new(seed)
  List.filled_by(how_many, _ => {
    (height, width) = (min(1 + rng.below(side + 2), side), min(1 + rng.below(side + 2), side))
    counts = List.filled_by(height, _ => List.filled_by(width, _ => likely_counts[rng.below(8)]))
    var chosen = List<(Size, Size)>()
    for at in 0..height * width {
      if rng.below(3) == 0 { chosen.push((at / width, at % width)) }
    }

    draft_of(counts, 3, chosen)
  })
}

// What a reader is given.
pub data Puzzle { cells: List<List<Int?>>, row_totals: List<Int>, column_totals: List<Int> }

pub fn small_cells(draft: Draft) -> List<Cell> {
  var cells = List<Cell>()
  for row, counts in draft.survey.counts {
    for column, count in counts {
      if 1 <= count < draft.threshold { cells.push(Cell { row, column }) }
    }
  }

  cells
}

pub fn puzzle_of(draft: Draft) -> Puzzle {
  counts = draft.survey.counts
  var cells = counts.map(row => row.map(count => some(Int(count))))
  for cell in small_cells(draft) + draft.chosen.keys() { cells[cell.row][cell.column] = none }
  Puzzle {
    cells,
    row_totals: counts.map(row => row.sum()),
    column_totals: List.filled_by(counts[0].size, column => counts.sum(row => row[column])),
  }
}

// For each cell, every count that it has in some table that fits the puzzle.
pub fn Puzzle.possible_counts(self) -> Map<Cell, Set<Int>> {
  var possible = Map<Cell, Set<Int>>(), filled = List<Int>(), left = copy self
  left.fill(edit filled, edit possible)
  possible
}

// The totals count down as the cells are filled in.
fn Puzzle.fill(edit self, edit filled: List<Int>, edit possible: Map<Cell, Set<Int>>) {
  width = @column_totals.size
  (row, column) = (filled.size / width, filled.size % width)
  if column == 0 and row > 0 and @row_totals[row - 1] != 0 { return }
  if row == @cells.size {
    if @column_totals.any(total => total != 0) { return }
    for at, count in filled {
      _ = possible.get_or_insert(Cell { row: at / width, column: at % width }, Set()).add(count)
    }

    return
  }

  for count in 0..=min(@row_totals[row], @column_totals[column]) {
    if @cells[row][column] is some(visible) and visible != count { continue }
    @row_totals[row] -= count
    @column_totals[column] -= count
    filled.push(count)
    @fill(edit filled, edit possible)
    _ = filled.pop()
    @row_totals[row] += count
    @column_totals[column] += count
  }
}

// The small counts that the reader works out.
pub fn solved_cells(draft: Draft) -> List<Cell> {
  possible = puzzle_of(draft).possible_counts()
  small_cells(draft).filter(cell => possible[cell].size == 1)
}

// Reads a published file.
pub fn read_back(text: Str) -> Puzzle {
  rows = text.lines()[1..].map(line => line.split(',').list()[1..].map(cell => cell.to_int()))
  (body, footer) = (rows[..rows.size - 1], rows[rows.size - 1])
  Puzzle {
    cells: body.map(row => copy row[..row.size - 1]),
    row_totals: body.filter_map(row => row[row.size - 1]),
    column_totals: footer[..footer.size - 1].filter_map(total => total),
  }
}

// Each # stands for a place, and each @ for a group in it.
const name_patterns: List<Text> = [
  "#",
  "# and the streets around it, as far as the river",
  "Block Group 1 of Census Tract #",
  "Census Tract #, Alameda County, California",
  "Block Group @, Census Tract #, Alameda County, California",
  "household_travel_survey_zone_#_all_households",
  "東京都世田谷区の交通調査地区 # の周辺と近隣の地域",
]

const places: List<Text> = [
  "4012.01",
  "4012.02",
  "4013",
  "4013.01",
  "4113",
  "Northgate",
  "Northway",
  "Harbor",
  "Århus",
]

// Up to nine names that are much alike. Sometimes there's one that's like none of the others.
pub fn random_names(edit rng: random.Rng, how_many: Size) -> List<Text> {
  pattern = name_patterns[rng.below(name_patterns.size)]
  var names = List<Text>()
  if rng.below(3) == 0 { names.push("Elsewhere") }
  while names.size < how_many {
    place = places[rng.below(places.size)]
    _ = names.push_unique(pattern.replace("#", place).replace("@", "{1 + rng.below(3)}"))
  }

  rng.shuffle(edit names)
  names
}

// The names that a planner could take this label for, if each … stands for some text.
pub fn readings(label: Str, names: [Text]) -> List<Text> {
  names.filter(name => could_stand_for(label, name))
}

fn could_stand_for(label: Str, name: Str) -> Bool {
  (kept, some(later)) = label.cut_text("…") else return label == name
  rest = name.strip_prefix(kept) else return false
  for at in 1..=rest.size {
    if rest.slice(at, rest.size) is some(tail) and could_stand_for(later, tail) { return true }
  }

  false
}
