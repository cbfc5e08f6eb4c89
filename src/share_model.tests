// A reader who uses the shares too, by trying every way to fill in the survey's own columns. Like
// the one in model.tests, it calls none of the program's code.
import random
import ./draft { Draft }
import ./merging { Merge }
import ./model { Puzzle, random_districts, random_drafts, review_of }
import ./review { Review }
import ./survey { Cell, Table }

// `members` has the survey's columns that are in each published one, and `named` those that the
// share counts. `shares` has the text of the share in each row, and then in the last.
pub data SharePuzzle {
  puzzle: Puzzle,
  members: List<List<Size>>,
  named: List<Size>,
  shares: List<Text>,
}

// The survey's positions for a heading such as "a & c".
pub fn members_of(heading: Str, separator: Str, names: [Text]) -> List<Size> {
  heading.split_text(separator)
    .map(name => names.find_where(each => each == name) else panic("no {name}"))
}

pub fn SharePuzzle.share_of(self, counts: [Int]) -> Text {
  (part, total) = (@named.sum(column => counts[column]), counts.sum())
  if total == 0 { return "" }
  tenths = (2000 * part + total) / (2 * total)
  "{tenths / 10}.{tenths % 10}"
}

// The survey's counts for each of these published rows, and then its totals.
pub fn true_rows(source: Table, row_names: [Text]) -> List<List<Int>> {
  neighborhoods = List<Size>
    .filled_by(source.row_names.size, row => row)
    .filter(row => source.districts?.sum_rows.get(row) != source.row_names.size)
  (row_names.map(name => members_of(name, " & ", source.row_names)) + [neighborhoods]).map(rows => {
    List.filled_by(
      source.column_names.size,
      column => rows.sum(row => Int(source.counts[row][column])),
    )
  })
}

// How many small counts the reader works out, among the survey's columns, the published ones and
// their two parts.
pub fn SharePuzzle.count_solved(self, truth: [List<Int>], threshold: Int) -> Size {
  var sums = List<List<Size>>(), known = List<(Size, List<Size>)>(), filled = List<List<Int>>()
  for group in @members {
    sums.append(group.map(column => List.filled(1, column)))
    sums.append([group, group.filter(at => @named.has(at)), group.filter(at => not @named.has(at))])
  }

  for row, counts in truth {
    for columns in sums {
      if 1 <= columns.sum(at => counts[at]) < threshold { _ = known.push_unique((row, columns)) }
    }
  }

  ways = List.filled_by(@puzzle.cells.size, row => @ways_to_fill(row))
  @fill(ways, truth, edit filled, edit known)
  known.size
}

// Each row of counts that agrees with what this row shows.
fn SharePuzzle.ways_to_fill(self, row: Size) -> Set<List<Int>> {
  total = @puzzle.row_totals[row]
  hidden = total - @puzzle.cells[row].sum(cell => cell else 0)
  var ways: List<List<Int>> = [List.filled(@members.flatten().size, 0)]
  for column, group in @members {
    visible = @puzzle.cells[row][column]
    if group is [only] and visible is some(count) {
      for edit way in ways { way[only] = count }
      continue
    }

    for member in group {
      ways = ways
        .flat_map(way => List.filled_by((visible else hidden) + 1, count => {
          var next = way
          next[member] = count
          next
        }))
        .filter(way => way.sum() <= total)
    }

    ways.retain(way => visible is none or group.sum(member => way[member]) == visible)
  }

  Set.of(ways.filter(way => way.sum() == total and @agrees(row, way)))
}

fn SharePuzzle.agrees(self, row: Size, counts: [Int]) -> Bool {
  @shares[row] == "x" or @shares[row] == @share_of(counts)
}

fn add_rows(rows: [List<Int>], width: Size) -> List<Int> {
  List.filled_by(width, column => rows.sum(row => row[column]))
}

// Takes each sum out of `known` once a table that fits has another number there.
fn SharePuzzle.fill(
  self,
  ways: [Set<List<Int>>],
  truth: [List<Int>],
  edit filled: List<List<Int>>,
  edit known: List<(Size, List<Size>)>,
) {
  (row, width) = (filled.size, truth[0].size)
  var so_far = List.filled(width, 0)
  for at, counts in filled {
    if @puzzle.subtotal_rows.has(at) { continue }
    for column, count in counts { so_far[column] += count }
  }

  for column, group in @members {
    if group.sum(member => so_far[member]) > @puzzle.column_totals[column] { return }
  }

  if row == ways.size {
    if not @agrees(row, so_far) { return }
    guess = filled + [so_far]
    known.retain(
      ((at, columns)) => columns.sum(column => guess[at][column] - truth[at][column]) == 0
    )
  } else if @puzzle.subtotal_rows.has(row) {
    first = @puzzle.subtotal_rows.last_where(at => at < row).map(at => at + 1) else 0
    filled.push(add_rows(filled[first..], width))
    if ways[row].has(filled[row]) { @fill(ways, truth, edit filled, edit known) }
    _ = filled.pop()
  } else {
    for way in ways[row] {
      if known.is_empty() { return }
      filled.push(way)
      @fill(ways, truth, edit filled, edit known)
      _ = filled.pop()
    }
  }
}

// Reviews that are ready to export, with up to two merges. In some, a last column makes the totals
// so large that rounding leaves room for doubt.
pub fn random_reviews(seed: u64, tries: Size) -> List<Review> {
  var rng = random.new(seed), reviews = List<Review>()
  for start in random_drafts(seed, tries) + random_districts(seed, tries, height: 4) {
    names = start.survey.column_names
    named = names.filter(_ => rng.below(3) == 0) + [names[rng.below(names.size)]]
    draft = if rng.below(3) == 0 { with_large_column(start, edit rng) } else { start }
    var merges = List<Merge>(), current = review_of(draft, named)
    for _ in 0..rng.below(3) {
      (one, other) = (rng.below(4), rng.below(4))
      if one == other { continue }
      merge = Merge.between(if rng.below(4) == 0 { :row } else { :column }, one, other)
      survey = current.draft.survey
      if not merge.suits(survey) or survey.names(merge.axis)[merge.second] == "z" { continue }
      merges.push(merge)
      current = review_of(draft, named, merges)
    }

    if not model.take_first_offers(edit current) { continue }

    // The reader hasn't the time to try every number for a large count.
    ready = current.draft
    if ready.hidden_cells().all(cell => ready.survey.count(cell) < 50) { reviews.push(current) }
  }

  reviews
}

fn with_large_column(draft: Draft, edit rng: random.Rng) -> Draft {
  survey = draft.survey
  var large = List.filled(survey.height() + 1, 0)
  for row in 0..survey.height() {
    if survey.is_subtotal(row) { continue }
    large[row] = rng.below(3000)
    large[survey.sum_row(row)] += large[row]
  }

  counts = List.filled_by(survey.height(), row => survey.counts[row] + [large[row]])
  Draft { ..draft, survey: Table { ..survey, column_names: survey.column_names + ["z"], counts } }
}
