// What the program says about a small count.
import unicode
import extra/tui
import ./draft { Draft }
import ./leaks { Difference, Group, Leak }
import ./loops { Range, Sum }
import ./review { Concern }
import ./shortening
import ./survey { Cell, Line, Table }

// The table highlights all of a group's lines, so a sentence needn't name them all.
const max_names = 3

// This keeps each step of the arithmetic to two rows of an 80-column screen.
const max_names_width = 64

pub fn small_counts(draft: Draft) -> Text {
  if draft.threshold == 2 { "counts of 1" } else { "counts of 1 to {draft.threshold - 1}" }
}

pub fn range_text(range: Range) -> Text { "{range.low} to {range.high}" }

// Says where the count is. However little `room` there is, each name gets a column.
pub fn subject(survey: Table, concern: Concern, room: Int) -> Text {
  match concern {
    :small_total(line) => "{line_labels(survey, [line], room - " / Total".size)[0]} / Total"
    :exposed(cell) | :protected(cell) => cell_labels(survey, [cell], room)
  }
}

// Lists as many of the cells as there's room to tell apart, and counts the rest.
pub fn some_cells(survey: Table, cells: [Cell], room: Int) -> Text {
  whole = cell_labels(survey, cells, Int.max_value())
  if tui.display_width(whole) <= room { return whole }

  var shown = 0, needed = 0
  for at, cell in cells {
    needed += lines_of([cell]).sum(line => {
      shortening.least_width(survey, line) + survey.name_suffix(line).size
    })

    if needed > room { break }
    if needed + separators_width(at + 1) + and_more(cells.size - at - 1).size <= room {
      shown = at + 1
    }
  }

  if shown == 0 { return "{cells.size} more" }
  rest = and_more(cells.size - shown)
  cell_labels(survey, cells[..shown], room - rest.size) + rest
}

// Such as "Harbor / Bike, Old Town / Rail".
pub fn cell_labels(survey: Table, cells: [Cell], room: Int) -> Text {
  names = line_labels(survey, lines_of(cells), room - separators_width(cells.size))
  names.chunks(2).map(pair => pair.join(" / ")).join(", ")
}

// A district's name is shortened as any other is, but the " total" after it never is.
fn line_labels(survey: Table, lines: [Line], room: Int) -> List<Text> {
  suffixes = lines.map(line => survey.name_suffix(line))
  names =
    shortening.shorten_all(survey, lines, max(room - suffixes.sum(each => each.size), lines.size))
  List.filled_by(lines.size, at => names[at] + suffixes[at])
}

fn lines_of(cells: [Cell]) -> List<Line> {
  cells.flat_map(cell => [cell.line(:row), cell.line(:column)])
}

fn separators_width(cells: Int) -> Int { cells * " / ".size + (cells - 1) * ", ".size }

fn and_more(left_out: Int) -> Text {
  if left_out == 0 { "" } else { " and {left_out} more" }
}

// `place` is the concern's place in the queue. The names give way to the rest, and on a screen
// that's too narrow even for that, it's the start that goes.
pub fn headline(survey: Table, concern: Concern, place: Str, room: Int) -> Text {
  state = match concern {
    :small_total(line) => "is only {survey.total(line)}"
    :exposed(cell) => "is {survey.count(cell)}, and the totals give it away"
    :protected(cell) => "is {survey.count(cell)}, and is protected"
  }

  names = subject(survey, concern, room - "{place}:  {state}".size)
  whole = "{place}: {names} {state}"
  if tui.display_width(whole) <= room { whole } else { unicode.truncate_start(whole, room) }
}

// The reader's arithmetic, a line for each step. Unless `names_all` is set, a step shortens its
// names, and counts those that it has no room for.
pub fn explain(draft: Draft, leak: Leak, names_all: Bool = false) -> List<Text> {
  match leak {
    :exact(difference) => steps(draft, difference, names_all)
      + ["{why_exact(difference)}, so it's {subtraction(difference)}."]
    :squeezed(at_least, at_most) => {
      why = if draft.survey.has_districts() {
        "No count is negative"
      } else {
        "Those columns hold the rest"
      }

      steps(draft, at_least, names_all)
        + ["{why}, so it's at least {subtraction(at_least)}."]
        + steps(draft, at_most, names_all)
        + ["No count is negative, so it's also at most {subtraction(at_most)}."]
    }
  }
}

fn why_exact(difference: Difference) -> Str {
  match (difference.outer, difference.inner) {
    ([_], []) => "It's the only hidden cell there"
    ([one], [other]) if not [one.kind, other.kind].has(:hidden_subtotals) =>
      "Both have the same hidden cells but for this one"
    else => "The other hidden cells cancel"
  }
}

fn steps(draft: Draft, difference: Difference, names_all: Bool) -> List<Text> {
  (difference.outer + difference.inner).map(group => step(draft, group, names_all))
}

fn step(draft: Draft, group: Group, names_all: Bool) -> Text {
  names = name_some(draft.survey, group.sums, names_all)
  (plural, them) = if group.sums.size == 1 { ("", "it") } else { ("s", "them") }
  (less, left) = ("{group.total} − visible {group.visible}", "{group.value()} hidden")
  match group.kind {
    :rows => "Row{plural} {names}: total {less} = {left}."
    :columns =>
      "Column{plural} {names}: total {less}{subtotals_in(draft, group, names_all)} = {left}."
    :published_subtotals => "{names}: subtotal{plural} {less} = {left}."
    :hidden_subtotals =>
      "{names}: hidden subtotal{plural} = visible {group.visible} + what's hidden above {them}."
  }
}

// With districts, what a column shows is subtotals, so those are named too.
fn subtotals_in(draft: Draft, columns: Group, names_all: Bool) -> Text {
  if not draft.survey.has_districts() { return "" }
  subtotals = leaks.visible_cells(draft, columns.sums).map(cell => Sum.subtotal(cell))
  if subtotals.is_empty() { "" } else { " ({name_some(draft.survey, subtotals, names_all)})" }
}

fn name_some(survey: Table, sums: [Sum], names_all: Bool) -> Text {
  if names_all {
    return sums.map(sum => name_of(survey, sum, Int.max_value())).join(", ")
  }

  var names = sums.first_items(max_names).map(sum => name_of(survey, sum, max_names_width))
  while names.size > 1 and tui.display_width(names.join(", ")) > max_names_width { _ = names.pop() }
  names.join(", ") + and_more(sums.size - names.size)
}

fn name_of(survey: Table, sum: Sum, room: Int) -> Text {
  name = match sum {
    :total(line) => line_labels(survey, [line], room)[0]
    :subtotal(cell) => cell_labels(survey, [cell], room)
  }

  name.words().list().join(" ")
}

fn subtraction(difference: Difference) -> Text {
  if difference.outer.size + difference.inner.size == 1 { return "{difference.value()}" }
  added = difference.outer.map(group => "{group.value()}").join(" + ")
  taken = difference.inner.map(group => " − {group.value()}").join("")
  "{added}{taken} = {difference.value()}"
}
