// What the program says about a small count.
import unicode
import extra/tui
import ./draft { Draft }
import ./leaks { Difference, Group, Leak }
import ./loops { Range }
import ./review { Concern }
import ./shortening
import ./survey { Cell, Line, Table }

// The table highlights all of a group's lines, so a sentence needn't name them all.
const max_names = 3

// This keeps each step of the arithmetic to two rows of an 80-column screen.
const max_names_width = 64

pub fn small_counts(draft: Draft) -> Text {
  if draft.threshold == 2 { "counts of 1" } else { "counts of 1 to {draft.threshold - 1}" }
}

pub fn range_text(range: Range) -> Text { "{range.low} to {range.high}" }

// Says where the count is. However little `room` there is, each name gets a column.
pub fn subject(survey: Table, concern: Concern, room: Int) -> Text {
  match concern {
    :small_total(line) =>
      "{shortening.shorten(survey, line, max(room - " / Total".size, 1))} / Total"
    :exposed(cell) | :protected(cell) => cell_labels(survey, [cell], room)
  }
}

// Lists as many of the cells as there's room to tell apart, and counts the rest.
pub fn some_cells(survey: Table, cells: [Cell], room: Int) -> Text {
  whole = cell_labels(survey, cells, Int.max_value())
  if tui.display_width(whole) <= room { return whole }

  var shown = 0, needed = 0
  for at, cell in cells {
    needed += lines_of([cell]).sum(line => shortening.least_width(survey, line))
    if needed > room { break }
    if needed + separators_width(at + 1) + and_more(cells.size - at - 1).size <= room {
      shown = at + 1
    }
  }

  if shown == 0 { return "{cells.size} more" }
  rest = and_more(cells.size - shown)
  cell_labels(survey, cells[..shown], room - rest.size) + rest
}

// Such as "Harbor / Bike, Old Town / Rail".
pub fn cell_labels(survey: Table, cells: [Cell], room: Int) -> Text {
  lines = lines_of(cells)
  names =
    shortening.shorten_all(survey, lines, max(room - separators_width(cells.size), lines.size))
  names.chunks(2).map(pair => pair.join(" / ")).join(", ")
}

fn lines_of(cells: [Cell]) -> List<Line> {
  cells.flat_map(cell => [cell.line(:row), cell.line(:column)])
}

fn separators_width(cells: Int) -> Int { cells * " / ".size + (cells - 1) * ", ".size }

fn and_more(left_out: Int) -> Text {
  if left_out == 0 { "" } else { " and {left_out} more" }
}

// `place` is the concern's place in the queue. The names give way to the rest, and on a screen
// that's too narrow even for that, it's the start that goes.
pub fn headline(survey: Table, concern: Concern, place: Str, room: Int) -> Text {
  state = match concern {
    :small_total(line) => "is only {survey.total(line)}"
    :exposed(cell) => "is {survey.count(cell)}, and the totals give it away"
    :protected(cell) => "is {survey.count(cell)}, and is protected"
  }

  names = subject(survey, concern, room - "{place}:  {state}".size)
  whole = "{place}: {names} {state}"
  if tui.display_width(whole) <= room { whole } else { unicode.truncate_start(whole, room) }
}

// The reader's arithmetic, a line for each step.
pub fn explain(survey: Table, leak: Leak) -> List<Text> {
  match leak {
    :exact(difference) => {
      why = if difference.inner.lines.is_empty() {
        "It's the only hidden cell there"
      } else {
        "Both have the same hidden cells but for this one"
      }

      sums(survey, difference) + ["{why}, so it's {subtraction(difference)}."]
    }
    :squeezed(at_least, at_most) => sums(survey, at_least)
      + ["Those columns hold the rest, so it's at least {subtraction(at_least)}."]
      + sums(survey, at_most)
      + ["No count is negative, so it's also at most {subtraction(at_most)}."]
  }
}

fn sums(survey: Table, difference: Difference) -> List<Text> {
  [difference.outer, difference.inner]
    .filter(group => not group.lines.is_empty())
    .map(group => sum_line(survey, group))
}

fn sum_line(survey: Table, group: Group) -> Text {
  names = name_some(survey, group.lines)
  kind = if group.axis is :row { "Row" } else { "Column" }
  plural = if group.lines.size == 1 { "" } else { "s" }
  "{kind}{plural} {names}: total {group.total} − visible {group.visible} = {group.hidden()} hidden."
}

// Names as many of the lines as there's room for, and counts the rest.
fn name_some(survey: Table, lines: [Line]) -> Text {
  var names = lines.first_items(max_names).map(line => {
    shortening.shorten(survey, line, max_names_width).words().list().join(" ")
  })

  while names.size > 1 and tui.display_width(names.join(", ")) > max_names_width { _ = names.pop() }
  names.join(", ") + and_more(lines.size - names.size)
}

fn subtraction(difference: Difference) -> Text {
  if difference.inner.lines.is_empty() { return "{difference.value()}" }
  "{difference.outer.hidden()} − {difference.inner.hidden()} = {difference.value()}"
}
