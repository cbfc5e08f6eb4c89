// Draws a draft as a table, with its totals.
import extra/tui { Frame, Style }
import ./draft { Draft }
import ./loops { Move, Sum }
import ./sheet { ShareColumn }
import ./shortening { shorten }
import ./survey { Axis, Cell, Line, Table }

const max_column_name_width = 16
const min_share_width = "100.0".size + 3
const district_gap = 2

pub const exposed_style = Style { color: :red, bold: true }
pub const protected_style = Style { color: :green }
pub const chosen_style = Style { color: :cyan }
pub const loop_style = Style { color: :yellow, bold: true }
pub const evidence_style = Style { color: :magenta, bold: true, underline: true }
pub const muted_style = Style { dim: true }

// What to draw attention to. `evidence` is the sums that give a count away, and `moves` is a
// loop. With no `cursor`, the table is drawn around the first of those sums. `is_public` draws a
// mark in place of each hidden count, and `share_column` is drawn after the totals.
pub data Marks {
  cursor: Cell? = none,
  exposed: Set<Cell> = Set(),
  evidence: List<Sum> = [],
  moves: List<Move> = [],
  is_public: Bool = false,
  share_column: ShareColumn? = none,
}

// A row or a column that's on the screen. `follows_gap` means that the one before it isn't.
data Slot { index: Size, start: Int, size: Int, follows_gap: Bool }

// The rows' names begin at `name_start`, which leaves room for their districts' if there are any.
data Layout {
  name_start: Size,
  name_width: Size,
  rows: List<Slot>,
  columns: List<Slot>,
  total_row: Slot,
  total_column: Slot,
  share_heading: Text,
}

pub fn draw(edit frame: Frame, draft: Draft, marks: Marks) {
  survey = draft.survey
  layout = lay_out(survey, marks, frame.columns, frame.rows)
  draw_loop(edit frame, layout, marks.moves)

  if survey.districts is some(districts) {
    draw_districts(edit frame, layout, survey, districts.heading, marks)
  }

  frame.put(layout.name_start, 0, tui.truncate(survey.heading, layout.name_width), muted_style)
  draw_column_name(edit frame, layout.total_column, "Total", Style { bold: true })
  total = tui.truncate("Total", layout.name_width)
  draw_row_name(edit frame, layout, layout.total_row, total, Style { bold: true })

  draw_number(edit frame, layout.total_row, layout.total_column, "{survey.grand_total()}", Style {})

  if marks.share_column is some(column) { draw_shares(edit frame, layout, column) }

  for column in layout.columns {
    line = Line { axis: :column, index: column.index }
    name = shorten(survey, line, max_column_name_width)
    draw_column_name(edit frame, column, name, name_style(marks, line))
    draw_total(edit frame, layout.total_row, column, draft, marks, line)
  }

  for row in layout.rows {
    line = Line { axis: :row, index: row.index }
    name = if survey.is_district(line) { total } else { shorten(survey, line, layout.name_width) }
    draw_row_name(edit frame, layout, row, name, name_style(marks, line))
    draw_total(edit frame, row, layout.total_column, draft, marks, line)
    for column in layout.columns {
      (text, style) = cell_look(draft, marks, Cell { row: row.index, column: column.index })
      draw_number(edit frame, row, column, text, style)
    }
  }
}

// Every row has its district's name, since the rest of the district may be off the screen.
fn draw_districts(edit frame: Frame, layout: Layout, survey: Table, heading: Str, marks: Marks) {
  room = layout.name_start - 1 - district_gap
  frame.put(1, 0, tui.truncate(heading, room), muted_style)
  frame.put(1, layout.total_row.start, tui.truncate("Total", room), Style { bold: true })
  for row in layout.rows {
    line = Line { axis: :row, index: survey.district_of(row.index) else row.index }
    style = if survey.is_subtotal(row.index) { name_style(marks, line) } else { muted_style }
    frame.put(1, row.start, shorten(survey, line, room), style)
  }
}

fn draw_shares(edit frame: Frame, layout: Layout, column: ShareColumn) {
  totals = layout.total_column
  slot = slot_after([totals], totals.index + 1, share_width(layout.share_heading))
  draw_column_name(edit frame, slot, layout.share_heading, Style { bold: true })
  for row in layout.rows + [layout.total_row] {
    share = column.shares[row.index]
    style = if share is :hidden { chosen_style } else { Style {} }
    draw_number(edit frame, row, slot, share.text(), style)
  }
}

// A long heading keeps its percent sign.
fn shorten_share_heading(heading: Str, room: Int) -> Text {
  names = heading.trim_suffix(" %").replace("\t", " ")
  "{tui.truncate(names, max(room, min_share_width) - 3 - " %".size)} %"
}

fn share_width(heading: Str) -> Int { max(tui.display_width(heading) + 3, min_share_width) }

// The width of the widest name in the column of districts, or else in that of the other rows.
fn widest_name(survey: Table, heading: Str, of_districts: Bool) -> Size {
  var widest = max(tui.display_width(heading), "Total".size)
  for row, name in survey.row_names {
    if survey.is_subtotal(row) == of_districts { widest = max(widest, tui.display_width(name)) }
  }

  widest
}

fn lay_out(survey: Table, marks: Marks, width: Size, height: Size) -> Layout {
  var name_start: Size = 1
  if survey.districts is some(districts) {
    name_start += min(widest_name(survey, districts.heading, of_districts: true), width / 6)
      + district_gap
  }

  var name_width: Size = min(widest_name(survey, survey.heading, of_districts: false), width / 3)
  total_width = column_width("Total", survey.grand_total())
  var share_heading = "", shares_width = 0
  if marks.share_column is some(column) {
    // A column of counts is always drawn, so the shares' heading gives way, and then the rows'
    // names.
    widest = survey.column_names.map(name => column_width(name, survey.grand_total())).max() else 0
    room = width - name_start - widest - total_width
    share_heading = shorten_share_heading(column.heading, min(room - name_width, width * 2 / 5))
    shares_width = share_width(share_heading)
    name_width = min(name_width, max(room - shares_width, "Total".size))
  }

  rows = place(survey.height(), wanted(marks, :row), 1, height - 2, _ => 1)
  columns = place(
    survey.width(),
    wanted(marks, :column),
    name_start + name_width,
    width - name_start - name_width - total_width - shares_width,
    column => column_width(survey.column_names[column], survey.column_total(column)),
  )
  Layout {
    name_start,
    name_width,
    total_row: slot_after(rows, survey.totals_row(), 1),
    total_column: slot_after(columns, survey.width(), total_width),
    rows,
    columns,
    share_heading,
  }
}

// A number has room for "![" before it, and for "]" and a loop's corner after it.
fn column_width(name: Str, total: Int) -> Int {
  max(min(tui.display_width(name), max_column_name_width) + 3, "{total}".size + 4)
}

// The lines that matter most, in order.
fn wanted(marks: Marks, axis: Axis) -> List<Size> {
  var cells = marks.moves.map(move => move.cell)
  if marks.cursor is some(cursor) { cells.insert(0, cursor) }
  evidence = marks.evidence.map(sum => match sum {
    :total(line) => line
    :subtotal(cell) => cell.line(axis)
  })

  lines = cells.map(cell => cell.line(axis)) + evidence.filter(line => line.axis == axis)
  lines.map(line => line.index)
}

// Chooses the lines to show if they don't all fit: the wanted ones, and then the nearest to the
// first of them. So a loop is drawn whole even if its corners are far apart.
fn place(
  count: Size,
  wanted: [Size],
  start: Int,
  room: Int,
  size_of: fn(Size) -> Int,
) -> List<Slot> {
  center = wanted.first() else 0
  nearest = List.filled_by(count, index => Size(index)).sorted_by(index => (index - center).abs())
  var shown = Set<Size>(), used = 0
  for index in wanted + nearest {
    if shown.has(index) { continue }
    used += size_of(index)
    if used > room and not shown.is_empty() { break }
    _ = shown.add(index)
  }

  var slots = List<Slot>(), at = start
  for index in shown.keys().sorted() {
    follows_gap = index > 0 and not shown.has(index - 1)
    slots.push(Slot { index, start: at, size: size_of(index), follows_gap })
    at += size_of(index)
  }

  slots
}

fn slot_after(slots: [Slot], index: Size, size: Int) -> Slot {
  last = slots.last() else panic("a table has a row and a column")
  Slot { index, start: last.start + last.size, size, follows_gap: last.index + 1 < index }
}

fn name_style(marks: Marks, line: Line) -> Style {
  if marks.evidence.has(:total(line)) { evidence_style } else { Style { bold: true } }
}

// Each state has its own punctuation as well as its color, for terminals that have none.
fn cell_look(draft: Draft, marks: Marks, cell: Cell) -> (Text, Style) {
  count = draft.survey.count(cell)
  (text, style) = if marks.is_public and draft.is_hidden(cell) {
    (Text(sheet.hidden_mark), chosen_style)
  } else if marks.exposed.has(cell) {
    ("![{count}]", exposed_style)
  } else if draft.is_hidden(cell) {
    ("[{count}]", if draft.is_sensitive(cell) { protected_style } else { chosen_style })
  } else if marks.evidence.has(:subtotal(cell)) {
    ("{count}", evidence_style)
  } else {
    ("{count}", if marks.moves.any(move => move.cell == cell) { loop_style } else { Style {} })
  }

  (text, Style { ..style, reverse: marks.cursor == cell })
}

fn draw_total(edit frame: Frame, row: Slot, column: Slot, draft: Draft, marks: Marks, line: Line) {
  total = draft.survey.total(line)
  is_evidence = marks.evidence.has(:total(line))
  if draft.is_small(total) {
    style = Style { ..exposed_style, reverse: is_evidence and marks.cursor is none }
    draw_number(edit frame, row, column, "!{total}", style)
  } else {
    draw_number(
      edit frame,
      row,
      column,
      "{total}",
      if is_evidence { evidence_style } else { Style {} },
    )
  }
}

// Digits line up, whether or not a bracket follows them.
fn draw_number(edit frame: Frame, row: Slot, column: Slot, text: Str, style: Style) {
  end = column.start + column.size - if text.ends_with("]") { 1 } else { 2 }
  frame.put(end - tui.display_width(text), row.start, text, style)
}

fn draw_column_name(edit frame: Frame, column: Slot, name: Str, style: Style) {
  if column.follows_gap { frame.put(column.start, 0, "⋯", muted_style) }
  frame.put(column.start + column.size - 2 - tui.display_width(name), 0, name, style)
}

fn draw_row_name(edit frame: Frame, layout: Layout, row: Slot, name: Str, style: Style) {
  if row.follows_gap { frame.put(0, row.start, "⋮", muted_style) }
  frame.put(layout.name_start, row.start, name, style)
}

// The loop runs just to the right of the numbers, with a + or a − at each corner.
fn draw_loop(edit frame: Frame, layout: Layout, moves: [Move]) {
  corners = moves.map(move => corner_of(layout, move.cell))
  line_style = Style { ..loop_style, bold: false }
  for at, corner in corners {
    (some((x, y)), some((next_x, next_y))) =
      (corner, corners[(at + 1) % corners.size]) else continue
    for between in min(x, next_x) + 1..max(x, next_x) { frame.put(between, y, "─", line_style) }
    for between in min(y, next_y) + 1..max(y, next_y) { frame.put(x, between, "│", line_style) }
  }

  for at, corner in corners {
    (x, y) = corner else continue
    frame.put(x, y, if moves[at].direction is :up { "+" } else { "−" }, loop_style)
  }
}

// Returns none if the cell isn't on the screen.
fn corner_of(layout: Layout, cell: Cell) -> (Int, Int)? {
  row = try layout.rows.first_where(slot => slot.index == cell.row)
  column = try layout.columns.first_where(slot => slot.index == cell.column)
  (column.start + column.size - 1, row.start)
}
