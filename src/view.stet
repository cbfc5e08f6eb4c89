// What the screen shows, and what each key does.
import extra/term_ui as ui
import extra/tui { Run, Style }
import ./app { App, Choice }
import ./dialogs
import ./draft { Draft }
import ./exporting
import ./grid { Marks }
import ./leaks { Leak }
import ./merge_picker { Picker }
import ./places { Places }
import ./preview
import ./review { Concern }
import ./store
import ./survey { Cell, Table }
import ./wording

// A narrower screen needs all of its room for the table, so it doesn't list the queue.
pub const columns_for_queue = 110

// The columns that the lower panel's border and padding take.
const panel_margins = 4

// The rows that it takes for its border, and for an offer under its headings.
const rows_for_an_offer = 5

const whole_hint = "Press a for all of the arithmetic, with every name."

const share_caveat = "\nThat leaves out the shares, which may narrow it, but never to one number."

const choice_columns = [
  ui.TableColumn { title: "Cost", width: :fit, align: :right },
  ui.TableColumn { title: "Protects", width: :fit, align: :right },
  ui.TableColumn { title: "Could be", width: :fit },
  ui.TableColumn { title: "Also hide" },
]

// This runs again after every key, so the state changes only inside a handler.
pub fn show(edit state: App, places: Places) {
  // No key swaps the survey, the threshold or the share for another.
  claim state.review.is_of(
    old state.review.source,
    old state.review.draft.threshold,
    old state.review.share,
  )

  // What's exported is the review that's on the screen.
  claim before exporting.export(used, current, _) {
    used == places and identical(current, old state.review)
  }

  // The screen only moves on to a review that has been saved.
  claim before store.save_decisions(used, _) { used == places }
  claim identical(state.review, old state.review)
    or any store.save_decisions(_, saved) returned _ { identical(saved, state.review) }

  title_bar(state)
  if state.dialog is :preview(cursor, share_column) {
    return preview.show(edit state, cursor, share_column)
  }

  ui.with_size((columns, rows) => {
    ui.row(height: :fill, () => {
      ui.canvas((edit frame) => grid.draw(edit frame, state.review.draft, marks(state)))
      if columns >= columns_for_queue { queue_panel(state) }
    })

    finding_panel(edit state, columns, rows)
  })

  if state.notice.is_empty() {
    legend()
  } else {
    ui.label(state.notice, style: Style { bold: true })
  }

  handle_keys(edit state, places)
  ui.key_help()
  dialogs.show(edit state, places)
}

fn handle_keys(edit state: App, places: Places) {
  if ui.is_pressed(:left) { state.step(-1) }
  if ui.is_pressed(:right, help: "next") { state.step(1) }
  if state.offered_action() is some(action) and ui.is_pressed(:enter, help: "hide") {
    state.open(:reason(action))
  }

  if state.concern() is some(concern) and ui.is_pressed(:char('m'), help: "merge") {
    match Picker.new(state.review.draft, concern) {
      some(picker) => state.open(:merge(picker))
      none => state.notice = "There's no other category to merge with."
    }
  }

  if not state.review.history.is_empty() and ui.is_pressed(:char('u'), help: "undo") {
    state.open(:undo)
  }

  if ui.is_pressed(:char('v'), help: "view") {
    preview.open(edit state, marks(state).cursor else Cell { row: 0, column: 0 })
  }

  if state.review.source.has_districts()
      and state.finding is :given_away(leak, _)
      and ui.is_pressed(:char('a')) {
    state.open(:arithmetic(wording.explain(state.review.draft, leak, names_all: true).join("\n")))
  }

  if ui.is_pressed(:char('r')) { state.open(:reasons) }
  if ui.is_pressed(:char('e'), help: "export") { dialogs.begin_export(edit state, places) }
  if ui.is_pressed(:char('?'), help: "help") { state.open(:help) }
  if ui.is_pressed(:char('q'), help: "quit") { ui.quit() }
}

fn title_bar(state: App) {
  blockers = review.count_blockers(state.queue)
  ui.row(gap: 2, padding: (1, 0), style: Style { reverse: true }, () => {
    ui.label("Too Few to Publish: {wording.small_counts(state.review.draft)}", width: :fill)
    ui.label(if blockers == 0 { "Ready to export" } else { "{blockers} given away" })
  })
}

fn legend() {
  runs: List<Run> = [
    Run { text: " ![n] given away", style: grid.exposed_style },
    Run { text: "  [n] small, protected", style: grid.protected_style },
    Run { text: "  [n] hidden to protect", style: grid.chosen_style },
    Run { text: "  +─− loop", style: grid.loop_style },
  ]
  ui.styled_text(runs, wraps: false)
}

fn marks(state: App) -> Marks {
  var shown = Marks { exposed: state.exposed }
  match state.concern() else return shown {
    :small_total(line) => shown.evidence = [:total(line)]
    :exposed(cell) | :protected(cell) => shown.cursor = cell
  }

  if state.finding is :given_away(leak, _) { shown.evidence = leak.sums() }
  if state.finding is :in_doubt(protecting, _) { shown.moves = protecting.moves }
  if state.choice() is some(choice) { shown.moves = choice.offer.closes.moves }
  shown
}

fn concern_style(concern: Concern) -> Style {
  if concern.blocks_export() { grid.exposed_style } else { grid.protected_style }
}

fn queue_panel(state: App) {
  ui.panel("Queue", width: :fixed(32), height: :fill, () => ui.canvas((edit frame) => {
    first = max(min(state.position - frame.rows / 2, state.queue.size - frame.rows), 0)
    for row, concern in state.queue[first..].first_items(frame.rows) {
      mark = if concern.blocks_export() { "!" } else { "✓" }
      text = "{mark} {wording.subject(state.review.draft.survey, concern, frame.columns - 2)}"
      style = Style { ..concern_style(concern), reverse: first + row == state.position }
      frame.put(0, row, tui.truncate(text, frame.columns), style)
    }
  }))
}

// With districts, the arithmetic names all that it uses if there's room, and else says where to
// find that.
fn arithmetic_within(draft: Draft, leak: Leak, columns: Size, rows: Int) -> Text {
  brief = wording.explain(draft, leak)
  if not draft.survey.has_districts() { return brief.join("\n") }
  for steps in [wording.explain(draft, leak, names_all: true), brief + [whole_hint]] {
    if wrapped_height(steps.join("\n"), columns) <= rows { return steps.join("\n") }
  }

  "{brief[brief.size - 1]}\n{whole_hint}"
}

fn wrapped_height(text: Str, columns: Size) -> Size {
  tui.wrap([Run { text }], max(columns - panel_margins, 1)).size
}

// The panel grows for a long argument, so that the offers stay in view, but leaves some of the
// table on a short screen.
fn finding_panel(edit state: App, columns: Size, rows: Size) {
  max_height = rows - min(rows - rows * 2 / 3, 6)
  var height = if rows < 26 { 11 } else { 14 }, arithmetic = ""
  if state.finding is :given_away(leak, _) {
    arithmetic =
      arithmetic_within(state.review.draft, leak, columns, max_height - rows_for_an_offer)
    height += wrapped_height(arithmetic, columns) - 2
  }

  title = if state.concern() is some(concern) {
    place = "{state.position + 1} of {state.queue.size}"
    wording.headline(state.review.draft.survey, concern, place, max(columns - panel_margins, 0))
  } else {
    "Nothing to review"
  }

  ui.panel(title, height: :fixed(min(height, max_height)), padding: (1, 0), () => {
    state.selected_choice = describe_finding(state, arithmetic)
  })
}

// Returns the position of the selected choice.
fn describe_finding(state: App, arithmetic: Str) -> Size {
  survey = state.review.draft.survey
  has_shares = state.review.share is not none
  match state.finding {
    :nothing_small => ui.text("This table has no {wording.small_counts(state.review.draft)}.")
    :needs_merge => ui.text(
      if state.review.draft.is_small(survey.grand_total()) {
        "The whole table adds up to only {survey.grand_total()}, so no merge can make it safe."
      } else {
        "Totals are always published, so hiding cells can't protect this count. "
          + "Press m to merge its category with another."
      }
    )
    :in_doubt(_, range) => ui.text(
      "Add 1 at each + of the loop and take 1 from each −, and nothing that's published changes. "
        + "A reader can only tell that this count is {wording.range_text(range)}."
        + if has_shares { share_caveat } else { "" }
    )
    :given_away(_, choices) => {
      ui.text(arithmetic)
      if not choices.is_empty() {
        return choice_list(survey, choices, state.selected_choice, has_shares)
      }

      sides = if survey.has_districts() { "row, column or district" } else { "row or its column" }
      ui.text("No loop can close through this cell. Press m to merge its {sides}.")
    }
  }

  0
}

fn choice_list(survey: Table, choices: [Choice], selected: Size, has_shares: Bool) -> Size {
  advice = if has_shares {
    "Hide a set, or merge. A cell costs its count + 1. Ranges leave out shares."
  } else {
    "Hide one of these sets, or merge. A cell costs its count, plus 1."
  }

  ui.label(advice, style: grid.muted_style)
  ui.table_list("choices", choice_columns, choices.size, selected, (row, column) => {
    choice = choices[row]
    match column {
      0 => ui.label("{choice.offer.cost}", align: :right)
      1 => ui.label("{choice.protects}", align: :right)
      2 => ui.label(wording.range_text(choice.range))
      else => ui.with_size(height: :fixed(1), (room, _) => {
        ui.label(wording.some_cells(survey, choice.offer.cells, room))
      })
    }
  })
}
