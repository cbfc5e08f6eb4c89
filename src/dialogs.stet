// The boxes that open over the table, and the decisions and exports that are confirmed in them.
import io
import extra/term_ui as ui
import extra/tui { Style }
import ./app { App, Earlier }
import ./draft { Draft }
import ./exporting
import ./merge_picker { Picker }
import ./namesakes
import ./places { Places }
import ./record
import ./review { Action, Decision, Reason, Review }
import ./sheet
import ./shortening { shorten }
import ./store
import ./survey { Line, Table }

const width = ui.Length.fixed(72)

// The columns inside a dialog's border and padding, and those that a tab takes besides its title.
const inner_width = 68
const tab_margins = 3

const partner_columns = [
  ui.TableColumn { title: "With" },
  ui.TableColumn { title: "Its total", width: :fit, align: :right },
  ui.TableColumn { title: "Joined total", width: :fit, align: :right },
]

const help_text = """
  Left, Right  Go through the queue of small counts.
  Up, Down     Choose a set of cells, and see its loop in the table.
  Enter        Hide that set.
  m            Merge this count's row or column with another.
  u            Take back the last decision.
  r            Read your decisions and reasons.
  v            View the whole table as a reader would.
  e            Export the table and the private record.
  q            Quit. Each decision is saved as you make it.

  Cost         The sum of the counts to be hidden, plus 1 for each.
  Protects     How many counts would no longer be given away.
  Could be     All that a reader could then tell about this count.
  """

const district_help = """


  With districts, m also merges this count's district with another,
  and a shows the whole arithmetic for a count that's given away.
  """

pub fn show(edit state: App, places: Places) {
  match copy state.dialog {
    :closed | :preview(_, _) => {}
    :merge(picker) => pick_merge(edit state, picker)
    :reason(action) => ask_reason(edit state, places, action)
    :undo => confirm_undo(edit state, places)
    :export(earlier) => confirm_export(edit state, places, earlier)
    :reasons => {
      lines = record.decision_lines(state.review.history)
      inform(
        edit state,
        "Your decisions",
        if lines.is_empty() { "None yet." } else { lines.join("\n") },
      )
    }
    :arithmetic(steps) => inform(edit state, "How a reader works it out", steps)
    :help => {
      has_districts = state.review.source.has_districts()
      inform(edit state, "Help", help_text + if has_districts { district_help } else { "" })
    }
  }
}

// The end of every dialog.
fn footer(edit state: App) {
  if not state.problem.is_empty() { ui.text(state.problem, style: Style { color: :red }) }
  if ui.is_pressed(:escape, help: "back") { state.open(:closed) }
  ui.key_help()
}

fn inform(edit state: App, title: Str, text: Str) {
  ui.dialog(title, title, width: width, gap: 1, () => {
    ui.text(text)
    footer(edit state)
  })
}

// The screen only moves on once the change is saved, so it never shows a decision that a crash
// would lose.
fn save_and_show(edit state: App, places: Places, take changed: Review, notice: Str) {
  store.save_decisions(places, changed) catch e {
    state.problem = "That couldn't be saved: {e}"
    return
  }

  state = App.new(changed)
  state.notice = notice
}

fn pick_merge(edit state: App, take picker: Picker) {
  ui.dialog("merge", "Merge two categories", width: width, gap: 1, () => {
    follow_selection(edit picker, state.review.draft)
    state.open(:merge(picker))
    merge = picker.merge()
    if namesakes.of_merge(merge, state.review.draft.survey, state.review.share) is some(name) {
      kind = state.review.draft.survey.kind_name(merge.line())
      state.problem = "There's already a {kind} called {name}. Choose another."
    } else {
      before = review.count_blockers(state.queue)
      ui.label("Counts given away: {before} now, and {picker.blockers_after} after this merge.")
      if ui.is_pressed(:enter, help: "merge") { state.open(:reason(:merge(merge))) }
    }

    footer(edit state)
  })
}

// A merge is only tried out when the selection changes, since that's slow on a large table.
fn follow_selection(edit picker: Picker, draft: Draft) {
  survey = draft.survey
  titles = side_titles(survey, picker.sides)

  var side = picker.side
  ui.tabs("side", titles.map(title => title[..]), edit side, takes_focus: false)
  if side != picker.side { picker.turn_to(draft, side) }

  count = picker.partners.size
  height = ui.Length.fixed(min(count, 10) + 1)
  selected = ui.table_list(
    "partners",
    partner_columns,
    count,
    picker.selected,
    height: height,
    (row, column) => {
      partner = picker.partners[row]
      match column {
        0 => ui.with_size(height: :fixed(1), (room, _) => ui.label(shorten(survey, partner, room)))
        1 => ui.label("{survey.total(partner)}", align: :right)
        else => ui.label("{survey.total(partner) + survey.total(picker.own())}", align: :right)
      }
    },
  )
  if selected != picker.selected { picker.select(draft, selected) }
}

fn side_titles(survey: Table, sides: [Line]) -> List<Text> {
  names = if survey.has_districts() {
    words = sides.sum(line => "The {survey.kind_name(line)} ".size)
    shortening.shorten_all(survey, sides, inner_width - words - sides.size * tab_margins)
  } else {
    sides.map(line => shorten(survey, line, 20))
  }

  List.filled_by(sides.size, at => "The {survey.kind_name(sides[at])} {names[at]}")
}

fn ask_reason(edit state: App, places: Places, action: Action) {
  ui.dialog("reason", "Why this choice?", width: width, gap: 1, () => {
    summary = action.summary(state.review.draft.survey)
    ui.text("{summary}.")
    hint = "Type your reason for the private record, then press Enter"
    if ui.text_input("reason", edit state.typed_reason, placeholder: hint, max_rows: 4) {
      decide(edit state, places, action, "Saved: {summary}.")
    }

    footer(edit state)
  })
}

fn decide(edit state: App, places: Places, action: Action, notice: Str) {
  reason = Reason.of(state.typed_reason.trim()) else {
    state.problem = "The record needs a reason."
    return
  }

  var changed = copy state.review
  changed.decide(Decision { action, reason, at: Clock.now() }) catch _ {
    panic("the screen only offers actions on its own draft")
  }

  save_and_show(edit state, places, changed, notice)
}

fn confirm_undo(edit state: App, places: Places) {
  last = copy state.review.history.last() else panic("undo is only offered after a decision")
  ui.dialog("undo", "Take back the last decision?", width: width, gap: 1, () => {
    ui.text("{last.summary}.\nReason: {last.decision.reason}")
    if ui.is_pressed(:char('y'), help: "take it back") {
      var changed = copy state.review
      changed.undo()
      save_and_show(edit state, places, changed, "Taken back: {last.summary}.")
    }

    footer(edit state)
  })
}

pub fn begin_export(edit state: App, places: Places) {
  blockers = review.count_blockers(state.queue)
  if blockers > 0 {
    state.step(-state.position)
    counts = blockers.with_noun("small count is", "small counts are")
    state.notice = "Export refused: {counts} given away, starting with this one."
    return
  }

  earlier = (Earlier {
    has_file: io.exists(places.public_table),
    has_export: places.has_export(),
  }) catch e {
    state.notice = "Can't export: {e}"
    return
  }

  state.open(:export(earlier))
}

fn confirm_export(edit state: App, places: Places, earlier: Earlier) {
  ui.dialog("export", "Export the table?", width: width, gap: 1, () => {
    ui.text(
      "To publish: {places.public_table.display()}\nTo keep private: {places.record().display()}"
    )
    if earlier.has_file or earlier.has_export {
      sign = if earlier.has_file {
        "That table replaces a file"
      } else {
        "The record has an earlier export"
      }

      ui.text(
        "{sign}.\nIf an earlier version of this table is already public, a reader could "
          + "compare the two and work out counts that each one hides.",
        style: Style { color: :yellow },
      )
    }

    if ui.is_pressed(:char('y'), help: "export") { export(edit state, places) }
    footer(edit state)
  })
}

fn export(edit state: App, places: Places) {
  hidden_shares = exporting.export(places, state.review, Clock.now()) catch e {
    if e is sheet.Refusal(_) { panic("the queue has every count that's given away") }
    state.problem = "The table wasn't exported: {e}"
    return
  }

  state.open(:closed)
  state.notice = "Exported to {places.public_table.display()}."
  if hidden_shares > 0 {
    shares = hidden_shares.with_noun("share is", "shares are")
    state.notice.add(" {shares} hidden to protect small counts.")
  }
}
