// The whole table as a reader would see it, with a cursor to move around a large one.
import extra/term_ui as ui
import extra/tui { Key }
import ./app { App }
import ./grid { Marks }
import ./sheet { ShareColumn }
import ./survey { Cell }
import ./withholding
import ./wording

const page_rows = 10
const caption = "What a reader would see. The arrows move around: "

// Each key, with how many rows and columns it moves the cursor.
const cursor_keys: [(Key, Int, Int)] = [
  (:up, -1, 0),
  (:down, 1, 0),
  (:left, 0, -1),
  (:right, 0, 1),
  (:page_up, -page_rows, 0),
  (:page_down, page_rows, 0),
]

// The shares are worked out just once, since that's too slow to do for every frame.
pub fn open(edit state: App, cursor: Cell) {
  draft = state.review.draft
  share_column = state.review.split().map(split => {
    ShareColumn.of(draft.survey, split, withholding.plan(draft, split))
  })

  state.open(:preview(cursor, share_column))
}

pub fn show(edit state: App, cursor: Cell, share_column: ShareColumn?) {
  (height, width) = (state.review.draft.survey.height(), state.review.draft.survey.width())
  marks = Marks { cursor, is_public: true, share_column }
  ui.canvas((edit frame) => grid.draw(edit frame, state.review.draft, marks))
  ui.with_size(height: :fixed(1), (room, _) => {
    ui.label(
      caption + wording.cell_labels(state.review.draft.survey, [cursor], room - caption.size)
    )
  })

  for (key, down, across) in cursor_keys {
    if ui.is_pressed(key) {
      row = (cursor.row + down).clamp(0, height - 1)
      column = (cursor.column + across).clamp(0, width - 1)
      state.open(:preview(Cell { row, column }, share_column))
    }
  }

  if ui.is_pressed(:escape, help: "back") or ui.is_pressed(:char('v')) { state.open(:closed) }
  ui.key_help()
}
