// Runs the view with no terminal. A test that uses this needs a FakeDisk.
import extra/term_ui as ui
import ./app { App }
import ./model { draft_of }
import ./places { Places, prepared_places }
import ./review { Review }
import ./store
import ./survey { Count, Table }
import ./view

// A / a is exposed, and has two offers.
pub const one_exposed: List<List<Count>> = [[2, 50, 10], [20, 30, 40]]

// A / a is exposed, and the share of column a would give it away. Row C has no trips.
pub const one_bare_row: List<List<Count>> = [[2, 18], [20, 30], [0, 0], [80, 220]]

pub data Rig { state: App, session: ui.Session, places: Places }

// `size` is the screen's columns and rows.
pub fn Rig.new(take current: Review, size: (Int, Int) = (80, 24)) -> Rig {
  Rig { state: App.new(current), session: ui.Session.new(size), places: prepared_places() }
}

pub fn Rig.on_table(survey: Table, size: (Int, Int) = (80, 24)) -> Rig {
  Rig.new(Review.new(survey, 5, none), size)
}

pub fn Rig.on_counts(counts: List<List<Count>>, size: (Int, Int) = (80, 24)) -> Rig {
  Rig.on_table(draft_of(counts).survey, size)
}

// Types the keys, and returns the text on the screen.
pub fn Rig.press(edit self, keys: Str) -> ignorable Text {
  @session.send_keys(keys)
  frame = @session.render((edit provider) => with ui.View = edit provider {
    view.show(edit @state, @places)
  })

  frame.text()
}

pub fn Rig.is_saved(self) -> Bool {
  store.resume(@places, @state.review.source, 5, none) == @state.review
}
