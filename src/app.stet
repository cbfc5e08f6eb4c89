// The state of the screen: which small count is up for review, and what's known about it.
import ./draft { Draft }
import ./leaks { Leak }
import ./loops { Loop, Range, Web }
import ./merge_picker { Picker }
import ./offers { Offer }
import ./review { Action, Concern, Hiding, Review }
import ./sheet { ShareColumn }
import ./survey { Cell }

const max_offers = 5

// An offer and what it would do. `protects` counts the exposed cells that it would protect, and
// `range` is that of the one under review.
pub data Choice { offer: Offer, protects: Size, range: Range }

// What's worked out about a concern when the planner comes to it. That's too slow to do for every
// frame.
pub type Finding =
  | nothing_small
  | needs_merge
  | given_away(Leak, choices: List<Choice>)
  | in_doubt(Loop, Range)

// The signs that another version of the table may be public already.
pub data Earlier { has_file: Bool, has_export: Bool }

pub type Dialog =
  | closed
  | merge(Picker)
  | reason(Action)
  | undo
  | export(Earlier)
  | preview(cursor: Cell, ShareColumn?)
  | arithmetic(Text)
  | reasons
  | help

// `notice` is shown under the table until the next step, and `problem` is shown in the dialog.
pub type App {
  pub readonly review: Review,
  pub readonly queue: List<Concern>,
  pub readonly exposed: Set<Cell>,
  pub readonly position: Size = 0,
  pub readonly finding: Finding = :nothing_small,
  pub selected_choice: Size = 0,
  pub readonly dialog: Dialog = :closed,
  pub typed_reason: Text = "",
  pub notice: Text = "",
  pub problem: Text = "",
}

// Starts at the head of the queue.
pub fn App.new(take current: Review) -> App {
  queue = review.queue_of(current.draft)
  exposed = queue.filter_map(concern => if concern is :exposed(cell) { some(cell) } else { none })
  var app = App { review: current, queue, exposed: Set.of(exposed) }
  app.step(0)
  app
}

pub fn App.concern(self) -> Concern? { @queue.get(@position) }

pub fn App.choice(self) -> read Choice? {
  :given_away(_, choices) = @finding else return none
  choices.get(@selected_choice)
}

// Moves along the queue, which wraps around.
pub fn App.step(edit self, by: Int) {
  if @queue.is_empty() { return }
  @position = (@position + by).floor_mod(@queue.size)
  @finding = examine(@review.draft, @queue[@position], @exposed)
  @selected_choice = 0
  @notice = ""
}

pub fn App.open(edit self, take dialog: Dialog) {
  @dialog = dialog
  (@typed_reason, @notice, @problem) = ("", "", "")
}

// What the selected offer would do, if there is one.
pub fn App.offered_action(self) -> Action? {
  :exposed(protects) = try @concern() else return none
  :hide(Hiding { protects, cells: (try @choice()).offer.cells })
}

fn examine(draft: Draft, concern: Concern, exposed: Set<Cell>) -> Finding {
  match concern {
    :small_total(_) => :needs_merge
    :exposed(cell) => :given_away(
      leaks.find_leak(draft, cell) else panic("an exposed count has no loop"),
      offers.find_offers(draft, cell, max_offers).map(offer => weigh(draft, offer, cell, exposed)),
    )
    :protected(cell) => {
      web = Web.of(draft)
      :in_doubt(web.loop_through(cell) else panic("a protected count has a loop"), web.range(cell))
    }
  }
}

fn weigh(draft: Draft, offer: Offer, cell: Cell, exposed: Set<Cell>) -> Choice {
  web = Web.of((copy draft).with_hidden(offer.cells))
  loopless = web.loopless_cells()
  protects = exposed.count(each => not loopless.has(each))
  Choice { offer, protects, range: web.range(cell) }
}
