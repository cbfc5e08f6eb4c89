// The planner's decisions, the draft that they lead to, and the queue of small counts in it.
import ./draft { Draft, Threshold }
import ./loops
import ./merging { Merge }
import ./survey { Axis, Cell, Line, Table }

// Positions are those of the draft as it stood when the decision was made.
pub type Action = hide(Hiding) | merge(Merge)
pub data Hiding { protects: Cell, cells: List<Cell> }

pub type Reason = Text where not it.is_blank()
pub data Decision { action: Action, reason: Reason, at: Moment }

// `summary` gives the action by the names and counts of its time, which a later merge may change.
pub data Entry { decision: Decision, summary: Text }

// The decision names a category that the draft doesn't have.
pub data OutOfRange {}

pub type Review {
  pub readonly source: Table,
  pub readonly draft: Draft,
  pub readonly history: List<Entry>,
}

pub fn Review.new(source: Table, threshold: Threshold) -> Review {
  Review { source, draft: Draft { survey: source, threshold }, history: [] }
}

pub fn Review.decide(edit self, take decision: Decision) {
  if not decision.action.suits(@draft.survey) { fail OutOfRange {} }
  summary = decision.action.summary(@draft.survey)
  @draft = decision.action.apply(@draft)
  @history.push(Entry { decision, summary })
}

// Takes back the last decision.
pub fn Review.undo(edit self) {
  _ = @history.pop()
  @draft = Draft { survey: @source, threshold: @draft.threshold }
  for entry in @history { @draft = entry.decision.action.apply(@draft) }
}

fn Action.suits(self, survey: Table) -> Bool {
  match self {
    :hide(hiding) => survey.has(hiding.protects) and hiding.cells.all(cell => survey.has(cell))
    :merge(merge) => merge.second < survey.names(merge.axis).size
  }
}

pub fn Action.apply(self, take draft: Draft) -> Draft {
  match self {
    :hide(hiding) => draft.with_hidden(hiding.cells)
    :merge(merge) => merge.apply(draft)
  }
}

pub fn Action.summary(self, survey: Table) -> Text {
  match self {
    :hide(hiding) => {
      cells = hiding.cells.map(cell => name_and_count(survey, cell))
      "Hide {cells.join(", ")} to protect {name_and_count(survey, hiding.protects)}"
    }
    :merge(merge) => {
      names = survey.names(merge.axis)
      "Merge the {merge.axis.name}s {names[merge.first]} and {names[merge.second]}"
    }
  }
}

pub fn name_and_count(survey: Table, cell: Cell) -> Text {
  "{survey.cell_name(cell)} ({survey.count(cell)})"
}

// A small count, and how it stands.
pub type Concern = small_total(Line) | exposed(Cell) | protected(Cell)

pub fn Concern.blocks_export(self) -> Bool { self is not :protected(_) }

// Small totals come first, since each needs a merge, which changes what's worth hiding.
pub fn queue_of(draft: Draft) -> List<Concern> {
  var queue = List<Concern>()
  for axis in Axis.all {
    for index in 0..draft.survey.names(axis).size {
      line = Line { axis, index }
      if draft.is_small(draft.survey.total(line)) { queue.push(:small_total(line)) }
    }
  }

  exposed = Set.of(loops.exposed_cells(draft))
  for cell in exposed { queue.push(:exposed(cell)) }
  for cell in draft.sensitive_cells() {
    if not exposed.has(cell) { queue.push(:protected(cell)) }
  }

  queue
}

pub fn count_blockers(queue: [Concern]) -> Size { queue.count(concern => concern.blocks_export()) }
