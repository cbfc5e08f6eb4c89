// The planner's decisions, the draft that they lead to, and the queue of small counts in it.
import ./draft { Draft, Threshold }
import ./lineage { Groups }
import ./loops
import ./merging { Merge }
import ./namesakes
import ./share { Share }
import ./split { Split }
import ./survey { Axis, Cell, Line, Table }

// Positions are those of the draft as it stood when the decision was made.
pub type Action = hide(Hiding) | merge(Merge)
pub data Hiding { protects: Cell, cells: List<Cell> }

pub type Reason = Text where not it.is_blank()
pub data Decision { action: Action, reason: Reason, at: Moment }

// `summary` gives the action by the names and counts of its time, which a later merge may change.
pub data Entry { decision: Decision, summary: Text }

// The decision names a category that the draft doesn't have, or two that can't be merged.
pub data OutOfRange {}

// `share` comes from the command line, and doesn't change what a decision does.
pub type Review {
  pub readonly source: Table,
  pub readonly share: Share?,
  pub readonly draft: Draft,
  pub readonly history: List<Entry>,
}
  claim follows_from(@draft.survey, @source, @history)
  claim every method {
    @source == old @source and @share == old @share and @draft.threshold == old @draft.threshold
  }

// Which of the survey's categories these decisions have joined.
pub spec fn groups_after(history: [Entry], source: Table, axis: Axis) -> Groups {
  last = history.last() else return Groups.unmerged(source, axis)
  before = groups_after(history[..history.size - 1], source, axis)
  if last.decision.action is :merge(merge) and merge.axis == axis {
    before.merged(merge)
  } else {
    before
  }
}

// Whether `merged` is the survey with just the merges that these decisions ask for.
pub spec fn follows_from(merged: Table, source: Table, history: [Entry]) -> Bool {
  lineage.is_grouping(
    merged,
    source,
    groups_after(history, source, :row),
    groups_after(history, source, :column),
  )
}

pub fn Review.new(source: Table, threshold: Threshold, share: Share?) -> Review {
  claim result.source == source
    and result.share == share
    and result.draft.threshold == threshold
    and result.history.is_empty()

  proof lineage.survey_is_its_own_grouping(source)
  Review { source, share, draft: Draft { survey: source, threshold }, history: [] }
}

pub spec fn Review.is_of(self, source: Table, threshold: Int, share: Share?) -> Bool {
  @source == source and @draft.threshold == threshold and @share == share
}

pub fn Review.decisions(self) -> List<Decision> { @history.map(entry => entry.decision) }

pub spec fn Review.has_split(self, found: Split?) -> Bool {
  wanted = @share else return found is none
  found is some(split)
    and split.is_of(
      wanted,
      @source,
      groups_after(@history, @source, :row).members,
      groups_after(@history, @source, :column).members,
    )
}

// Returns none if no share was asked for.
pub fn Review.split(self) -> Split? {
  claim @has_split(result)

  wanted = try @share
  Split.of(wanted, @source, @draft.survey, @members(:row), @members(:column))
}

// The survey's categories that went into each of the draft's.
fn Review.members(self, axis: Axis) -> List<List<Int>> {
  claim result == groups_after(@history, @source, axis).members

  var members = List<List<Int>>.filled_by(@source.names(axis).size, index => [index])
  var districts = if axis is :row { @source.districts } else { none }
  for done, entry in @history {
    invariant members == groups_after(@history[..done], @source, axis).members
    invariant districts == groups_after(@history[..done], @source, axis).districts

    if entry.decision.action is :merge(merge) and merge.axis == axis {
      members = merge.members_after(members, districts)
      districts = merge.districts_after(districts)
    }
  }

  members
}

pub fn Review.decide(edit self, take decision: Decision) {
  claim if succeeds {
    @history
      == old @history + [Entry { decision, summary: decision.action.summary(old @draft.survey) }]
  }

  claim if fails { identical(self, old self) }

  if not decision.action.suits(@draft.survey) { fail OutOfRange {} }
  if decision.action is :merge(merge) { namesakes.check_decided(merge, @draft.survey, @share) }
  summary = decision.action.summary(@draft.survey)
  spec before = @draft.survey
  @draft = decision.action.apply(@draft)
  @history.push(Entry { decision, summary })
  proof decision_follows(@draft.survey, before, @source, @history)
}

// Takes back the last decision.
pub fn Review.undo(edit self) {
  claim @history == (old @history)[..max(old @history.size - 1, 0)]

  _ = @history.pop()
  @draft = Draft { survey: @source, threshold: @draft.threshold }
  proof lineage.survey_is_its_own_grouping(@source)
  for done, entry in @history {
    // The decisions that are left are made again, starting from the survey.
    invariant follows_from(@draft.survey, @source, @history[..done])

    spec before = @draft.survey
    @draft = entry.decision.action.apply(@draft)
    proof decision_follows(@draft.survey, before, @source, @history[..done + 1])
  }
}

pub spec fn Action.leads_to(self, after: Table, before: Table) -> Bool {
  if self is :merge(merge) { merging.is_merge_of(after, before, merge) } else { after == before }
}

proof fn decision_follows(after: Table, before: Table, source: Table, history: [Entry]) {
  require history.size > 0
  require follows_from(before, source, history[..history.size - 1])
  require history[history.size - 1].decision.action.leads_to(after, before)
  claim follows_from(after, source, history)

  spec earlier = history[..history.size - 1]
  if history[history.size - 1].decision.action is :merge(merge) {
    lineage.merge_keeps_grouping(
      after,
      before,
      merge,
      source,
      groups_after(earlier, source, :row),
      groups_after(earlier, source, :column),
    )
  }
}

fn Action.suits(self, survey: Table) -> Bool {
  match self {
    :hide(hiding) => survey.has(hiding.protects) and hiding.cells.all(cell => survey.has(cell))
    :merge(merge) => merge.suits(survey)
  }
}

pub fn Action.apply(self, take draft: Draft) -> Draft {
  claim @leads_to(result.survey, draft.survey) and result.threshold == draft.threshold

  match self {
    :hide(hiding) => draft.with_hidden(hiding.cells)
    :merge(merge) => merge.apply(draft)
  }
}

pub fn Action.summary(self, survey: Table) -> Text {
  match self {
    :hide(hiding) => {
      cells = hiding.cells.map(cell => name_and_count(survey, cell))
      "Hide {cells.join(", ")} to protect {name_and_count(survey, hiding.protects)}"
    }
    :merge(merge) => {
      names = survey.names(merge.axis)
      "Merge the {survey.kind_name(merge.line())}s {names[merge.first]} and {names[merge.second]}"
    }
  }
}

pub fn name_and_count(survey: Table, cell: Cell) -> Text {
  "{survey.cell_name(cell)} ({survey.count(cell)})"
}

// A small count, and how it stands.
pub type Concern = small_total(Line) | exposed(Cell) | protected(Cell)

pub fn Concern.blocks_export(self) -> Bool { self is not :protected(_) }

// Small totals come first, since each needs a merge, which changes what's worth hiding.
pub fn queue_of(draft: Draft) -> List<Concern> {
  var queue = List<Concern>()
  for axis in Axis.all {
    for index in 0..draft.survey.names(axis).size {
      line = Line { axis, index }
      if draft.is_small(draft.survey.total(line)) { queue.push(:small_total(line)) }
    }
  }

  exposed = Set.of(loops.exposed_cells(draft))
  for cell in exposed { queue.push(:exposed(cell)) }
  for cell in draft.sensitive_cells() {
    if not exposed.has(cell) { queue.push(:protected(cell)) }
  }

  queue
}

pub fn count_blockers(queue: [Concern]) -> Size { queue.count(concern => concern.blocks_export()) }
