// The planner's choice of a category to merge with, and what that merge would do.
import ./draft { Draft }
import ./merging { Merge }
import ./review { Concern }
import ./survey { Line }

// `sides` has the concern's own row, column or both. `blockers_after` is how many counts would be
// given away after the selected merge.
pub type Picker {
  pub readonly sides: List<Line>,
  pub readonly side: Size = 0,
  pub readonly selected: Size = 0,
  pub readonly blockers_after: Size = 0,
}

// Returns none if there's no other category.
pub fn Picker.new(draft: Draft, concern: Concern) -> Picker? {
  lines: List<Line> = match concern {
    :small_total(line) => [line]
    :exposed(cell) | :protected(cell) => [cell.line(:row), cell.line(:column)]
  }

  var picker = Picker { sides: lines.filter(line => draft.survey.names(line.axis).size > 1) }
  if picker.sides.is_empty() { return none }
  picker.turn_to(draft, 0)
  picker
}

pub fn Picker.own(self) -> Line { @sides[@side] }
pub fn Picker.partner_count(self, draft: Draft) -> Size { draft.survey.names(@own().axis).size - 1 }

// The other categories are listed in the table's order.
pub fn Picker.partner(self, position: Size) -> Line {
  Line { axis: @own().axis, index: if position < @own().index { position } else { position + 1 } }
}

pub fn Picker.merge(self) -> Merge {
  Merge.between(@own().axis, @own().index, @partner(@selected).index)
}

// Starts at a neighbor, since like categories tend to be listed together.
pub fn Picker.turn_to(edit self, draft: Draft, side: Size) {
  @side = side
  @select(draft, max(@own().index - 1, 0))
}

pub fn Picker.select(edit self, draft: Draft, position: Size) {
  @selected = position
  @blockers_after = review.count_blockers(review.queue_of(@merge().apply(draft)))
}
