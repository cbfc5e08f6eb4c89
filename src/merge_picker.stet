// The planner's choice of a category to merge with, and what that merge would do.
import ./draft { Draft }
import ./merging { Merge }
import ./review { Concern }
import ./survey { Line, Table }

// `sides` has the concern's own row, column and district, as far as it has them. `partners` has
// what the chosen side can merge with, and `blockers_after` is how many counts would be given away
// after the selected merge.
pub type Picker {
  pub readonly sides: List<Line>,
  pub readonly side: Size = 0,
  pub readonly partners: List<Line> = [],
  pub readonly selected: Size = 0,
  pub readonly blockers_after: Size = 0,
}

// Returns none if there's no other category.
pub fn Picker.new(draft: Draft, concern: Concern) -> Picker? {
  survey = draft.survey
  var lines: List<Line> = match concern {
    :small_total(line) => [line]
    :exposed(cell) | :protected(cell) => [cell.line(:row), cell.line(:column)]
  }

  // A subtotal's own row stands for its district already.
  if lines[0].axis is :row and survey.district_of(lines[0].index) is some(district) {
    lines.push(Line { axis: :row, index: district })
  }

  var picker = Picker { sides: lines.filter(line => not partners_of(survey, line).is_empty()) }
  if picker.sides.is_empty() { return none }
  picker.turn_to(draft, 0)
  picker
}

// They're listed in the table's order.
fn partners_of(survey: Table, own: Line) -> List<Line> {
  lines = List.filled_by(survey.names(own.axis).size, index => Line { axis: own.axis, index })
  lines.filter(line => line != own and Merge.between(own.axis, own.index, line.index).suits(survey))
}

pub fn Picker.own(self) -> Line { @sides[@side] }

pub fn Picker.merge(self) -> Merge {
  Merge.between(@own().axis, @own().index, @partners[@selected].index)
}

// Starts at a neighbor, since like categories tend to be listed together.
pub fn Picker.turn_to(edit self, draft: Draft, side: Size) {
  @side = side
  @partners = partners_of(draft.survey, @own())
  @select(draft, @partners.find_last_where(partner => partner.index < @own().index) else 0)
}

pub fn Picker.select(edit self, draft: Draft, position: Size) {
  @selected = position
  @blockers_after = review.count_blockers(review.queue_of(@merge().apply(draft)))
}
