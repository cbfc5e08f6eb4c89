// Guesses whether a row or a column is really a total or a subtotal under another name. A reader
// could subtract from one, and so would know a sum that the review doesn't.
import ./listing { District, Listing }
import ./problem { Problem }
import ./survey { Axis, Count, Line, Table }

// `districts` is empty if the file has none.
pub fn refuse_likely(listed: Listing, districts: [District]) {
  if districts.is_empty() { return refuse_in(listed.survey) }
  for district in districts {
    if has_total_inside(district.name) { fail Problem.district_named_as_subtotal(district.name) }
  }

  // A subtotal may stand beside its group in the file, or only once its district is together.
  published_order = districts.flat_map(district => district.rows)
  refuse_in(listed.only(published_order.sorted()).survey)
  refuse_unnamed_subtotals(listed.only(published_order).survey, :row)
}

// The surest signs come first, since a planner who is shown a coincidence turns them all off.
fn refuse_in(survey: Table) {
  for axis in Axis.all { refuse_unnamed_totals(survey, axis) }
  for axis in Axis.all { refuse_named_subtotals(survey, axis) }
  for axis in Axis.all { refuse_unnamed_subtotals(survey, axis) }
}

fn refuse_unnamed_totals(survey: Table, axis: Axis) {
  if survey.names(axis).size < 2 or survey.grand_total() == 0 { return }

  // Of two that are alike, the later one is likelier to be the totals.
  for index, name in reverse survey.names(axis) {
    if survey.is_sum_of_others(Line { axis, index }) { fail Problem.unnamed_total(axis, name) }
  }
}

fn refuse_named_subtotals(survey: Table, axis: Axis) {
  if survey.names(axis).size < 2 { return }
  for name in survey.names(axis) {
    if has_total_inside(name) { fail Problem.named_subtotal(axis, name) }
  }
}

fn has_total_inside(name: Str) -> Bool { name.lower_ascii().contains("total") }

// A subtotal stands just before or just after its group. The largest is the one that's reported,
// since it's the least likely to be a coincidence.
fn refuse_unnamed_subtotals(survey: Table, axis: Axis) {
  tallies = List.filled_by(survey.names(axis).size, index => Tally.of(survey, Line { axis, index }))
  subtotals = subtotals_before_groups(tallies) + subtotals_before_groups(tallies.reversed())
  if subtotals.max_by(tally => tally.total) is some(largest) {
    fail Problem.unnamed_subtotal(axis, largest.name)
  }
}

// One row or one column.
type Tally { index: Size, name: Text, counts: List<Count>, total: Int }

fn Tally.of(survey: Table, line: Line) -> Tally {
  counts = survey.cells_in(line).map(cell => survey.count(cell))
  Tally { index: line.index, name: survey.line_name(line), total: counts.sum(), counts }
}

// Those that are the sum of the next two or more, and aren't all zeros. Only the shortest run that
// reaches the total needs trying, since a longer one that matches just has more zeros.
fn subtotals_before_groups(tallies: [Tally]) -> List<Tally> {
  var found = List<Tally>()
  for at, head in tallies {
    if head.total == 0 { continue }
    var end = at + 1, left = head.total
    while (left > 0 or end <= at + 2) and end < tallies.size {
      left -= tallies[end].total
      end += 1
    }

    group = tallies[at + 1..end]
    if left != 0 or group.size < 2 or not head.is_sum_of(group) { continue }

    // If the rest of the group is zeros, two are alike, and the later is likelier the subtotal.
    later = group.first_where(member => member.total == head.total and member.index > head.index)
    found.push(later else head)
  }

  found
}

fn Tally.is_sum_of(self, group: [Tally]) -> Bool {
  @counts == List.filled_by(@counts.size, at => group.sum(member => member.counts[at]))
}
