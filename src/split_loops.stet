// Finds loops that change as few shares as they can.
//
// The graph is that of loops.stet with each row's node cut in two, one half for its named parts and
// one for the others. So a loop changes a row's share only where it turns from one half to the
// other. A mixed column's cell is joined to both halves, and its two parts can trade even if it's
// visible.
import ./draft { Draft }
import ./loops { Direction, Nodes }
import ./share { Percentage }
import ./split { Amount, Makeup, Part, Split }
import ./survey { Cell, Table }

pub data Change { amount: Amount, direction: Direction }

// A turn isn't `seen` if the row's share still rounds to the same number.
type Via = change(Change) | turn(row: Size, is_seen: Bool)
data Step { from: Size, to: Size, via: Via }

// `exits` has the steps that lead from each node, and `ends` the nodes that each amount joins.
pub type SplitWeb { exits: List<List<Step>>, ends: Map<Amount, (Size, Size)> = Map() }

pub fn SplitWeb.of(draft: Draft, split: Split) -> SplitWeb {
  (survey, nodes) = (draft.survey, Nodes.of(draft.survey))
  named_halves = nodes.count()
  var web = SplitWeb { exits: List.filled(named_halves + survey.height(), List<Step>()) }
  for cell in survey.cells() {
    makeup = split.makeups[cell.column]
    (from, sum) = nodes.joined_by(cell)
    var to = sum
    if not draft.is_hidden(cell) {
      if makeup is not :mixed or survey.is_subtotal(cell.row) { continue }

      // The cell is a published sum of its parts, so it's a node itself.
      to = web.exits.size
      web.exits.push([])
    }

    for part in parts_that_move(makeup, survey.is_subtotal(cell.row)) {
      amount = Amount { cell, part }
      half = if part is :named { named_halves + cell.row } else { from }
      web.join(half, to, amount, split.size_of(amount, survey))
    }
  }

  for row in 0..survey.height() {
    (named, total) = (split.named.row_total(row), survey.row_total(row))
    for (from, to, after) in [
      (row, named_halves + row, named + 1),
      (named_halves + row, row, named - 1),
    ] {
      if not (0 <= after <= total) { continue }
      is_seen = Percentage.of(after, total) != Percentage.of(named, total)
      web.exits[from].push(Step { from, to, via: :turn(row, is_seen) })
    }
  }

  web
}

fn parts_that_move(makeup: Makeup, is_subtotal: Bool) -> List<Part> {
  if is_subtotal { return [:whole] }
  match makeup {
    :all_named => [:named]
    :none_named => [:other]
    :mixed => [:named, :other]
  }
}

fn SplitWeb.join(edit self, from: Size, to: Size, amount: Amount, size: Int) {
  @ends[amount] = (from, to)
  @exits[from].push(Step { from, to, via: :change(Change { amount, direction: :up }) })
  if size > 0 {
    @exits[to].push(Step { from: to, to: from, via: :change(Change { amount, direction: :down }) })
  }
}

// Whether this amount, which has a step, is the secret or one of those that add up to it.
pub fn goes_into(amount: Amount, secret: Amount, survey: Table) -> Bool {
  if amount.cell.column != secret.cell.column { return false }
  row = amount.cell.row
  if secret.part is :whole { return row == secret.cell.row }
  amount.part == secret.part
    and [row, survey.sum_row(row), survey.totals_row()].has(secret.cell.row)
}

// The changes that could begin a loop through this secret.
pub fn SplitWeb.openings(self, secret: Amount, survey: Table) -> List<Change> {
  is_sum = secret.cell.row == survey.totals_row() or survey.is_subtotal(secret.cell.row)
  var changes = List<Change>()
  for row in (if is_sum { 0 } else { secret.cell.row })..=secret.cell.row {
    for part in Part.all {
      amount = Amount { cell: Cell { ..secret.cell, row }, part }
      if @ends.has(amount) and goes_into(amount, secret, survey) {
        changes.append(Direction.all.map(direction => Change { amount, direction }))
      }
    }
  }

  changes
}

// A step that a search has taken, and the position of the visit that led to it.
data Visit { step: Step, previous: Size }

// Of the loops that begin with `first`, and don't take that back from the secret, returns the one
// that's seen in the fewest of the neighborhoods' `shares`.
pub fn SplitWeb.loop_from(
  self,
  first: Change,
  secret: Amount,
  survey: Table,
  shares: [Percentage],
) -> List<Change>? {
  goal = if first.direction is :up { @ends[first.amount].0 } else { @ends[first.amount].1 }
  opening = try @exits[goal].first_where(step => step.via == :change(first))
  var is_reached = List.filled(@exits.size, false), visits = List<Visit>(), put_off = Deque<Visit>()
  put_off.push_back(Visit { step: opening, previous: 0 })

  // It goes breadth first, and takes a turn that would be seen only when nothing else is left.
  var next = 0
  while put_off.pop_front() is some(costly) {
    if replace(edit is_reached[costly.step.to], true) { continue }
    visits.push(costly)
    if costly.step.to == goal { return trace_loop(visits) }
    while next < visits.size {
      for step in @exits[visits[next].step.to] {
        if is_reached[step.to] { continue }
        match step.via {
          :change(change)
            if change.direction != first.direction
              and goes_into(change.amount, secret, survey) => {}
          :turn(row, true) if shares[row] is not :hidden =>
            put_off.push_back(Visit { step, previous: next })
          else => {
            is_reached[step.to] = true
            visits.push(Visit { step, previous: next })
            if step.to == goal { return trace_loop(visits) }
          }
        }
      }

      next += 1
    }
  }

  none
}

// Follows the visits back from the last to the first.
fn trace_loop(visits: [Visit]) -> List<Change> {
  var changes = List<Change>(), at = visits.size - 1
  loop {
    if visits[at].step.via is :change(change) { changes.push(change) }
    if at == 0 { return changes }
    at = visits[at].previous
  }
}
