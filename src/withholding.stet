// Chooses the shares to hide. A share times its row's total is a count, so it can give away what a
// hidden cell or a merge kept back.
//
// Each secret gets a shift, which leads to another table where that secret is different. A share
// is published only if no shift changes it, so a reader can't rule any of those tables out.
import ./draft { Draft }
import ./loops { Direction, Move, Web }
import ./share { Percentage }
import ./split { Amount, Makeup, Part, Split }
import ./split_loops { Change, SplitWeb }
import ./survey { Cell }

// `moves` change the counts, and `named_moves` their named parts.
pub data Shift { moves: List<Move>, named_moves: List<Move> }

// `shares` has one for each row, and then one for the totals. A count that's given away even
// without them has no shift.
pub data Plan { shares: List<Percentage>, shifts: Map<Amount, Shift> = Map() }

pub fn plan(draft: Draft, split: Split) -> Plan {
  var chosen = Plan { shares: split.percentages(draft.survey) }
  var left = chosen.settle_on_one_side(draft, split)
  if left.is_empty() { return chosen }

  // A sum goes before the rows above it, since its shift often serves them too. And the secrets'
  // own rows are hidden before any others, since they can often cover for each other.
  left.reverse()
  search = Search.new(draft, split)
  for hides_any_row in [false, true] {
    left.retain(secret => {
      shift = search.best_shift(secret, chosen.shares) else return false
      seen = search.rows_seen(shift, chosen.shares)
      hidden = seen.filter(row => hides_any_row or row == secret.cell.row)
      for row in hidden { chosen.shares[row] = :hidden }
      if hidden == seen { chosen.shifts[secret] = shift }
      hidden != seen
    })
  }

  chosen
}

// A loop that keeps to the named columns, or to the others, changes no share, and is quick to find.
// Returns the secrets that have none.
fn Plan.settle_on_one_side(edit self, draft: Draft, split: Split) -> List<Amount> {
  (named, others) = (web_of(draft, split, :all_named), web_of(draft, split, :none_named))
  var left = List<Amount>()
  for secret in split.secrets(draft) {
    makeup = split.makeups[secret.cell.column]
    if makeup is :all_named and named.loop_through(secret.cell) is some(found) {
      @shifts[secret] = Shift { moves: found.moves, named_moves: found.moves }
    } else if makeup is :none_named and others.loop_through(secret.cell) is some(found) {
      @shifts[secret] = Shift { moves: found.moves, named_moves: [] }
    } else {
      left.push(secret)
    }
  }

  left
}

fn web_of(draft: Draft, split: Split, makeup: Makeup) -> Web {
  Web.over(draft.survey, draft.hidden_cells().filter(cell => split.makeups[cell.column] == makeup))
}

// `totals` is the table's Total column, and `named_totals` the named part of that.
type Search {
  draft: read Draft,
  split: read Split,
  web: SplitWeb,
  totals: List<Int>,
  named_totals: List<Int>,
}

fn Search.new(draft: Draft, split: Split) -> Search {
  Search {
    draft,
    split,
    web: SplitWeb.of(draft, split),
    totals: draft.survey.total_column(),
    named_totals: split.named.total_column(),
  }
}

fn Search.best_shift(self, secret: Amount, shares: [Percentage]) -> Shift? {
  survey = @draft.survey
  var found = List<List<Change>>(), shifts = List<Shift>()
  for first in @web.openings(secret, survey) {
    changes = @web.loop_from(first, secret, survey, shares) else continue
    shift = @shift_of(changes)
    if @rows_seen(shift, shares).is_empty() { return shift }
    found.push(changes)
    shifts.push(shift)
  }

  // A trade in another row can make up for what a loop does to a district's share or the last
  // row's.
  found.sort_by(changes => @cost(@shift_of(changes), shares))
  for changes in found.first_items(Direction.all.size) {
    for row in @rows_under(@rows_seen(@shift_of(changes), shares)) {
      for trade in @trades_in(row) {
        both = (copy changes) + trade
        if not @can_cover(both, secret) { continue }
        shift = @shift_of(both)
        if @rows_seen(shift, shares).is_empty() { return shift }
        shifts.push(shift)
      }
    }
  }

  shifts.min_by(shift => @cost(shift, shares))
}

// The last row's share is worth more than all of the others.
fn Search.cost(self, shift: Shift, shares: [Percentage]) -> (Bool, Size) {
  seen = @rows_seen(shift, shares)
  (seen.has(@draft.survey.totals_row()), seen.size)
}

// The rows whose published share the shift would change.
fn Search.rows_seen(self, shift: Shift, shares: [Percentage]) -> List<Size> {
  totals_row = @draft.survey.totals_row()
  var gains = Map<Size, Int>()
  for move in shift.named_moves {
    gains.get_or_insert(move.cell.row, 0) += move.direction.change
    if @draft.survey.sum_row(move.cell.row) == totals_row {
      gains.get_or_insert(totals_row, 0) += move.direction.change
    }
  }

  gains.keys().filter(row => {
    shares[row] is not :hidden
      and Percentage.of(@named_totals[row] + gains[row], @totals[row]) != shares[row]
  })
}

// The neighborhoods that are added into these rows, with a district's before the whole table's.
fn Search.rows_under(self, sum_rows: [Size]) -> List<Size> {
  survey = @draft.survey
  sum_rows.sorted().flat_map(sum_row => {
    if sum_row == survey.totals_row() {
      survey.neighborhoods()
    } else {
      survey.rows_added_into(sum_row)
    }
  })
}

// The ways to move one between the two parts of a cell in this row.
fn Search.trades_in(self, row: Size) -> List<List<Change>> {
  var trades = List<List<Change>>()
  for column, makeup in @split.makeups {
    if makeup is not :mixed { continue }
    cell = Cell { row, column }
    for (from, to) in [(Part.named, Part.other), (Part.other, Part.named)] {
      trades.push([
        Change { amount: Amount { cell, part: from }, direction: :down },
        Change { amount: Amount { cell, part: to }, direction: :up },
      ])
    }
  }

  trades
}

// Whether the changes alter the secret, and leave nothing negative.
fn Search.can_cover(self, changes: [Change], secret: Amount) -> Bool {
  survey = @draft.survey
  net_change(changes, amount => split_loops.goes_into(amount, secret, survey)) != 0
    and changes.all(change => {
      @split.size_of(change.amount, survey) + net_change(changes, each => each == change.amount)
        >= 0
    })
}

fn net_change(changes: [Change], is_counted: fn(Amount) -> Bool) -> Int {
  changes.sum(change => if is_counted(change.amount) { change.direction.change } else { 0 })
}

// A subtotal moves along with its neighborhood's cell. The changes to a visible cell cancel.
fn Search.shift_of(self, changes: [Change]) -> Shift {
  survey = @draft.survey
  var shift = Shift { moves: [], named_moves: [] }
  for Change { amount, direction } in changes {
    if survey.is_subtotal(amount.cell.row) { continue }
    for row in [amount.cell.row, survey.sum_row(amount.cell.row)] {
      if row == survey.totals_row() { continue }
      move = Move { cell: Cell { ..amount.cell, row }, direction }
      if @draft.is_hidden(move.cell) { shift.moves.push(move) }
      if amount.part is :named { shift.named_moves.push(move) }
    }
  }

  shift
}
