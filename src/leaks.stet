// The arithmetic by which a reader works out an exposed count.
//
// A search that can't close a loop has reached a set of sums that's nearly sealed off: apart from
// the exposed cell and some zeros, each of its hidden cells is in two of them. Those cells cancel
// when some of the sums are taken from the others.
import ./draft { Draft }
import ./loops { Direction, Move, Sum, Web }
import ./survey { Cell, Line, Table }

pub type Kind = rows | hidden_subtotals | published_subtotals | columns

// Some sums of one kind. `total` is what's published of them, and `visible` is the sum of the
// visible cells in them.
pub data Group { kind: Kind, sums: List<Sum>, total: Int, visible: Int }

// What a reader can tell of the group's hidden cells: their sum, or else by how much its hidden
// subtotals exceed those above them.
pub fn Group.value(self) -> Int {
  if @kind is :hidden_subtotals { @visible } else { @total - @visible }
}

// The values of `outer`, less those of `inner`. The exposed cell is in `outer` alone.
pub data Difference { outer: List<Group>, inner: List<Group>, leaves_one_cell: Bool }

pub fn Difference.value(self) -> Int {
  @outer.sum(group => group.value()) - @inner.sum(group => group.value())
}

fn Difference.sums(self) -> List<Sum> { (@outer + @inner).flat_map(group => group.sums) }

// A count is `squeezed` if it takes the fact that counts can't be negative to pin it down.
pub type Leak = exact(Difference) | squeezed(at_least: Difference, at_most: Difference)

// The totals and subtotals that a reader uses.
pub fn Leak.sums(self) -> List<Sum> {
  match self {
    :exact(difference) => difference.sums()
    :squeezed(at_least, at_most) => at_least.sums() + at_most.sums()
  }
}

// Returns none if a loop protects this small count.
pub fn find_leak(draft: Draft, cell: Cell) -> Leak? {
  require draft.is_sensitive(cell)

  web = Web.of(draft)
  at_least = try find_bound(draft, web, cell, :down)
  at_most = try find_bound(draft, web, cell, :up)
  exact = [at_least, at_most].filter(difference => difference.leaves_one_cell)
  if exact.min_by(difference => difference.sums().size) is some(shortest) {
    return :exact(shortest)
  }

  :squeezed(at_least, at_most)
}

// Returns why the cell can't move in this direction, or none if it can.
fn find_bound(draft: Draft, web: Web, cell: Cell, direction: Direction) -> Difference? {
  :stuck(nodes) = web.search(Move { cell, direction }) else return none
  reached = Set.of(nodes)
  left_over = draft.hidden_cells().filter(hidden => {
    (one, other) = web.nodes.joined_by(hidden)
    reached.has(one) != reached.has(other)
  })

  sums = by_district(draft, nodes.sorted().map(node => web.nodes.sum(node)), left_over)
  one_side = groups(draft, sums, [:rows, :hidden_subtotals])
  other_side = groups(draft, sums, [:published_subtotals, :columns])
  (outer, inner) = if direction is :down { (one_side, other_side) } else { (other_side, one_side) }
  Difference { outer, inner, leaves_one_cell: left_over.size == 1 }
}

// Where a district's sums leave just its hidden subtotals, its subtotal row says the same in one
// step. `left_over` has the hidden cells that don't cancel.
fn by_district(draft: Draft, sums: [Sum], left_over: [Cell]) -> List<Sum> {
  (survey, used) = (draft.survey, Set.of(sums))
  unsealed = Set.of(left_over.filter_map(cell => survey.district_of(cell.row)))
  sealed = Set.of(survey.subtotal_rows().filter(row => {
    if unsealed.has(row) { return false }
    hidden = survey.cells_in(Line { axis: :row, index: row }).filter(cell => draft.is_hidden(cell))
    not hidden.is_empty() and hidden.all(cell => used.has(:subtotal(cell)))
  }))

  others = sums.filter(sum => match sum {
    :total(line) => line.axis is :column or not sealed.has(survey.sum_row(line.index))
    :subtotal(cell) => not sealed.has(cell.row)
  })

  sealed.map(index => Sum.total(Line { axis: :row, index })) + others
}

fn groups(draft: Draft, sums: [Sum], kinds: [Kind]) -> List<Group> {
  kinds.filter_map(kind => {
    members = sums.filter(sum => kind_of(draft, sum) == kind)
    if members.is_empty() { none } else { some(group(draft, kind, members)) }
  })
}

fn kind_of(draft: Draft, sum: Sum) -> Kind {
  match sum {
    :total(line) => if line.axis is :row { :rows } else { :columns }
    :subtotal(cell) => if draft.is_hidden(cell) { :hidden_subtotals } else { :published_subtotals }
  }
}

fn group(draft: Draft, kind: Kind, take sums: List<Sum>) -> Group {
  total = sums.sum(sum => match sum {
    :total(line) => draft.survey.total(line)
    :subtotal(cell) => if draft.is_hidden(cell) { 0 } else { draft.survey.count(cell) }
  })

  visible = visible_cells(draft, sums).sum(cell => draft.survey.count(cell))
  Group { kind, sums, total, visible }
}

// The visible cells that these sums add up.
pub fn visible_cells(draft: Draft, sums: [Sum]) -> List<Cell> {
  sums.flat_map(sum => cells_in(draft.survey, sum)).filter(cell => not draft.is_hidden(cell))
}

fn cells_in(survey: Table, sum: Sum) -> List<Cell> {
  match sum {
    :total(line) => survey.cells_in(line)
    :subtotal(cell) => survey.rows_added_into(cell.row).map(row => Cell { ..cell, row })
  }
}
