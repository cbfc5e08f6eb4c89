// The arithmetic by which a reader works out an exposed count.
//
// A search that can't close a loop has reached a set of rows and columns that's nearly sealed off:
// apart from the exposed cell and some zeros, each of its hidden cells is in one of its rows and in
// one of its columns too. Those cells cancel when the one sum is taken from the other.
import ./draft { Draft }
import ./loops { Direction, Move, Web }
import ./survey { Axis, Cell, Line }

// Some rows or some columns, with the sum of their totals and the sum of their visible cells.
pub data Group { axis: Axis, lines: List<Line>, total: Int, visible: Int }

pub fn Group.hidden(self) -> Int { @total - @visible }

// What's hidden in `outer`, less what's hidden in `inner`. The exposed cell is in `outer` alone.
pub data Difference { outer: Group, inner: Group }

pub fn Difference.value(self) -> Int { @outer.hidden() - @inner.hidden() }
fn Difference.lines(self) -> List<Line> { @outer.lines + @inner.lines }

// A count is `squeezed` if it takes the fact that counts can't be negative to pin it down.
pub type Leak = exact(Difference) | squeezed(at_least: Difference, at_most: Difference)

// The rows and columns whose totals a reader uses.
pub fn Leak.lines(self) -> List<Line> {
  match self {
    :exact(difference) => difference.lines()
    :squeezed(at_least, at_most) => at_least.lines() + at_most.lines()
  }
}

// Returns none if a loop protects this small count.
pub fn find_leak(draft: Draft, cell: Cell) -> Leak? {
  require draft.is_sensitive(cell)

  web = Web.of(draft)
  at_least = try find_bound(draft, web, cell, :down)
  at_most = try find_bound(draft, web, cell, :up)
  exact = [at_least, at_most].filter(difference => leaves_one_cell(draft, difference))
  if exact.min_by(difference => difference.lines().size) is some(shortest) {
    return :exact(shortest)
  }

  :squeezed(at_least, at_most)
}

// Returns why the cell can't move in this direction, or none if it can.
fn find_bound(draft: Draft, web: Web, cell: Cell, direction: Direction) -> Difference? {
  :stuck(nodes) = web.search(Move { cell, direction }) else return none
  reached =
    nodes.filter_map(node => if web.nodes.sum(node) is :total(line) { some(line) } else { none })
  axis: Axis = if direction is :down { :row } else { :column }
  Difference { outer: group(draft, reached, axis), inner: group(draft, reached, axis.other()) }
}

fn group(draft: Draft, reached: [Line], axis: Axis) -> Group {
  lines = reached.filter(line => line.axis == axis).sorted_by(line => line.index)
  visible =
    lines.flat_map(line => draft.survey.cells_in(line)).filter(cell => not draft.is_hidden(cell))
  Group {
    axis,
    lines,
    total: lines.sum(line => draft.survey.total(line)),
    visible: visible.sum(cell => draft.survey.count(cell)),
  }
}

// Whether all of the other hidden cells cancel.
fn leaves_one_cell(draft: Draft, difference: Difference) -> Bool {
  lines = Set.of(difference.lines())
  left_over = draft.survey.cells().count(cell => {
    draft.is_hidden(cell) and lines.has(cell.line(:row)) != lines.has(cell.line(:column))
  })

  left_over == 1
}
