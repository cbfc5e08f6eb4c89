// Finds closed loops of hidden cells.
//
// A loop turns a corner at each of its cells, and they take turns to go up and down by one, so that
// no total changes. A reader can't tell the true table from the shifted one. Any two tables with
// the same totals differ by such loops, so a hidden count can be worked out exactly when no loop
// passes through it. A zero can't go down, which is why the search has a direction.
import ./draft { Draft }
import ./survey { Cell, Count, Line, Table }

pub table Direction | change: Int {
  up                | 1
  down              | -1
}

pub data Move { cell: Cell, direction: Direction }

// The moves are in order around the loop, starting with the cell that was asked about.
pub data Loop { moves: List<Move> }

// If there's no loop, `reached` has every row and column that the search could get to.
pub type Outcome = closed(Loop) | stuck(reached: List<Line>)

// A table seen as a graph, with a node for each row and then one for each column. A step from a row
// to a column raises the cell where they cross, and a step from a column to a row lowers it.
pub data Nodes { height: Size, width: Size }

pub fn Nodes.of(survey: Table) -> Nodes { Nodes { height: survey.height(), width: survey.width() } }
pub fn Nodes.count(self) -> Size { @height + @width }

fn Nodes.line(self, node: Size) -> Line {
  if node < @height { return Line { axis: :row, index: node } }
  Line { axis: :column, index: node - @height }
}

pub fn Nodes.step(self, from: Size, to: Size) -> Move {
  if from < @height {
    return Move { cell: Cell { row: from, column: to - @height }, direction: :up }
  }

  Move { cell: Cell { row: to, column: from - @height }, direction: :down }
}

// Where a path has to start and end, to close a loop that begins with this move.
pub fn Nodes.ends(self, first: Move) -> (Size, Size) {
  (row, column) = (first.cell.row, @height + first.cell.column)
  if first.direction is :up { (column, row) } else { (row, column) }
}

// Follows a search's trail back from the end of the path.
pub fn Nodes.trace_loop(self, first: Move, came_from: [Size?]) -> Loop {
  (start, goal) = @ends(first)
  var moves: List<Move> = [first], node = goal
  while node != start {
    previous = came_from[node] else panic("a search records how it reached each node")
    moves.push(@step(previous, node))
    node = previous
  }

  Loop { moves }
}

// The hidden cells of a draft. `counts` is none where a cell is visible, and `links` lists, for
// each node, the nodes that it shares a hidden cell with.
pub type Web { nodes: Nodes, counts: List<List<Count?>>, links: List<List<Size>> }

pub fn Web.of(draft: Draft) -> Web {
  nodes = Nodes.of(draft.survey)
  var counts = List.filled(nodes.height, List<Count?>.filled(nodes.width, none))
  var links = List.filled(nodes.count(), List<Size>())
  for cell in draft.survey.cells() {
    if not draft.is_hidden(cell) { continue }
    counts[cell.row][cell.column] = draft.survey.count(cell)
    links[cell.row].push(nodes.height + cell.column)
    links[nodes.height + cell.column].push(cell.row)
  }

  Web { nodes, counts, links }
}

fn Web.allows(self, move: Move) -> Bool {
  @counts[move.cell.row][move.cell.column] is some(count) and (move.direction is :up or count > 0)
}

// Searches, breadth first, for a loop that begins with this move, which has to be allowed.
pub fn Web.search(self, first: Move) -> Outcome {
  require @allows(first)

  (start, goal) = @nodes.ends(first)
  var came_from = List<Size?>.filled(@nodes.count(), none), reached: List<Size> = [start], next = 0
  came_from[start] = start
  while reached.get(next) is some(from) {
    next += 1
    for to in @links[from] {
      if to == goal or came_from[to] is not none or not @allows(@nodes.step(from, to)) { continue }
      came_from[to] = from
      reached.push(to)

      // Looking one step ahead saves visiting most of a table that has many hidden cells.
      if @nodes.line(to).axis != @nodes.line(goal).axis and @allows(@nodes.step(to, goal)) {
        came_from[goal] = to
        return :closed(@nodes.trace_loop(first, came_from))
      }
    }
  }

  :stuck(reached.map(node => @nodes.line(node)))
}

// Returns a loop through this hidden cell, or none if its count can be worked out.
pub fn Web.loop_through(self, cell: Cell) -> Loop? {
  for direction in Direction.all {
    first = Move { cell, direction }
    if @allows(first) and @search(first) is :closed(found) { return found }
  }

  none
}

// The small counts that can be worked out exactly, in reading order.
pub fn exposed_cells(draft: Draft) -> List<Cell> {
  web = Web.of(draft)
  draft.sensitive_cells().filter(cell => web.loop_through(cell) is none)
}

// The least and the most that a reader can believe a hidden count to be.
pub data Range { low: Int, high: Int }

pub fn Web.range(self, cell: Cell) -> Range { @ranges([cell], Int.max_value())[0] }

// Stops looking for a higher count at `ceiling`, which saves nearly all of the work on a large
// table.
pub fn Web.ranges(self, cells: [Cell], ceiling: Count) -> List<Range> {
  // A shifted table has the same totals, and so the same ranges. So it's never shifted back.
  var shifted = copy self
  cells.map(cell => Range {
    low: shifted.shift_toward(Move { cell, direction: :down }, 0),
    high: shifted.shift_toward(Move { cell, direction: :up }, ceiling),
  })
}

// Shifts counts around one loop after another, as in a maximum flow, and returns what the first
// move's cell holds when it has reached `goal` or can go no further.
fn Web.shift_toward(edit self, first: Move, goal: Count) -> Count {
  loop {
    to_go = (goal - @count(first.cell)) * first.direction.change
    if to_go <= 0 { break }
    :closed(found) = @search(first) else break
    lowered = found.moves.filter(move => move.direction is :down)
    room = lowered.map(move => @count(move.cell)).min() else panic("half of a loop goes down")
    amount = min(room, to_go)
    for move in found.moves {
      @counts[move.cell.row][move.cell.column] = @count(move.cell) + amount * move.direction.change
    }
  }

  @count(first.cell)
}

fn Web.count(self, cell: Cell) -> Count {
  @counts[cell.row][cell.column] else panic("only hidden cells are shifted")
}
