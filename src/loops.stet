// Finds closed loops of hidden cells.
//
// A loop turns a corner at each of its cells, and they take turns to go up and down by one, so that
// no total changes. A reader can't tell the true table from the shifted one. Any two tables with
// the same totals differ by such loops, so a hidden count can be worked out exactly when no loop
// passes through it. A zero can't go down, which is why the search has a direction. A loop that
// leaves a district does so by a hidden subtotal, which moves along with its neighborhood's cell.
import graph { Graph }
import ./bridges
import ./draft { Draft }
import ./survey { Cell, Count, Line, Table }

pub table Direction | change: Int {
  up                | 1
  down              | -1
}

pub data Move { cell: Cell, direction: Direction }

// The moves are in order around the loop, starting with the cell that was asked about.
pub data Loop { moves: List<Move> }

// If there's no loop, `reached` has every node that the search could get to.
pub type Outcome = closed(Loop) | stuck(reached: List<Size>)

// One of the sums in the published file: a row's or a column's total, or a subtotal of the cells
// above it.
pub type Sum = total(Line) | subtotal(Cell)

// A table seen as a graph, with a node for each sum: the rows, then the columns, then the
// subtotals. Each cell joins the two sums that it's in, and a step raises it if it leads away from
// the rows and toward the columns. With districts, a neighborhood's cell joins its row to its
// subtotal, and the subtotal's own cell joins that to the column. A subtotal row's node is joined
// to nothing, since its sum follows from the others.
//
// `subtotals` has the cell of each subtotal's node, and `first_sums` has, for each row, the node
// that its first cell is added into, or that it stands for if it's a subtotal.
pub type Nodes { height: Size, width: Size, subtotals: List<Cell>, first_sums: List<Size> }

pub fn Nodes.of(survey: Table) -> Nodes {
  (height, width) = (survey.height(), survey.width())
  var subtotals = List<Cell>(), first_sums = List<Size>()
  for row in 0..height {
    first_sums.push(if survey.has_districts() { height + width + subtotals.size } else { height })
    if survey.is_subtotal(row) {
      subtotals.append(survey.cells_in(Line { axis: :row, index: row }))
    }
  }

  Nodes { height, width, subtotals, first_sums }
}

pub fn Nodes.count(self) -> Size { @height + @width + @subtotals.size }

pub fn Nodes.sum(self, node: Size) -> Sum {
  if node < @height { return :total(Line { axis: :row, index: node }) }
  if node < @height + @width { return :total(Line { axis: :column, index: node - @height }) }
  :subtotal(@subtotals[node - @height - @width])
}

// The nodes that a cell joins. A step from the first to the second raises it.
pub fn Nodes.joined_by(self, cell: Cell) -> (Size, Size) {
  node = @first_sums[cell.row] + cell.column
  if @subtotals.get(node - @height - @width) == cell {
    (node, @height + cell.column)
  } else {
    (cell.row, node)
  }
}

// Returns none unless a cell joins these nodes.
pub fn Nodes.step(self, from: Size, to: Size) -> Move? {
  (low, high) = (min(from, to), max(from, to))
  if low < @height {
    column = high - @first_sums[low]
    if not (0 <= column < @width) { return none }
    return Move {
      cell: Cell { row: low, column },
      direction: if from == low { :up } else { :down },
    }
  }

  cell = try @subtotals.get(high - @height - @width)
  if low != @height + cell.column { return none }
  Move { cell, direction: if from == high { :up } else { :down } }
}

// For each node, the nodes that one of these cells joins it to.
pub fn Nodes.links(self, cells: [Cell]) -> List<List<Size>> {
  var links = List.filled(@count(), List<Size>())
  for cell in cells {
    (one, other) = @joined_by(cell)
    links[one].push(other)
    links[other].push(one)
  }

  links
}

// Where a path has to start and end, to close a loop that begins with this move.
pub fn Nodes.ends(self, first: Move) -> (Size, Size) {
  (from, to) = @joined_by(first.cell)
  if first.direction is :up { (to, from) } else { (from, to) }
}

// Follows a search's trail back from the end of the path.
pub fn Nodes.trace_loop(self, first: Move, came_from: [Size?]) -> Loop {
  (start, goal) = @ends(first)
  var moves: List<Move> = [first], node = goal
  while node != start {
    previous = came_from[node] else panic("a search records how it reached each node")
    moves.push(@step(previous, node) else panic("a search only follows links"))
    node = previous
  }

  Loop { moves }
}

// The hidden cells of a draft. `counts` is none where a cell is visible, and `links` lists, for
// each node, the nodes that it shares a hidden cell with.
pub type Web { pub readonly nodes: Nodes, counts: List<List<Count?>>, links: List<List<Size>> }

pub fn Web.of(draft: Draft) -> Web { Web.over(draft.survey, draft.hidden_cells()) }

pub fn Web.over(survey: Table, hidden: [Cell]) -> Web {
  nodes = Nodes.of(survey)
  var counts = List.filled(nodes.height, List<Count?>.filled(nodes.width, none))
  for cell in hidden { counts[cell.row][cell.column] = survey.count(cell) }
  Web { links: nodes.links(hidden), nodes, counts }
}

fn Web.allows(self, move: Move) -> Bool {
  @counts[move.cell.row][move.cell.column] is some(count) and (move.direction is :up or count > 0)
}

fn Web.can_step(self, from: Size, to: Size) -> Bool {
  @nodes.step(from, to) is some(move) and @allows(move)
}

// Searches, breadth first, for a loop that begins with this move, which has to be allowed.
pub fn Web.search(self, first: Move) -> Outcome {
  require @allows(first)

  (start, goal) = @nodes.ends(first)
  var came_from = List<Size?>.filled(@nodes.count(), none), reached: List<Size> = [start], next = 0
  came_from[start] = start
  while reached.get(next) is some(from) {
    next += 1
    for to in @links[from] {
      if to == goal or came_from[to] is not none or not @can_step(from, to) { continue }
      came_from[to] = from
      reached.push(to)

      // Looking one step ahead saves visiting most of a table that has many hidden cells.
      if @can_step(to, goal) {
        came_from[goal] = to
        return :closed(@nodes.trace_loop(first, came_from))
      }
    }
  }

  :stuck(reached)
}

// The loop that `search` would find. Two common cases need no search: where no step leads to the
// path's end, and where its first step leads to a rectangle.
fn Web.loop_from(self, first: Move) -> Loop? {
  (start, goal) = @nodes.ends(first)
  if not @links[goal].any(from => from != start and @can_step(from, goal)) { return none }
  near = try @links[start].first_where(to => to != goal and @can_step(start, to))
  if @links[near].first_where(to => to != start and @can_step(near, to) and @can_step(to, goal))
      is some(far) {
    steps = [(far, goal), (near, far), (start, near)]
    return Loop { moves: [first] + steps.filter_map(((from, to)) => @nodes.step(from, to)) }
  }

  :closed(found) = @search(first) else return none
  found
}

// Returns a loop through this hidden cell, or none if its count can be worked out.
pub fn Web.loop_through(self, cell: Cell) -> Loop? {
  for direction in Direction.all {
    first = Move { cell, direction }
    if @allows(first) and @loop_from(first) is some(found) { return found }
  }

  none
}

// The hidden cells, apart from zeros, that no loop passes through. They're found all at once, since
// a search that finds no loop may visit the whole table before it gives up.
//
// A loop keeps to a part of the web in which steps lead from every node to every other. In such a
// part, a cell that can go both up and down is on a loop unless taking it out would cut the part in
// two (Boesch and Tindell, 1980).
pub fn Web.loopless_cells(self) -> Set<Cell> {
  steps = Graph.filled_by(@links.size, (edit edges, from) => {
    for to in @links[from] {
      if @can_step(from, to) { edges.add(to) }
    }
  })

  parts = steps.strongly_connected_components().labels
  within = List.filled_by(@links.size, from => @links[from].filter(to => parts[to] == parts[from]))
  Set.of(bridges.find(within).map(((from, to)) => {
    (@nodes.step(from, to) else panic("a cell joins two nodes that are linked")).cell
  }))
}

// The small counts that can be worked out exactly, in reading order.
pub fn exposed_cells(draft: Draft) -> List<Cell> {
  loopless = Web.of(draft).loopless_cells()
  draft.sensitive_cells().filter(cell => loopless.has(cell))
}

// The least and the most that a reader can believe a hidden count to be.
pub data Range { low: Int, high: Int }

pub fn Web.range(self, cell: Cell) -> Range { @ranges([cell], Int.max_value())[0] }

// Stops looking for a higher count at `ceiling`, which saves nearly all of the work on a large
// table.
pub fn Web.ranges(self, cells: [Cell], ceiling: Count) -> List<Range> {
  // A shifted table has the same totals, and so the same ranges. So it's never shifted back.
  var shifted = copy self
  cells.map(cell => Range {
    low: shifted.shift_toward(Move { cell, direction: :down }, 0),
    high: shifted.shift_toward(Move { cell, direction: :up }, ceiling),
  })
}

// Shifts counts around one loop after another, as in a maximum flow, and returns what the first
// move's cell holds when it has reached `goal` or can go no further.
fn Web.shift_toward(edit self, first: Move, goal: Count) -> Count {
  loop {
    to_go = (goal - @count(first.cell)) * first.direction.change
    if to_go <= 0 { break }
    found = @loop_from(first) else break
    lowered = found.moves.filter(move => move.direction is :down)
    room = lowered.map(move => @count(move.cell)).min() else panic("a loop lowers some cell")
    amount = min(room, to_go)
    for move in found.moves {
      @counts[move.cell.row][move.cell.column] = @count(move.cell) + amount * move.direction.change
    }
  }

  @count(first.cell)
}

fn Web.count(self, cell: Cell) -> Count {
  @counts[cell.row][cell.column] else panic("only hidden cells are shifted")
}
