// Sets of cells that would close a loop through an exposed count, ranked by what they cost.
import ./draft { Draft }
import ./loops { Direction, Loop, Move, Nodes }
import ./survey { Cell }

// `cells` are those of the loop that aren't hidden yet, in reading order.
pub data Offer { closes: Loop, cells: List<Cell>, cost: Int }

// Hiding a cell costs its count, and one more because a zero is information too.
pub fn cost_of_hiding(draft: Draft, cell: Cell) -> Int {
  if draft.is_hidden(cell) { 0 } else { draft.survey.count(cell) + 1 }
}

// A loop that's the cheapest of those that keep away from the `avoided` cells.
type Candidate { offer: Offer, avoided: List<Cell> }

// The graph of all of a table's cells, whether or not they're hidden.
type Network { nodes: Nodes, links: List<List<Size>> }

// Returns up to `limit` offers, cheapest first. The first is the cheapest there is, and each of the
// others does without a cell of an earlier one.
pub fn find_offers(draft: Draft, cell: Cell, limit: Size) -> List<Offer> {
  require draft.is_sensitive(cell)

  nodes = Nodes.of(draft.survey)
  network = Network { links: nodes.links(draft.survey.cells()), nodes }
  var offers = List<Offer>(), candidates = List<Candidate>()
  if cheapest_offer(draft, network, cell, []) is some(offer) {
    candidates.push(Candidate { offer, avoided: [] })
  }

  while offers.size < limit and candidates.find_min_by(each => each.offer.cost) is some(best) {
    Candidate { offer, avoided } = candidates.remove(best)
    if offers.any(earlier => earlier.cells == offer.cells) { continue }
    for spared in offer.cells {
      further = avoided + [spared]
      if cheapest_offer(draft, network, cell, further) is some(next) {
        candidates.push(Candidate { offer: next, avoided: further })
      }
    }

    offers.push(offer)
  }

  offers
}

fn cheapest_offer(draft: Draft, network: Network, cell: Cell, avoided: [Cell]) -> Offer? {
  Direction.all
    .filter_map(direction => cheapest_loop(draft, network, Move { cell, direction }, avoided))
    .map(found => offer_of(draft, found))
    .min_by(offer => (offer.cost, offer.closes.moves.size))
}

fn offer_of(draft: Draft, take closes: Loop) -> Offer {
  visible = closes.moves.map(move => move.cell).filter(cell => not draft.is_hidden(cell))
  cells = visible.sorted_by(cell => (cell.row, cell.column))
  Offer { closes, cost: cells.sum(cell => cost_of_hiding(draft, cell)), cells }
}

// Dijkstra's algorithm. A distance is a cost and then a number of steps, so that of two loops that
// cost the same, the one that's easier to follow wins.
fn cheapest_loop(draft: Draft, network: Network, first: Move, avoided: [Cell]) -> Loop? {
  nodes = network.nodes
  (start, goal) = nodes.ends(first)
  var distances = List<(Int, Int)?>.filled(nodes.count(), none)
  var came_from = List<Size?>.filled(nodes.count(), none), waiting = Heap<((Int, Int), Size)>()
  distances[start] = (0, 0)
  waiting.push(((0, 0), start), (a, b) => a < b)

  while waiting.pop((a, b) => a < b) is some((distance, from)) {
    if from == goal { return nodes.trace_loop(first, came_from) }
    if distances[from] != distance { continue }
    for to in network.links[from] {
      move = nodes.step(from, to) else panic("a cell joins two nodes that are linked")
      if move.cell == first.cell or avoided.has(move.cell) { continue }
      if move.direction is :down and draft.survey.count(move.cell) == 0 { continue }
      further = (distance.0 + cost_of_hiding(draft, move.cell), distance.1 + 1)
      if distances[to] is some(known) and known <= further { continue }
      distances[to] = further
      came_from[to] = from
      waiting.push((further, to), (a, b) => a < b)
    }
  }

  none
}
