import ./loops { exposed_cells }
import ./model { districts_of, draft_of, random_districts, random_drafts, solved_cells }

const corner = Cell { row: 0, column: 0 }

fn summary(offers: [Offer]) -> List<(Int, List<(Size, Size)>)> {
  offers.map(offer => (offer.cost, offer.cells.map(cell => (cell.row, cell.column))))
}

test "offers are ranked by their counts, plus one for each cell" {
  draft = draft_of([[2, 50, 10], [20, 30, 40]])
  expect summary(find_offers(draft, corner, 5))
    == [(73, [(0, 2), (1, 0), (1, 2)]), (103, [(0, 1), (1, 0), (1, 1)])]
  expect find_offers(draft, corner, 1).size == 1
}

test "cells that are already hidden are free, so a long loop can be the cheapest" {
  draft = draft_of([[1, 2, 90], [90, 3, 4], [7, 90, 1]])
  expect summary(find_offers(draft, corner, 1)) == [(8, [(2, 0)])]
}

test "zeros are offered only where they can all go up" {
  expect summary(find_offers(draft_of([[2, 0, 9], [20, 0, 9]]), corner, 5))
    == [(41, [(0, 2), (1, 0), (1, 2)])]
  expect find_offers(draft_of([[2, 0], [0, 9]]), corner, 5)[0].cost == 12
}

test "nothing is offered if no loop can close" {
  expect find_offers(draft_of([[2, 10, 20]]), corner, 5).is_empty()
  expect find_offers(draft_of([[2, 0], [20, 0]]), corner, 5).is_empty()
}

test "a loop stays in its district, or leaves it by way of the subtotals" {
  draft = districts_of([[[10, 3], [20, 30]], [[8, 6], [9, 19]]])
  expect summary(find_offers(draft, Cell { row: 0, column: 1 }, 2)) == [
    (63, [(0, 0), (1, 0), (1, 1)]),
    (136, [(0, 0), (2, 0), (2, 1), (3, 0), (3, 1), (5, 0), (5, 1)]),
  ]
}

test "a small subtotal is protected across districts" {
  draft = districts_of([[[10, 2], [20, 0]], [[8, 6], [9, 19]]])
  expect summary(find_offers(draft, Cell { row: 2, column: 1 }, 1))
    == [(102, [(0, 0), (2, 0), (3, 0), (3, 1), (5, 0), (5, 1)])]
}

fn protects(draft: Draft, cells: [Cell], cell: Cell) -> Bool {
  not solved_cells(draft.with_hidden(cells)).has(cell)
}

test "each offer is new, defeats a reader, and has no cell to spare" (seed: u64) {
  for draft in random_drafts(seed, 4) + random_districts(seed, 4) {
    cell = solved_cells(draft).first() else continue
    offers = find_offers(draft, cell, 5)
    expect offers.map(offer => offer.cost).is_sorted()
    expect Set.of(offers.map(offer => offer.cells)).size == offers.size
    for offer in offers {
      expect protects(draft, offer.cells, cell)
      for spare in offer.cells {
        expect not protects(draft, offer.cells.filter(other => other != spare), cell)
      }
    }
  }
}

test "no set of cells protects a count for less than the first offer" (seed: u64) {
  for draft in random_drafts(seed, 4, side: 3) + random_districts(seed, 4, height: 3, width: 2) {
    cell = exposed_cells(draft).last() else continue
    visible = draft.survey.cells().filter(each => not draft.is_hidden(each))
    var subsets: List<List<Cell>> = [[]]
    for each in visible { subsets.append(subsets.map(subset => subset + [each])) }
    costs = subsets
      .filter(subset => not exposed_cells(draft.with_hidden(subset)).has(cell))
      .map(subset => subset.size + subset.sum(each => draft.survey.count(each)))
    expect find_offers(draft, cell, 5).first()?.cost == costs.min()
  }
}
