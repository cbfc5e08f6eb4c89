// Finds the bridges of a graph, which are its links that are on no cycle.

// A node on the search's path. `reach` is the least depth that it, or a node that was found from
// it, has a link to, leaving out the link that it was found by.
type Visit { node: Size, reach: Size, links_tried: Size = 0 }

// `links` has each node's neighbors, so each link is in it twice. No two join the same nodes.
//
// The search is depth first, so each link that it doesn't follow joins a node to one above it. A
// link that it does follow is a bridge unless one of those passes over it.
pub fn find(links: [List<Size>]) -> List<(Size, Size)> {
  var found = List<(Size, Size)>(), depths = List<Size?>.filled(links.size, none)
  for root in 0..links.size {
    if depths[root] is not none { continue }
    depths[root] = 0
    var path: List<Visit> = [Visit { node: root, reach: 0 }]
    loop {
      depth = path.size - 1
      visit = copy path[depth]
      if links[visit.node].get(visit.links_tried) is some(to) {
        path[depth].links_tried += 1
        if depths[to] is some(known) {
          if known != depth - 1 { path[depth].reach = min(visit.reach, known) }
        } else {
          depths[to] = depth + 1
          path.push(Visit { node: to, reach: depth + 1 })
        }
      } else {
        if depth == 0 { break }
        _ = path.pop()
        edit parent = path[depth - 1]
        parent.reach = min(parent.reach, visit.reach)
        if visit.reach == depth { found.push((parent.node, visit.node)) }
      }
    }
  }

  found
}
