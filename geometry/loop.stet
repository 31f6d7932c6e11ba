// A closed line with its edges indexed, so that a test of a point looks at only a few of them.

import ./dividing {
  are_together, is_north, is_same_for_outline, only_near_edges_divide, passes_from_afar,
  traces_outline,
}
import ./fan { Fan }
import ./index { Index }
import ./plane { Bounds, Point, max_coordinate }
import ./polygon { Edge, Side, edge_at, edges_of, is_on_edge, leftness, passes, side_of_outline }
import ./seam { Heading, turn, winds_beside }

pub type Loop { pub readonly corners: ProofOnly<List<Point>>, edges: Index<Edge> }
  claim @edges.items == edges_of(@corners)

pub fn Loop.new(corners: [Point]) -> Loop {
  claim result.corners == corners

  edges = List.filled_by(corners.size, at => Edge {
    from: corners[at],
    to: corners[(at + 1) % corners.size],
  })

  Loop { corners: proof_only(corners), edges: Index(edges) }
}

pub fn Loop.corner_count(self) -> Size { @edges.items.size }

// A rectangle around the line, and so around all that's inside it.
pub fn Loop.extent(self) -> Bounds {
  claim every point: Point {
    result.has(point) or side_of_outline(@corners, point) == :outside
  }

  extent = @edges.extent()
  prove every point: Point {
    extent.has(point) or side_of_outline(@corners, point) == :outside
  } by {
    far_point_is_outside(@corners, extent, point)
  }

  extent
}

// The edges that may have the point, or pass due east of it. The others add nothing to the winding.
fn Loop.edges_east_of(self, point: Point) -> List<Edge> {
  claim result.sum(edge => winding(edge, point)) == @edges.items.sum(edge => passes(edge, point))
  claim result.any(edge => has_point(edge, point))
    == any edge in @edges.items { is_on_edge(edge, point) }
  claim every heading: Heading {
    result.sum(edge => turn(edge, point, heading))
      == @edges.items.sum(edge => turn(edge, point, heading))
  }

  ray = Bounds { ..Bounds.at(point), east: max_coordinate }
  edges = @edges.near(ray)
  prove every edge in @edges.items { edge.bounds().overlaps(ray) or passes(edge, point) == 0 }

  edges
}

pub fn Loop.side(self, point: Point) -> Side {
  claim result == side_of_outline(@corners, point)

  edges = @edges_east_of(point)
  if edges.any(edge => has_point(edge, point)) { return :border }
  if edges.sum(edge => winding(edge, point)) != 0 { :inside } else { :outside }
}

pub fn Loop.fan(self, point: Point) -> Fan {
  claim every heading: Heading {
    result.has(heading) == winds_beside(@corners, point, heading)
  }

  edges = @edges_east_of(point)
  var leaving = List<Heading>(), arriving = List<Heading>()
  for done, edge in edges {
    invariant every heading: Heading {
      leaving.count(spoke => spoke.is_crossed_by(heading))
          - arriving.count(spoke => spoke.is_crossed_by(heading))
        == edges[..done].sum(seen => turn(seen, point, heading))
    }

    if edge.from == edge.to or not has_point(edge, point) { continue }
    if point != edge.to { leaving.push(Heading.between(edge.from, edge.to)) }
    if point != edge.from { arriving.push(Heading.between(edge.to, edge.from)) }
  }

  prove every heading: Heading {
    side_of_outline(@corners, point) == :border
      or @edges.items.sum(edge => turn(edge, point, heading)) == 0
  }

  Fan { winding: edges.sum(edge => winding(edge, point)), leaving, arriving }
}

pub fn Loop.edges_near(self, window: Bounds) -> List<Edge> {
  claim traces_outline(result, window, @corners)

  edges = @edges.near(window)
  prove every a: Point {
    every b: Point {
      if are_together(edges, window, a, b) { is_same_for_outline(@corners, a, b) }
    }
  } by {
    only_near_edges_divide(@corners, window, a, b)
  }

  edges
}

fn cross(edge: Edge, point: Point) -> Int {
  claim result == leftness(edge, point)

  (edge.from.x - point.x) * (edge.to.y - point.y) - (edge.to.x - point.x) * (edge.from.y - point.y)
}

fn has_point(edge: Edge, point: Point) -> Bool {
  claim result == is_on_edge(edge, point)

  edge.bounds().has(point) and cross(edge, point) == 0
}

fn winding(edge: Edge, point: Point) -> Int {
  claim result == passes(edge, point)

  direction = Int(edge.to.y > point.y) - Int(edge.from.y > point.y)
  if direction == cross(edge, point).sign() { direction } else { 0 }
}

proof fn far_point_is_outside(corners: [Point], extent: Bounds, point: Point) {
  require every edge in edges_of(corners) { extent.encloses(edge.bounds()) }
  claim extent.has(point) or side_of_outline(corners, point) == :outside

  if extent.has(point) or corners.size == 0 { return }
  edges = edges_of(corners)
  if point.x < extent.west {
    crossings_cancel(edges, point)
  } else {
    prove every edge in edges { passes(edge, point) == 0 }
  }
}

// Seen from the west of a chain of edges, each pass to the north undoes one to the south, so only
// the chain's ends count.
proof fn crossings_cancel(chain: [Edge], point: Point) {
  require chain.size > 0, every at in 1..chain.size { chain[at - 1].to == chain[at].from }
  require every edge in chain { point.x < min(edge.from.x, edge.to.x) }
  claim chain.sum(edge => passes(edge, point))
    == is_north(chain[chain.size - 1].to, point) - is_north(chain[0].from, point)

  passes_from_afar(chain[chain.size - 1], point)
  if chain.size > 1 { crossings_cancel(chain[..chain.size - 1], point) }
}
