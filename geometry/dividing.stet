// Why two points with no edge between them are on the same side of an outline. A sweep relies on
// that when it lets one point speak for many. This file is only for proofs.

import ./plane { Bounds, Point }
import ./polygon {
  Edge, Polygon, edges_of, is_inside, is_on_edge, passes, side_of, side_of_outline, touches,
}

// For points in one row, this is exact. Any edge may divide points in different rows. An edge's end
// is divided from the rest of it, since a seam can stop there.
pub spec fn may_divide(edge: Edge, a: Point, b: Point) -> Bool {
  a.y != b.y
    or is_on_edge(edge, a) != is_on_edge(edge, b)
    or passes(edge, a) != passes(edge, b)
    or (a == edge.from) != (b == edge.from)
    or (a == edge.to) != (b == edge.to)
}

// Both points are in the window, and none of the edges divides them.
pub spec fn are_together(edges: [Edge], window: Bounds, a: Point, b: Point) -> Bool {
  window.has(a) and window.has(b) and every edge in edges { not may_divide(edge, a, b) }
}

// Inside the window, a point only changes sides of the outline at one of these edges.
pub spec fn traces_outline(edges: [Edge], window: Bounds, corners: [Point]) -> Bool {
  every a: Point {
    every b: Point {
      if are_together(edges, window, a, b) {
        side_of_outline(corners, a) == side_of_outline(corners, b)
      }
    }
  }
}

// The same, for a polygon with its holes.
pub spec fn traces_polygon(edges: [Edge], window: Bounds, polygon: Polygon) -> Bool {
  every a: Point {
    every b: Point {
      if are_together(edges, window, a, b) {
        is_inside(polygon, a) == is_inside(polygon, b)
          and touches(polygon, a) == touches(polygon, b)
      }
    }
  }
}

// The same, for a group of polygons.
pub spec fn traces_polygons(edges: [Edge], window: Bounds, polygons: [Polygon]) -> Bool {
  every a: Point {
    every b: Point {
      if are_together(edges, window, a, b) { side_of(polygons, a) == side_of(polygons, b) }
    }
  }
}

pub spec fn is_north(corner: Point, point: Point) -> Int { Int(corner.y > point.y) }

// For a point that's east or west of a whole edge, the slope of the edge doesn't matter.
pub proof fn passes_from_afar(edge: Edge, point: Point) {
  claim if point.x > max(edge.from.x, edge.to.x) { passes(edge, point) == 0 }
  claim if point.x < min(edge.from.x, edge.to.x) {
    passes(edge, point) == is_north(edge.to, point) - is_north(edge.from, point)
  }
}

pub proof fn far_edge_divides_no_row(edge: Edge, window: Bounds, a: Point, b: Point) {
  require window.has(a), window.has(b), a.y == b.y, not edge.bounds().overlaps(window)
  claim not may_divide(edge, a, b)

  passes_from_afar(edge, a)
  passes_from_afar(edge, b)
}

pub proof fn only_near_edges_divide(corners: [Point], window: Bounds, a: Point, b: Point) {
  require window.has(a), window.has(b)
  require every edge in edges_of(corners) {
    not (edge.bounds().overlaps(window) and may_divide(edge, a, b))
  }

  claim side_of_outline(corners, a) == side_of_outline(corners, b)

  edges = edges_of(corners)
  if a.y == b.y {
    prove every edge in edges { not may_divide(edge, a, b) } by {
      if not edge.bounds().overlaps(window) { far_edge_divides_no_row(edge, window, a, b) }
    }
  } else if corners.size > 0 {
    far_passes_cancel(edges, window, a, b)
    prove every edge in edges { not is_on_edge(edge, a) and not is_on_edge(edge, b) }
  }
}

// This isn't 0 if the corner is east of the window, and between the two points' rows.
spec fn is_between_rows(corner: Point, window: Bounds, a: Point, b: Point) -> Int {
  if corner.x > window.east { is_north(corner, a) - is_north(corner, b) } else { 0 }
}

// A chain that stays out of the window passes both points equally often, but for its ends.
proof fn far_passes_cancel(chain: [Edge], window: Bounds, a: Point, b: Point) {
  require chain.size > 0, every at in 1..chain.size { chain[at - 1].to == chain[at].from }
  require window.has(a), window.has(b), every edge in chain { not edge.bounds().overlaps(window) }
  claim chain.sum(edge => passes(edge, a)) - chain.sum(edge => passes(edge, b))
    == is_between_rows(chain[chain.size - 1].to, window, a, b)
      - is_between_rows(chain[0].from, window, a, b)

  last = chain[chain.size - 1]
  passes_from_afar(last, a)
  passes_from_afar(last, b)
  if chain.size > 1 { far_passes_cancel(chain[..chain.size - 1], window, a, b) }
}
