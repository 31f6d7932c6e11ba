// Why two points with no edge between them are on the same side of an outline. A sweep relies on
// that when it lets one point speak for many. This file is only for proofs.

import ./plane { Bounds, Point }
import ./polygon {
  Edge, Polygon, edges_of, is_inside, is_on_edge, passes, side_of, side_of_outline, touches,
}
import ./seam {
  Heading, excludes, holes_of, is_excluded, is_seam, is_within, lies_beside, turn, winds_beside,
}

// For points in one row, this is exact. Any edge may divide points in different rows. An edge's end
// is divided from the rest of it, since a seam can stop there.
pub spec fn may_divide(edge: Edge, a: Point, b: Point) -> Bool {
  a.y != b.y
    or is_on_edge(edge, a) != is_on_edge(edge, b)
    or passes(edge, a) != passes(edge, b)
    or (a == edge.from) != (b == edge.from)
    or (a == edge.to) != (b == edge.to)
}

// Both points are in the window, and none of the edges divides them.
pub spec fn are_together(edges: [Edge], window: Bounds, a: Point, b: Point) -> Bool {
  window.has(a) and window.has(b) and every edge in edges { not may_divide(edge, a, b) }
}

// One closed line can't tell the points apart. They're on the same side of it, and so is the land
// beside them.
pub spec fn is_same_for_outline(corners: [Point], a: Point, b: Point) -> Bool {
  side_of_outline(corners, a) == side_of_outline(corners, b) and every heading: Heading {
    winds_beside(corners, a, heading) == winds_beside(corners, b, heading)
  }
}

// A whole polygon, with its holes, can't tell the points apart, whether it's a district's part or
// an excluded area.
pub spec fn is_same_for_polygon(polygon: Polygon, a: Point, b: Point) -> Bool {
  is_inside(polygon, a) == is_inside(polygon, b)
    and touches(polygon, a) == touches(polygon, b)
    and excludes(polygon, a) == excludes(polygon, b)
    and every heading: Heading {
      lies_beside(polygon, a, heading) == lies_beside(polygon, b, heading)
    }
}

// Inside the window, the outline only looks different across one of these edges.
pub spec fn traces_outline(edges: [Edge], window: Bounds, corners: [Point]) -> Bool {
  every a: Point {
    every b: Point {
      if are_together(edges, window, a, b) { is_same_for_outline(corners, a, b) }
    }
  }
}

// The same, for a polygon with its holes.
pub spec fn traces_polygon(edges: [Edge], window: Bounds, polygon: Polygon) -> Bool {
  every a: Point {
    every b: Point {
      if are_together(edges, window, a, b) { is_same_for_polygon(polygon, a, b) }
    }
  }
}

// The same, for a group of polygons.
pub spec fn traces_polygons(edges: [Edge], window: Bounds, polygons: [Polygon]) -> Bool {
  every polygon in polygons { traces_polygon(edges, window, polygon) }
}

pub proof fn outlines_decide_polygon(polygon: Polygon, a: Point, b: Point) {
  require is_same_for_outline(polygon.outline, a, b),
    every hole in polygon.holes { is_same_for_outline(hole, a, b) }
  claim is_same_for_polygon(polygon, a, b)

  seam_has_both(holes_of(polygon), a, b)
}

pub proof fn far_polygon_is_traced(edges: [Edge], window: Bounds, polygon: Polygon) {
  require every point: Point { not (window.has(point) and touches(polygon, point)) }
  claim traces_polygon(edges, window, polygon)
}

pub proof fn polygons_decide_group(polygons: [Polygon], a: Point, b: Point) {
  require every polygon in polygons { is_same_for_polygon(polygon, a, b) }
  claim side_of(polygons, a) == side_of(polygons, b)
  claim is_within(polygons, a) == is_within(polygons, b)
  claim is_excluded(polygons, a) == is_excluded(polygons, b)

  seam_has_both(polygons, a, b)
}

proof fn seam_has_both(polygons: [Polygon], a: Point, b: Point) {
  require every polygon in polygons { touches(polygon, a) == touches(polygon, b) }
  require every polygon in polygons {
    every heading: Heading {
      lies_beside(polygon, a, heading) == lies_beside(polygon, b, heading)
    }
  }

  claim is_seam(polygons, a) == is_seam(polygons, b)
}

pub spec fn is_north(corner: Point, point: Point) -> Int { Int(corner.y > point.y) }

// For a point that's east or west of a whole edge, the slope of the edge doesn't matter.
pub proof fn passes_from_afar(edge: Edge, point: Point) {
  claim if point.x > max(edge.from.x, edge.to.x) { passes(edge, point) == 0 }
  claim if point.x < min(edge.from.x, edge.to.x) {
    passes(edge, point) == is_north(edge.to, point) - is_north(edge.from, point)
  }
}

pub proof fn far_edge_divides_no_row(edge: Edge, window: Bounds, a: Point, b: Point) {
  require window.has(a), window.has(b), a.y == b.y, not edge.bounds().overlaps(window)
  claim not may_divide(edge, a, b)

  passes_from_afar(edge, a)
  passes_from_afar(edge, b)
}

pub proof fn only_near_edges_divide(corners: [Point], window: Bounds, a: Point, b: Point) {
  require window.has(a), window.has(b)
  require every edge in edges_of(corners) {
    not (edge.bounds().overlaps(window) and may_divide(edge, a, b))
  }

  claim is_same_for_outline(corners, a, b)

  edges = edges_of(corners)
  if a.y == b.y {
    prove every edge in edges { not may_divide(edge, a, b) } by {
      if not edge.bounds().overlaps(window) { far_edge_divides_no_row(edge, window, a, b) }
    }

    prove every heading: Heading {
      edges.sum(edge => turn(edge, a, heading)) == edges.sum(edge => turn(edge, b, heading))
    } by {
      prove every edge in edges { turn(edge, a, heading) == turn(edge, b, heading) }
    }
  } else if corners.size > 0 {
    far_passes_cancel(edges, window, a, b)
  }
}

// This isn't 0 if the corner is east of the window, and between the two points' rows.
spec fn is_between_rows(corner: Point, window: Bounds, a: Point, b: Point) -> Int {
  if corner.x > window.east { is_north(corner, a) - is_north(corner, b) } else { 0 }
}

// A chain that stays out of the window passes both points equally often, but for its ends.
proof fn far_passes_cancel(chain: [Edge], window: Bounds, a: Point, b: Point) {
  require chain.size > 0, every at in 1..chain.size { chain[at - 1].to == chain[at].from }
  require window.has(a), window.has(b), every edge in chain { not edge.bounds().overlaps(window) }
  claim chain.sum(edge => passes(edge, a)) - chain.sum(edge => passes(edge, b))
    == is_between_rows(chain[chain.size - 1].to, window, a, b)
      - is_between_rows(chain[0].from, window, a, b)

  last = chain[chain.size - 1]
  passes_from_afar(last, a)
  passes_from_afar(last, b)
  if chain.size > 1 { far_passes_cancel(chain[..chain.size - 1], window, a, b) }
}
