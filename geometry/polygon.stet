// Polygons as the user gives them, and what it means for a point to be in one. The spec functions
// here are the definitions that the claims rest on. The quick code is in the files beside it.

import ./index { Bounded }
import ./plane { Bounds, Point }

// The corners of a closed line, in either direction. The first may be repeated at the end.
pub type Outline = List<Point> where it.size >= 3, "needs at least three corners"

// A hole is land that isn't part of the polygon, such as an island in a lake.
pub data Polygon { outline: Outline, holes: List<Outline> = [] }

pub data Edge { from: Point, to: Point }

pub Edge is Bounded {
  fn bounds(self) -> Bounds { Bounds.at(@from).union(Bounds.at(@to)) }
}

pub spec fn edges_of(corners: [Point]) -> [Edge] {
  range_list(0, corners.size).map(at => edge_at(corners, at))
}

pub spec fn edge_at(corners: [Point], at: Int) -> Edge {
  require 0 <= at < corners.size

  Edge { from: corners[at], to: corners[if at + 1 < corners.size { at + 1 } else { 0 }] }
}

// This is positive if the point is to the left of the edge's line, and 0 if it's on that line.
pub spec fn leftness(edge: Edge, point: Point) -> Int {
  (edge.to.x - edge.from.x) * (point.y - edge.from.y)
    - (edge.to.y - edge.from.y) * (point.x - edge.from.x)
}

pub spec fn is_on_edge(edge: Edge, point: Point) -> Bool {
  leftness(edge, point) == 0
    and min(edge.from.x, edge.to.x) <= point.x <= max(edge.from.x, edge.to.x)
    and min(edge.from.y, edge.to.y) <= point.y <= max(edge.from.y, edge.to.y)
}

// This is 1 if the edge passes due east of the point going north, and -1 if it does going south.
pub spec fn passes(edge: Edge, point: Point) -> Int {
  if edge.from.y <= point.y < edge.to.y and leftness(edge, point) > 0 {
    1
  } else if edge.to.y <= point.y < edge.from.y and leftness(edge, point) < 0 {
    -1
  } else {
    0
  }
}

// Where a point is, for a closed line, a polygon or a group of polygons.
pub type Side = inside | border | outside

// A point is inside a line that winds around it. Unlike a count of crossings, that leaves no gap
// where a badly drawn outline laps over itself.
pub spec fn side_of_outline(corners: [Point], point: Point) -> Side {
  if any edge in edges_of(corners) { is_on_edge(edge, point) } {
    :border
  } else if edges_of(corners).sum(edge => passes(edge, point)) != 0 {
    :inside
  } else {
    :outside
  }
}

// The point is in the polygon, and on none of its lines.
pub spec fn is_inside(polygon: Polygon, point: Point) -> Bool {
  side_of_outline(polygon.outline, point) == :inside
    and every hole in polygon.holes { side_of_outline(hole, point) == :outside }
}

// The point is in the polygon, or on its border.
pub spec fn touches(polygon: Polygon, point: Point) -> Bool {
  side_of_outline(polygon.outline, point) != :outside
    and every hole in polygon.holes { side_of_outline(hole, point) != :inside }
}

pub spec fn side_of(polygons: [Polygon], point: Point) -> Side {
  if any polygon in polygons { is_inside(polygon, point) } {
    :inside
  } else if any polygon in polygons { touches(polygon, point) } {
    :border
  } else {
    :outside
  }
}
