// A polygon with its outline and holes indexed, for quick tests of a point.

import ./cuts { Cuts, is_uncut }
import ./dividing { are_alike, are_together, polygon_is_alike, traces_outline, traces_polygon }
import ./fan { Wedge }
import ./loop { Loop }
import ./plane { Bounds, Point, max_coordinate }
import ./polygon { Edge, Polygon, Side }
import ./region { Piece, Region }
import ./seam { excludes, holes_of }

// This only affects speed.
const first_reach = 32

pub type Shape { pub readonly polygon: ProofOnly<Polygon>, outline: Loop, holes: Region<Loop> }
  claim @outline.corners == @polygon.outline
  claim @holes.pieces.size == @polygon.holes.size
    and every at, hole in @holes.pieces { hole.corners == @polygon.holes[at] }

fn Shape.new(polygon: Polygon) -> Shape {
  claim result.polygon == polygon

  holes = Region(polygon.holes.map(hole => Loop(hole)))
  Shape { polygon: proof_only(polygon), outline: Loop(polygon.outline), holes }
}

pub fn shapes_of(polygons: [Polygon]) -> List<Shape> {
  claim result.size == polygons.size and every at, shape in result { shape.polygon == polygons[at] }

  var shapes = List<Shape>()
  for polygon in polygons { shapes.push(Shape(polygon)) }
  shapes
}

pub Shape is Piece {
  spec fn land(self) -> Polygon { @polygon }

  fn extent(self) -> Bounds { @outline.extent() }

  fn side(self, point: Point) -> Side {
    side = @outline.side(point)
    if side == :outside { return :outside }
    sides = @holes.near(Bounds.at(point)).map(at => @holes.pieces[at].side(point))
    if sides.has(:inside) { :outside } else if sides.has(:border) { :border } else { side }
  }

  fn wedge(self, point: Point) -> Wedge {
    holes = @holes.near(Bounds.at(point)).map(at => @holes.pieces[at].fan(point))
    Wedge { outline: @outline.fan(point), holes }
  }
}

// How many corners the outline has, without the holes.
pub fn Shape.corner_count(self) -> Size { @outline.corner_count() }

// Whether the polygon, as an excluded area, rules the point out.
pub fn Shape.excludes(self, point: Point) -> Bool {
  claim result == excludes(@polygon, point)

  prove @holes.polygons() == holes_of(@polygon)
  @outline.side(point) != :outside and not @holes.surrounds(point)
}

pub fn Shape.edges_near(self, window: Bounds) -> List<Edge> {
  claim traces_polygon(result, window, @polygon)

  var edges = @outline.edges_near(window)
  near = @holes.near(window)
  for done, at in near {
    invariant every hole in near[..done] { traces_outline(edges, window, @polygon.holes[hole]) }

    edges.append(@holes.pieces[at].edges_near(window))
  }

  prove every at, hole in @polygon.holes { traces_outline(edges, window, hole) } by {
    cases near.has(at)
  }

  prove every a: Point {
    every b: Point {
      if are_together(edges, window, a, b) { are_alike(@polygon, a, b) }
    }
  } by {
    polygon_is_alike(@polygon, a, b)
  }

  edges
}

// The x of the next place, due east of the point, where one of the polygon's lines may change
// anything. This looks farther only as it needs to, since a row may have very many holes.
pub fn Shape.next_cut(self, point: Point) -> Int {
  claim point.x < result <= max_coordinate + 1
  claim every other: Point {
    if other.y == point.y and point.x <= other.x < result { are_alike(@polygon, point, other) }
  }

  var reach = first_reach
  loop {
    decreases 16 * max_coordinate - reach

    ahead = Bounds { ..Bounds.at(point), east: min(point.x + reach, max_coordinate) }
    edges = @edges_near(ahead)
    cuts = Cuts.at_edges(edges, point.y)
    cut = cuts.after(point.x, ahead.east + 1)
    prove every other: Point {
      if other.y == point.y and point.x <= other.x < cut {
        is_uncut(cuts.xs, point, other) and are_together(edges, ahead, point, other)
      }
    }

    if cut <= ahead.east or ahead.east == max_coordinate { return cut }
    reach *= 8
  }
}
