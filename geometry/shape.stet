// Polygons with their outlines and holes indexed, for quick tests of a point.

import ./cuts { Cuts, is_uncut }
import ./dividing {
  is_same_for_polygon, are_together, outlines_decide_polygon, traces_outline, traces_polygon,
}
import ./fan { Wedge }
import ./index { Finder }
import ./loop { Loop }
import ./plane { Bounds, Point, max_coordinate }
import ./polygon { Edge, Polygon, Side, is_inside, side_of, touches }
import ./seam { Heading, lies_beside }

// This only affects speed.
const first_reach = 32

pub type Shape {
  pub readonly polygon: ProofOnly<Polygon>,
  internal readonly outline: Loop,
  internal readonly holes: List<Loop>,
  internal readonly hole_finder: Finder,
}
  claim @outline.corners == @polygon.outline
  claim @holes.size == @polygon.holes.size
    and @hole_finder.boxes.size == @holes.size
    and every at, hole in @holes {
      hole.corners == @polygon.holes[at] and @hole_finder.boxes[at] == hole.extent()
    }

fn Shape.new(polygon: Polygon) -> Shape {
  claim result.polygon == polygon

  holes = polygon.holes.map(hole => Loop(hole))
  hole_finder = Finder(holes.map(hole => hole.extent()))
  Shape { polygon: proof_only(polygon), outline: Loop(polygon.outline), holes, hole_finder }
}

// A rectangle around the polygon.
pub fn Shape.extent(self) -> Bounds {
  claim every point: Point { result.has(point) or not touches(@polygon, point) }

  @outline.extent()
}

pub fn Shape.side(self, point: Point) -> Side {
  claim (result == :inside) == is_inside(@polygon, point)
  claim (result != :outside) == touches(@polygon, point)

  side = @outline.side(point)
  if side == :outside { return :outside }
  sides = @hole_finder.near(Bounds.at(point)).map(at => @holes[at].side(point))
  if sides.has(:inside) { :outside } else if sides.has(:border) { :border } else { side }
}

// The land that the polygon has right around the point.
pub fn Shape.wedge(self, point: Point) -> Wedge {
  claim every heading: Heading { result.has(heading) == lies_beside(@polygon, point, heading) }

  holes = @hole_finder.near(Bounds.at(point)).map(at => @holes[at].fan(point))
  Wedge { outline: @outline.fan(point), holes }
}

pub fn Shape.edges_near(self, window: Bounds) -> List<Edge> {
  claim traces_polygon(result, window, @polygon)

  var edges = @outline.edges_near(window)
  near = @hole_finder.near(window)
  for done, at in near {
    invariant every hole in near[..done] { traces_outline(edges, window, @polygon.holes[hole]) }

    edges.append(@holes[at].edges_near(window))
  }

  prove every at, hole in @polygon.holes { traces_outline(edges, window, hole) } by {
    cases near.has(at)
  }

  prove every a: Point {
    every b: Point {
      if are_together(edges, window, a, b) { is_same_for_polygon(@polygon, a, b) }
    }
  } by {
    outlines_decide_polygon(@polygon, a, b)
  }

  edges
}

// The x of the next place, due east of the point, where one of the polygon's lines may change
// anything. This looks farther only as it needs to, since a row may have very many holes.
pub fn Shape.next_cut(self, point: Point) -> Int {
  claim point.x < result <= max_coordinate + 1
  claim every other: Point {
    if other.y == point.y and point.x <= other.x < result {
      is_same_for_polygon(@polygon, point, other)
    }
  }

  var reach = first_reach
  loop {
    decreases 16 * max_coordinate - reach

    ahead = Bounds { ..Bounds.at(point), east: min(point.x + reach, max_coordinate) }
    edges = @edges_near(ahead)
    cuts = Cuts.at_edges(edges, point.y)
    cut = cuts.after(point.x, ahead.east + 1)
    prove every other: Point {
      if other.y == point.y and point.x <= other.x < cut {
        is_uncut(cuts.xs, point, other) and are_together(edges, ahead, point, other)
      }
    }

    if cut <= ahead.east or ahead.east == max_coordinate { return cut }
    reach *= 8
  }
}

// A list of shapes, and a quick way to find those that are near a place.
pub type Shapes {
  pub readonly polygons: ProofOnly<List<Polygon>>,
  pub readonly items: List<Shape>,
  finder: Finder,
}
  claim @items.size == @polygons.size
    and @finder.boxes.size == @items.size
    and every at, shape in @items {
      shape.polygon == @polygons[at] and @finder.boxes[at] == shape.extent()
    }

pub fn Shapes.new(polygons: [Polygon]) -> Shapes {
  claim result.polygons == polygons

  var items = List<Shape>()
  for polygon in polygons { items.push(Shape(polygon)) }
  finder = Finder(items.map(shape => shape.extent()))
  Shapes { polygons: proof_only(polygons), items, finder }
}

// A rectangle around all of the polygons.
pub fn Shapes.extent(self) -> Bounds {
  claim every point: Point { result.has(point) or side_of(@polygons, point) == :outside }

  @finder.extent()
}

// The positions of the shapes that may have a point of `window`.
pub fn Shapes.near(self, window: Bounds) -> List<Size> {
  claim every at in result { at < @items.size }
  claim every at, shape in @items { result.has(at) == shape.extent().overlaps(window) }

  @finder.near(window)
}
