// A group of polygons, such as a district's parts or all of the excluded areas, indexed for quick
// tests of a point.

import ./dividing { traces_outline, traces_polygon, traces_polygons }
import ./fan { Wedge, go_all_round }
import ./index { Finder }
import ./loop { Loop }
import ./plane { Bounds, Point }
import ./polygon { Edge, Polygon, Side, is_inside, side_of, side_of_outline, touches }
import ./seam { Heading, excludes, holes_of, is_excluded, is_seam, is_within, lies_beside }

pub type Shape {
  pub readonly polygon: ProofOnly<Polygon>,
  outline: Loop,
  holes: List<Loop>,
  hole_finder: Finder,
}
  claim @outline.corners == @polygon.outline
  claim @holes.size == @polygon.holes.size
    and @hole_finder.boxes.size == @holes.size
    and every at, hole in @holes {
      hole.corners == @polygon.holes[at] and @hole_finder.boxes[at] == hole.extent()
    }

fn Shape.new(polygon: Polygon) -> Shape {
  claim result.polygon == polygon

  holes = polygon.holes.map(hole => Loop(hole))
  hole_finder = Finder(holes.map(hole => hole.extent()))
  Shape { polygon: proof_only(polygon), outline: Loop(polygon.outline), holes, hole_finder }
}

// A rectangle around the polygon.
pub fn Shape.extent(self) -> Bounds {
  claim every point: Point { result.has(point) or not touches(@polygon, point) }

  @outline.extent()
}

pub fn Shape.side(self, point: Point) -> Side {
  claim (result == :inside) == is_inside(@polygon, point)
  claim (result != :outside) == touches(@polygon, point)

  side = @outline.side(point)
  if side == :outside { return :outside }
  sides = @hole_finder.near(Bounds.at(point)).map(at => @holes[at].side(point))
  if sides.has(:inside) { :outside } else if sides.has(:border) { :border } else { side }
}

fn Shape.wedge(self, point: Point) -> Wedge {
  claim every heading: Heading { result.has(heading) == lies_beside(@polygon, point, heading) }

  holes = @hole_finder.near(Bounds.at(point)).map(at => @holes[at].fan(point))
  Wedge { outline: @outline.fan(point), holes }
}

fn Shape.holes_have_seam(self, point: Point) -> Bool {
  claim result == is_seam(holes_of(@polygon), point)

  meeting = @hole_finder.near(Bounds.at(point)).filter(at => @holes[at].side(point) != :outside)
  are_several(meeting) and go_all_round(meeting.map(at => Wedge { outline: @holes[at].fan(point) }))
}

fn Shape.excludes(self, point: Point) -> Bool {
  claim result == excludes(@polygon, point)

  side = @side(point)
  side == :inside or (side == :border and not @holes_have_seam(point))
}

pub fn Shape.edges_near(self, window: Bounds) -> List<Edge> {
  claim traces_polygon(result, window, @polygon)

  var edges = @outline.edges_near(window)
  near = @hole_finder.near(window)
  for done, at in near {
    invariant traces_outline(edges, window, @polygon.outline)
    invariant every hole in near[..done] { traces_outline(edges, window, @polygon.holes[hole]) }

    edges.append(@holes[at].edges_near(window))
  }

  prove every at, hole in @polygon.holes { traces_outline(edges, window, hole) } by {
    cases near.has(at)
  }

  edges
}

pub type Region {
  pub readonly polygons: ProofOnly<List<Polygon>>,
  pub readonly shapes: List<Shape>,
  finder: Finder,
}
  claim @shapes.size == @polygons.size
    and @finder.boxes.size == @shapes.size
    and every at, shape in @shapes {
      shape.polygon == @polygons[at] and @finder.boxes[at] == shape.extent()
    }

pub fn Region.new(polygons: [Polygon]) -> Region {
  claim result.polygons == polygons

  shapes = polygons.map(polygon => Shape(polygon))
  finder = Finder(shapes.map(shape => shape.extent()))
  Region { polygons: proof_only(polygons), shapes, finder }
}

// A rectangle around all of the polygons.
pub fn Region.extent(self) -> Bounds {
  claim every point: Point { result.has(point) or side_of(@polygons, point) == :outside }

  @finder.extent()
}

pub fn Region.side(self, point: Point) -> Side {
  claim result == side_of(@polygons, point)

  sides = @finder.near(Bounds.at(point)).map(at => @shapes[at].side(point))
  if sides.has(:inside) { :inside } else if sides.has(:border) { :border } else { :outside }
}

// Whether the point is inside a district that has these polygons as its parts.
pub fn Region.surrounds(self, point: Point) -> Bool {
  claim result == is_within(@polygons, point)

  side = @side(point)
  side == :inside or (side == :border and @has_seam(point))
}

fn Region.has_seam(self, point: Point) -> Bool {
  claim result == is_seam(@polygons, point)

  meeting = @finder.near(Bounds.at(point)).filter(at => @shapes[at].side(point) != :outside)
  are_several(meeting) and go_all_round(meeting.map(at => @shapes[at].wedge(point)))
}

// Whether these polygons, as excluded areas, rule the point out.
pub fn Region.excludes(self, point: Point) -> Bool {
  claim result == is_excluded(@polygons, point)

  @finder.near(Bounds.at(point)).any(at => @shapes[at].excludes(point))
}

// The edges, of outlines and holes, whose bounds overlap `window`.
pub fn Region.edges_near(self, window: Bounds) -> List<Edge> {
  claim traces_polygons(result, window, @polygons)

  var edges = List<Edge>()
  near = @finder.near(window)
  for done, at in near {
    invariant every shape in near[..done] { traces_polygon(edges, window, @polygons[shape]) }

    edges.append(@shapes[at].edges_near(window))
  }

  prove every at, polygon in @polygons { traces_polygon(edges, window, polygon) } by {
    cases near.has(at)
  }

  edges
}

fn are_several(positions: [Size]) -> Bool { positions.any(at => at != positions[0]) }
