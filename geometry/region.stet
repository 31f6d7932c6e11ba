// A group of polygons, such as a district's parts or all of the excluded areas, indexed for quick
// tests of a point.

import ./cuts { Cuts, is_uncut }
import ./dividing {
  are_alike, are_together, polygon_is_alike, traces_outline, traces_polygon, traces_polygons,
}
import ./fan { Wedge, go_all_round }
import ./index { Finder }
import ./loop { Loop }
import ./plane { Bounds, Point, max_coordinate }
import ./polygon { Edge, Polygon, Side, is_inside, side_of, side_of_outline, touches }
import ./seam { Heading, excludes, holes_of, is_excluded, is_seam, is_within, lies_beside }

// This only affects speed.
const first_reach = 32

pub type Shape {
  pub readonly polygon: ProofOnly<Polygon>,
  outline: Loop,
  holes: List<Loop>,
  hole_finder: Finder,
}
  claim @outline.corners == @polygon.outline
  claim @holes.size == @polygon.holes.size
    and @hole_finder.boxes.size == @holes.size
    and every at, hole in @holes {
      hole.corners == @polygon.holes[at] and @hole_finder.boxes[at] == hole.extent()
    }

fn Shape.new(polygon: Polygon) -> Shape {
  claim result.polygon == polygon

  holes = polygon.holes.map(hole => Loop(hole))
  hole_finder = Finder(holes.map(hole => hole.extent()))
  Shape { polygon: proof_only(polygon), outline: Loop(polygon.outline), holes, hole_finder }
}

// A rectangle around the polygon.
pub fn Shape.extent(self) -> Bounds {
  claim every point: Point { result.has(point) or not touches(@polygon, point) }

  @outline.extent()
}

pub fn Shape.side(self, point: Point) -> Side {
  claim (result == :inside) == is_inside(@polygon, point)
  claim (result != :outside) == touches(@polygon, point)

  side = @outline.side(point)
  if side == :outside { return :outside }
  sides = @hole_finder.near(Bounds.at(point)).map(at => @holes[at].side(point))
  if sides.has(:inside) { :outside } else if sides.has(:border) { :border } else { side }
}

fn Shape.wedge(self, point: Point) -> Wedge {
  claim every heading: Heading { result.has(heading) == lies_beside(@polygon, point, heading) }

  holes = @hole_finder.near(Bounds.at(point)).map(at => @holes[at].fan(point))
  Wedge { outline: @outline.fan(point), holes }
}

fn Shape.excludes(self, point: Point) -> Bool {
  claim result == excludes(@polygon, point)

  if @outline.side(point) == :outside { return false }
  near = @hole_finder.near(Bounds.at(point))
  var meeting = List<Size>()
  for done, at in near {
    invariant meeting
      == near[..done].filter(hole => side_of_outline(@polygon.holes[hole], point) == :border)
    invariant every hole in near[..done] { side_of_outline(@polygon.holes[hole], point) != :inside }

    side = @holes[at].side(point)
    if side == :inside { return false }
    if side == :border { meeting.push(at) }
  }

  prove touches(@polygon, point)
  prove every at, hole in holes_of(@polygon) { meeting.has(at) == touches(hole, point) }
  if not are_several(meeting) { return true }
  wedges = meeting.map(at => Wedge { outline: @holes[at].fan(point) })
  proof wedges_show_seam(holes_of(@polygon), point, meeting, wedges)
  not go_all_round(wedges)
}

pub fn Shape.edges_near(self, window: Bounds) -> List<Edge> {
  claim traces_polygon(result, window, @polygon)

  var edges = @outline.edges_near(window)
  near = @hole_finder.near(window)
  for done, at in near {
    invariant every hole in near[..done] { traces_outline(edges, window, @polygon.holes[hole]) }

    edges.append(@holes[at].edges_near(window))
  }

  prove every at, hole in @polygon.holes { traces_outline(edges, window, hole) } by {
    cases near.has(at)
  }

  prove every a: Point {
    every b: Point {
      if are_together(edges, window, a, b) { are_alike(@polygon, a, b) }
    }
  } by {
    polygon_is_alike(@polygon, a, b)
  }

  edges
}

// The x of the next place, due east of the point, where one of the polygon's lines may change
// anything. This looks farther only as it needs to, since a row may have very many holes.
fn Shape.next_cut(self, point: Point) -> Int {
  claim point.x < result <= max_coordinate + 1
  claim every other: Point {
    if other.y == point.y and point.x <= other.x < result { are_alike(@polygon, point, other) }
  }

  var reach = first_reach
  loop {
    decreases 16 * max_coordinate - reach

    ahead = Bounds { ..Bounds.at(point), east: min(point.x + reach, max_coordinate) }
    edges = @edges_near(ahead)
    cuts = Cuts.at_edges(edges, point.y)
    cut = cuts.after(point.x, ahead.east + 1)
    prove every other: Point {
      if other.y == point.y and point.x <= other.x < cut {
        is_uncut(cuts.xs, point, other) and are_together(edges, ahead, point, other)
      }
    }

    if cut <= ahead.east or ahead.east == max_coordinate { return cut }
    reach *= 8
  }
}

pub type Region {
  pub readonly polygons: ProofOnly<List<Polygon>>,
  pub readonly shapes: List<Shape>,
  finder: Finder,
}
  claim @shapes.size == @polygons.size
    and @finder.boxes.size == @shapes.size
    and every at, shape in @shapes {
      shape.polygon == @polygons[at] and @finder.boxes[at] == shape.extent()
    }

pub fn Region.new(polygons: [Polygon]) -> Region {
  claim result.polygons == polygons

  shapes = polygons.map(polygon => Shape(polygon))
  finder = Finder(shapes.map(shape => shape.extent()))
  Region { polygons: proof_only(polygons), shapes, finder }
}

// A rectangle around all of the polygons.
pub fn Region.extent(self) -> Bounds {
  claim every point: Point { result.has(point) or side_of(@polygons, point) == :outside }

  @finder.extent()
}

// Whether the point is inside a district that has these polygons as its parts.
pub fn Region.surrounds(self, point: Point) -> Bool {
  claim result == is_within(@polygons, point)

  near = @finder.near(Bounds.at(point))
  var meeting = List<Size>()
  for done, at in near {
    invariant meeting == near[..done].filter(part => touches(@polygons[part], point))

    side = @shapes[at].side(point)
    if side == :inside { return true }
    if side == :border { meeting.push(at) }
  }

  prove every at, part in @polygons {
    meeting.has(at) == touches(part, point) and not is_inside(part, point)
  }

  if not are_several(meeting) { return false }
  wedges = meeting.map(at => @shapes[at].wedge(point))
  proof wedges_show_seam(@polygons, point, meeting, wedges)
  go_all_round(wedges)
}

// Whether these polygons, as excluded areas, rule the point out.
pub fn Region.excludes(self, point: Point) -> Bool {
  claim result == is_excluded(@polygons, point)

  @finder.near(Bounds.at(point)).any(at => @shapes[at].excludes(point))
}

// If the point is excluded, then so is its row from there up to the x that this returns.
pub fn Region.excluded_until(self, point: Point) -> Int? {
  claim (result is not none) == is_excluded(@polygons, point)
  claim if result is some(until) {
    until > point.x and every other: Point {
      if other.y == point.y and point.x <= other.x < until { is_excluded(@polygons, other) }
    }
  }

  // The simplest outline is tried first, so that a branching one inside it is never looked at.
  var near = @finder.near(Bounds.at(point))
  near.sort_by(at => @shapes[at].outline.corner_count())
  first = try near.first_where(at => @shapes[at].excludes(point))
  @shapes[first].next_cut(point)
}

// The edges, of outlines and holes, whose bounds overlap `window`.
pub fn Region.edges_near(self, window: Bounds) -> List<Edge> {
  claim traces_polygons(result, window, @polygons)

  var edges = List<Edge>()
  near = @finder.near(window)
  for done, at in near {
    invariant every shape in near[..done] { traces_polygon(edges, window, @polygons[shape]) }

    edges.append(@shapes[at].edges_near(window))
  }

  edges
}

fn are_several(positions: [Size]) -> Bool {
  claim result == any a in positions {
    any b in positions { a != b }
  }

  positions.any(at => at != positions[0])
}

// Only the polygons that meet at a point have any land beside it.
proof fn wedges_show_seam(polygons: [Polygon], point: Point, meeting: [Size], wedges: [Wedge]) {
  require every at in meeting { at < polygons.size }
  require every at, polygon in polygons { meeting.has(at) == touches(polygon, point) }
  require any a in meeting {
    any b in meeting { a != b }
  }

  require wedges.size == meeting.size,
    every i, wedge in wedges {
      every heading: Heading {
        wedge.has(heading) == lies_beside(polygons[meeting[i]], point, heading)
      }
    }

  claim is_seam(polygons, point) == every heading: Heading {
    any wedge in wedges { wedge.has(heading) }
  }

  prove every heading: Heading {
    (any wedge in wedges { wedge.has(heading) })
      == any polygon in polygons { lies_beside(polygon, point, heading) }
  }
}
