// What it means for polygons that meet at a point to cover all of the land right around it. Like
// polygon.stet's, these are definitions that the claims rest on.

import ./plane { Point, max_coordinate }
import ./polygon {
  Edge, Polygon, edges_of, is_inside, is_on_edge, passes, side_of_outline, touches,
}

pub type Offset = Int where -2 * max_coordinate <= it <= 2 * max_coordinate

// A direction on the map. The land *beside* it is the sliver that's right next to the point, and
// just counterclockwise of that direction. No line has that sliver on it.
pub data Heading { east: Offset, north: Offset } where east != 0 or north != 0

pub const due_east = Heading { east: 1, north: 0 }

pub fn Heading.between(from: Point, to: Point) -> Heading {
  proved require from != to

  Heading { east: to.x - from.x, north: to.y - from.y }
}

fn Heading.is_in_first_half(self) -> Bool { @north > 0 or (@north == 0 and @east > 0) }

// Headings are in counterclockwise order, starting from due east.
pub fn Heading.is_no_later(self, other: Heading) -> Bool {
  if @is_in_first_half() != other.is_in_first_half() { return @is_in_first_half() }
  @east * other.north >= @north * other.east
}

// Whether a line from the point in this direction is crossed on the way round from beside due east
// to beside `heading`.
pub fn Heading.is_crossed_by(self, heading: Heading) -> Bool {
  @is_no_later(heading) and not @is_no_later(due_east)
}

// What that way round adds to the winding: 1 for crossing the edge where it leaves the point, and
// -1 for crossing it where it arrives.
pub spec fn turn(edge: Edge, point: Point, heading: Heading) -> Int {
  if edge.from == edge.to or not is_on_edge(edge, point) { return 0 }
  Int(point != edge.to and Heading.between(edge.from, edge.to).is_crossed_by(heading))
    - Int(point != edge.from and Heading.between(edge.to, edge.from).is_crossed_by(heading))
}

// The outline winds around the land beside this heading. On the outline itself, `passes` adds up to
// the winding beside due east.
pub spec fn winds_beside(corners: [Point], point: Point, heading: Heading) -> Bool {
  edges = edges_of(corners)
  match side_of_outline(corners, point) {
    :inside => true
    :outside => false
    :border =>
      edges.sum(edge => passes(edge, point)) + edges.sum(edge => turn(edge, point, heading)) != 0
  }
}

pub spec fn lies_beside(polygon: Polygon, point: Point, heading: Heading) -> Bool {
  winds_beside(polygon.outline, point, heading)
    and every hole in polygon.holes { not winds_beside(hole, point, heading) }
}

// Several of the polygons meet at the point, and together they cover all of the land right around
// it. It takes two, so a line that one outline draws across its own land is still a border.
pub spec fn is_seam(polygons: [Polygon], point: Point) -> Bool {
  (any a in 0..polygons.size {
    any b in 0..polygons.size {
      a != b and touches(polygons[a], point) and touches(polygons[b], point)
    }
  })
    and every heading: Heading {
      any polygon in polygons { lies_beside(polygon, point, heading) }
    }
}

// The point is inside a district that has these parts.
pub spec fn is_within(parts: [Polygon], point: Point) -> Bool {
  (any part in parts { is_inside(part, point) }) or is_seam(parts, point)
}

pub spec fn holes_of(polygon: Polygon) -> [Polygon] {
  polygon.holes.map(outline => Polygon { outline })
}

// The point is in an excluded area, or on its shore. A seam between its holes is no shore.
pub spec fn excludes(area: Polygon, point: Point) -> Bool {
  touches(area, point) and not is_seam(holes_of(area), point)
}

pub spec fn is_excluded(areas: [Polygon], point: Point) -> Bool {
  any area in areas { excludes(area, point) }
}

// The last of the spokes that's no later than `heading`, or else due east.
pub spec fn spoke_before(spokes: [Heading], heading: Heading) -> Heading {
  claim result == due_east or spokes.has(result)
  claim result.is_no_later(heading)

  last = spokes.last() else return due_east
  earlier = spoke_before(spokes[..spokes.size - 1], heading)
  if last.is_no_later(heading) and earlier.is_no_later(last) { last } else { earlier }
}

// The way round to a heading crosses just the spokes that the way to the spoke before it does.
pub proof fn crosses_the_same(spokes: [Heading], heading: Heading) {
  claim every spoke in spokes {
    spoke.is_no_later(spoke_before(spokes, heading)) == spoke.is_no_later(heading)
  }

  last = spokes.last() else return
  rest = spokes[..spokes.size - 1]
  crosses_the_same(rest, heading)
  prove every spoke in spokes {
    spoke.is_no_later(spoke_before(spokes, heading)) == spoke.is_no_later(heading)
  } by {
    order_is_transitive(spoke, spoke_before(spokes, heading), heading)
    order_is_transitive(spoke, spoke_before(rest, heading), last)
  }
}

proof fn order_is_transitive(a: Heading, b: Heading, c: Heading) {
  claim if a.is_no_later(b) and b.is_no_later(c) { a.is_no_later(c) }

  // Within one half, this ties the sign of the third cross product to those of the other two.
  prove (a.east * c.north - a.north * c.east) * b.north
    == (a.east * b.north - a.north * b.east) * c.north
      + (b.east * c.north - b.north * c.east) * a.north
}
