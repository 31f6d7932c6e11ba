// The search for what meets at a point, among a district's parts or an excluded area's holes.

import ./fan { Wedge, go_all_round }
import ./plane { Bounds, Point }
import ./polygon { Polygon, Side, is_inside, touches }
import ./seam { Heading, holes_of, is_seam, is_within, lies_beside }
import ./shape { Shape, Shapes }

// Pieces of land that count as one where they meet. This isn't a trait, since `stet add` can't
// prove the guards that generic code reaches.
pub type Pieces = parts(read Shapes) | holes_in(read Shape)

pub spec fn Pieces.polygons(self) -> [Polygon] {
  claim result.size <= Size.max_items()

  match self {
    :parts(parts) => parts.polygons
    :holes_in(area) => holes_of(area.polygon)
  }
}

// The positions of all the pieces that may touch the point.
fn Pieces.near(self, point: Point) -> List<Size> {
  claim every at in result { at < @polygons().size }
  claim every at, polygon in @polygons() { result.has(at) or not touches(polygon, point) }

  match self {
    :parts(parts) => parts.near(Bounds.at(point))
    :holes_in(area) => area.hole_finder.near(Bounds.at(point))
  }
}

fn Pieces.side(self, at: Size, point: Point) -> Side {
  proved require at < @polygons().size
  claim (result == :inside) == is_inside(@polygons()[at], point)
  claim (result != :outside) == touches(@polygons()[at], point)

  match self {
    :parts(parts) => parts.items[at].side(point)
    :holes_in(area) => area.holes[at].side(point)
  }
}

fn Pieces.wedge(self, at: Size, point: Point) -> Wedge {
  proved require at < @polygons().size
  claim every heading: Heading {
    result.has(heading) == lies_beside(@polygons()[at], point, heading)
  }

  match self {
    :parts(parts) => parts.items[at].wedge(point)
    :holes_in(area) => Wedge { outline: area.holes[at].fan(point) }
  }
}

// Whether the point is inside a piece, or on a seam between them.
pub fn Pieces.surround(self, point: Point) -> Bool {
  spec polygons = @polygons()

  claim result == is_within(polygons, point)

  near = @near(point)
  var meeting = List<Size>()
  for done, at in near {
    invariant meeting == near[..done].filter(seen => touches(polygons[seen], point))

    side = @side(at, point)
    if side == :inside { return true }
    if side == :border { meeting.push(at) }
  }

  prove every at, polygon in polygons {
    meeting.has(at) == touches(polygon, point) and not is_inside(polygon, point)
  }

  if not are_several(meeting) { return false }
  wedges = meeting.map(at => @wedge(at, point))
  proof wedges_show_seam(polygons, point, meeting, wedges)
  go_all_round(wedges)
}

fn are_several(positions: [Size]) -> Bool {
  claim result == any a in positions {
    any b in positions { a != b }
  }

  positions.any(at => at != positions[0])
}

// Only the polygons that meet at a point have any land beside it.
proof fn wedges_show_seam(polygons: [Polygon], point: Point, meeting: [Size], wedges: [Wedge]) {
  require every at in meeting { at < polygons.size }
  require every at, polygon in polygons { meeting.has(at) == touches(polygon, point) }
  require any a in meeting {
    any b in meeting { a != b }
  }

  require wedges.size == meeting.size,
    every i, wedge in wedges {
      every heading: Heading {
        wedge.has(heading) == lies_beside(polygons[meeting[i]], point, heading)
      }
    }

  claim is_seam(polygons, point) == every heading: Heading {
    any wedge in wedges { wedge.has(heading) }
  }

  prove every heading: Heading {
    (any wedge in wedges { wedge.has(heading) })
      == any polygon in polygons { lies_beside(polygon, point, heading) }
  }
}
