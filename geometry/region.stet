// Pieces of land that count as one where they meet: a district's parts, or an excluded area's
// holes. They're indexed for quick tests of a point.

import ./fan { Wedge, go_all_round }
import ./index { Finder }
import ./plane { Bounds, Point }
import ./polygon { Polygon, Side, is_inside, side_of, touches }
import ./seam { Heading, is_seam, is_within, lies_beside }

pub trait Piece: Owned {
  spec land(self) -> Polygon

  // A rectangle around the piece.
  extent(self) -> Bounds uses nothing
    claim every point: Point { result.has(point) or not touches(@land(), point) }

  side(self, point: Point) -> Side uses nothing
    claim (result == :inside) == is_inside(@land(), point)
    claim (result != :outside) == touches(@land(), point)

  wedge(self, point: Point) -> Wedge uses nothing
    claim every heading: Heading { result.has(heading) == lies_beside(@land(), point, heading) }
}

pub type Region<T: Piece> { pub readonly pieces: List<T>, finder: Finder }
  claim @finder.boxes.size == @pieces.size
    and every at, piece in @pieces { @finder.boxes[at] == piece.extent() }

pub spec fn Region.polygons(self) -> [Polygon] { @pieces.map(piece => piece.land()) }

pub fn Region.new(take pieces: List<T>) -> Region<T> {
  claim identical(result.pieces, old pieces)

  finder = Finder(pieces.map(piece => piece.extent()))
  Region { pieces, finder }
}

// A rectangle around all of the pieces.
pub fn Region.extent(self) -> Bounds {
  claim every point: Point { result.has(point) or side_of(@polygons(), point) == :outside }

  @finder.extent()
}

// The positions of the pieces that may have a point of `window`.
pub fn Region.near(self, window: Bounds) -> List<Size> {
  claim every at in result { at < @pieces.size }
  claim every at, piece in @pieces { result.has(at) == piece.extent().overlaps(window) }

  @finder.near(window)
}

// Whether the point is inside a piece, or on a seam between them.
pub fn Region.surrounds(self, point: Point) -> Bool {
  spec polygons = @polygons()

  claim result == is_within(polygons, point)

  near = @near(Bounds.at(point))
  var meeting = List<Size>()
  for done, at in near {
    invariant meeting == near[..done].filter(piece => touches(polygons[piece], point))

    side = @pieces[at].side(point)
    if side == :inside { return true }
    if side == :border { meeting.push(at) }
  }

  prove every at, polygon in polygons {
    meeting.has(at) == touches(polygon, point) and not is_inside(polygon, point)
  }

  if not are_several(meeting) { return false }
  wedges = meeting.map(at => @pieces[at].wedge(point))
  proof wedges_show_seam(polygons, point, meeting, wedges)
  go_all_round(wedges)
}

fn are_several(positions: [Size]) -> Bool {
  claim result == any a in positions {
    any b in positions { a != b }
  }

  positions.any(at => at != positions[0])
}

// Only the polygons that meet at a point have any land beside it.
proof fn wedges_show_seam(polygons: [Polygon], point: Point, meeting: [Size], wedges: [Wedge]) {
  require every at in meeting { at < polygons.size }
  require every at, polygon in polygons { meeting.has(at) == touches(polygon, point) }
  require any a in meeting {
    any b in meeting { a != b }
  }

  require wedges.size == meeting.size,
    every i, wedge in wedges {
      every heading: Heading {
        wedge.has(heading) == lies_beside(polygons[meeting[i]], point, heading)
      }
    }

  claim is_seam(polygons, point) == every heading: Heading {
    any wedge in wedges { wedge.has(heading) }
  }

  prove every heading: Heading {
    (any wedge in wedges { wedge.has(heading) })
      == any polygon in polygons { lies_beside(polygon, point, heading) }
  }
}
