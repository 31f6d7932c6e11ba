// The excluded areas, indexed for quick tests of a point. Unlike a region's pieces, each is judged
// by itself, so one area's hole never joins another's.

import ./dividing { traces_polygon, traces_polygons }
import ./index { Finder }
import ./plane { Bounds, Point }
import ./polygon { Edge, Polygon }
import ./region { Piece }
import ./seam { excludes, is_excluded }
import ./shape { Shape, shapes_of }

pub type Exclusions {
  pub readonly polygons: ProofOnly<List<Polygon>>,
  shapes: List<Shape>,
  finder: Finder,
}
  claim @shapes.size == @polygons.size
    and @finder.boxes.size == @shapes.size
    and every at, shape in @shapes {
      shape.polygon == @polygons[at] and @finder.boxes[at] == shape.extent()
    }

pub fn Exclusions.new(polygons: [Polygon]) -> Exclusions {
  claim result.polygons == polygons

  shapes = shapes_of(polygons)
  finder = Finder(shapes.map(shape => shape.extent()))
  Exclusions { polygons: proof_only(polygons), shapes, finder }
}

// Which area to name, where several rule a point out. A sweep asks for the one with the simplest
// outline, so that it never looks at a branching one inside that. For a single point, the sorting
// would cost more than it saves.
pub type AreaChoice = first_found | simplest

// The position of an area that rules the point out, if any does.
pub fn Exclusions.area_at(self, point: Point, choice: AreaChoice = :first_found) -> Size? {
  claim (result is not none) == is_excluded(@polygons, point)
  claim if result is some(area) { area < @polygons.size and excludes(@polygons[area], point) }

  var near = @finder.near(Bounds.at(point))
  if choice == :simplest { near.sort_by(at => @shapes[at].corner_count()) }
  near.first_where(at => @shapes[at].excludes(point))
}

// An area that rules a point out does the same to its row, up to the x that this returns.
pub fn Exclusions.excluded_until(self, area: Size, point: Point) -> Int {
  proved require area < @polygons.size and excludes(@polygons[area], point)
  claim result > point.x and every other: Point {
    if other.y == point.y and point.x <= other.x < result { is_excluded(@polygons, other) }
  }

  @shapes[area].next_cut(point)
}

// The edges, of outlines and holes, whose bounds overlap `window`.
pub fn Exclusions.edges_near(self, window: Bounds) -> List<Edge> {
  claim traces_polygons(result, window, @polygons)

  var edges = List<Edge>()
  near = @finder.near(window)
  for done, at in near {
    invariant every shape in near[..done] { traces_polygon(edges, window, @polygons[shape]) }

    edges.append(@shapes[at].edges_near(window))
  }

  edges
}
