// The excluded areas. Unlike a district's parts, each is judged by itself, so one area's hole never
// joins another's.

import ./dividing { traces_polygon, traces_polygons }
import ./meeting { Pieces }
import ./plane { Bounds, Point }
import ./polygon { Edge, Polygon }
import ./seam { excludes, is_excluded }
import ./shape { Shape, Shapes }

pub type Exclusions { areas: Shapes }

pub spec fn Exclusions.polygons(self) -> [Polygon] { @areas.polygons }

pub fn Exclusions.new(polygons: [Polygon]) -> Exclusions {
  claim result.polygons() == polygons

  Exclusions { areas: Shapes(polygons) }
}

// Which area to name, where several rule a point out. A sweep asks for the one with the simplest
// outline, so that it never looks at a branching one inside that. For a single point, the sorting
// would cost more than it saves.
pub type AreaChoice = first_found | simplest

// The position of an area that rules the point out, if any does.
pub fn Exclusions.area_at(self, point: Point, choice: AreaChoice = :first_found) -> Size? {
  claim (result is not none) == is_excluded(@polygons(), point)
  claim if result is some(area) {
    area < @polygons().size and excludes(@polygons()[area], point)
  }

  var near = @areas.near(Bounds.at(point))
  if choice == :simplest { near.sort_by(at => @areas.items[at].outline.corner_count()) }
  near.first_where(at => rules_out(@areas.items[at], point))
}

fn rules_out(area: Shape, point: Point) -> Bool {
  claim result == excludes(area.polygon, point)

  if area.outline.side(point) == :outside { return false }
  area.holes.is_empty() or not Pieces.holes_in(area).surround(point)
}

// An area that rules a point out does the same to its row, up to the x that this returns.
pub fn Exclusions.excluded_until(self, area: Size, point: Point) -> Int {
  proved require area < @polygons().size and excludes(@polygons()[area], point)
  claim result > point.x and every other: Point {
    if other.y == point.y and point.x <= other.x < result { is_excluded(@polygons(), other) }
  }

  @areas.items[area].next_cut(point)
}

// The edges, of outlines and holes, whose bounds overlap `window`.
pub fn Exclusions.edges_near(self, window: Bounds) -> List<Edge> {
  claim traces_polygons(result, window, @polygons())

  var edges = List<Edge>()
  near = @areas.near(window)
  for done, at in near {
    invariant every shape in near[..done] { traces_polygon(edges, window, @polygons()[shape]) }

    edges.append(@areas.items[at].edges_near(window))
  }

  edges
}
