// A slow model of the map. It adds up angles where the package counts crossings, so that the two
// don't share a mistake.

import math { pi }
import ../geometry/plane { Point }
import ../geometry/polygon { Polygon, Side }
import ../masking/land { District }

fn side_by_angles(corners: [Point], x: F64, y: F64) -> Side {
  var angle = 0.0
  for i, from in corners {
    to = corners[(i + 1) % corners.size]
    dot = (F64(from.x) - x) * (F64(to.x) - x) + (F64(from.y) - y) * (F64(to.y) - y)
    cross = (F64(from.x) - x) * (F64(to.y) - y) - (F64(from.y) - y) * (F64(to.x) - x)
    if cross == 0.0 and dot <= 0.0 { return :border }
    angle += cross.atan2(dot)
  }

  if angle.abs() > pi { :inside } else { :outside }
}

fn side_at(polygons: [Polygon], x: F64, y: F64) -> Side {
  var side = Side.outside
  for polygon in polygons {
    outline = side_by_angles(polygon.outline, x, y)
    holes = polygon.holes.map(hole => side_by_angles(hole, x, y))
    if outline == :outside or holes.has(:inside) { continue }
    if outline == :inside and not holes.has(:border) { return :inside }
    side = :border
  }

  side
}

pub fn model_side(polygons: [Polygon], point: Point) -> Side {
  side_at(polygons, F64(point.x), F64(point.y))
}

// Several polygons meet at the point, and cover the land right around it. A line from the point can
// only lead to a corner, so this takes a tiny step between each corner's direction and the next.
fn model_meet(polygons: [Polygon], point: Point) -> Bool {
  meeting = polygons.filter(polygon => model_side([polygon], point) != :outside)
  if meeting.size < 2 { return false }

  corners =
    meeting.flat_map(polygon => polygon.outline + polygon.holes.flat_map(hole => copy hole[..]))
  angles = corners.map(corner => F64(corner.y - point.y).atan2(F64(corner.x - point.x)))
  sorted = (angles + [-pi, pi]).sorted_by(angle => angle)
  for i in 1..sorted.size {
    if sorted[i] - sorted[i - 1] < 1e-9 { continue }
    between = (sorted[i - 1] + sorted[i]) / 2.0
    (x, y) = (F64(point.x) + 1e-3 * between.cos(), F64(point.y) + 1e-3 * between.sin())
    if side_at(meeting, x, y) != :inside { return false }
  }

  true
}

pub fn model_district(districts: [District], point: Point) -> Int? {
  districts.find_where(district => model_side(district.parts, point) != :outside)
}

// The point is inside a district that has these parts.
pub fn model_surrounds(parts: [Polygon], point: Point) -> Bool {
  model_side(parts, point) == :inside or model_meet(parts, point)
}

pub fn model_excludes(areas: [Polygon], point: Point) -> Bool {
  areas.any(
    area => model_side([area], point) != :outside
      and not model_meet(area.holes.map(outline => Polygon { outline }), point)
  )
}

pub fn model_permits(districts: [District], excluded: [Polygon], home: Int, point: Point) -> Bool {
  model_district(districts, point) == home
    and model_surrounds(districts[home].parts, point)
    and not model_excludes(excluded, point)
}
