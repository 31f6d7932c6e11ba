// A slow model of the map, and makers of small maps to try it on. The model adds up angles where
// the package counts crossings, so that the two don't share a mistake.

import math { pi }
import random
import ../geometry/plane { Point }
import ../geometry/polygon { Outline, Polygon, Side }
import ../masking/land { District }

pub fn at(x: Int, y: Int) -> Point { Point { x, y } }

pub fn rectangle(west: Int, south: Int, east: Int, north: Int) -> Polygon {
  Polygon { outline: [at(west, south), at(east, south), at(east, north), at(west, north)] }
}

// The corners are in no order, so the line often crosses itself, doubles back or repeats a corner.
pub fn random_outline(edit rng: random.Rng, size: Int) -> Outline {
  List.filled_by(rng.between(3, 12), _ => at(rng.below(size), rng.below(size)))
}

pub fn random_polygons(edit rng: random.Rng, count: Size, size: Int) -> List<Polygon> {
  List.filled_by(count, _ => Polygon {
    outline: random_outline(edit rng, size),
    holes: List.filled_by(rng.below(3), _ => random_outline(edit rng, size / 2)),
  })
}

pub fn random_districts(edit rng: random.Rng, size: Int) -> List<District> {
  List.filled_by(rng.between(1, 3), i => District {
    name: "district {i}",
    parts: random_polygons(edit rng, rng.between(1, 2), size),
  })
}

fn side_by_angles(corners: [Point], point: Point) -> Side {
  var angle = 0.0
  for i, from in corners {
    to = corners[(i + 1) % corners.size]
    dot = (from.x - point.x) * (to.x - point.x) + (from.y - point.y) * (to.y - point.y)
    cross = (from.x - point.x) * (to.y - point.y) - (from.y - point.y) * (to.x - point.x)
    if cross == 0 and dot <= 0 { return :border }
    angle += F64(cross).atan2(F64(dot))
  }

  if angle.abs() > pi { :inside } else { :outside }
}

pub fn model_side(polygons: [Polygon], point: Point) -> Side {
  var side = Side.outside
  for polygon in polygons {
    outline = side_by_angles(polygon.outline, point)
    holes = polygon.holes.map(hole => side_by_angles(hole, point))
    if outline == :outside or holes.has(:inside) { continue }
    if outline == :inside and not holes.has(:border) { return :inside }
    side = :border
  }

  side
}

pub fn model_district(districts: [District], point: Point) -> Int? {
  districts.find_where(district => model_side(district.parts, point) != :outside)
}

pub fn model_permits(districts: [District], excluded: [Polygon], home: Int, point: Point) -> Bool {
  model_district(districts, point) == home
    and model_side(districts[home].parts, point) == :inside
    and model_side(excluded, point) == :outside
}
