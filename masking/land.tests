import random
import ../geometry/plane { max_coordinate }
import ../geometry/polygon { Side }
import ../tests/maps { at, rectangle }
import ../tests/model { model_district, model_excludes, model_permits, model_side, model_surrounds }
import ../tests/random_maps { random_districts, random_mosaic, random_polygons }

fn district(name: Str, part: Polygon) -> District { District { name, parts: [part] } }

// The same polygons as a district's parts, and as the excluded areas.
fn land_of(polygons: [Polygon]) -> Land {
  Land([District { name: "all", parts: polygons }], polygons)
}

// Expects each question that a release asks about a point to put it on this side. It isn't on a
// seam.
fn expect_side(polygons: [Polygon], point: Point, side: Side) {
  land = land_of(polygons)
  expect (land.district_of(point) == 0) == (side != :outside)
  expect land.regions[0].surrounds(point) == (side == :inside)
  expect (land.excluded.area_at(point) is not none) == (side != :outside)
}

test "a lake has a shore, and an island isn't part of it" {
  lake = [Polygon { ..rectangle(0, 0, 10, 10), holes: [rectangle(4, 4, 8, 8).outline] }]
  expect_side(lake, at(2, 4), :inside)
  expect_side(lake, each(at(0, 0), at(10, 3), at(4, 6), at(8, 8)), :border)
  expect_side(lake, each(at(6, 6), at(-1, 0), at(-1, 10), at(11, 5)), :outside)
}

test "polygons that overlap leave no gap, and nor does an outline that goes round twice" {
  square = rectangle(0, 0, 10, 10)
  expect_side([square, rectangle(3, 3, 20, 20)], at(5, 5), :inside)
  expect_side([Polygon { outline: square.outline + square.outline }], at(5, 5), :inside)
}

test "a point one unit from an edge as long as the map is on the right side of it" {
  far = max_coordinate
  half = [Polygon { outline: [at(-far, -far), at(far, far - 1), at(-far, far)] }]
  expect_side(half, at(far - 1, far - 2), :outside)
  expect_side(half, at(-far + 1, -far + 1), :inside)
  expect_side(half, at(far, -far), :outside)
}

test "polygons agree with the model at every point of a small map, as parts and as areas" (
  seed: Int,
) {
  var rng = random.new(seed)
  polygons = random_polygons(edit rng, rng.below(4), 12)
  land = land_of(polygons)
  for x in -1..=12 {
    for y in -1..=12 {
      point = at(x, y)
      expect land.regions[0].parts.items.map(shape => shape.side(point))
        == polygons.map(polygon => model_side([polygon], point))
      expect (land.district_of(point) == 0) == (model_side(polygons, point) != :outside)
      expect land.regions[0].surrounds(point) == model_surrounds(polygons, point)
      expect (land.excluded.area_at(point) is not none) == model_excludes(polygons, point)
    }
  }
}

test "a shared border belongs to the first district, and no site is put on it or on a shore" {
  land = Land(
    [district("west", rectangle(0, 0, 10, 10)), district("east", rectangle(10, 0, 20, 10))],
    [rectangle(2, 2, 4, 4)],
  )

  expect land.district_of(at(10, 5)) == 0 and land.district_of(at(11, 5)) == 1
  expect land.district_of(at(21, 5)) is none
  expect land.permits(0, at(9, 5)) and land.permits(0, at(5, 3))
  expect not land.permits(each(0, 1), each(at(10, 5), at(4, 3), at(3, 3), at(0, 5)))
}

test "a town that's listed before the county around it is no part of that county" {
  land =
    Land([district("town", rectangle(4, 4, 8, 8)), district("county", rectangle(0, 0, 20, 20))], [])
  expect land.district_of(at(6, 6)) == 0
  expect land.permits(0, at(6, 6)) and not land.permits(1, at(6, 6))
}

test "the land agrees with the model at every point of a small map" (seed: Int) {
  var rng = random.new(seed)
  (districts, excluded) = each(
    (random_districts(edit rng, 10), random_polygons(edit rng, rng.below(2), 10)),
    random_mosaic(edit rng, 10),
  )

  land = Land(districts, excluded)
  for x in 0..10 {
    for y in 0..10 {
      expect land.district_of(at(x, y)) == model_district(districts, at(x, y))
      for home in 0..districts.size {
        expect land.permits(home, at(x, y)) == model_permits(districts, excluded, home, at(x, y))
      }
    }
  }
}
