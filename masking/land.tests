import random
import ../tests/model {
  at, model_district, model_permits, random_districts, random_mosaic, random_polygons, rectangle,
}

fn district(name: Str, part: Polygon) -> District { District { name, parts: [part] } }

test "a shared border belongs to the first district, and no site is put on it or on a shore" {
  land = Land(
    [district("west", rectangle(0, 0, 10, 10)), district("east", rectangle(10, 0, 20, 10))],
    [rectangle(2, 2, 4, 4)],
  )

  expect land.district_of(at(10, 5)) == 0 and land.district_of(at(11, 5)) == 1
  expect land.district_of(at(21, 5)) is none
  expect land.permits(0, at(9, 5)) and land.permits(0, at(5, 3))
  expect not land.permits(each(0, 1), each(at(10, 5), at(4, 3), at(3, 3), at(0, 5)))
}

test "a town that's listed before the county around it is no part of that county" {
  land =
    Land([district("town", rectangle(4, 4, 8, 8)), district("county", rectangle(0, 0, 20, 20))], [])
  expect land.district_of(at(6, 6)) == 0
  expect land.permits(0, at(6, 6)) and not land.permits(1, at(6, 6))
}

test "the land agrees with the model at every point of a small map" (seed: Int) {
  var rng = random.new(seed)
  (districts, excluded) = each(
    (random_districts(edit rng, 10), random_polygons(edit rng, rng.below(2), 10)),
    random_mosaic(edit rng, 10),
  )

  land = Land(districts, excluded)
  for x in 0..10 {
    for y in 0..10 {
      expect land.district_of(at(x, y)) == model_district(districts, at(x, y))
      for home in 0..districts.size {
        expect land.permits(home, at(x, y)) == model_permits(districts, excluded, home, at(x, y))
      }
    }
  }
}
