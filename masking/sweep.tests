import random
import ../geometry/plane { max_coordinate }
import ./land { District }
import ./zone { Zone }
import ../tests/maps { at, rectangle }
import ../tests/model { model_permits }
import ../tests/random_maps { random_districts, random_mosaic, random_polygons }

fn Sweep.points(self) -> List<Point> { List.filled_by(@count(), rank => @point_at(rank)) }

test "a sweep lists just the points that the model permits, or those of them in a patch" (
  seed: Int,
) {
  var rng = random.new(seed)
  (districts, excluded) = each(
    (random_districts(edit rng, 16), random_polygons(edit rng, rng.below(3), 16)),
    random_mosaic(edit rng, 16),
  )

  home = rng.below(districts.size)
  site = at(rng.below(16), rng.below(16))
  inner = rng.between(1, 5)
  outer = inner + rng.below(6)

  var expected = List<Point>()
  for y in 0..16 {
    for x in 0..16 {
      distance = F64((x - site.x).pow(2) + (y - site.y).pow(2)).sqrt()
      if F64(inner) <= distance <= F64(outer)
          and model_permits(districts, excluded, home, at(x, y)) {
        expected.push(at(x, y))
      }
    }
  }

  land = Land(districts, excluded)
  expect Sweep(land, home, site, Ring { inner, outer }).points() == expected

  zones = List.filled_by(rng.below(6), _ => Zone {
    center: at(rng.below(16), rng.below(16)),
    ring: Ring { inner: rng.between(1, 4), outer: rng.between(4, 9) },
  })

  patch = Patch { bounds: Bounds.around(at(8, 8), rng.below(9)), zones, wanted: rng.below(3) }
  expect Sweep(land, home, site, Ring { inner, outer }, patch).points()
    == expected.filter(point => patch.has(point))

  grid = rng.between(2, 5)
  for whole in [anywhere, patch] {
    expect Sweep(land, home, site, Ring { inner, outer }, Patch { ..whole, grid }).points()
      == expected.filter(point => whole.has(point) and point.x % grid == 0 and point.y % grid == 0)
  }
}

test "the largest ring on a coarse grid only has the grid's rows swept" {
  far = max_coordinate
  half = far / 2
  land = Land([District { name: "all", parts: [rectangle(-far, -far, far, far)] }], [])
  sweep =
    Sweep(land, 0, at(-1, -1), Ring { inner: half, outer: far }, Patch { ..anywhere, grid: half })
  expect sweep.points() == [
    at(-half, -half),
    at(half, -half),
    at(half, 0),
    at(-half, half),
    at(0, half),
    at(half, half),
  ]
}

test "a ring that hangs over the corner of the map is swept" {
  far = max_coordinate
  land = Land([District { name: "all", parts: [rectangle(-far, -far, far, far)] }], [])
  side = each(1, -1)
  sweep = Sweep(land, 0, at(side * far, side * far), Ring { inner: 1, outer: 2 })
  expect sweep.points() == [at(side * (far - 1), side * (far - 1))]
}

test "a ring with no edge near it is all permitted, or not at all" {
  districts = [District { name: "all", parts: [rectangle(-99, -99, 99, 99)] }]
  land = Land(districts, [rectangle(10, 10, 90, 90)])
  expect Sweep(land, 0, at(-50, -50), Ring { inner: 2, outer: 3 }).count() == 20
  expect Sweep(land, 0, at(50, 50), Ring { inner: 2, outer: 3 }).count() == 0
}

test "the largest ring around a small district only has that district's rows swept" {
  land = Land([District { name: "plot", parts: [rectangle(0, 0, 9, 9)] }], [])
  expect Sweep(land, 0, at(5, 5), Ring { inner: 10, outer: max_coordinate }).count() == 0
}
