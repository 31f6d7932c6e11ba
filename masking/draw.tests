import ./land { District }
import ../geometry/polygon { Polygon }
import ../tests/checks { expect_even }
import ../tests/maps { at, rectangle }

fn one_district(part: Polygon, excluded: [Polygon]) -> Land {
  Land([District { name: "all", parts: [part] }], excluded)
}

fn draws_around_zero(land: Land, ring: Ring, count: Size, patch: Patch = anywhere) -> List<Point> {
  var dice = Dice([1; 32], at(0, 0), ring)
  List.filled_by(
    count,
    _ => draw(land, 0, at(0, 0), ring, edit dice, patch) else panic("there's room"),
  )
}

fn expect_even_draws(land: Land, ring: Ring, points: [Point], patch: Patch = anywhere) {
  expect_even(draws_around_zero(land, ring, 100 * points.size, patch), points)
}

test "each permitted point of a ring is equally likely" {
  land = one_district(rectangle(-9, -9, 9, 9), [rectangle(1, 1, 9, 9)])
  expect_even_draws(land, Ring { inner: 2, outer: 3 }, [
    at(2, 0),
    at(3, 0),
    at(0, 2),
    at(0, 3),
    at(-2, 0),
    at(-3, 0),
    at(0, -2),
    at(0, -3),
    at(-2, 1),
    at(-1, 2),
    at(-2, 2),
    at(-2, -1),
    at(-1, -2),
    at(-2, -2),
    at(2, -1),
    at(1, -2),
    at(2, -2),
  ])
}

test "nothing is drawn for a site in the middle of a lake" {
  land = one_district(rectangle(-99, -99, 99, 99), [rectangle(-10, -10, 10, 10)])
  ring = Ring { inner: 5, outer: 10 }
  var dice = Dice([1; 32], at(0, 0), ring)
  expect draw(land, 0, at(0, 0), ring, edit dice) is none
}

test "the last three points of a large ring are found, and are equally likely" {
  island = [rectangle(79, 9, 83, 11).outline]
  lake = Polygon { ..rectangle(-500, -500, 500, 500), holes: island }
  land = one_district(rectangle(-999, -999, 999, 999), [lake])
  expect_even_draws(land, Ring { inner: 50, outer: 100 }, [at(80, 10), at(81, 10), at(82, 10)])
}

test "a long strip that throws never hit is drawn from evenly, along it and across it" {
  land = one_district(rectangle(0, -1, 4001, 2), [])
  quarters = draws_around_zero(land, Ring { inner: 1, outer: 1_000_000 }, 400)
    .map(position => at((position.x - 1) / 2000, position.y))

  // With only four counts, each has a standard deviation of under 8.7.
  expect_even(quarters, [at(0, 0), at(0, 1), at(1, 0), at(1, 1)], margin: 35)
}

// The four points next to (70, 0) are in six zones, and so is (-60, 0), where wide rings touch. No
// others are.
fn spots(wanted: Int) -> Patch {
  small = List.filled(6, Zone { center: at(70, 0), ring: Ring { inner: 1, outer: 1 } })
  wide = List.filled_by(6, i => Zone {
    center: at(-60, 20 - i % 2 * 40),
    ring: Ring { inner: 10, outer: 20 },
  })

  Patch { bounds: Bounds.around(at(0, 0), 100), zones: small + wide, wanted }
}

test "the few permitted points that meet a floor are found, and are equally likely" {
  land = one_district(rectangle(-999, -999, 999, 999), [rectangle(71, -5, 80, 5)])
  points = [at(-60, 0), at(69, 0), at(70, 1), at(70, -1)]
  expect_even_draws(land, Ring { inner: 50, outer: 100 }, points, spots(6))
}

test "nothing is drawn if no point meets the floor" {
  land = one_district(rectangle(-999, -999, 999, 999), [])
  ring = Ring { inner: 50, outer: 100 }
  var dice = Dice([1; 32], at(0, 0), ring)
  expect draw(land, 0, at(0, 0), ring, edit dice, spots(7)) is none
}

test "each number belongs to one rank of one sweep, and an empty sweep has none" {
  expect List.filled_by(3, number => locate([0, 2, 0, 1, 0], number)) == [(1, 0), (1, 1), (3, 0)]
}

test "each permitted point of a grid is equally likely, at the ring's very edge too" {
  land = one_district(rectangle(-99, -99, 99, 99), [rectangle(5, -5, 15, 15)])
  points = [at(-20, 0), at(20, 0), at(0, -20), at(0, 20), at(-10, -10), at(-10, 10), at(10, -10)]
  expect_even_draws(land, Ring { inner: 11, outer: 20 }, points, Patch { ..anywhere, grid: 10 })
}

test "the last points of a grid in a large ring are found, and are equally likely" {
  land = one_district(rectangle(-8025, -11, -7995, 9), [])
  points = [
    at(-8020, -10),
    at(-8010, -10),
    at(-8000, -10),
    at(-8020, 0),
    at(-8010, 0),
    at(-8000, 0),
  ]
  expect_even_draws(land, Ring { inner: 5000, outer: 10_000 }, points, Patch {
    ..anywhere,
    grid: 10,
  })
}

test "nothing is drawn if a grid has no column, no row or just no point in the ring" {
  land = one_district(rectangle(-999, -999, 999, 999), [])
  ring = Ring { inner: 15, outer: 30 }
  var dice = Dice([1; 32], at(0, 0), ring)
  site = each(at(50, 0), at(0, -50), at(5, 5), at(25, 25))
  expect draw(land, 0, site, ring, edit dice, Patch { ..anywhere, grid: 100 }) is none
}
