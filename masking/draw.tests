import ./land { District }
import ../geometry/polygon { Polygon }
import ../tests/model { at, rectangle }

fn one_district(part: Polygon, excluded: [Polygon]) -> Land {
  Land([District { name: "all", parts: [part] }], excluded)
}

// Expects that many draws around (0, 0) hit just these points, and each about equally often.
fn expect_even_draws(land: Land, ring: Ring, points: [Point]) {
  var dice = Dice([1; 32], at(0, 0), ring), hits = Map<Point, Int>()
  for _ in 0..100 * points.size {
    hits.increment(draw(land, 0, at(0, 0), ring, edit dice) else panic("there's room"))
  }

  expect Set.of(hits.keys()) == Set.of(points)
  expect hits.all((_, count) => 60 < count < 140)
}

test "each permitted point of a ring is equally likely" {
  land = one_district(rectangle(-9, -9, 9, 9), [rectangle(1, 1, 9, 9)])
  expect_even_draws(land, Ring { inner: 2, outer: 3 }, [
    at(2, 0),
    at(3, 0),
    at(0, 2),
    at(0, 3),
    at(-2, 0),
    at(-3, 0),
    at(0, -2),
    at(0, -3),
    at(-2, 1),
    at(-1, 2),
    at(-2, 2),
    at(-2, -1),
    at(-1, -2),
    at(-2, -2),
    at(2, -1),
    at(1, -2),
    at(2, -2),
  ])
}

test "nothing is drawn for a site in the middle of a lake" {
  land = one_district(rectangle(-99, -99, 99, 99), [rectangle(-10, -10, 10, 10)])
  ring = Ring { inner: 5, outer: 10 }
  var dice = Dice([1; 32], at(0, 0), ring)
  expect draw(land, 0, at(0, 0), ring, edit dice) is none
}

test "the last three points of a large ring are found, and are equally likely" {
  island = [rectangle(79, 9, 83, 11).outline]
  lake = Polygon { ..rectangle(-500, -500, 500, 500), holes: island }
  land = one_district(rectangle(-999, -999, 999, 999), [lake])
  expect_even_draws(land, Ring { inner: 50, outer: 100 }, [at(80, 10), at(81, 10), at(82, 10)])
}

test "a long strip that throws never hit is drawn from evenly, along it and across it" {
  land = one_district(rectangle(0, -1, 4001, 2), [])
  ring = Ring { inner: 1, outer: 1_000_000 }
  var dice = Dice([1; 32], at(0, 0), ring), hits = Map<Point, Int>()
  for _ in 0..400 {
    position = draw(land, 0, at(0, 0), ring, edit dice) else panic("there's room")
    hits.increment(at((position.x - 1) / 2000, position.y))
  }

  expect hits.size == 4 and hits.all((_, count) => 65 < count < 135)
}
