import random
import ./plane { max_coordinate }
import ../tests/model { at, model_side, random_polygons, rectangle }

fn Region.side(self, point: Point) -> Side {
  sides = @finder.near(Bounds.at(point)).map(at => @shapes[at].side(point))
  if sides.has(:inside) { :inside } else if sides.has(:border) { :border } else { :outside }
}

test "a lake has a shore, and an island isn't part of it" {
  lake = Region([Polygon { ..rectangle(0, 0, 10, 10), holes: [rectangle(4, 4, 8, 8).outline] }])
  expect lake.side(at(2, 4)) == :inside
  expect lake.side(each(at(0, 0), at(10, 3), at(4, 6), at(8, 8))) == :border
  expect lake.side(each(at(6, 6), at(-1, 0), at(-1, 10), at(11, 5))) == :outside
}

test "polygons that overlap leave no gap, and nor does an outline that goes round twice" {
  square = rectangle(0, 0, 10, 10)
  expect Region([square, rectangle(3, 3, 20, 20)]).side(at(5, 5)) == :inside
  expect Region([Polygon { outline: square.outline + square.outline }]).side(at(5, 5)) == :inside
}

test "a point one unit from an edge as long as the map is on the right side of it" {
  far = max_coordinate
  half = Region([Polygon { outline: [at(-far, -far), at(far, far - 1), at(-far, far)] }])
  expect half.side(at(far - 1, far - 2)) == :outside
  expect half.side(at(-far + 1, -far + 1)) == :inside
  expect half.side(at(far, -far)) == :outside
}

test "a region agrees with the model at every point of a small map" (seed: Int) {
  var rng = random.new(seed)
  polygons = random_polygons(edit rng, rng.below(4), 12)
  region = Region(polygons)
  for x in -1..=12 {
    for y in -1..=12 {
      expect region.side(at(x, y)) == model_side(polygons, at(x, y))
    }
  }
}

test "a line that an outline draws across its own land is a border, until another part meets it" {
  keyhole = Polygon {
    outline: [at(0, 0), at(5, 0), at(5, 5), at(5, 0), at(10, 0), at(10, 10), at(0, 10)],
  }

  expect not Region([keyhole]).surrounds(at(5, 3))
  expect Region([keyhole, rectangle(5, 2, 7, 4)]).surrounds(at(5, 3))
  expect Region([Polygon { ..rectangle(-9, -9, 19, 19), holes: [keyhole.outline] }])
    .excludes(at(5, 3))
}

test "a part that's given twice doesn't make a seam of its border" {
  square = rectangle(0, 0, 10, 10)
  twice = Region([square, Polygon { outline: each(square.outline, square.outline.reversed()) }])
  expect not twice.surrounds(each(at(0, 0), at(10, 5), at(5, 10)))
}

test "the thinnest gap between parts as long as the map is a border" {
  far = max_coordinate
  shore = each(at(far, far - 1), at(far - 1, far - 2))
  south = Polygon { outline: [at(-far, -far), at(far, -far), shore, at(0, 0)] }
  north = Polygon { outline: [at(-far, -far), at(0, 0), at(far, far - 1), at(-far, far)] }
  expect Region([south, north]).surrounds(at(0, 0)) == (shore.x == far)
  expect Region([south, north]).surrounds(at(1 - far, 1 - far))
}
