import ./exclusions { Exclusions }
import ./plane { max_coordinate }
import ../tests/maps { at, rectangle }

test "a line that an outline draws across its own land is a border, until another part meets it" {
  keyhole = Polygon {
    outline: [at(0, 0), at(5, 0), at(5, 5), at(5, 0), at(10, 0), at(10, 10), at(0, 10)],
  }

  expect not Region([keyhole]).surrounds(at(5, 3))
  expect Region([keyhole, rectangle(5, 2, 7, 4)]).surrounds(at(5, 3))
  expect Exclusions([Polygon { ..rectangle(-9, -9, 19, 19), holes: [keyhole.outline] }])
      .area_at(at(5, 3))
    == 0
}

test "a part that's given twice doesn't make a seam of its border" {
  square = rectangle(0, 0, 10, 10)
  twice = Region([square, Polygon { outline: each(square.outline, square.outline.reversed()) }])
  expect not twice.surrounds(each(at(0, 0), at(10, 5), at(5, 10)))
}

test "the thinnest gap between parts as long as the map is a border" {
  far = max_coordinate
  shore = each(at(far, far - 1), at(far - 1, far - 2))
  south = Polygon { outline: [at(-far, -far), at(far, -far), shore, at(0, 0)] }
  north = Polygon { outline: [at(-far, -far), at(0, 0), at(far, far - 1), at(-far, far)] }
  expect Region([south, north]).surrounds(at(0, 0)) == (shore.x == far)
  expect Region([south, north]).surrounds(at(1 - far, 1 - far))
}
