// Releases one site at a time among crowded addresses. With few neighbors asked for, that should
// take about as long as indexing the addresses did, however they lie and however wide the rings
// are.

import geomask { Atlas, District, Point, Policy, Polygon, Site }
import math { tau }
import random

const width = 10_000

// A release may take this many times as long as its atlas, which allows for a busy machine.
const slack = 15

type Layout = city | road | lakeside | two_towns

fn address(layout: Layout, edit rng: random.Rng) -> Point {
  match layout {
    :city => Point { x: rng.below(width), y: rng.below(width) }
    :road => {
      along = rng.below(width)
      Point { x: along, y: along + rng.below(100) }
    }
    :lakeside => {
      (angle, radius) = (tau * rng.float(), 4900.0 + 100.0 * rng.float())
      Point.nearest(5000.0 + radius * angle.cos(), 5000.0 + radius * angle.sin())
        else panic("it's on the map")
    }
    :two_towns => {
      corner = rng.below(2) * (width - 1000)
      Point { x: corner + rng.below(1000), y: corner + rng.below(1000) }
    }
  }
}

fn expect_quick_releases(layout: Layout, count: Size, min_distances: [Int], places: [Point]) {
  corners = [(-1, -1), (1, -1), (1, 1), (-1, 1)]
  outline = corners.map(((x, y)) => Point { x: 10 * width * x, y: 10 * width * y })
  var rng = random.new(1)
  addresses = List.filled_by(count, _ => address(layout, edit rng))

  start = Clock.monotonic()
  atlas = Atlas([District { name: "county", parts: [Polygon { outline }] }], [], addresses)
  indexing = Clock.monotonic() - start

  for min_distance in min_distances {
    for place in places {
      policy = Policy { neighbors: 5, min_distance, max_distance: 3 * width }
      var memory = geomask.new_memory()
      began = Clock.monotonic()
      release = geomask.release(atlas, [Site { id: "home", place }], policy, edit memory)
      taken = Clock.monotonic() - began
      Console.print("{layout}, {place}, at least {min_distance}: {taken}, and {indexing} to index")
      if release.points.is_empty() { panic("the site is withheld") }
      if taken > indexing * slack { panic("the release took far longer than its atlas") }
    }
  }
}

fn main() {
  middle = Point { x: 5000, y: 5000 }
  farm = Point { x: -5000, y: 5000 }
  for layout in Layout.all {
    expect_quick_releases(layout, 200_000, [25, 300, 1000, 5000], [middle, farm])
  }

  expect_quick_releases(:city, 1_000_000, [1000], [middle])
}
