// Releases one site at a time among crowded addresses. With few neighbors asked for, that should
// take about as long as indexing the addresses did, however they lie and however wide the rings
// are.

import geomask { Atlas, District, Point, Policy, Site }
import math { tau }
import random
import ./shapes { anywhere, point_around, rectangle }
import ./timing { cpu_time }

const width = 10_000
const middle = Point { x: 5000, y: 5000 }

// A release may take this many times as long as its atlas.
const slack = 15

type Layout = city | road | lakeside | two_towns

fn address(layout: Layout, edit rng: random.Rng) -> Point {
  match layout {
    :city => anywhere(width, edit rng)
    :road => {
      along = rng.below(width)
      Point { x: along, y: along + rng.below(100) }
    }
    :lakeside => {
      (angle, radius) = (tau * rng.float(), 4900.0 + 100.0 * rng.float())
      point_around(middle, radius, angle)
    }
    :two_towns => {
      corner = rng.below(2) * (width - 1000)
      Point { x: corner + rng.below(1000), y: corner + rng.below(1000) }
    }
  }
}

fn expect_quick_releases(layout: Layout, count: Size, min_distances: [Int], places: [Point]) {
  county = District {
    name: "county",
    parts: [rectangle(-10 * width, -10 * width, 10 * width, 10 * width)],
  }

  var rng = random.new(1)
  addresses = List.filled_by(count, _ => address(layout, edit rng))

  start = cpu_time()
  atlas = Atlas([county], [], addresses)
  indexing = cpu_time() - start

  for min_distance in min_distances {
    for place in places {
      policy = Policy { neighbors: 5, min_distance, max_distance: 3 * width }
      var memory = geomask.new_memory()
      began = cpu_time()
      release = geomask.release(atlas, [Site { id: "home", place }], policy, edit memory)
      taken = cpu_time() - began
      Console.print("{layout}, {place}, at least {min_distance}: {taken}, and {indexing} to index")
      if release.points.is_empty() { panic("the site is withheld") }
      if taken > indexing * slack { panic("the release took far longer than its atlas") }
    }
  }
}

fn main() {
  farm = Point { x: -5000, y: 5000 }
  for layout in Layout.all {
    expect_quick_releases(layout, 200_000, [25, 300, 1000, 5000], [middle, farm])
  }

  expect_quick_releases(:city, 1_000_000, [1000], [middle])
}
