// Releases a home in a city of a million addresses, under a policy whose smallest ring has over a
// hundred thousand of them within reach.

import geomask { Atlas, District, Point, Policy, Polygon, Site }
import random

const city_width = 10_000

fn main() {
  corners = [(-1, -1), (1, -1), (1, 1), (-1, 1)]
  outline = corners.map(((x, y)) => Point { x: 100_000 * x, y: 100_000 * y })
  var rng = random.new(1)
  addresses =
    List.filled_by(1_000_000, _ => Point { x: rng.below(city_width), y: rng.below(city_width) })
  atlas = Atlas([District { name: "county", parts: [Polygon { outline }] }], [], addresses)

  home = Site { id: "home", place: Point { x: 5000, y: 5000 } }
  policy = Policy { neighbors: 5, min_distance: 1000, max_distance: 10_000 }
  var memory = geomask.new_memory()
  start = Clock.monotonic()
  if geomask.release(atlas, [home], policy, edit memory).points.is_empty() {
    panic("it's withheld")
  }

  Console.print("released in {Clock.monotonic() - start}")
}
