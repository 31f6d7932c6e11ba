// Releases sites in a reserve that has a branching outline of drains inside it.

import geomask { Atlas, District, Point, Policy, Polygon, Release, Site }
import random

fn polygon(corners: [(Int, Int)]) -> Polygon {
  Polygon { outline: corners.map(((x, y)) => Point { x, y }) }
}

fn rectangle(west: Int, south: Int, east: Int, north: Int) -> Polygon {
  polygon([(west, south), (east, south), (east, north), (west, north)])
}

// 200 ditches that run north from a canal.
fn drains() -> Polygon {
  var corners: List<(Int, Int)> = [(14_960, 4000), (5000, 4000)]
  for x in 5000..15_000 by 50 {
    corners.extend([(x, 5000), (x, 15_000), (x + 10, 15_000), (x + 10, 5000)])
  }

  polygon(corners)
}

// Releases 20 sites, and says how long that took, with the atlas.
fn timed_release(excluded: [Polygon]) -> (Release, Duration) {
  var rng = random.new(1), memory = geomask.new_memory()
  background = List.filled_by(4000, _ => Point { x: rng.below(20_000), y: rng.below(20_000) })
  sites =
    List.filled_by(20, i => Site { id: "{i}", place: Point { x: 10_000 + 100 * i, y: 10_000 } })
  policy = Policy { neighbors: 20, min_distance: 2500, max_distance: 10_000 }

  start = Clock.monotonic()
  atlas = Atlas(
    [District { name: "fen", parts: [rectangle(0, 0, 20_000, 20_000)] }],
    excluded,
    background,
  )
  release = geomask.release(atlas, sites, policy, edit memory)
  (release, Clock.monotonic() - start)
}

fn main() {
  if timed_release([drains()]).0.points.size != 20 { panic("drains alone withhold a site") }

  (release, taken) = timed_release([rectangle(2000, 2000, 18_000, 18_000), drains()])
  Console.print("a reserve and its drains: {taken}")
  if release.report.any(entry => entry.outcome != :withheld(:no_room)) { panic("there's no room") }
  if taken > 10s { panic("the release took too long") }
}
