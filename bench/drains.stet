// Releases sites in a reserve that has a branching outline of drains inside it. Whatever shapes the
// two have, the drains should change no outcome, and cost little.

import geomask { Atlas, District, Memory, Point, Policy, Polygon, Release, Site }
import random
import ./shapes { anywhere, circle, polygon, rectangle, tiles }
import ./timing { cpu_time }

type Reserve = square | diamond | round | tiled | with_islet | with_path
type Ditches = straight | slanting | bent

fn areas(reserve: Reserve) -> List<Polygon> {
  whole = rectangle(2000, 2000, 18_000, 18_000)
  match reserve {
    :square => [whole]
    :diamond => [polygon([(10_000, -2000), (22_000, 10_000), (10_000, 22_000), (-2000, 10_000)])]
    :round => [circle(Point { x: 10_000, y: 10_000 }, 8500.0, 2000)]
    :tiled => tiles(8, 2000, start: 2000)
    :with_islet => [Polygon { ..whole, holes: [rectangle(13_020, 13_000, 13_024, 13_004).outline] }]
    :with_path => [Polygon { ..whole, holes: [rectangle(14_970, 9000, 14_972, 11_000).outline] }]
  }
}

// 200 ditches that run north from a canal. None crosses the islet or the path.
fn drains(ditches: Ditches) -> Polygon {
  bank: List<(Int, Int)> = match ditches {
    :straight => [(0, 5000), (0, 15_000)]
    :slanting => [(0, 5000), (-1000, 15_000)]
    :bent => List.filled_by(201, i => (i % 2 * -7, 5000 + 50 * i))
  }

  var corners: List<(Int, Int)> = [(14_960, 4000), (5000, 4000)]
  for start in 5000..15_000 by 50 {
    for (x, y) in bank { corners.push((start + x, y)) }
    for (x, y) in bank.reversed() { corners.push((start + x + 10, y)) }
  }

  polygon(corners)
}

fn release_among(excluded: [Polygon], before: Memory) -> Release {
  var rng = random.new(1), memory = copy before
  fen = District { name: "fen", parts: [rectangle(0, 0, 20_000, 20_000)] }
  background = List.filled_by(4000, _ => anywhere(20_000, edit rng))
  sites =
    List.filled_by(20, i => Site { id: "{i}", place: Point { x: 10_000 + 100 * i, y: 10_000 } })
  policy = Policy { neighbors: 20, min_distance: 2500, max_distance: 10_000 }
  geomask.release(Atlas([fen], excluded, background), sites, policy, edit memory)
}

fn main() {
  memory = geomask.new_memory()
  if release_among([drains(:straight)], memory).points.size != 20 {
    panic("the drains alone withhold a site")
  }

  for reserve in Reserve.all {
    expected = release_among(areas(reserve), memory)
    has_room = reserve is :with_islet | :with_path
    if expected.report.all(entry => entry.outcome == :withheld(:no_room)) == has_room {
      panic("the reserve alone gives the wrong outcomes")
    }

    for ditches in Ditches.all {
      start = cpu_time()
      release = release_among([drains(ditches)] + areas(reserve), memory)
      taken = cpu_time() - start
      Console.print("a {reserve} reserve, with {ditches} ditches: {taken}")
      if release != expected { panic("the drains changed the release") }
      if taken > 10s { panic("the release took too long") }
    }
  }
}
