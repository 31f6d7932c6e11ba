// Landowners' holdings are districts whose parts are scattered over the whole map. However the same
// parcels are dealt out, an atlas and a release should take about as long.

import geomask { Atlas, District, Point, Policy, Polygon, Site }
import random
import ./shapes { anywhere, tiles }
import ./timing { cpu_time }

const width = 100_000

// Holdings may take this many times as long as single parcels.
const slack = 10

fn deal(parcels: [Polygon], each_gets: Size) -> List<District> {
  parcels.chunks(each_gets).map(parts => District { name: "holding", parts })
}

fn addresses(count: Size, edit rng: random.Rng) -> List<Point> {
  List.filled_by(count, _ => anywhere(width, edit rng))
}

// How long it takes to make the atlas, and then to release some of the addresses.
fn times(districts: [District], background: [Point]) -> (Duration, Duration) {
  start = cpu_time()
  atlas = Atlas(districts, [], background)
  indexed = cpu_time()

  sites = List.filled_by(10_000, i => Site { id: "{i}", place: background[i] })
  policy = Policy { neighbors: 1, min_distance: 25, max_distance: 500 }
  var memory = geomask.new_memory()
  released = geomask.release(atlas, sites, policy, edit memory).points.size
  if released < 9000 { panic("too many sites were withheld") }
  (indexed - start, cpu_time() - indexed)
}

fn main() {
  var rng = random.new(1), parcels = tiles(200, width / 200)
  rng.shuffle(edit parcels)

  background = addresses(200_000, edit rng)
  (indexing, releasing) = times(deal(parcels, 1), background)
  for each_gets in [2000, 200, 20, 2, 40_000] {
    taken = times(deal(parcels, each_gets), background)
    Console.print("{each_gets} parcels each: {taken}, against {(indexing, releasing)}")
    if taken.0 > indexing * slack or taken.1 > releasing * slack {
      panic("holdings took far longer than single parcels")
    }
  }

  (taken, _) = times(deal(parcels, 20), addresses(1_000_000, edit rng))
  Console.print("20 parcels each, and a million addresses: {taken}")
  if taken > 10s { panic("the atlas took too long") }
}
