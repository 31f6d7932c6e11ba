// Makes an atlas of landowners' holdings: districts whose parts are scattered over the whole map.

import geomask { Atlas, District, Point, Polygon }
import random

const width = 100_000

fn parcel(at: Int, across: Int) -> Polygon {
  side = width / across
  corners = [(0, 0), (1, 0), (1, 1), (0, 1)]
  Polygon {
    outline: corners.map(((x, y)) => Point {
      x: (at % across + x) * side,
      y: (at / across + y) * side,
    }),
  }
}

fn deal(parcels: [Polygon], each_gets: Size) -> List<District> {
  parcels.chunks(each_gets).map(parts => District { name: "holding", parts })
}

fn addresses(count: Size, edit rng: random.Rng) -> List<Point> {
  List.filled_by(count, _ => Point { x: rng.below(width), y: rng.below(width) })
}

fn main() {
  var rng = random.new(1), parcels = List.filled_by(40_000, at => parcel(at, 200))
  rng.shuffle(edit parcels)
  (districts, background) = (deal(parcels, 20), addresses(1_000_000, edit rng))

  start = Clock.monotonic()
  _ = Atlas(districts, [], background)
  taken = Clock.monotonic() - start
  Console.print("2,000 holdings of 20 parcels, and a million addresses: {taken}")
  if taken > 10s { panic("the atlas took too long") }
}
