import random

fn random_box(edit rng: random.Rng) -> Bounds {
  west = rng.below(100)
  south = rng.below(100)
  Bounds { west, south, east: west + rng.below(20), north: south + rng.below(20) }
}

test "a finder agrees with a look at every rectangle" (seed: Int, count: u8) {
  var rng = random.new(seed)
  boxes = List.filled_by(count, _ => random_box(edit rng))
  window = random_box(edit rng)
  expected = List.filled_by(count, at => at).filter(at => boxes[at].overlaps(window))
  expect Finder(boxes).near(window).sorted() == expected
}

test "rectangles that only share a corner overlap" {
  finder = Finder([Bounds { west: 0, south: 0, east: 5, north: 5 }])
  expect finder.near(Bounds { west: 5, south: 5, east: 9, north: 9 }) == [0]
  expect finder.near(Bounds { west: 6, south: 5, east: 9, north: 9 }) == []
}
