import random
import ../tests/maps { at }

const policy = Policy { neighbors: 3, min_distance: 2, max_distance: 100 }

fn ring_among(sites: [Point]) -> Ring? { size_ring(Crowd(sites), at(0, 0), policy) }

test "a ring reaches the last neighbor that's needed, and its hole is half as wide" {
  expect ring_among([at(1, 0), at(0, -9), at(30, 40), at(70, 0)]) == Ring { inner: 25, outer: 50 }
  expect ring_among([at(1, 0), at(0, -9), at(30, 41)]) == Ring { inner: 25, outer: 51 }
}

test "a site in a crowd still moves by the least distance" {
  expect ring_among([at(1, 0), at(0, 1), at(1, 1)]) == Ring { inner: 2, outer: 4 }
}

test "a neighbor counts at the greatest distance, and not beyond it" {
  expect ring_among([at(1, 0), at(2, 0), at(100, 0)]) == Ring { inner: 50, outer: 100 }
  expect ring_among([at(1, 0), at(2, 0), at(100, 1)]) is none
  expect ring_among([]) is none
}

test "the site's own place doesn't count, and repeats count once" {
  expect ring_among([at(0, 0), at(1, 0), at(2, 0)]) is none
  expect ring_among([at(1, 0), at(2, 0), at(1, 0), at(1, 0)]) is none
}

test "the largest ring works at the corner of the map" {
  far = max_coordinate
  widest = Policy { neighbors: 1, min_distance: 1, max_distance: far }
  crowd = Crowd([at(0, far), at(-far, -far)])
  expect size_ring(crowd, at(far, far), widest) == Ring { inner: far / 2, outer: far }
}

test "a ring ends at the neighbor that a sort by distance finds" (seed: Int, count: u8) {
  var rng = random.new(seed)
  sites = List.filled_by(count, i => at(i + 4, rng.between(-150, 150)))
  distances =
    sites.map(site => F64(site.x * site.x + site.y * site.y).sqrt().ceil()).sorted_by(d => d)
  if distances.get(2) is some(third) and third <= 100.0 {
    expect ring_among(sites) is some(ring) and F64(ring.outer) == third
  } else {
    expect ring_among(sites) is none
  }
}
