import random
import ../geometry/plane { max_coordinate }
import ./ring { Ring }
import ../tests/maps { at }

fn random_zone(edit rng: random.Rng) -> Zone {
  inner = rng.between(1, 6)
  Zone {
    center: at(rng.between(-8, 8), rng.between(-8, 8)),
    ring: Ring { inner, outer: inner + rng.below(8) },
  }
}

test "each point of a ring that meets the floor is in one patch, and no other is in any" (
  seed: Int,
) {
  var rng = random.new(seed)
  zones = List.filled_by(rng.below(40), _ => random_zone(edit rng))
  grid = each(1, rng.between(2, 5))
  whole = Patch { bounds: Bounds.around(at(0, 0), 8), grid, zones, wanted: rng.below(12) }
  own = random_zone(edit rng)
  patches = whole.divide(own)
  for x in -9..=9 {
    for y in -9..=9 {
      point = at(x, y)
      is_met = max(x.abs(), y.abs()) <= 8
        and x % grid == 0
        and y % grid == 0
        and zones.count(zone => zone.has(point)) >= whole.wanted
      if own.has(point) {
        expect patches.count(patch => patch.has(point)) == Int(is_met)
      }
    }
  }
}

test "the widest rings are dropped without a search where too few of them meet" {
  far = max_coordinate
  ring = Ring { inner: far / 2, outer: far }
  zones =
    List.filled_by(20, i => Zone { center: at(if i < 10 { i - far } else { far - i }, far), ring })
  whole = Patch { bounds: Bounds.around(at(0, 0), far), zones, wanted: 11 }
  expect whole.divide(Zone { center: at(0, -far / 2), ring }).is_empty()
}

test "the widest rings, which nearly coincide, are only searched near the points of a coarse grid" {
  far = max_coordinate
  ring = Ring { inner: far / 2, outer: far }
  zones = List.filled_by(20, i => Zone { center: at(i, 0), ring })
  whole = Patch { bounds: Bounds.around(at(0, 0), far), grid: far / 2, zones, wanted: 20 }
  expect whole.divide(zones[0]).size <= 25
}
