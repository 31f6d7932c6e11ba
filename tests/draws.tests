// A release's draws, as someone who tries to predict them sees them.

import geomask { Atlas, District, Floor, Memory, Point, Policy, Polygon, Site, new_memory, release }
import random
import ./checks { expect_even }
import ./maps { at, rectangle }
import ./memories { two_apart }
import ./random_maps { random_point, random_policy, random_world }

// Every ring has radii of 1 and 2, and so has twelve points.
const small_rings = Policy { neighbors: 1, min_distance: 1, max_distance: 2 }

// Releases a site at each place, with a background site beside it, and returns how each one moved.
fn offsets(places: [Point], policy: Policy, take memory: Memory) -> List<Point> {
  plain = District { name: "plain", parts: [rectangle(-9999, -9999, 9999, 9999)] }
  atlas = Atlas([plain], [], places.map(place => at(place.x + 1, place.y)))
  sites = List.filled_by(places.size, i => Site { id: i.zero_pad(4), place: places[i] })
  points = release(atlas, sites, policy, edit memory).points
  List.filled_by(
    places.size,
    i => at(points[i].position.x - places[i].x, points[i].position.y - places[i].y),
  )
}

fn small_moves() -> List<Point> {
  List
    .filled_by(25, i => at(i % 5 - 2, i / 5 - 2))
    .filter(move => 1 <= move.x * move.x + move.y * move.y <= 4)
}

test "how some sites moved doesn't tell how the others of that release did" {
  places = List.filled_by(1200, i => at(i % 40 * 10, i / 40 * 10))
  expect_even(offsets(places, small_rings, new_memory()), small_moves())
}

test "how a site moved under one memory doesn't tell how it will under another" {
  moves = List.filled_by(1200, _ => offsets([at(0, 0)], small_rings, new_memory())[0])
  expect_even(moves, small_moves())
}

// The move is from Python's hmac module, with the saved key, the place and the radii 50 and 100.
test "a draw comes from the saved key, the site's place and its ring" {
  policy = Policy { neighbors: 1, min_distance: 50, max_distance: 400 }
  expect offsets([at(300, 700)], policy, Memory.decode(two_apart)) == [at(71, 42)]
}

test "a first release's points don't show what order its sites came in" (seed: Int) {
  var rng = random.new(seed), memory = new_memory()
  var twin = Memory.decode(memory.encode())
  atlas = random_world(edit rng).atlas()
  policy = random_policy(edit rng)
  var sites = List.filled_by(12, i => Site { id: "{i}", place: random_point(edit rng) })
  points = release(atlas, sites, policy, edit memory).points
  rng.shuffle(edit sites)
  expect release(atlas, sites, policy, edit twin).points == points
}

// Six sites around an islet of 25 points, among addresses every 40.
fn islet_positions(is_flooded: Bool, floor: Floor?) -> List<(Int, Int)> {
  plain = District { name: "plain", parts: [rectangle(-999, -999, 999, 999)] }
  sea = Polygon { ..plain.parts[0], holes: [rectangle(-3, -3, 3, 3).outline] }
  addresses = List.filled_by(441, i => at(i % 21 * 40 - 400, i / 21 * 40 - 400))
  atlas = Atlas([plain], if is_flooded { [sea] } else { [] }, addresses)
  sites = List.filled_by(6, i => Site { id: "islet-{i}", place: at(i * 30 - 70, i % 2 * 190 - 90) })
  policy = Policy { neighbors: 40, min_distance: 10, max_distance: 400, min_candidates: floor }
  var memory = Memory.decode(two_apart)
  release(atlas, sites, policy, edit memory).points
    .map(point => (point.position.x, point.position.y))
}

// The positions are from the version before there were grids.
test "a memory draws what it always has, by throws, by a sweep and under a floor" {
  expect islet_positions(false, none)
    == [(-135, -138), (35, 43), (76, -87), (43, 222), (147, -120), (127, 200)]
  expect islet_positions(true, none) == [(2, 1), (2, -1), (2, -1), (-1, 2), (-2, -2), (0, 1)]
  expect islet_positions(false, 43)
    == [(-81, -218), (-81, 219), (-3, -218), (-38, 218), (0, -217), (120, 219)]
}
