import random
import ./land { District }
import ../tests/model { at, rectangle }
import ../tests/release_model { all_points, random_policy, random_world }

const village = [Point { x: 1000, y: 0 }, Point { x: 1000, y: 10 }, Point { x: 1010, y: 0 }]

fn count_on_moor(background: [Point], max_distance: Int, position: Point) -> Int {
  moor = District { name: "moor", parts: [rectangle(-5000, -5000, 5000, 5000)] }
  atlas = Atlas([moor], [rectangle(-9, -9, 9, 9)], background)
  var context = Context(atlas, Policy { neighbors: 2, min_distance: 5, max_distance })
  count_candidates(edit context, 0, position)
}

test "a distant farm in an excluded area is a candidate, unless it has too few neighbors" {
  expect count_on_moor(village, 2000, at(993, 0)) == 2
  expect count_on_moor(village.list() + [at(0, 0)], 2000, at(993, 0)) == 3
  expect count_on_moor(village.list() + [at(0, 0)], 1000, at(993, 0)) == 2
}

test "an empty background gives no candidates" { expect count_on_moor([], 2000, at(20, 0)) == 0 }

test "each point has the candidates that the model finds, in each district" (seed: Int) {
  var rng = random.new(seed)
  world = random_world(edit rng)
  policy = random_policy(edit rng)
  atlas = world.atlas()
  var context = Context(atlas, policy)
  for home in 0..world.districts.size {
    expected = world.candidates(home, policy)
    for point in all_points() {
      expect count_candidates(edit context, home, point) == (expected.get(point) else 0)
    }
  }
}
