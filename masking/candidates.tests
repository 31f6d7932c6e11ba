import random
import ../tests/maps { at, lone_farm, moor_atlas, rectangle, village }
import ../tests/random_maps { all_points, random_policy, random_world }
import ../tests/release_model { model_candidates }

fn count_on_moor(background: [Point], max_distance: Int, position: Point) -> Int {
  atlas = moor_atlas(background, [rectangle(-9, -9, 9, 9)])
  var context = Context(atlas, Policy { neighbors: 2, min_distance: 5, max_distance })
  count_candidates(edit context, 0, position)
}

test "a distant farm in an excluded area is a candidate, unless it has too few neighbors" {
  expect count_on_moor(village, 2000, at(993, 0)) == 2
  expect count_on_moor(village + [lone_farm], 2000, at(993, 0)) == 3
  expect count_on_moor(village + [lone_farm], 1000, at(993, 0)) == 2
}

test "an empty background gives no candidates" { expect count_on_moor([], 2000, at(20, 0)) == 0 }

test "each point has the candidates that the model finds, in each district" (seed: Int) {
  var rng = random.new(seed)
  world = random_world(edit rng)
  policy = random_policy(edit rng)
  atlas = world.atlas()
  var context = Context(atlas, policy)
  for home in 0..world.districts.size {
    expected = model_candidates(world, home, policy)
    for point in all_points() {
      expect count_candidates(edit context, home, point) == (expected.get(point) else 0)
    }
  }
}
