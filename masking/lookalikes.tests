import ./ring { size_ring }
import ../tests/maps { at, lone_farm, moor_atlas, village }

const policy = Policy { neighbors: 2, min_distance: 5, max_distance: 2000 }

fn count_for_farm(background: [Point], position: Point) -> Int {
  atlas = moor_atlas(background)
  ring = size_ring(atlas.crowds[0], lone_farm, policy) else panic("the village is within reach")
  var context = Context(atlas, policy)
  count_lookalikes(edit context, lone_farm, Move {
    district: 0,
    ring,
    position,
    was_remembered: false,
  })
}

test "a village doesn't hide a lone farm, even when it's nearer to the position" {
  expect count_for_farm(village, at(700, 0)) == 0
  expect count_for_farm(village + [lone_farm], at(700, 0)) == 0
}

test "another lone farm does" {
  expect count_for_farm(village + [at(700, 900)], at(700, 0)) == 1
}

test "so do the villagers whose rings have the position" {
  expect count_for_farm(village, at(993, 0)) == 2
}
