import ./atlas { Atlas }
import ./land { District }
import ./ring { size_ring }
import ../tests/model { at, rectangle }

const policy = Policy { neighbors: 2, min_distance: 5, max_distance: 2000 }
const farm = Point { x: 0, y: 0 }
const village = [Point { x: 1000, y: 0 }, Point { x: 1000, y: 10 }, Point { x: 1010, y: 0 }]

fn count_for_farm(background: [Point], position: Point) -> Int {
  atlas =
    Atlas([District { name: "moor", parts: [rectangle(-5000, -5000, 5000, 5000)] }], [], background)
  ring = size_ring(atlas.crowds[0], farm, policy) else panic("the village is within reach")
  var context = Context(atlas, policy)
  count_lookalikes(edit context, farm, Move { district: 0, ring, position, was_remembered: false })
}

test "a village doesn't hide a lone farm, even when it's nearer to the position" {
  expect count_for_farm(village, at(700, 0)) == 0
  expect count_for_farm(village.list() + [farm], at(700, 0)) == 0
}

test "another lone farm does" {
  expect count_for_farm(village.list() + [at(700, 900)], at(700, 0)) == 1
}

test "so do the villagers whose rings have the position" {
  expect count_for_farm(village, at(993, 0)) == 2
}
